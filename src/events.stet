// What a team can record in its ledger, and why the ledger may refuse it.
import time
import ./units { Hours, Money, Multiplier, Percent }

pub type Event =
  | product(name: Text)  // the base game or an expansion
  | join(person: Text, hourly_rate: Money)
  | rate(person: Text, hourly_rate: Money)  // for later work
  | multiplier(Risk, Multiplier)            // for later contributions
  | post(person: Text, product: Text, posting: Posting)
  | sale(amount: Money, sold: Sold)
  | leave(person: Text, terms: Terms)
  | buyout(person: Text, deal: Buyout)

// The three things that earn a stake.
pub type Risk = work | cash | equipment

// Something that one person puts into one product, or gets back outside a receipt.
pub type Posting =
  | work(Hours)
  | cash(Money)       // earns a stake, and is never repaid
  | equipment(Money)  // earns a stake on its agreed value
  | expense(Money)    // is repaid from receipts, and earns no stake
  | wages(Money)      // pays for work, which then earns no stake
  | repayment(Money)  // pays back expenses

pub type Sold = alone(product: Text) | bundle(List<BundleItem>)

// `price` is the product's list price. Only the ratios between a bundle's prices matter.
pub data BundleItem { product: Text, price: Money }

// How much of each kind of stake someone keeps when they leave. They forfeit the rest. A stake that
// they bought counts as cash.
pub data Terms { work: Percent, cash: Percent, equipment: Percent }

// The price is paid outside the receipts. It buys all of someone's stakes, and settles their unpaid
// work. The stakes pass to the buyer, or are retired if there's none.
pub data Buyout { price: Money, buyer: Text? = none }

pub type Refusal =
  | backdated(latest: time.Date)
  | unknown_person(Text)
  | unknown_product(Text)
  | name_taken(Text)
  | departed(person: Text)
  | advance_after_leaving
  | own_buyer
  | more_than_owed(owed: Money)
  | no_stakes(product: Text)
  | twice_in_bundle(product: Text)
  | unpriced_bundle
  | too_large

pub Refusal is Shown {
  fn text(self) -> Text {
    match self {
      :backdated(latest) => "this is dated before {latest}, which is already recorded"
      :unknown_person(person) => "{person} hasn't joined"
      :unknown_product(product) => "there's no product called {product}"
      :name_taken(name) => "the name {name} is already taken"
      :departed(person) => "{person} is no longer on the team"
      :advance_after_leaving => "this is more than their unpaid work, and they'll do no more"
      :own_buyer => "nobody can buy themselves out"
      :more_than_owed(owed) => "this repays more than the {owed} that's owed in expenses"
      :no_stakes(product) => "nobody has a stake in {product}, so its income can't be divided"
      :twice_in_bundle(product) => "{product} is in the bundle twice"
      :unpriced_bundle => "a bundle needs a product whose price is above 0"
      :too_large => "this makes a total too large to count"
    }
  }
}
