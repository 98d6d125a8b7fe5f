// What a team can record in its ledger, and why the ledger may refuse it.
import time
import ./units { Hours, Money, Multiplier }

pub type Event =
  | product(name: Text)  // the base game or an expansion
  | join(person: Text, hourly_rate: Money)
  | rate(person: Text, hourly_rate: Money)  // for later work
  | multiplier(Risk, Multiplier)            // for later contributions
  | post(person: Text, product: Text, posting: Posting)

// The three things that earn a stake.
pub type Risk = work | cash | equipment

// Something that one person puts into one product, or gets back outside a receipt.
pub type Posting =
  | work(Hours)
  | cash(Money)       // earns a stake, and is never repaid
  | equipment(Money)  // earns a stake on its agreed value
  | expense(Money)    // is repaid from receipts, and earns no stake
  | wages(Money)      // pays for work, which then earns no stake
  | repayment(Money)  // pays back expenses

pub type Refusal =
  | backdated(latest: time.Date)
  | unknown_person(Text)
  | unknown_product(Text)
  | name_taken(Text)
  | more_than_owed(owed: Money)
  | too_large

pub Refusal is Shown {
  fn text(self) -> Text {
    match self {
      :backdated(latest) => "this is dated before {latest}, which is already recorded"
      :unknown_person(person) => "{person} hasn't joined"
      :unknown_product(product) => "there's no product called {product}"
      :name_taken(name) => "the name {name} is already taken"
      :more_than_owed(owed) => "this repays more than the {owed} that's owed in expenses"
      :too_large => "this makes a total too large to count"
    }
  }
}
