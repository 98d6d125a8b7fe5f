// A team's books. This is the library's way in: `Ledger.record` takes each event, in date order.
must only panic explicitly

import time
import ./events { Event, Posting, Refusal, Sold }
import ./holding { Holding }
import ./pool { Pool }
import ./receipt { Receipt }
import ./units { Money, Multiplier, TooLarge, storable }

pub data Member { hourly_rate: Money }

data Multipliers { work: Multiplier = 1, cash: Multiplier = 1, equipment: Multiplier = 1 }

pub type Ledger {
  pub readonly date: time.Date? = none,  // of the latest event
  pub readonly members: Map<Text, Member> = Map(),
  pub readonly pools: Map<Text, Pool> = Map(),  // by product
  pub readonly receipts: List<Receipt> = [],    // oldest first
  multipliers: Multipliers = Multipliers {},
}
  // Nothing changes money that has already been distributed.
  claim every method { (old @receipts).is_prefix_of(@receipts) }

pub fn Ledger.new() -> Ledger { Ledger {} }

pub fn Ledger.record(edit self, date: time.Date, event: Event) fails Refusal {
  // An event that's refused changes nothing.
  claim if fails { identical(self, old self) }

  // What's put into one product changes no stake in any other.
  claim if event is :post(_, product, _) {
    every other: Text {
      other == product or identical(@pools.get(other), (old @pools).get(other))
    }
  }

  // A sale adds one receipt for its whole amount. That goes to just the products that were sold,
  // and each divides its part by its own expenses and stakes, as they stood before the sale.
  claim if succeeds and event is :sale(amount, sold) {
    @receipts.size == old @receipts.size + 1
      and @receipts.last() is some(added)
      and added.amount == amount
      and added.is_for(sold)
      and every portion in added.portions { portion.is_fair(old @pools) }
  }

  claim event is :sale(_, _) or @receipts == old @receipts

  if @date is some(latest) and date < latest { fail :backdated(latest) }
  @apply(date, event) catch TooLarge(_) { fail :too_large }
  @date = date
}

fn Ledger.apply(edit self, date: time.Date, event: Event) {
  match event {
    :product(name) => {
      if @pools.has(name) { fail Refusal.name_taken(name) }
      @pools[name] = Pool()
    }
    :join(person, hourly_rate) => {
      if @members.has(person) { fail Refusal.name_taken(person) }
      @members[person] = Member { hourly_rate }
    }
    :rate(person, hourly_rate) => @members[person] = Member { ..@member(person), hourly_rate }
    :multiplier(:work, multiplier) => @multipliers.work = multiplier
    :multiplier(:cash, multiplier) => @multipliers.cash = multiplier
    :multiplier(:equipment, multiplier) => @multipliers.equipment = multiplier
    :post(person, product, posting) => @post(person, product, posting)
    :sale(amount, sold) => @distribute(date, amount, sold)
  }
}

fn Ledger.member(self, person: Str) -> Member {
  @members.get(person) else fail Refusal.unknown_person(person)
}

fn Ledger.post(edit self, person: Str, product: Str, posting: Posting) {
  member = @member(person)
  multipliers = @multipliers
  edit product_pool = @pools.get(product) else fail Refusal.unknown_product(product)
  product_pool.update(person, held => post_to(edit held, posting, member, multipliers))
}

fn post_to(edit held: Holding, posting: Posting, member: Member, multipliers: Multipliers) {
  match posting {
    :work(hours) =>
      held.log_work(storable(i128(hours.units) * member.hourly_rate), multipliers.work)
    :cash(amount) => held.risk_cash(amount, multipliers.cash)
    :equipment(value) => held.risk_equipment(value, multipliers.equipment)
    :expense(amount) => held.add_expense(amount)
    :wages(amount) => held.pay_wages(amount)
    :repayment(amount) => {
      if amount > held.owed() { fail Refusal.more_than_owed(held.owed()) }
      held.repay(amount)
    }
  }
}

fn Ledger.distribute(edit self, date: time.Date, amount: Money, sold: Sold) {
  divided = receipt.divide(date, amount, sold, @pools)
  for portion in divided.portions {
    edit product_pool = @pools.get(portion.product) else panic("a portion comes from a pool")
    product_pool.settle(portion.payouts)
  }

  @receipts.push(divided)
}
