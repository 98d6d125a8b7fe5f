// A team's books. This is the library's way in: `Ledger.record` takes each event, in date order.
must only panic explicitly

import time
import ./events { Event, Posting, Refusal }
import ./holding { Holding }
import ./pool { Pool }
import ./units { Money, Multiplier, TooLarge, storable }

pub data Member { hourly_rate: Money }

data Multipliers { work: Multiplier = 1, cash: Multiplier = 1, equipment: Multiplier = 1 }

pub type Ledger {
  pub readonly date: time.Date? = none,  // of the latest event
  pub readonly members: Map<Text, Member> = Map(),
  pub readonly pools: Map<Text, Pool> = Map(),  // by product
  multipliers: Multipliers = Multipliers {},
}

pub fn Ledger.new() -> Ledger { Ledger {} }

pub fn Ledger.record(edit self, date: time.Date, event: Event) fails Refusal {
  // An event that's refused changes nothing.
  claim if fails { identical(self, old self) }

  // What's put into one product changes no stake in any other.
  claim if event is :post(_, product, _) {
    every other: Text {
      other == product or identical(@pools.get(other), (old @pools).get(other))
    }
  }

  if @date is some(latest) and date < latest { fail :backdated(latest) }
  @apply(event) catch TooLarge(_) { fail :too_large }
  @date = date
}

fn Ledger.apply(edit self, event: Event) {
  match event {
    :product(name) => {
      if @pools.has(name) { fail Refusal.name_taken(name) }
      @pools[name] = Pool()
    }
    :join(person, hourly_rate) => {
      if @members.has(person) { fail Refusal.name_taken(person) }
      @members[person] = Member { hourly_rate }
    }
    :rate(person, hourly_rate) => @members[person] = Member { ..@member(person), hourly_rate }
    :multiplier(:work, multiplier) => @multipliers.work = multiplier
    :multiplier(:cash, multiplier) => @multipliers.cash = multiplier
    :multiplier(:equipment, multiplier) => @multipliers.equipment = multiplier
    :post(person, product, posting) => @post(person, product, posting)
  }
}

fn Ledger.member(self, person: Str) -> Member {
  @members.get(person) else fail Refusal.unknown_person(person)
}

fn Ledger.post(edit self, person: Str, product: Str, posting: Posting) {
  member = @member(person)
  multipliers = @multipliers
  edit product_pool = @pools.get(product) else fail Refusal.unknown_product(product)
  product_pool.update(person, held => post_to(edit held, posting, member, multipliers))
}

fn post_to(edit held: Holding, posting: Posting, member: Member, multipliers: Multipliers) {
  match posting {
    :work(hours) =>
      held.log_work(storable(i128(hours.units) * member.hourly_rate), multipliers.work)
    :cash(amount) => held.risk_cash(amount, multipliers.cash)
    :equipment(value) => held.risk_equipment(value, multipliers.equipment)
    :expense(amount) => held.add_expense(amount)
    :wages(amount) => held.pay_wages(amount)
    :repayment(amount) => {
      if amount > held.owed() { fail Refusal.more_than_owed(held.owed()) }
      held.repay(amount)
    }
  }
}
