// What each event may do to the holdings, in the words that the ledger's claims use. None of this
// runs. It says a second time what the code does, so that one slip can't change both.
import time
import ./events { Event, Posting, Risk, Terms }
import ./holding { Holding }
import ./ledger { Member, Multipliers }
import ./pool { Pool }
import ./receipt { Portion, Receipt, repaid_by }
import ./units { Money, Multiplier }

pub type Pools = Map<Text, Pool>  // by product
pub type Members = Map<Text, Member>

// Someone who has put nothing into a product, even one that doesn't exist, has an empty holding.
pub spec fn holding_in(pools: Pools, person: Str, product: Str) -> Holding {
  if pools.get(product) is some(own) { own.holding(person) } else { Holding() }
}

pub spec fn stake_in(pools: Pools, person: Str, product: Str) -> Int {
  holding_in(pools, person, product).stake()
}

// Whether the only change is that everyone has been repaid what these portions say.
pub spec fn is_settled(before: Pools, after: Pools, portions: [Portion]) -> Bool {
  every person: Text, product: Text {
    repaid = repaid_by(portions, person, product)
    holding_in(after, person, product).is_repaid(holding_in(before, person, product), repaid)
  }
}

pub spec fn repays_at_most_spent(receipts: [Receipt], pools: Pools) -> Bool {
  opaque

  every person: Text, product: Text {
    held = holding_in(pools, person, product)
    from_receipts = receipts.sum(received => repaid_by(received.portions, person, product))
    from_receipts <= held.repaid <= held.spent
  }
}

pub spec fn is_unchanged(before: Pools, after: Pools, person: Str, product: Str) -> Bool {
  identical(holding_in(after, person, product), holding_in(before, person, product))
}

pub spec fn changes_no_holding(before: Pools, after: Pools) -> Bool {
  every person: Text, product: Text { is_unchanged(before, after, person, product) }
}

// Whether no holding has changed, apart from this person's in this product.
pub spec fn changes_only(before: Pools, after: Pools, person: Str, product: Str) -> Bool {
  every other_person: Text, other_product: Text {
    (other_person == person and other_product == product)
      or is_unchanged(before, after, other_person, other_product)
  }
}

// Whether `after` is what a posting makes of its own holding. A point is 10,000 units of stake, and
// hours, multipliers and the value of work are in hundredths.
pub spec fn is_posted(
  before: Holding,
  after: Holding,
  posting: Posting,
  hourly_rate: Money,
  multipliers: Multipliers,
) -> Bool {
  gained = after.stake() - before.stake()
  match posting {
    :work(hours) => {
      value = hours.units * hourly_rate
      advance = max(before.work.paid - before.work.logged, 0)
      gained == max(value - advance, 0) * multipliers.work.units
        and after.work.logged == before.work.logged + value
        and after.work.paid == before.work.paid
        and after.differs_only_in(:work, before)
    }
    :wages(amount) => {
      gained <= 0
        and after.work.stake == before.work.stake - before.work.stake_canceled_by(amount * 100)
        and after.work.logged == before.work.logged
        and after.work.paid == before.work.paid + amount * 100
        and after.differs_only_in(:work, before)
    }
    :cash(amount) => {
      gained == amount * 100 * multipliers.cash.units and after.differs_only_in(:cash, before)
    }
    :equipment(value) => {
      gained == value * 100 * multipliers.equipment.units
        and after.differs_only_in(:equipment, before)
    }
    :expense(amount) => {
      after.spent == before.spent + amount
        and after.repaid == before.repaid
        and after.has_stakes_of(before)
    }
    :repayment(amount) => after.is_repaid(before, amount)
  }
}

// Whether a posting repays no more than is owed, and leaves every total small enough to count.
pub spec fn has_room_for(
  held: Holding,
  posting: Posting,
  hourly_rate: Money,
  multipliers: Multipliers,
) -> Bool {
  match posting {
    :work(hours) => {
      held.work.logged + hours.units * hourly_rate <= Int.max_value()
        and has_room_to_risk(held, hours.units * hourly_rate, multipliers.work)
    }
    :cash(amount) => has_room_to_risk(held, amount * 100, multipliers.cash)
    :equipment(value) => has_room_to_risk(held, value * 100, multipliers.equipment)
    :expense(amount) => held.spent + amount <= Int.max_value()
    :wages(amount) => held.work.paid + amount * 100 <= Int.max_value()
    :repayment(amount) => held.repaid + amount <= held.spent
  }
}

spec fn has_room_to_risk(held: Holding, hundredths: Int, multiplier: Multiplier) -> Bool {
  hundredths <= Int.max_value() and held.stake() + hundredths * multiplier.units <= Int.max_value()
}

// Whether the leaver keeps the agreed part of each stake, and nobody else's holding has changed.
pub spec fn is_departure(before: Pools, after: Pools, leaver: Str, terms: Terms) -> Bool {
  every person: Text, product: Text {
    if person == leaver {
      holding_in(after, person, product).follows_terms(holding_in(before, person, product), terms)
    } else {
      is_unchanged(before, after, person, product)
    }
  }
}

// Whether the buyout has been carried out in every product.
pub spec fn is_buyout(before: Pools, after: Pools, seller: Str, buyer: Text?) -> Bool {
  every product: Text {
    if before.get(product) is some(was) {
      after.get(product) is some(now) and now.follows_buyout(was, seller, buyer)
    } else {
      not after.has(product)
    }
  }
}

pub spec fn multiplier_for(risk: Risk, multipliers: Multipliers) -> Multiplier {
  match risk {
    :work => multipliers.work
    :cash => multipliers.cash
    :equipment => multipliers.equipment
  }
}

// Whether `after` has the rates and statuses that an accepted event leaves.
pub spec fn updates_members(
  before: Members,
  after: Members,
  date: time.Date,
  event: Event,
) -> Bool {
  match event {
    :join(person, hourly_rate) => {
      not before.has(person) and is_entered(before, after, person, Member { hourly_rate })
    }
    :rate(person, hourly_rate) => {
      before.get(person) is some(was)
        and is_entered(before, after, person, Member { ..was, hourly_rate })
    }
    :leave(person, terms) => {
      before.get(person) is some(was)
        and is_entered(before, after, person, Member { ..was, status: :left(date, terms) })
    }
    :buyout(person, deal) => {
      before.get(person) is some(was)
        and is_entered(before, after, person, Member { ..was, status: :bought_out(date, deal) })
    }
    :product(_) | :multiplier(_, _) | :post(_, _, _) | :sale(_, _) => identical(after, before)
  }
}

spec fn is_entered(before: Members, after: Members, person: Str, member: Member) -> Bool {
  after.get(person) == member
    and every other: Text { other == person or after.get(other) == before.get(other) }
}

// Whether they've left or been bought out.
pub spec fn has_gone(members: Members, person: Str) -> Bool {
  members.get(person) is some(member) and member.status is not :active
}

pub spec fn is_bought_out(members: Members, person: Str) -> Bool {
  members.get(person) is some(member) and member.status is :bought_out(_, _)
}

// Whether this event pays someone cash for some or all of their stake in a product.
pub spec fn pays_off(event: Event, person: Str, product: Str) -> Bool {
  match event {
    :post(who, what, :wages(_)) => who == person and what == product
    :buyout(seller, _) => seller == person
    else => false
  }
}

pub spec fn pays_no_share(received: Receipt, person: Str) -> Bool {
  opaque

  every portion in received.portions {
    every payout in portion.payouts { payout.person != person or payout.share == 0 }
  }
}
