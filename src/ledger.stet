// A team's books. This is the library's way in: `Ledger.record` takes each event, in date order.
must only panic explicitly

import time
import ./events { Buyout, Event, Posting, Refusal, Risk, Sold, Terms }
import ./holding { Holding }
import ./pool { Pool }
import ./receipt { Receipt }
import ./rules
import ./units { Money, Multiplier, Stake, TooLarge, storable }

pub data Member { hourly_rate: Money, status: Status = :active }

pub type Status = active | left(time.Date, Terms) | bought_out(time.Date, Buyout)

internal data Multipliers { work: Multiplier = 1, cash: Multiplier = 1, equipment: Multiplier = 1 }

// The stakes are by product, and then by person.
pub data MonthEnd { month: time.YearMonth, stakes: Map<Text, Map<Text, Stake>> }

pub type Ledger {
  pub readonly date: time.Date? = none,  // of the latest event
  pub readonly members: Map<Text, Member> = Map(),
  pub readonly pools: Map<Text, Pool> = Map(),  // by product
  pub readonly receipts: List<Receipt> = [],    // oldest first
  multipliers: Multipliers = Multipliers {},
  closed_months: List<MonthEnd> = [],
}
  // Nothing changes money that has already been distributed.
  claim every method { (old @receipts).is_prefix_of(@receipts) }
  // All the receipts together never repay anyone more than they spent, since each repayment has
  // come off what's owed.
  claim rules.repays_at_most_spent(@receipts, @pools)
  // Someone who has left or been bought out never comes back, and no stake of theirs ever grows.
  claim every method {
    every person: Text, product: Text {
      if rules.has_gone(old @members, person) {
        rules.has_gone(@members, person)
          and rules.stake_in(@pools, person, product) <= rules.stake_in(old @pools, person, product)
      }
    }
  }
  // Someone who has been bought out has no stake in anything, even a product that came later.
  claim every person: Text, product: Text {
    if rules.is_bought_out(@members, person) { rules.stake_in(@pools, person, product) == 0 }
  }
  // Work counts in full for anyone who hasn't gone.
  claim every person: Text, product: Text {
    rules.has_gone(@members, person) or rules.holding_in(@pools, person, product).work_kept == 100
  }
  // No product is ever dropped.
  claim every method {
    every product, _ in old @pools { @pools.has(product) }
  }

pub fn Ledger.new() -> Ledger {
  claim result.members.is_empty() and result.pools.is_empty() and result.receipts.is_empty()
  claim every risk: Risk { rules.multiplier_for(risk, result.multipliers) == 1 }

  Ledger {}
}

pub fn Ledger.record(edit self, date: time.Date, event: Event) fails Refusal {
  // An event that's refused changes nothing.
  claim if fails { identical(self, old self) }

  // Nothing can be backdated.
  spec is_backdated = old @date is some(latest) and date < latest

  claim if succeeds { not is_backdated and @date == date }

  // Income is never turned away from products that have stakes, and anyone on the team can leave.
  claim if not is_backdated and event is :sale(_, sold) and receipt.is_divisible(sold, old @pools) {
    succeeds
  }

  claim if not is_backdated and event is :leave(person, _) {
    succeeds == ((old @members).has(person) and not rules.has_gone(old @members, person))
  }

  // A posting for someone on the team is accepted, as long as it can be counted.
  claim if not is_backdated and event is :post(person, product, posting) {
    if (old self).is_postable(person, product, posting) { succeeds }
  }

  // Someone's rate and status change only by an event that names them, and as it says.
  claim if succeeds { rules.updates_members(old @members, @members, date, event) }

  // Each multiplier stays as it was last set.
  claim every risk: Risk {
    if succeeds and event is :multiplier(changed, multiplier) and changed == risk {
      rules.multiplier_for(risk, @multipliers) == multiplier
    } else {
      rules.multiplier_for(risk, @multipliers) == rules.multiplier_for(risk, old @multipliers)
    }
  }

  // Agreeing on names, rates and multipliers changes nothing that anyone has already put in.
  claim if event is :product(_) | :join(_, _) | :rate(_, _) | :multiplier(_, _) {
    rules.changes_no_holding(old @pools, @pools)
  }

  // A posting changes nobody else's holding.
  claim if event is :post(person, product, _) {
    rules.changes_only(old @pools, @pools, person, product)
  }

  // What's put into one product changes no stake in any other.
  claim if event is :post(_, product, _) {
    every other: Text {
      other == product or identical(@pools.get(other), (old @pools).get(other))
    }
  }

  // Work, cash and equipment earn their value times the multiplier that's in force, and an expense
  // earns nothing. Wages are set in full against that person's work on that product.
  claim if succeeds and event is :post(person, product, posting) {
    (old self).is_posted_in(@pools, person, product, posting)
  }

  // A sale adds one receipt for its whole amount. That goes to just the products that were sold,
  // and each divides its part by its own expenses and stakes, as they stood before the sale.
  claim if succeeds and event is :sale(amount, sold) {
    @receipts.size == old @receipts.size + 1
      and @receipts.last() is some(added)
      and added.date == date
      and added.amount == amount
      and added.is_for(sold)
      and every portion in added.portions { portion.is_fair(old @pools) }
  }

  // What a sale repays comes off what's owed, and it leaves every stake as it was.
  claim if succeeds and event is :sale(_, _) {
    @receipts.last() is some(added) and rules.is_settled(old @pools, @pools, added.portions)
  }

  claim event is :sale(_, _) or @receipts == old @receipts

  // Someone who leaves keeps the agreed part of each stake, and is still owed their expenses.
  // Nobody else's holding changes.
  claim if succeeds and event is :leave(person, terms) {
    rules.is_departure(old @pools, @pools, person, terms)
  }

  // A buyout leaves the seller with no stake in anything, but still owed their expenses. A buyer
  // gains just those stakes, and nobody else's holding changes.
  claim if succeeds and event is :buyout(person, deal) {
    rules.is_buyout(old @pools, @pools, person, deal.buyer)
  }

  // Nobody gains by leaving.
  claim if event is :leave(person, _) {
    every product: Text {
      rules.stake_in(@pools, person, product) <= rules.stake_in(old @pools, person, product)
    }
  }

  // What a leaver kept stays theirs, unless they're paid for it in wages or by a buyout.
  claim every person: Text, product: Text {
    if rules.has_gone(old @members, person) and not rules.pays_off(event, person, product) {
      rules.stake_in(@pools, person, product) == rules.stake_in(old @pools, person, product)
    }
  }

  // A buyout is final, and no later sale pays the seller a share.
  claim every person: Text {
    if rules.is_bought_out(old @members, person) { rules.is_bought_out(@members, person) }
  }

  claim if succeeds and event is :sale(_, _) and @receipts.last() is some(added) {
    every person: Text {
      if rules.is_bought_out(old @members, person) { rules.pays_no_share(added, person) }
    }
  }

  if @date is some(latest) and date < latest { fail :backdated(latest) }

  closed = if @date?.year_month() == date.year_month() { none } else { @latest_month() }
  @apply(date, event) catch TooLarge(_) { fail :too_large }
  if closed is some(end) { @closed_months.push(end) }
  @date = date
}

// Whether this is for a product that exists, by someone on the team, and their holding has room.
spec fn Ledger.is_postable(self, person: Str, product: Str, posting: Posting) -> Bool {
  held = rules.holding_in(@pools, person, product)
  @pools.has(product)
    and @members.get(person) is some(member)
    and member.status is :active
    and rules.has_room_for(held, posting, member.hourly_rate, @multipliers)
}

// Whether `after` has this posting, at the rate and multipliers in these books.
spec fn Ledger.is_posted_in(
  self,
  after: rules.Pools,
  person: Str,
  product: Str,
  posting: Posting,
) -> Bool {
  was = rules.holding_in(@pools, person, product)
  now = rules.holding_in(after, person, product)
  @pools.has(product)
    and @members.get(person) is some(member)
    and rules.is_posted(was, now, posting, member.hourly_rate, @multipliers)
}

// The stakes at the end of each month that has any events, including the latest one so far.
pub fn Ledger.months(self) -> List<MonthEnd> {
  if @latest_month() is some(latest) { @closed_months + [latest] } else { [] }
}

fn Ledger.latest_month(self) -> MonthEnd? {
  MonthEnd {
    month: (try @date).year_month(),
    stakes: Map.of_pairs(@pools.map((product, own) => (copy product, own.stakes()))),
  }
}

fn Ledger.apply(edit self, date: time.Date, event: Event) {
  claim if succeeds { rules.updates_members(old @members, @members, date, event) }

  match event {
    :product(name) => {
      if @pools.has(name) { fail Refusal.name_taken(name) }
      @pools[name] = Pool()
    }
    :join(person, hourly_rate) => {
      if @members.has(person) { fail Refusal.name_taken(person) }
      @members[person] = Member { hourly_rate }
    }
    :rate(person, hourly_rate) => @members[person] = Member {
      ..@active_member(person),
      hourly_rate,
    }
    :multiplier(:work, multiplier) => @multipliers.work = multiplier
    :multiplier(:cash, multiplier) => @multipliers.cash = multiplier
    :multiplier(:equipment, multiplier) => @multipliers.equipment = multiplier
    :post(person, product, posting) => @post(person, product, posting)
    :sale(amount, sold) => @distribute(date, amount, sold)
    :leave(person, terms) => @leave(date, person, terms)
    :buyout(person, deal) => @buy_out(date, person, deal)
  }
}

fn Ledger.member(self, person: Str) -> Member {
  @members.get(person) else fail Refusal.unknown_person(person)
}

fn Ledger.active_member(self, person: Str) -> Member {
  member = @member(person)
  if member.status is not :active { fail Refusal.departed(person) }
  member
}

// Only someone on the team can earn a stake, but debts to anyone can be recorded and paid. A
// buyout's price settles all wages.
table may_post(status: Status, posting: Posting) -> Bool {
  :active           | _                                     => true
  _                 | :work(_) or :cash(_) or :equipment(_) => false
  _                 | :expense(_) or :repayment(_)          => true
  :left(_, _)       | :wages(_)                             => true
  :bought_out(_, _) | :wages(_)                             => false
}

fn Ledger.post(edit self, person: Str, product: Str, posting: Posting) {
  claim if (old self).is_postable(person, product, posting) { succeeds }
  claim rules.changes_only(old @pools, @pools, person, product)
  claim if succeeds { (old self).is_posted_in(@pools, person, product, posting) }

  member = @member(person)
  if not may_post(member.status, posting) { fail Refusal.departed(person) }

  multipliers = @multipliers
  edit product_pool = @pools.get(product) else fail Refusal.unknown_product(product)
  product_pool.update(person, held => post_to(edit held, posting, member, multipliers))
}

fn post_to(edit held: Holding, posting: Posting, member: Member, multipliers: Multipliers) {
  proved require if posting is :work(_) { held.work_kept == 100 }

  claim if member.status is :active and (old held).work_kept == 100 {
    if rules.has_room_for(old held, posting, member.hourly_rate, multipliers) { succeeds }
  }

  claim if succeeds {
    rules.is_posted(old held, held, posting, member.hourly_rate, multipliers)
  }

  match posting {
    :work(hours) =>
      held.log_work(storable(i128(hours.units) * member.hourly_rate), multipliers.work)
    :cash(amount) => held.risk_cash(amount, multipliers.cash)
    :equipment(value) => held.risk_equipment(value, multipliers.equipment)
    :expense(amount) => held.add_expense(amount)
    :wages(amount) => {
      // Less than a unit of advance is only the last payment being rounded up.
      advance = i128(amount) * 100 + held.work.paid - held.work.logged
      if member.status is not :active and advance >= 100 { fail Refusal.advance_after_leaving }
      held.pay_wages(amount)
    }
    :repayment(amount) => {
      if amount > held.owed() { fail Refusal.more_than_owed(held.owed()) }
      held.repay(amount)
    }
  }
}

fn Ledger.distribute(edit self, date: time.Date, amount: Money, sold: Sold) {
  claim if fails { identical(self, old self) }
  claim if receipt.is_divisible(sold, old @pools) { succeeds }
  claim if succeeds {
    @receipts.size == old @receipts.size + 1
      and @receipts.last() is some(added)
      and added.date == date
      and added.amount == amount
      and added.is_for(sold)
      and every portion in added.portions { portion.is_fair(old @pools) }
  }

  claim if succeeds {
    @receipts.last() is some(added) and rules.is_settled(old @pools, @pools, added.portions)
  }

  claim if succeeds and @receipts.last() is some(added) {
    every person: Text {
      if rules.is_bought_out(old @members, person) { rules.pays_no_share(added, person) }
    }
  }

  divided = receipt.divide(date, amount, sold, @pools)

  // A receipt that's fair pays no share to anyone without a stake.
  prove every person: Text {
    if rules.is_bought_out(@members, person) { rules.pays_no_share(divided, person) }
  }

  for at, portion in divided.portions {
    invariant rules.is_settled(old @pools, @pools, divided.portions[..at])

    edit product_pool = @pools.get(portion.product) else panic("a portion comes from a pool")
    product_pool.settle(portion.payouts)
  }

  @receipts.push(divided)
}

fn Ledger.leave(edit self, date: time.Date, person: Str, terms: Terms) {
  claim succeeds == ((old @members).has(person) and not rules.has_gone(old @members, person))
  claim if succeeds { rules.is_departure(old @pools, @pools, person, terms) }
  claim every product: Text {
    rules.stake_in(@pools, person, product) <= rules.stake_in(old @pools, person, product)
  }

  @members[person] = Member { ..@active_member(person), status: :left(date, terms) }
  for _, edit product_pool in @pools { product_pool.leave(person, terms) }
}

fn Ledger.buy_out(edit self, date: time.Date, person: Str, deal: Buyout) {
  claim if succeeds { rules.is_buyout(old @pools, @pools, person, deal.buyer) }

  seller = @member(person)
  if seller.status is :bought_out(_, _) { fail Refusal.departed(person) }
  if deal.buyer == person { fail Refusal.own_buyer }
  if deal.buyer is some(buyer) { _ = @active_member(buyer) }

  @pools = after_buyout(@pools, person, deal.buyer)
  @members[person] = Member { ..seller, status: :bought_out(date, deal) }
}

// This works on a copy, since any of the pools may find the buyer's new stake too large.
fn after_buyout(pools: Map<Text, Pool>, seller: Str, buyer: Text?) -> Map<Text, Pool> {
  proved require buyer != seller

  claim if succeeds { rules.is_buyout(pools, result, seller, buyer) }

  var changed = copy pools
  for _, edit product_pool in changed { product_pool.buy_out(seller, buyer) }
  changed
}
