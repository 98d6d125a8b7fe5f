// What one person has put into one product.
must only panic explicitly

import ./events { Risk, Terms }
import ./units { Money, Multiplier, Percent, Stake, WorkValue, storable }
import ./work { WorkAccount }

pub type Holding {
  pub readonly work: WorkAccount = WorkAccount(),
  // A leaver's work stays on its account, so that wages paid later still cancel its stake.
  pub readonly work_kept: Percent = 100,
  pub readonly cash_stake: Stake = 0,
  pub readonly equipment_stake: Stake = 0,
  pub readonly bought_stake: Stake = 0,
  pub readonly spent: Money = 0,  // on expenses
  pub readonly repaid: Money = 0,
}
  // Nobody is repaid more than they spent.
  claim @repaid <= @spent
  claim @work.stake + @cash_stake + @equipment_stake + @bought_stake <= Int.max_value()

pub fn Holding.new() -> Holding {
  // The ledger's claims start from this too, so they wouldn't notice if it weren't empty.
  claim result.stake() == 0 and result.spent == 0
  claim result.work.logged == 0 and result.work.paid == 0

  Holding {}
}

pub fn Holding.work_stake(self) -> Stake { percent_of(@work.stake, @work_kept) }

pub fn Holding.stake(self) -> Stake {
  // Once all the work is paid for, none of the stake comes from it.
  claim if @work.paid >= @work.logged { result == @cash_stake + @equipment_stake + @bought_stake }

  @work_stake() + @cash_stake + @equipment_stake + @bought_stake
}

// Expenses that haven't been repaid yet.
pub fn Holding.owed(self) -> Money {
  // The claims on a sale call this too, so they wouldn't notice if it were too low.
  claim result + @repaid == @spent

  @spent - @repaid
}

// Whether every stake, and the work behind it, is just as it was in `before`.
pub spec fn Holding.has_stakes_of(self, before: Holding) -> Bool {
  identical(@work, before.work)
    and @work_kept == before.work_kept
    and @cash_stake == before.cash_stake
    and @equipment_stake == before.equipment_stake
    and @bought_stake == before.bought_stake
}

// Whether nothing has changed since `before`, apart from one kind of contribution.
pub spec fn Holding.differs_only_in(self, risk: Risk, before: Holding) -> Bool {
  match risk {
    :work => identical(self, Holding { ..before, work: @work })
    :cash => identical(self, Holding { ..before, cash_stake: @cash_stake })
    :equipment => identical(self, Holding { ..before, equipment_stake: @equipment_stake })
  }
}

pub spec fn Holding.has_expenses_of(self, before: Holding) -> Bool {
  @spent == before.spent and @repaid == before.repaid
}

// Whether this is `before` with `amount` more of its expenses repaid, and nothing else changed.
pub spec fn Holding.is_repaid(self, before: Holding, amount: Int) -> Bool {
  @repaid == before.repaid + amount and @spent == before.spent and @has_stakes_of(before)
}

internal fn Holding.log_work(edit self, value: WorkValue, multiplier: Multiplier) {
  @check_room_for(@work.stake_for(value, multiplier))
  @work.log(value, multiplier)
}

internal fn Holding.pay_wages(edit self, wages: Money) {
  claim if succeeds { @work.paid == old @work.paid + wages * 100 }

  @work.pay(in_hundredths(wages))
}

internal fn Holding.risk_cash(edit self, amount: Money, multiplier: Multiplier) {
  earned = stake_for(amount, multiplier)
  @check_room_for(earned)
  @cash_stake += earned
}

internal fn Holding.risk_equipment(edit self, value: Money, multiplier: Multiplier) {
  earned = stake_for(value, multiplier)
  @check_room_for(earned)
  @equipment_stake += earned
}

internal fn Holding.add_expense(edit self, amount: Money) {
  @spent = storable(i128(@spent) + amount)
}

internal fn Holding.repay(edit self, amount: Money) {
  require amount <= @owed()

  @repaid += amount
}

// Whether this is what `before` comes to when its owner leaves on these terms.
pub spec fn Holding.follows_terms(self, before: Holding, terms: Terms) -> Bool {
  @work_stake() == before.work.stake * terms.work / 100
    and @cash_stake == before.cash_stake * terms.cash / 100
    and @equipment_stake == before.equipment_stake * terms.equipment / 100
    and @bought_stake == before.bought_stake * terms.cash / 100
    and identical(@work, before.work)
    and @has_expenses_of(before)
}

internal fn Holding.leave(edit self, terms: Terms) {
  claim @follows_terms(old self, terms)

  @work_kept = terms.work
  @cash_stake = percent_of(@cash_stake, terms.cash)
  @equipment_stake = percent_of(@equipment_stake, terms.equipment)
  @bought_stake = percent_of(@bought_stake, terms.cash)
}

// Whether this is what `before` comes to when its owner is bought out.
pub spec fn Holding.is_sold(self, before: Holding) -> Bool {
  @stake() == 0 and identical(@work, before.work) and @has_expenses_of(before)
}

// Whether this is `before` with `stake` more that was bought, and nothing else changed.
pub spec fn Holding.has_bought(self, before: Holding, stake: Int) -> Bool {
  @stake() == before.stake() + stake
    and identical(self, Holding { ..before, bought_stake: @bought_stake })
}

internal fn Holding.buy(edit self, stake: Stake) {
  claim if succeeds { @has_bought(old self, stake) }

  @check_room_for(stake)
  @bought_stake += stake
}

fn Holding.check_room_for(self, more_stake: Int) {
  _ = storable(i128(more_stake) + @work.stake + @cash_stake + @equipment_stake + @bought_stake)
}

fn stake_for(risked: Money, multiplier: Multiplier) -> Stake {
  storable(i128(in_hundredths(risked)) * multiplier.units)
}

fn in_hundredths(amount: Money) -> WorkValue { storable(i128(amount) * 100) }

fn percent_of(stake: Stake, percent: Percent) -> Stake {
  claim result == stake * percent / 100 and result <= stake

  Int(i128(stake) * percent / 100)
}
