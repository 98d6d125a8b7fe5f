// One person's work on one product, set against the wages that they've had for it.
must only panic explicitly

import ./units { Multiplier, Stake, WorkValue, storable }

// A run of unpaid work that was all logged under one multiplier.
type Lot { value: WorkValue, multiplier: Multiplier }

pub type WorkAccount {
  lots: Deque<Lot> = Deque(),  // oldest first
  pub readonly logged: WorkValue = 0,
  pub readonly paid: WorkValue = 0,
  pub readonly stake: Stake = 0,
}
  // The lots are just the work that wages haven't covered, and the stake comes from them alone.
  claim @lots.items().sum(lot => lot.value) == max(@logged - @paid, 0)
  claim @stake == @lots.items().sum(lot => lot.value * lot.multiplier.units)
  claim every lot in @lots { lot.value > 0 }
  // Work that has all been paid for earns no stake.
  claim if @paid >= @logged { @stake == 0 }

pub fn WorkAccount.new() -> WorkAccount { WorkAccount {} }

pub fn WorkAccount.unpaid(self) -> WorkValue { max(@logged - @paid, 0) }

// Wages beyond the work logged so far, which will cover the next work.
pub fn WorkAccount.advance(self) -> WorkValue { max(@paid - @logged, 0) }

// The stake that's earned by the oldest `value` of the work in `lots`, or by all of it if there's
// less than that.
spec fn stake_of_oldest(lots: [Lot], value: Int) -> Int {
  oldest = lots.first() else return 0
  if value <= oldest.value { return value * oldest.multiplier.units }
  oldest.value * oldest.multiplier.units + stake_of_oldest(lots[1..], value - oldest.value)
}

proof fn adding_a_lot(lots: [Lot], newest: Lot, value: Int) {
  require value >= 0

  spec older = lots.sum(lot => lot.value)

  claim stake_of_oldest(lots + [newest], value)
    == stake_of_oldest(lots, value)
      + (min(value, older + newest.value) - min(value, older)) * newest.multiplier.units

  if lots.size > 0 and value > lots[0].value {
    adding_a_lot(lots[1..], newest, value - lots[0].value)
  }
}

// The stake that these wages would cancel.
pub spec fn WorkAccount.stake_canceled_by(self, wages: Int) -> Int {
  stake_of_oldest(@lots.items(), wages)
}

// The stake that logging this work would add.
internal fn WorkAccount.stake_for(self, value: WorkValue, multiplier: Multiplier) -> Stake {
  storable(i128(@uncovered(value)) * multiplier.units)
}

// The part of some new work that no advance covers.
fn WorkAccount.uncovered(self, value: WorkValue) -> WorkValue { max(value - @advance(), 0) }

internal fn WorkAccount.log(edit self, value: WorkValue, multiplier: Multiplier) {
  claim if fails { identical(self, old self) }
  claim if succeeds { @logged == old @logged + value and @paid == old @paid }

  // Only the part that no advance covers earns a stake.
  claim if succeeds {
    @stake == old @stake + min(value, max(@logged - @paid, 0)) * multiplier.units
  }

  // New work goes behind the older work, at its own multiplier.
  claim if succeeds {
    every wages: WorkValue {
      reaching_new = min(wages, @unpaid()) - min(wages, (old self).unpaid())
      @stake_canceled_by(wages)
        == (old self).stake_canceled_by(wages) + reaching_new * multiplier.units
    }
  }

  at_risk = @uncovered(value)
  logged = storable(i128(@logged) + value)
  stake = storable(i128(@stake) + @stake_for(value, multiplier))
  if edit @lots.last() is some(newest) and newest.multiplier == multiplier {
    newest.value += at_risk
  } else if at_risk > 0 {
    @lots.push_back(Lot { value: at_risk, multiplier })
  }

  spec before = (old @lots).items()
  spec now = @lots.items()
  prove every wages: WorkValue {
    older = before.sum(lot => lot.value)
    stake_of_oldest(now, wages)
      == stake_of_oldest(before, wages)
        + (min(wages, older + at_risk) - min(wages, older)) * multiplier.units
  } by {
    if before.size > 0 {
      adding_a_lot(before[..before.size - 1], before[before.size - 1], wages)
    }

    if now.size > 0 { adding_a_lot(now[..now.size - 1], now[now.size - 1], wages) }
  }

  @logged = logged
  @stake = stake
}

// Pays for the oldest work first, and takes back the stake that it earned.
internal fn WorkAccount.pay(edit self, wages: WorkValue) {
  claim fails == (old @paid + wages > Int.max_value())
  claim if fails { identical(self, old self) }
  claim if succeeds { @paid == old @paid + wages and @logged == old @logged }
  claim @stake <= old @stake
  claim if succeeds { @stake == old @stake - (old self).stake_canceled_by(wages) }

  // The work that's left keeps its order, so it doesn't matter how wages are split into payments.
  claim if succeeds {
    every more: WorkValue {
      @stake - @stake_canceled_by(more) == old @stake - (old self).stake_canceled_by(wages + more)
    }
  }

  @paid = storable(i128(@paid) + wages)
  var left = wages
  while left > 0 {
    invariant max(@lots.items().sum(lot => lot.value) - left, 0) == max(@logged - @paid, 0)
    invariant @stake == @lots.items().sum(lot => lot.value * lot.multiplier.units)
    invariant every lot in @lots { lot.value > 0 }
    invariant @stake <= old @stake and left >= 0
    invariant every more: WorkValue {
      @stake - stake_of_oldest(@lots.items(), left + more)
        == old @stake - stake_of_oldest((old @lots).items(), wages + more)
    }

    oldest = @lots.pop_front() else break
    covered = min(left, oldest.value)
    left -= covered
    @stake -= covered * oldest.multiplier.units
    if covered < oldest.value {
      @lots.push_front(Lot { ..oldest, value: oldest.value - covered })
    }
  }
}
