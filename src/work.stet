// One person's work on one product, set against the wages that they've had for it.
must only panic explicitly

import ./units { Multiplier, Stake, WorkValue, storable }

// A run of unpaid work that was all logged under one multiplier.
type Lot { value: WorkValue, multiplier: Multiplier }

pub type WorkAccount {
  lots: Deque<Lot> = Deque(),  // oldest first
  pub readonly logged: WorkValue = 0,
  pub readonly paid: WorkValue = 0,
  pub readonly stake: Stake = 0,
}
  // The lots are just the work that wages haven't covered, and the stake comes from them alone.
  claim @lots.items().sum(lot => lot.value) == max(@logged - @paid, 0)
  claim @stake == @lots.items().sum(lot => lot.value * lot.multiplier.units)
  claim every lot in @lots { lot.value > 0 }
  // Work that has all been paid for earns no stake.
  claim if @paid >= @logged { @stake == 0 }

pub fn WorkAccount.new() -> WorkAccount { WorkAccount {} }

pub fn WorkAccount.unpaid(self) -> WorkValue { max(@logged - @paid, 0) }

// Wages beyond the work logged so far, which will cover the next work.
pub fn WorkAccount.advance(self) -> WorkValue { max(@paid - @logged, 0) }

pub fn WorkAccount.log(edit self, value: WorkValue, multiplier: Multiplier) {
  claim if fails { identical(self, old self) }
  claim if succeeds { @logged == old @logged + value and @paid == old @paid }

  // Only the part that no advance covers earns a stake.
  claim if succeeds {
    @stake == old @stake + min(value, max(@logged - @paid, 0)) * multiplier.units
  }

  at_risk = max(value - @advance(), 0)
  logged = storable(i128(@logged) + value)
  stake = storable(@stake + i128(at_risk) * multiplier.units)
  if edit @lots.last() is some(newest) and newest.multiplier == multiplier {
    newest.value += at_risk
  } else if at_risk > 0 {
    @lots.push_back(Lot { value: at_risk, multiplier })
  }

  @logged = logged
  @stake = stake
}

// Pays for the oldest work first, and takes back the stake that it earned.
pub fn WorkAccount.pay(edit self, wages: WorkValue) {
  claim if fails { identical(self, old self) }
  claim if succeeds { @paid == old @paid + wages and @logged == old @logged }
  claim @stake <= old @stake

  @paid = storable(i128(@paid) + wages)
  var left = wages
  while left > 0 {
    invariant max(@lots.items().sum(lot => lot.value) - left, 0) == max(@logged - @paid, 0)
    invariant @stake == @lots.items().sum(lot => lot.value * lot.multiplier.units)
    invariant every lot in @lots { lot.value > 0 }
    invariant @stake <= old @stake and left >= 0

    oldest = @lots.pop_front() else break
    covered = min(left, oldest.value)
    left -= covered
    @stake -= covered * oldest.multiplier.units
    if covered < oldest.value {
      @lots.push_front(Lot { ..oldest, value: oldest.value - covered })
    }
  }
}
