// Follows one person's share of one product from month to month, and says why it moved.
import time
import ./ledger { MonthEnd }
import ./units { Stake }

pub type Percentage = Decimal(2)

// Each `share` is exactly the one before it, plus `gained`, minus `dilution`.
pub data Movement {
  month: time.YearMonth,
  stake: Stake,
  all_stakes: i128,
  gained: Percentage,    // from the change in their own stake, had the others' stood still
  dilution: Percentage,  // from the change in the others' stakes, so negative if those shrank
  share: Percentage,
}

data Standing { own: Stake = 0, others: i128 = 0 }

pub fn percentage(stake: Stake, all_stakes: i128) -> Percentage {
  require stake <= all_stakes

  if stake == 0 { return 0 }
  hundredths = (i128(stake) * 10_000).div_round(all_stakes, :half_up) else panic("there's a stake")
  Percentage.units(Int(hundredths))
}

fn Standing.share(self) -> Percentage { percentage(@own, @own + @others) }

// The share that the first `count` movements end on, in hundredths of a percent.
spec fn share_after(movements: [Movement], count: Int) -> Int {
  if 0 < count <= movements.size { movements[count - 1].share.units } else { 0 }
}

spec fn adds_up(movements: [Movement]) -> Bool {
  every i, moved in movements {
    moved.share.units == share_after(movements, i) + moved.gained.units - moved.dilution.units
  }
}

// Returns a movement for each month in which stakes changed while this person had one.
pub fn history(months: [MonthEnd], person: Str, product: Str) -> List<Movement> {
  // Each share is the one before it, or 0 at first, plus what was gained, minus the dilution.
  claim adds_up(result)

  var movements = List<Movement>(), before = Standing {}
  for end in months {
    invariant share_after(movements, movements.size) == before.share().units

    stakes = end.stakes.get(product) else continue
    own = stakes.get(person) else 0
    after = Standing { own, others: stakes.values().sum(stake => i128(stake)) - own }
    if after != before and (before.own > 0 or own > 0) {
      movements.push(movement(end.month, before, after))
    }

    before = after
  }

  movements
}

fn movement(month: time.YearMonth, before: Standing, after: Standing) -> Movement {
  // Someone who began the month with no stake had nothing to dilute.
  undiluted = if before.own == 0 { after } else { Standing { ..before, own: after.own } }
  Movement {
    month,
    stake: after.own,
    all_stakes: after.own + after.others,
    gained: undiluted.share() - before.share(),
    dilution: undiluted.share() - after.share(),
    share: after.share(),
  }
}
