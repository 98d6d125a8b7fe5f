// Divides one product's income: expenses are repaid first, and the rest goes by stake.
must only panic explicitly

import decimal
import ./units { Money, Stake }

pub data Claimant { person: Text, owed: Money, stake: Stake }

// What one person got, and the stake that they held at the time.
pub data Payout { person: Text, stake: Stake, reimbursed: Money, share: Money }

pub spec fn total_paid(payouts: [Payout]) -> Int {
  payouts.sum(payout => payout.reimbursed) + payouts.sum(payout => payout.share)
}

// Whether `part` is `amount * weight / whole`, rounded either up or down.
pub spec fn is_proportional(part: Int, amount: Int, weight: Int, whole: Int) -> Bool {
  if weight == 0 { part == 0 } else { (part - 1) * whole < amount * weight < (part + 1) * whole }
}

// Returns a payout for each claimant, or none if there's money left after expenses and no stake to
// divide it by.
pub fn divide(amount: Money, claimants: [Claimant]) -> List<Payout>? {
  spec all_owed = claimants.sum(claimant => claimant.owed)
  spec all_stakes = claimants.sum(claimant => claimant.stake)
  spec profit = max(amount - all_owed, 0)

  claim (result is none) == (profit > 0 and all_stakes == 0)

  // All of the amount is paid out.
  claim if result is some(payouts) {
    payouts.size == claimants.size and total_paid(payouts) == amount
  }

  // Expenses come first, and nobody is repaid more than they're owed.
  claim if result is some(payouts) {
    payouts.sum(payout => payout.reimbursed) == min(amount, all_owed)
      and every i, payout in payouts { payout.reimbursed <= claimants[i].owed }
  }

  // An amount that can't cover the expenses repays each of them in proportion.
  claim if result is some(payouts) {
    every i, payout in payouts {
      is_proportional(payout.reimbursed, min(amount, all_owed), claimants[i].owed, all_owed)
    }
  }

  // Each share is within one unit of its exact value, and there's no share without a stake.
  claim if result is some(payouts) {
    every i, payout in payouts {
      payout.person == claimants[i].person
        and payout.stake == claimants[i].stake
        and is_proportional(payout.share, profit, payout.stake, all_stakes)
    }
  }

  debts = claimants.map(claimant => Int(claimant.owed))
  repaying = Int(min(i128(amount), debts.sum(debt => i128(debt))))
  repayments = split(repaying, debts) else panic("only what's owed is repaid")
  shares = try split(amount - repaying, claimants.map(claimant => Int(claimant.stake)))

  List.filled_by(claimants.size, i => Payout {
    person: claimants[i].person,
    stake: claimants[i].stake,
    reimbursed: repayments[i],
    share: shares[i],
  })
}

// Splits by the largest remainder. An amount of 0 can be split even if no weight is positive.
fn split(amount: Money, weights: [Int]) -> List<Int>? {
  proved require every weight in weights { weight >= 0 }

  spec whole = weights.sum()

  claim (result is none) == (amount > 0 and whole == 0)
  claim if result is some(parts) { parts.size == weights.size and parts.sum() == amount }
  claim if result is some(parts) {
    every i, part in parts {
      part >= 0 and is_proportional(part, amount, weights[i], whole)
    }
  }

  claim if result is some(parts) and amount <= whole {
    every i, part in parts { part <= weights[i] }
  }

  if amount == 0 { return List.filled(weights.size, 0) }
  decimal.split_by_weights(amount, weights)
}
