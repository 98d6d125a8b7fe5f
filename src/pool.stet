// Everyone's holdings in one product, which is the base game or an expansion.
must only panic explicitly

import ./events { Terms }
import ./holding { Holding }
import ./units { Money, Stake }
import ./waterfall { Claimant, Payout }

// The holdings are in the order in which they were opened, which settles ties in rounding.
pub type Pool { pub readonly holdings: Map<Text, Holding> = Map() }

pub fn Pool.new() -> Pool { Pool {} }

// Someone who has put nothing into this product has an empty holding.
pub fn Pool.holding(self, person: Str) -> Holding { @holdings.get(person) else Holding() }

pub fn Pool.all_stakes(self) -> i128 { @holdings.map((_, held) => i128(held.stake())).sum() }

pub fn Pool.stakes(self) -> Map<Text, Stake> {
  Map.of_pairs(@holdings.map((person, held) => (copy person, held.stake())))
}

// Changes one person's holding in place, so `change` has to check before it edits. A holding is
// only opened if that succeeds.
internal fn Pool.update<E>(edit self, person: Str, change: fn(edit Holding) fails E) {
  if edit @holdings.get(person) is some(held) {
    change(edit held)
  } else {
    var opened = Holding()
    change(edit opened)
    @holdings[person] = opened
  }
}

internal fn Pool.leave(edit self, person: Str, terms: Terms) {
  claim @holding(person).follows_terms((old self).holding(person), terms)
  claim every other: Text {
    other == person or identical(@holding(other), (old self).holding(other))
  }

  if edit @holdings.get(person) is some(held) { held.leave(terms) }
}

// Whether the seller has no stake left, any buyer has gained just what the seller had, and nobody
// else's holding has changed.
pub spec fn Pool.follows_buyout(self, before: Pool, seller: Str, buyer: Text?) -> Bool {
  every person: Text {
    if person == seller {
      @holding(person).is_sold(before.holding(person))
    } else if buyer == person {
      @holding(person).has_bought(before.holding(person), before.holding(seller).stake())
    } else {
      identical(@holding(person), before.holding(person))
    }
  }
}

internal fn Pool.buy_out(edit self, seller: Str, buyer: Text?) {
  proved require buyer != seller

  claim if succeeds { @follows_buyout(old self, seller, buyer) }

  stake = @holding(seller).stake()
  if buyer is some(name) and stake > 0 { @update(name, held => held.buy(stake)) }
  @leave(seller, Terms { work: 0, cash: 0, equipment: 0 })
}

// Whether `payouts` repays this pool's expenses, in proportion if `amount` can't cover them, and
// shares the rest by its stakes.
pub spec fn Pool.is_divided_fairly(self, amount: Int, payouts: [Payout]) -> Bool {
  holders = @holdings.entry_list()
  all_owed = holders.sum(holder => holder.value.owed())
  all_stakes = holders.sum(holder => holder.value.stake())
  repaying = min(amount, all_owed)
  profit = max(amount - all_owed, 0)

  payouts.size == holders.size
    and payouts.sum(payout => payout.reimbursed) == repaying
    and every i, payout in payouts {
      payout.person == holders[i].key
        and payout.stake == holders[i].value.stake()
        and payout.reimbursed <= holders[i].value.owed()
        and waterfall.is_proportional(
          payout.reimbursed,
          repaying,
          holders[i].value.owed(),
          all_owed,
        )
        and waterfall.is_proportional(payout.share, profit, holders[i].value.stake(), all_stakes)
    }
}

// Works out who gets what. Returns none if there's money left after expenses and nobody has a
// stake.
internal fn Pool.divide(self, amount: Money) -> List<Payout>? {
  claim if result is some(payouts) {
    waterfall.total_paid(payouts) == amount and @is_divided_fairly(amount, payouts)
  }

  claim if result is none {
    every _, held in @holdings { held.stake() == 0 }
  }

  claimants =
    @holdings.map((person, held) => Claimant { person, owed: held.owed(), stake: held.stake() })
  waterfall.divide(amount, claimants)
}

pub spec fn repaid_to(person: Str, payouts: [Payout]) -> Int {
  payouts.sum(payout => if payout.person == person { payout.reimbursed } else { 0 })
}

// Records the repayments in what `divide` has just returned.
internal fn Pool.settle(edit self, payouts: [Payout]) {
  // What's been repaid is no longer owed, and no stake changes.
  claim every person: Text {
    @holding(person).is_repaid((old self).holding(person), repaid_to(person, payouts))
  }

  for payout in payouts {
    edit held = @holdings.get(payout.person) else panic("only holders are paid")
    if payout.reimbursed > held.owed() { panic("payouts are only settled once") }
    held.repay(payout.reimbursed)
  }
}
