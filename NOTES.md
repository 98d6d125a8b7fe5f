# Notes

## Open questions
- **Does a bundle repay every product's expenses before it pays any share?** Here each product's part
  repays only its own. So 1,000 split 750 to 250 pays out 750 in base game shares, while 650 of an
  expansion's 900 in expenses is still owed. The alternative repays both from the whole receipt
  first, which has the base game's holders fund the expansion.
- **Should rounding even out over time?** Here each receipt is rounded by itself, and the same people
  can win every time. From 1,000 sales of 5, a 9% stake gets 0 and not 450, and equal partners get
  3,000 and 2,000. Recording a shop's payouts rather than single copies, or counting in cents, makes
  that small. The alternative carries each person's fraction on to the next receipt.
- **Does base game work earn from an expansion's sales?** The spec only rules out the reverse. Here
  it doesn't. A team that wants it to can record those sales as bundles, with the agreed weights.
- **Is money that someone puts in repaid, or does it earn a stake?** The spec has both, so the team
  chooses for each amount: an expense is repaid, and risked cash earns a stake. Nothing does both.
- **Who pays for wages and buyouts?** Here they're paid outside the receipts, and only recorded. A
  member who funds them records that as cash or as an expense.
- **Who gets a receipt for a product in which nobody has a stake?** Here it's refused, unless
  expenses use all of it, since any other choice would pay someone who has no claim to it. So a
  bundle is refused too if it has an expansion whose work was all paid for in wages, and the command
  then prints no report. Pricing that expansion at 0 gives its part to the other products.
- **Should wages for one product pay for work on another?** Here they don't. Wages that are entered
  under the wrong product become an advance there, and the work that they paid for keeps its stake.
  The alternative is to refuse an advance to someone who has unpaid work elsewhere.
- **Does a buyout's price count as paying for work in cash?** Here a buyer takes over all the seller's
  points, including those from work. The alternative retires those, as a buyout by the team does.
- **Is dilution by the month enough?** Here someone who falls from 100% to 10% within their first
  month is shown as gaining 10%, with no dilution. The alternative is a row for each day or receipt.

## Rules that must always hold
1. Every receipt is paid out in full, in whole currency units. Nothing is lost or made up.
2. Work that I've been paid for in cash earns me no stake.
3. Nothing that's recorded later changes money that has already been distributed.
4. Work on an expansion earns nothing from sales of the base game alone.
5. A product's expenses are repaid before it pays any share, and nobody is repaid more than they spent.
6. In each receipt, my share of a product is in proportion to my stake, to within one currency unit.
7. If I leave I keep what we agreed, and if I'm bought out I take no more shares.

## Other rules
- Nothing can be backdated. Work that's reported late is dated the day that it's recorded, and shares
  only in later receipts. Events on one day take effect in the order that they're recorded.
- No date is too far ahead, so after a mistyped year a ledger refuses everything that's dated earlier.
- Wages pay for the oldest unpaid work first, at the multiplier that it was logged with.
- Wages beyond the work so far are an advance, which covers that person's next work on that product.
- A receipt that can't cover a product's expenses repays them in proportion. The rest stays owed.
- Odd units go to the largest remainders. A tie goes to whoever first had an entry in that product,
  or to the product that's first in the bundle.
- No amount can be negative, so a receipt is recorded net of refunds and the shop's fee.
- Shares of revenue aren't wages, and don't reduce a stake.
- Someone who has left can't contribute or rejoin under that name, but can be bought out. They can be
  paid wages up to their unpaid work, rounded up, which cancels the stake that they kept in proportion.
- What a leaver keeps is rounded down to a ten-thousandth of a point. A stake that they bought is kept
  on the terms for cash.
- A buyout settles unpaid work, so no wages can follow it. A buyer has to be on the team.
- Expenses can still be recorded and repaid after someone leaves or is bought out.
- Names are matched exactly, including case, and a journal's can't have control characters.
- Hours and multipliers can also be written as `.5`, `+5` or `1e2`.
- An event is refused if it takes one of a person's totals in a product past 64 bits. For a stake,
  that's about 922 trillion points. Work, wages, cash and equipment have to fit in hundredths.
- A statement has a row for a month only if the product's stakes ended it changed, and the person had
  one at its start or its end. If they began it with none, their whole share counts as gained.
- A statement leaves out a receipt in which the person had no stake and was repaid nothing.
- Percentages are rounded to two places, with a half rounded up. Payments never use those figures.
- With `--as-of`, the journal's later lines are still checked, and a mistake in one stops the report.
