# Notes

## Open questions
- **Does base game work earn from an expansion's sales?** The spec only rules out the reverse. Here
  it doesn't. A team that wants it to can record those sales as bundles, with the agreed weights.
- **Is money that someone puts in repaid, or does it earn a stake?** The spec has both, so the team
  chooses for each amount: an expense is repaid, and risked cash earns a stake. Nothing does both.
- **Who pays for wages and buyouts?** Here they're paid outside the receipts, and only recorded. A
  member who funds them records that as cash or as an expense.
- **Who gets a receipt for a product in which nobody has a stake?** Here it's refused, unless
  expenses use all of it, since any other choice would pay someone who has no claim to it.

## Rules that must always hold
1. Every receipt is paid out in full, in whole currency units. Nothing is lost or made up.
2. Work that I've been paid for in cash earns me no stake.
3. Nothing that's recorded later changes money that has already been distributed.
4. Work on an expansion earns nothing from sales of the base game alone.
5. Expenses are repaid before anyone takes a share, and nobody is repaid more than they spent.
6. My share is in proportion to my stake, to within one currency unit.
7. If I leave I keep what we agreed, and if I'm bought out I take no more shares.

## Other rules
- Nothing can be backdated. Work that's reported late is dated the day that it's recorded, and shares
  only in later receipts. Events on one day take effect in the order that they're recorded.
- Wages pay for the oldest unpaid work first, at the multiplier that it was logged with.
- Wages beyond the work so far are an advance, which covers that person's next work on that product.
- A receipt that can't cover a product's expenses repays them in proportion. The rest stays owed.
- Odd units go to the largest remainders. A tie goes to whoever first had an entry in that product,
  or to the product that's first in the bundle.
- Each receipt is rounded by itself, so a small stake can get nothing from many tiny receipts. Record
  a shop's payouts rather than single copies, or count in cents.
- No amount can be negative, so a receipt is recorded net of refunds and the shop's fee.
- Shares of revenue aren't wages, and don't reduce a stake.
- Someone who has left can't contribute or rejoin under that name, but can be bought out. They can be
  paid wages up to their unpaid work, rounded up, which cancels the stake that they kept in proportion.
- What a leaver keeps is rounded down to a ten-thousandth of a point. A stake that they bought is kept
  on the terms for cash.
- A buyout settles unpaid work, so no wages can follow it. A buyer has to be on the team.
- Expenses can still be recorded and repaid after someone leaves or is bought out.
- Names are matched exactly, including case, and a journal's can't have control characters.
- An event is refused if it takes one of a person's totals in a product past 64 bits. For a stake,
  that's about 922 trillion points.
- A statement has a row for a month only if the product's stakes ended it changed, and the person had
  one at its start or its end. If they began it with none, their whole share counts as gained.
- A statement leaves out a receipt in which the person had no stake and was repaid nothing.
- Percentages are rounded to two places, with a half rounded up. Payments never use those figures.
- With `--as-of`, the journal's later lines are still checked, and a mistake in one stops the report.
