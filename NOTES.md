# Notes

## Open questions
- **Does base game work earn from an expansion's sales?** The spec only rules out the reverse. Here
  it doesn't. A team that wants it to can record those sales as bundles, with the agreed weights.
- **Is money that someone puts in repaid, or does it earn a stake?** The spec has both, so the team
  chooses for each amount: an expense is repaid, and risked cash earns a stake. Nothing does both.
- **Who pays for wages and buyouts?** Here they're paid outside the receipts, and only recorded. A
  member who funds them records that as cash or as an expense.
- **Who gets a receipt for a product in which nobody has a stake?** Here it's refused, unless
  expenses use all of it, since any other choice would pay someone who has no claim to it.

## Rules that must always hold
1. Every receipt is paid out in full, in whole currency units. Nothing is lost or made up.
2. Work that I've been paid for in cash earns me no stake.
3. Nothing that's recorded later changes money that has already been distributed.
4. Work on an expansion earns nothing from sales of the base game alone.
5. Expenses are repaid before anyone takes a share, and nobody is repaid more than they spent.
6. My share is in proportion to my stake, to within one currency unit.
7. If I leave I keep what we agreed, and if I'm bought out I take no more shares.
