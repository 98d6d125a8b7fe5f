# revshare

Shares a small game's income among the people who risked unpaid work, cash and equipment on it.
It's a library, and a command that runs it on a text journal.

    stet build src/revshare/main.stet -o tmp/revshare
    tmp/revshare receipts examples/hollow.journal
    tmp/revshare statements examples/hollow.journal
    tmp/revshare statements examples/hollow.journal --person Cy --as-of 2026-04-30

`-` reads the journal from standard input. The exit code is 1 for a mistake in the journal, 2 for a
wrong argument or a file that can't be read, and 3 if output was lost. A closed pipe, as with
`| head`, ends it quietly with 141.

## The journal
Each line is a date and an entry, as in `2026-01-31 work Ann Hollow 7.5`, in date order. A name is
one word, and a word that begins with `#` starts a comment. Lines end in LF or CR LF, and any other
line break in the middle of one is a mistake. Amounts are whole currency units, so to share out
cents, write every amount and rate in cents. Hours and multipliers may have two decimal places.

| Entry | What it does |
|-|-|
| `product NAME` | Adds the base game or an expansion. Each has its own stakes and expenses. |
| `join PERSON RATE` | Adds someone, at an agreed hourly rate. |
| `rate PERSON RATE` | Changes the rate for their later work. |
| `multiplier KIND NUMBER` | Sets the risk multiplier for later `work`, `cash` or `equipment`. Each starts at 1. |
| `work PERSON PRODUCT HOURS` | Earns a stake of hours × rate × multiplier points. |
| `cash PERSON PRODUCT AMOUNT` | Earns amount × multiplier points, and is never repaid. |
| `equipment PERSON PRODUCT VALUE` | Earns value × multiplier points. |
| `wages PERSON PRODUCT AMOUNT` | Pays for some or all of their work, and cancels the points that it earned. |
| `expense PERSON PRODUCT AMOUNT` | Is repaid from that product's income, and earns no points. |
| `repayment PERSON PRODUCT AMOUNT` | Records expenses that were repaid some other way. |
| `sale AMOUNT PRODUCT` | Repays expenses, and divides the rest by the stakes on the lines above. |
| `sale AMOUNT PRODUCT=PRICE PRODUCT=PRICE ...` | Splits a bundle's income by list price, and then does the same for each product. |
| `leave PERSON keeping work=50% cash=100% equipment=0%` | They keep those parts of their stakes, and forfeit the rest. |
| `buyout PERSON PRICE [by BUYER]` | All their stakes are retired, or pass to the member who bought them. |

The command saves nothing, so the journal is your only record. Only add to its end, and keep it in
version control: editing a line above a sale changes what's reported for that sale.

## Reading a statement
    Month    Stake  All stakes  Gained  Dilution    Held
    2026-01  4,800      19,800  24.24%     0.00%  24.24%
    2026-02  4,800      33,950   0.00%    10.10%  14.14%

*Held* is your part of a product's stakes. It's the figure above it, plus what you *gained* from the
change in your own stake, minus the *dilution* from the change in everyone else's. Dilution is
negative when their stakes shrank. A second table has your payment from each receipt: what you were
*reimbursed*, and your *share* of the *profit* that was left after everyone's expenses.

## The library
In your own project, run `stet add DIR team/revshare`, where DIR is this folder, and write
`import team/revshare`. revshare.stet lists what it offers.

Make a `Ledger` (src/ledger.stet), and `record` each `Event` (src/events.stet), which may fail with a
`Refusal`. Then read its `receipts`, or call `revshare.statements`. `revshare.replay` makes a ledger
from text. examples/demo.stet is a whole program:

    stet build examples/demo.stet -o tmp/demo
    tmp/demo

## What's proved
These hold for any events that a `Ledger` records. The claims are in src/ledger.stet, and
src/rules.stet defines their terms.

**Sales**
- The payments from each accepted sale are whole units, none negative, and add up to exactly its amount.
- Nothing that a ledger records changes an earlier receipt.
- A sale pays only for stakes and expenses in the products that were sold, and what's put into one
  product changes no other. So expansion work earns nothing from sales of the base game alone.
- A product's expenses are repaid before it pays any share. Each repayment comes off what's owed, so
  all the receipts together never repay anyone more than they spent. A sale changes no stake.
- Each share, each repayment from a receipt that's too small for the expenses, and each product's
  part of a bundle is less than one unit from its exact proportion.

**Contributions**
- Work adds hours × rate × multiplier points, apart from any work that an advance covers. Cash and
  equipment add their value × multiplier. An expense or a repayment changes no stake.
- The rate and the multipliers that apply are the ones that were last set.
- Wages are set in full against that person's work on that product, and cancel just the points that
  their oldest unpaid work earned. Work that has all been paid for has no stake.
- None of those entries changes anyone else's stake or expenses. Adding a product or a person, or
  setting a rate or a multiplier, changes nobody's.

**Leaving and buyouts**
- On leaving, someone keeps the agreed part of each stake and is still owed their expenses. After
  that their points never go up, and go down only by wages for that product or by a buyout.
- A buyout leaves the seller no stake, then or ever after, and no later sale pays them a share.
  They're still owed their expenses. A buyer gains just the points that the seller had.
- Neither changes a bystander's points or expenses, and nobody who has gone can come back.

**Refusals**
- A refused event changes nothing at all, and a backdated one is always refused.
- Otherwise, anyone on the team can leave, and a sale is accepted if someone has a stake in each
  product that was sold. A bundle also has to list each product once, and have a price above 0.
- Work, cash, equipment, wages, expenses and repayments are accepted for anyone on the team, in any
  product that has been added, unless they'd repay more than is owed or a figure would pass 64 bits.
- The ledger's own arithmetic on money and points never overflows.

The proofs stop at the ledger, and don't cover reading a journal or printing a report. Of statements,
just one thing is proved: in each history that the library returns, *Held* is the figure before it
plus *Gained* minus *Dilution*. That those are the right figures is only tested.

## What's only tested
- Against an independent model, on generated histories of three people and two products, with small
  amounts, that run over months and years:
  - which other events are accepted, and who gets an odd unit
  - the stakes at each month's end
  - that each statement has that person's own stakes, dilution and payments
  - every figure that the command prints, with or without `--person`
- On the same histories: that a journal gives the same books as recording its events, that no comment
  or line ending hides an entry, that a report `--as-of` a date is the report on the journal cut at
  that date, and that the statements add up to the receipts.
- That any one kind of event can be recorded daily for ten years, within limits on time and memory.
- By examples: mistakes in a journal, the reason that's given for a refusal, the reports' layout, exit
  codes, and amounts at the 64-bit limit. test/run.sh runs ten years of a team of 30, and
  test/package.sh uses the library from another project.

## What's checked at run time
As a sale is recorded, the repayments are checked against what's owed, each part of it against the
products, and each payout against the product's holders. A mistake there would stop the program, and
the proofs above don't rule out such a stop, even for a sale that they say is accepted.
The arithmetic in statements and reports is checked for overflow as it runs.
