// What the books say about each person: their stakes, how those were diluted, and their payments.
import time
import ./dilution { Movement, Percentage, percentage }
import ./holding { Holding }
import ./ledger { Ledger, Status }
import ./receipt { Receipt }
import ./units { Money }

pub data Statement { person: Text, status: Status, positions: List<Position> }

// One person's part in one product.
pub data Position {
  product: Text,
  holding: Holding,
  all_stakes: i128,
  percentage: Percentage,
  history: List<Movement>,
  payments: List<Payment>,
}

pub data Payment {
  date: time.Date,
  income: Money,           // the product's portion of the receipt
  profit: Money,           // what was left of that after everyone's expenses
  percentage: Percentage,  // of the product's stakes, at the time
  reimbursed: Money,
  share: Money,
}

// Returns a statement for everyone who has ever joined, in that order.
pub fn for_everyone(books: Ledger) -> List<Statement> {
  months = books.months()
  books.members.map((person, member) => {
    positions = books.pools.filter_map((product, pool) => {
      held = try pool.holdings.get(person)
      Position {
        product,
        holding: held,
        all_stakes: pool.all_stakes(),
        percentage: percentage(held.stake(), pool.all_stakes()),
        history: dilution.history(months, person, product),
        payments: books.receipts.filter_map(received => payment(received, person, product)),
      }
    })

    Statement { person, status: member.status, positions }
  })
}

// Returns none if this person had no stake in the receipt, and was repaid nothing from it.
fn payment(received: Receipt, person: Str, product: Str) -> Payment? {
  portion = try received.portions.first_where(each => each.product == product)
  payout = try portion.payouts.first_where(each => each.person == person)
  if payout.stake == 0 and payout.reimbursed == 0 { return none }

  Payment {
    date: received.date,
    income: portion.amount,
    profit: portion.payouts.sum(each => each.share),
    percentage: percentage(payout.stake, portion.payouts.sum(each => i128(each.stake))),
    reimbursed: payout.reimbursed,
    share: payout.share,
  }
}

pub fn Payment.total(self) -> Money { @reimbursed + @share }

// All that they've been paid from receipts. Wages and a buyout's price aren't part of it.
pub fn Statement.total(self) -> i128 {
  @positions.sum(position => position.payments.sum(paid => i128(paid.total())))
}
