// Compares statements with what the model says they should hold. It goes through the calendar and
// works out each month's stakes afresh, and calls none of the library's code to do so.
import time
import ./dilution { Movement, Percentage }
import ./model { History, Model, Person, Product, Step, stake }
import ./statement { Payment }

pub fn all_stakes(steps: [Step], product: Product) -> Int {
  Person.all.sum(person => stake(steps, person, product))
}

// To the nearest hundredth of a percent, with a half rounded up.
pub fn percent(part: Int, whole: Int) -> Percentage {
  Percentage.units(if whole == 0 { 0 } else { (part * 20_000 + whole) / (whole * 2) })
}

pub fn members(books: Model) -> List<Person> {
  books.steps.filter_map(step => if step is :join(person) { person } else { none })
}

pub fn products_of(books: Model, person: Person) -> List<Product> {
  launched = books.steps.filter_map(step => if step is :launch(product) { product } else { none })
  launched.filter(product => books.holders(product).has(person))
}

pub fn payments(books: Model, person: Person, product: Product) -> List<Payment> {
  books.parts.filter(part => part.product == product).filter_map(part => {
    before = books.steps[..part.at]
    own_stake = stake(before, person, product)
    own = part.paid.filter(paid => paid.person == person.name)
    reimbursed = own.sum(paid => paid.reimbursed)
    if own_stake == 0 and reimbursed == 0 { return none }

    Payment {
      date: books.dates[part.at],
      income: part.income,
      profit: part.income - part.paid.sum(paid => paid.reimbursed),
      percentage: percent(own_stake, all_stakes(before, product)),
      reimbursed,
      share: own.sum(paid => paid.share),
    }
  })
}

pub fn movements(books: Model, person: Person, product: Product) -> List<Movement> {
  calendar = books.dates[0].year_month().through(books.dates[books.dates.size - 1].year_month())
  calendar.filter_map(month => movement(books, month, person, product))
}

fn movement(books: Model, month: time.YearMonth, person: Person, product: Product) -> Movement? {
  before = books.steps[..books.dates.count(date => date < month.first_day())]
  after = books.steps_through(month.last_day())
  if after.size == before.size { return none }

  (own_before, all_before) = (stake(before, person, product), all_stakes(before, product))
  (own, all) = (stake(after, person, product), all_stakes(after, product))
  if (own, all) == (own_before, all_before) or (own, own_before) == (0, 0) { return none }

  share = percent(own, all)
  had_others_stood_still = if own_before == 0 {
    share
  } else {
    percent(own, all_before + own - own_before)
  }

  Movement {
    month,
    stake: own,
    all_stakes: all,
    gained: had_others_stood_still - percent(own_before, all_before),
    dilution: had_others_stood_still - share,
    share,
  }
}

test "each statement has that person's own stakes, dilution and payments" (history: History) {
  (books, expected) = history.play()
  statements = statement.for_everyone(books)
  expect statements.map(drawn => drawn.person) == members(expected).map(each => copy each.name)

  for at, person in members(expected) {
    drawn = statements[at]
    products = products_of(expected, person)
    expect drawn.positions.map(position => position.product) == products.map(each => copy each.name)

    for index, product in products {
      position = drawn.positions[index]
      own = stake(expected.steps, person, product)
      all = all_stakes(expected.steps, product)
      expect (position.holding.stake(), position.all_stakes) == (own, all)
      expect position.holding.owed() == expected.owed(person, product)
      expect position.percentage == percent(own, all)
      expect position.history == movements(expected, person, product)
      expect position.payments == payments(expected, person, product)
    }
  }
}

// This doesn't use the model, so it holds even if the model has the same mistake as the code.
test "the statements account for all the income, and each history leads to today's share" (
  history: History,
) {
  (books, _) = history.play()
  statements = statement.for_everyone(books)
  expect statements.sum(drawn => drawn.total()) == books.receipts.sum(receipt => receipt.amount)

  for position in statements.flat_map(drawn => drawn.positions) {
    var held: Percentage = 0
    for moved in position.history {
      expect moved.share == held + moved.gained - moved.dilution
      held = moved.share
    }

    expect held == position.percentage
  }
}
