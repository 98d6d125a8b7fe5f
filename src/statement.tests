import ./events { BundleItem, Buyout, Event }

const today = time.Date { year: 2026, month: 3, day: 10 }

// Ann and Bo made Game, and Bo made Cellar. Cy only paid a bill, and Dee did nothing.
fn statements_after(later: List<Event>) -> List<Statement> {
  var books = Ledger()
  for product in ["Game", "Cellar"] { books.record(today, :product(product)) }
  for person in ["Ann", "Bo", "Cy", "Dee"] { books.record(today, :join(person, 10)) }

  books.record(today, :post("Ann", "Game", :work(3)))
  books.record(today, :post("Bo", "Game", :work(1)))
  books.record(today, :post("Bo", "Cellar", :work(1)))
  books.record(today, :post("Cy", "Game", :expense(20)))
  for event in later { books.record(today, event) }
  for_everyone(books)
}

test "everyone has a statement, with a position in each product that they put into" {
  all = statements_after([:sale(120, :alone("Game"))])
  expect all.map(each => "{each.person} {each.positions.size} {each.total()}")
    == ["Ann 1 75", "Bo 2 25", "Cy 1 20", "Dee 0 0"]
}

test "a payment keeps the percentage that it was made at" {
  ann = statements_after([:sale(120, :alone("Game")), :post("Bo", "Game", :work(2))])[0]
  expect ann.positions[0].percentage == 50
  expect ann.positions[0].payments
    == [Payment { date: today, income: 120, profit: 100, percentage: 75, reimbursed: 0, share: 75 }]
}

test "the statements add up to the receipts" (alone: Money, bundled: Money, price: Money) {
  items: List<BundleItem> = [
    BundleItem { product: "Game", price },
    BundleItem { product: "Cellar", price: 5 },
  ]
  all = statements_after([
    :sale(alone, :alone("Game")),
    :buyout("Ann", Buyout { price: 9, buyer: "Dee" }),
    :sale(bundled, :bundle(items)),
  ])
  expect all.sum(each => each.total()) == i128(alone) + bundled
}
