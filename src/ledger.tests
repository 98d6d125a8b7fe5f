import tasks

const today = time.Date { year: 2026, month: 3, day: 10 }

// Ann charges 40 an hour and Bo 25, and they make Game and its expansion, Cellar.
fn team(history: [Event]) -> Ledger {
  var books = Ledger()
  record_all(edit books, [:product("Game"), :product("Cellar"), :join("Ann", 40), :join("Bo", 25)])
  record_all(edit books, history)
  books
}

fn record_all(edit books: Ledger, history: [Event]) {
  for event in history { books.record(today, event) }
}

fn Ledger.points(self, person: Str, product: Str) -> units.Points {
  units.Points.units(@pools[product].holding(person).stake())
}

fn Ledger.refusal(self, event: Event) -> Refusal? {
  var books = copy self
  books.record(today, event) catch refusal { return refusal }
  none
}

test "a new rate or multiplier applies only to later contributions" {
  books = team([
    :post("Ann", "Game", :work(10)),
    :multiplier(:work, 2),
    :post("Ann", "Game", :work(10)),
    :rate("Ann", 50),
    :post("Ann", "Game", :work(0.25)),
  ])
  expect books.points("Ann", "Game") == 400 + 800 + 25
}

test "cash and equipment have their own multipliers, and each product its own stakes" {
  books = team([
    :multiplier(:cash, 4),
    :multiplier(:equipment, 1.5),
    :post("Bo", "Game", :cash(100)),
    :post("Bo", "Cellar", :equipment(101)),
  ])
  expect (books.points("Bo", "Game"), books.points("Bo", "Cellar")) == (400, 151.5)
}

test "whole wages can pay off work that's worth a fraction of a unit" {
  var books = team([:post("Bo", "Game", :work(1.5)), :post("Bo", "Game", :wages(37))])
  expect books.points("Bo", "Game") == 0.5
  books.record(today, :post("Bo", "Game", :wages(1)))
  expect books.points("Bo", "Game") == 0
}

test "mistakes are refused" {
  books = team([:post("Ann", "Game", :expense(50))])
  expect books.refusal(:join("Ann", 1)) == :name_taken("Ann")
  expect books.refusal(:product("Game")) == :name_taken("Game")
  expect books.refusal(:rate("Cy", 1)) == :unknown_person("Cy")
  expect books.refusal(:post("Cy", "Game", :cash(1))) == :unknown_person("Cy")
  expect books.refusal(:post("Ann", "Attic", :cash(1))) == :unknown_product("Attic")
  expect books.refusal(:post("Ann", "Game", :repayment(51))) == :more_than_owed(50)
  expect books.refusal(:post("Ann", "Game", :repayment(50))) is none
  expect books.refusal(:post("Ann", "Game", :cash(Int.max_value()))) == :too_large
  expect books.refusal(:post("Ann", "Game", :expense(Int.max_value()))) == :too_large
}

test "nothing can be backdated" {
  var books = team([])
  expect books.record(today.with_day(9), :post("Ann", "Game", :work(1))) fails :backdated(_)
}

// Returns each payout as "product person reimbursed+share".
fn Ledger.sell(edit self, amount: Money, sold: Sold) -> List<Text> {
  @record(today, :sale(amount, sold))
  @receipts[@receipts.size - 1].portions.flat_map(portion => {
    portion.payouts.map(paid => "{portion.product} {paid.person} {paid.reimbursed}+{paid.share}")
  })
}

fn bundle(prices: [(Str, Money)]) -> Sold {
  :bundle(prices.map(((product, price)) => events.BundleItem { product, price }))
}

test "a sale of the base game pays neither the expansion's work nor its expenses" {
  var books = team([
    :post("Ann", "Game", :work(1)),
    :post("Bo", "Cellar", :work(1000)),
    :post("Bo", "Cellar", :expense(500)),
  ])
  expect books.sell(100, :alone("Game")) == ["Game Ann 0+100"]
}

test "a bundle is split by list price, and each product repays its own expenses" {
  var books = team([
    :post("Ann", "Game", :work(1)),
    :post("Bo", "Cellar", :work(1)),
    :post("Ann", "Cellar", :expense(30)),
  ])
  both = bundle([("Game", 15), ("Cellar", 5)])
  expect books.sell(101, both) == ["Game Ann 0+76", "Cellar Bo 0+0", "Cellar Ann 25+0"]
  expect books.sell(100, both) == ["Game Ann 0+75", "Cellar Bo 0+20", "Cellar Ann 5+0"]
}

test "later work dilutes only later receipts, even on the same day" {
  var books = team([:post("Ann", "Game", :cash(100))])
  expect books.sell(100, :alone("Game")) == ["Game Ann 0+100"]
  first = books.receipts[0]
  books.record(today, :post("Bo", "Game", :work(12)))
  expect books.sell(100, :alone("Game")) == ["Game Ann 0+25", "Game Bo 0+75"]
  expect books.receipts[0] == first
}

test "a sale that can't be divided is refused" {
  books = team([:post("Ann", "Game", :work(1))])
  expect books.refusal(:sale(1, :alone("Attic"))) == :unknown_product("Attic")
  expect books.refusal(:sale(1, :alone("Cellar"))) == :no_stakes("Cellar")
  expect books.refusal(:sale(9, bundle([("Game", 1), ("Cellar", 1)]))) == :no_stakes("Cellar")
  expect books.refusal(:sale(9, bundle([("Game", 1), ("Game", 1)]))) == :twice_in_bundle("Game")
  expect books.refusal(:sale(9, bundle([("Game", 0), ("Cellar", 0)]))) == :unpriced_bundle
  expect books.refusal(:sale(9, bundle([]))) == :unpriced_bundle
}

const half_of_work = Terms { work: 50, cash: 100, equipment: 0 }

test "someone who leaves keeps the agreed part of each stake, in every product" {
  var books = team([
    :post("Ann", "Game", :work(10)),
    :post("Ann", "Game", :cash(100)),
    :post("Ann", "Game", :equipment(900)),
    :post("Ann", "Game", :expense(60)),
    :post("Ann", "Cellar", :work(1)),
    :post("Bo", "Game", :work(4)),
    :leave("Ann", half_of_work),
  ])
  expect (books.points("Ann", "Game"), books.points("Ann", "Cellar")) == (300, 20)
  expect books.sell(100, :alone("Game")) == ["Game Ann 60+30", "Game Bo 0+10"]
}

test "wages paid after someone leaves still cancel their stake" {
  var books = team([:post("Bo", "Game", :work(4.02)), :leave("Bo", half_of_work)])
  books.record(today, :post("Bo", "Game", :wages(60)))
  expect books.points("Bo", "Game") == 20.25
  expect books.refusal(:post("Bo", "Game", :wages(42))) == :advance_after_leaving
  books.record(today, :post("Bo", "Game", :wages(41)))
  expect books.points("Bo", "Game") == 0
}

test "someone who has left earns no more, but can still hand in an expense" {
  books = team([:leave("Ann", half_of_work)])
  posting: Posting = each(:work(1), :cash(1), :equipment(1))
  expect books.refusal(:post("Ann", "Game", posting)) == :departed("Ann")
  expect books.refusal(:rate("Ann", 1)) == :departed("Ann")
  expect books.refusal(:leave("Ann", half_of_work)) == :departed("Ann")
  expect books.refusal(:post("Ann", "Game", :expense(1))) is none
}

test "a stake that the team buys is retired, but the seller's expenses are still repaid" {
  var books = team([
    :post("Ann", "Game", :work(10)),
    :post("Ann", "Game", :cash(10)),
    :post("Ann", "Game", :expense(30)),
    :post("Bo", "Game", :work(1)),
    :buyout("Ann", Buyout { price: 500 }),
  ])
  expect books.points("Bo", "Game") == 25
  expect books.sell(100, :alone("Game")) == ["Game Ann 30+0", "Game Bo 0+70"]
  expect books.refusal(:post("Ann", "Game", :wages(1))) == :departed("Ann")
  expect books.refusal(:buyout("Ann", Buyout { price: 1 })) == :departed("Ann")
}

test "a member can buy what a leaver kept, and it then counts as their cash" {
  var books = team([
    :post("Ann", "Cellar", :work(10)),
    :leave("Ann", half_of_work),
    :buyout("Ann", Buyout { price: 500, buyer: "Bo" }),
  ])
  expect (books.points("Bo", "Game"), books.points("Bo", "Cellar")) == (0, 200)
  books.record(today, :leave("Bo", Terms { work: 0, cash: 75, equipment: 0 }))
  expect books.points("Bo", "Cellar") == 150
}

test "the buyer has to be someone else who's on the team" {
  books = team([:leave("Bo", half_of_work)])
  expect books.refusal(:buyout("Ann", Buyout { price: 1, buyer: "Ann" })) == :own_buyer
  expect books.refusal(:buyout("Ann", Buyout { price: 1, buyer: "Bo" })) == :departed("Bo")
  expect books.refusal(:buyout("Ann", Buyout { price: 1, buyer: "Cy" })) == :unknown_person("Cy")
}

test "a buyout that's too large in one product changes none" {
  var books = team([
    :post("Ann", "Game", :cash(1)),
    :post("Ann", "Cellar", :cash(1)),
    :post("Bo", "Cellar", :cash(Int.max_value() / 10_000)),
  ])
  expect books.record(today, :buyout("Ann", Buyout { price: 1, buyer: "Bo" })) fails :too_large
  expect books.points("Ann", "Game") == 1
}

test "years of work at two multipliers take little time and memory" {
  months = tasks.isolated(limits: tasks.Limits { cpu: :total(200ms), memory: 8 << 20 }, () => {
    var books = team([])
    for day in 0..7300 {
      date = today.plus_days(day) else panic("there's such a day")
      for multiplier in [Multiplier.units(200), Multiplier.units(300)] {
        books.record(date, :multiplier(:work, multiplier))
        books.record(date, :post("Ann", "Game", :work(4)))
      }
    }

    books.months().size
  })

  expect months == 241
}
