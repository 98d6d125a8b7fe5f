fn event(words: Str) -> Event? { parse_line("2026-03-31 {words}").map(entry => entry.1) }

fn complaint(text: Str) -> Text {
  _ = replay(text) catch bad { return "{bad}" }
  "accepted"
}

test "each kind of line" {
  expect event("product Game") == :product("Game")
  expect event("join Zoë 40") == :join("Zoë", 40)
  expect event("rate Ann 45") == :rate("Ann", 45)
  expect event("multiplier equipment 1.5") == :multiplier(:equipment, 1.5)
  expect event("work Ann Game 7.25") == :post("Ann", "Game", :work(7.25))
  expect event("cash Ann Game 1") == :post("Ann", "Game", :cash(1))
  expect event("equipment Ann Game 2") == :post("Ann", "Game", :equipment(2))
  expect event("expense Ann Game 3") == :post("Ann", "Game", :expense(3))
  expect event("wages Ann Game 4") == :post("Ann", "Game", :wages(4))
  expect event("repayment Ann Game 5") == :post("Ann", "Game", :repayment(5))
  expect event("sale 90 Game") == :sale(90, :alone("Game"))
  expect event("sale 90 A=15 B=5") == :sale(90, :bundle([
    BundleItem { product: "A", price: 15 },
    BundleItem { product: "B", price: 5 },
  ]))
  expect event("leave Ann keeping work=50% cash=100% equipment=0%")
    == :leave("Ann", Terms { work: 50, cash: 100, equipment: 0 })
  expect event("buyout Ann 300") == :buyout("Ann", Buyout { price: 300 })
  expect event("buyout Ann 300 by Bo") == :buyout("Ann", Buyout { price: 300, buyer: "Bo" })
}

test "comments, blank lines and a Windows editor's marks are skipped" {
  expect event("\tsale  90 Game#2 # from the shop") == :sale(90, :alone("Game#2"))
  expect replay("\u{feff}# notes\r\n\r\n2026-01-01 product Game\r\n").pools.keys() == ["Game"]
  expect replay("# notes\r\r\n\u{c}2026-01-01 product Game\r").pools.keys() == ["Game"]
}

test "a word that doesn't fit is refused" {
  words = each(
    "",
    "gift Ann 5",
    "join \u{1b}[2JAnn 5",
    "product \u{202e}Game",
    "sale -5 Game",
    "sale 5.50 Game",
    "sale 1,000 Game",
    "sale 9223372036854775808 Game",
    "sale 5 Game Cellar",
    "work Ann Game -1",
    "work Ann Game 1.000",
    "multiplier luck 2",
    "leave Ann keeping work=101% cash=0% equipment=0%",
    "leave Ann keeping cash=0% work=100% equipment=0%",
  )
  expect event(words) fails :wrong_word(_, _)
}

test "a complaint names its line" {
  expect complaint("\n2026-02-30 product Game")
    == `line 2: expected a date such as 2026-03-31, but found "2026-02-30"`
  expect complaint("2026-01-01 join Ann Lee 40") == "line 1: expected DATE join PERSON RATE"
  expect complaint("2026-01-02 product A\n2026-01-01 product B")
    == "line 2: this is dated before 2026-01-02, which is already recorded"
}

test "the books as of a date include that day, and later lines are still checked" {
  text = "2026-01-01 product A\n2026-01-02 product B\n2026-01-03 product C\n2026-01-04 product D\n"
  second = time.Date { year: 2026, month: 1, day: 2 }
  expect replay(text, second).pools.keys() == ["A", "B"]
  expect replay(text + "2026-01-02 product E", second) fails BadLine { number: 5, .. }
}

test "a comment can't hide the entry that an editor shows on the next line" {
  ending = each("\r", "\u{b}", "\u{c}", "\u{85}", "\u{2028}", "\u{2029}")
  expect complaint("2026-01-01 product A\n# the expansion{ending}2026-01-01 product B\n")
    == "line 2: there's a line break in this line that isn't LF or CR LF"
}
