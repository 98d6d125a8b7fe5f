import ./events { Buyout, Event }

// Takes events with their months, and returns Ann's movements as "month gained dilution share".
fn anns_history(dated: [(Int, Event)]) -> List<Text> {
  var books = ledger.Ledger()
  opening: List<(Int, Event)> = [(1, :product("Game")), (1, :join("Ann", 1)), (1, :join("Bo", 1))]
  for (month, event) in opening + dated {
    books.record(time.Date { year: 2026, month, day: 1 }, event)
  }

  history(books.months(), "Ann", "Game").map(moved => {
    "{moved.month} {moved.gained} {moved.dilution} {moved.share}"
  })
}

fn cash(person: Str, amount: units.Money) -> Event { :post(person, "Game", :cash(amount)) }

test "other people's contributions dilute a stake, and retiring theirs undoes that" {
  expect anns_history([
    (1, cash("Ann", 10)),
    (2, cash("Bo", 20)),
    (5, :buyout("Bo", Buyout { price: 1 })),
  ]) == ["2026-01 100.00 0.00 100.00", "2026-02 0.00 66.67 33.33", "2026-05 0.00 -66.67 100.00"]
}

test "keeping pace with the others offsets the dilution" {
  expect anns_history([
    (1, cash("Ann", 10)),
    (1, cash("Bo", 10)),
    (2, cash("Bo", 10)),
    (2, cash("Ann", 10)),
  ]) == ["2026-01 50.00 0.00 50.00", "2026-02 16.67 16.67 50.00"]
}

test "quiet months are left out, and so are those before and after a stake" {
  dated: List<(Int, Event)> = [
    (1, cash("Bo", 30)),
    (2, cash("Ann", 10)),
    (3, :sale(5, :alone("Game"))),
    (4, :buyout("Ann", Buyout { price: 1, buyer: "Bo" })),
    (5, cash("Bo", 30)),
  ]
  expect anns_history(dated) == ["2026-02 25.00 0.00 25.00", "2026-04 -25.00 0.00 0.00"]
}
