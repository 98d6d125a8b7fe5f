// Uses the library directly, with no journal.
import revshare { Event, Ledger }
import time

fn main() {
  history: List<Event> = [
    :product("Hollow"),
    :join("Ann", 40),
    :join("Bo", 30),
    :post("Ann", "Hollow", :work(7.5)),
    :post("Bo", "Hollow", :cash(100)),
    :post("Bo", "Hollow", :expense(200)),
    :sale(1000, :alone("Hollow")),
  ]

  var books = Ledger()
  for event in history {
    books.record(time.Date { year: 2026, month: 4, day: 30 }, event)
  }

  // Prints "Ann 600" and "Bo 400".
  for drawn in revshare.statements(books) { Console.print("{drawn.person} {drawn.total()}") }
}
