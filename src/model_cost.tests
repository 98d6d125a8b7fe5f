// Checks that an event costs no more in old books than in new ones. The limits are several times
// what that takes, and a test counts CPU time in steps, so they don't depend on the machine.
import tasks
import time
import ./ledger { Ledger }
import ./model { Person, Product, Step, accepts }

const first_day = time.Date { year: 2026, month: 1, day: 1 }
const limits = tasks.Limits { cpu: :total(50ms), memory: 6 << 20 }

// Months and unpaid work pile up, since the multiplier changes daily.
fn repeat_for_ten_years(habit: Step) {
  var books = Ledger()
  for product in Product.all { _ = accepts(edit books, first_day, :launch(product)) }
  for person in Person.all { _ = accepts(edit books, first_day, :join(person)) }

  for day in 0..3650 {
    date = first_day.plus_days(day) else panic("there's such a day")
    _ = accepts(edit books, date, :multiplier(:work, 100 + day % 2))
    for person in Person.all {
      _ = accepts(edit books, date, :post(person, :game, :work, 500))
    }

    _ = accepts(edit books, date, habit)
  }

  expect books.months().size == 120
}

test "any event can be recorded daily for years, in little time and memory" (habit: Step) {
  tasks.isolated(limits: limits, () => repeat_for_ten_years(habit))
}
