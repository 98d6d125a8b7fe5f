test "work, cash and equipment each earn a stake at their own multiplier" {
  var holding = Holding()
  holding.log_work(100 * 100, 2)
  holding.risk_cash(10, 4)
  holding.risk_equipment(2, 1.5)
  expect holding.stake() == 243 * 10_000

  holding.pay_wages(100)
  expect holding.stake() == 43 * 10_000
}

test "an expense is owed until it's repaid, and earns no stake" {
  var holding = Holding()
  holding.add_expense(100)
  holding.repay(30)
  expect (holding.owed(), holding.stake()) == (70, 0)
}

test "a stake whose parts fit is still refused if their sum doesn't" {
  var holding = Holding()
  holding.risk_cash(Int.max_value() / 10_000, 1)
  expect holding.risk_equipment(1, 1) fails units.TooLarge {}
  expect holding.log_work(100, 1) fails units.TooLarge {}
}
