test "unpaid work earns its value times the multiplier" {
  var account = WorkAccount()
  account.log(1000, 2.5)
  expect (account.unpaid(), account.stake) == (1000, 250_000)
}

test "wages cancel the oldest work first, at the multiplier that it was logged with" {
  var account = WorkAccount()
  account.log(100, 3)
  account.log(100, 1)
  account.pay(60)
  expect account.stake == 40 * 300 + 100 * 100
  account.pay(90)
  expect account.stake == 50 * 100
  account.pay(50)
  expect (account.unpaid(), account.advance(), account.stake) == (0, 0, 0)
}

test "an advance covers later work" {
  var account = WorkAccount()
  account.pay(150)
  account.log(100, 2)
  expect (account.advance(), account.stake) == (50, 0)
  account.log(100, 2)
  expect (account.advance(), account.stake) == (0, 50 * 200)
}

test "work that's too large to count changes nothing" {
  var account = WorkAccount()
  expect account.log(Int.max_value(), 2) fails units.TooLarge {}
  expect account == WorkAccount()
}
