fn pay_out(edit pool: Pool, amount: Money) -> List<Text> {
  payouts = pool.divide(amount) else panic("someone has a stake")
  pool.settle(payouts)
  payouts.map(payout => "{payout.person} {payout.reimbursed}+{payout.share}")
}

test "an expense is repaid just once, over as many receipts as it takes" {
  var pool = Pool()
  pool.update("Ann", held => held.risk_cash(30, 1))
  pool.update("Bo", held => held.risk_cash(10, 1))
  pool.update("Bo", held => held.add_expense(160))

  expect pay_out(edit pool, 100) == ["Ann 0+0", "Bo 100+0"]
  expect pay_out(edit pool, 100) == ["Ann 0+30", "Bo 60+10"]
  expect pay_out(edit pool, 100) == ["Ann 0+75", "Bo 0+25"]
}

test "a change that fails doesn't open a holding" {
  var pool = Pool()
  expect pool.update("Ann", held => held.risk_cash(Int.max_value(), 1)) fails units.TooLarge {}
  expect pool == Pool()
}
