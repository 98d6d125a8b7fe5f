// Takes each person's (owed, stake), and returns their (reimbursed, share).
fn payments(amount: Money, people: [(Money, Stake)]) -> List<(Int, Int)>? {
  claimants = people.map(((owed, stake)) => Claimant { person: "someone", owed, stake })
  payouts = try divide(amount, claimants)
  payouts.map(payout => (Int(payout.reimbursed), Int(payout.share)))
}

test "expenses are repaid, and then the rest goes by stake" {
  expect payments(1000, [(200, 1), (0, 3)]) == [(200, 200), (0, 600)]
}

test "a small receipt repays each expense in proportion, and pays no shares" {
  expect payments(100, [(300, 0), (100, 0), (0, 9)]) == [(75, 0), (25, 0), (0, 0)]
}

test "an odd unit goes to the largest remainder, or in a tie to the earlier person" {
  expect payments(10, [(0, 1), (0, 2)]) == [(0, 3), (0, 7)]
  expect payments(100, [(0, 0), (0, 1), (0, 1), (0, 1)]) == [(0, 0), (0, 34), (0, 33), (0, 33)]
}

test "without any stake, only expenses can be paid" {
  expect payments(50, [(50, 0)]) == [(50, 0)]
  expect payments(51, [(50, 0)]) is none
  expect payments(1, []) is none
  expect payments(0, []) == []
}

test "the largest amounts don't overflow" {
  most = Int.max_value()
  expect payments(most, [(0, most), (0, most)]) == [(0, most / 2 + 1), (0, most / 2)]
  expect payments(most, [(most, 1), (most, 1)]) == [(most / 2 + 1, 0), (most / 2, 0)]
}
