// Lays out the library's answers as text for people.
import decimal
import unicode
import ./dilution { Movement }
import ./holding { Holding }
import ./ledger { Status }
import ./receipt { Portion, Receipt }
import ./statement { Payment, Position, Statement }
import ./units { WorkValue }
import ./work { WorkAccount }

pub fn receipt_text(received: Receipt) -> Text {
  var rows: List<List<Text>> = [["Product", "Person", "Reimbursed", "Share", "Paid"]]
  rows += received.portions.flat_map(payout_rows)
  "Receipt of {money(received.amount)} on {received.date}\n{table_text(rows, labels: 2)}"
}

fn payout_rows(portion: Portion) -> List<List<Text>> {
  var rows = List<List<Text>>()
  for payout in portion.payouts {
    paid = payout.reimbursed + payout.share
    if paid == 0 { continue }
    rows.push([
      portion.product,
      payout.person,
      money(payout.reimbursed),
      money(payout.share),
      money(paid),
    ])
  }

  rows
}

pub fn statement_text(drawn: Statement) -> Text {
  var text = "Statement for {drawn.person}\n{status_text(drawn.status)}\n"
  for position in drawn.positions { text.add("\n{position_text(position, drawn.status)}") }
  text + "\nPaid from receipts: {money(drawn.total())}\n"
}

fn status_text(status: Status) -> Text {
  match status {
    :active => "On the team."
    :left(date, terms) => {
      kept = "{terms.work}% of work, {terms.cash}% of cash and {terms.equipment}% of equipment"
      "Left on {date}, keeping {kept}."
    }
    :bought_out(date, deal) => {
      "Bought out by {deal.buyer else "the team"} on {date}, for {money(deal.price)}."
    }
  }
}

fn position_text(position: Position, status: Status) -> Text {
  held = position.holding
  stake = "{points(held.stake())} of {points(position.all_stakes)} points"
  var text = "{position.product}: {position.percentage}%, a stake of {stake}\n"
  if held.stake() > 0 { text.add("  Points: {sources_text(held)}\n") }
  if held.work.logged > 0 or held.work.paid > 0 {
    text.add("  Work: {work_text(held.work, status)}\n")
  }

  if held.spent > 0 {
    text.add("  Expenses: {money(held.spent)} spent, {money(held.owed())} still owed\n")
  }

  if not position.history.is_empty() { text.add("\n{history_text(position.history)}") }
  if not position.payments.is_empty() { text.add("\n{payments_text(position.payments)}") }
  text
}

fn sources_text(held: Holding) -> Text {
  sources = [
    (held.work_stake(), "from work"),
    (held.cash_stake, "from cash"),
    (held.equipment_stake, "from equipment"),
    (held.bought_stake, "bought"),
  ]
  sources
    .filter(((stake, _)) => stake > 0)
    .map(((stake, how)) => "{points(stake)} {how}")
    .join(", ")
}

fn work_text(account: WorkAccount, status: Status) -> Text {
  balance = if account.advance() > 0 {
    "{work_value(account.advance())} of it in advance"
  } else if status is :bought_out(_, _) {
    "{work_value(account.unpaid())} settled by the buyout"
  } else {
    "{work_value(account.unpaid())} unpaid"
  }

  "worth {work_value(account.logged)}, with {work_value(account.paid)} paid in wages and {balance}"
}

fn history_text(history: [Movement]) -> Text {
  var rows: List<List<Text>> = [["Month", "Stake", "All stakes", "Gained", "Dilution", "Held"]]
  for moved in history {
    rows.push([
      "{moved.month}",
      points(moved.stake),
      points(moved.all_stakes),
      "{moved.gained}%",
      "{moved.dilution}%",
      "{moved.share}%",
    ])
  }

  table_text(rows, labels: 1)
}

fn payments_text(payments: [Payment]) -> Text {
  var rows: List<List<Text>> = [
    ["Receipt", "Income", "Profit", "Held", "Reimbursed", "Share", "Paid"],
  ]
  for paid in payments {
    rows.push([
      "{paid.date}",
      money(paid.income),
      money(paid.profit),
      "{paid.percentage}%",
      money(paid.reimbursed),
      money(paid.share),
      money(paid.total()),
    ])
  }

  table_text(rows, labels: 1)
}

// The first row is the heading. The first `labels` columns hold words, and the rest hold numbers.
fn table_text(rows: [List<Text>], labels: Int) -> Text {
  alignments =
    List.filled_by(rows[0].size, i => if i < labels { unicode.Align.left } else { :right })
  unicode.format_table(rows, alignments).lines().map(line => "  {line}\n").join("")
}

fn money(amount: i128) -> Text { decimal.text(amount, 0).with_commas() }

fn work_value(value: WorkValue) -> Text { decimal.text(value, 2).with_commas().trim_suffix(".00") }

fn points(stake: i128) -> Text {
  decimal.text(stake, 4).without_trailing_zeros().with_commas()
}
