// Lays out the library's answers as text for people.
import decimal
import unicode
import ./receipt { Portion, Receipt }

pub fn receipt_text(received: Receipt) -> Text {
  var rows: List<List<Text>> = [["Product", "Person", "Reimbursed", "Share", "Paid"]]
  rows += received.portions.flat_map(payout_rows)
  "Receipt of {money(received.amount)} on {received.date}\n{table_text(rows, labels: 2)}"
}

fn payout_rows(portion: Portion) -> List<List<Text>> {
  var rows = List<List<Text>>()
  for payout in portion.payouts {
    paid = payout.reimbursed + payout.share
    if paid == 0 { continue }
    rows.push([
      portion.product,
      payout.person,
      money(payout.reimbursed),
      money(payout.share),
      money(paid),
    ])
  }

  rows
}

// The first row is the heading. The first `labels` columns hold words, and the rest hold numbers.
fn table_text(rows: [List<Text>], labels: Int) -> Text {
  alignments =
    List.filled_by(rows[0].size, i => if i < labels { unicode.Align.left } else { :right })
  unicode.format_table(rows, alignments).lines().map(line => "  {line}\n").join("")
}

fn money(amount: i128) -> Text { decimal.text(amount, 0).with_commas() }
