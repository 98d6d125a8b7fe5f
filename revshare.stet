// Shares a small game's income among the people who risked unpaid work, cash and equipment on it.
// Make a `Ledger` and `record` each `Event`. Then read its `receipts`, or call `statements`.
pub module

import time
import ./src/dilution
import ./src/events
import ./src/holding
import ./src/journal
import ./src/ledger
import ./src/pool
import ./src/receipt
import ./src/report
import ./src/statement
import ./src/units
import ./src/waterfall
import ./src/work

// What's recorded.
pub type Event = events.Event
pub type Posting = events.Posting
pub type Risk = events.Risk
pub type Sold = events.Sold
pub type BundleItem = events.BundleItem
pub type Terms = events.Terms
pub type Buyout = events.Buyout
pub type Refusal = events.Refusal

// The quantities.
pub type Money = units.Money
pub type Hours = units.Hours
pub type Multiplier = units.Multiplier
pub type Percent = units.Percent
pub type Stake = units.Stake
pub type Points = units.Points
pub type WorkValue = units.WorkValue
pub type Percentage = dilution.Percentage

// The books.
pub type Ledger = ledger.Ledger
pub type Member = ledger.Member
pub type Status = ledger.Status
pub type MonthEnd = ledger.MonthEnd
pub type Pool = pool.Pool
pub type Holding = holding.Holding
pub type WorkAccount = work.WorkAccount
pub type Receipt = receipt.Receipt
pub type Portion = receipt.Portion
pub type Payout = waterfall.Payout

// What a statement holds.
pub type Statement = statement.Statement
pub type Position = statement.Position
pub type Movement = dilution.Movement
pub type Payment = statement.Payment

// Why a journal can't be read.
pub type BadLine = journal.BadLine
pub type Problem = journal.Problem
pub type Keyword = journal.Keyword

// Reads a journal, and returns the books as they stood at the end of `as_of`, or else of the
// journal. Later lines are still checked.
pub fn replay(text: Str, as_of: time.Date? = none) -> Ledger fails BadLine {
  journal.replay(text, as_of)
}

// Returns a statement for everyone who has ever joined, in that order.
pub fn statements(books: Ledger) -> List<Statement> { statement.for_everyone(books) }

// Lays out a receipt as the command prints it.
pub fn receipt_text(received: Receipt) -> Text { report.receipt_text(received) }

// Lays out a statement as the command prints it.
pub fn statement_text(drawn: Statement) -> Text { report.statement_text(drawn) }
