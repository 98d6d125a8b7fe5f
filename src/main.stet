// The command that drives the library. It reads a journal, prints a report, and saves nothing.
import cli
import io
import system
import time
import ./journal
import ./ledger { Ledger }
import ./report

// Shares a game's income among the people who risked work, cash and equipment on it.
data Options { command: Command }

type Command =
  | receipts(journal: cli.FileOrDash, ReceiptOptions)  // show who gets what from each receipt

data ReceiptOptions {
  as_of: time.Date?,  // leave out what happened after this day
}

Options is cli.Cli { command as "COMMAND" }
ReceiptOptions is cli.Cli { as_of as "--as-of DATE" }

data NotUtf8 {}

fn run(command: Command) -> Text {
  match command {
    :receipts(file, options) => {
      read_books(file, options.as_of).receipts.map(report.receipt_text).join("\n")
    }
  }
}

fn read_books(file: cli.FileOrDash, as_of: time.Date?) -> Ledger {
  var input = io.reader_or_stdin(file.path())
  text = input.read_all().into_text() else fail NotUtf8 {}
  journal.replay(text, as_of)
}

fn complain(exit_code: u8, message: Str) -> u8 {
  io.report(exit_code, "revshare: {system.unquoted_line(message)}")
}

fn main() -> u8 {
  options = cli.read<Options>("revshare") catch e { return cli.report(e) }
  output = run(options.command) catch failure {
    return match failure {
      journal.BadLine(bad) => complain(1, "{bad}")
      NotUtf8(_) => complain(1, "the journal isn't UTF-8 text")
      io.Error(e) => complain(2, "{e}")
    }
  }

  io.with_stdout(add => add(output)) catch e { return complain(3, "the output is incomplete: {e}") }
  0
}
