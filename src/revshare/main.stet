// The command that drives the library. It reads a journal, prints a report, and saves nothing.
import cli
import io
import revshare { Ledger }
import system
import time

// Shares a game's income among the people who risked work, cash and equipment on it.
data Options { command: Command }

type Command =
  | receipts(journal: cli.FileOrDash, ReceiptOptions)      // show how each receipt is divided
  | statements(journal: cli.FileOrDash, StatementOptions)  // show stakes, dilution and payments

data ReceiptOptions {
  as_of: time.Date?,  // leave out what happened after this day
}

data StatementOptions {
  as_of: time.Date?,  // leave out what happened after this day
  person: Text?,      // show only this person's statement
}

Options is cli.Cli { command as "COMMAND" }
ReceiptOptions is cli.Cli { as_of as "--as-of DATE" }
StatementOptions is cli.Cli { as_of as "--as-of DATE", person as "--person NAME" }

data NotUtf8 {}
data NoStatement { person: Text }

fn run(command: Command) -> Text {
  match command {
    :receipts(file, options) => {
      read_books(file, options.as_of).receipts.map(revshare.receipt_text).join("\n")
    }
    :statements(file, options) => {
      var drawn = revshare.statements(read_books(file, options.as_of))
      if options.person is some(name) {
        drawn.retain(each => each.person == name)
        if drawn.is_empty() { fail NoStatement { person: name } }
      }

      drawn.map(revshare.statement_text).join("\n{"-".repeat(80)}\n\n")
    }
  }
}

fn read_books(file: cli.FileOrDash, as_of: time.Date?) -> Ledger {
  var input = io.reader_or_stdin(file.path())
  text = input.read_all().into_text() else fail NotUtf8 {}
  revshare.replay(text, as_of)
}

fn complain(exit_code: u8, message: Str) -> u8 {
  io.report(exit_code, "revshare: {system.unquoted_line(message)}")
}

fn main() -> u8 {
  options = cli.read<Options>("revshare") catch e { return cli.report(e) }
  output = run(options.command) catch failure {
    return match failure {
      revshare.BadLine(bad) => complain(1, "{bad}")
      NotUtf8(_) => complain(1, "the journal isn't UTF-8 text")
      NoStatement(missing) => complain(2, "{missing.person} hasn't joined")
      io.Error(e) => complain(2, "{e}")
    }
  }

  io.with_stdout(add => add(output)) catch e { return complain(3, "the output is incomplete: {e}") }
  0
}
