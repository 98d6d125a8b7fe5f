// These tests run the real main on a simulated machine.
import server/scenarios { CommandResult, run_command, write_file }
import ../model { History }
import ../model_journal { journal_text }
import ../model_report { receipt_lines, statement_lines, without_layout }
import ../model_statement { members }

const example: [u8] = embed "../../examples/hollow.journal"

fn with_example(scene: fn()) {
  scenarios.run(main, autostart: false, () => {
    write_file("hollow", example)
    scene()
  })
}

// At the first sale, the stakes are Ann 17,600, Bo 10,750, Cy 3,000 and Dee 4,000.
test "the example's receipts" with scenarios {
  first = """
    Receipt of 10,000 on 2026-04-30
      Product  Person  Reimbursed  Share   Paid
      Hollow   Bo               0  2,858  2,858
      Hollow   Cy               0    798    798
      Hollow   Ann            600  4,680  5,280
      Hollow   Dee              0  1,064  1,064

    """
  second = """
    Receipt of 4,000 on 2026-06-30
      Product  Person  Reimbursed  Share   Paid
      Hollow   Bo               0  1,252  1,252
      Hollow   Cy               0    254    254
      Hollow   Ann              0  1,494  1,494
      Cellar   Ann              0    200    200
      Cellar   Bo             200    600    800

    """
  with_example(() => {
    expect run_command("receipts hollow") == CommandResult { stdout: "{first}\n{second}" }
    expect run_command("receipts hollow --as-of 2026-04-30") == CommandResult { stdout: first }
  })
}

test "the statement of someone who left" with scenarios {
  stdout = """
    Statement for Cy
    Left on 2026-03-15, keeping 50% of work, 100% of cash and 100% of equipment.

    Hollow: 8.49%, a stake of 3,000 of 35,350 points
      Points: 1,800 from work, 1,200 from equipment
      Work: worth 1,800, with 0 paid in wages and 1,800 unpaid

      Month    Stake  All stakes  Gained  Dilution    Held
      2026-01  4,800      19,800  24.24%     0.00%  24.24%
      2026-02  4,800      33,950   0.00%    10.10%  14.14%
      2026-03  3,000      35,350  -4.81%     0.84%   8.49%

      Receipt     Income  Profit   Held  Reimbursed  Share  Paid
      2026-04-30  10,000   9,400  8.49%           0    798   798
      2026-06-30   3,000   3,000  8.49%           0    254   254

    Paid from receipts: 1,052

    """
  with_example(() => {
    expect run_command("statements hollow --person Cy") == CommandResult { stdout }
  })
}

test "the statements of those who stayed or were bought out" with scenarios {
  with_example(() => {
    printed = run_command("statements hollow").stdout
    lines = printed.lines()
    expect lines.filter_map(line => line.strip_prefix("Paid from receipts: "))
      == ["6,974", "4,910", "1,052", "1,064"]
    expect lines.has("  Expenses: 600 spent, 0 still owed")
    expect lines.has("  Points: 6,750 from work, 4,000 from cash, 4,000 bought")
    expect lines.has("Bought out by Bo on 2026-05-04, for 1,500.")
    expect lines.has(
      "  Work: worth 3,000, with 1,000 paid in wages and 2,000 settled by the buyout"
    )
  })
}

test "a statement shows an advance, and fractions of a unit" with scenarios {
  entries = ["product Game", "join Bo 25", "work Bo Game 1.5", "wages Bo Game 100"]
  input = entries.map(entry => "2026-01-01 {entry}").join("\n")
  with_example(() => {
    printed = run_command("statements -", input: input).stdout
    expect printed.contains("Game: 0.00%, a stake of 0 of 0 points\n")
    expect printed.contains("worth 37.50, with 100 paid in wages and 62.50 of it in advance\n")
  })
}

test "a statement's totals can pass 64 bits" with scenarios {
  (cash, most) = (Int.max_value() / 10_000, Int.max_value())
  people = ["Ann", "Bo"].flat_map(name => ["join {name} 1", "cash {name} Game {cash}"])
  entries: List<Text> = ["product Game"] + people + List<Text>.filled(3, "sale {most} Game")
  input = entries.map(entry => "2026-01-01 {entry}").join("\n")
  with_example(() => {
    lines = without_layout(run_command("statements - --person Ann", input: input).stdout)
    expect lines.has("Game: 50.00%, a stake of 922,337,203,685,477 of 1,844,674,407,370,954 points")
    expect lines.last() == "Paid from receipts: 13,835,058,055,282,163,712"
  })
}

test "there's no statement for someone who hasn't joined yet" with scenarios {
  with_example(() => {
    expect run_command("statements hollow --person Dee --as-of 2026-01-31")
      == CommandResult { exit_code: 2, stderr: "revshare: Dee hasn't joined\n" }
  })
}

test "a journal that can't be used prints only a complaint" with scenarios {
  with_example(() => {
    expect run_command("receipts -", input: "2026-01-01 sale 5 Hollow") == CommandResult {
      exit_code: 1,
      stderr: "revshare: line 1: there's no product called Hollow\n",
    }

    write_file("latin1", [0xe9])
    expect run_command("receipts latin1")
      == CommandResult { exit_code: 1, stderr: "revshare: the journal isn't UTF-8 text\n" }
    expect run_command("receipts x")
      == CommandResult { exit_code: 2, stderr: "revshare: \"x\": no such file or folder\n" }
  })
}

type Report = receipts | statements
type Offset = Int where -1 <= it <= 1

// The date is that of one of the journal's lines, or a day to either side.
test "a report as of a date is the report on the journal cut at that date" (
  history: History,
  line: u16,
  offset: Offset,
) with scenarios {
  set_time_limit(120s)
  (_, books) = history.play()
  last_day = books.dates[line % books.dates.size].plus_days(offset) else panic("there's such a day")
  scenarios.run(main, autostart: false, () => {
    write_file("whole", journal_text(books))
    write_file("cut", journal_text(books, last_day))
    for kind in Report.all {
      stdout = run_command("{kind.name} cut").stdout
      expect run_command("{kind.name} whole --as-of {last_day}") == CommandResult { stdout }

      // Later lines only add receipts to those that were already printed.
      if kind == :receipts {
        expect run_command("receipts whole").stdout.starts_with(stdout)
      }
    }
  })
}

fn printed_lines(arguments: Str) -> List<Text> {
  outcome = run_command(arguments)
  expect (outcome.exit_code, outcome.stderr) == (0, "")
  without_layout(outcome.stdout)
}

test "every figure that's printed is the model's" (history: History) with scenarios {
  set_time_limit(120s)
  (_, books) = history.play()
  scenarios.run(main, autostart: false, () => {
    write_file("drawn", journal_text(books))
    expect printed_lines("receipts drawn") == receipt_lines(books)

    var everyone = List<Text>()
    for person in members(books) {
      own = statement_lines(books, person)
      expect printed_lines("statements drawn --person {person.name}") == own
      everyone += own
    }

    expect printed_lines("statements drawn") == everyone
  })
}
