// These tests run the real main on a simulated machine.
import server/scenarios { CommandResult, run_command, write_file }

const example: [u8] = embed "../examples/hollow.journal"

fn with_example(scene: fn()) {
  scenarios.run(main, autostart: false, () => {
    write_file("hollow", example)
    scene()
  })
}

// At the first sale, the stakes are Ann 17,600, Bo 10,750, Cy 3,000 and Dee 4,000.
test "the example's receipts" with scenarios {
  first = """
    Receipt of 10,000 on 2026-04-30
      Product  Person  Reimbursed  Share   Paid
      Hollow   Bo               0  2,858  2,858
      Hollow   Cy               0    798    798
      Hollow   Ann            600  4,680  5,280
      Hollow   Dee              0  1,064  1,064

    """
  second = """
    Receipt of 4,000 on 2026-06-30
      Product  Person  Reimbursed  Share   Paid
      Hollow   Bo               0  1,252  1,252
      Hollow   Cy               0    254    254
      Hollow   Ann              0  1,494  1,494
      Cellar   Ann              0    200    200
      Cellar   Bo             200    600    800

    """
  with_example(() => {
    expect run_command("receipts hollow") == CommandResult { stdout: "{first}\n{second}" }
    expect run_command("receipts hollow --as-of 2026-04-30") == CommandResult { stdout: first }
  })
}

test "a journal that can't be used prints only a complaint" with scenarios {
  with_example(() => {
    expect run_command("receipts -", input: "2026-01-01 sale 5 Hollow") == CommandResult {
      exit_code: 1,
      stderr: "revshare: line 1: there's no product called Hollow\n",
    }

    write_file("latin1", [0xe9])
    expect run_command("receipts latin1")
      == CommandResult { exit_code: 1, stderr: "revshare: the journal isn't UTF-8 text\n" }
    expect run_command("receipts x")
      == CommandResult { exit_code: 2, stderr: "revshare: \"x\": no such file or folder\n" }
  })
}
