// These tests run the real main on a simulated machine. This file tries the commands' basic use,
// and has the helpers for the rest, which are in scenes/ with a file for each subject.
import server/scenarios { CommandResult, read_file_bytes, run_command, start_command }

pub const gates = """
  transaction bulk arrives 0 deadline 99
    set gate/UA17 A1 cost 2
    add seats 5 cost 6
  transaction change arrives 1 deadline 6
    set gate/UA17 B 22 cost 2
    read gate/UA17 cost 1
  transaction count arrives 7 deadline 15
    read seats cost 1
    read bags cost 1
  """

pub const one = "transaction one arrives 0 deadline 5\nset gate B22 cost 1\n"

// Each of these transactions, t1 and so on, moves one seat.
pub fn transfers(count: Int) -> Text {
  List
    .filled_by(count, n => {
      "transaction t{n + 1} arrives 0 deadline 99\nadd free -1 cost 1\nadd sold 1 cost 1\n"
    })
    .join("")
}

// Runs a scene on a new machine, which has `gates` in a file of that name.
pub fn with_tool(scene: fn()) {
  scenarios.run(main, autostart: false, files: [("gates", gates)], scene)
}

pub fn expect_run(source: Str, output: Str) {
  result = run_command("run db -", input: source)
  expect result.exit_code == 0 and result.stdout == output
}

test "a run prints what happens, and later commands see its commits" with scenarios {
  with_tool(() => {
    timeline = """
       0  bulk arrives with 8 ticks of work, due at 99
       0  bulk runs
       1  change arrives with 3 ticks of work, due at 6
       1  change aborts bulk over gate/UA17: bulk has 7 ticks left and change has 2 to spare
       1  change runs
       4  change commits
            gate/UA17 = B 22
       4  bulk runs
       7  count arrives with 2 ticks of work, due at 15
       7  count waits for seats: bulk has 5 ticks left and count has 6 to spare
       7  bulk runs with the urgency of count
      12  bulk commits
      12  count runs
      14  count commits
            seats = 5
            bags is missing

      3 committed, 0 missed, 0 failed

      """
    notice = "journal: database wasn't in db, so a new empty one was created there\n"
    expect run_command("run db gates") == CommandResult { stdout: timeline, stderr: notice }
    expect run_command("show db") == CommandResult { stdout: "gate/UA17 = A1\nseats = 5\n" }

    expect run_command("run db -", input: gates).stdout.contains("seats = 10")
    expect run_command("show db seats bags").stdout == "seats = 10\nbags is missing\n"
    expect run_command("status db").stdout == "records: 2\ncommits: 6\nlast commit: count\n"
  })
}

test "a transaction that fails or misses its deadline changes nothing" with scenarios {
  source = """
    transaction text arrives 0 deadline 5
      set a word cost 1
      add a 1 cost 1
    transaction slow arrives 0 deadline 6
      set b 1 cost 5
    """
  with_tool(() => {
    result = run_command("run db -", input: source)
    expect result.exit_code == 0
    expect result.stdout.contains("2  text fails: a doesn't hold a 64-bit whole number\n")
    expect result.stdout.contains("2  slow is dropped: it can't commit by 6\n")
    expect result.stdout.contains("\n0 committed, 1 missed, 1 failed\n\nslow missed its deadline")
    expect run_command("status db") == CommandResult { stdout: "records: 0\ncommits: 0\n" }
    expect read_file_bytes("db/commit-count") is none
  })
}

test "an add fails on text, or on a sum that's too large" with scenarios {
  source = """
    transaction load arrives 0 deadline 9
      set gate B22 cost 1
      set miles 9223372036854775807 cost 1
    transaction on-text arrives 0 deadline 9
      add seats 1 cost 1
      add gate 1 cost 1
    transaction too-far arrives 0 deadline 9
      delete gate cost 1
      add miles 1 cost 1
    """
  output = """
    0  load arrives with 2 ticks of work, due at 9
    0  on-text arrives with 2 ticks of work, due at 9
    0  too-far arrives with 2 ticks of work, due at 9
    0  load runs
    2  load commits
    2  on-text runs
    4  on-text fails: gate doesn't hold a 64-bit whole number
    4  too-far runs
    6  too-far fails: the sum for miles doesn't fit in 64 bits

    1 committed, 0 missed, 2 failed

    """
  with_tool(() => {
    expect_run(source, output)
    expect run_command("show db")
      == CommandResult { stdout: "gate = B22\nmiles = 9223372036854775807\n" }
  })
}

test "a run stops when nobody reads what it commits" with scenarios {
  with_tool(() => {
    process = start_command("run db gates")
    process.close_output()
    expect process.wait_for_exit(1m) == 3
    expect run_command("status db").stdout.contains("commits: 1\n")
  })
}
