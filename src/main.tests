// These tests run the real main on a simulated machine.
import file_details
import io
import sim
import server/scenarios {
  CommandResult, check_concurrent, main_host, read_file_bytes, remove_file, run_command,
  start_command, wait, write_file,
}
import ./scenes/databases { Past, files_in, prepare }

pub const gates = """
  transaction bulk arrives 0 deadline 99
    set gate/UA17 A1 cost 2
    add seats 5 cost 6
  transaction change arrives 1 deadline 6
    set gate/UA17 B 22 cost 2
    read gate/UA17 cost 1
  transaction count arrives 7 deadline 15
    read seats cost 1
    read bags cost 1
  """

pub const one = "transaction one arrives 0 deadline 5\nset gate B22 cost 1\n"

// Each of these transactions, t1 and so on, moves one seat.
pub fn transfers(count: Int) -> Text {
  List
    .filled_by(count, n => {
      "transaction t{n + 1} arrives 0 deadline 99\nadd free -1 cost 1\nadd sold 1 cost 1\n"
    })
    .join("")
}

// Runs a scene on a new machine, which has `gates` in a file of that name.
pub fn with_tool(scene: fn()) {
  scenarios.run(main, autostart: false, files: [("gates", gates)], scene)
}

pub fn expect_run(source: Str, output: Str) {
  result = run_command("run db -", input: source)
  expect result.exit_code == 0 and result.stdout == output
}

test "a run prints what happens, and later commands see its commits" with scenarios {
  with_tool(() => {
    timeline = """
       0  bulk arrives with 8 ticks of work, due at 99
       0  bulk runs
       1  change arrives with 3 ticks of work, due at 6
       1  change aborts bulk over gate/UA17: bulk has 7 ticks left and change has 2 to spare
       1  change runs
       4  change commits
            gate/UA17 = B 22
       4  bulk runs
       7  count arrives with 2 ticks of work, due at 15
       7  count waits for seats: bulk has 5 ticks left and count has 6 to spare
       7  bulk runs with the urgency of count
      12  bulk commits
      12  count runs
      14  count commits
            seats = 5
            bags is missing

      3 committed, 0 missed, 0 failed

      """
    notice = "journal: database wasn't in db, so a new empty one was created there\n"
    expect run_command("run db gates") == CommandResult { stdout: timeline, stderr: notice }
    expect run_command("show db") == CommandResult { stdout: "gate/UA17 = A1\nseats = 5\n" }

    expect run_command("run db -", input: gates).stdout.contains("seats = 10")
    expect run_command("show db seats bags").stdout == "seats = 10\nbags is missing\n"
    expect run_command("status db").stdout == "records: 2\ncommits: 6\nlast commit: count\n"
  })
}

test "a transaction that fails or misses its deadline changes nothing" with scenarios {
  source = """
    transaction text arrives 0 deadline 5
      set a word cost 1
      add a 1 cost 1
    transaction slow arrives 0 deadline 6
      set b 1 cost 5
    """
  with_tool(() => {
    result = run_command("run db -", input: source)
    expect result.exit_code == 0
    expect result.stdout.contains("2  text fails: a doesn't hold a 64-bit whole number\n")
    expect result.stdout.contains("2  slow is dropped: it can't commit by 6\n")
    expect result.stdout.contains("\n0 committed, 1 missed, 1 failed\n\nslow missed its deadline")
    expect run_command("status db") == CommandResult { stdout: "records: 0\ncommits: 0\n" }
    expect read_file_bytes("db/commit-count") is none
  })
}

test "a folder of other files isn't a database" with scenarios {
  with_tool(() => {
    expect run_command("status .")
      == CommandResult { exit_code: 1, stderr: "deadlines: there's no database in .\n" }
  })
}

test "a path that ends in /. names its folder" with scenarios {
  with_tool(() => {
    output = "0  one arrives with 1 tick of work, due at 5\n0  one runs\n1  one commits\n\n1 committed, 0 missed, 0 failed\n"
    result = run_command("run db/. -", input: one)
    expect result.exit_code == 0 and result.stdout == output
    expect run_command("status db/.")
      == CommandResult { stdout: "records: 1\ncommits: 1\nlast commit: one\n" }
    expect run_command("show db/.") == CommandResult { stdout: "gate = B22\n" }
  })
}

test "each command does the same however its folder is spelled" with scenarios {
  joints: List<Text> = ["/", "//", "/./", "/././"]
  ending = each("", "/", "//", "/.", "/./", "//.", "/./.", "/.//.")
  (start, name) = (each("", "./", ".//"), each("db", ".db", "db."))
  spelling = "{start}top{each(joints)}{name}{ending}"
  with_tool(() => {
    for command in ["status @", "run @ gates", "run @ gates", "show @", "status @"] {
      (plain, result) =
        (run_command(command.replace("@", "plain")), run_command(command.replace("@", spelling)))
      expect (result.exit_code, result.stdout) == (plain.exit_code, plain.stdout)

      // A message may spell it another way.
      expect result.stderr.cut_text(" in ").0 == plain.stderr.cut_text(" in ").0
    }

    expect files_in("top/{name}") == files_in("plain")
  })
}

test "a run stops when nobody reads what it commits" with scenarios {
  with_tool(() => {
    process = start_command("run db gates")
    process.close_output()
    expect process.wait_for_exit(1m) == 3
    expect run_command("status db").stdout.contains("commits: 1\n")
  })
}

test "two commands at once act as if one ran after the other" with scenarios {
  with_tool(() => {
    expect run_command("run db gates").exit_code == 0
    first = each("run db gates", "show db")
    check_concurrent(first, each("run db gates", "show db"), reads: ["show db", "status db"])
  })
}

test "two runs can both be the first" with scenarios {
  with_tool(() => check_concurrent("run db gates", "run db gates", reads: ["show db", "status db"]))
}

fn prepare_both(ours: Past, theirs: Past) {
  prepare("ours", ours)
  prepare("theirs", theirs)
  main_host().run_function(() => file_details.make_symlink("ours", "today"))
}

// Ways to make a command's path lead to the folder `theirs`, when it led to `ours`.
table Switch | path: Path | ours_after: Path | theirs_after: Path {
  link       | "today"    | "ours"           | "theirs"
  folder     | "ours"     | "moved"          | "ours"
}

fn Switch.make(self) {
  main_host().run_function(() => match self {
    :link => {
      file_details.make_symlink("theirs", "next")
      io.rename("next", "today")
    }
    :folder => {
      io.rename("ours", "moved")
      io.rename("theirs", "ours")
    }
  })
}

// Runs a command, and calls `meanwhile` just before each of its file operations in turn, or after
// the last. Returns what they both did.
fn interrupt<T>(command: Str, input: Str, meanwhile: concurrent fn() -> T) -> (CommandResult, T) {
  last = if command.starts_with("run") { 240 } else { 50 }
  operation = each(1..=last)
  (result, answer) = sim.pause_at_file_operation(
    operation,
    1m,
    () => run_command(command, input: input),
    _ => {
      early_answer = meanwhile()
      wait(100ms)  // The log only looks for a move every few milliseconds.
      early_answer
    },
  )

  if operation == last { expect answer is none }  // So no operation was left out.
  (result, answer else meanwhile())
}

// Moves something, and returns whether a command had locked `ours` by then.
fn was_locked_before(move: fn()) -> Bool {
  is_locked = main_host().run_function(() => {
    _ = io.lock("ours/", 0s) catch io.Error { reason: :busy, .. } { return true }
    false
  })

  move()
  is_locked
}

// It has this many commits, and has noted that.
fn has_commits(folder: Path, count: Int) -> Bool {
  run_command("status {folder}").stdout.contains("commits: {count}\n")
    and read_file_bytes("{folder}/commit-count") == "{count}\n".bytes
}

test "whenever its folder is replaced, a run changes only the database that it opened"
    with scenarios {
  set_time_limit(120s)
  (ours, theirs) = each<(Past, Past)>(
    (:nothing, :many_commits),
    (:one_commit, :cut_log),
    (:one_commit, :torn_log),
    (:torn_log, :one_commit),
    (:torn_log, :nothing),
  )

  switch = each(Switch.all)
  with_tool(() => {
    prepare_both(ours, theirs)
    (our_files, their_files) = (files_in("ours"), files_in("theirs"))
    (result, had_lock) =
      interrupt("run {switch.path} -", transfers(2), () => was_locked_before(() => switch.make()))
    printed = result.stdout.count(" commits\n")
    expect result.exit_code == if printed == 2 { 0 } else { 1 }

    if files_in(switch.theirs_after) == their_files {
      expect printed == 0 or has_commits(switch.ours_after, ours.commit_count + printed)
    } else {
      // The switch came first, so theirs is the one that it opened.
      expect not had_lock and theirs is not :cut_log
      expect files_in(switch.ours_after) == our_files
      expect has_commits(switch.theirs_after, theirs.commit_count + 2)
    }
  })
}

test "whenever its folder is moved away, a run leaves nothing in the way of a backup"
    with scenarios {
  with_tool(() => {
    prepare("ours", :one_commit)
    (_, had_lock) = interrupt("run ours -", transfers(2), () => {
      was_locked_before(() => main_host().run_function(() => io.rename("ours", "moved")))
    })

    if had_lock { expect not main_host().run_function(() => io.exists("ours")) }
  })
}

test "a run that's stopped by a backup's files doesn't put its count beside them" with scenarios {
  with_tool(() => {
    prepare_both(:one_commit, :many_commits)
    is_moved = each(true, false)
    (result, _) = interrupt("run ours -", transfers(3), () => {
      for name, contents in files_in("theirs") {
        if is_moved { remove_file("ours/{name}") }
        write_file("ours/{name}", contents)
      }
    })

    if result.exit_code != 0 and result.stdout.contains(" commits\n") {
      expect read_file_bytes("ours/commit-count") == "9\n".bytes
      expect result.stderr.contains("their count wasn't noted")
    }
  })
}

test "whenever its folder is replaced, a reader sees one database or the other" with scenarios {
  switch = each(Switch.all)
  with_tool(() => {
    prepare_both(:one_commit, :many_commits)
    answers = [run_command("show ours"), run_command("show theirs")]
    expect answers.has(interrupt("show {switch.path}", "", () => switch.make()).0)
  })
}

test "if a folder is replaced while they wait for it, a run stops and a reader follows"
    with scenarios {
  switch = each(Switch.all)
  with_tool(() => {
    prepare_both(:one_commit, :many_commits)
    their_files = files_in("theirs")
    write_file("one", one)
    lock = main_host().run_function(() => io.lock("ours/"))
    (run, show) = (start_command("run {switch.path} one"), start_command("show {switch.path} sold"))
    wait(1s)
    switch.make()
    _ = take lock

    expect run.wait_for_exit(1m) == 1 and run.stdout() == ""
    expect show.wait_for_exit(1m) == 0 and show.stdout() == "sold = 9\n"
    expect files_in(switch.theirs_after) == their_files and has_commits(switch.ours_after, 1)
  })
}

test "wherever a reader has got to, others read beside it, but none overtakes a waiting run"
    with scenarios {
  set_time_limit(120s)
  (first, later) = (each("show ours", "status ours"), each("show ours", "status ours"))
  run_count = each(1, 2)
  with_tool(() => {
    prepare("ours", each(Past.nothing, Past.one_commit, Past.torn_log))
    write_file("script", transfers(1))
    (files, answer) = (files_in("ours"), run_command(later))
    (result, (runs, latecomer)) = interrupt(first, "", () => {
      expect run_command(later) == answer and files_in("ours") == files
      started = List.filled_by(run_count, _ => start_command("run ours script"))
      wait(100ms)
      (started, start_command(later))
    })

    expect result.exit_code == 0 or result == answer
    expect runs.all(run => run.wait_for_exit(1s) == 0)
    expect latecomer.wait_for_exit(1s) == 0 and latecomer.stdout() != answer.stdout
  })
}

// Times and costs at the ends of their range.
table Extreme    | ticks: Int {
  tiny           | 1
  small          | 3
  half           | 1 << 62
  nearly_largest | 9_223_372_036_854_775_806
  largest        | 9_223_372_036_854_775_807
}

test "no times or costs overflow" (plans: [(Extreme, Extreme, Extreme); 4]) with scenarios {
  var source = ""
  for n, (a, b, cost) in plans {
    (arrival, deadline) = (min(a.ticks, b.ticks) - 1, max(a.ticks, b.ticks))
    source.add(
      "transaction t{n} arrives {arrival} deadline {deadline}\nadd x 1 cost {cost.ticks}\n"
    )
  }

  with_tool(() => expect run_command("run db -", input: source).exit_code == 0)
}
