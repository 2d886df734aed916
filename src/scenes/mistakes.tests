// Mistakes in scripts: what the command says, and that nothing runs.
import server/scenarios { CommandResult, run_command }
import ../main { expect_run, gates, one, with_tool }

test "a script with a mistake runs nothing" with scenarios {
  with_tool(() => {
    expect run_command("run db -", input: "{gates}\ntransaction t arrives 2 deadline 1")
      == CommandResult {
        exit_code: 2,
        stderr: "deadlines: line 10: the deadline is before the arrival\n",
      }

    expect run_command("run db nowhere")
      == CommandResult { exit_code: 2, stderr: "deadlines: \"nowhere\": no such file or folder\n" }
    expect run_command("show db")
      == CommandResult { exit_code: 1, stderr: "deadlines: there's no database in db\n" }
  })
}

test "an if has to be closed in its own transaction" with scenarios {
  source = """
    transaction a arrives 0 deadline 9
      if k is missing cost 1
        set k 1 cost 1
    transaction b arrives 0 deadline 9
      work cost 1
      endif
    """
  with_tool(() => {
    message = "deadlines: line 2: this `if` has no `endif` in its transaction\n"
    expect run_command("run db -", input: source) == CommandResult { exit_code: 2, stderr: message }
    expect run_command("show db").exit_code == 1
  })
}

test "a step on a key that's been released is a mistake" with scenarios {
  source = """
    transaction briefing arrives 0 deadline 40
      read gate/UA17 cost 1
      release gate/UA17 cost 1
      work cost 5
      read gate/UA17 cost 1
    """
  with_tool(() => {
    message = "deadlines: line 5: this step comes after a `release` of its key\n"
    expect run_command("run db -", input: source) == CommandResult { exit_code: 2, stderr: message }
    expect run_command("show db").exit_code == 1
  })
}

test "a comment after a step isn't taken for part of its value" with scenarios {
  set = """
    transaction first arrives 0 deadline 9
      set stand C1 cost 1
    transaction move arrives 1 deadline 9
      set gate C1 cost 1 # was cost 3
    """
  branch = """
    transaction move arrives 0 deadline 9
      work cost 1
      if gate = B22 cost 1#was cost 3
        set gate C1 cost 1
      endif
    """
  (source, line_number) = each((set, 4), (branch, 3))
  with_tool(() => {
    expect run_command("run db -", input: one).exit_code == 0
    message = "deadlines: line {line_number}: a comment needs a line to itself, and a value can't have `cost NUMBER #` in it\n"
    expect run_command("run db -", input: source) == CommandResult { exit_code: 2, stderr: message }
    expect run_command("status db").stdout == "records: 1\ncommits: 1\nlast commit: one\n"
  })
}

test "any other value may have # or cost in it" with scenarios {
  source = """
    transaction notices arrives 0 deadline 9
      set door Use door # 4 cost 1
      set fare Seats cost 5 each #promo cost 1
      set cost 5 #1 cost 1
      expect door = Use door # 4 cost 1
    """
  output = """
    0  notices arrives with 4 ticks of work, due at 9
    0  notices runs
    4  notices commits

    1 committed, 0 missed, 0 failed

    """
  with_tool(() => {
    expect_run(source, output)
    expect run_command("show db").stdout
      == "cost = 5 #1\ndoor = Use door # 4\nfare = Seats cost 5 each #promo\n"
  })
}
