// `release` in scripts: when it lets go, when it keeps the lock, and what the timeline says.
import server/scenarios { CommandResult, run_command }
import ../main { expect_run, with_tool }
import ../shorthand { Sample }
import ./comparison { expect_model_agrees }

test "a released key can be changed, and its reading stays as it was" with scenarios {
  source = """
    transaction setup arrives 0 deadline 2
      set gate/UA17 A4 cost 1
    transaction briefing arrives 1 deadline 18
      read gate/UA17 cost 1
      release gate/UA17 cost 1
      work cost 10
    transaction gate-change arrives 8 deadline 12
      set gate/UA17 B22 cost 2
    """
  output = """
     0  setup arrives with 1 tick of work, due at 2
     0  setup runs
     1  setup commits
     1  briefing arrives with 12 ticks of work, due at 18
     1  briefing runs
     3  briefing releases gate/UA17
     8  gate-change arrives with 2 ticks of work, due at 12
     8  gate-change runs
    10  gate-change commits
    10  briefing runs
    15  briefing commits
          gate/UA17 = A4

    3 committed, 0 missed, 0 failed

    """
  with_tool(() => {
    expect_run(source, output)
    expect run_command("show db") == CommandResult { stdout: "gate/UA17 = B22\n" }
  })
}

test "a release ends a wait in the same tick" with scenarios {
  source = """
    transaction briefing arrives 0 deadline 40
      read gate/UA17 cost 3
      release gate/UA17 cost 2
      work cost 4
    transaction gate-change arrives 1 deadline 20
      set gate/UA17 B22 cost 2
    """
  output = """
     0  briefing arrives with 9 ticks of work, due at 40
     0  briefing runs
     1  gate-change arrives with 2 ticks of work, due at 20
     1  gate-change waits for gate/UA17: briefing has 8 ticks left and gate-change has 17 to spare
     1  briefing runs with the urgency of gate-change
     5  briefing releases gate/UA17
     5  gate-change runs
     7  gate-change commits
     7  briefing runs
    11  briefing commits
          gate/UA17 is missing

    2 committed, 0 missed, 0 failed

    """
  with_tool(() => expect_run(source, output))
}

test "a conflict during a release goes by all of the holder's work" with scenarios {
  source = """
    transaction briefing arrives 0 deadline 40
      read gate/UA17 cost 1
      release gate/UA17 cost 2
      work cost 10
    transaction gate-change arrives 2 deadline 8
      set gate/UA17 B22 cost 2
    """
  output = """
     0  briefing arrives with 13 ticks of work, due at 40
     0  briefing runs
     2  gate-change arrives with 2 ticks of work, due at 8
     2  gate-change aborts briefing over gate/UA17: briefing has 11 ticks left and gate-change has 4 to spare
     2  gate-change runs
     4  gate-change commits
     4  briefing runs
     7  briefing releases gate/UA17
    17  briefing commits
          gate/UA17 = B22

    2 committed, 0 missed, 0 failed

    """
  with_tool(() => expect_run(source, output))
}

test "a release that's skipped, or of a key that isn't held, frees nothing" with scenarios {
  source = """
    transaction briefing arrives 0 deadline 40
      read gate/UA17 cost 1
      release gate/UA9 cost 1
      if crew/UA17 is present cost 1
        release gate/UA17 cost 1
      endif
      work cost 8
    transaction gate-change arrives 5 deadline 9
      set gate/UA17 B22 cost 2
    """
  output = """
     0  briefing arrives with 12 ticks of work, due at 40
     0  briefing runs
     5  gate-change arrives with 2 ticks of work, due at 9
     5  gate-change aborts briefing over gate/UA17: briefing has 6 ticks left and gate-change has 2 to spare
     5  gate-change runs
     7  gate-change commits
     7  briefing runs
    18  briefing commits
          gate/UA17 = B22
          skipped 1 tick, since crew/UA17 is missing

    2 committed, 0 missed, 0 failed

    """
  with_tool(() => expect_run(source, output))
}

test "other readers keep their locks, and a release comes first in its tick" with scenarios {
  source = """
    transaction board arrives 0 deadline 60
      read gate/UA17 cost 1
      work cost 9
      release gate/UA17 cost 1
    transaction briefing arrives 2 deadline 40
      read gate/UA17 cost 1
      release gate/UA17 cost 1
      work cost 8
    transaction gate-change arrives 4 deadline 8
      set gate/UA17 B22 cost 2
    """
  output = """
     0  board arrives with 11 ticks of work, due at 60
     0  board runs
     2  briefing arrives with 10 ticks of work, due at 40
     2  briefing runs
     4  briefing releases gate/UA17
     4  gate-change arrives with 2 ticks of work, due at 8
     4  gate-change aborts board over gate/UA17: board has 9 ticks left and gate-change has 2 to spare
     4  gate-change runs
     6  gate-change commits
     6  briefing runs
    14  briefing commits
          gate/UA17 is missing
    14  board runs
    25  board releases gate/UA17
    25  board commits
          gate/UA17 = B22

    3 committed, 0 missed, 0 failed

    """
  with_tool(() => expect_run(source, output))
}

test "an early wait is told again just when its key is released" with scenarios {
  reads = "read a 1, read b 1, read c 1"
  source = shorthand.to_script([
    "briefing 0 99: {reads}, release b 1, release a 1, release c 1, set x 1 1",
    "change 3 20: set x 2 1, set a 2 1, set b 2 1, set c 2 1",
  ])
  with_tool(() => {
    lines = expect_model_agrees("db", Sample { source, records: Map() }).lines()
    expect lines[3..11].map(line => copy line.cut(':').0) == [
      " 3  change waits for a",
      " 3  briefing runs with the urgency of change",
      " 4  briefing releases b",
      " 5  briefing releases a",
      " 5  change waits for c",
      " 5  briefing runs with the urgency of change",
      " 6  briefing releases c",
      " 6  change runs",
    ]
  })
}

test "a wait that a release ended is traced like any other" with scenarios {
  source = """
    transaction briefing arrives 0 deadline 40
      read gate/UA17 cost 3
      release gate/UA17 cost 1
      work cost 2
    transaction gate-change arrives 1 deadline 10
      set gate/UA17 B22 cost 3
    transaction diversion arrives 5 deadline 9
      work cost 4
    """
  output = """
     0  briefing arrives with 6 ticks of work, due at 40
     0  briefing runs
     1  gate-change arrives with 3 ticks of work, due at 10
     1  gate-change waits for gate/UA17: briefing has 5 ticks left and gate-change has 6 to spare
     1  briefing runs with the urgency of gate-change
     4  briefing releases gate/UA17
     4  gate-change runs
     5  diversion arrives with 4 ticks of work, due at 9
     5  diversion runs
     9  diversion commits
     9  gate-change is dropped: it can't commit by 10
     9  briefing runs
    11  briefing commits
          gate/UA17 is missing

    2 committed, 1 missed, 0 failed

    gate-change missed its deadline of 10. It arrived at 1 with 6 ticks to spare, and lost 7:
      3 ticks waiting for gate/UA17, held by briefing
        from 1 to 4, briefing ran with the urgency of gate-change
      4 ticks behind more urgent work
        from 5 to 9, diversion ran

    """
  with_tool(() => expect_run(source, output))
}

test "a release loses no update, and lets no guarded write overwrite a newer one" with scenarios {
  source = shorthand.to_script([
    "count 0 99: add seats 1 1, release seats 1, work 5",
    "recount 3 20: add seats 1 1",
    "replan 100 199: expect gate is unchanged 1, set gate C1 1, release gate 1, work 5",
    "change 104 120: set gate B22 1",
    "assign 200 299: expect stand is missing 1, release stand 1, work 5, set UA17 stand 1",
    "close 203 220: expect UA17 is missing 1, set stand closed 1",
  ])
  with_tool(() => {
    output = run_command("run db -", input: source).stdout
    expect not output.contains("releases") and output.ends_with("5 committed, 0 missed, 1 failed\n")
    expect run_command("show db").stdout == "UA17 = stand\ngate = B22\nseats = 2\n"
  })
}

test "a release that keeps its lock says so, which explains a later abort" with scenarios {
  source = """
    transaction briefing arrives 0 deadline 18
      expect gate/UA17 is missing cost 1
      release gate/UA17 cost 1
      work cost 10
    transaction gate-change arrives 8 deadline 12
      set gate/UA17 B22 cost 2
    """
  output = """
     0  briefing arrives with 12 ticks of work, due at 18
     0  briefing runs
     2  briefing keeps gate/UA17 locked, since it has tested or changed it
     8  gate-change arrives with 2 ticks of work, due at 12
     8  gate-change aborts briefing over gate/UA17: briefing has 4 ticks left and gate-change has 2 to spare
     8  briefing is dropped: it can't commit by 18
     8  gate-change runs
    10  gate-change commits

    1 committed, 1 missed, 0 failed

    briefing missed its deadline of 18. It arrived at 0 with 6 ticks to spare, and lost 8:
      8 ticks of work undone
        at 8, gate-change aborted it over gate/UA17: briefing has 4 ticks left and gate-change has 2 to spare

    """
  with_tool(() => expect_run(source, output))
}

test "a kept lock is told again after an abort, and a last step still releases" with scenarios {
  source = """
    transaction tally arrives 0 deadline 40
      add n 1 cost 1
      release n cost 1
      if storm is present cost 1
        set gate C1 cost 1
      endif
      read gate cost 1
      release gate cost 1
      release crew cost 1
      work cost 3
      release storm cost 1
    transaction urgent arrives 2 deadline 5
      add n 10 cost 1
    """
  output = """
     0  tally arrives with 11 ticks of work, due at 40
     0  tally runs
     2  tally keeps n locked, since it has tested or changed it
     2  urgent arrives with 1 tick of work, due at 5
     2  urgent aborts tally over n: tally has 9 ticks left and urgent has 2 to spare
     2  urgent runs
     3  urgent commits
     3  tally runs
     5  tally keeps n locked, since it has tested or changed it
     8  tally releases gate
    13  tally releases storm
    13  tally commits
          skipped 1 tick, since storm is missing
          gate is missing

    2 committed, 0 missed, 0 failed

    """
  with_tool(() => expect_run(source, output))
}
