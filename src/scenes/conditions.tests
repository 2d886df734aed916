// `expect` and `if` in scripts: what they find, what's skipped, and how that's reported.
import server/scenarios { CommandResult, run_command }
import ../main { expect_run, with_tool }
import ../shorthand

test "a false expect fails its transaction, and says what it found" with scenarios {
  source = shorthand.to_script([
    "first 0 8: expect stand is missing 1, set stand UA 17 1",
    "rival 0 9: set gate B22 1, expect stand is missing 1, set stand UA9 1",
  ])
  with_tool(() => {
    expect run_command("run db -", input: source).stdout
      .ends_with("4  rival fails: it found that stand = UA 17\n\n1 committed, 0 missed, 1 failed\n")
    expect run_command("show db").stdout == "stand = UA 17\n"
  })
}

test "a change counts from the arrival, even after an abort, and not in a later run"
    with scenarios {
  bulk = "bulk 0 99: expect gate is unchanged 1, set gate A1 9"
  with_tool(() => {
    result =
      run_command("run db -", input: shorthand.to_script([bulk, "change 2 4: set gate B22 1"]))
    expect result.stdout.contains(" 4  bulk fails: it found that gate was changed by change at 3\n")
    expect run_command("show db").stdout == "gate = B22\n"

    expect run_command("run db -", input: shorthand.to_script([bulk])).exit_code == 0
    expect run_command("show db").stdout == "gate = A1\n"
  })
}

test "a bulk edit leaves a newer change alone, and a later run tests what's there" with scenarios {
  source = """
    transaction replan arrives 0 deadline 40
      work cost 3
      if gate/UA17 is unchanged cost 1
        set gate/UA17 C1 cost 2
        set stand/C1 UA17 cost 2
      endif
      read gate/UA17 cost 1
      if gate/UA9 is unchanged cost 1
        set gate/UA9 C2 cost 2
      endif
    transaction gate-change arrives 1 deadline 8
      expect stand/B22 is missing cost 1
      set stand/B22 UA17 cost 1
      set gate/UA17 B22 cost 1
    transaction rival arrives 2 deadline 12
      set gate/UA9 B22 cost 1
      expect stand/B22 is missing cost 1
      set stand/B22 UA9 cost 1
    """
  output = """
     0  replan arrives with 12 ticks of work, due at 40
     0  replan runs
     1  gate-change arrives with 3 ticks of work, due at 8
     1  gate-change runs
     2  rival arrives with 3 ticks of work, due at 12
     4  gate-change commits
     4  rival runs
     6  rival fails: it found that stand/B22 = UA17
     6  replan runs
    13  replan commits
          skipped 4 ticks, since gate/UA17 was changed by gate-change at 4
          gate/UA17 = B22

    2 committed, 0 missed, 1 failed

    """
  later_source = """
    transaction tests arrives 0 deadline 50
      expect gate/UA17 is unchanged cost 1
      expect gate/UA17 = B22 cost 1
      expect seats >= 0 cost 1
      expect note != Now boarding cost 1
      set note Now boarding cost 1
      expect note is unchanged cost 1
      if note = Now boarding cost 1
        add seats 2 cost 1
        if seats >= 3 cost 1
          add seats -3 cost 1
        endif
        read seats cost 1
      endif
      if note >= 0 cost 1
        if seats is present cost 1
          delete seats cost 2
        endif
      endif
    transaction needs-crew arrives 0 deadline 60
      expect crew is present cost 1
    """
  later_output = """
     0  tests arrives with 15 ticks of work, due at 50
     0  needs-crew arrives with 1 tick of work, due at 60
     0  tests runs
    11  tests commits
          skipped 1 tick, since seats = 2
          seats = 2
          skipped 3 ticks, since note = Now boarding
    11  needs-crew runs
    12  needs-crew fails: it found that crew is missing

    1 committed, 0 missed, 1 failed

    """
  with_tool(() => {
    expect_run(source, output)
    expect run_command("show db")
      == CommandResult { stdout: "gate/UA17 = B22\ngate/UA9 = C2\nstand/B22 = UA17\n" }
    expect_run(later_source, later_output)
  })
}

test "a commit in the tick of the arrival is no change, and a later delete is one" with scenarios {
  source = """
    transaction early arrives 0 deadline 2
      set a 1 cost 2
    transaction bulk arrives 2 deadline 40
      expect a is unchanged cost 1
      if b is unchanged cost 1
        set b old plan cost 9
      endif
    transaction urgent arrives 5 deadline 9
      delete b cost 1
    transaction strict arrives 3 deadline 50
      expect b is unchanged cost 1
    """
  output = """
     0  early arrives with 2 ticks of work, due at 2
     0  early runs
     2  early commits
     2  bulk arrives with 11 ticks of work, due at 40
     2  bulk runs
     3  strict arrives with 1 tick of work, due at 50
     5  urgent arrives with 1 tick of work, due at 9
     5  urgent aborts bulk over b: bulk has 8 ticks left and urgent has 3 to spare
     5  urgent runs
     6  urgent commits
     6  bulk runs
     8  bulk commits
          skipped 9 ticks, since b was changed by urgent at 6
     8  strict runs
     9  strict fails: it found that b was changed by urgent at 6

    3 committed, 0 missed, 1 failed

    """
  with_tool(() => expect_run(source, output))
}

test "a skipped step's key can be taken, and its cost isn't waited for" with scenarios {
  source = """
    transaction bulk arrives 0 deadline 40
      set a 1 cost 1
      if flag is present cost 1
        set b 1 cost 10
      endif
      work cost 3
    transaction takes-b arrives 2 deadline 9
      set b 2 cost 1
      set a 2 cost 1
    """
  output = """
     0  bulk arrives with 15 ticks of work, due at 40
     0  bulk runs
     2  takes-b arrives with 2 ticks of work, due at 9
     2  takes-b runs
     3  takes-b waits for a: bulk has 3 ticks left and takes-b has 5 to spare
     3  bulk runs with the urgency of takes-b
     6  bulk commits
          skipped 10 ticks, since flag is missing
     6  takes-b runs
     7  takes-b commits

    2 committed, 0 missed, 0 failed

    """
  with_tool(() => expect_run(source, output))
}

test "a skip is reported as a gain, and one that's still to come saves nobody" with scenarios {
  source = """
    transaction bulk arrives 0 deadline 11
      if flag is present cost 1
        work cost 4
      endif
      work cost 4
    transaction urgent arrives 2 deadline 10
      work cost 8
    transaction too-big arrives 20 deadline 23
      if flag is present cost 1
        work cost 4
      endif
    """
  output = """
     0  bulk arrives with 9 ticks of work, due at 11
     0  bulk runs
     2  urgent arrives with 8 ticks of work, due at 10
     2  urgent runs
     9  bulk is dropped: it can't commit by 11
    10  urgent commits
    20  too-big arrives with 5 ticks of work, due at 23
    20  too-big is dropped: it can't commit by 23

    1 committed, 2 missed, 0 failed

    bulk missed its deadline of 11. It arrived at 0 with 2 ticks to spare, gained 4 by skipping, and lost 7:
      7 ticks behind more urgent work
        from 2 to 9, urgent ran

    too-big missed its deadline of 23. It arrived at 20 with 5 ticks of work, 2 too many to ever fit.

    """
  with_tool(() => expect_run(source, output))
}

test "an abort brings back the skipped steps" with scenarios {
  source = """
    transaction bulk arrives 0 deadline 14
      if a is present cost 1
        set a 1 cost 4
      endif
      work cost 6
    transaction urgent arrives 3 deadline 6
      read a cost 2
    """
  output = """
     0  bulk arrives with 11 ticks of work, due at 14
     0  bulk runs
     3  urgent arrives with 2 ticks of work, due at 6
     3  urgent aborts bulk over a: bulk has 4 ticks left and urgent has 1 to spare
     3  urgent runs
     4  bulk is dropped: it can't commit by 14
     5  urgent commits
          a is missing

    1 committed, 1 missed, 0 failed

    bulk missed its deadline of 14. It arrived at 0 with 3 ticks to spare, and lost 4:
      3 ticks of work undone
        at 3, urgent aborted it over a: bulk has 4 ticks left and urgent has 1 to spare
      1 tick behind more urgent work
        from 3 to 4, urgent ran

    """
  with_tool(() => expect_run(source, output))
}
