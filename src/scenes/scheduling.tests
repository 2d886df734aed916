// Waits, aborts and misses, as the timeline and the report tell them.
import server/scenarios { CommandResult, run_command, write_file }
import ../main { expect_run, with_tool }

// Times and costs at the ends of their range.
table Extreme    | ticks: Int {
  tiny           | 1
  small          | 3
  half           | 1 << 62
  nearly_largest | 9_223_372_036_854_775_806
  largest        | 9_223_372_036_854_775_807
}

test "urgency passes down a chain, and a holder that's stuck in it is aborted" with scenarios {
  source = """
    transaction refit arrives 0 deadline 99
      set stand/C1 closed cost 20
    transaction replan arrives 1 deadline 80
      set gate/UA17 C1 cost 1
      set stand/C1 UA17 cost 2
    transaction board arrives 3 deadline 10
      read gate/UA17 cost 1
    """
  output = """
     0  refit arrives with 20 ticks of work, due at 99
     0  refit runs
     1  replan arrives with 3 ticks of work, due at 80
     1  replan runs
     2  replan waits for stand/C1: refit has 19 ticks left and replan has 76 to spare
     2  refit runs with the urgency of replan
     3  board arrives with 1 tick of work, due at 10
     3  board waits for gate/UA17: replan has 2 ticks left and board has 6 to spare
     3  refit runs with the urgency of board
     8  board aborts replan over gate/UA17: replan has 2 ticks left and board has 1 to spare
     8  board runs
     9  board commits
          gate/UA17 is missing
     9  replan runs
    10  replan waits for stand/C1: refit has 13 ticks left and replan has 68 to spare
    10  refit runs with the urgency of replan
    23  refit commits
    23  replan runs
    25  replan commits

    3 committed, 0 missed, 0 failed

    """
  with_tool(() => {
    write_file("morning", source)
    result = run_command("run db morning")
    expect result.exit_code == 0 and result.stdout == output
    expect run_command("show db stand/C1 crew gate/UA17")
      == CommandResult { stdout: "stand/C1 = UA17\ncrew is missing\ngate/UA17 = C1\n" }
  })
}

test "a lock is met early to avoid a deadlock" with scenarios {
  source = """
    transaction swap arrives 0 deadline 30
      set gate/UA17 A1 cost 2
      set gate/UA9 A2 cost 2
    transaction swap-back arrives 1 deadline 20
      set gate/UA9 B1 cost 1
      set gate/UA17 B2 cost 1
    """
  output = """
     0  swap arrives with 4 ticks of work, due at 30
     0  swap runs
     1  swap-back arrives with 2 ticks of work, due at 20
     1  swap-back waits for gate/UA17: swap has 3 ticks left and swap-back has 17 to spare (met early, to avoid a deadlock)
     1  swap runs with the urgency of swap-back
     2  swap-back waits for gate/UA9: swap has 2 ticks left and swap-back has 16 to spare
     2  swap runs with the urgency of swap-back
     4  swap commits
     4  swap-back runs
     6  swap-back commits

    2 committed, 0 missed, 0 failed

    """
  with_tool(() => expect_run(source, output))
}

test "a miss is traced through a wait, an abort and more urgent work" with scenarios {
  source = """
    transaction replan arrives 0 deadline 50
      set gate B1 cost 1
      set stand C1 cost 16
    transaction refit arrives 1 deadline 40
      set stand closed cost 36
    transaction board arrives 2 deadline 39
      read gate cost 1
    """
  output = """
     0  replan arrives with 17 ticks of work, due at 50
     0  replan runs
     1  refit arrives with 36 ticks of work, due at 40
     1  refit runs
     2  board arrives with 1 tick of work, due at 39
     2  board waits for gate: replan has 16 ticks left and board has 36 to spare
     2  replan waits for stand: refit has 35 ticks left and is at least as urgent
     2  refit runs with the urgency of board
    23  board aborts replan over gate: replan has 16 ticks left and board has 15 to spare
    23  board runs
    24  board commits
          gate is missing
    24  refit runs
    34  replan is dropped: it can't commit by 50
    38  refit commits

    2 committed, 1 missed, 0 failed

    replan missed its deadline of 50. It arrived at 0 with 33 ticks to spare, and lost 34:
      1 tick behind more urgent work
        from 1 to 2, refit ran
      21 ticks waiting for stand, held by refit
        from 2 to 23, refit ran with the urgency of board
      1 tick of work undone
        at 23, board aborted it over gate: replan has 16 ticks left and board has 15 to spare
      11 ticks behind more urgent work
        from 23 to 24, board ran
        from 24 to 34, refit ran

    """
  with_tool(() => expect_run(source, output))
}

test "the report names five stretches of a loss, and counts the rest" with scenarios {
  source = """
    transaction u7 arrives 0 deadline 7
      work cost 1
    transaction u6 arrives 0 deadline 7
      work cost 1
    transaction u5 arrives 0 deadline 7
      work cost 1
    transaction u4 arrives 0 deadline 7
      work cost 1
    transaction u3 arrives 0 deadline 7
      work cost 1
    transaction u2 arrives 0 deadline 7
      work cost 1
    transaction u1 arrives 0 deadline 7
      work cost 1
    transaction late arrives 0 deadline 8
      work cost 2
    """
  output = """
    0  u7 arrives with 1 tick of work, due at 7
    0  u6 arrives with 1 tick of work, due at 7
    0  u5 arrives with 1 tick of work, due at 7
    0  u4 arrives with 1 tick of work, due at 7
    0  u3 arrives with 1 tick of work, due at 7
    0  u2 arrives with 1 tick of work, due at 7
    0  u1 arrives with 1 tick of work, due at 7
    0  late arrives with 2 ticks of work, due at 8
    0  u7 runs
    1  u7 commits
    1  u6 runs
    2  u6 commits
    2  u5 runs
    3  u5 commits
    3  u4 runs
    4  u4 commits
    4  u3 runs
    5  u3 commits
    5  u2 runs
    6  u2 commits
    6  u1 runs
    7  u1 commits
    7  late is dropped: it can't commit by 8

    7 committed, 1 missed, 0 failed

    late missed its deadline of 8. It arrived at 0 with 6 ticks to spare, and lost 7:
      7 ticks behind more urgent work
        from 0 to 1, u7 ran
        from 1 to 2, u6 ran
        from 2 to 3, u5 ran
        from 3 to 4, u4 ran
        from 4 to 5, u3 ran
        from 5 to 7, 2 more ran, as the timeline shows

    """
  with_tool(() => expect_run(source, output))
}

test "no times or costs overflow" (plans: [(Extreme, Extreme, Extreme); 4]) with scenarios {
  var source = ""
  for n, (a, b, cost) in plans {
    (arrival, deadline) = (min(a.ticks, b.ticks) - 1, max(a.ticks, b.ticks))
    source.add(
      "transaction t{n} arrives {arrival} deadline {deadline}\nadd x 1 cost {cost.ticks}\n"
    )
  }

  with_tool(() => expect run_command("run db -", input: source).exit_code == 0)
}
