import ./engine { Engine, run_to_end }
import ./shorthand

fn report_on(take transactions: List<Text>) -> Text {
  (events, jobs) = run_to_end(transactions)
  var report = Report()
  for event in events { report.note(event) }
  report.describe(jobs)
}

test "work that could never fit is its own cause" {
  expect report_on(["big 2 6: work 7"]) == """
    0 committed, 1 missed, 0 failed

    big missed its deadline of 6. It arrived at 2 with 7 ticks of work, 3 too many to ever fit.

    """
}

test "an abort is traced to its waiter, and the time after it to who ran" {
  expect report_on(["bulk 0 14: set g 1 10", "gate 3 8: set g 2 4"]) == """
    1 committed, 1 missed, 0 failed

    bulk missed its deadline of 14. It arrived at 0 with 4 ticks to spare, and lost 5:
      3 ticks of work undone
        at 3, gate aborted it over g: bulk has 7 ticks left and gate has 1 to spare
      2 ticks behind more urgent work
        from 3 to 5, gate ran

    """
}

test "a wait is traced through a chain to who ran" {
  chain: List<Text> = [
    "c 0 99: set y 1 9",
    "b 1 80: set x 1 1, set y 1 1",
    "a 3 10: read x 2",
    "fire 6 9: work 3",
  ]
  expect report_on(chain) == """
    3 committed, 1 missed, 0 failed

    a missed its deadline of 10. It arrived at 3 with 5 ticks to spare, and lost 6:
      3 ticks waiting for x, held by b
        from 3 to 6, c ran with the urgency of a
      3 ticks behind more urgent work
        from 6 to 9, fire ran

    """
}

test "a wait for two readers of one key is traced to each in turn" {
  readers: List<Text> = [
    "c 0 99: read x 3", "b 1 80: read x 3", "a 2 8: set x 1 2", "fire 5 7: work 2",
  ]
  expect report_on(readers).ends_with("""
      2 ticks waiting for x, held by b
        from 2 to 4, b ran with the urgency of a
      1 tick waiting for x, held by c
        from 4 to 5, c ran with the urgency of a
      2 ticks behind more urgent work
        from 5 to 7, fire ran

    """)
}

test "a skip is a gain until an abort, and is never work undone" {
  bulk = "bulk 0 14: if a is present 1, set a 1 4, endif, work 6"
  expect report_on([bulk, "urgent 3 13: work 9"])
    .contains("3 ticks to spare, gained 4 by skipping, and lost 8:\n")
  expect report_on([bulk, "urgent 3 6: read a 2"])
    .contains("3 ticks to spare, and lost 4:\n  3 ticks of work undone\n")
}

test "a long loss names its first stints and points to the rest" {
  urgent = List.filled_by(8, n => "u{n} 0 8: work 1")
  expect report_on(urgent + ["last 0 9: work 2"]).ends_with("""
      8 ticks behind more urgent work
        from 0 to 1, u0 ran
        from 1 to 2, u1 ran
        from 2 to 3, u2 ran
        from 3 to 4, u3 ran
        from 4 to 5, u4 ran
        from 5 to 8, 3 more ran, as the timeline shows

    """)
}

test "a miss's causes add up to just more than its spare time" (seed: u64) {
  sample = each(shorthand.samples(seed))
  var engine = Engine(sample.plans()), report = Report()
  var runners = Map<Int, (Id, Id)>()

  // The ticks that each job has skipped since it last began, and before its last abort.
  var gained = List.filled(engine.roster.jobs.size, 0), given_back = copy gained
  while not engine.is_done() {
    for event in engine.advance(Map()) {
      report.note(event)
      if event.what is :aborted(_) { given_back[event.id] = replace(edit gained[event.id], 0) }
      :ran(turn) = event.what else continue
      gained[event.id] = engine.roster.jobs[event.id].draft.remarks.sum(remark => {
        if remark is :skip(cost, _) { cost } else { 0 }
      })

      for now in event.at..event.at + turn.ticks { runners[now] = (event.id, turn.lender) }
    }
  }

  jobs = engine.roster.jobs
  expect report.accounts.is_empty()
  expect report.commit_count + report.misses.size + report.failure_count == jobs.size
  expect report.describe(jobs).count(" missed its deadline") == report.misses.size
  for miss in report.misses {
    plan = jobs[miss.id].plan
    spare = plan.deadline - plan.arrival - plan.cost + gained[miss.id]
    last = miss.account.losses.last() else {
      expect spare < 0
      continue
    }

    // It's dropped at the first tick that it can't afford, unless an abort cost it several at once.
    lost = miss.account.losses.sum(loss => loss.ticks)
    expect if last.cause is :undone(_) {
      lost - last.ticks - given_back[miss.id] <= spare < lost
    } else {
      lost == spare + 1
    }

    for loss in miss.account.losses {
      if loss.cause is :undone(_) { continue }
      for now in loss.until - loss.ticks..loss.until {
        (runner, lender) = runners.get(now) else panic("the processor was idle")
        expect runner != miss.id and lender <= miss.id
        expect loss.cause is :waited(_) or lender != miss.id
      }
    }
  }
}
