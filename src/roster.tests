import ./script

// Each is an arrival, a deadline and a cost. They're named t0, t1 and so on.
fn roster_of(take plans: List<(Int, Int, Int)>) -> Roster {
  var source = ""
  for n, (arrival, deadline, cost) in plans {
    source.add("transaction t{n} arrives {arrival} deadline {deadline}\nwork cost {cost}\n")
  }

  Roster(script.parse(source))
}

test "urgency goes by deadline, then arrival, then the script's order" {
  var roster = roster_of([(0, 30, 1), (5, 20, 1), (2, 20, 1), (2, 20, 1), (9, 10, 1)])
  expect roster.jobs.map(job => job.plan.name) == ["t4", "t2", "t3", "t1", "t0"]
  expect roster.most_urgent() is none
  roster.admit(4)
  roster.admit(1)
  expect roster.most_urgent() == 1
  _ = roster.retire(1)
  expect roster.most_urgent() == 4
}

test "a job is hopeless from the tick after its latest start, which moves with its work" {
  var roster = roster_of([(0, 10, 2), (0, 20, 15)])
  roster.admit(0)
  roster.admit(1)
  expect roster.hopeless(5) is none and roster.hopeless(6) == 1
  expect roster.next_expiry(0) == 6 and roster.next_expiry(1) == 9

  roster.work(1, 4, Map(), History())
  expect roster.hopeless(8) is none and roster.hopeless(9) == 0 and roster.next_expiry(0) == 10
  roster.restart(1)
  expect roster.hopeless(6) == 1
  _ = roster.retire(1)
  expect roster.hopeless(6) is none and roster.next_expiry(0) is none
}
