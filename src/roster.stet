// Every job of a script, and which of them are live: those that have arrived and haven't ended.
import sorted { SortedMap }
import ./draft { Draft }
import ./job { Id, Job }
import ./script { Ticks, Transaction }
import ./store { Records }

// `live` is in order of urgency, and `by_latest_start` has the same jobs in the order that they
// would run out of time.
pub type Roster {
  pub readonly jobs: List<Job>,
  live: SortedMap<Int, ()>,
  by_latest_start: SortedMap<(Int, Int), ()>,
}

// The earlier deadline is the more urgent. A tie goes to the earlier arrival, and then to the
// transaction that's written first.
pub fn Roster.new(take plans: List<Transaction>) -> Roster {
  plans.sort_by(plan => plan.arrival)
  plans.sort_by(plan => plan.deadline)
  var jobs = List<Job>()
  for plan in take plans { jobs.push(Job(plan)) }
  Roster { jobs, live: SortedMap.new(), by_latest_start: SortedMap.new() }
}

pub fn Roster.is_live(self, id: Int) -> Bool { @live.has(id) }

pub fn Roster.most_urgent(self) -> Id? { (try @live.first()).key }

// Returns a live job that can no longer meet its deadline, if there is one.
pub fn Roster.hopeless(self, now: Ticks) -> Id? {
  (latest_start, id) = (try @by_latest_start.first()).key
  if latest_start < now { id } else { none }
}

// Returns the time at which some job would become hopeless if only `runner` ran until then.
pub fn Roster.next_expiry(self, runner: Id) -> Int? {
  for entry in @by_latest_start.iter() {
    (latest_start, id) = entry.key
    if id != runner { return latest_start + 1 }
  }

  none
}

pub fn Roster.admit(edit self, id: Id) {
  _ = @live.put(id, ())
  _ = @by_latest_start.put((@jobs[id].latest_start(), id), ())
}

// Ends a job, and returns what it had read and changed.
pub fn Roster.retire(edit self, id: Id) -> Draft {
  _ = @live.remove(id)
  _ = @by_latest_start.remove((@jobs[id].latest_start(), id))
  @jobs[id].take_draft()
}

pub fn Roster.work(edit self, id: Id, ticks: Ticks, records: Records) {
  require @is_live(id)

  latest_start = @jobs[id].latest_start()
  _ = @by_latest_start.remove((latest_start, id))
  _ = @by_latest_start.put((latest_start + ticks, id), ())
  @jobs[id].work(ticks, records)
}

pub fn Roster.restart(edit self, id: Id) {
  require @is_live(id)

  _ = @by_latest_start.remove((@jobs[id].latest_start(), id))
  @jobs[id].restart()
  _ = @by_latest_start.put((@jobs[id].latest_start(), id), ())
}
