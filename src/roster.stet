// Every job of a script, and which of them are live: those that have arrived and haven't ended.
import sorted { SortedMap }
import ./draft { Draft }
import ./history { History }
import ./job { Id, Job }
import ./script { Ticks, Transaction }
import ./store { Records }

// `live` is in order of urgency, and `by_latest_start` has the same jobs in the order that they
// would run out of time.
pub type Roster {
  pub readonly jobs: List<Job>,
  live: SortedMap<Int, ()>,
  by_latest_start: SortedMap<(Int, Int), ()>,
}
  claim every a in 0..@jobs.size {
    every b in a..@jobs.size { @jobs[a].plan.deadline <= @jobs[b].plan.deadline }
  }
  claim @live.is_valid() and @by_latest_start.is_valid()
  claim every id: Int {
    if @live.has(id) {
      0 <= id < @jobs.size and @by_latest_start.has((@jobs[id].latest_start(), id))
    }
  }
  claim every key: (Int, Int) {
    if @by_latest_start.has(key) { @live.has(key.1) and @jobs[key.1].latest_start() == key.0 }
  }

// The earlier deadline is the more urgent. A tie goes to the earlier arrival, and then to the
// transaction that's written first.
pub fn Roster.new(take plans: List<Transaction>) -> Roster {
  claim result.jobs.size == (old plans).size
  claim is_permutation(result.jobs.map(job => job.plan), old plans)
  claim every id: Int { not result.is_live(id) }
  claim every job in result.jobs { job.step_index == 0 }

  plans.sort_by(plan => plan.arrival)
  plans.sort_by(plan => plan.deadline)
  var jobs = List<Job>()
  for plan in take plans { jobs.push(Job(plan)) }
  Roster { jobs, live: SortedMap.new(), by_latest_start: SortedMap.new() }
}

pub fn Roster.is_live(self, id: Int) -> Bool { @live.has(id) }

pub spec fn Roster.live_count(self) -> Int { @live.size }

// At most, job `id` has moved on or back, or has come or gone.
pub spec fn Roster.same_but(self, id: Id, before: Roster) -> Bool {
  @jobs.size == before.jobs.size
    and id < @jobs.size
    and identical(@jobs[id].plan, before.jobs[id].plan)
    and (every other: Int { other == id or @is_live(other) == before.is_live(other) })
    and every other in 0..@jobs.size { other == id or identical(@jobs[other], before.jobs[other]) }
}

// No live job has an earlier deadline than this one.
pub spec fn Roster.is_most_urgent(self, id: Int) -> Bool {
  @is_live(id) and every other in 0..@jobs.size {
    if @is_live(other) { @jobs[id].plan.deadline <= @jobs[other].plan.deadline }
  }
}

// Every live job could still meet its deadline, if it had the processor from now on.
pub spec fn Roster.all_have_time(self, now: Int) -> Bool {
  every id in 0..@jobs.size {
    if @is_live(id) { now + @jobs[id].remaining <= @jobs[id].plan.deadline }
  }
}

// The same, apart from `runner`.
pub spec fn Roster.others_have_time(self, runner: Int, now: Int) -> Bool {
  every id in 0..@jobs.size {
    if id != runner and @is_live(id) { now + @jobs[id].remaining <= @jobs[id].plan.deadline }
  }
}

pub spec fn Roster.all_have_work(self) -> Bool {
  every id, job in @jobs {
    if @is_live(id) { job.step_index < job.plan.steps.size }
  }
}

pub fn Roster.most_urgent(self) -> Id? {
  claim never panics
  claim if result is some(id) {
    @is_most_urgent(id)
  } else {
    every id: Int { not @is_live(id) }
  }

  id = (try @live.first()).key
  prove @is_live(id)
  id
}

// Returns a live job that can no longer meet its deadline, if there is one.
pub fn Roster.hopeless(self, now: Ticks) -> Id? {
  claim never panics
  claim if result is some(id) {
    @is_live(id) and now + @jobs[id].remaining > @jobs[id].plan.deadline
  } else {
    @all_have_time(now)
  }

  (latest_start, id) = (try @by_latest_start.first()).key
  if latest_start < now { id } else { none }
}

// Returns the time at which some job would become hopeless if only `runner` ran until then.
pub fn Roster.next_expiry(self, runner: Id) -> Int? {
  proved require @all_have_work()
  claim never panics
  claim if result is some(time) {
    any id in 0..@jobs.size { @is_live(id) and time == @jobs[id].latest_start() + 1 }
  }

  claim if result is some(time) {
    @others_have_time(runner, time - 1)
  } else {
    every id: Int { id == runner or not @is_live(id) }
  }

  for entry in @by_latest_start.iter() {
    (latest_start, id) = entry.key
    if id != runner { return latest_start + 1 }
  }

  none
}

pub fn Roster.admit(edit self, id: Id) {
  proved require id < @jobs.size
  claim never panics except [sorted.SortedMap.count_one_more]

  _ = @live.put(id, ())
  _ = @by_latest_start.put((@jobs[id].latest_start(), id), ())
}

// Ends a job, and returns what it had read and changed.
pub fn Roster.retire(edit self, id: Id) -> Draft {
  proved require id < @jobs.size
  claim never panics

  _ = @live.remove(id)
  _ = @by_latest_start.remove((@jobs[id].latest_start(), id))
  @jobs[id].take_draft()
}

pub fn Roster.work(edit self, id: Id, ticks: Ticks, records: Records, history: History) {
  require @is_live(id)
  proved require @is_live(id) and @all_have_work() and 1 <= ticks <= @jobs[id].step_remaining
  claim never panics except [sorted.SortedMap.count_one_more]

  _ = @by_latest_start.remove((@jobs[id].latest_start(), id))
  @jobs[id].work(ticks, records, history) catch reason {
    _ = @by_latest_start.put((@jobs[id].latest_start(), id), ())
    fail reason
  }

  _ = @by_latest_start.put((@jobs[id].latest_start(), id), ())
}

pub fn Roster.restart(edit self, id: Id) {
  require @is_live(id)
  proved require @is_live(id)
  claim never panics except [sorted.SortedMap.count_one_more]

  _ = @by_latest_start.remove((@jobs[id].latest_start(), id))
  @jobs[id].restart()
  _ = @by_latest_start.put((@jobs[id].latest_start(), id), ())
}
