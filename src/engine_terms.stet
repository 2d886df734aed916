// The terms that the engine's claims are written in. None of this runs.
part of engine

// Only live jobs have locks. Each has those for all the steps that it has done, apart from the keys
// that it has released. It has none for those, or for a step that it has skipped or hasn't reached.
spec fn locks_fit(roster: Roster, table: Locks) -> Bool {
  opaque
  table.is_sound()
    and table.has_no_deadlock()
    and (every id: Id {
      if table.is_member(id) {
        roster.is_live(id)
          and table.knows(id, roster.jobs[id].plan.steps)
          and table.step_of(id) == roster.jobs[id].step_index
      }
    })
    and (every id: Id, key: Text {
      if roster.is_live(id) and roster.jobs[id].has_used(key) {
        table.holds(id, key) or roster.jobs[id].has_released(key)
      }
    })
    and every id: Id, key: Text {
      if table.holds(id, key) {
        roster.is_live(id)
          and has_reached(roster.jobs[id], key)
          and not roster.jobs[id].has_released(key)
      }
    }
}

spec fn has_reached(job: Job, key: Text) -> Bool {
  any at: Int {
    (job.has_done(at) or at == job.step_index) and touches(job.action_at(at), key)
  }
}

spec fn are_rivals(roster: Roster, a: Id, b: Id, key: Text) -> Bool {
  roster.is_live(a)
    and roster.is_live(b)
    and contend(roster.jobs[a].plan.steps, roster.jobs[b].plan.steps, key)
}

// The waiter lacks the lock for its step, and the holder has one that the waiter still needs and
// can't share. Both are live, neither has released the key, and the numbers are theirs.
spec fn is_real(roster: Roster, table: Locks, conflict: Conflict, now: Int) -> Bool {
  opaque
  (waiter, holder, key) = (conflict.waiter, conflict.obstacle.holder, conflict.obstacle.key)
  are_rivals(roster, waiter, holder, key)
    and table.holds(holder, key)
    and not table.holds(waiter, key)
    and roster.jobs[waiter].will_use(key)
    and not roster.jobs[holder].has_released(key)
    and not roster.jobs[waiter].has_released(key)
    and not table.has_lock_for(waiter, roster.jobs[waiter].action())
    and conflict.obstacle.is_early == not touches(roster.jobs[waiter].action(), key)
    and conflict.holder_remaining == roster.jobs[holder].remaining
    and conflict.waiter_spare
      == roster.jobs[waiter].plan.deadline - now - roster.jobs[waiter].remaining
}

spec fn must_all_wait(roster: Roster, table: Locks, waits: [Conflict], now: Int) -> Bool {
  every wait in waits {
    is_real(roster, table, wait, now)
      and not may_abort(roster, wait.waiter, wait.obstacle.holder, now)
  }
}

// It's live, and no rival holds the key of its step.
spec fn is_unblocked(roster: Roster, table: Locks, id: Id) -> Bool {
  roster.is_live(id) and every other: Id, key: Text {
    if other != id and table.holds(other, key) and touches(roster.jobs[id].action(), key) {
      not are_rivals(roster, id, other, key)
    }
  }
}

spec fn may_abort(roster: Roster, waiter: Int, holder: Int, now: Int) -> Bool {
  0 <= waiter < roster.jobs.size
    and 0 <= holder < roster.jobs.size
    and roster.jobs[waiter].plan.deadline < roster.jobs[holder].plan.deadline
    and roster.jobs[holder].remaining
      > roster.jobs[waiter].plan.deadline - now - roster.jobs[waiter].remaining
}

// `first` waits on a holder, who waits on the next, and so on to `last`.
spec fn is_chain(waits: [Conflict], first: Int, last: Int) -> Bool {
  if waits.size == 0 { return first == last }
  waits[0].waiter == first
    and waits[waits.size - 1].obstacle.holder == last
    and every i in 1..waits.size { waits[i].waiter == waits[i - 1].obstacle.holder }
}

pub type Stage = to_come | live | ended

pub spec fn Engine.stage(self, id: Id) -> Stage {
  if @roster.is_live(id) { :live } else if @to_come.has(id) { :to_come } else { :ended }
}

pub spec fn Engine.have_all_ended(self) -> Bool {
  every id in 0..@roster.jobs.size { @stage(id) is :ended }
}

pub spec fn Event.is_ending(self) -> Bool { @what is :committed(_) | :missed | :failed(_) }

pub spec fn arrival_count(events: [Event], id: Int) -> Int {
  events.count(event => event.id == id and event.what is :arrived)
}

pub spec fn ending_count(events: [Event], id: Int) -> Int {
  events.count(event => event.id == id and event.is_ending())
}

// The job has moved on from its stage in `before` just as the events say.
pub spec fn Engine.reports_stage(self, id: Id, before: Engine, events: [Event]) -> Bool {
  arrival_count(events, id) == Int(before.stage(id) is :to_come) - Int(@stage(id) is :to_come)
    and ending_count(events, id) == Int(@stage(id) is :ended) - Int(before.stage(id) is :ended)
}

// Each call of `advance` lowers one of these numbers, and doesn't raise those before it. It admits
// or ends a job, uses up time, aborts a holder, or gives a holder the lock that it lacks.
pub spec fn Engine.is_nearer_done_than(self, before: Engine) -> Bool {
  (@stages_left(), @time_left(), @holders(), @lacking())
    < (before.stages_left(), before.time_left(), before.holders(), before.lacking())
}

pub spec fn Engine.stages_left(self) -> Int { 2 * @to_come.size + @roster.live_count() }

pub spec fn Engine.time_left(self) -> Int { Int.max_value() - @now }

pub spec fn Engine.holders(self) -> Int { holder_count(@roster, @locks) }

pub spec fn Engine.lacking(self) -> Int { lacking_count(@roster, @locks) }

spec fn holds_any(table: Locks, id: Int) -> Bool {
  Id.of(id) is some(member) and any key: Text { table.holds(member, key) }
}

spec fn lacks_lock(roster: Roster, table: Locks, id: Int) -> Bool {
  0 <= id < roster.jobs.size and not table.has_lock_for(id, roster.jobs[id].action())
}

spec fn holder_count(roster: Roster, table: Locks) -> Int {
  opaque

  claim result >= 0

  range_list(0, roster.jobs.size).count(id => holds_any(table, id))
}

spec fn lacking_count(roster: Roster, table: Locks) -> Int {
  opaque

  claim result >= 0

  range_list(0, roster.jobs.size).count(id => lacks_lock(roster, table, id))
}

spec fn is_latest_first(roster: Roster, ids: [Id]) -> Bool {
  every a in 0..ids.size, b in a..ids.size {
    ids[a] < roster.jobs.size
      and ids[b] < roster.jobs.size
      and roster.jobs[ids[a]].plan.arrival >= roster.jobs[ids[b]].plan.arrival
  }
}

// None of the waits would be an abort at this time. That leaves out the last, since its holder is
// running, so that its remaining work shrinks as fast as the waiter's spare time.
spec fn can_wait_until(roster: Roster, waits: [Conflict], time: Int) -> Bool {
  every at in 0..waits.size - 1 {
    not may_abort(roster, waits[at].waiter, waits[at].obstacle.holder, time)
  }
}

// `id` can't finish until `holder` lets go of a lock.
spec fn is_held_up(roster: Roster, table: Locks, id: Id, holder: Id) -> Bool {
  opaque
  any key: Text {
    are_rivals(roster, id, holder, key)
      and table.holds(holder, key)
      and not table.holds(id, key)
      and roster.jobs[id].will_use(key)
  }
}

spec fn is_deadlock(roster: Roster, table: Locks, group: [Id]) -> Bool {
  group.size > 0 and every id in group {
    any holder in group { is_held_up(roster, table, id, holder) }
  }
}

// If the conflict is met early, the key of the waiter's step is still to be locked by a rival. That
// is the holder, or one who holds the holder up, directly or not.
spec fn is_early_for_cause(roster: Roster, table: Locks, conflict: Conflict) -> Bool {
  opaque
  waiter = conflict.waiter
  every key: Text {
    if conflict.obstacle.is_early
        and roster.is_live(waiter)
        and touches(roster.jobs[waiter].action(), key) {
      any trail: Trail, rival: Id {
        is_hold_up_trail(roster, table, trail, conflict.obstacle.holder, rival)
          and are_rivals(roster, rival, waiter, key)
          and not table.holds(rival, key)
          and roster.jobs[rival].will_use(key)
      }
    }
  }
}

spec fn is_hold_up_trail(roster: Roster, table: Locks, trail: Trail, first: Id, last: Id) -> Bool {
  trail.ids.size > 0
    and trail.ids[0] == first
    and trail.ids[trail.ids.size - 1] == last
    and every i in 1..trail.ids.size { is_held_up(roster, table, trail.ids[i - 1], trail.ids[i]) }
}

// What has to become of the key, if these ticks end a `release` of one that the job holds. It lets
// go if it has only read the key, or else has no more steps.
spec fn release_due(roster: Roster, table: Locks, id: Id, ticks: Int) -> Release? {
  job = try roster.jobs.get(id)
  :release(key) = job.action() else return none
  if ticks != job.step_remaining or not table.holds(id, key) { return none }
  if not job.relies_on(key) or job.step_index == job.plan.steps.size - 1 {
    :released(key)
  } else {
    :kept(key)
  }
}

// The release that the first event after the turn tells of, if any.
spec fn release_told(events: [Event]) -> Release? {
  if events.get(1) is some(event) and event.what is :ended_release(release) {
    release
  } else {
    none
  }
}

// A kept key is still locked. A released one isn't, and the job is done with it or has ended.
spec fn Engine.has_carried_out(self, id: Id, release: Release) -> Bool {
  id < @roster.jobs.size and match release {
    :released(key) =>
      not @locks.holds(id, key) and (@roster.jobs[id].has_released(key) or not @roster.is_live(id))
    :kept(key) => @locks.holds(id, key)
  }
}

// The job has written each of these keys. No other live job has tested or changed any of them, or
// has read one and not released it.
spec fn may_commit(roster: Roster, id: Id, changes: Changes) -> Bool {
  opaque
  id < roster.jobs.size and every key: Text {
    if changes.has(key) {
      roster.jobs[id].has_written(key) and every other in 0..roster.jobs.size {
        if other != id and roster.is_live(other) {
          not roster.jobs[other].relies_on(key)
            and (not roster.jobs[other].has_used(key) or roster.jobs[other].has_released(key))
        }
      }
    }
  }
}

spec fn watches_guards_of(history: History, job: Job) -> Bool {
  every key: Text {
    if (any step in job.plan.steps { tests_unchanged(step.action, key) }) { history.watches(key) }
  }
}

spec fn watches_every_guard(history: History, roster: Roster) -> Bool {
  opaque
  every job in roster.jobs { watches_guards_of(history, job) }
}

// Each key that the job has found unchanged was last changed no later than it arrived.
spec fn guards_hold_for(history: History, job: Job) -> Bool {
  every at: Int, key: Text {
    if job.has_passed(at) and tests_unchanged(job.action_at(at), key) {
      history.is_unchanged_since(job.plan.arrival, key)
    }
  }
}

spec fn guards_hold(history: History, roster: Roster) -> Bool {
  opaque
  every id, job in roster.jobs {
    if roster.is_live(id) { guards_hold_for(history, job) }
  }
}

// The history has taken in the commit among these events, if there is one, and nothing else.
spec fn Engine.has_noted(self, events: [Event], before: Engine) -> Bool {
  every key: Text {
    if events.last() is some(event)
        and event.what is :committed(draft)
        and draft.changes.has(key)
        and @history.watches(key) {
      @history.last_change(key) is some(commit) and commit.id == event.id and commit.at == event.at
    } else {
      @history.last_change(key) == before.history.last_change(key)
    }
  }
}
