// The terms that the engine's claims are written in. None of this runs.
part of engine

// Only live jobs have locks. Each has those for all the steps that it has finished, and none for a
// step that it hasn't reached.
spec fn locks_fit(roster: Roster, table: Locks) -> Bool {
  opaque
  table.is_sound()
    and (every id: Id {
      if table.is_member(id) {
        roster.is_live(id) and table.knows(id, roster.jobs[id].plan.steps)
      }
    })
    and (every id: Id, at: Int {
      if roster.is_live(id) and at < roster.jobs[id].step_index {
        table.has_lock_for(id, roster.jobs[id].action_at(at))
      }
    })
    and every id: Id, key: Text {
      if table.holds(id, key) { roster.is_live(id) and has_reached(roster.jobs[id], key) }
    }
}

spec fn has_reached(job: Job, key: Text) -> Bool {
  any at in 0..=job.step_index { touches(job.action_at(at), key) }
}

spec fn are_rivals(roster: Roster, a: Id, b: Id, key: Text) -> Bool {
  roster.is_live(a)
    and roster.is_live(b)
    and contend(roster.jobs[a].plan.steps, roster.jobs[b].plan.steps, key)
}

// The waiter lacks the lock for its step, and the holder has one that the waiter needs and can't
// share. Both are live, and the numbers are theirs.
spec fn is_real(roster: Roster, table: Locks, conflict: Conflict, now: Int) -> Bool {
  opaque
  (waiter, holder, key) = (conflict.waiter, conflict.obstacle.holder, conflict.obstacle.key)
  are_rivals(roster, waiter, holder, key)
    and table.holds(holder, key)
    and not table.holds(waiter, key)
    and not table.has_lock_for(waiter, roster.jobs[waiter].action())
    and conflict.obstacle.is_early == not touches(roster.jobs[waiter].action(), key)
    and conflict.holder_remaining == roster.jobs[holder].remaining
    and conflict.waiter_spare
      == roster.jobs[waiter].plan.deadline - now - roster.jobs[waiter].remaining
}

spec fn must_all_wait(roster: Roster, table: Locks, waits: [Conflict], now: Int) -> Bool {
  every wait in waits {
    is_real(roster, table, wait, now)
      and not may_abort(roster, wait.waiter, wait.obstacle.holder, now)
  }
}

// It's live, and no rival holds the key of its step.
spec fn is_unblocked(roster: Roster, table: Locks, id: Id) -> Bool {
  roster.is_live(id) and every other: Id, key: Text {
    if other != id and table.holds(other, key) and touches(roster.jobs[id].action(), key) {
      not are_rivals(roster, id, other, key)
    }
  }
}

spec fn may_abort(roster: Roster, waiter: Int, holder: Int, now: Int) -> Bool {
  0 <= waiter < roster.jobs.size
    and 0 <= holder < roster.jobs.size
    and roster.jobs[waiter].plan.deadline < roster.jobs[holder].plan.deadline
    and roster.jobs[holder].remaining
      > roster.jobs[waiter].plan.deadline - now - roster.jobs[waiter].remaining
}

// `first` waits on a holder, who waits on the next, and so on to `last`.
spec fn is_chain(waits: [Conflict], first: Int, last: Int) -> Bool {
  if waits.size == 0 { return first == last }
  waits[0].waiter == first
    and waits[waits.size - 1].obstacle.holder == last
    and every i in 1..waits.size { waits[i].waiter == waits[i - 1].obstacle.holder }
}
