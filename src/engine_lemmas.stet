// Lemmas for the engine's claims.
part of engine

spec fn same_holders(a: Locks, b: Locks) -> Bool {
  every id: Id, key: Text { a.holds(id, key) == b.holds(id, key) }
}

// The table's record of who needs what is the script's.
proof fn keeping_out_is_rivalry(roster: Roster, table: Locks, holder: Id, id: Id, key: Text) {
  require locks_fit(roster, table) and table.keeps_out(holder, id, key)
  claim are_rivals(roster, id, holder, key)

  holders_can_share(table)
  prove table.is_member(id) and table.is_member(holder)
  prove table.need(id, key) == mode_for(roster.jobs[id].plan.steps, key)
  prove table.need(holder, key) == mode_for(roster.jobs[holder].plan.steps, key)
}

proof fn needing_is_using(roster: Roster, table: Locks, id: Id, key: Text) {
  require locks_fit(roster, table) and table.is_member(id)
  claim roster.is_live(id) and table.still_needs(id, key) == roster.jobs[id].will_use(key)

  prove is_last_step(roster.jobs[id].plan.steps, key, table.last_step(id, key))
}

proof fn rivals_never_share(roster: Roster, table: Locks) {
  require locks_fit(roster, table)
  claim every a: Id, b: Id, key: Text {
    if a != b and table.holds(a, key) and table.holds(b, key) { not are_rivals(roster, a, b, key) }
  }

  holders_can_share(table)
  prove every id: Id, key: Text {
    if table.holds(id, key) {
      table.need(id, key) == mode_for(roster.jobs[id].plan.steps, key)
    }
  }
}

spec fn same_holders_but(id: Id, a: Locks, b: Locks) -> Bool {
  every other: Id, key: Text { other == id or a.holds(other, key) == b.holds(other, key) }
}

proof fn grant_to_holder_counts(roster: Roster, before: Locks, after: Locks, id: Id) {
  require same_holders_but(id, before, after) and holds_any(before, id) and holds_any(after, id)
  require lacks_lock(roster, before, id) and not lacks_lock(roster, after, id)
  claim holder_count(roster, after) == holder_count(roster, before)
  claim lacking_count(roster, after) < lacking_count(roster, before)

  ids = range_list(0, roster.jobs.size)
  count_same(ids, other => holds_any(before, other), other => holds_any(after, other))
  count_differs_at(
    ids,
    id,
    other => lacks_lock(roster, before, other),
    other => lacks_lock(roster, after, other),
  )
}

proof fn abort_counts(was: Roster, roster: Roster, before: Locks, after: Locks, id: Id) {
  require id < was.jobs.size == roster.jobs.size and same_holders_but(id, before, after)
  require holds_any(before, id) and not holds_any(after, id)
  claim holder_count(roster, after) < holder_count(was, before)

  ids = range_list(0, roster.jobs.size)
  count_differs_at(ids, id, other => holds_any(before, other), other => holds_any(after, other))
}

// The wait can't become an abort before `review_at`.
spec fn is_reviewed_by(roster: Roster, wait: Conflict, review_at: Int?) -> Bool {
  (waiter, holder) = (wait.waiter, wait.obstacle.holder)
  if review_at is some(time) { return not may_abort(roster, waiter, holder, time - 1) }
  waiter < roster.jobs.size
    and holder < roster.jobs.size
    and roster.jobs[holder].plan.deadline <= roster.jobs[waiter].plan.deadline
}

spec fn is_safe_before(roster: Roster, waits: [Conflict], review_at: Int?) -> Bool {
  every at in 0..waits.size - 1 { is_reviewed_by(roster, waits[at], review_at) }
}

proof fn held_up_is_behind(roster: Roster, table: Locks, id: Id, holder: Id) {
  require locks_fit(roster, table) and is_held_up(roster, table, id, holder)
  claim table.is_member(holder)
  claim if table.is_member(id) { table.is_behind(id, holder) }

  holders_can_share(table)
  prove every key: Text {
    if table.is_member(id) and roster.jobs[id].will_use(key) { table.still_needs(id, key) }
  } by {
    needing_is_using(roster, table, id, key)
  }
}

proof fn never_deadlocked(roster: Roster, table: Locks, group: List<Id>) {
  require locks_fit(roster, table) and group.size <= max_list_size
  claim not is_deadlock(roster, table, group)

  // The lock table only rules out deadlocks among its members.
  members_can_finish(table, group)
  prove every id: Id, holder: Id {
    if is_held_up(roster, table, id, holder) {
      table.is_member(holder) and (not table.is_member(id) or table.is_behind(id, holder))
    }
  } by {
    held_up_is_behind(roster, table, id, holder)
  }
}

// A chain that came back to one of its waiters would be a deadlock.
proof fn chain_never_returns(
  roster: Roster,
  table: Locks,
  waits: List<Conflict>,
  from: Int,
  to: Int,
  now: Int,
) {
  require locks_fit(roster, table) and must_all_wait(roster, table, waits, now)
  require every i in 1..waits.size { waits[i].waiter == waits[i - 1].obstacle.holder }
  require 0 <= from <= to < waits.size <= max_list_size
  claim waits[from].waiter != waits[to].obstacle.holder

  if waits[from].waiter == waits[to].obstacle.holder {
    group = waits[from..to + 1].map(wait => wait.waiter)
    never_deadlocked(roster, table, group)
    prove every at in 0..group.size {
      any holder in group { is_held_up(roster, table, group[at], holder) }
    } by {
      prove is_real(roster, table, waits[from + at], now)
    }
  }
}

proof fn chain_is_short(
  roster: Roster,
  table: Locks,
  waits: List<Conflict>,
  first: Id,
  last: Id,
  now: Int,
) {
  require locks_fit(roster, table) and must_all_wait(roster, table, waits, now)
  require is_chain(waits, first, last) and waits.size <= max_list_size
  claim waits.size <= roster.jobs.size

  prove every a in 0..waits.size, b in a + 1..waits.size { waits[a].waiter != waits[b].waiter } by {
    chain_never_returns(roster, table, waits, a, b - 1, now)
  }

  pigeonhole_in_range(waits, wait => wait.waiter, 0, roster.jobs.size)
}

proof fn behind_is_held_up(roster: Roster, table: Locks, same: Locks, id: Id, holder: Id) {
  require locks_fit(roster, table) and same_holders(table, same) and table.is_behind(id, holder)
  claim is_held_up(roster, same, id, holder)

  behind_has_key(table, id, holder)
  prove every key: Text {
    if table.keeps_out(holder, id, key) and table.still_needs(id, key) {
      is_held_up(roster, same, id, holder)
    }
  } by {
    needing_is_using(roster, table, id, key)
    keeping_out_is_rivalry(roster, table, holder, id, key)
  }
}

proof fn early_has_cause(roster: Roster, table: Locks, same: Locks, conflict: Conflict) {
  require locks_fit(roster, table) and same_holders(table, same) and roster.is_live(conflict.waiter)
  require every key: Text {
    if conflict.obstacle.is_early and touches(roster.jobs[conflict.waiter].action(), key) {
      table.would_hold_up(conflict.waiter, key, conflict.obstacle.holder)
    }
  }

  claim is_early_for_cause(roster, same, conflict)

  (waiter, holder) = (conflict.waiter, conflict.obstacle.holder)
  prove every a: Id, b: Id {
    if table.is_behind(a, b) { is_held_up(roster, same, a, b) }
  } by {
    behind_is_held_up(roster, table, same, a, b)
  }

  prove every trail: Trail, rival: Id {
    if table.is_trail(trail, holder, rival) { is_hold_up_trail(roster, same, trail, holder, rival) }
  }

  prove every rival: Id, key: Text {
    if table.need(waiter, key) is some(mode) and table.is_rival(rival, key, mode) {
      are_rivals(roster, rival, waiter, key)
        and not same.holds(rival, key)
        and roster.jobs[rival].will_use(key)
    }
  } by {
    needing_is_using(roster, table, rival, key)

    // The table has both down for what their steps say.
    prove table.need(rival, key) == mode_for(roster.jobs[rival].plan.steps, key)
    prove table.need(waiter, key) == mode_for(roster.jobs[waiter].plan.steps, key)
  }
}

spec fn is_after(time: Int?, now: Int) -> Bool {
  if time is some(at) { now < at } else { true }
}

// It has a write lock on each key that it has changed, and anyone who had used one and not
// released it would hold it too.
proof fn changes_are_its_own(roster: Roster, table: Locks, id: Id) {
  require locks_fit(roster, table) and roster.is_live(id)
  claim may_commit(roster, id, roster.jobs[id].draft.changes)

  rivals_never_share(roster, table)
  prove every other: Id, key: Text {
    if roster.is_live(other) and roster.jobs[other].has_used(key) {
      uses_key(roster.jobs[other].plan.steps, key)
    }
  }

  prove every other: Id, key: Text {
    if roster.is_live(other) and roster.jobs[other].relies_on(key) {
      roster.jobs[other].has_used(key) and not roster.jobs[other].has_released(key)
    }
  }
}

proof fn commit_keeps_guards(
  roster: Roster,
  before: History,
  after: History,
  id: Id,
  changes: Changes,
) {
  require guards_hold(before, roster) and may_commit(roster, id, changes) and not roster.is_live(id)
  require every key: Text {
    changes.has(key) or after.last_change(key) == before.last_change(key)
  }

  claim guards_hold(after, roster)
}

// A job that's at its first step has found nothing yet.
proof fn fresh_start_keeps_guards(history: History, before: Roster, after: Roster, id: Id) {
  require guards_hold(history, before) and watches_every_guard(history, before)
  require after.same_but(id, before) and (after.jobs[id].step_index == 0 or not after.is_live(id))
  claim guards_hold(history, after) and watches_every_guard(history, after)
}
