// Lemmas for the engine's claims.
part of engine

spec fn same_holders(a: Locks, b: Locks) -> Bool {
  every id: Id, key: Text { a.holds(id, key) == b.holds(id, key) }
}

// The table's record of who needs what is the script's.
proof fn keeping_out_is_rivalry(roster: Roster, table: Locks, holder: Id, id: Id, key: Text) {
  require locks_fit(roster, table) and table.keeps_out(holder, id, key)
  claim are_rivals(roster, id, holder, key)

  holders_can_share(table)
  prove table.is_member(id) and table.is_member(holder)
  prove table.need(id, key) == mode_for(roster.jobs[id].plan.steps, key)
  prove table.need(holder, key) == mode_for(roster.jobs[holder].plan.steps, key)
}

proof fn rivals_never_share(roster: Roster, table: Locks) {
  require locks_fit(roster, table)
  claim every a: Id, b: Id, key: Text {
    if a != b and table.holds(a, key) and table.holds(b, key) { not are_rivals(roster, a, b, key) }
  }

  holders_can_share(table)
  prove every id: Id, key: Text {
    if table.holds(id, key) {
      table.need(id, key) == mode_for(roster.jobs[id].plan.steps, key)
    }
  }
}

proof fn work_keeps_fit(before: Roster, after: Roster, table: Locks, id: Id) {
  require locks_fit(before, table) and before.is_live(id) and after.same_but(id, before)
  require after.is_live(id) and table.has_lock_for(id, before.jobs[id].action())
  require 0 <= after.jobs[id].step_index - before.jobs[id].step_index <= 1
  claim locks_fit(after, table)

  prove every other in 0..before.jobs.size, at: Int {
    after.jobs[other].action_at(at) == before.jobs[other].action_at(at)
  }

  prove every other: Id, key: Text {
    if table.holds(other, key) { has_reached(after.jobs[other], key) }
  }
}

spec fn same_holders_but(id: Id, a: Locks, b: Locks) -> Bool {
  every other: Id, key: Text { other == id or a.holds(other, key) == b.holds(other, key) }
}

proof fn grant_to_holder_counts(roster: Roster, before: Locks, after: Locks, id: Id) {
  require same_holders_but(id, before, after) and holds_any(before, id) and holds_any(after, id)
  require lacks_lock(roster, before, id) and not lacks_lock(roster, after, id)
  claim holder_count(roster, after) == holder_count(roster, before)
  claim lacking_count(roster, after) < lacking_count(roster, before)

  ids = range_list(0, roster.jobs.size)
  count_same(ids, other => holds_any(before, other), other => holds_any(after, other))
  count_differs_at(
    ids,
    id,
    other => lacks_lock(roster, before, other),
    other => lacks_lock(roster, after, other),
  )
}

proof fn abort_counts(was: Roster, roster: Roster, before: Locks, after: Locks, id: Id) {
  require id < was.jobs.size == roster.jobs.size and same_holders_but(id, before, after)
  require holds_any(before, id) and not holds_any(after, id)
  claim holder_count(roster, after) < holder_count(was, before)

  ids = range_list(0, roster.jobs.size)
  count_differs_at(ids, id, other => holds_any(before, other), other => holds_any(after, other))
}

// The wait can't become an abort before `review_at`.
spec fn is_reviewed_by(roster: Roster, wait: Conflict, review_at: Int?) -> Bool {
  (waiter, holder) = (wait.waiter, wait.obstacle.holder)
  if review_at is some(time) { return not may_abort(roster, waiter, holder, time - 1) }
  waiter < roster.jobs.size
    and holder < roster.jobs.size
    and roster.jobs[holder].plan.deadline <= roster.jobs[waiter].plan.deadline
}

spec fn is_safe_before(roster: Roster, waits: [Conflict], review_at: Int?) -> Bool {
  every at in 0..waits.size - 1 { is_reviewed_by(roster, waits[at], review_at) }
}
