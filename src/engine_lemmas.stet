// Lemmas for the engine's claims.
part of engine

spec fn same_holders(a: Locks, b: Locks) -> Bool {
  every id: Id, key: Text { a.holds(id, key) == b.holds(id, key) }
}

// The table's record of who needs what is the script's.
proof fn keeping_out_is_rivalry(roster: Roster, table: Locks, holder: Id, id: Id, key: Text) {
  require locks_fit(roster, table) and table.keeps_out(holder, id, key)
  claim are_rivals(roster, id, holder, key)

  holders_can_share(table)
  prove table.is_member(id) and table.is_member(holder)
  prove table.need(id, key) == mode_for(roster.jobs[id].plan.steps, key)
  prove table.need(holder, key) == mode_for(roster.jobs[holder].plan.steps, key)
}

proof fn rivals_never_share(roster: Roster, table: Locks) {
  require locks_fit(roster, table)
  claim every a: Id, b: Id, key: Text {
    if a != b and table.holds(a, key) and table.holds(b, key) { not are_rivals(roster, a, b, key) }
  }

  holders_can_share(table)
  prove every id: Id, key: Text {
    if table.holds(id, key) {
      table.need(id, key) == mode_for(roster.jobs[id].plan.steps, key)
    }
  }
}

proof fn work_keeps_fit(before: Roster, after: Roster, table: Locks, id: Id) {
  require locks_fit(before, table) and before.is_live(id) and after.same_but(id, before)
  require after.is_live(id) and table.has_lock_for(id, before.jobs[id].action())
  require 0 <= after.jobs[id].step_index - before.jobs[id].step_index <= 1
  claim locks_fit(after, table)

  prove every other in 0..before.jobs.size, at: Int {
    after.jobs[other].action_at(at) == before.jobs[other].action_at(at)
  }

  prove every other: Id, key: Text {
    if table.holds(other, key) { has_reached(after.jobs[other], key) }
  }
}
