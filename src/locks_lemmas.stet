// Lemmas for the lock table's claims.
part of locks

// `group` has everyone that `id` is behind, directly or not, and none of them is a rival for `key`.
spec fn Locks.is_clear_ahead(self, id: Id, group: [Id], key: Text, mode: Mode) -> Bool {
  (every holder: Id {
    if @is_behind(id, holder) { group.has(holder) }
  })
    and (every other in group { not @is_rival(other, key, mode) })
    and every other: Id, holder: Id {
      if group.has(other) and @is_behind(other, holder) { group.has(holder) }
    }
}

// Nobody in `seen` is a rival, and everyone that they're behind is seen or pending.
spec fn Locks.is_searched(self, seen: Set<Id>, pending: [Id], key: Text, mode: Mode) -> Bool {
  (every id: Id {
    if seen.has(id) { not @is_rival(id, key, mode) }
  })
    and every id: Id, holder: Id {
      if seen.has(id) and @is_behind(id, holder) { seen.has(holder) or pending.has(holder) }
    }
}

// A change to `id` alone makes no deadlock, if nobody is behind it afterward.
proof fn no_new_holder_no_deadlock(before: Locks, after: Locks, id: Id) {
  require before.has_no_deadlock() and every other: Id { not after.is_behind(other, id) }
  require every a: Id, b: Id {
    if a != id and after.is_behind(a, b) { before.is_behind(a, b) }
  }

  claim after.has_no_deadlock()

  prove every group: List<Id> { not after.is_deadlock(group) } by {
    rest = group.filter(other => other != id)
    prove not before.is_deadlock(rest)
    prove every other: Id { rest.has(other) == (group.has(other) and other != id) }
  }
}

// Any new deadlock would include `id`, and those of it from `id` onward would have been one before.
proof fn clear_ahead_no_deadlock(
  before: Locks,
  after: Locks,
  id: Id,
  ahead: [Id],
  key: Text,
  mode: Mode,
) {
  require before.has_no_deadlock() and before.is_clear_ahead(id, ahead, key, mode)
  require every a: Id, b: Id {
    if after.is_behind(a, b) {
      before.is_behind(a, b) or (b == id and a != id and before.is_rival(a, key, mode))
    }
  }

  claim after.has_no_deadlock()

  prove every group: List<Id> { not after.is_deadlock(group) } by {
    rest = group.filter(other => other == id or ahead.has(other))

    prove if after.is_deadlock(group) and group.has(id) { before.is_deadlock(rest) }
  }
}

// Only members hold locks, and only readers share one.
pub proof fn holders_can_share(locks: Locks) {
  require locks.is_sound()
  claim every id: Id, key: Text {
    if locks.holds(id, key) { locks.need(id, key) is not none }
  }

  claim every a: Id, b: Id, key: Text {
    if a != b and locks.holds(a, key) and locks.holds(b, key) {
      locks.need(a, key) == some(:reading)
    }
  }
}

proof fn leads_to_itself(locks: Locks, id: Id) {
  claim locks.leads_to(id, id)

  prove locks.is_trail(Trail { ids: [id] }, id, id)
}

proof fn leads_further(locks: Locks, first: Id, last: Id) {
  require locks.leads_to(first, last)
  claim every next: Id {
    if locks.is_behind(last, next) { locks.leads_to(first, next) }
  }

  prove every trail: Trail, next: Id {
    if locks.is_trail(trail, first, last) and locks.is_behind(last, next) {
      locks.leads_to(first, next)
    }
  } by {
    prove locks.is_trail(Trail { ids: trail.ids + [next] }, first, next)
  }
}
