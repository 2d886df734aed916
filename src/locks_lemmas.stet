// Lemmas for the lock table's claims.
part of locks

// A lemma's lists may be any size, but `every` only covers those that code can hold.
pub const max_list_size = 1 << 48

// `group` has everyone that `id` is behind, directly or not, and none of them is a rival for `key`.
spec fn Locks.is_clear_ahead(self, id: Id, group: [Id], key: Text, mode: Mode) -> Bool {
  (every holder: Id {
    if @is_behind(id, holder) { group.has(holder) }
  })
    and (every other in group { not @is_rival(other, key, mode) })
    and every other: Id, holder: Id {
      if group.has(other) and @is_behind(other, holder) { group.has(holder) }
    }
}

// Nobody in `seen` is a rival, and everyone that they're behind is seen or pending.
spec fn Locks.is_searched(self, seen: Set<Id>, pending: [Id], key: Text, mode: Mode) -> Bool {
  (every id: Id {
    if seen.has(id) { not @is_rival(id, key, mode) }
  })
    and every id: Id, holder: Id {
      if seen.has(id) and @is_behind(id, holder) { seen.has(holder) or pending.has(holder) }
    }
}

// It's as it was `before`, but for having this key as a reason to be behind each of the holders.
spec fn Member.has_fallen_behind(self, holders: [Id], key: Text, before: Member) -> Bool {
  identical(@needs, before.needs)
    and @step_index == before.step_index
    and @granted == before.granted
    and (every id: Id {
      @behind_until(id)
        == if holders.has(id) {
          max(before.behind_until(id), last_step_in(@needs, key))
        } else {
          before.behind_until(id)
        }
    })
    and every id: Id, k: Text {
      if @has_reason(id, k) { before.has_reason(id, k) or (holders.has(id) and k == key) }
    }
}

// For each of the releasers, it has the lasting reasons that it had `before`, and this key too if
// that's a holder.
spec fn Member.has_kept_lasting_reasons(
  self,
  holders: [Id],
  key: Text,
  releasers: Set<Id>,
  before: Member,
) -> Bool {
  every id: Id, k: Text {
    if releasers.has(id) and (before.has_lasting_reason(id, k) or (holders.has(id) and k == key)) {
      @has_lasting_reason(id, k)
    }
  }
}

spec fn Locks.has_put_behind(self, holder: Id, rivals: [Id], key: Text, before: Locks) -> Bool {
  (every id: Id, other: Id, k: Text {
    if before.may_release(other)
        and (before.has_lasting_reason(id, other, k)
          or (other == holder and rivals.has(id) and k == key)) {
      @has_lasting_reason(id, other, k)
    }
  })
    and (every id: Id, other: Id {
      @behind_until(id, other)
        == if other == holder and rivals.has(id) {
          max(before.behind_until(id, other), before.last_step(id, key))
        } else {
          before.behind_until(id, other)
        }
    })
    and every id: Id, other: Id, k: Text {
      if @has_reason(id, other, k) {
        before.has_reason(id, other, k) or (other == holder and rivals.has(id) and k == key)
      }
    }
}

// The rivals have dropped this one reason to be behind the holder, and no other.
spec fn Locks.has_dropped_one_reason(
  self,
  holder: Id,
  rivals: [Id],
  key: Text,
  before: Locks,
) -> Bool {
  (every id: Id, other: Id, k: Text {
    is_dropped = other == holder and rivals.has(id) and k == key
    @has_reason(id, other, k) == (before.has_reason(id, other, k) and not is_dropped)
      and @has_lasting_reason(id, other, k)
        == (before.has_lasting_reason(id, other, k) and not is_dropped)
  })
    and every id: Id, other: Id {
      @behind_until(id, other) <= before.behind_until(id, other)
        and (other == holder or @behind_until(id, other) == before.behind_until(id, other))
    }
}

// The rivals have dropped every reason to be behind the holder, and none for anyone else.
spec fn Locks.has_dropped_all_reasons(self, holder: Id, rivals: [Id], before: Locks) -> Bool {
  (every id: Id, other: Id, k: Text {
    if other != holder {
      @has_lasting_reason(id, other, k) == before.has_lasting_reason(id, other, k)
    }
  })
    and (every id: Id, other: Id {
      @behind_until(id, other)
        == if other == holder and rivals.has(id) { -1 } else { before.behind_until(id, other) }
    })
    and every id: Id, other: Id, k: Text {
      if @has_reason(id, other, k) {
        before.has_reason(id, other, k) and not (other == holder and rivals.has(id))
      }
    }
}

proof fn no_new_wait_no_deadlock(before: Locks, after: Locks) {
  require before.has_no_deadlock() and every a: Id, b: Id {
    if after.is_behind(a, b) { before.is_behind(a, b) }
  }

  claim after.has_no_deadlock()
}

proof fn lasting_reason_is_behind(locks: Locks) {
  claim every id: Id, holder: Id, key: Text {
    if locks.has_lasting_reason(id, holder, key) {
      locks.last_step(id, key) <= locks.behind_until(id, holder)
    }
  }
}

proof fn no_reason_is_not_behind(locks: Locks, id: Id, holder: Id) {
  require every key: Text { not locks.has_reason(id, holder, key) }
  claim not locks.is_behind(id, holder)
}

// Being behind a holder comes down to a key.
pub proof fn behind_has_key(locks: Locks, id: Id, holder: Id) {
  require locks.is_sound() and locks.is_behind(id, holder)
  claim any key: Text {
    locks.keeps_out(holder, id, key) and locks.still_needs(id, key)
  }
}

// A change to `id` alone makes no deadlock, if nobody is behind it afterward.
proof fn no_new_holder_no_deadlock(before: Locks, after: Locks, id: Id) {
  require before.has_no_deadlock() and every other: Id { not after.is_behind(other, id) }
  require every a: Id, b: Id {
    if a != id and after.is_behind(a, b) { before.is_behind(a, b) }
  }

  claim after.has_no_deadlock()

  prove every group: List<Id> { not after.is_deadlock(group) } by {
    rest = group.filter(other => other != id)
    prove not before.is_deadlock(rest)
  }
}

// Any new deadlock would include `id`, and those of it from `id` onward would have been one before.
proof fn clear_ahead_no_deadlock(
  before: Locks,
  after: Locks,
  id: Id,
  ahead: [Id],
  key: Text,
  mode: Mode,
) {
  require before.has_no_deadlock() and before.is_clear_ahead(id, ahead, key, mode)
  require every a: Id, b: Id {
    if after.is_behind(a, b) {
      before.is_behind(a, b) or (b == id and a != id and before.is_rival(a, key, mode))
    }
  }

  claim after.has_no_deadlock()

  prove every group: List<Id> { not after.is_deadlock(group) } by {
    rest = group.filter(other => other == id or ahead.has(other))

    prove if after.is_deadlock(group) and group.has(id) { before.is_deadlock(rest) }
  }
}

proof fn holders_ahead_are_members(locks: Locks) {
  require locks.is_sound()
  claim every id: Id, holder: Id {
    if locks.is_behind(id, holder) { locks.is_member(holder) }
  }
}

pub proof fn members_can_finish(locks: Locks, group: List<Id>) {
  require locks.has_no_deadlock() and group.size <= max_list_size
  claim not locks.is_deadlock(group.filter(id => locks.is_member(id)))
}

// Only members hold locks, and only readers share one.
pub proof fn holders_can_share(locks: Locks) {
  require locks.is_sound()
  claim every id: Id, key: Text {
    if locks.holds(id, key) { locks.need(id, key) is not none }
  }

  claim every a: Id, b: Id, key: Text {
    if a != b and locks.holds(a, key) and locks.holds(b, key) {
      locks.need(a, key) == some(:reading)
    }
  }
}

proof fn leads_to_itself(locks: Locks, id: Id) {
  claim locks.leads_to(id, id)

  prove locks.is_trail(Trail { ids: [id] }, id, id)
}

proof fn leads_further(locks: Locks, first: Id, last: Id) {
  require locks.leads_to(first, last)
  claim every next: Id {
    if locks.is_behind(last, next) { locks.leads_to(first, next) }
  }

  prove every trail: Trail, next: Id {
    if locks.is_trail(trail, first, last) and locks.is_behind(last, next) {
      locks.leads_to(first, next)
    }
  } by {
    prove locks.is_trail(Trail { ids: trail.ids + [next] }, first, next)
  }
}
