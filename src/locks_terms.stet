// The terms that the lock table's claims are written in. None of this runs.
part of locks

pub spec fn Locks.holds(self, id: Id, key: Text) -> Bool {
  @by_key.get(key) is some(lock) and lock.holders.has(id)
}

pub spec fn Locks.has_lock_for(self, id: Id, action: Action) -> Bool {
  match action {
    :read(key) | :set(key, _) | :add(key, _) | :delete(key) => @holds(id, key)
    :expectation(key, _) | :branch(key, _, _) => @holds(id, key)
    :work => true
  }
}

pub spec fn Locks.is_member(self, id: Id) -> Bool { @members.has(id) }

pub spec fn Locks.need(self, id: Id, key: Text) -> Mode? {
  (try @members.get(id)).needs.get(key)?.mode
}

// If `id` is a member, the table has it down for just the locks that these steps call for.
pub spec fn Locks.knows(self, id: Id, steps: [Step]) -> Bool {
  not @is_member(id) or every key: Text { @need(id, key) == mode_for(steps, key) }
}

pub spec fn mode_for(steps: [Step], key: Text) -> Mode? {
  if writes_key(steps, key) { :writing } else if uses_key(steps, key) { :reading } else { none }
}

// `holder` has a lock that `id` needs, and they can't share it.
pub spec fn Locks.keeps_out(self, holder: Id, id: Id, key: Text) -> Bool {
  @holds(holder, key)
    and not @holds(id, key)
    and @need(id, key) is not none
    and (@need(id, key) == some(:writing) or @need(holder, key) == some(:writing))
}

// Apart from `id`, both have the same members, with the same needs.
pub spec fn Locks.same_members_but(self, id: Int, before: Locks) -> Bool {
  (every other: Id { other == id or @is_member(other) == before.is_member(other) })
    and every other: Id, key: Text { other == id or @need(other, key) == before.need(other, key) }
}

spec fn Locks.same_members(self, before: Locks) -> Bool { @same_members_but(-1, before) }

spec fn Locks.mode_of(self, key: Text) -> Mode? { (try @by_key.get(key)).mode }

spec fn Locks.expected(self, id: Id, key: Text) -> Mode? { (try @by_key.get(key)).expected.get(id) }

spec fn Locks.reason_behind(self, id: Id, holder: Id) -> Text? {
  member = try @members.get(id)
  (try member.behind.get(holder)).at(member.step_index)?.key
}

// The locks and the members agree about this transaction and this key.
spec fn Locks.agrees(self, id: Id, key: Text) -> Bool {
  if @holds(id, key) {
    @need(id, key) == @mode_of(key) and @expected(id, key) is none
  } else {
    @expected(id, key) == @need(id, key)
  }
}

// The methods keep this true. It can't be a claim on the type, since they break it partway through.
pub spec fn Locks.is_sound(self) -> Bool {
  opaque
  (every id: Id {
    every key: Text { @agrees(id, key) }
  })
    and every id: Id {
      every holder: Id {
        if @reason_behind(id, holder) is some(key) { @keeps_out(holder, id, key) }
      }
    }
    and every id: Id, holder: Id, key: Text {
      if @keeps_out(holder, id, key) { @is_behind(id, holder) }
    }
}

pub spec fn Locks.is_behind(self, id: Id, holder: Id) -> Bool {
  @reason_behind(id, holder) is not none
}

// Each of the group is behind another, so none of them can ever finish.
pub spec fn Locks.is_deadlock(self, group: [Id]) -> Bool {
  group.size > 0 and every id in group {
    any holder in group { @is_behind(id, holder) }
  }
}

pub spec fn Locks.has_no_deadlock(self) -> Bool {
  opaque
  every group: List<Id> { not @is_deadlock(group) }
}

pub spec data Trail { ids: List<Id> }

// Each one on the trail is behind the next.
pub spec fn Locks.is_trail(self, trail: Trail, first: Id, last: Id) -> Bool {
  trail.ids.size > 0
    and trail.ids[0] == first
    and trail.ids[trail.ids.size - 1] == last
    and every i in 1..trail.ids.size { @is_behind(trail.ids[i - 1], trail.ids[i]) }
}

pub spec fn Locks.leads_to(self, first: Id, last: Id) -> Bool {
  opaque
  any trail: Trail { @is_trail(trail, first, last) }
}

// It would be kept out if another got the lock on `key` in this mode.
pub spec fn Locks.is_rival(self, id: Id, key: Text, mode: Mode) -> Bool {
  @expected(id, key) is some(wanted) and clash(mode, wanted)
}

// Giving `id` the lock on `key` would put `holder` behind it, directly or not.
pub spec fn Locks.would_hold_up(self, id: Id, key: Text, holder: Id) -> Bool {
  @need(id, key) is some(mode)
    and any rival: Id { @leads_to(holder, rival) and @is_rival(rival, key, mode) }
}
