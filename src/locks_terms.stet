// The terms that the lock table's claims are written in. None of this runs.
part of locks

pub spec fn Locks.holds(self, id: Id, key: Text) -> Bool {
  @by_key.get(key) is some(lock) and lock.holders.has(id)
}

pub spec fn Locks.has_lock_for(self, id: Id, action: Action) -> Bool {
  match action {
    :read(key) | :set(key, _) | :add(key, _) | :delete(key) => @holds(id, key)
    :expectation(key, _) | :branch(key, _, _) => @holds(id, key)
    :work | :release(_) => true
  }
}

pub spec fn Locks.is_member(self, id: Id) -> Bool { @members.has(id) }

pub spec fn Locks.need(self, id: Id, key: Text) -> Mode? {
  (try @members.get(id)).needs.get(key)?.mode
}

// It's -1 if there's no such step.
pub spec fn Locks.last_step(self, id: Id, key: Text) -> Int {
  if @members.get(id) is some(member) { last_step_in(member.needs, key) } else { -1 }
}

spec fn last_step_in(needs: Map<Text, Need>, key: Text) -> Int {
  if needs.get(key) is some(need) { need.last_step } else { -1 }
}

pub spec fn Locks.is_at(self, id: Id, step_index: Int) -> Bool {
  not @is_member(id) or @step_of(id) == step_index
}

pub spec fn Locks.step_of(self, id: Id) -> Int {
  if @members.get(id) is some(member) { member.step_index } else { 0 }
}

pub spec fn Locks.still_needs(self, id: Id, key: Text) -> Bool {
  @step_of(id) <= @last_step(id, key)
}

// If `id` is a member, the table has it down for just the locks that these steps call for.
pub spec fn Locks.knows(self, id: Id, steps: [Step]) -> Bool {
  not @is_member(id)
    or (@may_release(id) == releases_any(steps) and every key: Text {
      @need(id, key) == mode_for(steps, key) and is_last_step(steps, key, @last_step(id, key))
    })
}

pub spec fn Locks.may_release(self, id: Id) -> Bool { @releasers.has(id) }

pub spec fn is_last_step(steps: [Step], key: Text, last: Int) -> Bool {
  opaque
  (last == -1 or (0 <= last < steps.size and touches(steps[last].action, key)))
    and every at in 0..steps.size {
      if touches(steps[at].action, key) { at <= last }
    }
}

pub spec fn mode_for(steps: [Step], key: Text) -> Mode? {
  if writes_key(steps, key) { :writing } else if uses_key(steps, key) { :reading } else { none }
}

// `holder` has a lock that `id` needs unless it skips steps, and they can't share it.
pub spec fn Locks.keeps_out(self, holder: Id, id: Id, key: Text) -> Bool {
  @holds(holder, key)
    and not @holds(id, key)
    and @need(id, key) is not none
    and (@need(id, key) == some(:writing) or @need(holder, key) == some(:writing))
}

// Apart from `id`, both have the same members, with the same needs and at the same steps.
pub spec fn Locks.same_members_but(self, id: Id, before: Locks) -> Bool {
  every other: Id { other == id or @same_member(other, before) }
}

pub spec fn Locks.same_members(self, before: Locks) -> Bool {
  every id: Id { @same_member(id, before) }
}

spec fn Locks.same_member(self, id: Id, before: Locks) -> Bool {
  @same_needs(id, before)
    and @step_of(id) == before.step_of(id)
    and @granted_keys(id) == before.granted_keys(id)
}

pub spec fn Locks.same_needs(self, id: Id, before: Locks) -> Bool {
  @is_member(id) == before.is_member(id)
    and @may_release(id) == before.may_release(id)
    and every key: Text {
      @need(id, key) == before.need(id, key) and @last_step(id, key) == before.last_step(id, key)
    }
}

// The keys that it's been given since it last began, even those that it has released.
spec fn Locks.granted_keys(self, id: Id) -> [Text] {
  if @members.get(id) is some(member) { member.granted } else { [] }
}

spec fn Locks.mode_of(self, key: Text) -> Mode? { (try @by_key.get(key)).mode }

spec fn Locks.expected(self, id: Id, key: Text) -> Mode? { (try @by_key.get(key)).expected.get(id) }

// The key is on record as a reason why it's behind the holder, or would be if it skipped nothing.
spec fn Member.has_reason(self, holder: Id, key: Text) -> Bool {
  @behind.get(holder) is some(reasons)
    and (reasons.first.key == key or @has_lasting_reason(holder, key))
}

// It has that reason, and would still have it if the holder released any other key.
spec fn Member.has_lasting_reason(self, holder: Id, key: Text) -> Bool {
  @behind.get(holder) is some(reasons)
    and reasons.get(last_step_in(@needs, key)) is some(reason)
    and reason.key == key
}

// The last step at which it's behind the holder, or -1.
spec fn Member.behind_until(self, holder: Id) -> Int {
  if @behind.get(holder) is some(reasons) { reasons.last.last_step } else { -1 }
}

spec fn is_among(reason: Reason, needs: Map<Text, Need>) -> Bool {
  last_step_in(needs, reason.key) == reason.last_step
}

spec fn have_distinct_steps(needs: Map<Text, Need>) -> Bool {
  opaque
  every a: Text, b: Text {
    if needs.has(a) and last_step_in(needs, a) == last_step_in(needs, b) { a == b }
  }
}

spec fn Locks.has_lasting_reason(self, id: Id, holder: Id, key: Text) -> Bool {
  @members.get(id) is some(member) and member.has_lasting_reason(holder, key)
}

spec fn Locks.has_reason(self, id: Id, holder: Id, key: Text) -> Bool {
  @members.get(id) is some(member) and member.has_reason(holder, key)
}

spec fn Locks.behind_until(self, id: Id, holder: Id) -> Int {
  if @members.get(id) is some(member) { member.behind_until(holder) } else { -1 }
}

// The locks and the members agree about this transaction and this key.
spec fn Locks.agrees(self, id: Id, key: Text) -> Bool {
  if @holds(id, key) {
    @need(id, key) == @mode_of(key) and @expected(id, key) is none
  } else {
    @expected(id, key) == @need(id, key)
  }
}

// The methods keep this true. It can't be a claim on the type, since they break it partway through.
pub spec fn Locks.is_sound(self) -> Bool {
  opaque
  (every id: Id {
    every key: Text { @agrees(id, key) }
  })
    and (every id: Id, key: Text {
      if @holds(id, key) { @granted_keys(id).has(key) }
    })
    and (every id: Id, key: Text {
      if @granted_keys(id).has(key) { @need(id, key) is not none }
    })
    and (every id: Id {
      if @may_release(id) { @is_member(id) }
    })
    and (every id: Id, holder: Id, key: Text {
      if @keeps_out(holder, id, key) and @may_release(holder) {
        @has_lasting_reason(id, holder, key)
      }
    })
    and (every id: Id, holder: Id, key: Text {
      if @has_reason(id, holder, key) { @keeps_out(holder, id, key) }
    })
    and every id: Id, holder: Id, key: Text {
      if @keeps_out(holder, id, key) { @last_step(id, key) <= @behind_until(id, holder) }
    }
}

pub spec fn Locks.is_behind(self, id: Id, holder: Id) -> Bool {
  @step_of(id) <= @behind_until(id, holder)
}

// Each of the group is behind another, so none of them can ever finish.
pub spec fn Locks.is_deadlock(self, group: [Id]) -> Bool {
  group.size > 0 and every id in group {
    any holder in group { @is_behind(id, holder) }
  }
}

pub spec fn Locks.has_no_deadlock(self) -> Bool {
  opaque
  every group: List<Id> { not @is_deadlock(group) }
}

pub spec data Trail { ids: List<Id> }

// Each one on the trail is behind the next.
pub spec fn Locks.is_trail(self, trail: Trail, first: Id, last: Id) -> Bool {
  trail.ids.size > 0
    and trail.ids[0] == first
    and trail.ids[trail.ids.size - 1] == last
    and every i in 1..trail.ids.size { @is_behind(trail.ids[i - 1], trail.ids[i]) }
}

pub spec fn Locks.leads_to(self, first: Id, last: Id) -> Bool {
  opaque
  any trail: Trail { @is_trail(trail, first, last) }
}

// It would be kept out if another got the lock on `key` in this mode.
pub spec fn Locks.is_rival(self, id: Id, key: Text, mode: Mode) -> Bool {
  @expected(id, key) is some(wanted) and clash(mode, wanted) and @still_needs(id, key)
}

// Giving `id` the lock on `key` would put `holder` behind it, directly or not.
pub spec fn Locks.would_hold_up(self, id: Id, key: Text, holder: Id) -> Bool {
  @need(id, key) is some(mode)
    and any rival: Id { @leads_to(holder, rival) and @is_rival(rival, key, mode) }
}
