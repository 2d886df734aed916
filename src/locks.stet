// The lock table. A transaction locks each key at its first step on it, and keeps its locks until
// it ends, is aborted or releases them. There are no queues: a waiter asks again whenever it's its
// turn.
//
// Every step is known in advance, so deadlocks are avoided and never have to be broken. A
// transaction is *behind* each holder of a lock that it will need, since it can't finish before
// they do. A lock isn't granted if that would put transactions behind each other in a circle. Steps
// that have been skipped don't count, and nor do releases that are still to come.
part locks_terms, locks_lemmas

import sorted
import ./access { releases_any, touches, uses_key, writes_key }
import ./job { Id }
import ./reasons { Reason, Reasons }
import ./script { Action, Step }

pub type Mode = reading | writing

// What keeps a transaction from going on: `holder` has the lock on `key`. If `is_early`, that lock
// is for a later step, and taking the one for this step first would lead to a deadlock.
pub data Obstacle { holder: Id, key: Text, is_early: Bool = false }

// `clear` means that the step needs no lock that the transaction doesn't have already.
pub type Answer = clear | granted | blocked(Obstacle)

// A key's lock. `mode` means nothing while there are no holders. `expected` has the members that
// have a step for it, even a skipped one, and don't hold it.
type Lock { mode: Mode = :reading, holders: Set<Id> = Set(), expected: Map<Id, Mode> = Map() }
  claim @mode is :reading or @holders.size <= 1

// `last_step` is the index of the last step on the key.
data Need { mode: Mode, last_step: Size }

// A transaction that has asked for a lock. `needs` has every lock that its steps call for, and
// `granted` has those that it's been given since it last began, which it may have released since.
// `behind` has each member that it would be behind if it skipped nothing, with the keys that are
// the reasons, and `step_index` tells which of them still count.
type Member {
  needs: Map<Text, Need>,
  step_index: Size,
  granted: List<Text> = [],
  behind: Map<Id, Reasons> = Map(),
}
  claim every holder: Id {
    if @behind.get(holder) is some(reasons) {
      is_among(reasons.first, @needs) and is_among(reasons.last, @needs)
    }
  }
  claim every holder: Id, step: Int {
    if @behind.get(holder) is some(reasons) and reasons.get(step) is some(reason) {
      is_among(reason, @needs)
    }
  }
  claim have_distinct_steps(@needs)

// `releasers` has the members that have a `release` among their steps.
pub type Locks {
  by_key: Map<Text, Lock> = Map(),
  members: Map<Id, Member> = Map(),
  releasers: Set<Id> = Set(),
}

pub fn Locks.new() -> Locks {
  claim result.is_sound() and result.has_no_deadlock()
  claim every id: Id { not result.is_member(id) }

  Locks {}
}

// Gives a transaction the lock for one of its steps, or else says what's in the way. Of several
// holders, that's the most urgent.
pub fn Locks.acquire(edit self, id: Id, steps: [Step], step_index: Size) -> Answer {
  proved require @is_sound() and @has_no_deadlock() and @knows(id, steps)
  proved require step_index < steps.size and @is_at(id, step_index)
  claim never panics except [sorted.SortedMap.count_one_more]
  claim @has_no_deadlock()
  claim @is_sound() and @knows(id, steps) and @same_members_but(id, old self)
  claim @is_at(id, step_index)

  // It's blocked just if it's left without the lock, and then the obstacle is real.
  claim (result is :blocked(_)) == not @has_lock_for(id, steps[step_index].action)
  claim (result is :clear) == (old self).has_lock_for(id, steps[step_index].action)
  claim if result is :blocked(obstacle) {
    @keeps_out(obstacle.holder, id, obstacle.key)
      and @still_needs(id, obstacle.key)
      and obstacle.is_early == not touches(steps[step_index].action, obstacle.key)
  }

  // A lock that it could have is only refused if the holder and it would be behind each other.
  claim every key: Text {
    if result is :blocked(obstacle)
        and obstacle.is_early
        and touches(steps[step_index].action, key) {
      @would_hold_up(id, key, obstacle.holder)
    }
  }

  // No other lock changes hands.
  claim every other: Id {
    every key: Text {
      @holds(other, key)
        == ((old self).holds(other, key)
          or (result is :granted and other == id and touches(steps[step_index].action, key)))
    }
  }

  (key, _) = need_of(steps[step_index].action) else return :clear
  if not @members.has(id) { @enlist(id, steps, step_index) }
  if @lock(key).holders.has(id) { return :clear }

  prove @need(id, key) is not none
  mode = @member(id).need(key).mode
  if @lock(key).holders_against(mode).min() is some(holder) {
    return :blocked(Obstacle { holder, key })
  }

  if @deadlock_obstacle(id, steps, key, mode) is some(obstacle) { return :blocked(obstacle) }
  spec before = self
  @grant(id, key, mode)
  prove every ahead: List<Id> {
    if before.is_clear_ahead(id, ahead, key, mode) { @has_no_deadlock() }
  } by {
    clear_ahead_no_deadlock(before, self, id, ahead, key, mode)
  }

  :granted
}

// Notes the step that a transaction has come to. It no longer needs a key that only earlier steps
// use.
pub fn Locks.move_to(edit self, id: Id, step_index: Size) {
  proved require @is_sound() and @has_no_deadlock() and @step_of(id) <= step_index
  claim never panics
  claim @has_no_deadlock() by { no_new_wait_no_deadlock(old self, self) }
  claim @is_sound() and @same_members_but(id, old self) and @same_needs(id, old self)
  claim @is_at(id, step_index)
  claim every other: Id, key: Text { @holds(other, key) == (old self).holds(other, key) }

  if edit @members.get(id) is some(member) { member.step_index = step_index }
}

// Takes back one lock, and returns false if the transaction didn't hold it. It's expected again,
// since it may yet be aborted.
pub fn Locks.release(edit self, id: Id, key: Str) -> Bool {
  proved require @is_sound() and @has_no_deadlock() and (@may_release(id) or not @is_member(id))
  claim never panics
  claim @has_no_deadlock() by { no_new_wait_no_deadlock(old self, self) }
  claim @is_sound() and @same_members(old self)
  claim result == (old self).holds(id, key)
  claim every other: Id, k: Text {
    @holds(other, k) == ((old self).holds(other, k) and not (other == id and k == key))
  }

  proof holders_can_share(self)
  lock = @by_key.get(key) else return false
  if not lock.holders.has(id) { return false }
  mode = lock.mode
  _ = @lock(key).leave(id)
  @drop_one_reason(id, @lock(key).expected_against(mode), key)
  @lock(key).expect_later(id, mode)
  proof lasting_reason_is_behind(self)

  // The locks and the members still agree.
  prove every other: Id, k: Text { @agrees(other, k) }

  // Any other holders are readers like it, so all that changes is whom it keeps out of this key.
  prove every other: Id, holder: Id, k: Text {
    @keeps_out(holder, other, k)
      == ((old self).keeps_out(holder, other, k) and not (holder == id and k == key))
  }

  // So the reasons that are left are real, and none is missing.
  prove every other: Id, holder: Id, k: Text {
    (if @has_reason(other, holder, k) { @keeps_out(holder, other, k) })
      and if @keeps_out(holder, other, k) and @may_release(holder) {
        @has_lasting_reason(other, holder, k)
      }
  }

  true
}

// Takes back the locks of a transaction that's aborted. It stays a member, since it will need the
// same locks again, so this only takes time for those that it held.
pub fn Locks.start_over(edit self, id: Id) {
  proved require @is_sound() and @has_no_deadlock()
  claim never panics
  claim @has_no_deadlock() by { no_new_holder_no_deadlock(old self, self, id) }
  claim @is_sound() and @same_members_but(id, old self) and @same_needs(id, old self)
  claim @is_at(id, 0)
  claim every other: Id, key: Text {
    @holds(other, key) == (other != id and (old self).holds(other, key))
  }

  if not @members.has(id) { return }
  @member(id).step_index = 0
  granted = replace(edit @member(id).granted, [])
  for at, key in granted {
    invariant @same_members_but(id, old self) and @same_needs(id, old self) and @is_at(id, 0)
    invariant every k: Text { @mode_of(k) == (old self).mode_of(k) }
    invariant every other: Id, k: Text { @agrees(other, k) }
    invariant every other: Id, k: Text {
      @holds(other, k) == ((old self).holds(other, k) and (other != id or not granted[..at].has(k)))
    }

    invariant every other: Id, holder: Id {
      if holder != id {
        @behind_until(other, holder) == (old self).behind_until(other, holder)
      }
    }

    invariant every other: Id, holder: Id, k: Text {
      if @has_reason(other, holder, k) {
        (old self).has_reason(other, holder, k) and @holds(holder, k)
      }
    }

    invariant every other: Id, holder: Id, k: Text {
      if holder != id {
        @has_lasting_reason(other, holder, k) == (old self).has_lasting_reason(other, holder, k)
      }
    }

    prove (old self).granted_keys(id).has(key)
    if @lock(key).holders.has(id) { @take_back(id, key) }
  }

  prove every key: Text { not @holds(id, key) }
  prove every other: Id { not @is_behind(other, id) } by {
    no_reason_is_not_behind(self, other, id)
  }

  prove every other: Id, holder: Id, key: Text {
    @keeps_out(holder, other, key) == (holder != id and (old self).keeps_out(holder, other, key))
  } by {
    holders_can_share(old self)
  }
}

// The key's rivals drop all their reasons to be behind `id`, since its other locks are going too.
fn Locks.take_back(edit self, id: Id, key: Str) {
  proved require @holds(id, key) and every other: Id, k: Text { @agrees(other, k) }
  claim never panics
  claim @same_members(old self)
  claim every k: Text { @mode_of(k) == (old self).mode_of(k) }
  claim every other: Id, k: Text {
    @agrees(other, k)
      and @holds(other, k) == ((old self).holds(other, k) and not (other == id and k == key))
  }

  claim every other: Id, holder: Id {
    holder == id or @behind_until(other, holder) == (old self).behind_until(other, holder)
  }

  claim every other: Id, holder: Id, k: Text {
    holder == id
      or @has_lasting_reason(other, holder, k) == (old self).has_lasting_reason(other, holder, k)
  }

  claim every other: Id, holder: Id, k: Text {
    if @has_reason(other, holder, k) { (old self).has_reason(other, holder, k) }
  }

  claim every other: Id {
    if (old self).keeps_out(id, other, key) { not @has_reason(other, id, key) }
  }

  prove @agrees(id, key)
  mode = @lock(key).mode
  _ = @lock(key).leave(id)
  @drop_all_reasons(id, @lock(key).expected_against(mode))
  @lock(key).expect_later(id, mode)
}

// Forgets a transaction that has ended, and frees any locks that it still has.
pub fn Locks.retire(edit self, id: Id) {
  proved require @is_sound() and @has_no_deadlock()
  claim never panics
  claim @has_no_deadlock() by { no_new_holder_no_deadlock(old self, self, id) }
  claim @is_sound() and not @is_member(id) and @same_members_but(id, old self)
  claim every other: Id, key: Text {
    @holds(other, key) == (other != id and (old self).holds(other, key))
  }

  member = @members.swap_remove(id) else return
  _ = @releasers.swap_remove(id)
  for key, need in member.needs {
    invariant not @is_member(id) and not @may_release(id) and @same_members_but(id, old self)
    invariant every k: Text { @mode_of(k) == (old self).mode_of(k) }
    invariant every other: Id, k: Text {
      if other != id or _rest.has(k) {
        @holds(other, k) == (old self).holds(other, k)
          and @expected(other, k) == (old self).expected(other, k)
      } else {
        not @holds(other, k) and @expected(other, k) is none
      }
    }

    invariant every other: Id, holder: Id, k: Text {
      if @has_reason(other, holder, k) {
        (old self).has_reason(other, holder, k) and (holder != id or _rest.has(k))
      }
    }

    invariant every other: Id, holder: Id {
      if other != id and holder != id {
        @behind_until(other, holder) == (old self).behind_until(other, holder)
      }
    }

    invariant every other: Id, holder: Id, k: Text {
      if other != id and holder != id {
        @has_lasting_reason(other, holder, k) == (old self).has_lasting_reason(other, holder, k)
      }
    }

    if @lock(key).leave(id) {
      @drop_all_reasons(id, @lock(key).expected_against(need.mode))
    }
  }

  prove every other: Id { not @is_behind(other, id) } by {
    no_reason_is_not_behind(self, other, id)
  }
}

fn Locks.enlist(edit self, id: Id, steps: [Step], step_index: Size) {
  proved require @is_sound() and @has_no_deadlock() and not @is_member(id)
  claim @has_no_deadlock() by { no_new_holder_no_deadlock(old self, self, id) }
  claim @is_sound() and @is_member(id) and @knows(id, steps) and @same_members_but(id, old self)
  claim @is_at(id, step_index)
  claim every other: Id, key: Text { @holds(other, key) == (old self).holds(other, key) }

  needs = needs_of(steps)
  var member = Member { needs, step_index }
  for key, need in needs {
    invariant every other: Id, k: Text {
      @holds(other, k) == (old self).holds(other, k)
        and @expected(other, k)
          == if other != id or _rest.has(k) {
            (old self).expected(other, k)
          } else {
            needs.get(k)?.mode
          }
    }

    invariant every k: Text {
      (old @by_key).has(k) == false or @mode_of(k) == (old self).mode_of(k)
    }

    invariant identical(member.needs, needs) and member.step_index == step_index
    invariant every holder: Id, k: Text {
      if member.has_reason(holder, k) {
        (old self).holds(holder, k) and needs.has(k) and clash((old @by_key)[k].mode, needs[k].mode)
      }
    }

    invariant every holder: Id, k: Text {
      if needs.has(k)
          and not _rest.has(k)
          and (old self).holds(holder, k)
          and clash((old @by_key)[k].mode, needs[k].mode) {
        needs[k].last_step <= member.behind_until(holder)
          and (not @may_release(holder) or member.has_lasting_reason(holder, k))
      }
    }

    edit lock = @by_key.get_or_insert(key, Lock {})
    lock.expect_later(id, need.mode)
    member.fall_behind_all(lock.holders_against(need.mode), key, @releasers)
  }

  @members[id] = member
  if steps.any(step => step.action is :release(_)) { _ = @releasers.add(id) }
}

fn Locks.grant(edit self, id: Id, key: Str, mode: Mode) {
  proved require @is_sound() and @need(id, key) == mode and not @holds(id, key)
  proved require every other: Id { not @keeps_out(other, id, key) }
  claim never panics except [sorted.SortedMap.count_one_more]
  claim every a: Id, b: Id {
    if @is_behind(a, b) {
      (old self).is_behind(a, b) or (b == id and a != id and (old self).is_rival(a, key, mode))
    }
  }

  claim @is_sound() and @same_members_but(id, old self) and @same_needs(id, old self)
  claim @step_of(id) == (old self).step_of(id)
  claim every other: Id, k: Text {
    @holds(other, k) == ((old self).holds(other, k) or (other == id and k == key))
  }

  prove @agrees(id, key)
  prove every other: Id {
    if @holds(other, key) { @agrees(other, key) and not @keeps_out(other, id, key) }
  }

  @lock(key).join(id, mode)
  @member(id).granted.push(key)
  prove every other: Id, k: Text {
    @holds(other, k) == ((old self).holds(other, k) or (other == id and k == key))
  }

  prove every a: Id, b: Id, k: Text {
    @has_reason(a, b, k) == (old self).has_reason(a, b, k)
      and @has_lasting_reason(a, b, k) == (old self).has_lasting_reason(a, b, k)
  }

  prove every other: Id, k: Text { @agrees(other, k) }
  @put_behind(id, @lock(key).expected_against(mode), key)
  prove every other: Id, k: Text { @agrees(other, k) }
  prove every other: Id, k: Text {
    if @holds(other, k) { @granted_keys(other).has(k) }
  }

  prove every a: Id, b: Id, k: Text {
    if @has_reason(a, b, k) { @keeps_out(b, a, k) }
  }

  prove every a: Id, b: Id, k: Text {
    if @keeps_out(b, a, k) and @may_release(b) { @has_lasting_reason(a, b, k) }
  }

  prove every a: Id, b: Id, k: Text {
    if @keeps_out(b, a, k) { @last_step(a, k) <= @behind_until(a, b) }
  }
}

fn Locks.put_behind(edit self, holder: Id, rivals: [Id], key: Str) {
  proved require every rival in rivals { @need(rival, key) is not none }
  claim never panics except [sorted.SortedMap.count_one_more]
  claim identical(@by_key, old @by_key) and @same_members(old self)
  claim @has_put_behind(holder, rivals, key, old self)

  holder_releases = @releasers.has(holder)
  for at, rival in rivals {
    invariant @same_members(old self) and @has_put_behind(holder, rivals[..at], key, old self)

    @member(rival).fall_behind(holder, key, holder_releases)
  }
}

// For a holder that releases one key. The rivals may still be behind it over others.
fn Locks.drop_one_reason(edit self, holder: Id, rivals: [Id], key: Str) {
  proved require every rival in rivals { @need(rival, key) is not none }
  proved require every id: Id, k: Text {
    if @has_reason(id, holder, k) { @has_lasting_reason(id, holder, k) }
  }

  claim never panics
  claim identical(@by_key, old @by_key) and @same_members(old self)
  claim @has_dropped_one_reason(holder, rivals, key, old self)

  for at, rival in rivals {
    invariant @same_members(old self)
      and @has_dropped_one_reason(holder, rivals[..at], key, old self)

    @member(rival).drop_one_reason(holder, key)
  }
}

// For a holder that's losing all of its locks. The rivals are no longer behind it.
fn Locks.drop_all_reasons(edit self, holder: Id, rivals: [Id]) {
  proved require every rival in rivals { @is_member(rival) }
  claim never panics
  claim identical(@by_key, old @by_key) and @same_members(old self)
  claim @has_dropped_all_reasons(holder, rivals, old self)

  for at, rival in rivals {
    invariant @same_members(old self) and @has_dropped_all_reasons(holder, rivals[..at], old self)

    @member(rival).drop_all_reasons(holder)
  }
}

// Granting `key` puts its rivals behind `id`. That closes a circle if `id` is already behind one of
// them, directly or not. Returns the most urgent holder through whom it is.
fn Locks.deadlock_obstacle(self, id: Id, steps: [Step], key: Str, mode: Mode) -> Obstacle? {
  proved require @is_sound() and @knows(id, steps) and @need(id, key) is not none
  claim never panics
  claim if result is some(obstacle) {
    obstacle.is_early
      and @has_reason(id, obstacle.holder, obstacle.key)
      and @still_needs(id, obstacle.key)
  }

  claim if result is some(obstacle) {
    any rival: Id {
      @leads_to(obstacle.holder, rival) and @is_rival(rival, key, mode)
    }
  }

  claim if result is none {
    any ahead: List<Id> { @is_clear_ahead(id, ahead, key, mode) }
  }

  proof holders_ahead_are_members(self)
  var seen = Set<Id>(), firsts = List<Id>()
  @push_holders_ahead_of(id, edit firsts)
  firsts.sort()
  for at, first in firsts {
    invariant every done in firsts[..at] { seen.has(done) }
    invariant @is_searched(seen, [], key, mode)

    var pending: List<Id> = [first]
    proof leads_to_itself(self, first)
    while pending.pop() is some(other) {
      decreases (Size.largest() - seen.size, pending.size)
      invariant every done in firsts[..at] { seen.has(done) }
      invariant seen.has(first) or pending.has(first)
      invariant @is_searched(seen, pending, key, mode)
      invariant every next in pending { @is_member(next) and @leads_to(first, next) }

      if not seen.add(other) { continue }
      prove @agrees(other, key)
      if @lock(key).expected.get(other) is some(rival_mode)
          and clash(mode, rival_mode)
          and @member(other).step_index <= @member(other).need(key).last_step {
        return Obstacle { holder: first, key: @key_held_by(first, id, steps), is_early: true }
      }

      proof leads_further(self, first, other)
      @push_holders_ahead_of(other, edit pending)
    }
  }

  prove @is_clear_ahead(id, seen.keys(), key, mode)
  none
}

fn Locks.push_holders_ahead_of(self, id: Id, edit ids: List<Id>) {
  proved require @is_member(id)
  claim never panics
  claim every other: Id {
    ids.has(other) == ((old ids).has(other) or @is_behind(id, other))
  }

  member = @member(id)
  for holder, reasons in member.behind {
    if reasons.at(member.step_index) is not none { ids.push(holder) }
  }
}

fn Locks.lock(self, key: Str) -> edit Lock {
  @by_key.get(key) else panic("every key that a member needs has a lock")
}

fn Locks.member(self, id: Id) -> edit Member {
  @members.get(id) else panic("only members are named in the table")
}

fn Member.need(self, key: Str) -> Need {
  proved require @needs.has(key)
  claim never panics

  @needs.get(key) else panic("a member's needs cover all of its steps")
}

fn Member.fall_behind(edit self, holder: Id, key: Str, holder_releases: Bool) {
  proved require @needs.has(key)
  claim never panics except [sorted.SortedMap.count_one_more]
  claim @has_fallen_behind([holder], key, old self)
  claim if holder_releases { @has_lasting_reason(holder, key) }
  claim every id: Id, k: Text {
    if (old self).has_lasting_reason(id, k) and (id != holder or holder_releases) {
      @has_lasting_reason(id, k)
    }
  }

  reason = Reason { last_step: @need(key).last_step, key: proof_only(key) }
  @behind.get_or_insert(holder, Reasons(reason)).add(reason, @step_index, holder_releases)
}

fn Member.fall_behind_all(edit self, holders: [Id], key: Str, releasers: Set<Id>) {
  proved require @needs.has(key)
  claim never panics except [sorted.SortedMap.count_one_more]
  claim @has_fallen_behind(holders, key, old self)
  claim @has_kept_lasting_reasons(holders, key, releasers, old self)

  for at, holder in holders {
    invariant @has_fallen_behind(holders[..at], key, old self)

    @fall_behind(holder, key, releasers.has(holder))
  }
}

fn Member.drop_all_reasons(edit self, holder: Id) { _ = @behind.swap_remove(holder) }

fn Member.drop_one_reason(edit self, holder: Id, key: Str) {
  proved require @needs.has(key)
  proved require every k: Text {
    if @has_reason(holder, k) { @has_lasting_reason(holder, k) }
  }

  claim never panics
  claim identical(@needs, old @needs)
    and @step_index == old @step_index
    and @granted == old @granted
  claim every id: Id, k: Text {
    is_dropped = id == holder and k == key
    @has_reason(id, k) == ((old self).has_reason(id, k) and not is_dropped)
      and @has_lasting_reason(id, k) == ((old self).has_lasting_reason(id, k) and not is_dropped)
  }

  claim every id: Id {
    @behind_until(id) <= (old self).behind_until(id)
      and (id == holder or @behind_until(id) == (old self).behind_until(id))
  }

  last_step = @need(key).last_step
  edit reasons = @behind.get(holder) else return
  spec before = reasons
  prove (old self).has_reason(holder, reasons.first.key)
  prove every k: Text {
    if before.get(last_step) is some(reason) and reason.key == k { k == key }
  }

  if not reasons.remove(last_step) { return @drop_all_reasons(holder) }
  prove identical(before.get(reasons.first.last_step), some(reasons.first))
  prove identical(before.get(reasons.last.last_step), some(reasons.last))
}

// Returns a key that `holder` has and that `id` still needs.
fn Locks.key_held_by(self, holder: Id, id: Id, steps: [Step]) -> Text {
  proved require @knows(id, steps) and @is_behind(id, holder)
  claim never panics
  claim @has_reason(id, holder, result) and @still_needs(id, result)

  member = @member(id)
  reason = member.behind.get(holder)?.at(member.step_index) else panic("it's behind this holder")
  prove is_last_step(steps, reason.key, reason.last_step)
  (key, _) = need_of(steps[reason.last_step].action) else panic("a reason is a step on a key")
  key
}

// The holders who keep out a request in this mode.
fn Lock.holders_against(self, mode: Mode) -> List<Id> {
  claim every id: Id { result.has(id) == (@holders.has(id) and clash(@mode, mode)) }

  if clash(@mode, mode) { @holders.keys() } else { [] }
}

// The members whom a holder in this mode would keep out when they come.
fn Lock.expected_against(self, mode: Mode) -> List<Id> {
  claim every id: Id {
    result.has(id) == (@expected.get(id) is some(wanted) and clash(mode, wanted))
  }

  @expected.filter_map((id, wanted) => if clash(mode, wanted) { id } else { none })
}

fn Lock.expect_later(edit self, id: Id, mode: Mode) { @expected[id] = mode }

fn Lock.join(edit self, id: Id, mode: Mode) {
  require @holders.is_empty() or not clash(@mode, mode)

  @mode = mode
  _ = @holders.add(id)
  _ = @expected.swap_remove(id)
}

// Returns true if it was a holder.
fn Lock.leave(edit self, id: Id) -> Bool {
  _ = @expected.swap_remove(id)
  @holders.swap_remove(id)
}

fn clash(a: Mode, b: Mode) -> Bool { a is :writing or b is :writing }

// A key that's read and later written is locked for writing from the start. Otherwise two
// transactions could both read it, and then each wait for the other to let go.
fn needs_of(steps: [Step]) -> Map<Text, Need> {
  claim every key: Text { result.get(key)?.mode == mode_for(steps, key) }
  claim every key: Text { is_last_step(steps, key, last_step_in(result, key)) }
  claim have_distinct_steps(result)

  var needs = Map<Text, Need>()
  for at, step in steps {
    invariant every key: Text { needs.get(key)?.mode == mode_for(steps[..at], key) }
    invariant every key: Text { is_last_step(steps[..at], key, last_step_in(needs, key)) }

    (key, mode) = need_of(step.action) else continue
    edit need = needs.get_or_insert(key, Need { mode, last_step: at })
    if mode is :writing { need.mode = mode }
    need.last_step = at
  }

  needs
}

fn need_of(action: Action) -> (Str, Mode)? {
  match action {
    :read(key) | :expectation(key, _) | :branch(key, _, _) => (key, :reading)
    :set(key, _) | :add(key, _) | :delete(key) => (key, :writing)
    :work | :release(_) => none
  }
}
