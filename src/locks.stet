// The lock table. A transaction locks each key at its first step on it, and keeps its locks until
// it ends or is aborted. There are no queues: a waiter asks again whenever it's its turn.
//
// Every step is known in advance, so deadlocks are avoided and never have to be broken. A
// transaction is *behind* each holder of a lock that it will need, since it can't finish before
// they do. A lock isn't granted if that would put transactions behind each other in a circle.
import ./job { Id }
import ./script { Action, Step }

pub type Mode = reading | writing

// What keeps a transaction from going on: `holder` has the lock on `key`. If `is_early`, that lock
// is for a later step, and taking the one for this step first would lead to a deadlock.
pub data Obstacle { holder: Id, key: Text, is_early: Bool = false }

// `clear` means that the step needs no lock that the transaction doesn't have already.
pub type Answer = clear | granted | blocked(Obstacle)

// A key's lock. `mode` means nothing while there are no holders. `expected` has the members that
// need it and don't have it yet.
type Lock { mode: Mode = :reading, holders: Set<Id> = Set(), expected: Map<Id, Mode> = Map() }
  claim @mode is :reading or @holders.size <= 1

// A transaction that has asked for a lock. `needs` has every lock that it will ever ask for.
// `behind` has each member that it's behind, with a key that shows why.
type Member { needs: Map<Text, Mode>, behind: Map<Id, Text> }

pub type Locks { by_key: Map<Text, Lock> = Map(), members: Map<Id, Member> = Map() }

pub fn Locks.new() -> Locks { Locks {} }

// Gives a transaction the lock for one of its steps, or else says what's in the way. Of several
// holders, that's the most urgent.
pub fn Locks.acquire(edit self, id: Id, steps: [Step], step_index: Size) -> Answer {
  (key, _) = need_of(steps[step_index].action) else return :clear
  if not @members.has(id) { @enlist(id, steps) }
  if @lock(key).holders.has(id) { return :clear }

  mode = @member(id).needs.get(key) else panic("a member's needs cover all of its steps")
  if @lock(key).holders_against(mode).min() is some(holder) {
    return :blocked(Obstacle { holder, key })
  }

  if @deadlock_obstacle(id, key, mode) is some(obstacle) { return :blocked(obstacle) }
  @grant(id, key, mode)
  :granted
}

pub fn Locks.release_all(edit self, id: Id) {
  member = @members.swap_remove(id) else return
  for key, mode in member.needs {
    if not @lock(key).leave(id) { continue }
    for other in @lock(key).expected_against(mode) { _ = @member(other).behind.swap_remove(id) }
  }
}

fn Locks.enlist(edit self, id: Id, steps: [Step]) {
  needs = needs_of(steps)
  var behind = Map<Id, Text>()
  for key, mode in needs {
    edit lock = @by_key.get_or_insert(key, Lock {})
    lock.expect_later(id, mode)
    for holder in lock.holders_against(mode) { _ = behind.get_or_insert(holder, key) }
  }

  @members[id] = Member { needs, behind }
}

fn Locks.grant(edit self, id: Id, key: Str, mode: Mode) {
  @lock(key).join(id, mode)
  for other in @lock(key).expected_against(mode) {
    _ = @member(other).behind.get_or_insert(id, key)
  }
}

// Granting `key` puts its rivals behind `id`. That closes a circle if `id` is already behind one of
// them, directly or not. Returns the most urgent holder through whom it is.
fn Locks.deadlock_obstacle(self, id: Id, key: Str, mode: Mode) -> Obstacle? {
  var seen = Set<Id>()
  for first in @member(id).behind.entry_list().sorted_by(entry => entry.key) {
    var pending: List<Id> = [first.key]
    while pending.pop() is some(other) {
      if not seen.add(other) { continue }
      if @lock(key).expected.get(other) is some(rival_mode) and clash(mode, rival_mode) {
        return Obstacle { holder: first.key, key: first.value, is_early: true }
      }

      for next, _ in @member(other).behind { pending.push(next) }
    }
  }

  none
}

fn Locks.lock(self, key: Str) -> edit Lock {
  @by_key.get(key) else panic("every key that a member needs has a lock")
}

fn Locks.member(self, id: Id) -> edit Member {
  @members.get(id) else panic("only members are named in the table")
}

// The holders who keep out a request in this mode.
fn Lock.holders_against(self, mode: Mode) -> List<Id> {
  if clash(@mode, mode) { @holders.keys() } else { [] }
}

// The members whom a holder in this mode would keep out when they come.
fn Lock.expected_against(self, mode: Mode) -> List<Id> {
  @expected.filter_map((id, wanted) => if clash(mode, wanted) { id } else { none })
}

fn Lock.expect_later(edit self, id: Id, mode: Mode) { @expected[id] = mode }

fn Lock.join(edit self, id: Id, mode: Mode) {
  require @holders.is_empty() or not clash(@mode, mode)

  @mode = mode
  _ = @holders.add(id)
  _ = @expected.swap_remove(id)
}

// Returns true if it was a holder.
fn Lock.leave(edit self, id: Id) -> Bool {
  _ = @expected.swap_remove(id)
  @holders.swap_remove(id)
}

fn clash(a: Mode, b: Mode) -> Bool { a is :writing or b is :writing }

// A key that's read and later written is locked for writing from the start. Otherwise two
// transactions could both read it, and then each wait for the other to let go.
fn needs_of(steps: [Step]) -> Map<Text, Mode> {
  var needs = Map<Text, Mode>()
  for step in steps {
    (key, mode) = need_of(step.action) else continue
    if mode is :writing or not needs.has(key) { needs[key] = mode }
  }

  needs
}

fn need_of(action: Action) -> (Str, Mode)? {
  match action {
    :read(key) => (key, :reading)
    :set(key, _) | :add(key, _) | :delete(key) => (key, :writing)
    :work => none
  }
}
