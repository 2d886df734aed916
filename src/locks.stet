// The lock table. A transaction locks each key at its first step on it, and keeps its locks until
// it ends or is aborted. There are no queues: a waiter asks again whenever it's its turn.
import ./job { Id }
import ./script { Action, Step }

pub type Mode = reading | writing

// What keeps a transaction from going on: `holder` has the lock on `key`.
pub data Obstacle { holder: Id, key: Text }

// A key's lock. `mode` means nothing while there are no holders.
type Lock { mode: Mode = :reading, holders: Set<Id> = Set() }
  claim @mode is :reading or @holders.size <= 1

// A transaction that has asked for a lock. `needs` has every lock that it will ever ask for.
type Member { needs: Map<Text, Mode> }

pub type Locks { by_key: Map<Text, Lock> = Map(), members: Map<Id, Member> = Map() }

pub fn Locks.new() -> Locks { Locks {} }

// Gives a transaction the lock for one of its steps, or else says what's in the way. Of several
// holders, that's the most urgent.
pub fn Locks.acquire(edit self, id: Id, steps: [Step], step_index: Size) -> Obstacle? {
  (key, _) = try need_of(steps[step_index].action)
  if not @members.has(id) { @enlist(id, steps) }
  if @lock(key).holders.has(id) { return none }

  mode = @member(id).needs.get(key) else panic("a member's needs cover all of its steps")
  if @lock(key).holders_against(mode).min() is some(holder) { return Obstacle { holder, key } }
  @grant(id, key, mode)
  none
}

pub fn Locks.release_all(edit self, id: Id) {
  member = @members.swap_remove(id) else return
  for key, _ in member.needs { @lock(key).leave(id) }
}

fn Locks.enlist(edit self, id: Id, steps: [Step]) {
  needs = needs_of(steps)
  for key, _ in needs { _ = @by_key.get_or_insert(key, Lock {}) }
  @members[id] = Member { needs }
}

fn Locks.grant(edit self, id: Id, key: Str, mode: Mode) { @lock(key).join(id, mode) }

fn Locks.lock(self, key: Str) -> edit Lock {
  @by_key.get(key) else panic("every key that a member needs has a lock")
}

fn Locks.member(self, id: Id) -> edit Member {
  @members.get(id) else panic("only members are named in the table")
}

// The holders who keep out a request in this mode.
fn Lock.holders_against(self, mode: Mode) -> List<Id> {
  if clash(@mode, mode) { @holders.keys() } else { [] }
}

fn Lock.join(edit self, id: Id, mode: Mode) {
  require @holders.is_empty() or not clash(@mode, mode)

  @mode = mode
  _ = @holders.add(id)
}

fn Lock.leave(edit self, id: Id) { _ = @holders.swap_remove(id) }

fn clash(a: Mode, b: Mode) -> Bool { a is :writing or b is :writing }

// A key that's read and later written is locked for writing from the start. Otherwise two
// transactions could both read it, and then each wait for the other to let go.
fn needs_of(steps: [Step]) -> Map<Text, Mode> {
  var needs = Map<Text, Mode>()
  for step in steps {
    (key, mode) = need_of(step.action) else continue
    if mode is :writing or not needs.has(key) { needs[key] = mode }
  }

  needs
}

fn need_of(action: Action) -> (Str, Mode)? {
  match action {
    :read(key) => (key, :reading)
    :set(key, _) | :add(key, _) | :delete(key) => (key, :writing)
    :work => none
  }
}
