// What a script says about keys. Only claims use this, so it checks the lock table's own reading.
import ./script { Action, Step }

// The step needs the lock on the key, which a `release` doesn't.
pub spec fn touches(action: Action, key: Text) -> Bool {
  match action {
    :read(named) | :set(named, _) | :add(named, _) | :delete(named) => named == key
    :expectation(named, _) | :branch(named, _, _) => named == key
    :work | :release(_) => false
  }
}

pub spec fn writes(action: Action, key: Text) -> Bool {
  action is :set(named, _) | :add(named, _) | :delete(named) and named == key
}

pub spec fn tests(action: Action, key: Text) -> Bool {
  action is :expectation(named, _) | :branch(named, _, _) and named == key
}

pub spec fn releases(action: Action, key: Text) -> Bool {
  action is :release(named) and named == key
}

pub spec fn releases_any(steps: [Step]) -> Bool {
  any step in steps { step.action is :release(_) }
}

// No step on a key comes after a `release` of it.
pub spec fn releases_come_last(steps: [Step]) -> Bool {
  opaque
  every at in 0..steps.size, later in at + 1..steps.size {
    if steps[at].action is :release(key) {
      not touches(steps[later].action, key) and not releases(steps[later].action, key)
    }
  }
}

pub spec fn tests_unchanged(action: Action, key: Text) -> Bool {
  action is :expectation(named, :unchanged) | :branch(named, :unchanged, _) and named == key
}

pub spec fn uses_key(steps: [Step], key: Text) -> Bool {
  any step in steps { touches(step.action, key) }
}

pub spec fn writes_key(steps: [Step], key: Text) -> Bool {
  any step in steps { writes(step.action, key) }
}

// Both use the key, and at least one of them writes it.
pub spec fn contend(a: [Step], b: [Step], key: Text) -> Bool {
  uses_key(a, key) and uses_key(b, key) and (writes_key(a, key) or writes_key(b, key))
}
