// Who last changed a key in this run. Earlier runs came before every arrival, so it isn't saved.
import ./access { tests_unchanged }
import ./job { Id }
import ./script { Step, Ticks }
import ./store { Changes }

pub data Commit { id: Id, at: Ticks }

// It only has the keys that are watched, so that other writes take no more time or memory.
pub type History { latest: Map<Text, Commit?> = Map() }

pub spec fn History.watches(self, key: Text) -> Bool { @latest.has(key) }

pub spec fn History.last_change(self, key: Text) -> Commit? { try @latest.get(key) }

pub spec fn History.is_unchanged_since(self, time: Int, key: Text) -> Bool {
  if @last_change(key) is some(commit) { commit.at <= time } else { true }
}

pub fn History.new() -> History { History {} }

// Watches each key that these steps test with `is unchanged`.
pub fn History.watch(edit self, steps: [Step]) {
  claim every key: Text {
    @watches(key)
      == ((old self).watches(key) or any step in steps { tests_unchanged(step.action, key) })
  }

  claim every key: Text { @last_change(key) == (old self).last_change(key) }

  for step in steps {
    if step.action is :expectation(key, :unchanged) | :branch(key, :unchanged, _) {
      _ = @latest.get_or_insert(key, none)
    }
  }
}

// A change counts even if it left the same value.
pub fn History.note(edit self, commit: Commit, changes: Changes) {
  claim never panics
  claim every key: Text {
    @watches(key) == (old self).watches(key)
      and @last_change(key)
        == if changes.has(key) and @watches(key) {
          some(commit)
        } else {
          (old self).last_change(key)
        }
  }

  for key, _ in changes {
    if @latest.has(key) { @latest[key] = some(commit) }
  }
}

// Within a tick, a commit comes before the arrivals.
pub fn History.change_since(self, arrival: Ticks, key: Str) -> Commit? {
  commit = try (try @latest.get(key))
  if commit.at > arrival { commit } else { none }
}
