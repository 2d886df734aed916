// Who last changed a key in this run. Earlier runs came before every arrival, so it isn't saved.
import ./job { Id }
import ./script { Step, Ticks }
import ./store { Changes }

pub data Commit { id: Id, at: Ticks }

// It only has the keys that are watched, so that other writes take no more time or memory.
pub type History { latest: Map<Text, Commit?> = Map() }

pub fn History.new() -> History { History {} }

// Watches each key that these steps test with `is unchanged`.
pub fn History.watch(edit self, steps: [Step]) {
  for step in steps {
    if step.action is :expectation(key, :unchanged) | :branch(key, :unchanged, _) {
      _ = @latest.get_or_insert(key, none)
    }
  }
}

// A change counts even if it left the same value.
pub fn History.note(edit self, commit: Commit, changes: Changes) {
  for key, _ in changes {
    if @latest.has(key) { @latest[key] = some(commit) }
  }
}

// Within a tick, a commit comes before the arrivals.
pub fn History.change_since(self, arrival: Ticks, key: Str) -> Commit? {
  commit = try (try @latest.get(key))
  if commit.at > arrival { commit } else { none }
}
