// The database: every record in memory, over a write-ahead log in a folder.
part store_opening

import bytes { Bytes }
import io
import server/wal
import ./damage
import ./folder { Folder, log_name }
import ./sharing

const records_per_checkpoint_entry = 1000

pub type Records = Map<Text, Text>

// The new value of each key that a transaction changed, or none where it deleted the key.
pub type Changes = Map<Text, Text?>

// How far the database has got. After a crash, this tells which commits of a script were saved.
pub data Position { commit_count: Size, last_name: Text }

pub type Contents { pub readonly records: Records = Map(), pub readonly position: Position? = none }

pub fn Contents.commit_count(self) -> Size { @position?.commit_count else 0 }

// One commit, or one piece of a checkpoint. The log keeps an entry whole or not at all.
data Entry { position: Position, changes: Changes }
Entry is Bytes { is_saved = true }

// A database that's open for writing. Other commands wait until it's dropped.
pub unique type Store {
  pub readonly contents: Contents,
  has_committed: Bool = false,
  log: wal.BlockingLog,
  folder: Folder,
  lock: io.Lock,
}

// Returns once the changes are on disk.
pub fn Store.commit(edit self, name: Str, take changes: Changes) {
  claim if succeeds { wal.BlockingLog.append returned _ }
  claim if fails { identical(@contents, old @contents) }

  // The log is given these changes, in a form that reads back.
  claim before wal.BlockingLog.append(_, record) {
    bytes.try_decode<Entry>(record) is some(entry) and entry.changes == old changes
  }

  // The records take all of the changes, and nothing else.
  claim if succeeds {
    every key: Text {
      @contents.records.get(key)
        == if (old changes).get(key) is some(change) {
          change
        } else {
          (old @contents).records.get(key)
        }
    }
  }

  commit_count = @contents.commit_count() + 1
  entry = Entry { position: Position { commit_count, last_name: name }, changes }
  @log.append(bytes.encode(entry))
  @has_committed = true
  @contents.apply(entry)
  @log.checkpoint_if_due(put => @contents.dump(put))
}

// Returns false if the bytes aren't an entry.
fn Contents.replay(edit self, saved: [u8]) -> Bool {
  entry = bytes.try_decode<Entry>(saved) else return false
  @apply(entry)
  true
}

fn Contents.apply(edit self, entry: Entry) {
  @position = entry.position
  for key, change in entry.changes {
    if change is some(value) { @records[key] = value } else { _ = @records.swap_remove(key) }
  }
}

// Gives `put` the entries that rebuild these contents. There's at least one if anything was ever
// committed, so that the position outlasts the last record.
fn Contents.dump(self, put: fn([u8])) {
  position = @position else return
  var entry = Entry { position, changes: Map() }
  for key, value in @records {
    if entry.changes.size == records_per_checkpoint_entry {
      put(bytes.encode(entry))
      entry.changes.clear()
    }

    entry.changes[key] = value
  }

  put(bytes.encode(entry))
}
