// The database: every record in memory, over a write-ahead log in a folder.
import bytes { Bytes }
import error
import io
import server/wal

const log_name = "database"
const records_per_checkpoint_entry = 1000

pub type Records = Map<Text, Text>

// The new value of each key that a transaction changed, or none where it deleted the key.
pub type Changes = Map<Text, Text?>

// How far the database has got. After a crash, this tells which commits of a script were saved.
pub data Position { commit_count: Size, last_name: Text }

pub type Contents { pub readonly records: Records = Map(), pub readonly position: Position? = none }

// One commit, or one piece of a checkpoint. The log keeps an entry whole or not at all.
data Entry { position: Position, changes: Changes }
Entry is Bytes { is_saved = true }

// A database that's open for writing. Other commands wait until it's dropped.
pub unique type Store { pub readonly contents: Contents, log: wal.BlockingLog, lock: io.Lock }

// Creates the database if it's missing, and says so on standard error.
pub fn open(folder: Path) -> Store {
  io.make_folders(folder)
  lock = io.lock("{folder}/")
  var contents = Contents {}
  log = wal.open_blocking(folder, log_name, saved => contents.replay(saved))
  Store { contents, log, lock }
}

// Reads a database without changing its files. Returns none if there isn't one.
pub fn load(folder: Path) -> Contents? {
  _lock = io.lock("{folder}/", shared: true) catch io.Error { reason: :missing, .. } { return none }
  var contents = Contents {}
  wal.read(
    folder,
    log_name,
    saved => contents.replay(saved),
  ) catch error.Error { cause: :missing, .. } {
    return none
  }

  contents
}

// Returns once the changes are on disk.
pub fn Store.commit(edit self, name: Str, take changes: Changes) {
  claim if succeeds { wal.BlockingLog.append returned _ }
  claim if fails { identical(@contents, old @contents) }

  commit_count = (@contents.position?.commit_count else 0) + 1
  entry = Entry { position: Position { commit_count, last_name: name }, changes }
  @log.append(bytes.encode(entry))
  @contents.apply(entry)
  @log.checkpoint_if_due(put => @contents.dump(put))
}

// Returns false if the bytes aren't an entry.
fn Contents.replay(edit self, saved: [u8]) -> Bool {
  entry = bytes.try_decode<Entry>(saved) else return false
  @apply(entry)
  true
}

fn Contents.apply(edit self, entry: Entry) {
  @position = entry.position
  for key, change in entry.changes {
    if change is some(value) { @records[key] = value } else { _ = @records.swap_remove(key) }
  }
}

// Gives `put` the entries that rebuild these contents. There's at least one if anything was ever
// committed, so that the position outlasts the last record.
fn Contents.dump(self, put: fn([u8])) {
  position = @position else return
  var entry = Entry { position, changes: Map() }
  for key, value in @records {
    if entry.changes.size == records_per_checkpoint_entry {
      put(bytes.encode(entry))
      entry.changes.clear()
    }

    entry.changes[key] = value
  }

  put(bytes.encode(entry))
}
