// The database: every record in memory, over a write-ahead log in a folder.
//
// A log that has lost its end looks like one that a crash cut short. So the number of commits is
// noted in a file beside it after each run, and a log that has fewer is refused.
import bytes { Bytes }
import error
import io
import server/wal
import ./folder { Folder, count_file, log_files, log_name }
import ./sharing

const records_per_checkpoint_entry = 1000

pub type Records = Map<Text, Text>

// The new value of each key that a transaction changed, or none where it deleted the key.
pub type Changes = Map<Text, Text?>

// How far the database has got. After a crash, this tells which commits of a script were saved.
pub data Position { commit_count: Size, last_name: Text }

pub type Contents { pub readonly records: Records = Map(), pub readonly position: Position? = none }

pub fn Contents.commit_count(self) -> Size { @position?.commit_count else 0 }

// One commit, or one piece of a checkpoint. The log keeps an entry whole or not at all.
data Entry { position: Position, changes: Changes }
Entry is Bytes { is_saved = true }

// Damage that the log can't see for itself.
pub type Damage = lost_commits(left: Int, noted: Int) | lost_file(name: Text) | unreadable_count

Damage is Shown {
  fn text(self) -> LogLine {
    match self {
      :lost_commits(left, noted) =>
        "the database is damaged: its log has only {left} of {noted} commits"
      :lost_file(name) => "the database is damaged: {name} is missing"
      :unreadable_count => "the database is damaged: {count_file} doesn't hold a number"
    }
  }
}

// What another program did to the database while a run had it.
pub type Replaced = folder | log

Replaced is Shown {
  fn text(self) -> LogLine {
    match self {
      :folder => "the database's folder was moved or replaced as the run began"
      :log => "the log in its folder doesn't end with this run's last commit"
    }
  }
}

// A database that's open for writing. Other commands wait until it's dropped.
pub unique type Store {
  pub readonly contents: Contents,
  has_committed: Bool = false,
  log: wal.BlockingLog,
  folder: Folder,
  lock: io.Lock,
}

// Creates the database if it's missing, and says so on standard error.
pub fn open(path: Path) -> Store {
  folder = Folder.open_or_create(path)
  lock = sharing.lock_to_write(folder)

  // Opening a log tidies it, which mustn't happen to one that's going to be refused.
  check_nothing_is_lost(folder, last_logged_position(folder)?.commit_count else 0)
  var contents = Contents {}

  // allow(bypassed-provider): Listing a folder changes nothing.
  log = with Disk = folder {
    wal.open_blocking(path, log_name, saved => contents.replay(saved))
  }

  // From here on, the log itself refuses commits if its path leads elsewhere.
  if not folder.is_in_place() { fail Replaced.folder }
  Store { contents, log, folder, lock }
}

// Reads a database without changing its files. Returns none if there isn't one.
pub fn load(path: Path) -> Contents? {
  folder = Folder.open_to_read(path) catch io.Error { reason: :missing, .. } { return none }

  // With nothing to read, it takes no lock, since the first run has no file to raise its flag on.
  if folder.has_no_database_files() { return none }

  _lock = sharing.lock_to_read(folder)
  if not folder.is_in_place() { return load(path) }  // It was replaced during the wait.

  var contents = Contents {}
  has_log = read_log(folder, saved => contents.replay(saved))
  check_nothing_is_lost(folder, contents.commit_count())
  if has_log { contents } else { none }
}

// Returns false if there's no log.
fn read_log(folder: Folder, replay: fn([u8]) -> Bool) -> Bool {
  check_log_has_both_files(folder)
  with Disk = folder {
    wal.read(folder.path, log_name, replay) catch error.Error { cause: :missing, .. } {
      return false
    }
  }

  true
}

// `wal.read` takes half a log for none. Both files are created before either is written, so a crash
// can only leave one alone if it's empty.
fn check_log_has_both_files(folder: Folder) {
  sizes = log_files.map(name => folder.file(name)?.size())
  missing = sizes.find_where(size => size is none) else return
  if sizes.any(size => (size else 0) > 0) { fail Damage.lost_file(log_files[missing]) }
}

// Only the last entry is decoded, so this is much quicker than `load`.
fn last_logged_position(folder: Folder) -> Position? {
  var last = List<u8>()
  _ = read_log(folder, saved => {
    last = copy saved
    true
  })

  bytes.try_decode<Entry>(last)?.position
}

fn check_nothing_is_lost(folder: Folder, commit_count: Size) {
  note = folder.file(count_file) else return
  noted = note.read_all().trim().to_int() else fail Damage.unreadable_count
  if commit_count < noted { fail Damage.lost_commits(commit_count, noted) }
}

// From now on, the database is refused if it has lost any of its commits so far. This does
// nothing before a commit, since what was replayed after a crash may not be synced until then.
pub fn Store.note_commit_count(self) {
  if not @has_committed { return }

  // Another database's files may have been moved or copied into the folder.
  if last_logged_position(@folder) != @contents.position { fail Replaced.log }
  @folder.save(count_file, "{@contents.commit_count()}\n")
}

// Returns once the changes are on disk.
pub fn Store.commit(edit self, name: Str, take changes: Changes) {
  claim if succeeds { wal.BlockingLog.append returned _ }
  claim if fails { identical(@contents, old @contents) }

  // The log is given these changes, in a form that reads back.
  claim before wal.BlockingLog.append(_, record) {
    bytes.try_decode<Entry>(record) is some(entry) and entry.changes == old changes
  }

  // The records take all of the changes, and nothing else.
  claim if succeeds {
    every key: Text {
      @contents.records.get(key)
        == if (old changes).get(key) is some(change) {
          change
        } else {
          (old @contents).records.get(key)
        }
    }
  }

  commit_count = @contents.commit_count() + 1
  entry = Entry { position: Position { commit_count, last_name: name }, changes }
  @log.append(bytes.encode(entry))
  @has_committed = true
  @contents.apply(entry)
  @log.checkpoint_if_due(put => @contents.dump(put))
}

// Returns false if the bytes aren't an entry.
fn Contents.replay(edit self, saved: [u8]) -> Bool {
  entry = bytes.try_decode<Entry>(saved) else return false
  @apply(entry)
  true
}

fn Contents.apply(edit self, entry: Entry) {
  @position = entry.position
  for key, change in entry.changes {
    if change is some(value) { @records[key] = value } else { _ = @records.swap_remove(key) }
  }
}

// Gives `put` the entries that rebuild these contents. There's at least one if anything was ever
// committed, so that the position outlasts the last record.
fn Contents.dump(self, put: fn([u8])) {
  position = @position else return
  var entry = Entry { position, changes: Map() }
  for key, value in @records {
    if entry.changes.size == records_per_checkpoint_entry {
      put(bytes.encode(entry))
      entry.changes.clear()
    }

    entry.changes[key] = value
  }

  put(bytes.encode(entry))
}
