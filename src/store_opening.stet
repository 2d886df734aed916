// How a command begins and ends its use of a database, whose folder may be replaced at any moment.
part of store

// What another program did to the database while a run had it.
pub type Replaced = folder | log

Replaced is Shown {
  fn text(self) -> LogLine {
    match self {
      :folder => "the database's folder was moved or replaced as the run began"
      :log => "the log in its folder doesn't end with this run's last commit"
    }
  }
}

// Creates the database if it's missing, and says so on standard error.
pub fn open(path: Path) -> Store {
  folder = Folder.open_or_create(path)
  lock = sharing.lock_to_write(folder)

  // Opening a log tidies it, which mustn't happen to one that's going to be refused.
  damage.check_nothing_is_lost(folder, last_logged_position(folder)?.commit_count else 0)
  var contents = Contents {}

  // allow(bypassed-provider): Listing a folder changes nothing.
  log = with Disk = folder {
    wal.open_blocking(path, log_name, saved => contents.replay(saved))
  }

  // From here on, the log itself refuses commits if its path leads elsewhere.
  if not folder.is_in_place() { fail Replaced.folder }
  Store { contents, log, folder, lock }
}

// Reads a database without changing its files. Returns none if there isn't one.
pub fn load(path: Path) -> Contents? {
  (folder, _lock) = try wait_to_read(path)
  var contents = Contents {}
  has_log = damage.read_log(folder, saved => contents.replay(saved))
  damage.check_nothing_is_lost(folder, contents.commit_count())
  if has_log { contents } else { none }
}

// Locks the folder that the path leads to when the wait ends. Returns none if there's nothing to
// read.
fn wait_to_read(path: Path) -> (Folder, io.Lock)? {
  loop {
    folder = Folder.open_to_read(path) catch io.Error { reason: :missing, .. } { return none }

    // Readers mustn't lock such a folder, since the first run has no file to raise its flag on.
    if folder.has_no_database_files() { return none }

    lock = sharing.lock_to_read(folder)
    if folder.is_in_place() { return (folder, lock) }
  }
}

// From now on, the database is refused if it has lost any of its commits so far. This does
// nothing before a commit, since what was replayed after a crash may not be synced until then.
pub fn Store.note_commit_count(self) {
  if not @has_committed { return }

  // Another database's files may have been moved or copied into the folder.
  if last_logged_position(@folder) != @contents.position { fail Replaced.log }
  damage.note_count(@folder, @contents.commit_count())
}

// Only the last entry is decoded, so this is much quicker than `load`.
fn last_logged_position(folder: Folder) -> Position? {
  var last = List<u8>()
  _ = damage.read_log(folder, saved => {
    last = copy saved
    true
  })

  bytes.try_decode<Entry>(last)?.position
}
