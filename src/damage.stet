// Reads a database's files, and refuses those that have lost something.
//
// A log that has lost its end looks like one that a crash cut short. So the number of commits is
// noted in a file beside it after each run, and a log that has fewer is refused.
import error
import server/wal
import ./folder { Folder, count_file, log_files, log_name }

// Damage that the log can't see for itself.
pub type Damage = lost_commits(left: Int, noted: Int) | lost_file(name: Text) | unreadable_count

Damage is Shown {
  fn text(self) -> LogLine {
    match self {
      :lost_commits(left, noted) =>
        "the database is damaged: its log has only {left} of {noted} commits"
      :lost_file(name) => "the database is damaged: {name} is missing"
      :unreadable_count => "the database is damaged: {count_file} doesn't hold a number"
    }
  }
}

// Returns false if there's no log.
pub fn read_log(folder: Folder, replay: fn([u8]) -> Bool) -> Bool {
  check_log_has_both_files(folder)
  with Disk = folder {
    wal.read(folder.path, log_name, replay) catch error.Error { cause: :missing, .. } {
      return false
    }
  }

  true
}

// `wal.read` takes half a log for none. Both files are created before either is written, so a crash
// can only leave one alone if it's empty.
fn check_log_has_both_files(folder: Folder) {
  sizes = log_files.map(name => folder.file(name)?.size())
  missing = sizes.find_where(size => size is none) else return
  if sizes.any(size => (size else 0) > 0) { fail Damage.lost_file(log_files[missing]) }
}

pub fn note_count(folder: Folder, commit_count: Size) {
  folder.save(count_file, "{commit_count}\n")
}

pub fn check_nothing_is_lost(folder: Folder, commit_count: Size) {
  note = folder.file(count_file) else return
  noted = note.read_all().trim().to_int() else fail Damage.unreadable_count
  if commit_count < noted { fail Damage.lost_commits(commit_count, noted) }
}
