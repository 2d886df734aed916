// Commands share a database by locking its folder, for one run or for any number of readers.
//
// By itself, that would let readers that overlap keep a run out. So a run raises a flag while it
// waits, and new readers hold back until it's down. The flag is a shared lock on one byte of a
// file. So nobody can keep a run from raising it, no file changes, and it drops if the run is
// killed.
import io
import tasks
import ./folder { Folder, log_files }

// It's far past the end of the file, so that it's clear of the log's own locks.
const flag_byte = 1 << 61

// Waits until the run has the database to itself.
pub fn lock_to_write(folder: Folder) -> io.Lock {
  // A run that's behind another raises no flag yet, or a queue of runs would keep readers out.
  wait_until_no_run_has(folder)

  flag = flag_file(folder)
  if flag is some(file) and Disk.lock(file.handle, flag_byte, 1, :shared) is :failed(reason) {
    fail file.error(reason)
  }

  folder.lock_whole()
}

// Waits until no run has the database, or is waiting for its readers.
pub fn lock_to_read(folder: Folder) -> io.Lock {
  if flag_file(folder) is some(file) {
    while is_raised(file) {
      if tasks.sleep(10ms) is not :woke { fail file.error(:canceled) }
    }
  }

  folder.lock_whole(shared: true)
}

// Only a run keeps a shared lock out, so getting one is the wait. It's dropped on returning.
fn wait_until_no_run_has(folder: Folder) { _lock = folder.lock_whole(shared: true) }

// There's no such file until the first run has made the log.
fn flag_file(folder: Folder) -> io.File? { folder.file(log_files[0]) }

fn is_raised(flag: io.File) -> Bool {
  match Disk.is_locked(flag.handle, flag_byte, 1) {
    :locked => true
    :unlocked => false
    :failed(reason) => fail flag.error(reason)
  }
}
