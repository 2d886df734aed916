// Commands take turns by locking the database's folder: one run, or any number of readers.
//
// By itself, that would let readers that overlap keep a run out. So a run raises a flag while it
// waits, and new readers hold back until it's down. The flag is a shared lock on one byte of a
// file. So nobody can keep a run from raising it, no file changes, and it drops if the run is
// killed.
import io
import tasks
import ./folder { Folder }

// It's far past the end of the file, so that it's clear of the log's own locks.
const flag_byte = 1 << 61

// The flag is on the file with this name, if there is one.
pub fn wait_to_write(folder: Folder, flag_file: Str) -> io.Lock {
  // A run that's behind another raises no flag yet, or a queue of runs would keep readers out.
  behind_runs = folder.lock_whole(shared: true)
  _ = take behind_runs

  flag = folder.file(flag_file)
  if flag is some(file) and Disk.lock(file.handle, flag_byte, 1, :shared) is :failed(reason) {
    fail file.error(reason)
  }

  folder.lock_whole()
}

pub fn wait_to_read(folder: Folder, flag_file: Str) -> io.Lock {
  if folder.file(flag_file) is some(file) {
    while is_raised(file) {
      if tasks.sleep(10ms) is not :woke { fail file.error(:canceled) }
    }
  }

  folder.lock_whole(shared: true)
}

fn is_raised(flag: io.File) -> Bool {
  match Disk.is_locked(flag.handle, flag_byte, 1) {
    :locked => true
    :unlocked => false
    :failed(reason) => fail flag.error(reason)
  }
}
