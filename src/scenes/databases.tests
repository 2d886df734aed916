// Helpers that set up a database's files and look at them. There are no tests here.
import io
import server/scenarios { main_host, read_file_bytes, run_command, write_file }
import ../main { one, transfers }

// The names and contents of the files in a folder.
pub fn files_in(folder: Path) -> Map<Text, List<u8>> {
  main_host().run_function(() => {
    Map.of(io.list_names(folder), name => (copy name, io.read("{folder}/{name}")))
  })
}

// Runs a script, and returns the database's log.
pub fn log_after(folder: Path, source: Str) -> List<u8> {
  expect run_command("run {folder} -", input: source).exit_code == 0
  read_file_bytes("{folder}/database.0") else panic("the first log is database.0")
}

// Returns a place inside the commit of the transaction with this name.
pub fn find_commit(log: [u8], name: Str) -> Int {
  log.find_bytes(name) else panic("a commit holds its name")
}

// What a folder has in it before a command. A run tidies a torn log, and refuses a cut one.
pub table Past | commit_count: Int {
  nothing      | 0
  one_commit   | 1
  many_commits | 9
  torn_log     | 8
  cut_log      | 8
}

pub fn prepare(folder: Path, past: Past) {
  main_host().run_function(() => io.make_folders(folder))
  if past is :nothing { return }

  log = log_after(folder, if past is :one_commit { one } else { transfers(9) })
  if past is :torn_log | :cut_log {
    write_file("{folder}/database.0", log[..find_commit(log, "t9")])
  }

  if past is :torn_log { write_file("{folder}/commit-count", "8\n") }
}
