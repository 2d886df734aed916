// Helpers that set up a database's files, look at them, and interrupt a command that's using them.
import io
import sim
import server/scenarios { CommandResult, main_host, read_file_bytes, run_command, wait, write_file }
import ../main { one, transfers }

// The names and contents of the files in a folder.
pub fn files_in(folder: Path) -> Map<Text, List<u8>> {
  main_host().run_function(() => {
    Map.of(io.list_names(folder), name => (copy name, io.read("{folder}/{name}")))
  })
}

// Runs a script, and returns the database's log.
pub fn log_after(folder: Path, source: Str) -> List<u8> {
  expect run_command("run {folder} -", input: source).exit_code == 0
  read_file_bytes("{folder}/database.0") else panic("the first log is database.0")
}

// Returns a place inside the commit of the transaction with this name.
pub fn find_commit(log: [u8], name: Str) -> Int {
  log.find_bytes(name) else panic("a commit holds its name")
}

// What a folder has in it before a command. A run tidies a torn log, and refuses a cut one.
pub table Past | commit_count: Int {
  nothing      | 0
  one_commit   | 1
  many_commits | 9
  torn_log     | 8
  cut_log      | 8
}

pub fn prepare(folder: Path, past: Past) {
  main_host().run_function(() => io.make_folders(folder))
  if past is :nothing { return }

  log = log_after(folder, if past is :one_commit { one } else { transfers(9) })
  if past is :torn_log | :cut_log {
    write_file("{folder}/database.0", log[..find_commit(log, "t9")])
  }

  if past is :torn_log { write_file("{folder}/commit-count", "8\n") }
}

// Runs a command, and calls `meanwhile` just before each of its file operations in turn, or after
// the last. Returns what they both did.
pub fn interrupt<T>(
  command: Str,
  input: Str,
  meanwhile: concurrent fn() -> T,
) -> (CommandResult, T) {
  last = if command.starts_with("run") { 240 } else { 50 }
  operation = each(1..=last)
  (result, answer) = sim.pause_at_file_operation(
    operation,
    1m,
    () => run_command(command, input: input),
    _ => {
      early_answer = meanwhile()
      wait(100ms)  // The log only looks for a move every few milliseconds.
      early_answer
    },
  )

  if operation == last { expect answer is none }  // So no operation was left out.
  (result, answer else meanwhile())
}
