// The `deadlines` command.
import cli
import io
import system
import ./engine { Engine, ending_count }
import ./folder { folder_path }
import ./job { Id }
import ./report { Report }
import ./script { Transaction }
import ./store { Store }
import ./timeline { Timeline }

// Runs transactions that have deadlines, against a database in a folder.
type Command =
  | run(database: cli.File, script: cli.FileOrDash)  // run a script, or - for standard input
  | show(database: cli.File, keys: List<Text>)       // print these records, or all of them
  | status(database: cli.File)                       // print how many commits are saved

Command is cli.Cli

table Trouble | exit_code: u8 {
  database    | 1
  script      | 2
  lost_output | 3
}

data Failure { trouble: Trouble, message: Text }

// The whole script is read first, so one with a mistake changes nothing.
fn read_script(file: cli.FileOrDash) -> List<Transaction> {
  source = io.reader_or_stdin(file.path()).read_all() catch e {
    fail Failure { trouble: :script, message: "{e}" }
  }

  script.parse(source) catch e {
    fail Failure { trouble: :script, message: "line {e.line_number}: {e.problem.message}" }
  }
}

fn run(folder: Path, take plans: List<Transaction>) {
  // However a run ends, it tries to note the count after its last commit.
  claim after Store.commit returned _ { Store.note_commit_count called }

  var database = store.open(folder) catch e { fail database_failure("{e}") }
  closing_lines = schedule(edit database, plans) catch failure {
    note_commit_count(database)
    fail failure
  }

  note_commit_count(database)
  print(closing_lines)
}

// Saves and prints each commit. Returns the rest of the timeline, and the report.
fn schedule(edit database: Store, take plans: List<Transaction>) -> Text {
  var engine = Engine(plans), timeline = Timeline(engine.roster.jobs), report = Report()
  var unprinted = ""
  while not engine.is_done() {
    // This proves that the loop ends, and that the report has counted just the jobs that have
    // ended.
    decreases (engine.stages_left(), engine.time_left(), engine.holders(), engine.lacking())
    invariant every id: Id {
      report.ended.count_of(id) == Int(id < engine.roster.jobs.size and engine.stage(id) is :ended)
    }

    spec ended_before = report.ended
    events = engine.advance(database.contents.records)
    for at, event in events {
      invariant every id: Id {
        report.ended.count_of(id) == ended_before.count_of(id) + ending_count(events[..at], id)
      }

      report.note(event)
      unprinted.add(timeline.describe(event, engine.roster.jobs))
      :committed(draft) = event.what else continue

      // A commit is printed once it's saved and before the next is, so a crash hides at most one.
      save(edit database, engine.roster.jobs[event.id].plan.name, draft.changes)
      print(replace(edit unprinted, ""))
    }
  }

  "{unprinted}\n{report.describe(engine.roster.jobs)}"
}

fn note_commit_count(database: Store) {
  database.note_commit_count() catch e {
    io.print_error("deadlines: the printed commits are saved, but their count wasn't noted: {e}")
  }
}

fn save(edit database: Store, name: Str, changes: store.Changes) {
  database.commit(name, copy changes) catch e {
    verb = if e.had_no_effect() { "wasn't" } else { "may not have been" }
    fail database_failure("the run stopped, and {name} {verb} saved: {e}")
  }
}

fn show(folder: Path, keys: [Text]) {
  contents = load(folder)
  var lines = ""
  for key in if keys.is_empty() { contents.records.keys().sorted() } else { keys } {
    lines.add("{timeline.record(key, contents.records.get(key))}\n")
  }

  print(lines)
}

fn status(folder: Path) {
  contents = load(folder)
  print("records: {contents.records.size}\ncommits: {contents.commit_count()}\n")
  if contents.position is some(position) { print("last commit: {position.last_name}\n") }
}

fn load(folder: Path) -> store.Contents {
  contents = store.load(folder) catch e { fail database_failure("{e}") }
  contents else fail database_failure("there's no database in {folder}")
}

fn database_failure(take message: Text) -> Failure { Failure { trouble: :database, message } }

fn print(text: Str) {
  io.write_stdout(text) catch e {
    fail Failure { trouble: :lost_output, message: "stopped, since output was lost: {e}" }
  }
}

fn perform(command: Command) {
  match command {
    :run(database, file) => run(folder_path(database), read_script(file))
    :show(database, keys) => show(folder_path(database), keys)
    :status(database) => status(folder_path(database))
  }
}

fn main() -> u8 {
  command = cli.read<Command>("deadlines") catch e { return cli.report(e) }
  perform(command) catch failure {
    return io.report(
      failure.trouble.exit_code,
      "deadlines: {system.unquoted_line(failure.message)}",
    )
  }

  0
}
