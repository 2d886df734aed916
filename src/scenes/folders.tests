// A database's folder: how its path is spelled, and what happens if it's moved or replaced.
import file_details
import io
import server/scenarios {
  CommandResult, main_host, read_file_bytes, remove_file, run_command, start_command, wait,
  write_file,
}
import ../main { one, transfers, with_tool }
import ./databases { Past, files_in, interrupt, prepare }

fn prepare_both(ours: Past, theirs: Past) {
  prepare("ours", ours)
  prepare("theirs", theirs)
  main_host().run_function(() => file_details.make_symlink("ours", "today"))
}

// Ways to make a command's path lead to the folder `theirs`, when it led to `ours`.
table Switch | path: Path | ours_after: Path | theirs_after: Path {
  link       | "today"    | "ours"           | "theirs"
  folder     | "ours"     | "moved"          | "ours"
}

fn Switch.make(self) {
  main_host().run_function(() => match self {
    :link => {
      file_details.make_symlink("theirs", "next")
      io.rename("next", "today")
    }
    :folder => {
      io.rename("ours", "moved")
      io.rename("theirs", "ours")
    }
  })
}

// Moves something, and returns whether a command had locked `ours` by then.
fn was_locked_before(move: fn()) -> Bool {
  is_locked = main_host().run_function(() => {
    _ = io.lock("ours/", 0s) catch io.Error { reason: :busy, .. } { return true }
    false
  })

  move()
  is_locked
}

// It has this many commits, and has noted that.
fn has_commits(folder: Path, count: Int) -> Bool {
  run_command("status {folder}").stdout.contains("commits: {count}\n")
    and read_file_bytes("{folder}/commit-count") == "{count}\n".bytes
}

test "a folder of other files isn't a database" with scenarios {
  with_tool(() => {
    expect run_command("status .")
      == CommandResult { exit_code: 1, stderr: "deadlines: there's no database in .\n" }
  })
}

test "a path that ends in /. names its folder" with scenarios {
  with_tool(() => {
    output = "0  one arrives with 1 tick of work, due at 5\n0  one runs\n1  one commits\n\n1 committed, 0 missed, 0 failed\n"
    result = run_command("run db/. -", input: one)
    expect result.exit_code == 0 and result.stdout == output
    expect run_command("status db/.")
      == CommandResult { stdout: "records: 1\ncommits: 1\nlast commit: one\n" }
    expect run_command("show db/.") == CommandResult { stdout: "gate = B22\n" }
  })
}

test "each command does the same however its folder is spelled" with scenarios {
  joints: List<Text> = ["/", "//", "/./", "/././"]
  ending = each("", "/", "//", "/.", "/./", "//.", "/./.", "/.//.")
  (start, name) = (each("", "./", ".//"), each("db", ".db", "db."))
  spelling = "{start}top{each(joints)}{name}{ending}"
  with_tool(() => {
    for command in ["status @", "run @ gates", "run @ gates", "show @", "status @"] {
      (plain, result) =
        (run_command(command.replace("@", "plain")), run_command(command.replace("@", spelling)))
      expect (result.exit_code, result.stdout) == (plain.exit_code, plain.stdout)

      // A message may spell it another way.
      expect result.stderr.cut_text(" in ").0 == plain.stderr.cut_text(" in ").0
    }

    expect files_in("top/{name}") == files_in("plain")
  })
}

test "whenever its folder is replaced, a run changes only the database that it opened"
    with scenarios {
  set_time_limit(120s)
  (ours, theirs) = each<(Past, Past)>(
    (:nothing, :many_commits),
    (:one_commit, :cut_log),
    (:one_commit, :torn_log),
    (:torn_log, :one_commit),
    (:torn_log, :nothing),
  )

  switch = each(Switch.all)
  with_tool(() => {
    prepare_both(ours, theirs)
    (our_files, their_files) = (files_in("ours"), files_in("theirs"))
    (result, had_lock) =
      interrupt("run {switch.path} -", transfers(2), () => was_locked_before(() => switch.make()))
    printed = result.stdout.count(" commits\n")
    expect result.exit_code == if printed == 2 { 0 } else { 1 }

    if files_in(switch.theirs_after) == their_files {
      expect printed == 0 or has_commits(switch.ours_after, ours.commit_count + printed)
    } else {
      // The switch came first, so theirs is the one that it opened.
      expect not had_lock and theirs is not :cut_log
      expect files_in(switch.ours_after) == our_files
      expect has_commits(switch.theirs_after, theirs.commit_count + 2)
    }
  })
}

test "whenever its folder is moved away, a run leaves nothing in the way of a backup"
    with scenarios {
  with_tool(() => {
    prepare("ours", :one_commit)
    (_, had_lock) = interrupt("run ours -", transfers(2), () => {
      was_locked_before(() => main_host().run_function(() => io.rename("ours", "moved")))
    })

    if had_lock { expect not main_host().run_function(() => io.exists("ours")) }
  })
}

test "a run that's stopped by a backup's files doesn't put its count beside them" with scenarios {
  with_tool(() => {
    prepare_both(:one_commit, :many_commits)
    is_moved = each(true, false)
    (result, _) = interrupt("run ours -", transfers(3), () => {
      for name, contents in files_in("theirs") {
        if is_moved { remove_file("ours/{name}") }
        write_file("ours/{name}", contents)
      }
    })

    if result.exit_code != 0 and result.stdout.contains(" commits\n") {
      expect read_file_bytes("ours/commit-count") == "9\n".bytes
      expect result.stderr.contains("their count wasn't noted")
    }
  })
}

test "whenever its folder is replaced, a reader sees one database or the other" with scenarios {
  switch = each(Switch.all)
  with_tool(() => {
    prepare_both(:one_commit, :many_commits)
    answers = [run_command("show ours"), run_command("show theirs")]
    expect answers.has(interrupt("show {switch.path}", "", () => switch.make()).0)
  })
}

test "if a folder is replaced while they wait for it, a run stops and a reader follows"
    with scenarios {
  switch = each(Switch.all)
  with_tool(() => {
    prepare_both(:one_commit, :many_commits)
    their_files = files_in("theirs")
    write_file("one", one)
    lock = main_host().run_function(() => io.lock("ours/"))
    (run, show) = (start_command("run {switch.path} one"), start_command("show {switch.path} sold"))
    wait(1s)
    switch.make()
    _ = take lock

    expect run.wait_for_exit(1m) == 1 and run.stdout() == ""
    expect show.wait_for_exit(1m) == 0 and show.stdout() == "sold = 9\n"
    expect files_in(switch.theirs_after) == their_files and has_commits(switch.ours_after, 1)
  })
}
