// Damaged databases, which every command has to refuse and leave as they are.
import server/scenarios {
  CommandResult, main_host, read_file_bytes, remove_file, run_command, start_command, write_file,
}
import ../main { transfers, with_tool }
import ./databases { files_in, find_commit, log_after, prepare }

type Harm = spared | removed | emptied | halved

const database_files: List<Text> = ["db/database.0", "db/database.1", "db/commit-count"]

fn database_contents() -> List<List<u8>?> { database_files.map(path => read_file_bytes(path)) }

fn expect_refused(log: [u8]?, reason: Str) {
  result = run_command(each("show db", "status db", "run db gates"))
  expect result.exit_code == 1 and result.stdout == ""
  expect result.stderr.ends_with("deadlines: the database is damaged: {reason}\n")
  expect read_file_bytes("db/database.0") == log
}

test "a damaged database is neither read nor built on" with scenarios {
  with_tool(() => {
    expect run_command("run db gates").exit_code == 0
    main_host().edit_disk(
      (edit disk) => for _, edit contents in disk.files {
        if contents.find_bytes("B 22") is some(at) { contents[at] = 'C' }
      }
    )

    result = run_command(each("show db", "status db", "run db gates"))
    expect result.exit_code == 1 and result.stdout == "" and result.stderr.contains("damaged")
  })
}

test "a log that has lost its end is refused, and left as it is" with scenarios {
  with_tool(() => {
    log = log_after("db", transfers(20))
    kept = each(1, 10, 19)
    end = find_commit(log, "t{kept + 1}")
    write_file("db/database.0", log[..end])
    expect_refused(log[..end], "its log has only {kept} of 20 commits")

    // The way to carry on with what's left.
    remove_file("db/commit-count")
    expect run_command("show db sold") == CommandResult { stdout: "sold = {kept}\n" }
  })
}

test "a log that's cut short is refused after a run that stopped for lost output" with scenarios {
  with_tool(() => {
    log = log_after("db", transfers(20))
    process = start_command("run db gates")
    process.close_output()
    expect process.wait_for_exit(1m) == 3
    write_file("db/database.0", log)
    expect_refused(log, "its log has only 20 of 21 commits")
  })
}

test "a finished run's last commit isn't dropped when it looks torn" with scenarios {
  with_tool(() => {
    var log = log_after("db", transfers(20))
    start = find_commit(log, "t20")
    for edit byte in log[start..] { byte = 0 }
    write_file("db/database.0", log)
    expect_refused(log, "its log has only 19 of 20 commits")
  })
}

test "a log that has gone isn't replaced by an empty one" with scenarios {
  with_tool(() => {
    _ = log_after("db", transfers(20))
    remove_file("db/database.0")
    if each(true, false) {
      expect_refused(none, "database.0 is missing")
    } else {
      remove_file("db/database.1")
      expect_refused(none, "its log has only 0 of 20 commits")
    }
  })
}

test "a folder that has only a count is refused, and gets no log" with scenarios {
  with_tool(() => {
    prepare("db", :nothing)
    write_file("db/commit-count", "3\n")
    expect_refused(none, "its log has only 0 of 3 commits")
    expect files_in("db") == Map.of_pairs([("commit-count", copy "3\n".bytes)])
  })
}

test "a log that has lost one of its two files is refused for that" with scenarios {
  with_tool(() => {
    log = log_after("db", transfers(20))
    remove_file("db/database.1")
    if each(false, true) { remove_file("db/commit-count") }
    expect_refused(log, "database.1 is missing")

    // That one held no commits.
    write_file("db/database.1", "")
    expect run_command("show db sold") == CommandResult { stdout: "sold = 20\n" }
  })
}

test "a log from before the latest run is refused, and so is a damaged count" with scenarios {
  with_tool(() => {
    log = log_after("db", transfers(20))
    expect run_command("run db -", input: transfers(1)).exit_code == 0
    write_file("db/database.0", log)
    if each(true, false) {
      expect_refused(log, "its log has only 20 of 21 commits")
    } else {
      write_file("db/commit-count", "")
      expect_refused(log, "commit-count doesn't hold a number")
    }
  })
}

test "whichever files are lost or cut, what's left is read or refused" with scenarios {
  with_tool(() => {
    _ = log_after("db", transfers(20))
    for path in database_files {
      contents = read_file_bytes(path) else panic("a finished run leaves all three")
      match each(Harm.all) {
        :spared => {}
        :removed => remove_file(path)
        :emptied => write_file(path, "")
        :halved => write_file(path, contents[..contents.size / 2])
      }
    }

    left = database_contents()
    shown = run_command("show db sold")
    ran = run_command("run db -")
    if shown.exit_code == 0 {
      expect ran.exit_code == 0 and run_command("show db sold").stdout == shown.stdout
      expect shown.stdout == "sold = 20\n" or left[2] != "20\n".bytes
    } else if shown.stderr.contains("there's no database") {
      expect left.all(contents => (contents?.size else 0) == 0)
    } else {
      expect shown.stderr.contains("damaged") and ran.stderr == shown.stderr
      expect ran.exit_code == 1 and database_contents() == left
    }
  })
}
