// Several commands on one database at the same time.
import server/scenarios { check_concurrent, run_command, start_command, wait, write_file }
import ../main { transfers, with_tool }
import ./databases { Past, files_in, interrupt, prepare }

test "two commands at once act as if one ran after the other" with scenarios {
  with_tool(() => {
    expect run_command("run db gates").exit_code == 0
    first = each("run db gates", "show db")
    check_concurrent(first, each("run db gates", "show db"), reads: ["show db", "status db"])
  })
}

test "two runs can both be the first" with scenarios {
  with_tool(() => check_concurrent("run db gates", "run db gates", reads: ["show db", "status db"]))
}

test "wherever a reader has got to, others read beside it, but none overtakes a waiting run"
    with scenarios {
  set_time_limit(120s)
  (first, later) = (each("show ours", "status ours"), each("show ours", "status ours"))
  run_count = each(1, 2)
  with_tool(() => {
    prepare("ours", each(Past.nothing, Past.one_commit, Past.torn_log))
    write_file("script", transfers(1))
    (files, answer) = (files_in("ours"), run_command(later))
    (result, (runs, latecomer)) = interrupt(first, "", () => {
      expect run_command(later) == answer and files_in("ours") == files
      started = List.filled_by(run_count, _ => start_command("run ours script"))
      wait(100ms)
      (started, start_command(later))
    })

    expect result.exit_code == 0 or result == answer
    expect runs.all(run => run.wait_for_exit(1s) == 0)
    expect latecomer.wait_for_exit(1s) == 0 and latecomer.stdout() != answer.stdout
  })
}
