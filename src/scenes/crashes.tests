// Kills, power cuts and failing disks, after which each printed commit has to be there, and whole.
import server/scenarios { check_all_or_nothing, power_loss, run_command, set_disk_fault }
import ../main { transfers, with_tool }

test "a run says truly what it saved before the disk stopped syncing" with scenarios {
  with_tool(() => {
    var messages = ""
    for good_syncs in 0..12 {
      folder = "db{good_syncs}"
      expect run_command("run {folder} -", input: transfers(1)).exit_code == 0
      set_disk_fault(:error_after(good_syncs), optional: true)
      result = run_command("run {folder} -", input: transfers(2))
      set_disk_fault(:ok)
      power_loss()

      // Failing to note the count doesn't fail the run.
      printed = result.stdout.count(" commits\n")
      expect result.exit_code == if printed == 2 { 0 } else { 1 }
      sold = run_command("show {folder} sold").stdout
      is_in_doubt = result.stderr.contains("t{printed + 1} may not have been saved")
      expect sold == "sold = {1 + printed}\n" or (is_in_doubt and sold == "sold = {2 + printed}\n")
      messages.add(result.stderr)
    }

    expect messages.contains("the run stopped, and t2 may not have been saved")
    expect messages.contains("the printed commits are saved, but their count wasn't noted")
  })
}

test "whatever fails, the reported commits are saved, and at most one more" with scenarios {
  set_time_limit(120s)
  with_tool(() => {
    earlier = each(0, 1)
    if earlier > 0 {
      expect run_command("run db -", input: transfers(earlier)).exit_code == 0
    }

    result = simulate(() => run_command("run db -", input: transfers(3)))
    reported = earlier + result.stdout.count(" commits\n")
    expect result.exit_code != 0 or reported == earlier + 3

    // The next run has to build on whatever was left, and last through a power cut.
    expect run_command("run db -", input: transfers(1)).exit_code == 0
    power_loss()
    sold = run_command("show db sold").stdout.trim().trim_prefix("sold = ").to_int() else 0
    expect reported + 1 <= sold <= reported + 2
    expect not result.stderr.contains("wasn't saved") or sold == reported + 1
    expect run_command("show db").stdout == "free = {-sold}\nsold = {sold}\n"
    expect run_command("status db").stdout.contains("commits: {sold}\n")
  })
}

test "whatever fails, a transaction is saved whole or not at all" with scenarios {
  with_tool(() => {
    expect run_command("run db gates").exit_code == 0
    swap = "transaction swap arrives 0 deadline 9\nset gate/UA9 A1 cost 1\ndelete gate/UA17 cost 1"
    check_all_or_nothing("run db -", input: swap, reads: ["show db"])
  })
}
