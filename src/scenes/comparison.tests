// Generated scripts, on which the command has to print and save just what the slow model does.
import server/scenarios { run_command }
import ../main { with_tool }
import ../model
import ../shorthand { Sample }
import ../transcript

// Saves the sample's records and runs its script. Returns what the run printed.
pub fn expect_model_agrees(folder: Str, sample: Sample) -> Text {
  steps = sample.records.map((key, value) => "set {key} {value} 1") + ["work 1"]
  setup = shorthand.to_script(["setup 0 99: {steps.join(", ")}"])
  expect run_command("run {folder} -", input: setup).exit_code == 0

  outcome = model.run(sample.plans(), sample.records)
  result = run_command("run {folder} -", input: sample.source)
  expect result.exit_code == 0 and result.stderr == ""

  lines = result.stdout.lines()
  expected = transcript.expected_output(outcome.facts, lines)
  expect lines.size == expected.size
  for index, choices in expected { expect choices.has(lines[index]) }

  records = outcome.data.map((key, value) => "{key} = {value}\n").sorted()
  commit_count = 1 + outcome.facts.count(fact => fact.deed is :commits(_))
  expect run_command("show {folder}").stdout == records.join("")
  expect run_command("status {folder}").stdout.contains("commits: {commit_count}\n")
  result.stdout
}

test "the timeline, the report and the saved records match the model" (seed: u64) with scenarios {
  sample = each(shorthand.samples(seed))
  with_tool(() => _ = expect_model_agrees("db", sample))
}

test "the runs that are compared with the model print every kind of line" with scenarios {
  set_time_limit(120s)
  with_tool(() => {
    var output = ""
    for seed in 0..200 {
      output.add(expect_model_agrees("db{seed}", shorthand.crowded(u64(seed))))
    }

    for seed in 0..50 {
      for n, sample in shorthand.samples(u64(seed))[1..] {
        output.add(expect_model_agrees("db{seed}-{n}", sample))
      }
    }

    for words in [
      "met early",
      "is at least as urgent",
      "doesn't hold a 64-bit",
      "doesn't fit in 64 bits",
      "too many to ever fit",
      "behind more urgent work",
      ", held by ",
      "of work undone",
      " ran with the urgency of ",
      "more ran, as the timeline shows",
      "fails: it found that ",
      "skipped 1 tick, since ",
      " was changed by ",
      " by skipping, and lost ",
      " releases ",
      " locked, since it has tested or changed it",
    ] {
      expect output.contains(words)
    }
  })
}
