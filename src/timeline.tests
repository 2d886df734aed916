import ./engine { run_to_end }

// Leaves out the arrivals.
fn lines_of(take transactions: List<Text>) -> List<Text> {
  (events, jobs) = run_to_end(transactions)
  var timeline = Timeline(jobs), text = ""
  for event in events {
    if event.what is not :arrived { text.add(timeline.describe(event, jobs)) }
  }

  text.lines().map(line => copy line.trim())
}

test "a chain that grows tells only its new wait" {
  expect lines_of(["c 0 99: set y 1 4", "b 1 80: set x 1 1, set y 1 1", "a 3 20: read x 1"])[..7]
    == [
      "0  c runs",
      "1  b runs",
      "2  b waits for y: c has 3 ticks left and b has 77 to spare",
      "2  c runs with the urgency of b",
      "3  a waits for x: b has 1 tick left and a has 16 to spare",
      "3  c runs with the urgency of a",
      "5  c commits",
    ]
}

test "a wait says so if spare time isn't what decided it" {
  expect lines_of(["b 0 50: set x 1 1, set y 1 16", "c 1 40: set y 1 36", "a 2 39: read x 1"])
    .has("2  b waits for y: c has 35 ticks left and is at least as urgent")
  expect lines_of(["b 0 99: set x 1 2, set y 1 2", "a 1 20: set y 2 1, set x 2 1"]).has(
    "1  a waits for x: b has 3 ticks left and a has 17 to spare (met early, to avoid a deadlock)"
  )
}

test "a sum that's too large is explained" {
  expect lines_of(["a 0 9: add n {Int.max_value()} 1, add n 1 1"])
    .has("2  a fails: the sum for n doesn't fit in 64 bits")
}
