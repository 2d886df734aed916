import random
import ./script { Transaction }

pub fn parse(transactions: [Text]) -> List<Transaction> { script.parse(to_script(transactions)) }

// Spells out transactions that are written as "NAME ARRIVAL DEADLINE: STEP, STEP", where a step is
// "ACTION COST" or "endif".
pub fn to_script(transactions: [Text]) -> Text {
  var source = ""
  for transaction in transactions {
    (header, some(steps)) = transaction.cut(':') else panic("expected a colon")
    [name, arrival, deadline] = header.words().list() else panic("expected three words")
    source.add("transaction {name} arrives {arrival} deadline {deadline}\n")
    for step in steps.split(',') {
      if step.trim() == "endif" {
        source.add("endif\n")
        continue
      }

      (action, some(cost)) = step.cut_last(' ') else panic("expected a cost")
      source.add("{action} cost {cost}\n")
    }
  }

  source
}

// A script, and the records that it starts from.
pub data Sample { source: Text, records: Map<Text, Text> }

pub fn Sample.plans(self) -> List<Transaction> { script.parse(@source) }

// A few transactions on a few keys. Later arrivals tend to be more urgent, so that they pile up on
// each other's locks.
pub fn crowded(seed: u64, has_tests: Bool = false) -> Sample {
  var rng = random.new(seed), transactions = List<Text>()
  key_count = 2 + rng.below(4)
  horizon = 15 + rng.below(60)

  // Long chains of waits are rare by chance. So in some scripts, each transaction starts on a key
  // of its own, and goes on to the key of the one before it.
  is_chained = rng.below(4) == 0
  for n in 0..2 + rng.below(6) {
    arrival = 2 * n + rng.below(3)
    deadline = max(arrival, horizon - 4 * n + rng.below(8))
    var steps = List.filled_by(1 + rng.below(4), at => {
      key = "k{if is_chained and at < 2 { n + 1 - at } else { rng.below(key_count) }}"
      action = match rng.below(8) {
        0..=2 => "read {key}"
        3..=4 => "add {key} {if rng.below(4) == 0 { -1 - n } else { 1 + n }}"
        5 => "set {key} {draw_value(edit rng)}"
        6 => "delete {key}"
        else => "work"
      }

      "{action} {1 + rng.below(4)}"
    })

    if has_tests { insert_tests(edit rng, edit steps, key_count) }
    transactions.push("t{n} {arrival} {deadline}: {steps.join(", ")}")
  }

  rng.shuffle(edit transactions)
  var records = Map<Text, Text>()
  for n in 0..key_count {
    if rng.below(2) == 0 { records["k{n}"] = draw_value(edit rng) }
  }

  Sample { source: to_script(transactions), records }
}

// Long transactions that take the same keys in different orders, mostly in blocks that are often
// skipped. So many locks are met early, and skips change which.
pub fn crossed(seed: u64) -> Sample {
  var rng = random.new(seed), transactions = List<Text>()
  key_count = 4 + rng.below(5)
  horizon = 30 + rng.below(80)
  deadline_gap = 1 + rng.below(4)
  for n in 0..2 + rng.below(4) {
    pieces = List.filled_by(2 + rng.below(4), _ => {
      steps = List
        .filled_by(1 + rng.below(2), _ => {
          key = "k{rng.below(key_count)}"
          "{if rng.below(4) == 0 { "read {key}" } else { "add {key} 1" }} 1"
        })
        .join(", ")

      test = "k{rng.below(key_count)} {["is present", ">= 2", "is unchanged"][rng.below(3)]}"
      if rng.below(3) == 0 { steps } else { "if {test} {1 + rng.below(3)}, {steps}, endif" }
    })

    transactions.push(
      "t{n} {3 * n + rng.below(3)} {horizon - deadline_gap * n}: {pieces.join(", ")}"
    )
  }

  // A skip gains so much time that it takes a long interruption to miss a deadline after one.
  if rng.below(3) == 0 {
    (arrival, deadline) = (4 + rng.below(8), horizon - 4 * deadline_gap - 1)
    transactions.push("hog {arrival} {deadline}: work {deadline - arrival}")
  }

  Sample { source: to_script(transactions), records: Map() }
}

// Transactions that read several keys, change a few, and release most of them, in any order. Some
// releases are in blocks, and some are of keys that they've tested or never used.
pub fn briefed(seed: u64) -> Sample {
  var rng = random.new(seed), transactions = List<Text>()
  key_count = 3 + rng.below(4)
  horizon = 30 + rng.below(80)
  deadline_gap = 1 + rng.below(12)
  for n in 0..2 + rng.below(4) {
    // Many also add to a log, which a briefing does last and the others first. So they often meet
    // a briefing's locks early.
    is_briefing = n == 0 or rng.below(3) == 0
    var steps = List.filled_by(2 + rng.below(4), _ => {
      key = "k{rng.below(key_count)}"
      if is_briefing == (rng.below(6) != 0) { "read {key} 1" } else { "add {key} 1 1" }
    })

    if rng.below(3) == 0 { insert_tests(edit rng, edit steps, key_count) }
    if rng.below(2) == 0 { steps.push("work {1 + rng.below(9)}") }
    for k in 0..key_count {
      if rng.below(3) != 0 { insert_release(edit rng, edit steps, "k{k}") }
    }

    if rng.below(4) != 0 {
      steps.insert(if is_briefing { steps.size } else { 0 }, "add log 1 1")
    }

    arrival = 3 * n + rng.below(3)
    deadline = max(arrival, horizon - deadline_gap * n)
    transactions.push("t{n} {arrival} {deadline}: {steps.join(", ")}")
  }

  Sample { source: to_script(transactions), records: Map() }
}

// One of each kind.
pub fn samples(seed: u64) -> List<Sample> {
  [crowded(seed), crowded(seed, has_tests: true), crossed(seed), briefed(seed)]
}

// It goes after the last step on the key, and more often soon after.
fn insert_release(edit rng: random.Rng, edit steps: List<Text>, key: Str) {
  first = (steps.find_last_where(step => step.words().get(1) == key) else -1) + 1
  at = first + rng.below(1 + rng.below(1 + steps.size - first))
  steps.insert(at, "release {key} {1 + rng.below(2)}")
}

fn insert_tests(edit rng: random.Rng, edit steps: List<Text>, key_count: Int) {
  for _ in 0..rng.below(4) {
    test = "k{rng.below(key_count)} {draw_test(edit rng)} {1 + rng.below(2)}"
    first = rng.below(steps.size)
    last = first + rng.below(steps.size - first)

    // An `if` just before an `endif`, or an `endif` just after an `if`, would make an empty block.
    if rng.below(4) == 0 or steps[first] == "endif" or steps[last].starts_with("if ") {
      steps.insert(rng.below(steps.size + 1), "expect {test}")
    } else {
      steps.insert(last + 1, "endif")
      steps.insert(first, "if {test}")
    }
  }
}

// The small numbers are ones that an `add` can leave in a missing key.
fn draw_test(edit rng: random.Rng) -> Text {
  match rng.below(9) {
    0 => "= {if rng.below(2) == 0 { "not a number" } else { "{rng.below(4)}" }}"
    1 => "!= {if rng.below(2) == 0 { "not a number" } else { "{rng.below(4)}" }}"
    2..=3 => ">= {rng.below(5) - 2}"
    4 => "is missing"
    5 => "is present"
    else => "is unchanged"
  }
}

// Most are plain numbers. An `add` always fails on text, and may near the ends of the range.
fn draw_value(edit rng: random.Rng) -> Text {
  match rng.below(12) {
    0 => "not a number"
    1 => "{Int.max_value() - rng.below(6)}"
    2 => "{Int.min_value() + rng.below(6)}"
    else => "{100 * rng.below(1000)}"
  }
}
