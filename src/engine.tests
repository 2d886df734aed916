import random
import tasks
import ./model
import ./shorthand { Sample }
import ./timeline

// Runs transactions in shorthand with no records. Returns the events, and the jobs as they ended.
pub fn run_to_end(transactions: [Text]) -> (List<Event>, List<Job>) {
  var engine = Engine(shorthand.parse(transactions)), events = List<Event>()
  while not engine.is_done() { events.append(engine.advance(Map())) }
  (events, engine.roster.jobs)
}

// Returns what happened, apart from arrivals. "b/a 3" is 3 ticks of b with a's urgency.
fn story(take transactions: List<Text>) -> Text {
  (events, jobs) = run_to_end(transactions)
  names = jobs.map(job => copy job.plan.name)
  var told = List<Text>()
  for event in events {
    name = names[event.id]
    match event.what {
      :arrived => {}
      :ran(turn) if turn.waits.is_empty() => told.push("{name} {turn.ticks}")
      :ran(turn) => told.push("{name}/{names[turn.lender]} {turn.ticks}")
      :ended_release(:released(key)) => told.push("{name} releases {key}@{event.at}")
      :ended_release(:kept(key)) => told.push("{name} keeps {key}@{event.at}")
      :aborted(conflict) => told.push("{names[conflict.waiter]} aborts {name}@{event.at}")
      :committed(_) => told.push("{name} commits@{event.at}")
      :missed => told.push("{name} misses@{event.at}")
      :failed(_) => told.push("{name} fails@{event.at}")
    }
  }

  told.join(", ")
}

test "an earlier deadline takes the processor in the middle of a step, and an equal one doesn't" {
  expect story(["bulk 0 50: work 10", "gate 4 20: work 2", "late 99 200: work 1"])
    == "bulk 4, gate 2, gate commits@6, bulk 6, bulk commits@12, late 1, late commits@100"
  expect story(["b 1 9: work 1", "a 0 9: work 2"]) == "a 1, a 1, a commits@2, b 1, b commits@3"
}

test "a commit may come at the deadline, and a job is dropped as soon as it can't" {
  expect story(["a 0 5: work 5"]) == "a 5, a commits@5"
  expect story(["a 0 5: work 6"]) == "a misses@0"
  expect story(["a 0 8: work 8", "b 0 9: work 7"]) == "a 3, b misses@3, a 5, a commits@8"
}

test "a holder whose work just fits the spare time runs ahead of work in between" {
  expect story(["bulk 0 99: set g 1 6", "gate 1 8: set g 2 2", "crew 1 50: work 9"])
    == "bulk 1, bulk/gate 5, bulk commits@6, gate 2, gate commits@8, crew 9, crew commits@17"
}

test "a holder with one tick too many is aborted, and begins again" {
  expect story(["bulk 0 99: set g 1 7", "gate 1 8: set g 2 2"])
    == "bulk 1, gate aborts bulk@1, gate 2, gate commits@3, bulk 7, bulk commits@10"
}

test "a wait is reviewed after more urgent work has used up the spare time" {
  expect story(["bulk 0 99: set g 1 6", "gate 1 8: set g 2 2", "fire 2 3: work 1"])
    == "bulk 1, bulk/gate 1, fire 1, fire commits@3, gate aborts bulk@3, gate 2, gate commits@5, "
      + "bulk 6, bulk commits@11"
}

test "urgency passes down a chain of waiters" {
  expect story(["c 0 99: set y 1 4", "b 1 80: set x 1 1, set y 1 1", "a 3 20: read x 1"])
    == "c 1, b 1, c/b 1, c/a 2, c commits@5, b/a 1, b commits@6, a 1, a commits@7"
}

test "a holder that's stuck in a chain is aborted while the waiter can still finish" {
  expect story(["c 0 99: set y 1 40", "b 1 80: set x 1 1, set y 1 2", "a 3 10: read x 1"])
    == "c 1, b 1, c/b 1, c/a 5, a aborts b@8, a 1, a commits@9, b 1, c/b 33, c commits@43, b 2, "
      + "b commits@45"
}

test "a holder isn't aborted for a waiter with a later deadline, even on borrowed urgency" {
  expect story(["b 0 50: set x 1 1, set y 1 16", "c 1 40: set y 1 36", "a 2 39: read x 1"])
    == "b 1, c 1, c/a 21, a aborts b@23, a 1, a commits@24, c 10, b misses@34, c 4, c commits@38"
}

test "a holder in a chain that takes a lock which an earlier waiter wants meets it at once" {
  expect story(["b 0 99: read x 1, set y 1 1", "c 1 80: set y 1 2, read x 30", "a 2 20: set x 1 1"])
    == "b 1, c 1, c/a 1, a aborts c@3, b/a 1, b commits@4, a 1, a commits@5, c 2, c 30, c commits@37"
}

test "locks taken in opposite orders lose no work" {
  expect story(["b 0 99: set x 1 2, set y 1 2", "a 1 20: set y 2 1, set x 2 1"])
    == "b 1, b/a 1, b/a 2, b commits@4, a 1, a 1, a commits@6"
}

test "a job that fails or is dropped lets go of its locks" {
  expect story(["a 0 9: set x no 1, add x 1 1, work 1", "b 0 20: read x 1"])
    == "a 1, a 1, a fails@2, b 1, b commits@3"
  expect story(["a 0 9: set x 1 9", "b 1 8: work 2, read x 1"])
    == "a 1, b 1, a misses@2, b 1, b 1, b commits@4"
}

test "a test locks its key as a read does, and is decided as its step ends" {
  expect story(["a 0 99: expect x is missing 2, work 2", "b 1 20: set x 1 1"])
    == "a 1, a/b 1, a/b 2, a commits@4, b 1, b commits@5"
  expect story(["a 0 99: expect x is missing 2", "b 1 20: expect x is present 3"])
    == "a 1, b 3, b fails@4, a 1, a commits@5"
}

test "skipped steps take no time and no lock, and may leave nothing to wait for" {
  expect story(["a 0 9: if x is present 2, work 5, endif"]) == "a 2, a commits@2"
  expect story(["a 0 99: if x is present 1, set y 1 5, endif, work 9", "b 2 3: set y 2 1"])
    == "a 1, a 1, b 1, b commits@3, a 8, a commits@11"
}

test "a holder's work counts a block until it's skipped, and again after an abort" {
  bulk = "bulk 0 99: if g is present 2, set g 1 9, endif, work 3"
  expect story([bulk, "gate 2 6: read g 1"])
    == "bulk 2, bulk/gate 3, bulk commits@5, gate 1, gate commits@6"
  expect story([bulk, "gate 1 9: read g 1"])
    == "bulk 1, gate aborts bulk@1, gate 1, gate commits@2, bulk 2, bulk 3, bulk commits@7"
}

test "a block counts toward a deadlock until it's skipped" {
  bulk = "b 0 99: if x is present 2, set y 1 1, endif, work 2"
  expect story([bulk, "a 1 20: set y 2 1, set x 2 1"])
    == "b 1, b/a 1, a 1, b/a 2, b commits@5, a 1, a commits@6"
}

test "a release ends a wait, and the urgency that it lent" {
  expect story(["b 0 99: read x 2, release x 1, work 9", "a 1 20: set x 1 1", "c 1 50: work 1"])
    == "b 1, b/a 1, b/a 1, b releases x@3, a 1, a commits@4, c 1, c commits@5, b 9, b commits@14"
}

test "a key that's been changed or tested is kept, unless the release is the last step" {
  step = each("set x 1", "add x 1", "delete x", "expect x is missing", "expect x is unchanged")
  expect story(["b 0 99: {step} 1, release x 1, work 2", "a 3 20: add x 1 1"])
    == "b 1, b 1, b keeps x@2, b 1, b/a 1, b commits@4, a 1, a commits@5"
  expect story(["b 0 99: {step} 1, release x 1"]) == "b 1, b 1, b releases x@2, b commits@2"
}

test "a false if has tested its key, but a skipped step has changed and tested nothing" {
  step = each("set x 1", "expect x is missing")
  steps = "read x 1, if y is present 1, {step} 1, endif, release y 1, release x 1, work 1"
  expect story(["b 0 99: {steps}"])
    == "b 1, b 1, b 1, b keeps y@3, b 1, b releases x@4, b 1, b commits@5"
}

test "the clock moves by whole turns, up to its very end" {
  end = Int.max_value()
  expect story([
    "b 0 {end}: set x 1 {end - 3}",
    "a 1 {end - 1}: read x 2",
    "c {end} {end}: work {end}",
  ]) == "b 1, b/a {end - 4}, b commits@{end - 3}, a 2, a commits@{end - 1}, c misses@{end}"
}

// Runs the engine, and expects each of its events to be the model's next facts.
fn expect_model_agrees(sample: Sample) -> List<Event> {
  expected = model.run(sample.plans(), sample.records)
  var engine = Engine(sample.plans()), data = copy sample.records
  var events = List<Event>(), next = 0
  while not engine.is_done() {
    for event in engine.advance(data) {
      tick_count: Int = if event.what is :ran(turn) { turn.ticks } else { 1 }
      for tick in 0..tick_count {
        fact = expected.facts[next]
        expect (fact.at, fact.plan) == (event.at + tick, engine.roster.jobs[event.id].plan)
        expect is_same_deed(event.what, fact.deed, engine.roster.jobs)
        next += 1
      }

      if event.what is :committed(draft) {
        for key, change in draft.changes {
          if change is some(value) { data[key] = value } else { _ = data.swap_remove(key) }
        }
      }

      events.push(event)
    }
  }

  expect next == expected.facts.size and data == expected.data
  events
}

fn is_same_deed(what: Happening, deed: model.Deed, jobs: [job.Job]) -> Bool {
  match what {
    :arrived => deed is :arrives
    :ran(turn) => deed is :runs(lender, waits)
      and lender == jobs[turn.lender].plan.name
      and waits.size == turn.waits.size
      and List.filled_by(waits.size, i => i).all(i => is_same_wait(turn.waits[i], waits[i], jobs))
    :ended_release(:released(key)) => deed == :releases(key)
    :ended_release(:kept(key)) => deed == :keeps(key)
    :aborted(conflict) => deed is :is_aborted(wait) and is_same_wait(conflict, wait, jobs)
    :committed(draft) =>
      deed == :commits(draft.remarks.map(remark => timeline.describe_remark(remark, jobs)))
    :missed => deed is :misses(_)
    :failed(:not_a_number(key)) => deed == :fails_on_text(key)
    :failed(:out_of_range(key)) => deed == :fails_on_sum(key)
    :failed(:unexpected(found)) => deed == :fails_on_test(timeline.describe_finding(found, jobs))
  }
}

fn is_same_wait(conflict: Conflict, wait: model.Wait, jobs: [job.Job]) -> Bool {
  wait.waiter == jobs[conflict.waiter].plan
    and wait.holder == jobs[conflict.obstacle.holder].plan
    and wait.keys.has(conflict.obstacle.key)
    and wait.is_early == conflict.obstacle.is_early
}

test "every tick, abort, reading and record matches the model" (seed: u64) {
  _ = expect_model_agrees(each(shorthand.samples(seed)))
}

test "the scripts that are compared with the model reach the hard cases" {
  set_time_limit(120s)
  var waits = List<Conflict>(), aborts = List<Conflict>(), long_chain_count = 0
  var failures = List<StepError>()
  for seed in 0..600 {
    for event in expect_model_agrees(shorthand.crowded(u64(seed))) {
      if event.what is :aborted(conflict) { aborts.push(conflict) }
      if event.what is :failed(reason) { failures.push(reason) }
      :ran(turn) = event.what else continue
      waits.extend(turn.waits)
      if turn.waits.size >= 3 { long_chain_count += 1 }
    }
  }

  expect long_chain_count >= 10
  expect failures.any(why => why is :not_a_number(_))
    and failures.any(why => why is :out_of_range(_))
  expect waits.any(wait => wait.obstacle.is_early) and aborts.any(abort => abort.obstacle.is_early)
  expect waits.any(wait => wait.holder_remaining == wait.waiter_spare)
  expect aborts.any(abort => abort.holder_remaining == abort.waiter_spare + 1)
}

test "the scripts with tests that are compared with the model reach the hard cases" {
  set_time_limit(120s)
  var freed_count = 0
  for seed in 0..600 {
    events = expect_model_agrees(shorthand.crossed(u64(seed)))

    // Counts the early waits that a skip ends, so that the waiter runs while the holder is live.
    for at in 1..events.size {
      if events[at - 1].what is :ran(turn) and events[at].what is :ran(_) {
        freed_count += turn.waits.count(
          wait => wait.obstacle.is_early and wait.waiter == events[at].id
        )
      }
    }
  }

  expect freed_count >= 10
}

test "the scripts with releases that are compared with the model reach the hard cases" {
  set_time_limit(120s)
  var freed = List<Conflict>(), renamed_count = 0, undone_count = 0
  for seed in 0..600 {
    events = expect_model_agrees(shorthand.briefed(u64(seed)))
    for at in 1..events.size - 1 {
      (:ran(turn), :ended_release(:released(key))) =
        (events[at - 1].what, events[at].what) else continue
      if events[at..].any(event => event.id == events[at].id and event.what is :aborted(_)) {
        undone_count += 1
      }

      wait = turn.waits.last() else continue
      :ran(next) = events[at + 1].what else continue
      if wait.obstacle.key != key { continue }
      if events[at + 1].id == wait.waiter { freed.push(wait) }

      // The waiter still meets the same holder early, over another key.
      if next.waits.last() is some(again) and again.obstacle.holder == wait.obstacle.holder {
        renamed_count += Int(again.waiter == wait.waiter and again.obstacle.is_early)
      }
    }
  }

  expect freed.count(wait => wait.obstacle.is_early) >= 10
  expect freed.count(wait => not wait.obstacle.is_early) >= 10
  expect renamed_count >= 10 and undone_count >= 10
}

// A bulk edit that never gets past its third step while 5,000 others come and go. They abort it,
// wait for it, go around it or are dropped, and some meet its locks early.
fn interrupted_bulk_edit(seed: u64) -> List<Transaction> {
  var rng = random.new(seed)
  head = List.filled_by(2, n => "{if rng.below(2) == 0 { "read k{n}" } else { "add k{n} 1" }} 1")
  tail = List.filled_by(20_000, n => "delete later{n} 1")
  var transactions: List<Text> = ["bulk 0 9999999: {(head + ["work 99999"] + tail).join(", ")}"]
  for n in 0..5000 {
    steps = List.filled_by(1 + rng.below(2), _ => {
      key = ["k0", "k1", "other", "later0"][rng.below(4)]
      "{if rng.below(3) == 0 { "read" } else { "delete" }} {key} 1"
    })

    arrival = 5 * n + rng.below(5)
    time_allowed = if rng.below(20) == 0 { 999_999 } else { rng.below(6) }
    transactions.push("t{n} {arrival} {arrival + time_allowed}: {steps.join(", ")}")
  }

  shorthand.parse(transactions)
}

test "no event takes time for the steps that a transaction hasn't reached" (seed: u64) {
  set_time_limit(120s)
  plans = interrupted_bulk_edit(seed)
  abort_count = tasks.isolated(limits: tasks.Limits { cpu: :total(2s) }, () => {
    var engine = Engine(copy plans), count = 0
    while not engine.is_done() {
      count += engine.advance(Map()).count(event => event.what is :aborted(_))
    }

    count
  })

  expect abort_count >= 1000
}
