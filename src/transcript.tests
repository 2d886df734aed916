// Writes out what the command should print for the model's facts. It shares no logic with the
// timeline or the report, and traces a miss by going back over every tick.
import ./model { Fact, Wait }
import ./script { Transaction }

// A line may be any one of these. There's only a choice in the key of a lock that's met early.
pub type Line = List<Text>

// `printed` is only used to see which key each wait begins with, where there's a choice.
pub fn expected_output(take facts: List<Fact>, printed: [Str]) -> List<Line> {
  var lines = timeline(edit facts, printed)
  misses = facts.filter(fact => fact.deed is :misses(_))
  commit_count = facts.count(fact => fact.deed is :commits(_))
  failure_count =
    facts.count(fact => fact.deed is :fails_on_text(_) | :fails_on_sum(_) | :fails_on_test(_))

  lines.push([""])
  lines.push(["{commit_count} committed, {misses.size} missed, {failure_count} failed"])
  for miss in misses {
    lines.push([""])
    lines.append(trace_miss(miss, facts))
  }

  lines
}

// Leaves each wait with just the key that it names. It keeps that key until the holder releases it.
fn timeline(edit facts: List<Fact>, printed: [Str]) -> List<Line> {
  width = facts.map(fact => "{fact.plan.deadline}".size).max() else 0
  var lines = List<Line>(), last_run = "", last_waits = List<Text>()
  for edit fact in facts {
    time = "{fact.at}".pad_start(width)
    name = fact.plan.name
    match edit fact.deed {
      :arrives => {
        work = ticks(work_of(fact.plan))
        lines.push(["{time}  {name} arrives with {work} of work, due at {fact.plan.deadline}"])
      }
      :runs(lender, waits) => {
        run = "{name} runs{urgency(name, lender)}"
        for edit wait in waits {
          if wait.keys.first_where(key => last_waits.has(identity_over(key, wait))) is some(key) {
            wait.keys = [key]
            continue
          }

          start = "{time}  {wait.waiter.name} waits for"
          choices = wait.keys.map(key => "{start} {key}: {grounds(wait)}")
          wait.keys = [
            wait.keys[choices.find_where(line => printed.get(lines.size) == line) else 0],
          ]
          lines.push(choices)
        }

        if run == last_run and waits.map(identity_of) == last_waits { continue }
        lines.push(["{time}  {run}"])
        last_run = run
        last_waits = waits.map(identity_of)
      }
      :releases(key) => lines.push(["{time}  {name} releases {key}"])
      :keeps(key) =>
        lines.push(["{time}  {name} keeps {key} locked, since it has tested or changed it"])
      :is_aborted(wait) => {
        start = "{time}  {wait.waiter.name} aborts {name} over"
        lines.push(wait.keys.map(key => "{start} {key}: {grounds(wait)}"))
      }
      :commits(remarks) => {
        lines.push(["{time}  {name} commits"])
        for remark in remarks { lines.push(["{" ".repeat(width + 4)}{remark}"]) }
      }
      :misses(_) =>
        lines.push(["{time}  {name} is dropped: it can't commit by {fact.plan.deadline}"])
      :fails_on_text(key) =>
        lines.push(["{time}  {name} fails: {key} doesn't hold a 64-bit whole number"])
      :fails_on_sum(key) =>
        lines.push(["{time}  {name} fails: the sum for {key} doesn't fit in 64 bits"])
      :fails_on_test(finding) => lines.push(["{time}  {name} fails: it found that {finding}"])
    }
  }

  lines
}

// What a tick, or an abort, was to a transaction that went on to miss its deadline.
type Role = progress | outranked | waiting(Wait) | aborted(Wait)

// `runner` says who had the processor, and with whose urgency.
data Entry { at: Int, role: Role, runner: Text = "" }

fn history_of(name: Str, from: Int, until: Int, facts: [Fact]) -> List<Entry> {
  var history = List<Entry>()
  for fact in facts {
    if fact.deed is :is_aborted(wait) and fact.plan.name == name {
      history.push(Entry { at: fact.at, role: :aborted(wait) })
    }

    if fact.deed is :runs(lender, waits) and from <= fact.at < until {
      role: Role = if fact.plan.name == name {
        :progress
      } else if waits.first_where(wait => wait.waiter.name == name) is some(wait) {
        :waiting(wait)
      } else {
        :outranked
      }

      runner = "{fact.plan.name} ran{urgency(fact.plan.name, lender)}"
      history.push(Entry { at: fact.at, role, runner })
    }
  }

  history
}

// Neighbors with the same label are reported together.
fn Entry.label(self) -> Text {
  match @role {
    :progress => "progress"
    :outranked => "outranked"
    :waiting(wait) => identity_of(wait)
    :aborted(_) => "aborted at {@at}"
  }
}

fn trace_miss(miss: Fact, facts: [Fact]) -> List<Line> {
  (plan, dropped_at) = (miss.plan, miss.at)
  opening = "{plan.name} missed its deadline of {plan.deadline}. It arrived at {plan.arrival} with"
  work = work_of(plan)
  spare = plan.deadline - plan.arrival - work
  if spare < 0 {
    return [["{opening} {ticks(work)} of work, {-spare} too many to ever fit."]]
  }

  history = history_of(plan.name, plan.arrival, dropped_at, facts)
  var lines = List<Line>(), progress = 0
  for group in history.chunks_by(entry => entry.label()) {
    match group[0].role {
      :progress => progress += group.size
      :outranked => {
        lines.push(["  {ticks(group.size)} behind more urgent work"])
        lines.append(stretches(group))
      }
      :waiting(wait) => {
        start = "  {ticks(group.size)} waiting for"
        lines.push(wait.keys.map(key => "{start} {key}, held by {wait.holder.name}"))
        lines.append(stretches(group))
      }
      :aborted(wait) => {
        start = "    at {group[0].at}, {wait.waiter.name} aborted it over"
        lines.push(["  {ticks(progress)} of work undone"])
        lines.push(wait.keys.map(key => "{start} {key}: {grounds(wait)}"))
        progress = 0
      }
    }
  }

  lost = dropped_at - plan.arrival - progress
  var parts: List<Text> = ["{opening} {ticks(spare)} to spare"]
  if miss.deed is :misses(skipped) and skipped != 0 { parts.push("gained {skipped} by skipping") }
  lines.insert(0, ["{parts.join(", ")}, and lost {lost}:"])
  lines
}

fn stretches(loss: [Entry]) -> List<Line> {
  all = loss.chunks_by(entry => copy entry.runner)
  var lines = List<Line>()
  for stretch in all.first_items(5) {
    start = stretch[0].at
    lines.push(["    from {start} to {start + stretch.size}, {stretch[0].runner}"])
  }

  if all.size > 5 {
    span = "{all[5][0].at} to {loss[0].at + loss.size}"
    lines.push(["    from {span}, {all.size - 5} more ran, as the timeline shows"])
  }

  lines
}

// This stays the same for as long as a wait lasts.
fn identity_of(wait: Wait) -> Text { identity_over(wait.keys[0], wait) }

fn identity_over(key: Str, wait: Wait) -> Text {
  "{wait.waiter.name} on {wait.holder.name} for {key}{if wait.is_early { ", early" } else { "" }}"
}

fn grounds(wait: Wait) -> Text {
  var words = "{wait.holder.name} has {ticks(wait.holder_remaining)} left and "
  if wait.holder.deadline <= wait.waiter.deadline {
    words.add("is at least as urgent")
  } else {
    words.add("{wait.waiter.name} has {wait.waiter_spare} to spare")
  }

  if wait.is_early { words.add(" (met early, to avoid a deadlock)") }
  words
}

fn urgency(runner: Str, lender: Str) -> Text {
  if runner == lender { "" } else { " with the urgency of {lender}" }
}

fn work_of(plan: Transaction) -> Int { plan.steps.sum(step => step.cost) }

fn ticks(count: Int) -> Text { count.with_noun("tick", "ticks") }
