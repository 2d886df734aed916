// Puts the engine's events into words, as they happen.
import ./draft { Draft, Finding, Remark, StepError }
import ./engine { Conflict, Event, Turn }
import ./job { Id, Job }
import ./locks { Obstacle }

// Remembers the last turn, so that a turn which only carries on from it adds no lines.
pub type Timeline {
  time_width: Int,
  runner_and_lender: (Id, Id)? = none,
  waits: List<(Id, Obstacle)> = [],
}

pub fn Timeline.new(jobs: [Job]) -> Timeline {
  last_deadline = jobs.map(job => Int(job.plan.deadline)).max() else 0
  Timeline { time_width: "{last_deadline}".size }
}

// Returns whole lines, or nothing.
pub fn Timeline.describe(edit self, event: Event, jobs: [Job]) -> Text {
  plan = jobs[event.id].plan
  start = "{"{event.at}".pad_start(@time_width)}  "
  match event.what {
    :arrived =>
      "{start}{plan.name} arrives with {ticks(plan.cost)} of work, due at {plan.deadline}\n"
    :ran(turn) => @describe_turn(start, event.id, turn, jobs)
    :ended_release(:released(key)) => "{start}{plan.name} releases {key}\n"
    :ended_release(:kept(key)) =>
      "{start}{plan.name} keeps {key} locked, since it has tested or changed it\n"
    :aborted(conflict) => {
      waiter = jobs[conflict.waiter].plan.name
      "{start}{waiter} aborts {plan.name} over {conflict.obstacle.key}: {grounds(conflict, jobs)}\n"
    }
    :committed(draft) =>
      "{start}{plan.name} commits\n{remarks(draft, " ".repeat(start.size + 2), jobs)}"
    :missed => "{start}{plan.name} is dropped: it can't commit by {plan.deadline}\n"
    :failed(reason) => "{start}{plan.name} fails: {explain(reason, jobs)}\n"
  }
}

fn Timeline.describe_turn(edit self, start: Str, id: Id, turn: Turn, jobs: [Job]) -> Text {
  waits = turn.waits.map(conflict => (conflict.waiter, copy conflict.obstacle))
  if waits == @waits and @runner_and_lender == (id, turn.lender) { return "" }

  told = Set.of(@waits)
  var lines = ""
  for index, conflict in turn.waits {
    if told.has(waits[index]) { continue }
    waiter = jobs[conflict.waiter].plan.name
    lines.add("{start}{waiter} waits for {conflict.obstacle.key}: {grounds(conflict, jobs)}\n")
  }

  lines.add("{start}{jobs[id].plan.name} runs{urgency(id, turn.lender, jobs)}\n")
  @runner_and_lender = (id, turn.lender)
  @waits = waits
  lines
}

// Words to follow "runs", or none if the urgency is its own.
pub fn urgency(runner: Id, lender: Id, jobs: [Job]) -> Text {
  if runner == lender { "" } else { " with the urgency of {jobs[lender].plan.name}" }
}

// The facts that settled a conflict.
pub fn grounds(conflict: Conflict, jobs: [Job]) -> Text {
  waiter = jobs[conflict.waiter].plan
  holder = jobs[conflict.obstacle.holder].plan
  comparison = if waiter.deadline < holder.deadline {
    "{waiter.name} has {conflict.waiter_spare} to spare"
  } else {
    "is at least as urgent"
  }

  why_now = if conflict.obstacle.is_early { " (met early, to avoid a deadlock)" } else { "" }
  "{holder.name} has {ticks(conflict.holder_remaining)} left and {comparison}{why_now}"
}

fn remarks(draft: Draft, indent: Str, jobs: [Job]) -> Text {
  var lines = ""
  for remark in draft.remarks { lines.add("{indent}{describe_remark(remark, jobs)}\n") }
  lines
}

pub fn describe_remark(remark: Remark, jobs: [Job]) -> Text {
  match remark {
    :reading(reading) => record(reading.key, reading.value)
    :skip(cost, finding) => "skipped {ticks(cost)}, since {describe_finding(finding, jobs)}"
  }
}

pub fn record(key: Str, value: Str?) -> Text {
  if value is some(text) { "{key} = {text}" } else { "{key} is missing" }
}

fn explain(reason: StepError, jobs: [Job]) -> Text {
  match reason {
    :not_a_number(key) => "{key} doesn't hold a 64-bit whole number"
    :out_of_range(key) => "the sum for {key} doesn't fit in 64 bits"
    :unexpected(finding) => "it found that {describe_finding(finding, jobs)}"
  }
}

pub fn describe_finding(finding: Finding, jobs: [Job]) -> Text {
  match finding {
    :record(reading) => record(reading.key, reading.value)
    :change(key, commit) => "{key} was changed by {jobs[commit.id].plan.name} at {commit.at}"
  }
}

pub fn ticks(count: Int) -> Text {
  if count == 1 { "1 tick" } else { "{count} ticks" }
}
