// Follows a run's events, and then traces each missed deadline to its causes.
import ./account { Account, Loss }
import ./engine { Event, Turn }
import ./job { Id, Job }
import ./script { Ticks }
import ./timeline { ticks }

// Under overload, each of n misses can wait through n stints. The timeline has them all, so the
// report names only the first few of each loss and points there for the rest.
const stints_named_per_loss = 5

// Consecutive turns of one job with the same urgency.
data Stint { start: Ticks, end: Ticks, runner: Id, lender: Id }

type Ending = committed | missed | failed

data Miss { id: Id, account: Account }

// `accounts` has the live jobs, and `ended` has those that the summary counts.
pub type Report {
  accounts: Map<Id, Account> = Map(),
  stints: List<Stint> = [],
  misses: List<Miss> = [],
  commit_count: Size = 0,
  failure_count: Size = 0,
  pub readonly ended: ProofOnly<List<Id>> = proof_only([]),
}
  claim @commit_count + @misses.size + @failure_count == @ended.size

pub fn Report.new() -> Report { Report {} }

pub fn Report.note(edit self, event: Event) {
  claim @ended == if event.is_ending() { old @ended + [event.id] } else { old @ended }

  match event.what {
    :arrived => @accounts[event.id] = Account(event.at)
    :ran(turn) => @note_turn(event.at, event.id, turn)
    :ended_release(_) => {}
    :aborted(conflict) => @account(event.id).aborted(event.at, conflict)
    :committed(_) => @note_ending(event.at, event.id, :committed)
    :missed => @note_ending(event.at, event.id, :missed)
    :failed(_) => @note_ending(event.at, event.id, :failed)
  }
}

fn Report.note_turn(edit self, start: Ticks, runner: Id, turn: Turn) {
  @account(runner).ran(start, turn.ticks)
  for wait in turn.waits {
    @account(wait.waiter).waited(start, turn.ticks, wait.obstacle)
  }

  end = start + turn.ticks
  if edit @stints.last() is some(last) and last.runner == runner and last.lender == turn.lender {
    last.end = end
  } else {
    @stints.push(Stint { start, end, runner, lender: turn.lender })
  }
}

fn Report.note_ending(edit self, at: Ticks, id: Id, ending: Ending) {
  var account = @accounts.swap_remove(id) else panic("a job ends only once")
  account.catch_up(at)
  @ended = proof_only(@ended + [id])
  match ending {
    :committed => @commit_count += 1
    :missed => @misses.push(Miss { id, account })
    :failed => @failure_count += 1
  }
}

fn Report.account(self, id: Id) -> edit Account {
  @accounts.get(id) else panic("only a live job has events")
}

pub fn Report.describe(self, jobs: [Job]) -> Text {
  // Every transaction has been counted exactly once, as committed, missed or failed.
  proved require every id: Id { @ended.count_of(id) == Int(id < jobs.size) }

  var lines = "{@commit_count} committed, {@misses.size} missed, {@failure_count} failed\n"
  for miss in @misses { lines.add("\n{@describe_miss(miss, jobs)}") }
  lines
}

fn Report.describe_miss(self, miss: Miss, jobs: [Job]) -> Text {
  plan = jobs[miss.id].plan
  opening = "{plan.name} missed its deadline of {plan.deadline}. It arrived at {plan.arrival} with"
  spare = plan.deadline - plan.arrival - plan.cost
  if spare < 0 {
    return "{opening} {ticks(plan.cost)} of work, {-spare} too many to ever fit.\n"
  }

  // Since it last began, each tick of its work has been run or skipped, or is still left.
  skipped = plan.cost - miss.account.progress - jobs[miss.id].remaining
  gain = if skipped > 0 { " gained {skipped} by skipping," } else { "" }
  losses = miss.account.losses
  lost = losses.sum(loss => loss.ticks)
  var lines = "{opening} {ticks(spare)} to spare,{gain} and lost {lost}:\n"
  for loss in losses {
    lines.add("  {ticks(loss.ticks)} {@describe_loss(loss, jobs)}")
  }

  lines
}

fn Report.describe_loss(self, loss: Loss, jobs: [Job]) -> Text {
  match loss.cause {
    :outranked => "behind more urgent work\n{@describe_stints(loss, jobs)}"
    :waited(obstacle) => {
      holder = jobs[obstacle.holder].plan.name
      "waiting for {obstacle.key}, held by {holder}\n{@describe_stints(loss, jobs)}"
    }
    :undone(conflict) => {
      abort = "{jobs[conflict.waiter].plan.name} aborted it over {conflict.obstacle.key}"
      "of work undone\n    at {loss.until}, {abort}: {timeline.grounds(conflict, jobs)}\n"
    }
  }
}

// Says who had the processor while this time was lost.
fn Report.describe_stints(self, loss: Loss, jobs: [Job]) -> Text {
  start = loss.until - loss.ticks
  first = @stints.partition_point(stint => stint.end <= start)
  during = @stints[first..@stints.partition_point(stint => stint.start < loss.until)]

  var lines = ""
  for stint in during.first_items(stints_named_per_loss) {
    span = "{max(stint.start, start)} to {min(stint.end, loss.until)}"
    urgency = timeline.urgency(stint.runner, stint.lender, jobs)
    lines.add("    from {span}, {jobs[stint.runner].plan.name} ran{urgency}\n")
  }

  if during.get(stints_named_per_loss) is some(next) {
    count = during.size - stints_named_per_loss
    lines.add("    from {next.start} to {loss.until}, {count} more ran, as the timeline shows\n")
  }

  lines
}
