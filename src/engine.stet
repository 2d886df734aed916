// Runs a script's transactions on one processor, earliest deadline first.
//
// Each turn starts from the most urgent live transaction. If a lock is in its way, it either aborts
// the holder or passes the turn on to it, and so on down the chain of holders. That's how urgency
// is lent, and since nothing is stored, there's nothing to take back when a wait ends.
part engine_terms, engine_lemmas

import sorted
import ./access { contend, releases, releases_any, tests_unchanged, touches, uses_key, writes_key }
import ./conflict
import ./draft { Draft, StepError }
import ./history { Commit, History }
import ./job { Id, Job, released_keys_are_done_with }
import ./locks {
  Locks, Obstacle, Trail, behind_has_key, holders_can_share, is_last_step, max_list_size,
  members_can_finish, mode_for,
}
import ./roster { Roster }
import ./script { Ticks, Transaction }
import ./store { Changes, Records }

// A lock conflict, with the two numbers that settled it.
pub data Conflict { waiter: Id, obstacle: Obstacle, waiter_spare: Int, holder_remaining: Ticks }

// A time on the processor. `waits` leads from `lender`, whose urgency it runs with, to the runner.
// If it's empty, they're the same.
pub data Turn { ticks: Ticks, lender: Id, waits: List<Conflict> }

// What a `release` did with a key that its job held.
pub type Release =
  | released(key: Text)
  | kept(key: Text)  // The job has tested or changed the key.

pub type Happening =
  | arrived
  | ran(Turn)
  | ended_release(Release)
  | aborted(Conflict)  // It begins again from its first step.
  | committed(Draft)
  | missed  // It can no longer meet its deadline, so it's dropped.
  | failed(StepError)

// What happened to the job `id`. For a turn, `at` is its start.
pub data Event { at: Ticks, id: Id, what: Happening }

// `to_come` has the jobs that haven't arrived, with the next one last.
pub type Engine {
  pub readonly roster: Roster,
  pub readonly now: Ticks = 0,
  to_come: List<Id>,
  locks: Locks = Locks(),
  history: History,
}
  claim locks_fit(@roster, @locks)
  claim every id in @to_come {
    id < @roster.jobs.size and not @roster.is_live(id) and @roster.jobs[id].step_index == 0
  }
  claim @roster.all_have_work()
  claim every id: Id { @to_come.count_of(id) <= 1 }
  claim is_latest_first(@roster, @to_come)

  // The clock never runs past an arrival.
  claim every id in @to_come { @now <= @roster.jobs[id].plan.arrival }

  // A key that a live job has found unchanged still is.
  claim watches_every_guard(@history, @roster) and guards_hold(@history, @roster)

// `review_at` is the first time at which one of the turn's waits could become an abort.
type Choice =
  | abort(Conflict)
  | run(runner: Id, waits: List<Conflict>, review_at: Int?)
  | look_again  // A holder took another lock, which may be in the way of those waiting on it.

pub fn Engine.new(take plans: List<Transaction>) -> Engine {
  claim is_permutation(result.roster.jobs.map(job => job.plan), old plans)
  claim every id in 0..result.roster.jobs.size { result.stage(id) is :to_come }

  roster = Roster(plans)
  var to_come = List<Id>()
  for id, _ in roster.jobs {
    invariant every other: Id { to_come.count_of(other) == Int(other < id) }

    to_come.push(id)
  }

  to_come.sort_by(id => roster.jobs[id].plan.arrival)
  to_come.reverse()

  history = history_for(roster)
  Engine { roster, to_come, history }
}

fn history_for(roster: Roster) -> History {
  claim watches_every_guard(result, roster)

  var history = History()
  for job in roster.jobs { history.watch(job.plan.steps) }
  history
}

pub fn Engine.is_done(self) -> Bool {
  claim result == @have_all_ended()

  @to_come.is_empty() and @roster.most_urgent() is none
}

// Moves on a little, and returns what happened, if anything. `records` has to include every commit
// that an earlier call returned.
//
// The claims are under the headings that README.md has in "What's proved".
pub fn Engine.advance(edit self, records: Records) -> List<Event> {
  // --- Deadlines ---

  // No transaction commits after its deadline, or with work left to do.
  claim every event in result {
    if event.what is :committed(_) {
      event.at == @now <= (old @roster).jobs[event.id].plan.deadline
        and @roster.jobs[event.id].remaining == 0
    }
  }

  // A transaction is only dropped if it couldn't commit on time even with the processor to itself.
  claim every event in result {
    if event.what is :missed {
      @now + (old @roster).jobs[event.id].remaining > (old @roster).jobs[event.id].plan.deadline
    }
  }

  // It only fails at an `add` or an `expect`. So one that does all of its work commits.
  claim every event in result {
    if event.what is :failed(_) {
      (old @roster).jobs[event.id].action() is :add(_, _) | :expectation(_, _)
    }
  }

  // --- Aborts ---

  // A holder is aborted only for a more urgent waiter whose spare time its work exceeds.
  claim every event in result {
    if event.what is :aborted(conflict) {
      conflict.obstacle.holder == event.id
        and is_real(old @roster, old @locks, conflict, old @now)
        and may_abort(old @roster, conflict.waiter, event.id, old @now)
    }
  }

  // Nobody loses work in any other way.
  claim every id in 0..(old @roster).jobs.size {
    if @roster.jobs[id].remaining > (old @roster).jobs[id].remaining {
      result.size == 1 and result[0].id == id and result[0].what is :aborted(_)
    }
  }

  // --- Lent urgency ---

  // Each turn goes to the most urgent live transaction, or down a chain of waits that starts there.
  claim every event in result {
    if event.what is :ran(turn) {
      (old @roster).is_most_urgent(turn.lender) and is_chain(turn.waits, turn.lender, event.id)
    }
  }

  // Each of those waits is real and couldn't have been an abort, and no lock is in the runner's
  // way.
  claim every event in result {
    if event.what is :ran(turn) {
      must_all_wait(old @roster, old @locks, turn.waits, old @now)
        and is_unblocked(old @roster, old @locks, event.id)
    }
  }

  // A turn ends before one of its waits should become an abort, or another job should be dropped.
  claim every event in result {
    if event.what is :ran(turn) {
      can_wait_until(old @roster, turn.waits, event.at + turn.ticks - 1)
        and (old @roster).others_have_time(event.id, event.at + turn.ticks - 1)
    }
  }

  // --- Locks ---

  // No two transactions hold the same key if either of them writes it.
  claim every a: Id, b: Id, key: Text {
    if a != b and @locks.holds(a, key) and @locks.holds(b, key) {
      not are_rivals(@roster, a, b, key)
    }
  } by {
    rivals_never_share(@roster, @locks)
  }

  // There's never a group of transactions in which each needs a lock that another holds.
  claim every group: List<Id> { not is_deadlock(@roster, @locks, group) } by {
    never_deadlocked(@roster, @locks, group)
  }

  // A lock for a later step is only met early if the lock for this one would close a circle.
  claim every event in result {
    (if event.what is :aborted(conflict) { is_early_for_cause(old @roster, old @locks, conflict) })
      and if event.what is :ran(turn) {
        every wait in turn.waits { is_early_for_cause(old @roster, old @locks, wait) }
      }
  }

  // --- Tests in scripts ---

  // A false `expect` fails its transaction in the turn that ends it.
  claim every event in result {
    if event.what is :ran(turn) and (old @roster).jobs[event.id].action() is :expectation(_, _) {
      job = (old @roster).jobs[event.id]
      (result.size == 2 and result[1].what is :failed(_))
        == (turn.ticks == job.step_remaining and job.is_at_false_test(records, old @history))
    }
  }

  // A commit only changes keys that its steps which were done write, and that no other live
  // transaction has tested or changed, or has read and not released.
  claim every event in result {
    if event.what is :committed(draft) { may_commit(@roster, event.id, draft.changes) }
  }

  // If it found a key unchanged, then nobody has changed that key since it arrived.
  claim every event in result {
    if event.what is :committed(_) { guards_hold_for(old @history, @roster.jobs[event.id]) }
  }

  // That goes by a history which has the latest commit of every key that's tested in this way.
  claim @has_noted(result, old self)

  // --- Releases ---

  // A turn that ends a `release` of a held key tells what the rule says to do with that key.
  claim every event in result {
    if event.what is :ran(turn) {
      release_told(result) == release_due(old @roster, old @locks, event.id, turn.ticks)
    }
  }

  // That's told just once, straight after the turn, and it's true. No other release is told.
  claim every at, event in result {
    if event.what is :ended_release(release) {
      at == 1
        and result[0].what is :ran(_)
        and result[0].id == event.id
        and event.at == @now
        and @has_carried_out(event.id, release)
    }
  }

  // A key stays released until its job is aborted. No wait or abort is over such a key, since
  // they're all real.
  claim every id in 0..(old @roster).jobs.size, key: Text {
    if (old @roster).jobs[id].has_released(key) and not @roster.jobs[id].has_released(key) {
      result.size == 1 and result[0].id == id and result[0].what is :aborted(_)
    }
  }

  // --- The clock ---

  // A job becomes live exactly at its arrival time, and before anything else is decided then.
  claim every event in result {
    if event.what is :arrived {
      event.at == @now == @roster.jobs[event.id].plan.arrival
    } else {
      every id in old @to_come { old @now < @roster.jobs[id].plan.arrival }
    }
  }

  // The clock only moves for a turn, or when nobody is live.
  claim if result.first() is some(first) and first.what is :ran(turn) {
    first.at == old @now
      and @now == first.at + turn.ticks
      and turn.ticks >= 1
      and @roster.jobs[first.id].has_worked(turn.ticks, (old @roster).jobs[first.id])
  } else {
    @now == old @now or every id: Id { not (old @roster).is_live(id) }
  }

  // The deadlines never move, and the clock never goes back.
  claim @roster.jobs.size == (old @roster).jobs.size and @now >= old @now
  claim every id, job in @roster.jobs { job.plan == (old @roster).jobs[id].plan }

  // --- Getting to the end ---

  // A job's stage only moves on, and there's one event each time that it arrives or ends.
  claim every id: Id { @reports_stage(id, old self, result) }

  // It can't go on forever, or crash short of 2^48 live jobs, which is all that a sorted map holds.
  claim terminates
  claim never panics except [sorted.SortedMap.count_one_more]
  claim (old self).have_all_ended() or @is_nearer_done_than(old self)

  if @next_arrival() is some(time) and (time <= @now or @roster.most_urgent() is none) {
    return [@admit_next()]
  }

  if @roster.hopeless(@now) is some(id) {
    _ = retire(edit @roster, edit @locks, id)
    proof fresh_start_keeps_guards(@history, old @roster, @roster, id)
    return [Event { at: @now, id, what: :missed }]
  }

  lender = @roster.most_urgent() else return []
  match take choose(@roster, edit @locks, lender, @now) {
    :abort(conflict) => {
      id = conflict.obstacle.holder
      abort(edit @roster, edit @locks, id)
      proof fresh_start_keeps_guards(@history, old @roster, @roster, id)
      proof abort_counts(old @roster, @roster, old @locks, @locks, id)
      [Event { at: @now, id, what: :aborted(conflict) }]
    }
    :look_again => []
    :run(runner, waits, review_at) => {
      @run(runner, Turn { ticks: @turn_length(runner, review_at), lender, waits }, records)
    }
  }
}

// Follows the waits from `lender` until a job gets the lock for its step, or a holder has to go.
fn choose(roster: Roster, edit locks: Locks, lender: Id, now: Ticks) -> Choice {
  proved require locks_fit(roster, locks) and roster.is_live(lender)
  proved require roster.all_have_time(now) and roster.all_have_work()
  claim never panics except [sorted.SortedMap.count_one_more]
  claim locks_fit(roster, locks)
  claim if result is :abort(met) {
    is_real(roster, old locks, met, now) and may_abort(roster, met.waiter, met.obstacle.holder, now)
  }

  claim if result is :run(runner, waits, _) {
    is_chain(waits, lender, runner)
      and must_all_wait(roster, old locks, waits, now)
      and is_unblocked(roster, old locks, runner)
      and locks.has_lock_for(runner, roster.jobs[runner].action())
  }

  claim if result is :run(_, waits, review_at) {
    is_safe_before(roster, waits, review_at) and is_after(review_at, now)
  }

  claim if result is :run(_, waits, _) {
    every wait in waits { is_early_for_cause(roster, old locks, wait) }
  }

  claim if result is :abort(met) { is_early_for_cause(roster, old locks, met) }
  claim if result is :abort(_) { same_holders(locks, old locks) }
  claim if result is :look_again {
    holder_count(roster, locks) == holder_count(roster, old locks)
      and lacking_count(roster, locks) < lacking_count(roster, old locks)
  }

  var runner = lender, waits = List<Conflict>()
  var review_at: Int? = none, last_review_at: Int? = none
  loop {
    decreases roster.jobs.size - waits.size
    invariant locks_fit(roster, locks) and roster.is_live(runner)
    invariant same_holders(locks, old locks)

    // Until `review_at`, no wait but the last can become an abort.
    invariant is_safe_before(roster, waits, review_at)
    invariant if waits.last() is some(last) { is_reviewed_by(roster, last, last_review_at) }
    invariant is_chain(waits, lender, runner) and must_all_wait(roster, old locks, waits, now)

    job = roster.jobs[runner]
    obstacle = match take locks.acquire(runner, job.plan.steps, job.step_index) {
      :blocked(met) => met
      :granted if not waits.is_empty() => {
        proof grant_to_holder_counts(roster, old locks, locks, runner)
        return :look_again
      }
      :granted | :clear => break
    }

    holder = roster.jobs[obstacle.holder]
    met = Conflict {
      waiter: runner,
      obstacle,
      waiter_spare: job.spare(now),
      holder_remaining: holder.remaining,
    }

    prove locks_fit(roster, locks) and same_holders(locks, old locks)
    proof keeping_out_is_rivalry(roster, locks, obstacle.holder, runner, obstacle.key)
    proof needing_is_using(roster, locks, runner, obstacle.key)
    proof released_keys_are_done_with(job)

    // The steps above add up to this, which is what the claims need of each conflict.
    prove is_real(roster, old locks, met, now)
    proof early_has_cause(roster, locks, old locks, met)

    :lend_urgency(time) = conflict.settle(job, holder, now) else return :abort(met)

    // The last wait needs no review, since its holder's work shrinks as fast as the spare time.
    review_at = earlier(review_at, last_review_at)
    last_review_at = time
    runner = obstacle.holder
    waits.push(met)

    // With no deadlocks, the chain can't come back to anyone, so this loop ends.
    proof chain_is_short(roster, old locks, waits, lender, runner, now)
  }

  proof rivals_never_share(roster, locks)
  :run(runner, waits, review_at)
}

// A turn lasts until its step ends, or until anything happens that could change the choice.
fn Engine.turn_length(self, runner: Id, review_at: Int?) -> Ticks {
  proved require @roster.is_live(runner) and @roster.all_have_time(@now)
  proved require is_after(review_at, @now) and is_after(@next_arrival(), @now)
  claim never panics
  claim 1 <= result <= @roster.jobs[runner].step_remaining
  claim if review_at is some(time) { @now + result <= time }
  claim @roster.others_have_time(runner, @now + result - 1)

  step_remaining = @roster.jobs[runner].step_remaining
  interruption = earlier(earlier(review_at, @next_arrival()), @roster.next_expiry(runner))
  if interruption is some(time) { min(step_remaining, time - @now) } else { step_remaining }
}

fn Engine.run(edit self, id: Id, take turn: Turn, records: Records) -> List<Event> {
  proved require @roster.is_live(id) and @locks.has_lock_for(id, @roster.jobs[id].action())
  proved require every other in @to_come { @now + turn.ticks <= @roster.jobs[other].plan.arrival }
  proved require 1 <= turn.ticks <= @roster.jobs[id].step_remaining and @roster.all_have_time(@now)
  claim never panics except [sorted.SortedMap.count_one_more]

  // The rest are what the claims of `advance` need to know about a turn.
  claim every event in result {
    if event.what is :committed(draft) {
      may_commit(@roster, event.id, draft.changes)
        and guards_hold_for(old @history, @roster.jobs[event.id])
    }
  }

  claim @has_noted(result, old self)
  claim @roster.same_but(id, old @roster) and @now == old @now + (old turn).ticks
  claim @roster.jobs[id].has_worked((old turn).ticks, (old @roster).jobs[id])
  claim @is_nearer_done_than(old self)
    and every other: Id { @reports_stage(other, old self, result) }
  claim release_told(result) == release_due(old @roster, old @locks, id, (old turn).ticks)
  claim every at, event in result {
    if event.what is :ended_release(release) { at == 1 and @has_carried_out(id, release) }
  }

  claim every key: Text {
    if (old @roster).jobs[id].has_released(key) { @roster.jobs[id].has_released(key) }
  }

  claim 1 <= result.size <= 3 and result[0].id == id and result[0].at == old @now
  claim result[0].what is :ran(own) and identical(own, old turn)
  claim every event in result[1..] {
    event.id == id
      and event.at == @now
      and (event.what is :ended_release(_) | :failed(_)
        or (event.what is :committed(_) and @roster.jobs[id].remaining == 0))
  }

  ticks = turn.ticks
  var events: List<Event> = [Event { at: @now, id, what: :ran(turn) }]
  @now += ticks

  release = work(edit @roster, edit @locks, id, ticks, records, @history) catch reason {
    _ = retire(edit @roster, edit @locks, id)
    events.push(Event { at: @now, id, what: :failed(reason) })
    return events
  }

  if take release is some(ended) {
    events.push(Event { at: @now, id, what: :ended_release(ended) })
  }

  if @roster.jobs[id].remaining > 0 { return events }
  proof changes_are_its_own(@roster, @locks, id)
  draft = retire(edit @roster, edit @locks, id)
  prove may_commit(@roster, id, draft.changes)
  @history.note(Commit { id, at: @now }, draft.changes)
  proof commit_keeps_guards(@roster, old @history, @history, id, draft.changes)
  events.push(Event { at: @now, id, what: :committed(draft) })
  events
}

// The lock table follows the job to its next step, past any that it skips. If that ended a
// `release` of a key that it held, this returns what became of the lock.
fn work(
  edit roster: Roster,
  edit locks: Locks,
  id: Id,
  ticks: Ticks,
  records: Records,
  history: History,
) -> Release? {
  proved require locks_fit(roster, locks) and roster.all_have_work() and roster.is_live(id)
  proved require locks.has_lock_for(id, roster.jobs[id].action())
  proved require 1 <= ticks <= roster.jobs[id].step_remaining
  proved require guards_hold(history, roster)
  claim never panics except [sorted.SortedMap.count_one_more]
  claim locks_fit(roster, locks) and same_holders_but(id, locks, old locks)
  claim (if succeeds { result } else { none }) == release_due(old roster, old locks, id, ticks)
  claim if succeeds and result is some(release) {
    job = roster.jobs[id]
    match release {
      :released(key) => (job.has_released(key) and not locks.holds(id, key)) or job.remaining == 0
      :kept(key) => locks.holds(id, key) and job.remaining > 0
    }
  }

  claim every key: Text {
    if (old roster).jobs[id].has_released(key) { roster.jobs[id].has_released(key) }
  }

  claim if succeeds { guards_hold(history, roster) }
  claim roster.same_but(id, old roster) and roster.jobs[id].has_worked(ticks, (old roster).jobs[id])

  step_index = roster.jobs[id].step_index

  // allow(slow-guard): Checking that the job is live is one search of a sorted map.
  roster.work(id, ticks, records, history) catch reason {
    locks.move_to(id, roster.jobs[id].step_index)
    fail reason
  }

  job = roster.jobs[id]
  locks.move_to(id, job.step_index)
  if job.step_index == step_index { return none }
  :release(key) = job.plan.steps[step_index].action else return none

  // A key that it relies on stays locked until it commits. Otherwise another could change the key
  // in between, and one of them would commit on stale data.
  if not job.relied_on.has(key) {
    return if locks.release(id, key) { :released(key) } else { none }
  }

  // It has used the key, and hasn't released it, so it holds it.
  prove job.relies_on(key) and (old roster).jobs[id].relies_on(key)
  prove (old roster).jobs[id].has_used(key) and not (old roster).jobs[id].has_released(key)
  prove (old locks).holds(id, key)

  // After its last step, even a key that it has to keep is let go in this tick, by its commit.
  if job.remaining == 0 { :released(key) } else { :kept(key) }
}

fn abort(edit roster: Roster, edit locks: Locks, id: Id) {
  proved require locks_fit(roster, locks) and roster.all_have_work() and holds_any(locks, id)
  claim never panics except [sorted.SortedMap.count_one_more]
  claim locks_fit(roster, locks) and roster.all_have_work()
  claim roster.same_but(id, old roster) and roster.is_live(id) and roster.jobs[id].step_index == 0
  claim roster.live_count() == (old roster).live_count()
  claim same_holders_but(id, old locks, locks) and not holds_any(locks, id)

  locks.start_over(id)

  // allow(slow-guard): Checking that the job is live is one search of a sorted map.
  roster.restart(id)
}

// The clock skips ahead if the processor is idle until then.
fn Engine.admit_next(edit self) -> Event {
  proved require not @to_come.is_empty()
  claim never panics except [sorted.SortedMap.count_one_more]
  claim identical(@roster.jobs, (old @roster).jobs) and identical(@history, old @history)

  id = @to_come.pop() else panic("there's a next arrival")
  @now = max(@now, @roster.jobs[id].plan.arrival)
  @roster.admit(id)
  proof fresh_start_keeps_guards(@history, old @roster, @roster, id)
  Event { at: @now, id, what: :arrived }
}

fn retire(edit roster: Roster, edit locks: Locks, id: Id) -> Draft {
  proved require locks_fit(roster, locks)
  proved require id < roster.jobs.size
  claim never panics
  claim locks_fit(roster, locks)

  locks.retire(id)
  roster.retire(id)
}

fn Engine.next_arrival(self) -> Int? { @roster.jobs[try @to_come.last()].plan.arrival }

fn earlier(a: Int?, b: Int?) -> Int? {
  if a is some(time) { min(time, b else time) } else { b }
}
