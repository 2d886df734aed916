// A transaction on its way through the engine: how far it has got, and how much time it has left.
import ./access { releases, releases_any, tests, touches, writes }
import ./draft { Draft }
import ./history { History }
import ./script { Action, Ticks, Transaction, block_end }
import ./store { Records }

// A job's place when all are sorted by urgency, so the lower of two ids is the more urgent.
pub type Id = Size

// `remaining` is the work that's not yet done or skipped, and `step_remaining` is the part of it in
// the current step. `false_ifs` has the index of each `if` that it has found false since it began.
//
// It *relies on* a key once it has tested or changed it, and `relied_on` has those keys. Only a
// `release` asks, so the set is only filled if `has_release`. That saves any other bulk edit from
// copying and hashing each of its keys once more.
pub type Job {
  pub readonly plan: Transaction,
  pub readonly draft: Draft = Draft {},
  pub readonly step_index: Size = 0,
  pub readonly step_remaining: Ticks,
  pub readonly remaining: Ticks,
  pub readonly false_ifs: ProofOnly<List<Int>> = proof_only([]),
  has_release: Bool,
  pub readonly relied_on: Set<Text> = Set(),
}
  // The remaining work is what the rest of the script's steps cost.
  claim @step_index <= @plan.steps.size and @plan.steps.size > 0
  claim if @step_index < @plan.steps.size { 1 <= @step_remaining <= @remaining }
  claim @remaining == @plan.steps[@step_index..].sum(step => step.cost) - @step_progress()

  // It's past the block of each false `if`, and only steps that it has done have changed keys.
  claim every start in @false_ifs { block_end(@plan.steps, start) <= @step_index }
  claim every key, _ in @draft.changes { @has_written(key) }

  claim @has_release == releases_any(@plan.steps)
  claim every key: Text { @relied_on.has(key) == (@has_release and @relies_on(key)) }

spec fn Job.step_progress(self) -> Int {
  if @plan.steps.get(@step_index) is some(step) { step.cost - @step_remaining } else { 0 }
}

// What its step at `index` does. There's nothing to lock outside its steps.
pub spec fn Job.action_at(self, index: Int) -> Action {
  if @plan.steps.get(index) is some(step) { step.action } else { :work }
}

pub spec fn Job.action(self) -> Action { @action_at(@step_index) }

pub spec fn Job.has_skipped(self, index: Int) -> Bool {
  any start in @false_ifs { start < index < block_end(@plan.steps, start) }
}

pub spec fn Job.has_done(self, index: Int) -> Bool {
  0 <= index < @step_index and not @has_skipped(index)
}

// It has done the step, and didn't find it to be a false `if`.
pub spec fn Job.has_passed(self, index: Int) -> Bool {
  @has_done(index) and not @false_ifs.has(index)
}

pub spec fn Job.has_used(self, key: Text) -> Bool {
  any at: Int { @has_done(at) and touches(@action_at(at), key) }
}

pub spec fn Job.has_written(self, key: Text) -> Bool {
  opaque
  any at, step in @plan.steps { writes(step.action, key) and @has_done(at) }
}

// It has tested or changed the key since it began.
pub spec fn Job.relies_on(self, key: Text) -> Bool {
  opaque
  any at, step in @plan.steps {
    (tests(step.action, key) or writes(step.action, key)) and @has_done(at)
  }
}

// It has done a `release` of the key since it began, and had at most read it.
pub spec fn Job.has_released(self, key: Text) -> Bool {
  opaque
  not @relies_on(key)
    and any at, step in @plan.steps { releases(step.action, key) and @has_done(at) }
}

// Its step is a test, and would be false if it ended now.
pub spec fn Job.is_at_false_test(self, records: Records, history: History) -> Bool {
  @action() is :expectation(key, test) | :branch(key, test, _)
    and not @draft.is_true(key, test, records, history, @plan.arrival)
}

// It has a step on the key that's not yet done or skipped.
pub spec fn Job.will_use(self, key: Text) -> Bool {
  any at in @step_index..@plan.steps.size { touches(@action_at(at), key) }
}

// Since `before`, it has done at most the step that it was at, and has skipped only later ones.
pub spec fn Job.follows(self, before: Job) -> Bool {
  @step_index >= before.step_index and every at: Int {
    @has_done(at) == (before.has_done(at) or at == before.step_index < @step_index)
  }
}

// Its remaining work has gone down by these ticks, and by the block of an `if` that it found false.
pub spec fn Job.has_worked(self, ticks: Int, before: Job) -> Bool {
  skipped = if before.action() is :branch(_, _, block) and @false_ifs.has(before.step_index) {
    block.cost
  } else {
    0
  }

  @remaining == before.remaining - ticks - skipped
}

// A step is only done if every `if` around it was true.
pub proof fn done_steps_passed_their_ifs(job: Job) {
  claim every start: Int, at: Int {
    if job.has_done(at) and start < at < block_end(job.plan.steps, start) { job.has_passed(start) }
  }
}

// It has no step left on a key that it has released, and hadn't tested or changed it.
pub proof fn released_keys_are_done_with(job: Job) {
  claim every key: Text {
    if job.has_released(key) {
      not job.will_use(key)
        and not touches(job.action(), key)
        and not releases(job.action(), key)
        and not job.relies_on(key)
        and job.step_index > 0
    }
  }
}

pub fn Job.new(take plan: Transaction) -> Job {
  has_release = plan.steps.any(step => step.action is :release(_))
  Job { step_remaining: plan.steps[0].cost, remaining: plan.cost, has_release, plan }
}

// The last time at which it could take up its remaining work and still commit on time.
pub fn Job.latest_start(self) -> Int { @plan.deadline - @remaining }

// How long it can go without the processor. Below 0, it can no longer meet its deadline.
pub fn Job.spare(self, now: Ticks) -> Int { @plan.deadline - now - @remaining }

// Gives the current step some of the ticks that it needs. It takes effect with its last tick.
pub fn Job.work(edit self, ticks: Ticks, records: Records, history: History) {
  require 1 <= ticks <= @step_remaining and @step_index < @plan.steps.size
  claim @has_worked(ticks, old self) and @follows(old self)
  claim every at in 0..old @step_index { @has_passed(at) == (old self).has_passed(at) }

  // A key is released as its `release` ends, and stays so.
  claim every key: Text {
    @has_released(key)
      == ((old self).has_released(key)
        or (releases((old self).action(), key)
          and ticks == old @step_remaining
          and not @relies_on(key)))
  }

  claim every key: Text {
    if releases((old self).action(), key) { @relies_on(key) == (old self).relies_on(key) }
  }

  // A test is decided as its step ends. A false `expect` fails, and a false `if` skips its block.
  claim if ticks < old @step_remaining {
    succeeds and @step_index == old @step_index and identical(@draft, old @draft)
  } else if not (old self).is_at_false_test(records, history) {
    @step_index == old @step_index + 1
      and @has_passed(old @step_index)
      and (succeeds or (old self).action() is :add(_, _))
  } else if (old self).action() is :expectation(_, _) {
    fails
  } else {
    succeeds
      and @step_index == block_end(@plan.steps, old @step_index)
      and not @has_passed(old @step_index)
  }

  @remaining -= ticks
  @step_remaining -= ticks
  if @step_remaining > 0 { return }

  action = @plan.steps[@step_index].action
  if @has_release and action is not :read(_) | :release(_) and action.key() is some(key) {
    _ = @relied_on.add(key)
  }

  @step_index += 1
  if @plan.steps.get(@step_index) is some(next) { @step_remaining = next.cost }
  block = @draft.perform(action, records, history, @plan.arrival) else return

  @false_ifs = proof_only(@false_ifs + [@step_index - 1])
  @step_index += block.size
  @remaining -= block.cost
  @step_remaining = @plan.steps.get(@step_index)?.cost else 0
}

// Throws away its work, so that it begins again from its first step.
pub fn Job.restart(edit self) {
  @draft = Draft {}
  @false_ifs = proof_only([])
  @relied_on = Set()
  @step_index = 0
  @step_remaining = @plan.steps[0].cost
  @remaining = @plan.cost
}

pub fn Job.take_draft(edit self) -> Draft { replace(edit @draft, Draft {}) }
