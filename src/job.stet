// A transaction on its way through the engine: how far it has got, and how much time it has left.
import ./draft { Draft }
import ./history { History }
import ./script { Action, Block, Ticks, Transaction }
import ./store { Records }

// A job's place when all are sorted by urgency, so the lower of two ids is the more urgent.
pub type Id = Size

// `remaining` is the work that's not yet done or skipped, and `step_remaining` is the part of it in
// the current step.
pub type Job {
  pub readonly plan: Transaction,
  pub readonly draft: Draft = Draft {},
  pub readonly step_index: Size = 0,
  pub readonly step_remaining: Ticks,
  pub readonly remaining: Ticks,
}
  // The remaining work is what the rest of the script's steps cost.
  claim @step_index <= @plan.steps.size and @plan.steps.size > 0
  claim if @step_index < @plan.steps.size { 1 <= @step_remaining <= @remaining }
  claim @remaining == @plan.steps[@step_index..].sum(step => step.cost) - @step_progress()

spec fn Job.step_progress(self) -> Int {
  if @plan.steps.get(@step_index) is some(step) { step.cost - @step_remaining } else { 0 }
}

// What its step at `index` does. There's nothing to lock outside its steps.
pub spec fn Job.action_at(self, index: Int) -> Action {
  if @plan.steps.get(index) is some(step) { step.action } else { :work }
}

pub spec fn Job.action(self) -> Action { @action_at(@step_index) }

pub fn Job.new(take plan: Transaction) -> Job {
  Job { step_remaining: plan.steps[0].cost, remaining: plan.cost, plan }
}

// The last time at which it could take up its remaining work and still commit on time.
pub fn Job.latest_start(self) -> Int { @plan.deadline - @remaining }

// How long it can go without the processor. Below 0, it can no longer meet its deadline.
pub fn Job.spare(self, now: Ticks) -> Int { @plan.deadline - now - @remaining }

// Gives the current step some of the ticks that it needs. It takes effect with its last tick.
pub fn Job.work(edit self, ticks: Ticks, records: Records, history: History) {
  require 1 <= ticks <= @step_remaining and @step_index < @plan.steps.size
  claim @remaining == old @remaining - ticks

  @remaining -= ticks
  @step_remaining -= ticks
  if @step_remaining > 0 { return }

  action = @plan.steps[@step_index].action
  @step_index += 1
  if @plan.steps.get(@step_index) is some(next) { @step_remaining = next.cost }
  if @draft.perform(action, records, history, @plan.arrival) is some(block) { @skip(block) }
}

fn Job.skip(edit self, block: Block) {
  @step_index += block.size
  @remaining -= block.cost
  @step_remaining = @plan.steps.get(@step_index)?.cost else 0
}

// Throws away its work, so that it begins again from its first step.
pub fn Job.restart(edit self) {
  @draft = Draft {}
  @step_index = 0
  @step_remaining = @plan.steps[0].cost
  @remaining = @plan.cost
}

pub fn Job.take_draft(edit self) -> Draft { replace(edit @draft, Draft {}) }
