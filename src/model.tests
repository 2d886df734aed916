// A slow scheduler that works everything out again at each tick. It shares no logic with the
// engine.
import ./script { Action, Step, Test, Transaction }

// `done` counts the ticks that it has run, and `skipped` those that it has jumped over. `written`
// has the keys that it changed, once it has committed. `released` has the keys that it has let go,
// and `seen` has what each `read` found as it ended, by its step.
type Entry {
  plan: Transaction,
  is_over: Bool = false,
  done: Int = 0,
  skipped: Int = 0,
  held: List<Text> = [],
  written: List<Text> = [],
  released: List<Text> = [],
  seen: Map<Int, Text> = Map(),
}

type Model { entries: List<Entry>, data: Map<Text, Text>, now: Int = 0, facts: List<Fact> = [] }

// `keys` has the key of the waiter's step. If it meets the holder early, it has the key of each
// lock of the holder's that would keep it out, and any one of them may be named.
pub data Wait {
  waiter: Transaction,
  holder: Transaction,
  keys: List<Text>,
  is_early: Bool,
  waiter_spare: Int,
  holder_remaining: Int,
}

pub type Deed =
  | arrives
  | runs(lender: Text, waits: List<Wait>)  // For one tick.
  | releases(key: Text)
  | keeps(key: Text)
  | is_aborted(Wait)
  | commits(remarks: List<Text>)
  | misses(skipped: Int)
  | fails_on_text(key: Text)
  | fails_on_sum(key: Text)
  | fails_on_test(finding: Text)

pub data Fact { at: Int, plan: Transaction, deed: Deed }

pub data Outcome { facts: List<Fact>, data: Map<Text, Text> }

pub fn run(plans: [Transaction], take data: Map<Text, Text>) -> Outcome {
  var model = Model { entries: plans.map(plan => Entry { plan }), data }
  while model.entries.any(entry => not entry.is_over) { model.tick() }
  Outcome { facts: model.facts, data: model.data }
}

fn Model.tick(edit self) {
  for i in @live().sorted_by(i => @rank(i)) {
    if @entries[i].plan.arrival == @now { @note(i, :arrives) }
  }

  loop {
    for i in @live().sorted_by(i => (@spare(i), @rank(i))) {
      if @spare(i) < 0 { @end(i, :misses(@entries[i].skipped)) }
    }

    if not @abort_or_lock() { break }
  }

  // Each job takes the urgency of whoever waits on it, until that has spread down every chain.
  var lender = List.filled_by(@entries.size, i => i)
  waits = @live().filter_map(i => (i, try @blocker(i)))
  for _ in waits {
    for (waiter, holder) in waits {
      if @rank(lender[waiter]) < @rank(lender[holder]) { lender[holder] = lender[waiter] }
    }
  }

  ready = @live().filter(i => @blocker(i) is none)
  runner = ready.min_by(i => @rank(lender[i])) else {
    expect @live().is_empty()  // Otherwise there's a deadlock.
    @now += 1
    return
  }

  var chain = List<Wait>(), link = lender[runner]
  while @blocker(link) is some(holder) {
    chain.push(@wait(link, holder))
    link = holder
  }

  @note(runner, :runs(@entries[lender[runner]].plan.name, chain))
  @entries[runner].done += 1
  @now += 1
  @carry_out_finished_steps(runner)
}

// Follows the most urgent job's waits, and returns true if that led to an abort or to a new lock.
fn Model.abort_or_lock(edit self) -> Bool {
  var waiter: Int = @live().min_by(i => @rank(i)) else return false
  while @blocker(waiter) is some(holder) {
    is_more_urgent = @entries[waiter].plan.deadline < @entries[holder].plan.deadline
    if is_more_urgent and @remaining(holder) > @spare(waiter) {
      @note(holder, :is_aborted(@wait(waiter, holder)))
      @entries[holder] = Entry { plan: @entries[holder].plan }
      return true
    }

    waiter = holder
  }

  key = @key_now(waiter) else return false
  if @entries[waiter].held.has(key) { return false }
  @entries[waiter].held.push(key)
  true
}

fn Model.blocker(self, i: Int) -> Int? {
  key = try @key_now(i)
  if @entries[i].held.has(key) { return none }
  holders = @live().filter(other => @entries[other].held.has(key) and @clash(i, other, key))
  if not holders.is_empty() { return holders.min_by(other => @rank(other)) }

  // Try taking the lock, and see who'd then be in a circle with it.
  var after = copy self
  after.entries[i].held.push(key)
  @live()
    .filter(other => after.is_behind(i, other) and after.reaches(other, i))
    .min_by(other => @rank(other))
}

fn Model.wait(self, i: Int, holder: Int) -> Wait {
  key = @key_now(i) else panic("only a step with a key waits")
  in_the_way = @entries[holder].held.filter(held => @clash(i, holder, held))
  is_early = not in_the_way.has(key)
  Wait {
    waiter: @entries[i].plan,
    holder: @entries[holder].plan,
    keys: if is_early { in_the_way } else { [key] },
    is_early,
    waiter_spare: @spare(i),
    holder_remaining: @remaining(holder),
  }
}

fn Model.is_behind(self, i: Int, holder: Int) -> Bool {
  @entries[holder].held.any(key => @clash(i, holder, key))
}

fn Model.reaches(self, from: Int, to: Int) -> Bool {
  var reached: List<Int> = [from]
  for _ in @entries {
    for next in @live() {
      if reached.any(i => @is_behind(i, next)) { reached.push_unique(next) }
    }
  }

  reached.has(to)
}

// Both hold the key or have a step left for it, and at least one of them has a step that writes it,
// even a skipped one.
fn Model.clash(self, a: Int, b: Int, key: Str) -> Bool {
  a_steps = @entries[a].plan.steps.filter(step => key_of(step.action) == key)
  b_steps = @entries[b].plan.steps.filter(step => key_of(step.action) == key)
  if a == b or not @wants(a, key) or not @wants(b, key) { return false }
  (a_steps + b_steps).any(step => step.action is :set(_, _) | :add(_, _) | :delete(_))
}

fn Model.wants(self, i: Int, key: Str) -> Bool {
  @entries[i].held.has(key) or @steps_left(i).any(step => key_of(step.action) == key)
}

// Does all of the finished steps at once, on the records as they are now, which is what the locks
// should make it look like. That fails the job if a step fails, releases or keeps a lock if a
// `release` has just ended, and commits if there are no more steps. Only a reading of a key that's
// been released is from the records as they were.
fn Model.carry_out_finished_steps(edit self, i: Int) {
  var data = copy @data, remarks = List<Text>(), written = List<Text>(), tested = List<Text>()
  var total = 0, skip_until = 0
  steps = @entries[i].plan.steps
  @entries[i].skipped = 0
  for at, step in steps {
    if at < skip_until { continue }
    total += step.cost
    if total > @entries[i].done { return }
    if step.action is :set(key, _) | :add(key, _) | :delete(key) { written.push(key) }
    if step.action is :expectation(key, _) | :branch(key, _, _) { tested.push(key) }
    has_just_ended = total == @entries[i].done
    match step.action {
      :read(key) => {
        edit entry = @entries[i]
        if has_just_ended { entry.seen[at] = reading(key, data) }
        remarks.push(if entry.released.has(key) { copy entry.seen[at] } else { reading(key, data) })
      }
      :release(key) => if has_just_ended and @entries[i].held.has(key) {
        commit_relies_on_it = written.has(key) or tested.has(key)
        @release_or_keep(i, key, must_keep: commit_relies_on_it and at < steps.size - 1)
      }
      :set(key, value) => data[key] = value
      :add(key, amount) => {
        number = (data.get(key) else "0").to_int() else return @end(i, :fails_on_text(key))
        sum = Int.of(i128(number) + amount) else return @end(i, :fails_on_sum(key))
        data[key] = "{sum}"
      }
      :delete(key) => _ = data.swap_remove(key)
      :work => {}
      :expectation(key, test) => if @objection(i, key, test, data) is some(finding) {
        return @end(i, :fails_on_test(finding))
      }
      :branch(key, test, block) => if @objection(i, key, test, data) is some(finding) {
        skip_until = at + 1 + block.size
        cost = steps[at + 1..skip_until].sum(skipped => skipped.cost)
        @entries[i].skipped += cost
        remarks.push("skipped {cost.with_noun("tick", "ticks")}, since {finding}")
      }
    }
  }

  @data = data
  @entries[i].written = written
  @end(i, :commits(remarks))
}

fn Model.release_or_keep(edit self, i: Int, key: Str, must_keep: Bool) {
  if must_keep { return @note(i, :keeps(key)) }
  @entries[i].held.retain(held => held != key)
  @entries[i].released.push(key)
  @note(i, :releases(key))
}

// Says what job `i` finds, if the test is false.
fn Model.objection(self, i: Int, key: Str, test: Test, data: Map<Text, Text>) -> Text? {
  if test is not :unchanged {
    return if is_true(test, data.get(key)) { none } else { reading(key, data) }
  }

  // This goes by the order of the facts, and not by their times.
  arrival =
    @facts.find_where(fact => fact.plan.name == @entries[i].plan.name) else panic("it's live")
  writers = @entries.filter(entry => entry.written.has(key)).map(entry => copy entry.plan.name)
  change = try @facts[arrival..].last_where(
    fact => fact.deed is :commits(_) and writers.has(fact.plan.name)
  )
  "{key} was changed by {change.plan.name} at {change.at}"
}

fn is_true(test: Test, found: Str?) -> Bool {
  value = found else return match test {
    :differs(_) | :missing => true
    :equals(_) | :present => false
    :at_least(least) => least <= 0
    :unchanged => panic("that isn't a test of the value")
  }

  match test {
    :equals(text) => text == value
    :differs(text) => text != value
    :at_least(least) => if value.to_int() is some(number) { least <= number } else { false }
    :missing => false
    :present => true
    :unchanged => panic("that isn't a test of the value")
  }
}

fn reading(key: Str, data: Map<Text, Text>) -> Text {
  if data.has(key) { "{key} = {data[key]}" } else { "{key} is missing" }
}

fn Model.note(edit self, i: Int, take deed: Deed) {
  @facts.push(Fact { at: @now, plan: @entries[i].plan, deed })
}

fn Model.end(edit self, i: Int, take how: Deed) {
  @note(i, how)
  @entries[i].is_over = true
}

fn Model.live(self) -> List<Int> {
  List
    .filled_by(@entries.size, i => Int(i))
    .filter(i => @entries[i].plan.arrival <= @now and not @entries[i].is_over)
}

fn Model.steps_left(self, i: Int) -> [Step] {
  var total = 0
  steps = @entries[i].plan.steps
  for at, step in steps {
    total += step.cost
    if total > @entries[i].done + @entries[i].skipped { return steps[at..] }
  }

  []
}

fn Model.key_now(self, i: Int) -> Text? { key_of((try @steps_left(i).first()).action) }

fn key_of(action: Action) -> Text? {
  match action {
    :read(key) | :set(key, _) | :add(key, _) | :delete(key) => key
    :expectation(key, _) | :branch(key, _, _) => key
    :work | :release(_) => none
  }
}

fn Model.rank(self, i: Int) -> (Int, Int, Int) {
  (@entries[i].plan.deadline, @entries[i].plan.arrival, i)
}

fn Model.remaining(self, i: Int) -> Int {
  @entries[i].plan.steps.sum(step => step.cost) - @entries[i].done - @entries[i].skipped
}

fn Model.spare(self, i: Int) -> Int { @entries[i].plan.deadline - @now - @remaining(i) }
