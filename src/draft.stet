// What a transaction has read and changed so far. Nobody else sees it until it commits, so aborting
// a transaction only takes throwing its draft away.
import ./access { writes }
import ./history { Commit, History }
import ./script { Action, Block, Test, Ticks }
import ./store { Changes, Records }

// `value` is none if the key was missing.
pub data Reading { key: Text, value: Text? }

// What made a test false.
pub type Finding = record(Reading) | change(key: Text, Commit)

// What's printed under a commit.
pub type Remark = reading(Reading) | skip(Ticks, Finding)

pub data Draft { remarks: List<Remark> = [], changes: Changes = Map() }

// Why a step fails its transaction. The first two are for an `add`, and hold its key.
pub type StepError = not_a_number(Text) | out_of_range(Text) | unexpected(Finding)

// Does one step of a transaction that came at `arrival`. `records` has what's been committed.
// Returns the block to skip, if the step is a false `if`.
pub fn Draft.perform(
  edit self,
  action: Action,
  records: Records,
  history: History,
  arrival: Ticks,
) -> Block? {
  claim if succeeds and result is some(block) { action is :branch(_, _, own) and own == block }
  claim if action is :expectation(key, test) {
    succeeds == (old self).is_true(key, test, records, history, arrival)
  }

  claim if action is :branch(key, test, _) {
    succeeds and (result is none) == (old self).is_true(key, test, records, history, arrival)
  }

  claim every key: Text {
    if @changes.has(key) { (old @changes).has(key) or writes(action, key) }
  }

  match action {
    :read(key) => @remarks.push(:reading(Reading { key, value: @value_of(key, records) }))
    :set(key, value) => @changes[key] = some(value)
    :delete(key) => @changes[key] = none
    :add(key, amount) => {
      text = @value_of(key, records) else "0"
      number = text.to_int() else fail StepError.not_a_number(key)
      sum = number.checked_add(amount) else fail StepError.out_of_range(key)
      @changes[key] = some("{sum}")
    }
    :work | :release(_) => {}
    :expectation(key, test) => if @refute(key, test, records, history, arrival) is some(finding) {
      fail StepError.unexpected(finding)
    }
    :branch(key, test, block) => if @refute(key, test, records, history, arrival) is some(finding) {
      @remarks.push(:skip(block.cost, finding))
      return block
    }
  }

  none
}

// The tests, in the words of their rules. Only claims use this.
pub spec fn Draft.is_true(
  self,
  key: Text,
  test: Test,
  records: Records,
  history: History,
  arrival: Ticks,
) -> Bool {
  found = if @changes.has(key) { @changes[key] } else { records.get(key) }
  match test {
    :equals(text) => found is some(value) and value == text
    :differs(text) => not (found is some(value) and value == text)
    :at_least(least) => if found is some(value) {
      value.to_int() is some(number) and number >= least
    } else {
      0 >= least
    }
    :missing => found is none
    :present => found is not none
    :unchanged => history.is_unchanged_since(arrival, key)
  }
}

// Returns what makes the test false, or none if it's true.
fn Draft.refute(
  self,
  key: Str,
  test: Test,
  records: Records,
  history: History,
  arrival: Ticks,
) -> Finding? {
  value = @value_of(key, records)
  is_true = match test {
    :equals(text) => value == text
    :differs(text) => value != text
    :at_least(least) => (value else "0").to_int() is some(number) and number >= least
    :missing => value is none
    :present => value is not none
    :unchanged => return :change(key, try history.change_since(arrival, key))
  }

  if is_true { none } else { :record(Reading { key, value }) }
}

fn Draft.value_of(self, key: Str, records: Records) -> Text? {
  if @changes.get(key) is some(change) { change } else { records.get(key) }
}
