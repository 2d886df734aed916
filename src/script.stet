// Reads a script, which lists transactions and their steps:
//
//     transaction gate-change arrives 3 deadline 10
//       set gate/UA17 B22 cost 2
import ./access { releases_come_last }

// A time or a length of time on the made-up clock, which starts at 0.
pub type Ticks = Int where it >= 0
pub type Cost = Int where it >= 1

// What a step can ask about a key.
pub type Test = equals(Text) | differs(Text) | at_least(Int) | missing | present | unchanged

// The steps that an `if` guards are the `size` that come after it, which together take `cost`.
pub data Block { size: Size, cost: Ticks }

pub type Action =
  | read(key: Text)
  | set(key: Text, value: Text)
  | add(key: Text, amount: Int)
  | delete(key: Text)
  | work
  | expectation(key: Text, Test)
  | branch(key: Text, Test, Block)
  | release(key: Text)

pub fn Action.key(self) -> Str? {
  match self {
    :read(key) | :set(key, _) | :add(key, _) | :delete(key) | :release(key) => key
    :expectation(key, _) | :branch(key, _, _) => key
    :work => none
  }
}

pub data Step { action: Action, cost: Cost }

// `cost` is the total of the steps' costs.
pub type Transaction {
  pub readonly name: Text,
  pub readonly arrival: Ticks,
  pub readonly deadline: Ticks,
  pub readonly steps: List<Step>,
  pub readonly cost: Ticks,
}
  claim @arrival <= @deadline
  claim @cost == @steps.sum(step => step.cost)
  claim blocks_fit(@steps) and blocks_nest(@steps)
  claim releases_come_last(@steps)

// The index just past the step at `at`, and past its block if it has one.
pub spec fn block_end(steps: [Step], at: Int) -> Int {
  if steps.get(at) is some(step) and step.action is :branch(_, _, block) {
    at + 1 + block.size
  } else {
    at + 1
  }
}

// Each block is among the steps, and costs what its steps do.
pub spec fn blocks_fit(steps: [Step]) -> Bool {
  opaque
  every at in 0..steps.size {
    if steps[at].action is :branch(_, _, block) {
      at + block.size < steps.size
        and block.cost == steps[at + 1..at + 1 + block.size].sum(step => step.cost)
    }
  }
}

pub spec fn blocks_nest(steps: [Step]) -> Bool {
  opaque
  every outer: Int, inner: Int {
    if outer < inner < block_end(steps, outer) {
      block_end(steps, inner) <= block_end(steps, outer)
    }
  }
}

pub table Problem | message: Str {
  not_text        | "the line isn't UTF-8, or has a control character"
  bad_header      | "expected `transaction NAME arrives TIME deadline TIME`"
  bad_time        | "a time has to be a whole number from 0 to 2^63 - 1"
  early_deadline  | "the deadline is before the arrival"
  duplicate_name  | "an earlier transaction has this name"
  no_steps        | "this transaction has no steps"
  stray_step      | "a step has to come after a `transaction` line"
  bad_step        | "expected `read KEY`, `set KEY VALUE`, `add KEY AMOUNT`, `delete KEY`, `release KEY`, `work`, `expect TEST` or `if TEST`"
  bad_cost        | "a step has to end with `cost TICKS`, a whole number from 1 to 2^63 - 1"
  inline_comment  | "a comment needs a line to itself, and a value can't have `cost NUMBER #` in it"
  bad_amount      | "an amount has to be a whole number that fits in 64 bits"
  bad_test        | "a test is a key, and then `= VALUE`, `!= VALUE`, `>= NUMBER`, `is missing`, `is present` or `is unchanged`"
  bad_number      | "`>=` needs a whole number that fits in 64 bits"
  bad_endif       | "`endif` has a line to itself, with no cost"
  stray_endif     | "this `endif` has no `if` to close"
  empty_block     | "this `if` has no steps before its `endif`"
  unclosed_if     | "this `if` has no `endif` in its transaction"
  after_release   | "this step comes after a `release` of its key"
  total_too_large | "this transaction's costs add up to more than 2^63 - 1"
}

pub data Mistake { line_number: Int, problem: Problem }

// Returns the transactions in the order that they're written. Each has at least one step.
pub fn parse(source: [u8]) -> List<Transaction> {
  var transactions = List<Transaction>(), names = Set<Text>()
  var line_number = 0, current: Unfinished? = none
  for bytes in (source.strip_prefix(byte_order_mark) else source).split('\n') {
    line_number += 1
    line = printable(bytes.trim()) else fail Mistake { line_number, problem: :not_text }
    if line.is_empty() or line.starts_with("#") { continue }

    if line.words().first() == "transaction" {
      if current.take() is some(last) { transactions.push(last.finish()) }
      plan = parse_header(line) catch problem { fail Mistake { line_number, problem } }
      if not names.add(plan.name) { fail Mistake { line_number, problem: :duplicate_name } }
      current = Unfinished { plan, line_number }
    } else {
      edit unfinished = current else fail Mistake { line_number, problem: :stray_step }
      if line == "endif" {
        unfinished.close_block(line_number)
      } else {
        unfinished.add_step(parse_step(line), line_number) catch problem {
          fail Mistake { line_number, problem }
        }
      }
    }
  }

  if current.take() is some(last) { transactions.push(last.finish()) }
  transactions
}

// An `if` whose block is still being read. `cost_so_far` is that of the steps up to its block.
data OpenIf { step_index: Size, cost_so_far: Ticks, line_number: Int }

// A transaction that's being read. `open` has the innermost `if` last, and `released` has the key
// of each `release` so far.
type Unfinished {
  plan: Transaction,
  line_number: Int,
  open: List<OpenIf> = [],
  released: Set<Text> = Set(),
}
  claim every step in @plan.steps {
    if step.action is :release(key) { @released.has(key) }
  }

  // Each open `if` has the right cost, they're in order, and none is inside a closed block.
  claim every start in @open {
    start.step_index < @plan.steps.size
      and start.cost_so_far == @plan.steps[..start.step_index + 1].sum(step => step.cost)
  }
  claim every a in 0..@open.size, b in a + 1..@open.size {
    @open[a].step_index < @open[b].step_index
  }
  claim every start in @open {
    every at: Int {
      if at < start.step_index { block_end(@plan.steps, at) <= start.step_index }
    }
  }

fn Unfinished.add_step(edit self, take step: Step, line_number: Int) {
  proved require step.guards_nothing()

  if step.action.key() is some(key) and @released.has(key) { fail Problem.after_release }
  if step.action is :release(key) { _ = @released.add(key) }

  opens_block = step.action is :branch(_, _, _)
  step_index = @plan.steps.size
  @plan.add_step(step)
  if opens_block {
    @open.push(OpenIf { step_index, cost_so_far: @plan.cost, line_number })
  }
}

fn Unfinished.close_block(edit self, line_number: Int) {
  start = @open.pop() else fail Mistake { line_number, problem: :stray_endif }
  size = @plan.steps.size - start.step_index - 1
  if size == 0 {
    fail Mistake { line_number: start.line_number, problem: :empty_block }
  }

  if edit @plan.steps[start.step_index].action is :branch(_, _, block) {
    block = Block { size, cost: @plan.cost - start.cost_so_far }
  }
}

fn Unfinished.finish(take self) -> Transaction {
  if @plan.steps.is_empty() {
    fail Mistake { line_number: @line_number, problem: :no_steps }
  }

  if @open.first() is some(start) {
    fail Mistake { line_number: start.line_number, problem: :unclosed_if }
  }

  @plan
}

const byte_order_mark: [u8] = [0xEF, 0xBB, 0xBF]

// Names, keys and values are printed as they are, so they mustn't be able to drive a terminal.
fn printable(bytes: [u8]) -> Str? {
  line = try bytes.utf8()
  for char in line.chars {
    if char != '\t' and char.is_unsafe_to_print() { return none }
  }

  line
}

fn parse_header(line: Str) -> Transaction {
  words = line.words().list()
  [_, name, "arrives", from, "deadline", to] = words else fail Problem.bad_header
  (arrival, deadline) = (parse_time(from), parse_time(to))
  if deadline < arrival { fail Problem.early_deadline }
  Transaction { name, arrival, deadline, steps: [], cost: 0 }
}

fn parse_time(word: Str) -> Ticks {
  number = word.to_int() else fail Problem.bad_time
  Ticks.of(number) else fail Problem.bad_time
}

spec fn Step.guards_nothing(self) -> Bool {
  if @action is :branch(_, _, block) { block.size == 0 and block.cost == 0 } else { true }
}

fn Transaction.add_step(edit self, take step: Step) {
  proved require step.guards_nothing()
  proved require every earlier in @steps {
    if earlier.action is :release(key) { step.action.key() != key }
  }

  @cost = @cost.checked_add(step.cost) else fail Problem.total_too_large
  @steps.push(step)
}

fn parse_step(line: Str) -> Step {
  claim if succeeds { result.guards_nothing() }

  words = line.words().list()
  if words.first() == "endif" { fail Problem.bad_endif }
  [.., "cost", ticks] = words else fail Problem.bad_cost
  number = ticks.to_int() else fail Problem.bad_cost
  cost = Cost.of(number) else fail Problem.bad_cost
  Step { action: parse_action(line.trim_suffix(ticks).trim_end().trim_suffix("cost").trim()), cost }
}

fn parse_action(text: Str) -> Action {
  // The third part is all the rest, so a value keeps its spaces.
  match text.words_n(3) {
    ["read", key] => :read(key)
    ["set", key, value] => :set(key, parse_value(value))
    ["add", key, amount] => :add(key, amount.to_int() else fail Problem.bad_amount)
    ["delete", key] => :delete(key)
    ["release", key] => :release(key)
    ["work"] => :work
    ["expect", ..] => {
      (key, test) = parse_test(text.trim_prefix("expect"))
      :expectation(key, test)
    }
    ["if", ..] => {
      (key, test) = parse_test(text.trim_prefix("if"))
      :branch(key, test, Block { size: 0, cost: 0 })  // Its `endif` fills this in.
    }
    else => fail Problem.bad_step
  }
}

fn parse_test(text: Str) -> (Text, Test) {
  match text.words_n(3) {
    [key, "=", value] => (key, :equals(parse_value(value)))
    [key, "!=", value] => (key, :differs(parse_value(value)))
    [key, ">=", number] => (key, :at_least(number.to_int() else fail Problem.bad_number))
    [key, "is", "missing"] => (key, :missing)
    [key, "is", "present"] => (key, :present)
    [key, "is", "unchanged"] => (key, :unchanged)
    else => fail Problem.bad_test
  }
}

// A value runs up to the line's last `cost`. So if a comment after the step ended in a cost too,
// the real cost and the start of the comment would be taken for the end of the value.
fn parse_value(text: Str) -> Text {
  if not text.has('#') { return text }

  words = text.words().list()
  for at in 1..words.size {
    (number, comment) = words[at].cut('#')
    is_before_comment = comment is not none or words.get(at + 1)?.starts_with("#") == true
    if words[at - 1] == "cost" and is_whole_number(number) and is_before_comment {
      fail Problem.inline_comment
    }
  }

  text
}

// It may have a sign, and be of any size.
fn is_whole_number(word: Str) -> Bool {
  digits = word.strip_prefix("+") else word.trim_prefix("-")
  not digits.is_empty() and digits.bytes.all(byte => byte.is_digit())
}
