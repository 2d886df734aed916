import random
import tasks

const sample = """
  # Every kind of step.
  transaction rebook arrives 3 deadline 20
    read gate/UA17 cost 1
    set note  low  cost 2 fare\tcost 2

    add seats -4 cost 3
    delete standby cost 4
    work cost 5
    release gate/UA17 cost 6
  transaction idle arrives 0 deadline 0
  work cost 1
  transaction guarded arrives 0 deadline 99
    if gate is unchanged cost 1
      if seats >= 2 cost 2
        expect note != full cost 4
      endif
      work cost 8
    endif
    work cost 16
  """

test "reads each transaction and its steps" {
  [rebook, idle, guarded] = parse(sample) else panic("expected three transactions")
  expect (rebook.name, rebook.arrival, rebook.deadline, rebook.cost) == ("rebook", 3, 20, 21)
  expect rebook.steps == [
    Step { action: :read("gate/UA17"), cost: 1 },
    Step { action: :set("note", "low  cost 2 fare"), cost: 2 },
    Step { action: :add("seats", -4), cost: 3 },
    Step { action: :delete("standby"), cost: 4 },
    Step { action: :work, cost: 5 },
    Step { action: :release("gate/UA17"), cost: 6 },
  ]
  expect (idle.name, idle.deadline, idle.cost) == ("idle", 0, 1)
  expect guarded.cost == 31
    and guarded.steps.map(step => copy step.action) == [
      :branch("gate", :unchanged, Block { size: 3, cost: 14 }),
      :branch("seats", :at_least(2), Block { size: 1, cost: 4 }),
      :expectation("note", :differs("full")),
      :work,
      :work,
    ]
}

test "a script may be empty, or come from Windows" {
  expect parse("").is_empty()
  expect parse(concat([byte_order_mark, sample.replace("\n", "\r\n")])) == parse(sample)
}

fn mistake_in(source: [u8]) -> (Int, Problem)? {
  _ = parse(source) catch mistake { return (mistake.line_number, mistake.problem) }
  none
}

const header = "transaction a arrives 0 deadline 9\n"
const opened = "transaction a arrives 0 deadline 9\nif a is missing cost 1\n"

test parse_action {
  "expect note = low  cost 2 fare" => :expectation("note", :equals("low  cost 2 fare"))
  "expect\tis  !=  is missing"     => :expectation("is", :differs("is missing"))
  "expect expect >= -4"            => :expectation("expect", :at_least(-4))
  "expect a is  missing"           => :expectation("a", :missing)
  "expect a is unchanged"          => :expectation("a", :unchanged)
  "expect a is present"            => :expectation("a", :present)
}

test mistake_in {
  "transaction a arrives 0"                    => (1, :bad_header)
  "transaction a arrives -1 deadline 9"        => (1, :bad_time)
  "transaction a arrives 0 deadline 9223372036854775808" => (1, :bad_time)
  "transaction a arrives 5 deadline 4"         => (1, :early_deadline)
  "{header}work cost 1\n{header}work cost 1"   => (3, :duplicate_name)
  "\n{header}"                                 => (2, :no_steps)
  "{header}transaction b arrives 0 deadline 9" => (1, :no_steps)
  "work cost 1"                                => (1, :stray_step)
  "{header}set gate cost 1"                    => (2, :bad_step)
  "{header}read a b cost 1"                    => (2, :bad_step)
  "{header}release cost 1"                     => (2, :bad_step)
  "{header}release a b cost 1"                 => (2, :bad_step)
  "{header}release a"                          => (2, :bad_cost)
  "{header}cost 1"                             => (2, :bad_step)
  "{header}work"                               => (2, :bad_cost)
  "{header}work cost 0"                        => (2, :bad_cost)
  "{header}set a b cost 1 # was cost 3"        => (2, :inline_comment)
  "{header}set a cost 0 # cost 3"              => (2, :inline_comment)
  "{header}expect a != cost -1# cost 3"        => (2, :inline_comment)
  "{header}set a #1 cost 99999999999999999999 #2 cost 3" => (2, :inline_comment)
  "{header}add seats two cost 1"               => (2, :bad_amount)
  "{header}expect cost 1"                      => (2, :bad_test)
  "{header}expect a = cost 1"                  => (2, :bad_test)
  "{header}expect a > 1 cost 1"                => (2, :bad_test)
  "{header}expect a is missing now cost 1"     => (2, :bad_test)
  "{header}expect a is missing"                => (2, :bad_cost)
  "{header}expect a >= 1 2 cost 1"             => (2, :bad_number)
  "{header}expect a >= 9223372036854775808 cost 1" => (2, :bad_number)
  "{header}if a cost 1\nwork cost 1\nendif"    => (2, :bad_test)
  "endif"                                      => (1, :stray_step)
  "{opened}work cost 1\nendif\nendif"          => (5, :stray_endif)
  "{opened}work cost 1\nendif cost 1"          => (4, :bad_endif)
  "{opened}# Nothing.\n\nendif"                => (2, :empty_block)
  "{opened}if b = 1 cost 1\nendif\nendif"      => (3, :empty_block)
  "{opened}"                                   => (2, :unclosed_if)
  "{opened}if b = 1 cost 1\nwork cost 1"       => (2, :unclosed_if)
  "{opened}work cost 1\ntransaction b arrives 0 deadline 9\nendif" => (2, :unclosed_if)
  "{header}work cost 9223372036854775807\nwork cost 1" => (3, :total_too_large)
  "{header}set a \u{1b}[2J cost 1"             => (2, :not_text)
  [0xFF]                                       => (1, :not_text)
}

test "no step on a key comes after its release, even if a block might skip either" {
  step = each("read k", "set k 1", "add k 1", "delete k", "release k", "expect k = 1", "if k = 1")
  expect mistake_in("{header}release k cost 1\nwork cost 1\n{step} cost 1") == (4, :after_release)
  expect mistake_in("{opened}release k cost 1\nendif\n{step} cost 1") == (5, :after_release)
  expect mistake_in("{header}release k cost 1\nif a = 1 cost 1\n{step} cost 1\nendif")
    == (4, :after_release)
}

test "a release doesn't rule out other keys, or its key in other transactions" {
  expect mistake_in("{header}release k cost 1\nset j k cost 1\nrelease j cost 1") is none
  expect mistake_in("{header}release k cost 1\ntransaction b arrives 0 deadline 9\nread k cost 1")
    is none
}

// Up to five of these words, with any blanks between them.
fn draw_words(edit rng: random.Rng, words: [Text]) -> Text {
  var text = ""
  for _ in 0..rng.below(6) {
    text.add(words[rng.below(words.size)])
    text.add([" ", "  ", "\t"][rng.below(3)])
  }

  text
}

const steps_before_values: List<Text> = [
  "set k", "set cost", "expect k =", "expect k !=", "if k =", "if k !=",
]

fn script_with(line: Str) -> Text {
  "{header}{line}\nwork cost 1\n{if line.starts_with("if") { "endif" } else { "" }}"
}

test "a comment after a step never becomes part of the step" (seed: u64) {
  var rng = random.new(seed)
  words: List<Text> = ["cost", "3", "#", "#1", "was", "cost 2"]
  other_step =
    each("read k", "add k 1", "delete k", "release k", "work", "if k >= 1", "if k is missing")
  for start in steps_before_values {
    cost = ["1", "+1", "007", "9223372036854775806"][rng.below(4)]
    ending = "cost{[" ", " \t"][rng.below(2)]}{cost}{["", " ", "\t "][rng.below(3)]}"
    comment = "#{draw_words(edit rng, words)}{["", " cost 3"][rng.below(2)]}"
    for step in ["{start} {draw_words(edit rng, words)}", "{other_step} "] {
      expect mistake_in(script_with("{step}{ending}{comment}")) is some((2, _))
    }
  }
}

test "a value is kept as it's written if no cost in it comes just before a #" (seed: u64) {
  var rng = random.new(seed)
  words: List<Text> = [
    "5", "#", "#5", "5#", "cost #", "cost 5 each", "cost 5x#", "cost 1.5 #", "cost - #", "cost5 #",
    "Cost 5 #", "costs 5 #", "low-cost 5 #", "#cost 5 #",
  ]

  value = "{draw_words(edit rng, words)}{each("x", "cost", "cost 5")}"
  action = parse(script_with("{each(steps_before_values)} {value} cost 1"))[0].steps[0].action
  expect action is :set(_, kept) and kept == value
    or action is :expectation(_, test) | :branch(_, test, _)
      and (test == :equals(value) or test == :differs(value))
}

test "a damaged script is read or refused, and nothing worse" (position: u16, new_byte: u8?) {
  var source = copy sample.bytes
  index = Int(position) % source.size
  if new_byte is some(byte) { source[index] = byte } else { source.truncate(index) }
  _ = tasks.isolated(limits: tasks.Limits { cpu: :total(1s) }, () => mistake_in(source))
}
