import random
import ./script { Transaction }

// Reads transactions that are written as "NAME ARRIVAL DEADLINE: STEP, STEP", where a step is
// "ACTION COST".
pub fn parse(transactions: [Text]) -> List<Transaction> {
  var source = ""
  for transaction in transactions {
    (header, some(steps)) = transaction.cut(':') else panic("expected a colon")
    [name, arrival, deadline] = header.words().list() else panic("expected three words")
    source.add("transaction {name} arrives {arrival} deadline {deadline}\n")
    for step in steps.split(',') {
      (action, some(cost)) = step.cut_last(' ') else panic("expected a cost")
      source.add("{action} cost {cost}\n")
    }
  }

  script.parse(source)
}

// A few transactions on a few keys. Later arrivals tend to be more urgent, so that they pile up on
// each other's locks.
pub fn crowded(seed: u64) -> List<Transaction> {
  var rng = random.new(seed), transactions = List<Text>()
  key_count = 2 + rng.below(4)
  horizon = 15 + rng.below(60)
  for n in 0..2 + rng.below(6) {
    arrival = 2 * n + rng.below(3)
    deadline = max(arrival, horizon - 4 * n + rng.below(8))
    steps = List.filled_by(1 + rng.below(4), _ => {
      key = "k{rng.below(key_count)}"
      action = match rng.below(8) {
        0..=2 => "read {key}"
        3..=4 => "add {key} {1 + n}"
        5 => "set {key} {100 * n}"
        6 => "delete {key}"
        else => "work"
      }

      "{action} {1 + rng.below(4)}"
    })

    transactions.push("t{n} {arrival} {deadline}: {steps.join(", ")}")
  }

  rng.shuffle(edit transactions)
  parse(transactions)
}
