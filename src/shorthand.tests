import ./script { Transaction }

// Reads transactions that are written as "NAME ARRIVAL DEADLINE: STEP, STEP", where a step is
// "ACTION COST".
pub fn parse(transactions: [Text]) -> List<Transaction> {
  var source = ""
  for transaction in transactions {
    (header, some(steps)) = transaction.cut(':') else panic("expected a colon")
    [name, arrival, deadline] = header.words().list() else panic("expected three words")
    source.add("transaction {name} arrives {arrival} deadline {deadline}\n")
    for step in steps.split(',') {
      (action, some(cost)) = step.cut_last(' ') else panic("expected a cost")
      source.add("{action} cost {cost}\n")
    }
  }

  script.parse(source)
}
