const gate = Obstacle { holder: 7, key: "gate" }

test "gaps are put down to more urgent work, and a wait that carries on is one loss" {
  var account = Account(10)
  account.waited(12, 1, gate)
  account.waited(13, 2, gate)
  account.ran(15, 3)
  account.waited(18, 1, gate)
  account.catch_up(25)
  expect account.progress == 3
  expect account.losses == [
    Loss { ticks: 2, until: 12, cause: :outranked },
    Loss { ticks: 3, until: 15, cause: :waited(gate) },
    Loss { ticks: 1, until: 19, cause: :waited(gate) },
    Loss { ticks: 6, until: 25, cause: :outranked },
  ]
}

test "an abort turns progress into a loss" {
  conflict = Conflict { waiter: 0, obstacle: gate, waiter_spare: 1, holder_remaining: 5 }
  var account = Account(0)
  account.ran(0, 4)
  account.aborted(4, conflict)
  account.catch_up(4)
  expect account.progress == 0
  expect account.losses == [Loss { ticks: 4, until: 4, cause: :undone(conflict) }]
}
