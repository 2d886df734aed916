// Transaction n's steps are `plans[n]`, in which "a" reads the key a, and "A" writes it.
type Table { plans: List<Text>, locks: Locks = Locks {} }

fn Table.ask(edit self, id: Id, step_index: Size) -> Obstacle? {
  steps = @plans[id].words().map(word => {
    key = word.lower_ascii()
    Step { action: if word == key { :read(key) } else { :delete(key) }, cost: 1 }
  })

  @locks.acquire(id, steps, step_index)
}

test "a writer keeps everyone else out until it lets go" {
  var t = Table { plans: [each("a", "A"), "A A"] }
  expect t.ask(1, 0) is none and t.ask(1, 1) is none
  expect t.ask(0, 0) == Obstacle { holder: 1, key: "a" }
  t.locks.release_all(1)
  expect t.ask(0, 0) is none
  expect t.ask(1, 0) == Obstacle { holder: 0, key: "a" }
}

test "readers share a key, and a writer meets the most urgent of them first" {
  var t = Table { plans: ["A", "a", "a"] }
  expect t.ask(2, 0) is none and t.ask(1, 0) is none
  expect t.ask(0, 0) == Obstacle { holder: 1, key: "a" }
  t.locks.release_all(1)
  expect t.ask(0, 0) == Obstacle { holder: 2, key: "a" }
}

test "a key that will be written is locked for writing when it's read" {
  var t = Table { plans: ["a", "a A"] }
  expect t.ask(1, 0) is none
  expect t.ask(0, 0) == Obstacle { holder: 1, key: "a" }
}

test "a lock isn't taken before its step" {
  var t = Table { plans: ["B", "A B"] }
  expect t.ask(1, 0) is none and t.ask(0, 0) is none
  expect t.ask(1, 1) == Obstacle { holder: 0, key: "b" }
}
