// Transaction n's steps are `plans[n]`, in which "a" reads the key a, "A" writes it, and "-a"
// releases it.
type Table { plans: List<Text>, locks: Locks = Locks {} }

fn Table.steps(self, id: Id) -> List<Step> {
  @plans[id].words().map(word => {
    if word.strip_prefix("-") is some(key) { return Step { action: :release(key), cost: 1 } }
    key = word.lower_ascii()
    Step { action: if word == key { :read(key) } else { :delete(key) }, cost: 1 }
  })
}

fn Table.ask(edit self, id: Id, step_index: Size) -> Obstacle? {
  if @locks.acquire(id, @steps(id), step_index) is :blocked(obstacle) { obstacle } else { none }
}

test "a writer keeps everyone else out until it lets go" {
  var t = Table { plans: [each("a", "A"), "A A"] }
  expect t.ask(1, 0) is none and t.ask(1, 1) is none
  expect t.ask(0, 0) == Obstacle { holder: 1, key: "a" }
  t.locks.retire(1)
  expect t.ask(0, 0) is none
  expect t.ask(1, 0) == Obstacle { holder: 0, key: "a" }
}

test "readers share a key, and a writer meets the most urgent of them first" {
  var t = Table { plans: ["A", "a", "a"] }
  expect t.ask(2, 0) is none and t.ask(1, 0) is none
  expect t.ask(0, 0) == Obstacle { holder: 1, key: "a" }
  t.locks.retire(1)
  expect t.ask(0, 0) == Obstacle { holder: 2, key: "a" }
}

test "a key that will be written is locked for writing when it's read" {
  var t = Table { plans: ["a", "a A"] }
  expect t.ask(1, 0) is none
  expect t.ask(0, 0) == Obstacle { holder: 1, key: "a" }
}

test "a lock isn't taken before its step" {
  var t = Table { plans: ["B", "A B"] }
  expect t.ask(1, 0) is none and t.ask(0, 0) is none
  expect t.ask(1, 1) == Obstacle { holder: 0, key: "b" }
}

test "a free lock is refused if taking it would end in a deadlock" {
  var t = Table { plans: ["B A", "A B"] }
  expect t.ask(1, 0) is none
  expect t.ask(0, 0) == Obstacle { holder: 1, key: "a", is_early: true }
  expect t.ask(1, 1) is none
  t.locks.retire(1)
  expect t.ask(0, 0) is none and t.ask(0, 1) is none
}

test "a circle of three is seen too" {
  var t = Table { plans: ["C A", "A B", "B C"] }
  expect t.ask(2, 0) is none and t.ask(1, 0) is none
  expect t.ask(0, 0) == Obstacle { holder: 1, key: "a", is_early: true }
}

test "one that starts over holds nothing, and still meets a lock early" {
  var t = Table { plans: ["B A", "A B"] }
  expect t.ask(1, 0) is none
  t.locks.start_over(1)
  expect t.ask(0, 0) is none
  expect t.ask(1, 0) == Obstacle { holder: 0, key: "b", is_early: true }
  expect t.ask(0, 1) is none
}

test "a skipped step makes no circle, until its transaction starts over" {
  var t = Table { plans: ["B A", "A B C"] }
  expect t.ask(1, 0) is none and t.ask(0, 0) is not none
  t.locks.move_to(1, 2)
  expect t.ask(0, 0) is none
  t.locks.start_over(1)
  expect t.ask(1, 0) == Obstacle { holder: 0, key: "b", is_early: true }
}

test "a holder is only met early over a key that's still needed" {
  var t = Table { plans: ["x A C B", "A B C"] }
  expect t.ask(0, 0) is none and t.ask(1, 0) is none and t.ask(1, 1) is none
  t.locks.move_to(0, 2)
  expect t.ask(0, 2) == Obstacle { holder: 1, key: "b", is_early: true }
}

test "a key that only a skipped step writes is still locked for writing" {
  var t = Table { plans: ["a", "x A a"] }
  expect t.ask(1, 0) is none
  t.locks.move_to(1, 2)
  expect t.ask(1, 2) is none
  expect t.ask(0, 0) == Obstacle { holder: 1, key: "a" }
}

test "readers who cross aren't a deadlock" {
  var t = Table { plans: ["b A", "A b"] }
  expect t.ask(1, 0) is none and t.ask(0, 0) is none
}

test "a release frees one key, and other readers keep their locks" {
  var t = Table { plans: ["A", "a b -a", "a", "B"] }
  expect not t.locks.release(1, "a")
  expect t.ask(1, 0) is none and t.ask(1, 1) is none and t.ask(2, 0) is none
  expect t.locks.release(1, "a") and not t.locks.release(1, "a")
  expect t.ask(0, 0) == Obstacle { holder: 2, key: "a" }
  expect t.ask(3, 0) == Obstacle { holder: 1, key: "b" }
}

test "a holder is only met early over the keys that it hasn't released" {
  var t = Table { plans: ["X A B C", "a b c -a -b -c X"] }
  for step_index in 0..3 { expect t.ask(1, step_index) is none }
  var held: List<Text> = ["a", "b", "c"]
  while not held.is_empty() {
    expect t.ask(0, 0) is some(met) and met.is_early and held.has(met.key)
    expect t.locks.release(1, held.remove(each(0..held.size)))
  }

  expect t.ask(0, 0) is none
}

test "a released key makes no circle, until its transaction starts over" {
  var t = Table { plans: ["A B", "b a -a c"] }
  expect t.ask(1, 0) is none and t.ask(1, 1) is none
  t.locks.move_to(1, 3)
  expect t.locks.release(1, "a")
  expect t.ask(0, 0) is none and t.ask(0, 1) == Obstacle { holder: 1, key: "b" }
  t.locks.start_over(1)
  expect t.ask(1, 0) == Obstacle { holder: 0, key: "a", is_early: true }
}

type Use = read_a | read_b | read_c | write_a | write_b | write_c
type Player = Int where 0 <= it < 4
type Move = step(Player) | abort(Player) | leave(Player)

fn Use.word(self) -> Str { ["a", "b", "c", "A", "B", "C"][Int(self)] }

test "after any moves, everyone can still finish" (uses: [[Use; 3]; 4], moves: List<Move>) {
  var t = Table { plans: uses.map(plan => plan.map(use => use.word()).join(" ")) }
  var done: [Size; 4] = [0; 4]
  for move in moves {
    match move {
      :step(id) => if done[id] < 3 and t.ask(id, done[id]) is none { done[id] += 1 }
      :abort(id) => {
        t.locks.start_over(id)
        done[id] = 0
      }
      :leave(id) => {
        t.locks.retire(id)
        done[id] = 0
      }
    }
  }

  // Unless they're stuck, each round takes at least one of the 12 steps or 4 commits.
  for _ in 0..16 {
    for id in 0..4 {
      if done[id] == 3 { t.locks.retire(id) } else if t.ask(id, done[id]) is none { done[id] += 1 }
    }
  }

  expect done == [3; 4] and t.locks.members.is_empty()
  expect t.locks.by_key.all((_, lock) => lock.holders.is_empty() and lock.expected.is_empty())
}
