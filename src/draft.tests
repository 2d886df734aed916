const committed: Records = Map.of_pairs([("gate", "B22"), ("seats", "10")])

// The transaction arrives at 4.
fn draft_of(take actions: List<Action>) -> Draft {
  var draft = Draft {}
  var earlier = History()
  earlier.watch(actions.map(action => script.Step { action, cost: 1 }))
  earlier.note(Commit { id: 0, at: 4 }, Map.of_pairs([("seats", some("10"))]))
  earlier.note(Commit { id: 1, at: 5 }, Map.of_pairs([("gate", some("B22"))]))
  for action in actions { _ = draft.perform(action, committed, earlier, 4) }
  draft
}

test "a transaction reads its own changes" {
  draft =
    draft_of([:read("gate"), :set("gate", "C1"), :read("gate"), :delete("gate"), :read("gate")])
  seen: List<Text?> = ["B22", "C1", none]
  expect draft.remarks == seen.map(value => Remark.reading(Reading { key: "gate", value }))
  expect draft.changes.size == 1 and draft.changes.get("gate") is some(none)
}

test "an add builds on the latest value, and counts a missing one as 0" {
  draft = draft_of([:add("seats", -3), :work, :add("seats", -8), :add("bags", 2)])
  expect draft.changes == Map.of_pairs([("seats", some("-1")), ("bags", some("2"))])
  expect draft_of([:delete("seats"), :add("seats", 1)]).changes.get("seats") == some(some("1"))
}

test "an add fails on text, and on a sum that doesn't fit" {
  expect draft_of([:add("gate", 1)]) fails :not_a_number("gate")
  expect draft_of([:add("seats", Int.max_value())]) fails :out_of_range("seats")
}

fn passes(key: Str, take test: Test) -> Bool {
  _ = draft_of([:set("padded", "010"), :expectation(key, test)]) catch _ { return false }
  true
}

test passes {
  "gate", :equals("B22")   => true
  "gate", :equals("b22")   => false
  "padded", :equals("10")  => false
  "bags", :equals("0")     => false
  "gate", :differs("B22")  => false
  "padded", :differs("10") => true
  "bags", :differs("0")    => true
  "seats", :at_least(10)   => true
  "seats", :at_least(11)   => false
  "padded", :at_least(10)  => true
  "bags", :at_least(0)     => true
  "bags", :at_least(1)     => false
  "gate", :at_least(-1)    => false
  "gate", :missing         => false
  "bags", :missing         => true
  "gate", :present         => true
  "bags", :present         => false
}

test "a test sees its transaction's own changes, and leaves no reading" {
  expect draft_of([:add("seats", 1), :expectation("seats", :equals("11"))]).remarks.is_empty()
  expect draft_of([:delete("gate"), :expectation("gate", :present)]) fails :unexpected(
    :record(Reading { key: "gate", value: none })
  )
}

test "only another's commit after the arrival is a change" {
  expect passes(each("seats", "bags", "padded"), :unchanged)
  expect draft_of([:delete("gate"), :expectation("gate", :unchanged)]) fails :unexpected(
    :change("gate", Commit { id: 1, at: 5 })
  )
}
