test "the latest commit of a key counts, unless it came by the tick of the arrival" {
  var history = History()
  history.watch(["a", "b", "c"].map(key => Step { action: :expectation(key, :unchanged), cost: 1 }))
  history.note(Commit { id: 1, at: 3 }, Map.of_pairs([("a", some("1")), ("b", none)]))
  history.note(Commit { id: 0, at: 5 }, Map.of_pairs([("a", some("1"))]))
  expect history.change_since(each(2, 4), "a") == Commit { id: 0, at: 5 }
  expect history.change_since(2, "b") == Commit { id: 1, at: 3 }
  expect history.change_since(3, "b") is none and history.change_since(0, "c") is none
}
