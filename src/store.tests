import error
import sim
import system { FakeDisk }

with Fs, Disk, FileInfo, FileControl = FakeDisk.new()

fn changes(take pairs: List<(Text, Text?)>) -> Changes { Map.of_pairs(pairs) }

// Releases the log, as the end of the process does.
fn Store.close(take self) { wal.ended(@log) }

test "commits are there when the database is opened again" {
  var store = open("db")
  store.commit("first", changes([("a", "1"), ("b", "2")]))
  store.commit("second", changes([("a", none), ("c", "3")]))
  expected = Contents {
    records: Map.of_pairs([("b", "2"), ("c", "3")]),
    position: Position { commit_count: 2, last_name: "second" },
  }

  expect store.contents == expected
  store.close()
  expect load("db") == expected
  expect open("db").contents == expected
}

test "a checkpoint keeps every record and the position" {
  record_count = each(0, 1, 1000, 1001, 2500)
  var store = open("db")
  store.log.set_checkpoint_size(1)
  store.commit("load", changes(List.filled_by(record_count, n => ("key{n}", some("{n}")))))
  store.commit("large", changes([("scratch", "x".repeat(100_000))]))
  store.commit("larger", changes([("scratch", "y".repeat(200_000))]))
  store.commit("clear", changes([("scratch", none), ("z".repeat(400_000), none)]))
  expected = copy store.contents
  store.close()
  expect expected.records.size == record_count and load("db") == expected
  expect Fs.files.all((_, contents) => not contents.contains("scratch"))
}

test "a power cut keeps each reported commit, and no part of another" {
  var reported = 0
  var store = open("db")
  store.log.set_checkpoint_size(1)
  Disk.power_loss_after = each(0..40)
  for n in 1..=4 {
    value = "{n}".repeat(n * 300)
    store.commit("t{n}", changes([("a", value), ("b", value)])) catch _ { break }
    reported = n
  }

  store.close()
  Disk.restart(each(0..10))
  reopened = open("db")
  after = reopened.contents
  saved = after.position?.commit_count else 0
  expect reported <= saved <= reported + 1
  value = if saved > 0 { some("{saved}".repeat(saved * 300)) } else { none }
  expect after.records.get("a") == value and after.records.get("b") == value
}

test "damage before the last commit is reported" {
  var store = open("db")
  for name in ["alpha", "beta", "gamma"] { store.commit(name, changes([("a", name)])) }
  store.close()
  for _, edit contents in Fs.files {
    if contents.find_bytes("alpha") is some(at) { contents[at] = 'A' }
  }

  expect load("db") fails error.Error { cause: :damaged, .. }
  expect open("db") fails error.Error { cause: :damaged, .. }
}
