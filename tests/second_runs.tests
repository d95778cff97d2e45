// A quota belongs to a run, and not to the tree that it leaves.
import faketree { Error, Tree }

test "a file can be added to a run's tree, and only the next start checks its bytes" {
  var first = Tree.new().start(permitted: ["/"], quota: 10)
  first.write("/tool", "12345678")
  var tree = copy first.tree
  tree.add_file("/notes", "12345")
  expect tree.used_space() == 13
  expect tree.start(permitted: ["/"], quota: 12) fails Error {
    operation: :start,
    reason: :full,
    ..,
  }

  expect tree.start(permitted: ["/"], quota: 13).free_space() == 0

  expect first.free_space() == 2
  expect first.write("/more", "123") fails Error { reason: :full, .. }
}

test "a deleted file that a run left open doesn't limit its tree, or the next run" {
  var first = Tree.new().start(permitted: ["/"], quota: 10)
  first.append(first.open("/t", :create), "12345678")
  first.remove("/t")
  var tree = copy first.tree
  tree.add_file("/notes", "12345")
  second = tree.start(permitted: ["/"], quota: 5)
  expect second.tree.used_space() == 5 and second.report().open_handles.is_empty()
}

type Amount = Int where 0 <= it <= 20

test "a second run's space depends only on its own quota, and on the named files" (
  installed: Amount,
  deleted: Amount,
  spare: Amount,
  added: Amount,
  room: Amount,
) {
  var first = Tree.new().start(permitted: ["/"], quota: installed + deleted + spare)
  first.write("/tool", "x".repeat(installed))
  first.resize(first.open("/temp", :create), deleted)
  first.remove("/temp")

  var tree = copy first.tree
  tree.add_file("/home/notes", "x".repeat(added))
  named = installed + added
  if named > 0 {
    expect tree.start(permitted: ["/"], quota: named - 1) fails Error { reason: :full, .. }
  }

  var second = tree.start(permitted: ["/"], quota: named + room)
  expect second.write("/more", "x".repeat(room + 1)) fails Error { reason: :full, .. }
  second.write("/more", "x".repeat(room))
  expect second.free_space() == 0 and first.free_space() == spare
}
