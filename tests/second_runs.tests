// A quota belongs to a run, and not to the tree that it leaves.
import faketree { Error, Tree }

test "a file can be added to a run's tree, and only the next start checks its bytes" {
  var first = Tree.new().start(permitted: ["/"], quota: 10)
  first.write("/tool", "12345678")
  var tree = copy first.tree
  tree.add_file("/notes", "12345")
  expect tree.used_space() == 13
  expect tree.start(permitted: ["/"], quota: 12) fails Error {
    operation: :start,
    reason: :full,
    ..,
  }

  expect tree.start(permitted: ["/"], quota: 13).free_space() == 0

  expect first.free_space() == 2
  expect first.write("/more", "123") fails Error { reason: :full, .. }
}

test "a deleted file that a run left open doesn't limit its tree, or the next run" {
  var first = Tree.new().start(permitted: ["/"], quota: 10)
  first.append(first.open("/t", :create), "12345678")
  first.remove("/t")
  var tree = copy first.tree
  tree.add_file("/notes", "12345")
  second = tree.start(permitted: ["/"], quota: 5)
  expect second.tree.used_space() == 5 and second.report().open_handles.is_empty()
}
