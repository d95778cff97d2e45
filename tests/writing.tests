import faketree { Error, Reason, Tree }

test "a run changes its own copy of the tree" {
  var tree = Tree.new()
  tree.add_file("/notes", "old and long")
  var run = tree.start(permitted: ["/"], quota: 100)
  run.write("/notes", "new")
  run.write("/other", "more")
  expect run.read("/notes") == "new".bytes and run.list("/") == ["notes", "other"]
  expect run.tree.used_space() == 7 and run.free_space() == 93
  expect tree.read("/notes") == "old and long".bytes
}

test "a write needs a file's name, in a folder that exists" {
  var run = Tree.new().start(permitted: ["/"], quota: 100)
  expect run.write(each("/a/b", "/a/", ""), "x") fails Error { reason: :missing, .. }
  expect run.write("/", "x") fails Error { reason: :is_folder, .. }
}

test "a write to a dangling link creates its target" {
  var run = Tree.new().start(permitted: ["/"], quota: 100)
  run.make_link("/link", "target")
  run.write("/link", "x")
  expect run.read("/target") == "x".bytes and run.read_link("/link") == "target"
}

test "a new folder or link needs a free name" {
  var run = Tree.new().start(permitted: ["/"], quota: 100)
  run.make_folder("/a/")
  run.make_link("/dangling", "nowhere")
  taken = each("/", "/a", "/a/..", "/dangling", "/dangling/")
  expect run.make_folder(taken) fails Error { reason: :exists, .. }
  expect run.make_link(taken, "a") fails Error { reason: :exists, .. }
  expect run.make_folder("/b/c") fails Error { reason: :missing, .. }
  run.make_folders("/b/c")
  run.make_folders("/b/c")
  expect run.list("/b") == ["c"]
}

test "the quota can be filled exactly, and a write that's over it writes nothing" {
  var tree = Tree.new()
  tree.add_file("/a", "123")
  var run = tree.start(permitted: ["/"], quota: 5)
  expect run.write("/b", "123") fails Error { operation: :write, path: "/b", reason: :full }
  expect run.write("/a", "abcdef") fails Error { reason: :full, .. }
  expect run.list("/") == ["a"] and run.read("/a") == "123".bytes
  run.write("/b", "12")
  expect run.free_space() == 0
}

test "on a full disk, a file's own space can be reused, and names cost nothing" {
  var tree = Tree.new()
  tree.add_file("/a", "123")
  var run = tree.start(permitted: ["/"], quota: 3)
  run.write("/a", "abc")
  run.write("/empty", "")
  run.make_folder("/folder")
  run.make_link("/link", "/a")
  expect run.read("/link") == "abc".bytes
}

test "a run can't start over its quota" {
  var tree = Tree.new()
  tree.add_file("/a", "123")
  expect tree.start(permitted: ["/"], quota: 2) fails Error { operation: :start, reason: :full, .. }
}

test "a link's path can't end with a slash" {
  var run = Tree.new().start(permitted: ["/"], quota: 100)
  expect run.make_link("/link/", "a") fails Error { reason: :missing, .. }
}

test "a file in a new folder's place exists, with or without a slash after it" {
  var run = Tree.new().start(permitted: ["/"], quota: 100)
  run.write("/logs", "")
  path = each("/logs", "/logs/")
  expect run.make_folder(path) fails Error { reason: :exists, .. }
  expect run.make_folders(path) fails Error { reason: :exists, .. }
}

test "a link's target that ends with a slash is refused as that path would be" {
  var run = Tree.new().start(permitted: ["/"], quota: 100)
  run.write("/file", "x")
  run.make_link("/loop", "loop")
  (target, reason) =
    each(("new/", Reason.missing), ("file/", Reason.not_folder), ("loop/", Reason.link_loop))
  run.make_link("/link", target)
  path = each(target, "/link")
  expect run.write(path, "x") fails error and error.reason == reason
  expect run.open(path, :create) fails error and error.reason == reason
  expect run.copy_file("/file", path) fails error and error.reason == reason
}
