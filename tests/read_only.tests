import faketree { Error, Run, Tree }

fn start(read_only: Str) -> Run {
  var tree = Tree.new()
  tree.add_file("/etc/ssh/key", "secret")
  tree.add_file("/draft", "draft")
  tree.add_link("/link", "/etc/ssh/key")
  tree.make_read_only(read_only)
  tree.start(permitted: ["/"], quota: 100)
}

test "a read-only file can be read, but not written, removed, renamed or replaced" {
  var run = start("/etc/ssh/key")
  expect run.write(each("/etc/ssh/key", "/link"), "x") fails Error { reason: :read_only, .. }
  expect run.remove("/etc/ssh/key") fails Error { reason: :read_only, .. }
  expect run.rename("/etc/ssh/key", "/new") fails Error { reason: :read_only, .. }
  expect run.rename("/draft", "/etc/ssh/key") fails Error { reason: :read_only, .. }
  expect run.read("/link") == "secret".bytes and run.stat("/link")?.is_read_only == true
}

test "a read-only folder gains and loses no names, but its files can be written" {
  var run = start("/etc/ssh")
  expect run.write("/etc/ssh/new", "") fails Error { reason: :read_only, .. }
  expect run.make_folders("/etc/ssh/a/b") fails Error { reason: :read_only, .. }
  expect run.make_link("/etc/ssh/new", "key") fails Error { reason: :read_only, .. }
  expect run.remove("/etc/ssh/key") fails Error { reason: :read_only, .. }
  expect run.rename("/etc/ssh/key", "/new") fails Error { reason: :read_only, .. }
  to = each("/etc/ssh/new", "/etc/ssh/key")
  expect run.rename("/draft", to) fails Error { reason: :read_only, .. }
  run.write("/etc/ssh/key", "changed")
}

test "a read-only link doesn't protect its target" {
  var run = start("/link")
  expect run.remove("/link") fails Error { reason: :read_only, .. }
  run.write("/link", "changed")
}

test "one read-only entry keeps a whole tree from being removed" {
  var run = start(each("/", "/etc", "/etc/ssh", "/etc/ssh/key"))
  run.make_folders("/etc/ssh")
  expect run.remove_tree("/etc") fails Error { reason: :read_only, .. }
  expect run.read("/etc/ssh/key") == "secret".bytes
}

test "a read-only file moves with the folder above it, and stays read-only" {
  var run = start("/etc/ssh/key")
  run.rename("/etc", "/moved")
  expect run.write("/moved/ssh/key", "x") fails Error { reason: :read_only, .. }
}

test "a tree can't be built further in a read-only folder" {
  var tree = Tree.new()
  tree.make_read_only("/")
  expect tree.add_file("/a/b", "") fails Error { reason: :read_only, .. }
  expect tree.list("/").is_empty()
}
