import faketree { Error, Run, Tree }

fn start() -> Run {
  var tree = Tree.new()
  tree.add_file("/app/lib/code", "12345")
  tree.add_file("/data/notes", "abc")
  tree.add_link("/app/data", "/data")
  tree.add_folder("/empty")
  tree.start(permitted: ["/"], quota: 8)
}

test "removing a file frees its space" {
  var run = start()
  run.remove("/app/data/notes")
  expect run.list("/data").is_empty() and run.free_space() == 3
  expect run.remove("/data/notes") fails Error { reason: :missing, .. }
}

test "removing a link leaves what it leads to" {
  var run = start()
  expect run.remove_folder("/app/data") fails Error { reason: :not_folder, .. }
  expect run.remove_tree("/app/data/") fails Error { reason: :not_folder, .. }
  run.remove("/app/data")
  expect run.list("/app") == ["lib"] and run.list("/data") == ["notes"]
}

test "a folder is removed only when it's empty" {
  var run = start()
  expect run.remove("/empty") fails Error { reason: :is_folder, .. }
  expect run.remove_folder("/data") fails Error { reason: :not_empty, .. }
  run.remove_folder("/empty/")
  expect run.list("/") == ["app", "data"]
}

test "removing a tree doesn't follow the links in it" {
  var run = start()
  run.remove_tree("/app")
  expect run.list("/") == ["data", "empty"] and run.list("/data") == ["notes"]
  expect run.tree.used_space() == 3
}

test "a path has to end with a name to be removed or renamed" {
  var run = start()
  path = each("/", "/empty/.", "/app/lib/..")
  expect run.remove_tree(path) fails Error { reason: :invalid, .. }
  expect run.rename(path, "/new") fails Error { reason: :invalid, .. }
  expect run.rename("/data", path) fails Error { reason: :invalid, .. }
}

test "a renamed folder takes its contents along" {
  var run = start()
  to = each("/new", "/new/", "/empty")
  run.rename("/app", to)
  expect run.read("{to}/lib/code") == "12345".bytes and run.stat("/app") is none
}

test "a rename replaces a file, and frees its space" {
  var run = start()
  run.rename("/data/notes", "/app/lib/code")
  expect run.read("/app/lib/code") == "abc".bytes and run.tree.used_space() == 3
}

test "a rename replaces a link, and not what it leads to" {
  var run = start()
  run.rename("/app/lib/code", "/app/data")
  expect run.stat_no_follow("/app/data")?.kind == :file and run.list("/data") == ["notes"]
}

test "a rename to the same name does nothing" {
  var run = start()
  run.rename("/data/notes", "/app/data/notes")
  expect run.read("/data/notes") == "abc".bytes
}

test "a rename can't lose a folder's contents, or put a folder inside itself" {
  var run = start()
  expect run.rename("/empty", "/data") fails Error { reason: :not_empty, .. }
  expect run.rename("/empty", "/data/notes") fails Error { reason: :not_folder, .. }
  expect run.rename("/data/notes", "/empty") fails Error { reason: :is_folder, .. }
  expect run.rename("/data/notes", "/new/") fails Error { reason: :not_folder, .. }
  expect run.rename("/app", "/app/lib/app") fails Error { reason: :invalid, .. }
  expect run.rename("/data", "/app/data/inner") fails Error { reason: :invalid, .. }
}
