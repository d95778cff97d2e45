import faketree { Error, Tree }

test "a link's target starts at the root, or else at the link's folder" {
  var tree = Tree.new()
  tree.add_file("/data/v2/notes", "x")
  tree.add_link("/data/current", each("/data/v2", "v2", "./v2/", "../data/v2"))
  expect tree.read("/data/current/notes") == "x".bytes
  expect tree.used_space() == 1
}

test "two dots after a link go up from its target" {
  var tree = Tree.new()
  tree.add_file("/real/secret", "real")
  tree.add_folder("/real/inner")
  tree.add_file("/app/secret", "app")
  tree.add_link("/app/link", "/real/inner")
  expect tree.read("/app/link/../secret") == "real".bytes
}

test "a loop of links gives an error" {
  var tree = Tree.new()
  tree.add_link("/self", "self")
  tree.add_link("/ping", "/pong")
  tree.add_link("/pong", "ping")
  tree.add_link("/growing", "growing/more")
  path = each("/self", "/ping", "/pong/file", "/growing", "/self/..")
  expect tree.read(path) fails Error { reason: :link_loop, .. }
  expect tree.read_link("/ping") == "/pong"
}

test "using a link twice isn't a loop" {
  var tree = Tree.new()
  tree.add_file("/a/notes", "x")
  tree.add_link("/a/here", ".")
  expect tree.read("/a/here/here/here/notes") == "x".bytes
}

// Walking every use of every link would take 2^200 steps.
test "a long chain of links that each use the next one twice is resolved at once" {
  var tree = Tree.new()
  tree.add_file("/end/notes", "x")
  tree.add_link("/200", "/end")
  for n in 0..200 { tree.add_link("/{n}", "{n + 1}/../{n + 1}") }
  expect tree.read("/0/notes") == "x".bytes
}

test "a dangling link is there, but leads nowhere" {
  var tree = Tree.new()
  tree.add_link("/link", "nowhere")
  expect tree.read_link("/link") == "nowhere"
  expect tree.read("/link") fails Error { reason: :missing, .. }
  expect tree.add_file(each("/link", "/link/file"), "") fails Error { reason: :exists, .. }
  expect tree.add_folder("/link") fails Error { reason: :exists, .. }
}

test "only a link has a target, and it has to be a path" {
  var tree = Tree.new()
  expect tree.read_link("/") fails Error { reason: :not_link, .. }
  expect tree.add_link("/link", each("", "a\0")) fails Error { reason: :invalid, .. }
}

test "a loop of links is an error for a run too, but its links can be removed" {
  var tree = Tree.new()
  tree.add_link("/ping", "pong")
  tree.add_link("/pong", "ping")
  expect tree.start(permitted: ["/ping"], quota: 9) fails Error { reason: :link_loop, .. }
  var run = tree.start(permitted: ["/"], quota: 9)
  expect run.write("/ping", "x") fails Error { reason: :link_loop, .. }
  expect run.make_folders("/ping/a") fails Error { reason: :link_loop, .. }
  run.remove("/pong")
  run.write("/ping", "x")
  expect "{run.report()}" == "modified /pong"
}
