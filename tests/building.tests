import faketree { Error, Stat, Tree }

test "a file is added along with the folders above it" {
  var tree = Tree.new()
  tree.add_file("/a/b/notes", "hello")
  tree.add_file("/a/empty", "")
  expect tree.read("/a/b/notes") == "hello".bytes and tree.read("/a/empty").is_empty()
  expect tree.read("/a/b") fails Error { operation: :read, path: "/a/b", reason: :is_folder }
  expect tree.used_space() == 5
}

test "a path can be spelled in many ways" {
  var tree = Tree.new()
  tree.add_file("/a/b", "x")
  expect tree.read(each("a/b", "//a///b", "./a/./b", "/a/../a/b", "/../../a/b")) == "x".bytes
}

test "each name on the way has to be a folder that exists" {
  var tree = Tree.new()
  tree.add_file("/a/b", "x")
  expect tree.read(each("/a/b/", "/a/b/.", "/a/b/../b")) fails Error { reason: :not_folder, .. }
  expect tree.read(each("", "/c", "/c/../a/b")) fails Error { reason: :missing, .. }
  expect tree.read("/a\0") fails Error { reason: :invalid, .. }
}

test "a folder can be added twice, but nothing is replaced" {
  var tree = Tree.new()
  tree.add_file("/a/b", "x")
  tree.add_folder(each("/", "/a", "/a/"))
  file = each("/a/b", "/a/b/")
  expect tree.add_file(each("/a", file), "y") fails Error { reason: :exists, .. }
  expect tree.add_link(file, "c") fails Error { reason: :exists, .. }
  expect tree.add_folder(file) fails Error { reason: :exists, .. }
  expect tree.read("/a/b") == "x".bytes
}

test "a refused addition leaves no folders behind" {
  var tree = Tree.new()
  expect tree.add_file(each("/a/b/", "/a/b/."), "x") fails Error { reason: :is_folder, .. }
  expect tree.add_folder("/a/../b") fails Error { reason: :missing, .. }
  expect tree.read("/a") fails Error { reason: :missing, .. }
}

test "a folder's names are listed in order" {
  var tree = Tree.new()
  for name in ["b", "a", "B"] { tree.add_file("/docs/{name}", "") }
  tree.add_link("/link", "docs")
  expect tree.list(each("/docs", "/link")) == ["B", "a", "b"]
  expect tree.list("/docs/a") fails Error { reason: :not_folder, .. }
}

test "stat describes a link or what it leads to" {
  var tree = Tree.new()
  tree.add_file("/docs/a", "abc")
  tree.add_link("/link", "docs/a")
  tree.add_link("/dangling", "nowhere")
  expect tree.stat("/docs") == Stat { kind: :folder, size: 0 }
  expect tree.stat("/link") == Stat { kind: :file, size: 3 }
  expect tree.stat_no_follow(each("/link", "/dangling")) == Stat { kind: :link, size: 0 }
  expect tree.stat(each("/dangling", "/no/such/file")) is none
}
