import faketree { Error, Tree }

test "a file is added along with the folders above it" {
  var tree = Tree.new()
  tree.add_file("/a/b/notes", "hello")
  tree.add_file("/a/empty", "")
  expect tree.read("/a/b/notes") == "hello".bytes and tree.read("/a/empty").is_empty()
  expect tree.read("/a/b") fails Error { path: "/a/b", reason: :is_folder }
  expect tree.used_space() == 5
}

test "a path can be spelled in many ways" {
  var tree = Tree.new()
  tree.add_file("/a/b", "x")
  expect tree.read(each("a/b", "//a///b", "./a/./b", "/a/../a/b", "/../../a/b")) == "x".bytes
}

test "each name on the way has to be a folder that exists" {
  var tree = Tree.new()
  tree.add_file("/a/b", "x")
  expect tree.read(each("/a/b/", "/a/b/.", "/a/b/../b")) fails Error { reason: :not_folder, .. }
  expect tree.read(each("", "/c", "/c/../a/b")) fails Error { reason: :missing, .. }
  expect tree.read("/a\0") fails Error { reason: :invalid, .. }
}

test "a folder can be added twice, but nothing is replaced" {
  var tree = Tree.new()
  tree.add_file("/a/b", "x")
  tree.add_folder(each("/", "/a", "/a/"))
  expect tree.add_file(each("/a", "/a/b"), "y") fails Error { reason: :exists, .. }
  expect tree.add_folder("/a/b") fails Error { reason: :exists, .. }
  expect tree.read("/a/b") == "x".bytes
}

test "a refused addition leaves no folders behind" {
  var tree = Tree.new()
  expect tree.add_file("/a/b/", "x") fails Error { reason: :is_folder, .. }
  expect tree.add_folder("/a/../b") fails Error { reason: :missing, .. }
  expect tree.read("/a") fails Error { reason: :missing, .. }
}
