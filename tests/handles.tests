import faketree { Error, OpenMode, Run, Tree }

fn start() -> Run {
  var tree = Tree.new()
  tree.add_file("/log", "12345")
  tree.add_file("/locked", "")
  tree.make_read_only("/locked")
  tree.add_link("/dangling", "target")
  tree.start(permitted: ["/"], quota: 10)
}

test "a handle reads and writes at an offset" {
  var run = start()
  log = run.open("/log", :update)
  run.write_at(log, 1, "ab")
  run.write_at(log, 7, "c")
  run.append(log, "d")
  run.write_at(log, 99, "")
  expect run.read("/log") == "1ab45\0\0cd".bytes and run.size(log) == 9
  expect run.read_at(log, 1, 2) == "ab".bytes and run.read_at(log, 8, 5) == "d".bytes
  expect run.read_at(log, each(9, 1 << 56), 1 << 56).is_empty()
  run.resize(log, 1)
  run.resize(log, 2)
  expect run.read("/log") == "1\0".bytes and run.free_space() == 8
}

test "the mode says whether a file is made or emptied" {
  var run = start()
  expect run.open("/new", each(:read, :update)) fails Error { reason: :missing, .. }
  expect run.open(each("/log", "/dangling"), :create_new) fails Error { reason: :exists, .. }
  expect run.size(run.open("/log", :open_or_create)) == 5
  expect run.size(run.open("/log", :create)) == 0
  _ = run.open("/new", each(:open_or_create, :create, :create_new))
  _ = run.open("/dangling", :create)
  expect run.list("/") == ["dangling", "locked", "log", "new", "target"]
}

test "a folder can't be opened, and a read-only file only to read" {
  var run = start()
  mode: OpenMode = each(:update, :open_or_create, :create)
  expect run.open("/", mode) fails Error { reason: :is_folder, .. }
  expect run.open("/locked", mode) fails Error { reason: :read_only, .. }
  locked = run.open("/locked")
  expect run.append(locked, "x") fails Error {
    operation: :append,
    path: "/locked",
    reason: :not_writable,
  }
}

test "a deleted file lives, and takes space, until its last handle is closed" {
  var run = start()
  reader = run.open("/log")
  writer = run.open("/log", :update)
  run.remove("/log")
  run.write("/log", "new")
  run.append(writer, "6")
  run.close(writer)
  expect run.read_at(reader, 0, 10) == "123456".bytes and run.read("/log") == "new".bytes
  expect run.tree.used_space() == 9
  expect run.write("/more", "12") fails Error { reason: :full, .. }
  run.close(reader)
  expect run.tree.used_space() == 3
}

test "a handle follows a renamed file, and outlives a replaced one" {
  var run = start()
  old_log = run.open("/log")
  draft = run.open("/draft", :create_new)
  run.rename("/draft", "/log")
  run.append(draft, "new")
  expect run.read("/log") == "new".bytes and run.read_at(old_log, 0, 9) == "12345".bytes
}

test "a closed handle stays closed" {
  var run = start()
  first = run.open("/log")
  run.close(first)
  _ = run.open("/log")
  expect run.size(first) fails Error { reason: :closed, .. }
  expect run.close(first) fails Error { reason: :closed, .. }
}

test "a huge offset or size is refused before any memory is asked for" {
  var run = start()
  log = run.open("/log", :update)
  expect run.write_at(log, each(10, 1 << 50, 1 << 56), "x") fails Error { reason: :full, .. }
  expect run.resize(log, each(11, 1 << 56)) fails Error { reason: :full, .. }
  expect run.read("/log") == "12345".bytes
}

test "a second run doesn't inherit the first one's handles" {
  var first = start()
  log = first.open("/log")
  first.remove("/log")
  var second = first.tree.start(permitted: ["/"], quota: 0)
  _ = second.open("/locked")
  expect second.size(log) fails Error { reason: :closed, .. }
}
