// For a scripted error, a deleted file that's still open is where it was when it lost its name.
import faketree { Error, Fault, Run, Tree }

fn start(permitted: Str = "/") -> Run {
  var tree = Tree.new()
  tree.add_folder("/tmp")
  tree.add_file("/a/f", "x")
  tree.add_folder("/b")
  tree.add_file("/real/log", "old")
  tree.add_file("/real/new", "new")
  tree.add_link("/app", "/real")
  tree.add_file("/etc/x", "x")
  tree.start(permitted: [permitted], quota: 100)
}

test "a full folder stops a write to a file that was removed from it" {
  var tree = Tree.new()
  tree.add_folder("/tmp")
  var run = tree.start(permitted: ["/"], quota: 100)
  spool = run.open("/tmp/spool", :create_new)
  run.remove("/tmp/spool")
  run.script(Fault { reason: :full, operations: [:append], path: each("/tmp", "/", none) })
  expect run.append(spool, "rows") fails Error { path: "/tmp/spool", reason: :full, .. }
  expect run.tree.used_space() == 0
  run.append(spool, "rows")
  expect run.tree.used_space() == 4
  run.close(spool)
  expect run.tree.used_space() == 0 and "{run.report()}" == ""
}

test "a deleted file isn't where it was opened, or where its folder went" {
  var run = start()
  file = run.open("/a/f", :update)
  run.rename("/a/f", "/b/g")
  run.remove("/b/g")
  run.rename("/b", "/c")
  elsewhere = [Fault { reason: :busy, path: "/a" }, Fault { reason: :denied, path: "/c" }]
  for fault in elsewhere { run.script(fault) }
  run.script(Fault { reason: :device_error, path: "/b" })
  expect run.read_at(file, 0, 9) fails Error { reason: :device_error, .. }
  expect run.read_at(file, 0, 9) == "x".bytes and run.report().unused_faults == elsewhere
}

test "a file that was replaced, or removed with its folder, is still struck" {
  var run = start()
  replaced = run.open("/app/log", :update)
  run.rename("/real/new", "/real/log")
  run.script(Fault { reason: :busy, operations: [:append], path: "/app/log" })
  expect run.append(replaced, "!") fails Error { reason: :busy, .. }
  run.append(replaced, "!")
  expect run.read_at(replaced, 0, 9) == "old!".bytes and run.read("/real/log") == "new".bytes

  removed = run.open("/real/log")
  run.remove_tree("/real")
  run.script(Fault { reason: :denied, operations: [:size], path: "/" })
  expect run.size(removed) fails Error { reason: :denied, .. }
  expect run.size(removed) == 3
}

test "a file or a link in its folder's place doesn't hide a deleted file" {
  var run = start()
  log = run.open("/real/log", :update)
  run.remove_tree("/real")
  if each(true, false) { run.write("/real", "") } else { run.make_link("/real", each("b", "real")) }
  run.script(Fault { path: "/b/log" })
  run.append(log, "!")
  run.script(Fault { reason: :busy, path: each("/real/log", "real/", "/app/log") })
  expect run.append(log, "!") fails Error { reason: :busy, .. }
}

test "a script's links are resolved at each call, for a deleted file too" {
  var run = start()
  log = run.open("/app/log", :update)
  run.script(Fault { operations: [:append], path: "/app/log" })
  run.remove("/app/log")
  run.remove("/app")
  run.append(log, "!")
  run.make_link("/app", "real")
  expect run.append(log, "!") fails Error { reason: :device_error, .. }
}

test "a write to a deleted file still isn't an escape" {
  var run = start("/tmp")
  file = run.open("/etc/x", :update)
  run.remove("/etc/x")
  run.append(file, "y")
  expect "{run.report()}" == """
    removed /etc/x
    not permitted: removed /etc/x
    escaped: remove /etc/x changed /etc/x
    left open: /etc/x, which is deleted
    """
}

test "a script finds a deleted file again when the folder before its dots comes back" {
  var run = start()
  log = run.open("/real/log", :update)
  run.remove_tree("/real")
  run.write("/real", "")
  for other in 0..each(0, 50) { run.script(Fault { path: "/elsewhere/{other}" }) }
  run.script(Fault { reason: :busy, path: "/tmp/../real/log" })
  run.remove_folder("/tmp")
  run.append(log, "!")
  run.make_folder("/tmp")
  expect run.append(log, "!") fails Error { reason: :busy, .. }
}
