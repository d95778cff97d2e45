// Copying a file in one call.
import faketree { Error, Fault, Reason, Stat, Tree }
import ./helpers/fixtures { in_all, refusal, six, start_in_app, tree_with_tool }

fn tree_with_source() -> Tree {
  var tree = tree_with_tool()
  tree.add_file("/src/tool", "version 22")
  tree.make_read_only("/src/tool")
  tree
}

test "a copy is a writable file of its own, with its source's bytes" {
  var run = start_in_app(tree_with_source())
  run.copy_file("/src/tool", "/app/new")
  expect run.read("/app/new") == "version 22".bytes
  expect run.stat("/app/new") == Stat { kind: :file, size: 10, is_read_only: false }
  expect run.tree.used_space() == 29
  expect run.report().is_clean() and "{run.report()}" == "added /app/new"

  run.copy_file("/app/new", "/app/other")
  run.write("/app/new", "x")
  expect run.read("/app/other") == "version 22".bytes
}

test "a copy over a file only needs room for the difference" {
  var run = start_in_app(tree_with_source(), quota: 20)
  run.copy_file("/src/tool", "/app/tool")
  expect run.free_space() == 0 and "{run.report()}" == "modified /app/tool"

  var tight = start_in_app(tree_with_source(), quota: 19)
  expect tight.copy_file("/src/tool", "/app/tool") fails error
    and error == refusal(:copy_file, "/app/tool", :full)
  expect tight.read("/app/tool") == "version 1".bytes
}

test "a copy to a new name needs room for all of its bytes" {
  var run = start_in_app(tree_with_source(), quota: 29)
  run.copy_file("/src/tool", "/app/new")

  var tight = start_in_app(tree_with_source(), quota: 28)
  expect tight.copy_file("/src/tool", "/app/new") fails error
    and error == refusal(:copy_file, "/app/new", :full)
}

test "a replaced file that's open keeps its bytes and its space" {
  var tight = start_in_app(tree_with_source(), quota: 28)
  _ = tight.open("/app/tool")
  expect tight.copy_file("/src/tool", "/app/tool") fails error
    and error == refusal(:copy_file, "/app/tool", :full)

  var run = start_in_app(tree_with_source(), quota: 29)
  replaced = run.open("/app/tool", :update)
  run.copy_file("/src/tool", "/app/tool")
  run.write_at(replaced, 0, "V")
  expect run.read_at(replaced, 0, 99) == "Version 1".bytes
  expect run.read("/app/tool") == "version 22".bytes and run.free_space() == 0
  expect "{run.report()}" == "modified /app/tool\nleft open: /app/tool, which is deleted"

  run.script(Fault { reason: :busy, path: "/app/tool" })
  expect run.size(replaced) fails Error { reason: :busy, .. }
  run.close(replaced)
  expect run.free_space() == 9
}

test "a copy deletes the open file that it replaces, even if their bytes are the same" {
  var tree = tree_with_tool()
  tree.add_file("/app/same", "version 1")
  var run = start_in_app(tree)
  replaced = run.open("/app/tool", :update)
  run.copy_file("/app/same", "/app/tool")
  run.append(replaced, "!")
  expect run.read("/app/tool") == "version 1".bytes
  expect "{run.report()}" == "left open: /app/tool, which is deleted"

  // The deleted file takes space until a second run starts.
  left = copy run.tree
  expect run.tree.used_space() == 28 and left.used_space() == 28
  expect start_in_app(left, quota: 18).tree.used_space() == 18
}

test "a copy is refused for the first reason that applies" {
  var tree = tree_with_source()
  tree.add_link("/app/same", "/app/tool")
  tree.add_link("/app/loop", "/app/loop")
  tree.add_file("/locked/file", "")
  tree.make_read_only("/locked")

  // With the smaller quota, the disk is full too.
  var run = start_in_app(tree, quota: each(100, 19))

  // Each has the two paths, and then the error's path and reason.
  refused: List<(Str, Str, Str, Reason)> = [
    ("/none", "/app/loop", "/none", :missing),
    ("/src", "/app/new", "/src", :is_folder),
    ("/src", "/src/", "/src", :is_folder),
    ("/app/loop", "/app", "/app/loop", :link_loop),
    ("/app/tool/", "/app/new", "/app/tool/", :not_folder),
    ("/app/tool", "/app/no/new", "/app/no/new", :missing),
    ("/app/tool", "/app/new/", "/app/new/", :missing),
    ("/app/tool", "", "", :missing),
    ("/app/tool", "/app/tool/", "/app/tool/", :not_folder),
    ("/app/tool", "/app", "/app", :is_folder),
    ("/app/tool", "/", "/", :is_folder),
    ("/app/tool", "/locked", "/locked", :is_folder),
    ("/app/tool", "/app/loop", "/app/loop", :link_loop),
    ("/app/tool", "/app/same", "/app/same", :invalid),
    ("/src/tool", "src/tool", "src/tool", :invalid),
    ("/app/tool", "/src/tool", "/src/tool", :read_only),
    ("/app/tool", "/locked/new", "/locked/new", :read_only),
    ("/app/tool", "/locked/file", "/locked/file", :read_only),
  ]
  for (from, to, path, reason) in refused {
    expect run.copy_file(from, to) fails error and error == refusal(:copy_file, path, reason)
  }

  expect run.report().is_clean() and run.report().changes.is_empty()
}

test "a copy follows links in both paths, and its escape lists only those of the second" {
  var tree = tree_with_source()
  tree.add_folder("/etc")
  tree.add_link("/app/in", "/src/tool")
  tree.add_link("/app/out", "/etc/tool")
  var run = start_in_app(tree)
  run.copy_file("/app/in", "/app/out")
  expect run.read_link("/app/out") == "/etc/tool" and run.read("/etc/tool") == "version 22".bytes
  expect "{run.report()}" == """
    added /etc/tool
    not permitted: added /etc/tool
    escaped: copy_file /app/out changed /etc/tool, through /app/out
    """
}

test "a copy is one call, and is neither a read nor a write" {
  var run = start_in_app(tree_with_source())
  run.script(Fault { reason: :busy, operations: [:read, :write] })
  run.script(Fault { reason: :device_error, operations: [:copy_file], path: "/src", after: 2 })
  run.copy_file("/src/tool", "/app/a")
  run.copy_file("/src/tool", "/app/b")
  expect run.copy_file("/src/tool", "/app/c") fails error
    and error == refusal(:copy_file, "/app/c", :device_error)
  run.copy_file("/src/tool", "/app/d")
  expect "{run.report()}" == """
    added /app/a
    added /app/b
    added /app/d
    never struck: busy for read or write, after 0
    """
}

test "a script at either end of a copy, or at both, counts it once" {
  var tree = tree_with_source()
  tree.add_link("/in", "/src")
  var run = start_in_app(tree)
  to = each("/app/tool", "/app/new")
  run.script(Fault { reason: :busy, path: each("/src/tool", "/in", to, "/"), after: 1 })
  run.copy_file("/in/tool", to)
  expect run.copy_file("/in/tool", to) fails error and error == refusal(:copy_file, to, :busy)

  run.script(Fault { path: "/", after: 2 })
  for _ in 0..2 { run.copy_file("/in/tool", to) }
}

test "a copy saves nothing, and is a new file in a folder that has changed" {
  var run = start_in_app(tree_with_source())
  run.copy_file("/src/tool", "/app/tool")
  expect six(run, "/app/tool") == ["version 1", "version 1", "version 1", "", "versi", "version 22"]
  expect six(run, "/src/tool") == in_all("version 22")
  run.sync("/app")
  expect six(run, "/app/tool") == ["", "versi", "version 22", "", "versi", "version 22"]
  expect six(run, "/src/tool") == in_all("version 22")
  run.sync("/app/tool")
  expect six(run, "/app/tool") == in_all("version 22")
  expect six(run, "/src/tool") == in_all("version 22")
}

test "a power cut's error has the second path, even if the first can't be read" {
  var run = start_in_app(tree_with_source())
  run.script(Fault { reason: :power_cut, path: "/app" })
  expect run.copy_file("/src/tool", "/app/tool") fails error
    and error == refusal(:copy_file, "/app/tool", :power_cut)
  expect six(run, "/app/tool") == in_all("version 1")
  expect run.copy_file("/none", "/app/new") fails error
    and error == refusal(:copy_file, "/app/new", :power_cut)
  expect "{run.report()}" == "power cut: copy_file /app/tool"
}
