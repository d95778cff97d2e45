// Puts trees that are far larger than a test's through each operation, and prints how long it took.
import faketree { Error, Fault, Handle, Run, Tree }

fn start(tree: Tree) -> Run { tree.start(permitted: ["/app"], quota: 1 << 30) }

fn confirm(is_right: Bool) {
  if not is_right { panic("a large tree gave a wrong answer") }
}

fn many_files(count: Size) {
  var tree = Tree.new()
  for n in 0..count { tree.add_file("/app/old/{n}", "data") }
  var run = start(tree)
  run.script(Fault { path: "/elsewhere" })
  run.make_folder("/outside")
  for name in run.list("/app/old") { run.write("/outside/{name}", run.read("/app/old/{name}")) }
  for n in 0..count / 2 { run.rename("/app/old/{n}", "/app/{n}") }
  run.remove_tree("/app")
  report = run.report()
  confirm(report.escapes.size == count + 1 and report.changes.size == 2 * count + 3)
  confirm(run.tree.used_space() == 4 * count)
}

fn many_handles(count: Size) {
  var run = start(Tree.new()), handles = List<Handle>()
  run.make_folder("/app")
  for _ in 0..count {
    handles.push(run.open("/app/temp", :create_new))
    run.remove("/app/temp")
  }

  confirm(run.report().open_handles.size == count)
  for handle in handles { run.close(handle) }
  confirm(run.report().is_clean())
}

fn many_deleted_files(count: Size) {
  var tree = Tree.new()
  for n in 0..count { tree.add_file("/app/old/{n}", "data") }
  var run = start(tree)
  handles = List.filled_by(count, n => run.open("/app/old/{n}", :update))
  run.remove_tree("/app")
  run.write("/app", "")
  run.script(Fault { path: "/app/old", after: count - 1 })
  for handle in handles[1..] { run.append(handle, "x") }
  run.append(handles[0], "x") catch error { return confirm(error.reason == :device_error) }
  confirm(false)
}

fn many_appends(count: Size) {
  var run = start(Tree.new())
  log = run.open("/log", :create)
  line = "x".repeat(100)
  for _ in 0..count { run.append(log, line) }
  for n in 0..count { confirm(run.read_at(log, 100 * n, 100).size == 100) }
  confirm(run.size(log) == 100 * count and run.report().escapes.size == 2)
}

// To copy the file at each cut would take hours.
fn many_cuts(count: Size) {
  var run = start(Tree.new())
  log = run.open("/log", :create)
  for n in reverse 0..count { run.resize(log, 100 * n) }
  confirm(run.tree.used_space() == 0)
}

fn deep_folders(depth: Size) {
  var run = start(Tree.new())
  bottom = "/app{"/d".repeat(depth)}"
  run.make_folders(bottom)
  run.write("{bottom}/file", "x")
  confirm(run.report().changes.size == depth + 2)
  confirm(run.survivors()[5].tree.read("{bottom}/file") == "x".bytes)
  run.remove_tree("/app")
  confirm(run.report().changes.is_empty())
}

fn long_chain_of_links(count: Size) {
  var tree = Tree.new()
  for n in 0..count { tree.add_link("/app/{n}", "{n + 1}") }
  var run = start(tree)
  run.write("/app/0", "x")
  run.remove("/app/{count}")
  run.make_link("/app/{count}", "0")
  _ = run.read("/app/0") catch error { return confirm(error.reason == :link_loop) }
  confirm(false)
}

fn many_synced_files(old_count: Size, count: Size) {
  var tree = Tree.new()
  for n in 0..old_count { tree.add_file("/app/{n}", "data") }
  var run = start(tree)
  for n in old_count..old_count + count {
    run.write("/app/{n}", "data")
    run.sync("/app/{n}")
    run.sync("/app")
  }

  confirm(run.survivors().all(outcome => outcome.tree.used_space() == 4 * (old_count + count)))
}

// Each record is appended, counted in the file's first byte, and synced.
fn many_synced_appends(count: Size) {
  var run = start(Tree.new())
  log = run.open("/log", :create)
  run.sync("/")
  for n in 0..count {
    run.append(log, "0123456789")
    run.write_at(log, 0, [u8.wrap(n)])
    run.sync_handle(log)
  }

  confirm(run.survivors().all(outcome => outcome.tree.read("/log") == run.tree.read("/log")))
}

fn many_unsynced_changes(count: Size) {
  var tree = Tree.new()
  for n in 0..count { tree.add_file("/app/{n}", "data") }
  var run = start(tree)
  for n in 0..count { run.write("/app/{n}", "longer") }
  run.remove_tree("/app")
  confirm(run.survivors().map(outcome => outcome.tree.used_space() / count) == [4, 3, 6, 0, 0, 0])
}

fn one_large_torn_file(size: Size) {
  var tree = Tree.new()
  tree.add_file("/app/db", "a".repeat(size))
  var run = start(tree)
  run.write_at(run.open("/app/db", :update), 0, "b".repeat(size))
  confirm(run.survivors()[1].tree.read("/app/db").find('a') == size / 2)
}

fn many_copies(count: Size) {
  var tree = Tree.new()
  tree.add_file("/src/tool", "longer")
  for n in 0..count / 2 { tree.add_file("/app/{n}", "data") }
  var run = start(tree)
  run.script(Fault { path: "/elsewhere" })
  for n in 0..count { run.copy_file("/src/tool", "/app/{n}") }
  confirm(run.report().changes.size == count)
  confirm(run.survivors().map(outcome => outcome.tree.used_space() / count) == [2, 2, 2, 0, 3, 6])
}

fn one_large_copy(size: Size) {
  var tree = Tree.new()
  tree.add_file("/app/db", "a".repeat(size))
  tree.add_file("/src/db", "b".repeat(size))
  var run = tree.start(permitted: ["/app"], quota: 2 * size)
  run.copy_file("/src/db", "/app/db")
  confirm(run.read("/app/db") == run.read("/src/db"))
}

fn many_scripts(count: Size) {
  var tree = Tree.new()
  tree.add_file("/app/tool", "version 1")
  for n in 0..count { tree.add_file("/src/f{n}", "data") }
  var run = start(tree), struck = 0
  for n in 0..count {
    run.script(Fault { reason: :busy, operations: [:copy_file], path: "/app/f{n}" })
  }

  for n in 0..count {
    run.copy_file("/src/f{n}", "/app/f{n}") catch Error { reason: :busy, .. } { struck += 1 }
    run.copy_file("/src/f{n}", "/app/f{n}")
  }

  report = run.report()
  confirm(struck == count and report.unused_faults.is_empty())
  confirm(report.is_clean() and report.changes.size == count)
}

fn many_permitted_paths(count: Size) {
  paths = List.filled_by(count, n => "/app/f{n}")
  var tree = Tree.new()
  tree.add_file("/app/tool", "version 1")
  for path in paths { tree.add_file(path, "data") }
  permitted = paths.filter(path => path != "/app/f10")
  var run = tree.start(permitted.map(path => path[..]), quota: 1 << 30)
  for path in paths { run.remove(path) }
  report = run.report()
  confirm(report.changes.size == count and report.forbidden_changes == [:removed("/app/f10")])
  confirm(report.escapes.map(escape => escape.real_path) == ["/app/f10"])
}

fn timed(title: Str, work: fn() fails Error, limit: Duration = forever) {
  began = Clock.monotonic()
  work()
  taken = Clock.monotonic() - began
  Console.print("{title}: {taken}")
  if taken >= limit { panic("a large run took too long") }
}

fn main() {
  timed("200,000 files", () => many_files(200_000))
  timed("200,000 open handles", () => many_handles(200_000))
  timed("200,000 deleted files", () => many_deleted_files(200_000))
  timed("1,000,000 appends", () => many_appends(1_000_000))
  timed("1,000,000 cuts", () => many_cuts(1_000_000))
  timed("5,000 levels of folders", () => deep_folders(5000))
  timed("200,000 links in a chain", () => long_chain_of_links(200_000))
  timed("20,000 synced files among 200,000", () => many_synced_files(200_000, 20_000))
  timed("1,000,000 synced appends", () => many_synced_appends(1_000_000))
  timed("200,000 unsynced changes", () => many_unsynced_changes(200_000))
  timed("a torn file of 50 MB", () => one_large_torn_file(50_000_000))
  timed("200,000 copies, half of them over files", () => many_copies(200_000))
  timed("a copy of 50 MB", () => one_large_copy(50_000_000))
  timed("20,000 waiting scripts", () => many_scripts(20_000), limit: 10s)
  timed("200,000 waiting scripts", () => many_scripts(200_000))
  timed("200,000 permitted paths", () => many_permitted_paths(200_000), limit: 10s)
}
