// What a sync saves, and what a power cut then leaves.
import faketree { Error, Fault, Run }
import ./helpers/fixtures { in_all, six, start_in_app, tree_with_tool }

fn twice(take three: List<Text>) -> List<Text> { three + three }

test "the outcomes come in order" {
  expect start_in_app().survivors().map(outcome => "{outcome.names.name} {outcome.bytes.name}")
    == ["saved saved", "saved torn", "saved latest", "latest saved", "latest torn", "latest latest"]
}

test "a file that's overwritten in place can be torn, until it's synced" {
  var run = start_in_app()
  run.write("/app/tool", "version 2")
  expect six(run, "/app/tool") == twice(["version 1", "vers", "version 2"])
  run.sync("/app/tool")
  expect six(run, "/app/tool") == in_all("version 2")
}

test "a draft that's renamed without a sync can be torn too" {
  var run = start_in_app()
  run.write("/app/draft", "version 2")
  run.rename("/app/draft", "/app/tool")
  if each(false, true) { run.sync("/") }
  expect six(run, "/app/draft") == in_all("-")
  expect six(run, "/app/tool") == ["version 1", "version 1", "version 1", "", "vers", "version 2"]
  run.sync("/app")
  expect six(run, "/app/tool") == twice(["", "vers", "version 2"])
}

fn install(edit run: Run) {
  run.write("/app/draft", "version 2")
  run.sync("/app/draft")
  run.rename("/app/draft", "/app/tool")
  run.sync("/app")
}

test "a draft that's synced and then renamed is never torn" {
  var run = start_in_app()
  after = each(0..=4)
  run.script(Fault { reason: :power_cut, after })
  install(edit run) catch error { expect error == run.report().power_cut }
  expect six(run, "/app/tool") == match after {
    0..=2 => in_all("version 1")
    3 => ["version 1", "version 1", "version 1", "version 2", "version 2", "version 2"]
    else => in_all("version 2")
  }

  report = run.report()
  expect (report.power_cut is none) == (after == 4)
  expect report.unused_faults.is_empty() == (after != 4)
  if after == 2 {
    expect "{report}" == "added /app/draft\npower cut: rename /app/draft"
  }
}

test "writes and cuts by a handle tear as they should" {
  var tree = tree_with_tool()
  tree.add_file("/app/db", "aaaaaaaa")
  var run = start_in_app(tree)
  db = run.open("/app/db", :update)
  run.write_at(db, 2, "XXXX")
  expect six(run, "/app/db") == twice(["aaaaaaaa", "aaXXaaaa", "aaXXXXaa"])
  run.sync_handle(db)
  run.append(db, "bcd")
  expect six(run, "/app/db") == twice(["aaXXXXaa", "aaXXXXaab", "aaXXXXaabcd"])
  run.resize(db, 1)
  run.append(db, "ZZZZ")
  expect six(run, "/app/db") == twice(["aaXXXXaa", "aZZ", "aZZZZ"])
}

test "a deleted file comes back with the last bytes that it had" {
  var tree = tree_with_tool()
  tree.add_file("/app/logs/a", "old")
  var run = start_in_app(tree)
  log = run.open("/app/logs/a", :update)
  run.remove_tree("/app/logs")
  run.append(log, "more")
  run.close(log)
  expect run.tree.used_space() == 9
  expect six(run, "/app/logs/a") == ["old", "oldmo", "oldmore", "-", "-", "-"]

  outcomes = run.survivors()
  expect outcomes[3..].all(outcome => outcome.tree.stat("/app/logs") is none)
  expect start_in_app(outcomes[2].tree, quota: 15) fails Error { reason: :full, .. }
  expect six(start_in_app(outcomes[2].tree, quota: 16), "/app/logs/a") == in_all("oldmore")
}

test "a refused sync saves nothing, and outcomes keep links and read-only marks" {
  var tree = tree_with_tool()
  tree.add_file("/etc/conf", "conf")
  tree.make_read_only("/etc/conf")
  tree.add_link("/app/conf", "/etc/conf")
  tree.add_link("/app/loop", "/app/loop")
  var run = start_in_app(tree)
  run.sync("/app/conf")
  expect run.sync("/app/loop") fails Error { reason: :link_loop, .. }
  expect run.sync("/app/none") fails Error { reason: :missing, .. }

  run.write("/app/new", "1234")
  run.sync("/app")
  run.script(Fault { reason: :device_error, operations: [:sync], path: "/app/new" })
  expect run.sync("/app/new") fails Error { reason: :device_error, .. }
  expect six(run, "/app/new") == twice(["", "12", "1234"])

  reader = run.open("/app/new")
  run.sync_handle(reader)
  expect six(run, "/app/new") == in_all("1234")
  run.close(reader)
  expect run.sync_handle(reader) fails Error { reason: :closed, .. }
  expect run.report().is_clean()
  for outcome in run.survivors() {
    expect outcome.tree.read_link("/app/conf") == "/etc/conf"
    expect outcome.tree.read_link("/app/loop") == "/app/loop"
    expect outcome.tree.stat("/etc/conf")?.is_read_only == true
  }
}

test "syncing a deleted file saves the bytes that it comes back with" {
  var run = start_in_app()
  tool = run.open("/app/tool", :update)
  run.remove("/app/tool")
  run.append(tool, ".1")
  run.sync_handle(tool)
  if each(false, true) { run.close(tool) }
  expect six(run, "/app/tool") == ["version 1.1", "version 1.1", "version 1.1", "-", "-", "-"]
}

test "a folder whose change was undone still saves every name" {
  var run = start_in_app()
  run.write("/app/new", "")
  run.make_folder("/temp")
  run.remove_folder("/temp")
  run.sync("/")
  expect six(run, "/app/new") == in_all("")
}

test "a moved folder's files are at their old paths until the folder that holds it is synced" {
  var tree = tree_with_tool()
  tree.add_file("/app/v1/lib", "code")
  var run = start_in_app(tree)
  run.rename("/app/v1", "/app/v2")
  run.sync("/app/v2/lib")
  run.sync("/app/v2")
  expect six(run, "/app/v1/lib") == ["code", "code", "code", "-", "-", "-"]
  expect six(run, "/app/v2/lib") == ["-", "-", "-", "code", "code", "code"]
  run.sync("/app")
  expect six(run, "/app/v1/lib") == in_all("-") and six(run, "/app/v2/lib") == in_all("code")
}

test "only write and create empty a file first" {
  var run = start_in_app()
  run.write_at(run.open("/app/tool", :update), 0, "version 1")
  expect six(run, "/app/tool") == in_all("version 1")
  if each(false, true) {
    run.write("/app/tool", "version 1")
  } else {
    run.append(run.open("/app/tool", :create), "version 1")
  }

  expect six(run, "/app/tool") == twice(["version 1", "vers", "version 1"])
}

test "a second run starts with all of its tree saved" {
  var first = start_in_app()
  first.write("/app/new", "1234")
  expect six(start_in_app(first.tree), "/app/new") == in_all("1234")
}

test "a run after a cut refuses a handle from before it" {
  var first = start_in_app()
  stale = first.open("/app/tool", :update)
  var second = start_in_app(first.survivors()[each(0..6)].tree)
  _ = second.open("/app/tool", :update)
  expect second.append(stale, "x") fails Error { reason: :closed, .. }
}
