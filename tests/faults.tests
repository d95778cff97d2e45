import faketree { Error, Fault, Reason, Run, Tree }
import ./helpers/fixtures { start_in_app, tree_with_tool }

fn start() -> Run {
  var tree = Tree.new()
  tree.add_file("/app/lib/code", "code")
  tree.add_link("/current", "app")
  start_in_app(tree)
}

// Writes to a path several times, and returns how each write ended.
fn try_writes(edit run: Run, path: Str, count: Size) -> List<Reason?> {
  var ends = List<Reason?>()
  for _ in 0..count {
    run.write(path, "x") catch e {
      ends.push(e.reason)
      continue
    }

    ends.push(none)
  }

  ends
}

test "a struck call changes nothing, and isn't an escape" {
  var run = start()
  run.script(Fault { reason: :full })
  expect run.write("/outside", "x") fails Error {
    operation: :write,
    path: "/outside",
    reason: :full,
  }

  expect "{run.report()}" == ""
}

test "a fault lets some calls through, strikes some, and is then spent" {
  var run = start()
  run.script(Fault { reason: :busy, after: 1, times: 2 })
  expect try_writes(edit run, "/app/a", 4) == [none, :busy, :busy, none]
  run.script(Fault { reason: :denied, after: 1, times: none })
  expect try_writes(edit run, "/app/a", 4) == [none, :denied, :denied, :denied]
}

test "faults that are due together take turns" {
  var run = start()
  run.script(Fault { reason: :busy })
  run.script(Fault { reason: :full, after: 1 })
  run.script(Fault { reason: :denied })
  expect try_writes(edit run, "/app/a", 5) == [:busy, :denied, none, :full, none]
}

test "faults take turns in the order that they were scripted, whatever each is aimed at" {
  var run = start_in_app()
  run.script(Fault { reason: :busy, path: "/app" })
  run.script(Fault { reason: :denied, operations: [:write] })
  run.script(Fault { reason: :full, operations: [:write, :read], path: "/app/tool" })
  expect try_writes(edit run, "/app/tool", 4) == [:busy, :denied, :full, none]

  // Each counts from when it was scripted, so these two are due at the same call.
  run.script(Fault { reason: :busy, after: 2 })
  run.write("/app/tool", "x")
  run.script(Fault { reason: :denied, after: 1 })
  expect try_writes(edit run, "/app/tool", 4) == [none, :busy, :denied, none]
}

test "a call that's refused anyway doesn't count" {
  var run = start()
  run.script(Fault {})
  expect run.read("/nothing") fails Error { reason: :missing, .. }
  expect run.write("/app/big", "x".repeat(200)) fails Error { reason: :full, .. }
  expect run.stat("/nothing") fails Error { reason: :device_error, .. }
}

test "a fault's path matches however either is spelled" {
  var run = start()
  run.script(Fault { path: each("/app/lib", "/current/lib/", "/current/lib/code"), times: none })
  run.write("/app/library", "")
  path = each("/app/lib/code", "current/lib/code")
  expect run.read(path) fails Error { reason: :device_error, .. }
  expect run.open(path) fails Error { reason: :device_error, .. }
  expect run.rename("/app/library", path) fails Error { reason: :device_error, .. }
  expect run.remove_tree("/app") fails Error { reason: :device_error, .. }
}

test "a fault below a folder doesn't strike a rename of that folder" {
  var run = start()
  run.script(Fault { path: each("/app/lib/code", "/app/moved/code") })
  run.rename("/app/lib", "/app/moved")
  expect run.report().unused_faults.size == 1
}

test "a fault's path can go through a link that the run makes" {
  var run = start()
  run.script(Fault { operations: [:write, :remove], path: "/app/next", times: 2 })
  run.make_link("/app/next", "lib")
  expect run.write("/app/lib/code", "") fails Error { reason: :device_error, .. }
  expect run.remove("/app/next") fails Error { reason: :device_error, .. }
}

test "a fault strikes a handle's calls, but close only if it's listed" {
  var run = start()
  code = run.open("/current/lib/code", :update)
  other = run.open("/current/lib/code")
  run.script(Fault { path: "/app", times: none })
  expect run.read_at(code, 0, 1) fails Error { operation: :read_at, reason: :device_error, .. }
  expect run.append(code, "x") fails Error { operation: :append, reason: :device_error, .. }
  run.close(other)
  run.script(Fault { operations: [:close] })
  expect run.close(code) fails Error { reason: :device_error, .. }
  expect run.report().open_handles.size == 1
  run.close(code)
}

test "a fault that never struck is reported, but isn't held against the run" {
  var run = start()
  run.script(Fault { operations: [:rename, :remove], path: "/app", after: 1 })
  run.remove("/app/lib/code")
  expect run.report().is_clean()
  expect "{run.report()}" == """
    removed /app/lib/code
    never struck: device_error for rename or remove at /app, after 1
    """
}

test "unused faults are reported in order, even one that may strike no calls" {
  var run = start_in_app()
  run.script(Fault { reason: :busy })
  run.script(Fault { reason: :denied, times: 0 })
  run.script(Fault { reason: :full, operations: [:remove] })
  run.script(Fault { reason: :device_error, path: "/etc" })
  expect try_writes(edit run, "/app/tool", 2) == [:busy, none]
  expect "{run.report()}" == """
    modified /app/tool
    never struck: denied for any call, after 0
    never struck: full for remove, after 0
    never struck: device_error for any call at /etc, after 0
    """
}

test "a stat of the empty path is only struck by a fault with no path" {
  var run = start_in_app()
  run.script(Fault { reason: :denied, path: "/" })
  run.script(Fault { reason: :busy })
  expect run.stat("") fails Error { path: "", reason: :busy, .. }
  expect run.stat("") is none
  expect run.stat("/") fails Error { reason: :denied, .. }
}

test "a call on a link is matched by the link, and a call through it by what it leads to" {
  var run = start()
  run.script(Fault { path: "/app", times: none })
  expect run.read_link("/current") == "app" and run.stat_no_follow("/current")?.kind == :link
  expect run.stat("/current") fails Error { reason: :device_error, .. }
  expect run.list("/current") fails Error { reason: :device_error, .. }
  expect run.real_path("/current") fails Error { reason: :device_error, .. }
  run.script(Fault { reason: :busy, path: "/current", times: none })
  expect run.read_link("/current") fails Error { reason: :busy, .. }
  expect run.stat_no_follow("/current") fails Error { operation: :stat, reason: :busy, .. }
}

test "a stat that goes back up from a missing folder lands at the first missing name" {
  var tree = tree_with_tool()
  tree.add_link("/go", "/app")
  tree.add_link("/app/l", "bin/../tool")
  var run = start_in_app(tree)
  place = each("/", "/app", "/app/bin", "/app/tool", "/app/bin/x")
  run.script(Fault { reason: :busy, operations: [:stat], path: place, times: none })
  expect run.stat("") is none

  path = each("/app/bin/../tool", "/go/bin/x/../../tool")
  if place is "/app/tool" | "/app/bin/x" {
    expect run.stat(path) is none and run.stat_no_follow(path) is none
    expect run.stat("/app/l") is none
  } else {
    expect run.stat(path) fails Error { reason: :busy, .. }
    expect run.stat_no_follow(path) fails Error { reason: :busy, .. }
    expect run.stat("/app/l") fails Error { reason: :busy, .. }
  }
}

test "a script's path, or a permitted one, leads nowhere if it goes up from a missing folder" {
  var run = start()
  path = "/app/bin/../lib"
  expect run.tree.start(permitted: [path], quota: 100) fails Error { reason: :missing, .. }
  run.script(Fault { path })
  expect run.stat(each(path, "/app/bin")) is none and run.list("/app/lib") == ["code"]
}

test "a script's path leads where it does at each call, as links and folders come and go" {
  var tree = tree_with_tool()
  tree.add_folder("/real")
  var run = tree.start(permitted: ["/"], quota: 100)
  run.script(Fault { reason: :busy, operations: [:copy_file], path: "/app/cur/new", times: none })
  run.copy_file("/app/tool", "/real/new")

  run.make_link("/app/next", "/real")
  run.rename("/app/next", "/app/cur")
  expect run.copy_file("/app/tool", "/real/new") fails Error { reason: :busy, .. }

  run.rename("/real", "/old")
  run.make_folder("/real")
  run.copy_file("/app/tool", "/old/new")
  expect run.copy_file("/app/tool", "/real/new") fails Error { reason: :busy, .. }

  run.remove("/app/cur")
  run.copy_file("/app/tool", "/real/new")
}

test "many waiting scripts all follow a link that's switched" {
  var tree = tree_with_tool()
  tree.add_folder("/app/v1")
  tree.add_folder("/app/v2")
  tree.add_link("/app/cur", "v1")
  var run = start_in_app(tree)
  for n in 0..50 {
    run.script(Fault { reason: :busy, operations: [:write], path: "/app/cur/f{n}" })
  }

  run.write("/app/v2/f0", "x")
  expect run.write("/app/v1/f0", "x") fails Error { reason: :busy, .. }

  run.make_link("/app/next", "v2")
  run.rename("/app/next", "/app/cur")
  run.write("/app/v1/f1", "x")
  expect run.write("/app/v2/f1", "x") fails Error { reason: :busy, .. }
  unused = run.report().unused_faults
  expect unused.size == 48 and unused[0].path == "/app/cur/f2"
}
