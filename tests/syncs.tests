// What a sync accepts and refuses. survivors.tests has what it saves.
import faketree { Error, Fault, Run }
import ./helpers/fixtures { start_in_app, tree_with_tool }

fn start() -> Run {
  var tree = tree_with_tool()
  tree.add_file("/etc/conf", "conf")
  tree.make_read_only("/etc/conf")
  tree.add_link("/app/conf", "/etc/conf")
  tree.add_link("/app/loop", "loop")
  tree.add_link("/app/dangling", "none")
  start_in_app(tree, quota: 13)
}

test "a sync needs no space, permission or right to write" {
  var run = start()
  run.sync(each("/", "/app/", "/app/tool", "/app/conf", "/etc"))
  conf = run.open("/etc/conf")
  run.sync_handle(conf)
  run.close(conf)
  expect "{run.report()}" == "" and run.free_space() == 0
}

test "a sync refuses the paths that real_path does" {
  var run = start()
  path = each("", "a\0", "/app/none", "/app/dangling", "/app/loop", "/app/tool/", "/none/..")
  _ = run.real_path(path) catch refused {
    expect run.sync(path) fails error and error == Error { ..refused, operation: :sync }
    return
  }

  expect false
}

test "a handle can be synced until it's closed, even if its file is deleted" {
  var run = start()
  tool = run.open("/app/tool")
  run.remove("/app/tool")
  run.sync_handle(tool)
  run.close(tool)
  expect run.sync_handle(tool) fails Error { operation: :sync, path: "handle 1", reason: :closed }
}

test "a script strikes a sync where its path leads" {
  var run = start()
  run.script(Fault { operations: [:sync], path: "/etc" })
  run.sync("/app")
  expect run.sync("/app/conf") fails Error { operation: :sync, reason: :device_error, .. }
}
