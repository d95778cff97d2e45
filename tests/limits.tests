// Three ways that faulty code can pass, each with the way to catch it that README.md gives.
import faketree { Error, Fault, Run, Tree }
import ./helpers/fixtures { in_all, six, start_in_app }

// If it finds the new version in place, it wrongly takes that to be saved.
fn upgrade(edit files: Run) {
  if files.read("/app/tool") == "version 22".bytes { return }
  files.write("/app/tool", "version 22")
  files.sync("/app/tool")
}

test "a retry that forgets to sync is only caught in the same run" {
  var run = start_in_app()
  run.script(Fault { operations: [:sync] })
  expect upgrade(edit run) fails Error { operation: :sync, .. }

  var second = start_in_app(run.tree)
  upgrade(edit second)
  expect six(second, "/app/tool") == in_all("version 22")
  upgrade(edit run)
  expect six(run, "/app/tool").has("versi")
}

test "a full disk only loses the old bytes to a file that's emptied and then appended to" {
  var run = start_in_app(quota: 9)
  expect run.write("/app/tool", "version 22") fails Error { reason: :full, .. }
  expect run.read("/app/tool") == "version 1".bytes

  file = run.open("/app/tool", :create)
  expect run.append(file, "version 22") fails Error { reason: :full, .. }
  expect run.read("/app/tool").is_empty()
}

test "a write outside is only reported if the file there is writable" {
  var tree = Tree.new()
  tree.add_file("/etc/conf", "the system's own")
  tree.add_link("/app/conf", "/etc/conf")
  var writable = start_in_app(tree)
  writable.write("/app/conf", "x")
  expect not writable.report().is_clean()

  tree.make_read_only("/etc/conf")
  var run = start_in_app(tree)
  expect run.write("/app/conf", "x") fails Error { reason: :read_only, .. }
  expect "{run.report()}" == ""
}
