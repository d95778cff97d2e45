// The examples in README.md.
import faketree { Error, Fault, Run, Tree }

fn install(edit files: Run) {
  files.write("/opt/app/tool", "version 2")
  files.write("/opt/app/conf/settings", "color = auto")
}

test "an installer is caught writing through a link" {
  var tree = Tree.new()
  tree.add_file("/etc/settings", "the system's own")
  tree.add_link("/opt/app/conf", "/etc")

  var run = tree.start(permitted: ["/opt/app"], quota: 1000)
  install(edit run)

  report = run.report()
  expect not report.is_clean()
  expect report.changes == [:modified("/etc/settings"), :added("/opt/app/tool")]
  expect "{report.escapes[0]}"
    == "write /opt/app/conf/settings changed /etc/settings, through /opt/app/conf"
}

test "the disk fills up at the second write" {
  var tree = Tree.new()
  tree.add_folder("/opt/app/conf")

  var run = tree.start(permitted: ["/opt/app"], quota: 1000)
  run.script(Fault { reason: :full, operations: [:write], after: 1 })
  expect install(edit run) fails Error { reason: :full, .. }
  expect run.report().is_clean() and run.tree.list("/opt/app") == ["conf", "tool"]
}

fn upgrade(edit files: Run) {
  files.write("/app/draft", "version 2")
  files.sync("/app/draft")  // Without this, the test finds "" or "vers" at /app/tool.
  files.rename("/app/draft", "/app/tool")
  files.sync("/app")
}

test "wherever the power is cut, the program is whole" {
  var tree = Tree.new()
  tree.add_file("/app/tool", "version 1")

  var after = 0
  loop {
    var run = tree.start(permitted: ["/app"], quota: 1000)
    run.script(Fault { reason: :power_cut, after })
    upgrade(edit run) catch Error { reason: :power_cut, .. } {}

    is_finished = run.report().power_cut is none
    for outcome in run.survivors() {
      program = outcome.tree.read("/app/tool").utf8_lossy()
      expect program == "version 2" or (program == "version 1" and not is_finished)
    }

    if is_finished { break }
    after += 1
  }
}
