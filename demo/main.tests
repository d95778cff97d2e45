import tasks

test "an ordinary install stays in its folder" {
  trial = try_install(machine())
  expect trial.failure is none and trial.report.is_clean()
  expect trial.report.changes
    == [:added("/opt/tool/conf"), :added("/opt/tool/conf/settings"), :modified("/opt/tool/tool")]
}

const calls_in_an_install = 9

test "whichever call fails before the last sync, the old program stays and no draft is left" {
  trial = try_install(machine(), fault: Fault { after: each(0..calls_in_an_install - 1) })
  expect trial.failure is not none and trial.report.unused_faults.is_empty()
  expect trial.report.changes.all(
    change => change.path() is "/opt/tool/conf" | "/opt/tool/conf/settings"
  )
}

test "if the last sync fails, the installer says so, though the new program is in place" {
  trial = try_install(machine(), fault: Fault { after: calls_in_an_install - 1 })
  expect trial.failure == "sync /opt/tool: the device failed"
  expect trial.report.changes == try_install(machine()).report.changes
}

// Returns the program and the settings that a tree has.
fn installed_on(tree: Tree) -> (Text, Text?) {
  settings = "/opt/tool/conf/settings"
  (
    tree.read("/opt/tool/tool").utf8_lossy(),
    if tree.stat(settings) is none { none } else { tree.read(settings).utf8_lossy() },
  )
}

test "wherever the power is cut, each file is whole, and installing again finishes the job" {
  var tree = machine()
  if each(false, true) { tree.add_file("/opt/tool/conf/settings", "color = never") }
  (old_program, old_settings) = installed_on(tree)
  after = each(0..=calls_in_an_install)
  trial = try_install(tree, fault: Fault { reason: :power_cut, after })
  expect trial.report.is_clean()
    and (trial.report.power_cut is none) == (after == calls_in_an_install)

  for outcome in trial.survivors {
    (program, settings) = installed_on(outcome.tree)
    is_done = program == "version 2" and settings == "color = auto"
    is_usable = program == old_program and (settings == old_settings or settings == "color = auto")
    expect is_done or (is_usable and trial.failure is not none)

    for again in try_install(outcome.tree).survivors {
      expect installed_on(again.tree) == ("version 2", "color = auto")
      expect again.tree.list("/opt/tool") == ["conf", "tool"]
    }
  }
}

test "the installer is caught writing through a link" {
  var tree = machine()
  tree.add_link("/opt/tool/conf", "/etc")
  expect try_install(tree).report.forbidden_changes == [:modified("/etc/settings")]
}

test "installers that run side by side share one quota" {
  // Each needs 21 bytes, so there's room for two of the three.
  var storage = FakeStorage { run: Tree.new().start(permitted: ["/"], quota: 60) }
  with Storage = edit storage {
    outcomes = simulate(only: [], () => tasks.map(["/a", "/b", "/c"], folder => {
      installer.install(folder, "version 2") catch _ { return false }
      true
    }))

    expect outcomes.count(is_installed => is_installed) == 2
  }

  expect storage.run.tree.used_space() == 2 * 21 + 12
}
