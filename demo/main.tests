import tasks

test "an ordinary install stays in its folder" {
  trial = try_install(machine())
  expect trial.failure is none and trial.report.is_clean()
  expect trial.report.changes
    == [:added("/opt/tool/conf"), :added("/opt/tool/conf/settings"), :modified("/opt/tool/tool")]
}

test "whichever call fails, the old program stays and no draft is left" {
  trial = try_install(machine(), fault: Fault { after: each(0..4) })
  expect trial.failure is not none and trial.report.unused_faults.is_empty()
  expect trial.report.changes.all(change => change.path().starts_with("/opt/tool/conf"))
}

test "the installer is caught writing through a link" {
  var tree = machine()
  tree.add_link("/opt/tool/conf", "/etc")
  expect try_install(tree).report.forbidden_changes == [:modified("/etc/settings")]
}

test "installers that run side by side share one quota" {
  // Each needs 21 bytes, so there's room for two of the three.
  var storage = FakeStorage { run: Tree.new().start(permitted: ["/"], quota: 60) }
  with Storage = edit storage {
    outcomes = simulate(only: [], () => tasks.map(["/a", "/b", "/c"], folder => {
      installer.install(folder, "version 2") catch _ { return false }
      true
    }))

    expect outcomes.count(is_installed => is_installed) == 2
  }

  expect storage.run.tree.used_space() == 2 * 21 + 12
}
