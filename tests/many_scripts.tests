// A call's time doesn't depend on the scripts that are waiting for other calls. If it did, these
// tests would run out of time.
import faketree { Error, Fault, Tree }

test "each of 20,000 copies can be scripted at the outset" {
  count = 20_000
  var tree = Tree.new()
  tree.add_file("/app/tool", "version 1")
  for n in 0..count { tree.add_file("/src/f{n}", "data") }
  var run = tree.start(permitted: ["/app"], quota: 1 << 30)
  for n in 0..count {
    run.script(Fault { reason: :busy, operations: [:copy_file], path: "/app/f{n}" })
  }

  for n in 0..count {
    expect run.copy_file("/src/f{n}", "/app/f{n}") fails Error { reason: :busy, .. }
    run.copy_file("/src/f{n}", "/app/f{n}")
  }

  report = run.report()
  expect report.is_clean() and report.changes.size == count and report.unused_faults.is_empty()
}
