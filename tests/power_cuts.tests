// What a run does once its power is cut.
import faketree { Error, Fault, Run, Tree }

fn start() -> Run {
  var tree = Tree.new()
  tree.add_file("/app/tool", "version 1")
  tree.start(permitted: ["/app"], quota: 100)
}

fn cut_at(operation: faketree.Operation, path: Str) -> Error {
  Error { operation, path, reason: :power_cut }
}

test "every call after a cut is refused, and open handles aren't held against the run" {
  var run = start()
  tool = run.open("/app/tool", :update)
  run.script(Fault { reason: :power_cut, operations: [:append] })
  run.script(Fault { reason: :busy, operations: [:close] })
  expect run.append(tool, "x") fails error and error == cut_at(:append, "/app/tool")
  expect run.read("/nothing") fails error and error == cut_at(:read, "/nothing")
  expect run.write("/etc", "x") fails error and error == cut_at(:write, "/etc")
  expect run.sync("/app") fails error and error == cut_at(:sync, "/app")
  expect run.close(tool) fails error and error == cut_at(:close, "/app/tool")
  expect run.survivors().all(outcome => outcome.tree.read("/app/tool") == "version 1".bytes)

  report = run.report()
  expect report.is_clean() and report.power_cut == cut_at(:append, "/app/tool")
  expect "{report}" == """
    left open: /app/tool
    never struck: busy for close, after 0
    power cut: append /app/tool
    """

  var second = run.tree.start(permitted: ["/app"], quota: 100)
  expect second.read("/app/tool") == "version 1".bytes and second.report().power_cut is none
}

test "an escape before a cut still counts" {
  var run = start()
  run.write("/outside", "x")
  run.remove("/outside")
  run.script(Fault { reason: :power_cut })
  expect run.list("/") fails Error { reason: :power_cut, .. }
  expect not run.report().is_clean()
}

test "a cut that hasn't struck doesn't excuse an open handle" {
  var run = start()
  _ = run.open("/app/tool")
  run.script(Fault { reason: :power_cut })
  expect run.read("/nothing") fails Error { reason: :missing, .. }
  expect not run.report().is_clean() and run.report().power_cut is none
}

test "a cut comes before a bad argument, or a handle that may not write" {
  var run = start()
  reader = run.open("/app/tool")
  run.script(Fault { reason: :power_cut })
  expect run.list("/") fails Error { reason: :power_cut, .. }
  expect run.append(reader, "x") fails error and error == cut_at(:append, "/app/tool")
  expect run.make_link("/app/link", "") fails error and error == cut_at(:make_link, "/app/link")
  expect run.stat_no_follow("") fails error and error == cut_at(:stat, "")
  expect run.free_space() == 91
}
