// What a run does once its power is cut.
import faketree { Error, Fault }
import ./helpers/fixtures { refusal, start_in_app }

test "every call after a cut is refused, and open handles aren't held against the run" {
  var run = start_in_app()
  tool = run.open("/app/tool", :update)
  run.script(Fault { reason: :power_cut, operations: [:append] })
  run.script(Fault { reason: :busy, operations: [:close] })
  expect run.append(tool, "x") fails error and error == refusal(:append, "/app/tool", :power_cut)
  expect run.read("/nothing") fails error and error == refusal(:read, "/nothing", :power_cut)
  expect run.write("/etc", "x") fails error and error == refusal(:write, "/etc", :power_cut)
  expect run.sync("/app") fails error and error == refusal(:sync, "/app", :power_cut)
  expect run.close(tool) fails error and error == refusal(:close, "/app/tool", :power_cut)
  expect run.survivors().all(outcome => outcome.tree.read("/app/tool") == "version 1".bytes)

  report = run.report()
  expect report.is_clean() and report.power_cut == refusal(:append, "/app/tool", :power_cut)
  expect "{report}" == """
    left open: /app/tool
    never struck: busy for close, after 0
    power cut: append /app/tool
    """

  var second = start_in_app(run.tree)
  expect second.read("/app/tool") == "version 1".bytes and second.report().power_cut is none
}

test "an escape before a cut still counts" {
  var run = start_in_app()
  run.write("/outside", "x")
  run.remove("/outside")
  run.script(Fault { reason: :power_cut })
  expect run.list("/") fails Error { reason: :power_cut, .. }
  expect not run.report().is_clean()
}

test "a cut that hasn't struck doesn't excuse an open handle" {
  var run = start_in_app()
  _ = run.open("/app/tool")
  run.script(Fault { reason: :power_cut })
  expect run.read("/nothing") fails Error { reason: :missing, .. }
  expect not run.report().is_clean() and run.report().power_cut is none
}

test "a cut comes before a bad argument, or a handle that may not write" {
  var run = start_in_app()
  reader = run.open("/app/tool")
  run.script(Fault { reason: :power_cut })
  expect run.list("/") fails Error { reason: :power_cut, .. }
  expect run.append(reader, "x") fails error and error == refusal(:append, "/app/tool", :power_cut)
  expect run.make_link("/app/link", "") fails error
    and error == refusal(:make_link, "/app/link", :power_cut)
  expect run.stat_no_follow("") fails error and error == refusal(:stat, "", :power_cut)
  expect run.free_space() == 91
}
