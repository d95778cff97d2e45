// Tries an installer on four machines, and prints what it did to each.
import faketree { Fault, Outcome, Report, Tree }
import ./fake_storage { FakeStorage }
import ./installer { Storage }

data Trial { failure: Text?, report: Report, survivors: List<Outcome> }

fn machine() -> Tree {
  var tree = Tree.new()
  tree.add_file("/opt/tool/tool", "version 1")
  tree.add_file("/etc/settings", "the system's own")
  tree
}

fn try_install(tree: Tree, quota: Size = 1000, fault: Fault? = none) -> Trial {
  var storage = FakeStorage { run: tree.start(permitted: ["/opt/tool"], quota: quota) }
  if fault is some(scripted) { storage.run.script(scripted) }

  var failure: Text? = none
  with Storage = edit storage {
    installer.install("/opt/tool", "version 2") catch e { failure = e.why }
  }

  Trial { failure, report: storage.run.report(), survivors: storage.run.survivors() }
}

fn print(title: Str, trial: Trial) {
  Console.print("{title}: {if trial.report.is_clean() { "clean" } else { "NOT CLEAN" }}")
  if trial.failure is some(why) { Console.print("  the installer gave up: {why}") }
  for line in "{trial.report}".lines() { Console.print("  {line}") }
}

fn main() {
  print("An ordinary machine", try_install(machine()))
  print("A disk that's nearly full", try_install(machine(), quota: 40))
  last_rename = Fault { operations: [:rename], path: "/opt/tool/tool" }
  print("A rename that fails", try_install(machine(), fault: last_rename))

  var trapped = machine()
  trapped.add_link("/opt/tool/conf", "/etc")
  print("A link in the way", try_install(trapped))
}
