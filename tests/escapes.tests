import faketree { Error, Escape, Run, Tree }
import ./helpers/fixtures { start_in_app, tree_with_tool }

fn start(permitted: Str = "/app") -> Run {
  var tree = Tree.new()
  tree.add_file("/etc/hosts", "real")
  tree.add_file("/app/notes", "mine")
  tree.add_link("/app/conf", "../etc")
  tree.add_link("/app/dangling", "conf/new")
  tree.add_link("/shortcut", "/app")
  tree.start(permitted: [permitted], quota: 100)
}

fn escaped_to(run: Run) -> List<Text> { run.report().escapes.map(escape => escape.real_path) }

test "a write through a link out of the permitted folder goes through, and is reported" {
  var run = start()
  run.write("/app/conf/hosts", "fake")
  report = run.report()
  expect not report.is_clean() and report.forbidden_changes == [:modified("/etc/hosts")]
  expect "{report}" == """
    modified /etc/hosts
    not permitted: modified /etc/hosts
    escaped: write /app/conf/hosts changed /etc/hosts, through /app/conf
    """
}

test "an escape names each link on its way" {
  var run = start()
  run.write("/app/dangling", "")
  links: List<Text> = ["/app/dangling", "/app/conf"]
  expect run.report().escapes
    == [Escape { operation: :write, path: "/app/dangling", real_path: "/etc/new", links }]
}

test "a write through a link into the permitted folder is fine" {
  var run = start(each("/app", "/app/", "/shortcut", "/app/notes"))
  run.write(each("/shortcut/notes", "/app/conf/../app/notes"), "new")
  expect run.report().is_clean() and run.report().changes == [:modified("/app/notes")]
}

test "a write that goes straight out is an escape too" {
  var run = start()
  path = each("/app-old", "/app/../app-old")
  run.write(path, "")
  expect run.report().escapes == [Escape { operation: :write, path, real_path: "/app-old" }]
}

test "an escape is reported even if it's undone" {
  var run = start()
  run.write("/app/conf/temp", "")
  run.remove("/app/conf/temp")
  report = run.report()
  expect report.changes.is_empty() and not report.is_clean()
  expect report.escapes.map(escape => escape.operation) == [:write, :remove]
}

test "reading outside, a refused write, and changing only a link aren't escapes" {
  var run = start()
  expect run.read("/app/conf/hosts") == "real".bytes and run.real_path("/app/conf") == "/etc"
  run.close(run.open("/app/conf/hosts", :update))
  run.make_folders("/app/conf")
  expect run.write("/app/conf/hosts", "x".repeat(200)) fails Error { reason: :full, .. }
  run.make_link("/app/root", "/")
  run.remove_tree("/app")
  expect run.report().is_clean()
}

test "a call that leaves the same bytes outside is an escape only if it writes them" {
  var tree = tree_with_tool()
  tree.add_file("/etc/conf", "conf")
  var run = start_in_app(tree)
  conf = run.open("/etc/conf", :update)
  run.append(conf, "")
  run.rename("/etc/conf", "/etc/conf")
  expect run.report().escapes.is_empty()

  run.resize(conf, 4)
  run.close(conf)
  for _ in 0..2 { run.write("/etc/conf", "conf") }
  expect not run.report().is_clean()
  expect "{run.report()}" == """
    escaped: resize /etc/conf changed /etc/conf
    escaped: write /etc/conf changed /etc/conf
    """
}

test "both ends of a rename are judged" {
  var run = start()
  run.rename("/app/conf/hosts", "/app/hosts")
  run.rename("/app/notes", "/app/conf/notes")
  expect escaped_to(run) == ["/etc/hosts", "/etc/notes"]
}

test "a run can't widen its permission by swapping its folder for a link" {
  var run = start()
  run.remove_tree("/app")
  run.make_link("/app", "/etc")
  run.write("/app/hosts", "fake")
  expect escaped_to(run) == ["/etc/hosts"]
}

test "a write by a handle is judged where the file is by then" {
  var run = start("/app/inner")
  run.make_folder("/app/inner")
  notes = run.open("/shortcut/inner/notes", :create)
  run.append(notes, "inside")
  run.rename("/app/inner", "/outer")
  run.append(notes, "out")
  run.append(notes, "side")
  expect escaped_to(run) == ["/outer", "/outer/notes"]
  expect run.report().escapes[1].links == ["/shortcut"]
}

test "a permitted folder may be made by the run, but not the folders above it" {
  var run = start("/opt/tool")
  run.make_folders("/opt/tool/lib")
  expect escaped_to(run) == ["/opt"]
}

test "with nothing permitted, any change is an escape" {
  var run = Tree.new().start(permitted: [], quota: 0)
  run.make_folder("/a")
  expect escaped_to(run) == ["/a"]
}

test "a permitted path has to be one that could exist" {
  expect start("/etc/hosts/inner") fails Error { operation: :start, reason: :not_folder, .. }
  expect start(each("", "/new/..")) fails Error { operation: :start, reason: :missing, .. }
}

test "each of several permitted paths counts" {
  var run = Tree.new().start(permitted: ["/a", "/b", "/c"], quota: 0)
  for path in ["/c", "/b", "/d", "/a"] { run.make_folder(path) }
  expect escaped_to(run) == ["/d"] and run.report().forbidden_changes == [:added("/d")]
}

test "a rename's escape has the links of both its paths, each once" {
  var run = start()
  run.rename("/shortcut/notes", each("/app/conf/notes", "/shortcut/conf/notes"))
  expect run.report().escapes.map(escape => "{escape}")
    == ["rename /shortcut/notes changed /etc/notes, through /shortcut and /app/conf"]
}

test "a moved folder's escape stands for what's in it" {
  var run = start()
  run.rename("/etc", "/app/etc")
  expect "{run.report()}" == """
    added /app/etc
    added /app/etc/hosts
    removed /etc
    removed /etc/hosts
    not permitted: removed /etc
    not permitted: removed /etc/hosts
    escaped: rename /etc changed /etc
    """
}

test "a permitted link stands for what it leads to, and not for itself" {
  var run = start("/shortcut")
  run.remove("/shortcut/notes")
  run.remove("/shortcut")
  expect escaped_to(run) == ["/shortcut"]
}
