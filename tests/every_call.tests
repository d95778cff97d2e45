// What holds of each kind of call. The matches have no `else`, so a new kind has to be added here.
import faketree { Error, Escape, Fault, Handle, Operation, Report, Run, Tree }

// Each call goes through the link /app/out, so it lands outside the permitted folder.
fn start() -> (Run, Handle) {
  var tree = Tree.new()
  tree.add_file("/etc/file", "text")
  tree.add_folder("/etc/folder")
  tree.add_link("/etc/link", "file")
  tree.add_link("/app/out", "/etc")
  tree.add_file("/app/source", "x")
  var run = tree.start(permitted: ["/app"], quota: 100)
  handle = run.open("/app/out/file", :update)
  (run, handle)
}

fn calls_on_a_run() -> List<Operation> {
  Operation.all.filter(operation => operation is not :make_read_only | :start)
}

// The name in /etc that a call is made on.
table name_for(operation: Operation) -> Str {
  :read_link                                  => "link"
  :list or :remove_folder or :remove_tree     => "folder"
  :make_folder or :make_folders or :make_link => "new"
  else                                        => "file"
}

fn call(edit run: Run, operation: Operation, path: Str, handle: Handle) fails Error {
  match operation {
    :read => _ = run.read(path)
    :read_link => _ = run.read_link(path)
    :real_path => _ = run.real_path(path)
    :list => _ = run.list(path)
    :stat => _ = run.stat(path)
    :write => run.write(path, "x")
    :copy_file => run.copy_file("/app/source", path)
    :make_folder => run.make_folder(path)
    :make_folders => run.make_folders(path)
    :make_link => run.make_link(path, "target")
    :remove => run.remove(path)
    :remove_folder => run.remove_folder(path)
    :remove_tree => run.remove_tree(path)
    :rename => run.rename(path, "/app/moved")
    :open => _ = run.open(path, :create)
    :read_at => _ = run.read_at(handle, 0, 1)
    :size => _ = run.size(handle)
    :write_at => run.write_at(handle, 0, "x")
    :append => run.append(handle, "x")
    :resize => run.resize(handle, 1)
    :close => run.close(handle)
    :sync => if each(false, true) { run.sync(path) } else { run.sync_handle(handle) }
    :make_read_only | :start => panic("that's a call on a tree")
  }
}

fn changes_its_entry(operation: Operation) -> Bool {
  match operation {
    :read | :read_link | :real_path | :list | :stat | :read_at | :size | :close | :sync => false
    :write | :copy_file | :make_folder | :make_folders | :make_link | :open => true
    :remove | :remove_folder | :remove_tree | :rename | :write_at | :append | :resize => true
    :make_read_only | :start => panic("that's a call on a tree")
  }
}

test "each call that changes something outside is an escape, with its name, path and links" {
  var (run, handle) = start()
  operation = each(calls_on_a_run())
  path = "/app/out/{name_for(operation)}"
  call(edit run, operation, path, handle)
  escape = Escape { operation, path, real_path: "/etc/{name_for(operation)}", links: ["/app/out"] }
  expect run.report().escapes == if changes_its_entry(operation) { [escape] } else { [] }
}

test "each call is struck by a fault for its name and place, and then changes nothing" {
  var (run, handle) = start()
  before = run.report()
  operation = each(calls_on_a_run())
  path = "/app/out/{name_for(operation)}"
  run.script(Fault { reason: :busy, operations: [operation], path: "/etc/{name_for(operation)}" })
  expect call(edit run, operation, path, handle) fails error
    and error == Error { operation, path, reason: :busy }
  expect run.report() == before
}

test "no call is struck by a fault for another name or place" {
  var (run, handle) = start()
  operation = each(calls_on_a_run())
  run.script(Fault { operations: Operation.all.filter(other => other != operation) })
  run.script(Fault { operations: [operation], path: "/etc/other" })
  call(edit run, operation, "/app/out/{name_for(operation)}", handle)
  expect run.report().unused_faults.size == 2
}

test "each call can be where the power is cut" {
  var (run, handle) = start()
  before = run.report()
  operation = each(calls_on_a_run())
  path = "/app/out/{name_for(operation)}"
  run.script(Fault { reason: :power_cut, operations: [operation] })
  cut = Error { operation, path, reason: :power_cut }
  expect call(edit run, operation, path, handle) fails error and error == cut
  expect run.report() == Report { ..before, power_cut: cut }
}

test "after a power cut each call gives that, whatever else is wrong, and no fault sees it" {
  var (run, handle) = start()
  operation = each(calls_on_a_run())
  is_wrong = each(false, true)
  if is_wrong { run.close(handle) }
  run.script(Fault { reason: :power_cut })
  run.script(Fault { reason: :busy, operations: [operation] })
  expect run.list("/") fails Error { reason: :power_cut, .. }

  before = run.report()
  path = if is_wrong { "/app/out/file/below" } else { "/app/out/{name_for(operation)}" }
  expect call(edit run, operation, path, handle) fails error
    and (error.operation, error.reason) == (operation, :power_cut)
    and (error.path == path or (is_wrong and error.path == "handle 1"))
  expect run.report() == before and before.unused_faults.size == 1
}

test "each call gives its own name when it's refused" {
  var (run, handle) = start()
  run.close(handle)
  operation = each(calls_on_a_run())
  expect call(edit run, operation, "/app/out/file/below", handle) fails error
    and error.operation == operation
    and (error.path, error.reason) is ("/app/out/file/below", :not_folder) | ("handle 1", :closed)
}
