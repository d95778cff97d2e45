// A call's time doesn't depend on how many paths are permitted. If it did, these tests would run
// out of time.
import faketree { Tree }

const quota = 1_000_000

test "each of many files can be permitted by its own path" {
  count = 100_000
  paths = List.filled_by(count, number => "/app/f{number}")
  var tree = Tree.new()
  for path in paths { tree.add_file(path, "") }
  permitted = paths.filter(path => path != "/app/f10")
  var run = tree.start(permitted.map(path => path[..]), quota)
  for path in paths { run.remove(path) }

  report = run.report()
  expect report.changes.size == count and report.forbidden_changes == [:removed("/app/f10")]
  expect report.escapes.map(escape => escape.real_path) == ["/app/f10"]
}

// Each file is /app/d#/file, where # is its number.
table Permit   | path: Str          | is_permitted: Bool {
  its_folder   | "/app/d#"          | true
  through_link | "/current/d#/file" | true
  longer_name  | "/app/d#/file2"    | false
  shorter_name | "/app/d#/fil"      | false
  below_it     | "/app/d#/file/x"   | false
}

test "however the paths are permitted, each of many calls is judged at once" {
  count = 20_000
  permit = each(Permit.all)
  var tree = Tree.new()
  tree.add_link("/current", "app")
  for number in 0..count { tree.add_folder("/app/d{number}") }

  // The paths that matter come last, after many that don't.
  permitted = List.filled_by(5 * count, number => permit.path.replace("#", "{number}")).reversed()
  var run = tree.start(permitted.map(path => path[..]), quota)
  for number in 0..count {
    file = run.open("/app/d{number}/file", :create_new)
    run.append(file, "x")
    run.close(file)
  }

  report = run.report()
  outside = if permit.is_permitted { 0 } else { count }
  expect report.forbidden_changes.size == outside and report.escapes.size == 2 * outside
}
