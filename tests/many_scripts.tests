// A call's time doesn't depend on the scripts that are spent, or are waiting for other calls. If it
// did, these tests would run out of time.
import faketree { Error, Fault, Handle, Operation, Run, Tree }
import ./helpers/fixtures { start_in_app, tree_with_tool }

test "each of many files can have its first write struck" {
  var run = Tree.new().start(permitted: ["/"], quota: 1_000_000)
  for number in 0..20_000 {
    path = "/{number}"
    run.script(Fault { path })
    expect run.write(path, "x") fails Error { reason: :device_error, .. }
    run.write(path, "x")
  }
}

test "each of 20,000 copies can be scripted at the outset" {
  count = 20_000
  var tree = tree_with_tool()
  for n in 0..count { tree.add_file("/src/f{n}", "data") }
  var run = start_in_app(tree, quota: 1 << 30)
  for n in 0..count {
    run.script(Fault { reason: :busy, operations: [:copy_file], path: "/app/f{n}" })
  }

  for n in 0..count {
    expect run.copy_file("/src/f{n}", "/app/f{n}") fails Error { reason: :busy, .. }
    run.copy_file("/src/f{n}", "/app/f{n}")
  }

  report = run.report()
  expect report.is_clean() and report.changes.size == count and report.unused_faults.is_empty()
}

// How a file is put in place or taken away, and which call is scripted for it. # is its number.
table Method          | operation: Operation | path: Str {
  draft_and_rename    | :rename              | "/app/f#"
  folder_for_each     | :write               | "/app/d#/index"
  make_link           | :make_link           | "/app/l#"
  remove_link         | :remove              | "/app/old/l#"
  switch_another_link | :write               | "/app/f#"
  stage_and_clear     | :write               | "/app/stage/f#"
  stage_and_move      | :write               | "/app/stage/f#"
  move_a_large_folder | :write               | "/app/f#"
  append_once_deleted | :append              | "/app/old/f#"
}

// How a script picks out its call.
type Aim = path | path_through_link | path_with_dots | count | count_in_folder

fn fault_for(method: Method, aim: Aim, number: Size) -> Fault {
  fault = Fault { reason: :busy, operations: [method.operation] }
  path = method.path.replace("#", "{number}")
  match aim {
    :path => Fault { ..fault, path }
    :path_through_link => Fault { ..fault, path: path.replace("/app", "/current") }
    :path_with_dots => Fault { ..fault, path: "/app/..{path}" }
    :count => Fault { ..fault, after: number }
    :count_in_folder => Fault { ..fault, path: "/app", after: number }
  }
}

fn struck_once(edit run: Run, call: fn(edit Run) fails Error) {
  expect call(edit run) fails Error { reason: :busy, .. }
  call(edit run)
}

fn install(edit run: Run, method: Method, number: Size, deleted: [Handle]) {
  path = method.path.replace("#", "{number}")
  match method {
    :draft_and_rename => {
      run.write("/app/draft", "x")
      struck_once(edit run, files => files.rename("/app/draft", path))
    }
    :folder_for_each => {
      run.make_folders("/app/d{number}")
      struck_once(edit run, files => files.write(path, "x"))
    }
    :make_link => struck_once(edit run, files => files.make_link(path, "f{number}"))
    :remove_link => struck_once(edit run, files => files.remove(path))
    :switch_another_link => {
      struck_once(edit run, files => files.write(path, "x"))
      run.make_link("/app/next", path)
      run.rename("/app/next", "/app/latest")
    }
    :stage_and_clear | :stage_and_move => {
      run.make_folder("/app/stage")
      struck_once(edit run, files => files.write(path, "x"))
      if method == :stage_and_clear {
        run.remove_tree("/app/stage")
      } else {
        run.rename("/app/stage", "/app/d{number}")
      }
    }
    :move_a_large_folder => {
      run.rename("/app/old", "/app/aside")
      struck_once(edit run, files => files.write(path, "x"))
      run.rename("/app/aside", "/app/old")
    }
    :append_once_deleted => struck_once(edit run, files => files.append(deleted[number], "x"))
  }
}

test "however files are installed and their scripts are aimed, thousands can wait at once" {
  count = 4000
  (method, aim) = (each(Method.all), each(Aim.all))
  var tree = Tree.new(), deleted = List<Handle>()
  tree.add_link("/current", "app")
  for n in 0..count {
    tree.add_file("/app/old/f{n}", "")
    tree.add_link("/app/old/l{n}", "t{n}")
  }

  var run = start_in_app(tree, quota: 1 << 30)
  if method == :append_once_deleted {
    deleted = List.filled_by(count, n => run.open("/app/old/f{n}", :update))
    run.remove_tree("/app/old")
    run.make_link("/app/old", "new")
  }

  // Half of the scripts are for files that never come, so they're still waiting at the end.
  for n in 0..2 * count { run.script(fault_for(method, aim, n)) }
  run.script(Fault { operations: [method.operation], path: "/app/old/other" })
  for n in 0..count { install(edit run, method, n, deleted) }
  expect run.report().unused_faults.size == count + 1
}
