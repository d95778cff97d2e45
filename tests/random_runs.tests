// Makes random calls on both a Run and the plain model, and compares all of both after each one.
import faketree { Error, Fault, Handle, Reason, Run, Tree }
import random
import ./helpers/drawing { random_fault, random_name, random_permitted, random_step }
import ./helpers/pictures {
  differences, expect_same_survivors, expect_same_tree, picture_of_model, picture_of_tree,
}
import ./helpers/steps { Action, Step, is_by_handle, take_model_step, take_real_step }
import ./model/files { Model, Trail, is_under }
import ./model/report { Ledger, expect_right_report }
import ./model/scripts { Scripts }

// Returns a tree and its model, after some steps and with a few entries made read-only.
fn random_tree(edit rng: random.Rng) -> (Tree, Model) {
  var builder = Tree.new().start(permitted: [], quota: 99)
  var model = Model {}
  var handles = List<Handle>()
  for _ in 0..60 {
    step = random_step(edit rng, model)
    if step.action is not :write | :make_folders | :make_link { continue }
    _ = take_real_step(edit builder, edit handles, step) catch _ { continue }
    _ = take_model_step(edit model, step, 99)
  }

  var tree = copy builder.tree
  for path, edit entry in model.entries {
    entry.is_read_only = path != "/" and rng.below(8) == 0
    if entry.is_read_only { tree.make_read_only(path) }
  }

  model.save_all()
  (tree, model)
}

test "a run agrees with the plain model after every call" (seed: Int) {
  var rng = random.new(seed), handles = List<Handle>(), scripts = Scripts.new()
  var (tree, model) = random_tree(edit rng)
  permitted = random_permitted(edit rng, edit model)
  quota = model.used_space() + rng.below(20)
  var run = tree.start(permitted.map(paths => paths.0[..]), quota)
  var ledger = Ledger { start: picture_of_model(model), permitted: permitted.map(paths => paths.1) }
  for count in 0..400 {
    step = random_step(edit rng, model)
    if is_by_handle(step.action) and handles.is_empty() { continue }
    if step.action == :script {
      // Nothing succeeds after a power cut, so that only comes late.
      fault = random_fault(edit rng, step.path, may_cut_power: count >= 300)
      run.script(fault)
      scripts.add(fault)
      continue
    }

    operation = step.operation()
    path = step.given_path(model, is_power_cut: scripts.power_cut is not none)
    var changed = Model { ..model, trail: Trail {} }
    var expected = take_model_step(edit changed, step, quota) catch reason {
      :refused(Error { operation, path, reason })
    }

    if scripts.power_cut is not none {
      expected = :refused(Error { operation, path, reason: :power_cut })
    } else if expected is not :refused(_) {
      if scripts.strike(model, step, changed.trail) is some(error) {
        expected = :refused(error)
      } else {
        model = changed
        ledger.add_escapes(operation, path, model.trail)
      }
    }

    earlier = run.report().escapes
    actual = take_real_step(edit run, edit handles, step) catch error { :refused(error) }
    expect (step, actual) == (step, expected)
    expect_same_tree(run.tree, model)
    expect run.free_space() == quota - model.used_space()

    report = run.report()
    expect_right_report(report, model, ledger, scripts.power_cut)
    expect report.escapes.first_items(earlier.size) == earlier
    expect report.unused_faults == scripts.unused()
    if actual is :refused(_) and operation == :sync or count % 20 == 0 {
      expect_same_survivors(run, model)
    }
  }
}

test "a script at the root misses no call that one with no path would strike" (seed: Int) {
  var rng = random.new(seed), handles = List<Handle>(), other_handles = List<Handle>()
  (tree, model) = random_tree(edit rng)
  var run = tree.start(permitted: [], quota: 999), other = tree.start(permitted: [], quota: 999)
  for _ in 0..200 {
    step = random_step(edit rng, model)
    if is_by_handle(step.action) and handles.is_empty() { continue }
    if run.report().unused_faults.is_empty() {
      run.script(Fault { path: "/", after: 1 })
      other.script(Fault { after: 1 })
    }

    actual = take_real_step(edit run, edit handles, step) catch error { :refused(error) }
    expected = take_real_step(edit other, edit other_handles, step) catch error { :refused(error) }
    expect (step, actual) == (step, expected)
  }
}

// Few random steps copy one file over another, so this tries each pair of a tree's entries.
test "a copy reads as its source did, and so does the source" (seed: Int) {
  var rng = random.new(seed)
  var (tree, model) = random_tree(edit rng)
  quota = model.used_space() + rng.below(8)
  var run = tree.start(permitted: [], quota: quota)
  paths = model.entries.keys()
  for path in paths {
    if not model.can_read(path) or rng.below(3) > 0 { continue }
    _ = run.open(path)
    model.open_to_read(path)
  }

  for from in paths {
    for to in paths {
      var changed = copy model
      changed.copy_file(from, to) catch reason {
        expect run.copy_file(from, to) fails error and error.reason == reason
        continue
      }

      if changed.used_space() > quota {
        expect run.copy_file(from, to) fails Error { reason: :full, .. }
        continue
      }

      (bytes, stat) = (run.read(from), run.stat(from))
      run.copy_file(from, to)
      expect run.read(to) == bytes and run.read(from) == bytes and run.stat(from) == stat
      model = changed
      expect_same_tree(run.tree, model)
      expect_same_survivors(run, model)
    }
  }
}

test "whatever happens to the tree, a script where a deleted file was strikes it" (seed: Int) {
  var rng = random.new(seed), handles = List<Handle>()
  var (tree, model) = random_tree(edit rng)
  var run = tree.start(permitted: [], quota: 999)
  for _ in 0..300 {
    step = random_step(edit rng, model)
    if is_by_handle(step.action) { continue }
    _ = take_real_step(edit run, edit handles, step) catch _ { continue }
    _ = take_model_step(edit model, step, 999)

    for index in 0..handles.size {
      names = (model.deleted_at(index) else continue).split('/').map(name => "{name}")
      place = "/{names[1..1 + rng.below(names.size)].join("/")}"
      calls = Action.all.filter(action => {
        action is :read_at | :size | :close | :sync_handle
          or (is_by_handle(action) and model.handles[index]?.can_write == true)
      })

      call = Step { ..step, action: calls[rng.below(calls.size)], handle: index }
      run.script(Fault { reason: :busy, operations: [call.operation()], path: place })
      expect take_real_step(edit run, edit handles, call) fails Error { reason: :busy, .. }
    }
  }
}

// Scripts in the other tests are soon spent. These only strike looks, which are made everywhere.
test "however the tree changes, each waiting script is where the plain model says" (seed: Int) {
  var rng = random.new(seed), handles = List<Handle>(), scripts = Scripts.new()
  var (tree, model) = random_tree(edit rng)
  var run = tree.start(permitted: [], quota: 999)
  reasons = Reason.all.filter(reason => reason != :power_cut)
  for count in 0..400 {
    step = random_step(edit rng, model)
    if count % 5 == 0 {
      fault = Fault {
        reason: reasons[rng.below(reasons.size)],
        operations: [:stat, :size],
        path: if rng.below(2) == 0 { step.path } else { "{step.path}/{random_name(edit rng)}" },
        after: rng.below(3),
        times: 1 + rng.below(30),
      }

      run.script(fault)
      scripts.add(fault)
    }

    if step.action is not :write | :make_folder | :make_folders | :make_link | :remove
        | :remove_folder | :remove_tree | :rename | :open {
      continue
    }

    _ = take_real_step(edit run, edit handles, step) catch _ { continue }
    _ = take_model_step(edit model, step, 999)
    if rng.below(4) == 0 { continue }

    looks = (model.entries.keys() + [step.path, step.other]).map(path => Step {
      ..step,
      action: :stat_no_follow,
      path,
    }) + List.filled_by(handles.size, handle => Step { ..step, action: :size, handle })

    for look in looks {
      var scratch = copy model
      _ = take_model_step(edit scratch, look, 999) catch _ { continue }
      expected = scripts.strike(model, look, Trail {})
      answer = take_real_step(edit run, edit handles, look) catch error { :refused(error) }
      actual: Error? = if answer is :refused(error) { error } else { none }
      expect (look, actual) == (look, expected)
    }
  }
}

// Makes random calls, with no scripted errors, and calls `check` after each that could change what
// survives.
fn after_each_change(
  edit rng: random.Rng,
  edit run: Run,
  edit model: Model,
  check: fn(Run, Model) fails Error,
) {
  var handles = List<Handle>()
  for _ in 0..300 {
    step = random_step(edit rng, model)
    if step.action is :read | :read_link | :real_path | :list | :stat | :stat_no_follow | :read_at
        | :size | :script {
      continue
    }

    if is_by_handle(step.action) and handles.is_empty() { continue }
    _ = take_real_step(edit run, edit handles, step) catch _ { continue }
    _ = take_model_step(edit model, step, 999)
    check(run, model)
  }
}

test "the six outcomes agree with the plain model after every change" (seed: Int) {
  var rng = random.new(seed)
  var (tree, model) = random_tree(edit rng)
  var run = tree.start(permitted: [], quota: 999)
  after_each_change(
    edit rng,
    edit run,
    edit model,
    (now, expected) => expect_same_survivors(now, expected),
  )
}

test "no outcome differs outside the permitted folders, unless an escape says so" (seed: Int) {
  var rng = random.new(seed)
  var (tree, model) = random_tree(edit rng)
  permitted = random_permitted(edit rng, edit model)
  ledger = Ledger { start: picture_of_model(model), permitted: permitted.map(paths => paths.1) }
  var run = tree.start(permitted.map(paths => paths.0[..]), 999)
  after_each_change(edit rng, edit run, edit model, (now, _) => {
    escapes = now.report().escapes
    for outcome in now.survivors() {
      for change in differences(ledger.start, picture_of_tree(outcome.tree)) {
        path = change.path()
        expect not ledger.forbids(path) or escapes.any(escape => is_under(path, escape.real_path))
      }
    }
  })
}

// Returns the bytes of each file that's where it was saved, and as it was saved.
fn saved_files(model: Model) -> Map<Text, List<u8>> {
  var saved = Map<Text, List<u8>>()
  for path, entry in model.entries {
    :file(file) = entry.shape else continue
    if model.saved_entries.get(path)?.shape == entry.shape
        and model.saved_files[file] == (model.files[file], model.files[file].size) {
      saved[path] = model.files[file]
    }
  }

  saved
}

test "a saved file is whole and in its place, until it's written, moved or deleted" (seed: Int) {
  var rng = random.new(seed)
  var (tree, model) = random_tree(edit rng)
  var run = tree.start(permitted: [], quota: 999)
  after_each_change(edit rng, edit run, edit model, (now, expected) => {
    for outcome in now.survivors() {
      for path, bytes in saved_files(expected) { expect outcome.tree.read(path) == bytes }
    }
  })
}
