// Makes random calls on both a Run and the plain model, and compares all of both after each one.
import faketree {
  Change, Error, Escape, Fault, Handle, OpenHandle, OpenMode, Operation, Reason, Report, Run, Stat,
  Tree,
}
import random
import ./model { Model, Trail, is_under }
import ./model_faults { Reach, Script }

type Action =
  | read
  | read_link
  | real_path
  | list
  | stat
  | stat_no_follow
  | write
  | copy_file
  | make_folder
  | make_folders
  | make_link
  | remove
  | remove_folder
  | remove_tree
  | rename
  | open
  | read_at
  | size
  | write_at
  | append
  | resize
  | close
  | sync
  | sync_handle
  | script

// Each action uses the fields that it needs. `handle` counts the handles ever opened.
data Step {
  action: Action,
  path: Text,
  other: Text,
  bytes: List<u8>,
  number: Size,
  mode: OpenMode,
  handle: Int,
}

// There are few names, so that calls meet each other. One starts with another, and the rare ones
// are on either side of the longest that a disk allows.
fn random_name(edit rng: random.Rng) -> Text {
  common: List<Text> = ["a", "a", "a", "ab", "ab", "ab", "c", "c", "..", "."]
  rare: List<Text> = ["{"é".repeat(127)}a", "é".repeat(128)]
  if rng.below(16) == 0 { rare[rng.below(rare.size)] } else { common[rng.below(common.size)] }
}

fn random_path(edit rng: random.Rng) -> Text {
  steps = List.filled_by(1 + rng.below(2) + rng.below(2), _ => random_name(edit rng))
  if rng.below(2) == 0 { "/{steps.join("/")}" } else { steps.join("/") }
}

fn random_step(edit rng: random.Rng, model: Model) -> Step {
  // Half of the paths are of entries that exist, or few calls would succeed.
  existing = model.entries.key_at(rng.below(model.entries.size))
  Step {
    action: Action.all[rng.below(Action.all.size)],
    path: if existing != "/" and rng.below(2) == 0 { existing } else { random_path(edit rng) },
    other: random_path(edit rng),
    bytes: List.filled(rng.below(6), u8(1 + rng.below(2))),
    number: rng.below(9),
    mode: OpenMode.all[rng.below(OpenMode.all.size)],
    handle: max(model.handles.size - 1 - rng.below(3), 0),
  }
}

// A fault that never runs out lists its operations, so that most calls can still succeed.
fn random_fault(edit rng: random.Rng, path: Str, may_cut_power: Bool) -> Fault {
  reasons = Reason.all.filter(reason => may_cut_power or reason != :power_cut)
  operations = Operation.all.filter(_ => rng.below(6) == 0)
  is_endless = rng.below(10) == 0
  Fault {
    reason: reasons[rng.below(reasons.size)],
    operations: if is_endless or rng.below(2) == 0 { operations } else { [] },
    path: if rng.below(4) == 0 { none } else { path },
    after: rng.below(4),
    times: if is_endless { none } else { rng.below(3) },
  }
}

// How a call ended.
type Answer =
  | done
  | bytes(List<u8>)
  | path(Text)
  | names(List<Text>)
  | stat(Stat?)
  | size(Size)
  | refused(Error)

fn take_real_step(edit run: Run, edit handles: List<Handle>, step: Step) -> Answer fails Error {
  match step.action {
    :read => return :bytes(run.read(step.path))
    :read_link => return :path(run.read_link(step.path))
    :real_path => return :path(run.real_path(step.path))
    :list => return :names(run.list(step.path))
    :stat => return :stat(run.stat(step.path))
    :stat_no_follow => return :stat(run.stat_no_follow(step.path))
    :write => run.write(step.path, step.bytes)
    :copy_file => run.copy_file(step.path, step.other)
    :make_folder => run.make_folder(step.path)
    :make_folders => run.make_folders(step.path)
    :make_link => run.make_link(step.other, step.path)
    :remove => run.remove(step.path)
    :remove_folder => run.remove_folder(step.path)
    :remove_tree => run.remove_tree(step.path)
    :rename => run.rename(step.path, step.other)
    :open => handles.push(run.open(step.path, step.mode))
    :read_at => return :bytes(run.read_at(handles[step.handle], step.number, step.bytes.size))
    :size => return :size(run.size(handles[step.handle]))
    :write_at => run.write_at(handles[step.handle], step.number, step.bytes)
    :append => run.append(handles[step.handle], step.bytes)
    :resize => run.resize(handles[step.handle], step.number)
    :close => run.close(handles[step.handle])
    :sync => run.sync(step.path)
    :sync_handle => run.sync_handle(handles[step.handle])
    :script => {}
  }

  :done
}

fn take_model_step(edit model: Model, step: Step, quota: Int) -> Answer fails Reason {
  match step.action {
    :read => return :bytes(model.read(step.path))
    :read_link => return :path(model.read_link(step.path))
    :real_path => return :path(model.real_path(step.path))
    :list => return :names(model.list(step.path))
    :stat => return :stat(model.stat(step.path, true))
    :stat_no_follow => return :stat(model.stat(step.path, false))
    :write => model.write(step.path, step.bytes)
    :copy_file => model.copy_file(step.path, step.other)
    :make_folder => model.make(step.path, :folder)
    :make_folders => model.make_folders(step.path)
    :make_link => model.make(step.other, :link(step.path))
    :remove => model.remove(step.path, false)
    :remove_folder => model.remove(step.path, true)
    :remove_tree => model.remove_tree(step.path)
    :rename => model.rename(step.path, step.other)
    :open => match step.mode {
      :read => model.open_to_read(step.path)
      :update => model.open_to_write(step.path, false)
      :open_or_create => model.open_to_write(step.path, true)
      :create_new => model.open_to_write(step.path, true, true)
      :create => {
        model.write(step.path, "")
        model.open_to_write(step.path, false)
      }
    }
    :read_at => {
      bytes = model.files[model.file_of(step.handle, false)]
      end = min(step.number + step.bytes.size, bytes.size)
      return :bytes(copy bytes[min(step.number, end)..end])
    }
    :size => return :size(model.files[model.file_of(step.handle, false)].size)
    :write_at => model.write_at(step.handle, step.number, step.bytes)
    :append =>
      model.write_at(step.handle, model.files[model.file_of(step.handle, true)].size, step.bytes)
    :resize => model.resize(step.handle, step.number)
    :close => {
      _ = model.file_of(step.handle, false)
      model.handles[step.handle] = none
    }
    :sync => model.sync(step.path)
    :sync_handle => model.save_bytes(model.file_of(step.handle, false))
    :script => {}
  }

  if model.used_space() > quota { fail :full }
  :done
}

// A picture of a tree has a description for each path.
type Picture = Map<Text, Text>

fn add_picture(tree: Tree, path: Str, edit picture: Picture) {
  stat = tree.stat_no_follow(path) else panic("it was listed")
  picture[path] = match stat.kind {
    :folder => "{stat.is_read_only} folder"
    :file => "{stat.is_read_only} file {tree.read(path).utf8_lossy()}"
    :link => "{stat.is_read_only} link {tree.read_link(path)}"
  }

  if stat.kind != :folder { return }
  for name in tree.list(path) {
    add_picture(tree, "{path.trim_suffix("/")}/{name}", edit picture)
  }
}

fn picture_of(model: Model) -> Picture {
  Map.of(model.entries.entry_list(), entry => {
    (
      entry.key,
      match entry.value.shape {
        :folder => "{entry.value.is_read_only} folder"
        :file(file) => "{entry.value.is_read_only} file {model.files[file].utf8_lossy()}"
        :link(target) => "{entry.value.is_read_only} link {target}"
      },
    )
  })
}

fn differences(before: Picture, after: Picture) -> List<Change> {
  var changes = List<Change>()
  for path in Set.of(before.keys() + after.keys()).keys().sorted() {
    if before.get(path) == after.get(path) { continue }
    changes.push(
      if not before.has(path) {
        :added(path)
      } else if not after.has(path) {
        :removed(path)
      } else {
        :modified(path)
      }
    )
  }

  changes
}

// What a run's report is made from.
data Ledger { start: Picture, permitted: List<Text>, escapes: Set<Escape> = Set() }

fn Ledger.forbids(self, path: Str) -> Bool { @permitted.all(top => not is_under(path, top)) }

fn Ledger.add_escapes(edit self, operation: Operation, path: Str, trail: Trail) {
  for real_path in trail.touched {
    if @forbids(real_path) {
      @escapes.add(Escape { operation, path, real_path, links: trail.links.keys() })
    }
  }
}

fn expect_same_tree(tree: Tree, model: Model) {
  var picture = Picture()
  add_picture(tree, "/", edit picture)
  expect picture == picture_of(model)
  expect tree.used_space() == model.used_space()
}

fn expect_same_survivors(run: Run, model: Model) {
  outcomes = run.survivors()
  for index, expected in model.survivors() { expect_same_tree(outcomes[index].tree, expected) }
}

fn expect_right_report(report: Report, model: Model, ledger: Ledger, power_cut: Error?) {
  outside = report.changes.filter(change => ledger.forbids(change.path()))
  expect report.changes == differences(ledger.start, picture_of(model))
  expect report.forbidden_changes == outside
  expect Set.of(report.escapes) == ledger.escapes and report.escapes.size == ledger.escapes.size

  open = model.handles.filter_map(handle => handle).map(handle => {
    real_path = model.path_of(handle.file)
    OpenHandle { path: handle.path, real_path, can_write: handle.can_write }
  })

  expect report.open_handles == open
  expect report.power_cut == power_cut
  expect report.is_clean()
    == (ledger.escapes.is_empty() and (open.is_empty() or power_cut is not none))

  // Whatever the model thinks was touched, nothing outside changes without an escape to explain it.
  for change in outside {
    expect report.escapes.any(escape => is_under(change.path(), escape.real_path))
  }
}

fn is_by_handle(action: Action) -> Bool {
  action is :read_at | :size | :write_at | :append | :resize | :close | :sync_handle
}

fn Step.operation(self) -> Operation {
  if @action == :stat_no_follow { return :stat }
  if @action == :sync_handle { return :sync }
  Operation.from_name(@action.name) else panic("each other call is named for its method")
}

// Returns the path that a step's error or escape should have.
fn Step.given_path(self, model: Model, is_power_cut: Bool) -> Text {
  if is_by_handle(@action) {
    return model.handles[@handle]?.path else "handle {@handle + 1}"
  }

  if @action == :copy_file and (is_power_cut or model.can_read(@path)) { return @other }
  if @action == :make_link { @other } else { @path }
}

// Returns the real paths where a step lands, given the model before it and what it would change.
fn Step.reached(self, model: Model, trail: Trail) -> Reach {
  if @action == :copy_file {
    return Reach { paths: [model.destination(@path, true), model.destination(@other, true)] }
  }

  if not trail.touched.is_empty() { return Reach { paths: trail.touched.keys() } }
  if is_by_handle(@action) {
    if model.deleted_at(@handle) is some(path) { return Reach { paths: [path], is_deleted: true } }
    opened = model.handles[@handle] else panic("the step would succeed")
    return Reach { paths: [model.path_of(opened.file) else panic("it isn't deleted")] }
  }

  follows_last = @action is not :read_link | :stat_no_follow | :rename
  Reach { paths: [model.landing(@path, follows_last)] }
}

// Returns a tree and its model, after some steps and with a few entries made read-only.
fn random_tree(edit rng: random.Rng) -> (Tree, Model) {
  var builder = Tree.new().start(permitted: [], quota: 99)
  var model = Model {}
  var handles = List<Handle>()
  for _ in 0..60 {
    step = random_step(edit rng, model)
    if step.action is not :write | :make_folders | :make_link { continue }
    _ = take_real_step(edit builder, edit handles, step) catch _ { continue }
    _ = take_model_step(edit model, step, 99)
  }

  var tree = copy builder.tree
  for path, edit entry in model.entries {
    entry.is_read_only = path != "/" and rng.below(8) == 0
    if entry.is_read_only { tree.make_read_only(path) }
  }

  model.save_all()
  (tree, model)
}

// Returns up to three paths to permit, each as it's spelled and as the real path that it leads to.
fn random_permitted(edit rng: random.Rng, edit model: Model) -> List<(Text, Text)> {
  var permitted = List<(Text, Text)>()
  for _ in 0..rng.below(4) {
    path = random_path(edit rng)
    real_path = model.destination(path, true) catch _ { continue }
    permitted.push((path, real_path))
  }

  permitted
}

test "a run agrees with the plain model after every call" (seed: Int) {
  var rng = random.new(seed), handles = List<Handle>(), script = Script.new()
  var (tree, model) = random_tree(edit rng)
  permitted = random_permitted(edit rng, edit model)
  quota = model.used_space() + rng.below(20)
  var run = tree.start(permitted.map(paths => paths.0[..]), quota)
  var ledger = Ledger { start: picture_of(model), permitted: permitted.map(paths => paths.1) }
  for count in 0..400 {
    step = random_step(edit rng, model)
    if is_by_handle(step.action) and handles.is_empty() { continue }
    if step.action == :script {
      // Nothing succeeds after a power cut, so that only comes late.
      fault = random_fault(edit rng, step.path, may_cut_power: count >= 300)
      run.script(fault)
      script.add(fault)
      continue
    }

    operation = step.operation()
    path = step.given_path(model, is_power_cut: script.power_cut is not none)
    var changed = Model { ..model, trail: Trail {} }
    var expected = take_model_step(edit changed, step, quota) catch reason {
      :refused(Error { operation, path, reason })
    }

    if script.power_cut is not none {
      expected = :refused(Error { operation, path, reason: :power_cut })
    } else if expected is not :refused(_) {
      if script.strike(model, operation, step.reached(model, changed.trail)) is some(reason) {
        expected = :refused(Error { operation, path, reason })
        if reason == :power_cut { script.power_cut = Error { operation, path, reason } }
      } else {
        model = changed
        ledger.add_escapes(operation, path, model.trail)
      }
    }

    earlier = run.report().escapes
    actual = take_real_step(edit run, edit handles, step) catch error { :refused(error) }
    expect (step, actual) == (step, expected)
    expect_same_tree(run.tree, model)
    expect run.free_space() == quota - model.used_space()

    report = run.report()
    expect_right_report(report, model, ledger, script.power_cut)
    expect report.escapes.first_items(earlier.size) == earlier
    expect report.unused_faults == script.unused()
    if actual is :refused(_) and operation == :sync or count % 20 == 0 {
      expect_same_survivors(run, model)
    }
  }
}

test "a script at the root misses no call that one with no path would strike" (seed: Int) {
  var rng = random.new(seed), handles = List<Handle>(), other_handles = List<Handle>()
  (tree, model) = random_tree(edit rng)
  var run = tree.start(permitted: [], quota: 999), other = tree.start(permitted: [], quota: 999)
  for _ in 0..200 {
    step = random_step(edit rng, model)
    if is_by_handle(step.action) and handles.is_empty() { continue }
    if run.report().unused_faults.is_empty() {
      run.script(Fault { path: "/", after: 1 })
      other.script(Fault { after: 1 })
    }

    actual = take_real_step(edit run, edit handles, step) catch error { :refused(error) }
    expected = take_real_step(edit other, edit other_handles, step) catch error { :refused(error) }
    expect (step, actual) == (step, expected)
  }
}

// Few random steps copy one file over another, so this tries each pair of a tree's entries.
test "a copy reads as its source did, and so does the source" (seed: Int) {
  var rng = random.new(seed)
  var (tree, model) = random_tree(edit rng)
  quota = model.used_space() + rng.below(8)
  var run = tree.start(permitted: [], quota: quota)
  paths = model.entries.keys()
  for path in paths {
    if not model.can_read(path) or rng.below(3) > 0 { continue }
    _ = run.open(path)
    model.open_to_read(path)
  }

  for from in paths {
    for to in paths {
      var changed = copy model
      changed.copy_file(from, to) catch reason {
        expect run.copy_file(from, to) fails error and error.reason == reason
        continue
      }

      if changed.used_space() > quota {
        expect run.copy_file(from, to) fails Error { reason: :full, .. }
        continue
      }

      (bytes, stat) = (run.read(from), run.stat(from))
      run.copy_file(from, to)
      expect run.read(to) == bytes and run.read(from) == bytes and run.stat(from) == stat
      model = changed
      expect_same_tree(run.tree, model)
      expect_same_survivors(run, model)
    }
  }
}

test "whatever happens to the tree, a script where a deleted file was strikes it" (seed: Int) {
  var rng = random.new(seed), handles = List<Handle>()
  var (tree, model) = random_tree(edit rng)
  var run = tree.start(permitted: [], quota: 999)
  for _ in 0..300 {
    step = random_step(edit rng, model)
    if is_by_handle(step.action) { continue }
    _ = take_real_step(edit run, edit handles, step) catch _ { continue }
    _ = take_model_step(edit model, step, 999)

    for index in 0..handles.size {
      names = (model.deleted_at(index) else continue).split('/').map(name => "{name}")
      place = "/{names[1..1 + rng.below(names.size)].join("/")}"
      calls = Action.all.filter(action => {
        action is :read_at | :size | :close | :sync_handle
          or (is_by_handle(action) and model.handles[index]?.can_write == true)
      })

      call = Step { ..step, action: calls[rng.below(calls.size)], handle: index }
      run.script(Fault { reason: :busy, operations: [call.operation()], path: place })
      expect take_real_step(edit run, edit handles, call) fails Error { reason: :busy, .. }
    }
  }
}

// Scripts in the other tests are soon spent. These only strike looks, which are made everywhere.
test "however the tree changes, each waiting script is where the plain model says" (seed: Int) {
  var rng = random.new(seed), handles = List<Handle>(), script = Script.new()
  var (tree, model) = random_tree(edit rng)
  var run = tree.start(permitted: [], quota: 999)
  reasons = Reason.all.filter(reason => reason != :power_cut)
  for count in 0..400 {
    step = random_step(edit rng, model)
    if count % 5 == 0 {
      fault = Fault {
        reason: reasons[rng.below(reasons.size)],
        operations: [:stat, :size],
        path: if rng.below(2) == 0 { step.path } else { "{step.path}/{random_name(edit rng)}" },
        after: rng.below(3),
        times: 1 + rng.below(30),
      }

      run.script(fault)
      script.add(fault)
    }

    if step.action is not :write | :make_folder | :make_folders | :make_link | :remove
        | :remove_folder | :remove_tree | :rename | :open {
      continue
    }

    _ = take_real_step(edit run, edit handles, step) catch _ { continue }
    _ = take_model_step(edit model, step, 999)
    if rng.below(4) == 0 { continue }

    looks = (model.entries.keys() + [step.path, step.other]).map(path => Step {
      ..step,
      action: :stat_no_follow,
      path,
    }) + List.filled_by(handles.size, handle => Step { ..step, action: :size, handle })

    for look in looks {
      var scratch = copy model
      _ = take_model_step(edit scratch, look, 999) catch _ { continue }
      expected = script.strike(model, look.operation(), look.reached(model, Trail {}))
      answer = take_real_step(edit run, edit handles, look) catch error { :refused(error) }
      actual: Reason? = if answer is :refused(error) { error.reason } else { none }
      expect (look, actual) == (look, expected)
    }
  }
}

// Makes random calls, with no scripted errors, and calls `check` after each that could change what
// survives.
fn after_each_change(
  edit rng: random.Rng,
  edit run: Run,
  edit model: Model,
  check: fn(Run, Model) fails Error,
) {
  var handles = List<Handle>()
  for _ in 0..300 {
    step = random_step(edit rng, model)
    if step.action is :read | :read_link | :real_path | :list | :stat | :stat_no_follow | :read_at
        | :size | :script {
      continue
    }

    if is_by_handle(step.action) and handles.is_empty() { continue }
    _ = take_real_step(edit run, edit handles, step) catch _ { continue }
    _ = take_model_step(edit model, step, 999)
    check(run, model)
  }
}

test "the six outcomes agree with the plain model after every change" (seed: Int) {
  var rng = random.new(seed)
  var (tree, model) = random_tree(edit rng)
  var run = tree.start(permitted: [], quota: 999)
  after_each_change(
    edit rng,
    edit run,
    edit model,
    (now, expected) => expect_same_survivors(now, expected),
  )
}

test "no outcome differs outside the permitted folders, unless an escape says so" (seed: Int) {
  var rng = random.new(seed)
  var (tree, model) = random_tree(edit rng)
  permitted = random_permitted(edit rng, edit model)
  ledger = Ledger { start: picture_of(model), permitted: permitted.map(paths => paths.1) }
  var run = tree.start(permitted.map(paths => paths.0[..]), 999)
  after_each_change(edit rng, edit run, edit model, (now, _) => {
    escapes = now.report().escapes
    for outcome in now.survivors() {
      var picture = Picture()
      add_picture(outcome.tree, "/", edit picture)
      for change in differences(ledger.start, picture) {
        path = change.path()
        expect not ledger.forbids(path) or escapes.any(escape => is_under(path, escape.real_path))
      }
    }
  })
}

// Returns the bytes of each file that's where it was saved, and as it was saved.
fn saved_files(model: Model) -> Map<Text, List<u8>> {
  var saved = Map<Text, List<u8>>()
  for path, entry in model.entries {
    :file(file) = entry.shape else continue
    if model.saved_entries.get(path)?.shape == entry.shape
        and model.saved_files[file] == (model.files[file], model.files[file].size) {
      saved[path] = model.files[file]
    }
  }

  saved
}

test "a saved file is whole and in its place, until it's written, moved or deleted" (seed: Int) {
  var rng = random.new(seed)
  var (tree, model) = random_tree(edit rng)
  var run = tree.start(permitted: [], quota: 999)
  after_each_change(edit rng, edit run, edit model, (now, expected) => {
    for outcome in now.survivors() {
      for path, bytes in saved_files(expected) { expect outcome.tree.read(path) == bytes }
    }
  })
}
