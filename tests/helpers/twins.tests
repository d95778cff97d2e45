// A run beside the plain models of its files, its scripts and its report.
import faketree { Error, Fault, Handle, Run, Tree }
import random
import ../model/files { Model, Trail }
import ../model/report { Ledger, expect_right_report }
import ../model/scripts { Scripts }
import ./drawing { Permitted, random_step }
import ./pictures { expect_same_tree, picture_of_model }
import ./steps { Answer, Step, take_model_step, take_real_step }

// Random steps write a few bytes each, and don't come near this.
pub const ample_quota = 999

pub type Twins {
  pub readonly run: Run,
  pub readonly handles: List<Handle> = [],
  pub readonly model: Model,
  pub readonly ledger: Ledger,
  scripts: Scripts = Scripts.new(),
  quota: Size,
}

pub fn Twins.new(
  tree: Tree,
  take model: Model,
  permitted: [Permitted] = [],
  quota: Size = ample_quota,
) -> Twins {
  run = tree.start(permitted.map(paths => paths.spelled[..]), quota)
  ledger = Ledger { start: picture_of_model(model), permitted: permitted.map(paths => paths.real) }
  Twins { run, model, ledger, quota }
}

// Returns a tree and its model, after some steps and with a few entries made read-only.
pub fn random_tree(edit rng: random.Rng) -> (Tree, Model) {
  var twins = Twins.new(Tree.new(), Model {})
  for _ in 0..60 {
    step = random_step(edit rng, twins.model)
    if step.action is :write | :make_folders | :make_link { _ = twins.try_step(step) }
  }

  var tree = copy twins.run.tree, model = copy twins.model
  for path, edit entry in model.entries {
    entry.is_read_only = path != "/" and rng.below(8) == 0
    if entry.is_read_only { tree.make_read_only(path) }
  }

  model.save_all()
  (tree, model)
}

pub fn Twins.script(edit self, fault: Fault) {
  @run.script(fault)
  @scripts.add(fault)
}

// Takes a step on both, and expects the same answer.
pub fn Twins.step(edit self, step: Step) -> Answer {
  expected = @predict(step)
  actual = take_real_step(edit @run, edit @handles, step) catch error { :refused(error) }
  expect (step, actual) == (step, expected)
  actual
}

// Like `step`, but skips one that isn't a call or has no handle yet. Returns whether it succeeded.
pub fn Twins.try_step(edit self, step: Step) -> Bool {
  if step.action == :script or (step.action.is_by_handle and @handles.is_empty()) { return false }
  @step(step) is not :refused(_)
}

// Takes a step on the models, and returns the answer that the run should give.
fn Twins.predict(edit self, step: Step) -> Answer {
  is_power_cut = @scripts.power_cut is not none
  (operation, path) = (step.operation(), step.given_path(@model, is_power_cut))
  if is_power_cut {
    return :refused(Error { operation, path, reason: :power_cut })
  }

  var changed = Model { ..@model, trail: Trail {} }
  answer = take_model_step(edit changed, step, @quota) catch reason {
    return :refused(Error { operation, path, reason })
  }

  if @scripts.strike(@model, step, changed.trail) is some(error) { return :refused(error) }
  @ledger.add_escapes(operation, path, changed.trail)
  @model = changed
  answer
}

// Compares the whole tree, the space and the whole report.
pub fn Twins.expect_same_state(self) {
  expect_same_tree(@run.tree, @model)
  expect @run.free_space() == @quota - @model.used_space()

  report = @run.report()
  expect_right_report(report, @model, @ledger, @scripts.power_cut)
  expect report.unused_faults == @scripts.unused()
}
