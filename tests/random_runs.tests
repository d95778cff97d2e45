// Makes random calls on both a Run and the plain model, and compares all of both after each one.
import random
import ./helpers/drawing { random_fault, random_permitted, random_step }
import ./helpers/pictures { expect_same_survivors, expect_same_tree }
import ./helpers/steps { Step }
import ./helpers/twins { Twins, random_tree }

test "a run agrees with the plain model after every call" (seed: Int) {
  var rng = random.new(seed)
  (tree, model) = random_tree(edit rng)
  permitted = random_permitted(edit rng, model)
  var twins = Twins.new(tree, model, permitted, quota: model.used_space() + rng.below(20))
  for count in 0..400 {
    step = random_step(edit rng, twins.model)
    if step.action == :script {
      // Nothing succeeds after a power cut, so that only comes late.
      twins.script(random_fault(edit rng, step.path, may_cut_power: count >= 300))
      continue
    }

    earlier = twins.run.report().escapes
    has_succeeded = twins.try_step(step)
    twins.expect_same_state()
    expect twins.run.report().escapes.first_items(earlier.size) == earlier
    if (not has_succeeded and step.operation() == :sync) or count % 20 == 0 {
      expect_same_survivors(twins.run, twins.model)
    }
  }
}

// Few random steps copy one file over another, so this tries each pair of a tree's entries.
test "a copy reads as its source did, and so does the source" (seed: Int) {
  var rng = random.new(seed)
  (tree, model) = random_tree(edit rng)
  var twins = Twins.new(tree, model, quota: model.used_space() + rng.below(8))
  paths = model.entries.keys()
  for path in paths {
    if model.can_read(path) and rng.below(3) == 0 { _ = twins.step(Step { action: :open, path }) }
  }

  for from in paths {
    for to in paths {
      before = copy twins.run.tree
      if not twins.try_step(Step { action: :copy_file, path: from, other: to }) { continue }
      after = twins.run.tree
      expect after.read(to) == before.read(from) and after.read(from) == before.read(from)
      expect after.stat(from) == before.stat(from)
      expect_same_tree(after, twins.model)
      expect_same_survivors(twins.run, twins.model)
    }
  }
}
