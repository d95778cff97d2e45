// What a power cut would leave, after each of many random calls.
import faketree { Error }
import random
import ./helpers/drawing { random_permitted, random_step }
import ./helpers/pictures { differences, expect_same_survivors, picture_of_tree }
import ./helpers/twins { Twins, random_tree }
import ./model/files { Model, is_under }

// Makes random calls on a random tree, with no scripted errors, and calls `check` after each that
// could change what survives.
fn after_each_change(seed: Int, check: fn(Twins) fails Error) {
  var rng = random.new(seed)
  (tree, model) = random_tree(edit rng)
  var twins = Twins.new(tree, model, random_permitted(edit rng, model))
  for _ in 0..300 {
    step = random_step(edit rng, twins.model)
    if step.action.changes != :nothing and twins.try_step(step) { check(twins) }
  }
}

test "the six outcomes agree with the plain model after every change" (seed: Int) {
  after_each_change(seed, twins => expect_same_survivors(twins.run, twins.model))
}

test "no outcome differs outside the permitted folders, unless an escape says so" (seed: Int) {
  after_each_change(seed, twins => {
    escapes = twins.run.report().escapes
    for outcome in twins.run.survivors() {
      for change in differences(twins.ledger.start, picture_of_tree(outcome.tree)) {
        path = change.path()
        expect not twins.ledger.forbids(path)
          or escapes.any(escape => is_under(path, escape.real_path))
      }
    }
  })
}

// Returns the bytes of each file that's where it was saved, and as it was saved.
fn saved_files(model: Model) -> Map<Text, List<u8>> {
  var saved = Map<Text, List<u8>>()
  for path, entry in model.entries {
    :file(file) = entry.shape else continue
    if model.saved_entries.get(path)?.shape == entry.shape
        and model.saved_files[file] == (model.files[file], model.files[file].size) {
      saved[path] = model.files[file]
    }
  }

  saved
}

test "a saved file is whole and in its place, until it's written, moved or deleted" (seed: Int) {
  after_each_change(seed, twins => {
    for outcome in twins.run.survivors() {
      for path, bytes in saved_files(twins.model) { expect outcome.tree.read(path) == bytes }
    }
  })
}
