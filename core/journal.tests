import ./changes
import ./lookup
import ./plans { Plan }
import ./store { Opening }

data Journaled { store: Store, journal: Journal }

fn Journaled.apply(edit self, plan: Plan) {
  if @store.refusal(plan.effect) is some(reason) { fail reason }
  @journal.observe(@store, plan.effect)
  @store.apply(plan.effect)
}

fn Journaled.has_changed(self, path: Str) -> Bool {
  @journal.has_changed(lookup.find(@store, path))
}

fn start() -> Journaled {
  var store = Store.new()
  for path in ["/a/b/file", "/other/file"] {
    store.apply(plans.add_with_parents(store, path, :file(copy path.bytes)).effect)
  }

  Journaled { journal: Journal.new(store), store }
}

test "the saved names come back, even after two folders have changed places" {
  var tree = start()
  saved = copy tree.store
  tree.apply(plans.rename(tree.store, "/a/b", "/b"))
  tree.apply(plans.rename(tree.store, "/a", "/b/a"))
  tree.apply(plans.rename(tree.store, "/b/file", "/other/file"))
  tree.apply(plans.write(tree.store, "/a", "new"))
  tree.apply(plans.remove_tree(tree.store, "/b"))
  restored = tree.journal.restored(tree.store)
  expect changes.between(saved, restored).is_empty() and restored.used == saved.used
}

test "a deleted file that's still open only comes back if its name was saved" {
  var tree = start()
  file = lookup.find(tree.store, "/other/file")
  _ = tree.store.open(Opening { file, can_write: false, path: "/other/file", links: [] })
  tree.apply(plans.remove(tree.store, "/other/file"))
  expect lookup.find(tree.journal.restored(tree.store), "/other/file") == file
  expect Journal.new(tree.store).restored(tree.store).used == "/a/b/file".size
}

test "only a folder that has itself gained or lost an entry has changed" {
  var tree = start()
  tree.apply(plans.write(tree.store, "/other/file", "new"))
  tree.apply(plans.rename(tree.store, "/a/b", "/a/c"))
  tree.apply(plans.add_with_parents(tree.store, "/a/new/newer", :folder))
  expect ["/a", "/a/new"].all(path => tree.has_changed(path))
  expect not ["/", "/other", "/a/c", "/a/new/newer"].any(path => tree.has_changed(path))
}

test "nothing is kept of entries that came and went" {
  var tree = start()
  tree.apply(plans.add_with_parents(tree.store, "/new/newer/file", :file([1])))
  tree.apply(plans.remove_tree(tree.store, "/new"))
  expect tree.journal.changed_folders.keys() == [root]
  expect tree.journal.former_places.is_empty() and tree.journal.lost.is_empty()
}

test "replacing a file changes its folder, and the old file comes back with the saved names" {
  var tree = start()
  saved = copy tree.store
  file = lookup.find(tree.store, "/other/file")
  tree.apply(Plan { effect: :replace(file, [1, 2]), links: [] })
  expect tree.store.bytes_of(lookup.find(tree.store, "/other/file")) == [1, 2]
  expect tree.store.used == "/a/b/file".size + 2 and tree.has_changed("/other")
  expect changes.between(saved, tree.journal.restored(tree.store)).is_empty()
}
