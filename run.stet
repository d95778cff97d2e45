// The operations that the code under test calls.
part of faketree

// One run of the code under test, on its own copy of a tree. It's unique so that a test can't hand
// a copy to the code by accident, and then judge the untouched original.
pub unique type Run {
  pub readonly tree: Tree,
  tree_at_start: Tree,
  quota: Size,
  judge: Judge,
  disk: Disk,
  schedule: Schedule = Schedule {},
  // The error of the call that a power cut struck.
  power_cut: Error? = none,
}
  claim @tree.store.used <= @quota
  // A refused operation leaves the tree unchanged, and saves nothing.
  claim every method {
    if fails {
      identical(@tree, old @tree) and identical(@judge, old @judge) and identical(@disk, old @disk)
    }
  }
  // No call changes anything outside the permitted folders, unless an escape says so. That holds of
  // each call, even if a later one undoes it, and of the run as a whole.
  claim every method { @judge.explains(old @tree, @tree) }
  claim @judge.explains(@tree_at_start, @tree)
  // Only a rename's escape stands for the paths below it too.
  claim every method except [rename, perform] { @judge.itemizes(old @tree, @tree) }
  // An escape is never forgotten, and a run can't widen its own permission.
  claim every method { @judge.extends(old @judge) }
  // What a run is measured against, its quota and its read-only entries all stay as they began.
  claim every method { identical(@tree_at_start, old @tree_at_start) }
  claim every method { @quota == old @quota }
  claim every method { @tree.store.keeps_read_only_of(old @tree.store) }
  // A handle is open from its `open` to its `close`, whatever else is called.
  claim every method except [open, close] {
    identical(@tree.store.handles, old @tree.store.handles)
  }
  // Only a call that writes can change an open file's bytes.
  claim every method except [write, open, write_at, append, resize, write_through, perform] {
    every handle, _ in @tree.store.handles {
      @bytes_behind(handle) == (old self).bytes_behind(handle)
    }
  }
  claim @disk.fits(@tree.store)
  // Only a sync saves anything.
  claim every method except [sync, sync_handle] {
    identical(@disk.saved_names(), (old @disk).saved_names())
      and @disk.keeps_saved_bytes(@tree.store, old @disk, old @tree.store, synced: none)
  }
  // A file that's saved stays saved until it's written, moved or deleted. `perform` says which file
  // a write unsettles.
  claim every method except [write, open, write_at, append, resize, write_through, perform] {
    every address: Address {
      if (old self).is_settled(address.names)
          and @tree.store.entry(address.names) == (old @tree.store).entry(address.names) {
        @is_settled(address.names)
      }
    }
  }
  // Nothing outside the permitted folders is unsaved, unless an escape says so.
  claim every address: Address {
    @judge.covers(spelled(address.names)) or @is_settled(address.names)
  }
  // Once the power is cut it stays cut, and each call is refused for that before a fault sees it.
  claim every pub method except [script, free_space, report, survivors] {
    if old @power_cut is not none {
      fails Error { reason: :power_cut, .. } and identical(self, old self)
    }
  }

// Starts a run, which is permitted to change what's at or below the given paths. Those needn't
// exist yet. Their links are resolved now, so the run gains nothing by changing one. A change
// anywhere else goes through, and is reported as an escape. The whole tree starts out as saved.
//
// The quota is the most bytes that all the files may hold, including those that are already there,
// so this fails with `:full` if those are over it.
pub fn Tree.start(self, permitted: [Str], quota: Size) -> Run fails Error {
  claim if succeeds { look_the_same(@store, result.tree.store) }
  claim if succeeds { identical(result.tree_at_start, result.tree) }
  claim if succeeds {
    result.tree.store.handles.is_empty() and result.quota == quota
  }

  claim if succeeds { result.judge.escapes.is_empty() and result.power_cut is none }
  claim if succeeds {
    every address: Address { result.is_settled(address.names) }
  }

  var tree = copy self

  // If this tree comes from an earlier run, the handles that it left open end with that run.
  for handle, _ in @store.handles {
    invariant every open, _ in tree.store.handles { _rest.has(open) }
    invariant look_the_same(@store, tree.store)

    tree.store.close(handle)
  }

  if tree.store.used > quota { fail Error { operation: :start, path: "/", reason: :full } }
  judge = Judge.new(tree.store, permitted)
  Run { tree, tree_at_start: tree, quota, judge, disk: Disk.new(tree.store) }
}

// Returns the number of bytes that are left of the quota.
pub fn Run.free_space(self) -> Size {
  claim result + @tree.store.bytes_in_files() == @quota

  @quota - @tree.store.used
}

// These six answer as Tree's methods do, except that a scripted fault can strike them.
pub fn Run.read(edit self, path: Str) -> List<u8> fails Error {
  call = @begin(:read, path)
  bytes = @tree.read(path)
  @admit_lookup(call, :follow)
  bytes
}

pub fn Run.read_link(edit self, path: Str) -> Text fails Error {
  call = @begin(:read_link, path)
  target = @tree.read_link(path)
  @admit_lookup(call, :keep)
  target
}

pub fn Run.real_path(edit self, path: Str) -> Text fails Error {
  call = @begin(:real_path, path)
  resolved = @tree.real_path(path)
  @admit_lookup(call, :follow)
  resolved
}

pub fn Run.list(edit self, path: Str) -> List<Text> fails Error {
  call = @begin(:list, path)
  names = @tree.list(path)
  @admit_lookup(call, :follow)
  names
}

pub fn Run.stat(edit self, path: Str) -> Stat? fails Error {
  call = @begin(:stat, path)
  found = @tree.stat(path)
  @admit_lookup(call, :follow)
  found
}

pub fn Run.stat_no_follow(edit self, path: Str) -> Stat? fails Error {
  call = @begin(:stat, path)
  found = @tree.stat_no_follow(path)
  @admit_lookup(call, :keep)
  found
}

// Creates a file or replaces its bytes. If they don't all fit, none are written.
pub fn Run.write(edit self, path: Str, bytes: [u8]) fails Error {
  call = @begin(:write, path)
  @perform(call, plans.write(@tree.store, path, bytes) catch reason { fail call.error(reason) })
}

// Makes a new, writable file with another's bytes, where `write` would put one. Links are followed
// in both paths, which can't lead to the same file. A file that's already there is replaced, as by
// a rename, and unless it's open its space goes to the copy. An error has the path `from` if that
// can't be read, and otherwise `to`.
pub fn Run.copy_file(edit self, from: Str, to: Str) fails Error {
  spec before = old @tree.store

  // The copy is a new, writable file with just its source's bytes, and nothing else changes.
  claim if succeeds {
    lookup.follow(before, to).end.place(before) is some(place)
      and gains_only_file(place, before.held_by(lookup.find(before, from)), before, @tree.store)
  }

  // However the two paths are related, the source is never lost or changed.
  claim every address: Address {
    if succeeds and before.entry(address.names) == lookup.find(before, from) {
      is_left_alone(before, @tree.store, address.names)
    }
  }

  call = @begin(:copy_file, to)
  source = @tree.find_file(Call { ..call, path: from })
  plan = plans.copy_file(@tree.store, source, to) catch reason { fail call.error(reason) }
  @perform(call, plan, source)
}

// Makes a folder that doesn't exist, in one that does.
pub fn Run.make_folder(edit self, path: Str) fails Error {
  call = @begin(:make_folder, path)
  @perform(call, plans.add(@tree.store, path, :folder) catch reason { fail call.error(reason) })
}

// Makes a folder and those above it, as far as they're missing.
pub fn Run.make_folders(edit self, path: Str) fails Error {
  call = @begin(:make_folders, path)
  plan = plans.add_with_parents(@tree.store, path, :folder) catch reason { fail call.error(reason) }
  @perform(call, plan)
}

// Makes a symbolic link at `path`. A relative target starts at the folder that holds the link.
pub fn Run.make_link(edit self, path: Str, target: Str) fails Error {
  call = @begin(:make_link, path)
  plan = plans.add(@tree.store, path, plans.link_to(target)) catch reason {
    fail call.error(reason)
  }

  prove plan.effect is :add(_)
  @perform(call, plan)
}

// Removes a file, or a link and not what it leads to.
pub fn Run.remove(edit self, path: Str) fails Error {
  call = @begin(:remove, path)
  @perform(call, plans.remove(@tree.store, path) catch reason { fail call.error(reason) })
}

// Removes a folder that's empty.
pub fn Run.remove_folder(edit self, path: Str) fails Error {
  call = @begin(:remove_folder, path)
  @perform(call, plans.remove_folder(@tree.store, path) catch reason { fail call.error(reason) })
}

// Removes an entry of any kind, and all that's in it, without following the links there. If any of
// it can't be removed, none of it is.
pub fn Run.remove_tree(edit self, path: Str) fails Error {
  call = @begin(:remove_tree, path)
  @perform(call, plans.remove_tree(@tree.store, path) catch reason { fail call.error(reason) })
}

// Moves an entry. A folder can replace an empty folder, and a file or a link can replace either of
// those. A link at the end of either path isn't followed. An error has the path `from`.
pub fn Run.rename(edit self, from: Str, to: Str) fails Error {
  call = @begin(:rename, from)
  @perform(call, plans.rename(@tree.store, from, to) catch reason { fail call.error(reason) })
}

// Saves what a path leads to. For a file that's its bytes, and not its name. For a folder it's
// every name in the tree, but only if that folder has itself gained, lost or replaced an entry
// since names were last saved.
pub fn Run.sync(edit self, path: Str) fails Error {
  claim identical(@tree, old @tree) and identical(@judge, old @judge)
  claim if succeeds {
    @disk.has_synced(@tree.store, lookup.find(@tree.store, path), old @disk)
  }

  call = @begin(:sync, path)
  id = @tree.find(call, :follow)
  @admit_lookup(call, :follow)
  @disk.sync(@tree.store, id)
}

fn Run.begin(self, operation: Operation, path: Str) -> Call fails Error {
  @check_power(operation, path)
  Call { operation, path }
}

// Every call asks this first, since a power cut comes before any other reason to refuse it.
fn Run.check_power(self, operation: Operation, path: Str) fails Error {
  if @power_cut is not none { fail Error { operation, path, reason: :power_cut } }
}

// Every change to the tree's entries goes through here. `source` is the file that a copy reads.
fn Run.perform(edit self, call: Call, take plan: Plan, source: NodeId? = none) fails Error {
  claim if succeeds {
    every real_path in plans.touched_by(old @tree.store, old plan.effect) {
      @judge.accounts_for(real_path)
    }
  }

  claim if (old @tree.store).refusal(old plan.effect) is none
      and (old @tree.store).space_for(old plan.effect) <= (old self).free_space()
      and (old @schedule.faults).is_empty() {
    succeeds
  }

  claim if succeeds and (old plan.effect).new_bytes() is some(bytes) {
    (old @tree.store).place_of_new(old plan.effect) is some(place)
      and gains_only_file(place, bytes, old @tree.store, @tree.store)
  }

  claim if old plan.effect is not :move(_, _) { @judge.itemizes(old @tree, @tree) }
  claim every address: Address {
    if (old self).is_settled(address.names) {
      @is_settled(address.names) or (old @tree.store).may_change(old plan.effect, address.names)
    }
  }

  claim every address: Address {
    if old plan.effect is not :splice(_)
        and (old self).is_settled(address.names)
        and @tree.store.entry(address.names) == (old @tree.store).entry(address.names) {
      @is_settled(address.names)
    }
  }

  if @tree.store.refusal(plan.effect) is some(reason) { fail call.error(reason) }
  if @tree.store.space_for(plan.effect) > @free_space() { fail call.error(:full) }
  touched = plans.touched_by(@tree.store, plan.effect)
  @admit(call, Landing.of_change(@tree.store, plan.effect, touched, source))
  Plan { effect, links } = take plan
  @judge.observe(call, links, touched)
  @schedule.observe(@tree.store, effect, touched)
  @disk.observe(@tree.store, effect)
  @tree.store.apply(effect)
  prove every address: Address {
    if (old @tree.store).may_change(old plan.effect, address.names) {
      @judge.covers(spelled(address.names))
    }
  } by {
    targets_cover_effect(@judge, old @tree.store, old plan.effect, address.names)
  }
}
