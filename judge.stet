// Decides which of a run's changes were permitted. It only ever sees real paths.
part of faketree

// A change outside the permitted folders.
pub data Escape {
  operation: Operation,
  // The path that the caller gave, or opened its handle by. For a rename it's `from`, and for a
  // copy it's `to`.
  path: Text,
  // What was changed.
  real_path: Text,
  // The real path of each link that the call went through. There are none if it went straight out.
  links: List<Text> = [],
}

Escape is Shown {
  fn text(self) -> Text {
    route = if @links.is_empty() { "" } else { ", through {printed(@links.join(" and "))}" }
    "{@operation.name} {printed(@path)} changed {printed(@real_path)}{route}"
  }
}

type Judge { permitted: Set<Text>, lengths: PathLengths, escapes: Set<Escape> = Set() }
  claim every folder in @permitted { @lengths.knows(folder) }
  // A run is never blamed for what it was permitted to do.
  claim every escape in @escapes {
    every folder in @permitted { not lies_in(escape.real_path, folder) }
  }

fn Judge.new(start: Store, permitted: [Str]) -> Judge fails Error {
  var real_paths = Set<Text>(), lengths = PathLengths.new()
  for path in permitted {
    real_path = lookup.follow(start, path).end.real_path(start) catch reason {
      fail Error { operation: :start, path, reason }
    }

    real_paths.add(real_path)
    lengths.add(real_path)
  }

  Judge { permitted: real_paths, lengths }
}

fn Judge.permits(self, real_path: Str) -> Bool {
  claim result == @allows(real_path)

  @lengths.has_at_or_above(real_path, @permitted)
}

// Takes note of a call that changes the given real paths.
fn Judge.observe(edit self, call: Call, links: [Text], touched: [Text]) {
  claim every real_path in touched { @accounts_for(real_path) }
  claim @extends(old self)

  // A run is never blamed for what it didn't touch, or was permitted to.
  claim every escape in @escapes {
    (old @escapes).has(escape) or (touched.has(escape.real_path) and not @permits(escape.real_path))
  }

  for real_path in touched {
    if @permits(real_path) { continue }
    @escapes.add(Escape {
      operation: call.operation,
      path: call.path,
      real_path,
      links: copy links,
    })
  }
}

spec fn Judge.allows(self, real_path: [u8]) -> Bool {
  any folder in @permitted { lies_in(real_path, folder) }
}

// Whether a change at this path is either permitted or on record.
spec fn Judge.accounts_for(self, real_path: [u8]) -> Bool {
  @allows(real_path) or any escape in @escapes { escape.real_path.bytes == real_path }
}

// Like `accounts_for`, but an escape also stands for what's below it, as a moved folder's does.
spec fn Judge.covers(self, real_path: [u8]) -> Bool {
  @allows(real_path) or any escape in @escapes { lies_in(real_path, escape.real_path) }
}

// Whether each real path where two trees differ is permitted, or is at or below an escape.
spec fn Judge.explains(self, before: Tree, after: Tree) -> Bool {
  every address: Address {
    if differ_at(before.store, after.store, address.names) { @covers(spelled(address.names)) }
  }
}

// Whether each real path where two trees differ is permitted, or has an escape of its own.
spec fn Judge.itemizes(self, before: Tree, after: Tree) -> Bool {
  every address: Address {
    if differ_at(before.store, after.store, address.names) { @accounts_for(spelled(address.names)) }
  }
}

// To account for an effect's targets is to cover all that it may change.
proof fn targets_cover_effect(judge: Judge, before: Store, effect: Effect, names: [Text]) {
  require every address: Address {
    if before.is_target(effect, address.names) { judge.accounts_for(spelled(address.names)) }
  }

  claim if before.may_change(effect, names) { judge.covers(spelled(names)) }

  prove every depth in 0..=names.size {
    if before.is_target(effect, names[..depth]) { judge.covers(spelled(names)) }
  } by {
    paths.below_lies_in(names, depth)
  }
}

spec fn Judge.extends(self, earlier: Judge) -> Bool {
  @permitted == earlier.permitted and every escape in earlier.escapes { @escapes.has(escape) }
}
