// Compares two trees, path by path.
import ./paths { Address, printed, spelled }
import ./store { Node, NodeId, Store, differ_at, has_folders_above, has_only_names, root }

// How a real path differs from the start. `modified` covers other bytes, another target, another
// kind of entry, and a read-only entry in place of a writable one or the reverse. A folder isn't
// modified by what happens inside it.
pub type Change = added(Text) | removed(Text) | modified(Text)

pub fn Change.path(self) -> Str {
  match self {
    :added(path) | :removed(path) | :modified(path) => path
  }
}

Change is Shown {
  fn text(self) -> Text {
    match self {
      :added(path) => "added {printed(path)}"
      :removed(path) => "removed {printed(path)}"
      :modified(path) => "modified {printed(path)}"
    }
  }
}

// What each tree has at one path.
data Pair { path: Text, was: NodeId?, now: NodeId?, address: ProofOnly<Address> }

spec fn Pair.is_right(self, before: Store, after: Store) -> Bool {
  @path.bytes == spelled(@address.names)
    and @was == before.entry(@address.names)
    and @now == after.entry(@address.names)
    and (@was is not none or @now is not none)
}

// Whether a change says just how two trees differ at a real path.
spec fn describes(change: Change, before: Store, after: Store, address: Address) -> Bool {
  names = address.names
  differ_at(before, after, names) and match change {
    :added(path) => path.bytes == spelled(names) and before.entry(names) is none
    :removed(path) => path.bytes == spelled(names) and after.entry(names) is none
    :modified(path) => path.bytes == spelled(names)
      and before.entry(names) is not none
      and after.entry(names) is not none
  }
}

// Whether each change is a real difference.
pub spec fn are_real(changes: [Change], before: Store, after: Store) -> Bool {
  every change in changes {
    any address: Address { describes(change, before, after, address) }
  }
}

// Whether each difference is among the changes.
pub spec fn are_complete(changes: [Change], before: Store, after: Store) -> Bool {
  every address: Address {
    if differ_at(before, after, address.names) {
      any change in changes { describes(change, before, after, address) }
    }
  }
}

// Returns the changes in the order of their paths.
pub fn between(before: Store, after: Store) -> List<Change> {
  claim are_real(result, before, after)
  claim are_complete(result, before, after)
  claim every i in 1..result.size { result[i - 1].path() <= result[i].path() }

  var changes = List<Change>()
  var pending: List<Pair> = [
    Pair { path: "/", was: root, now: root, address: proof_only(Address { names: [] }) },
  ]
  while pending.pop() is some(pair) {
    invariant every waiting in pending { waiting.is_right(before, after) }
    invariant are_real(changes, before, after)
    invariant every address: Address {
      if differ_at(before, after, address.names) {
        (any change in changes { describes(change, before, after, address) })
          or any waiting in pending { waiting.address.names.is_prefix_of(address.names) }
      }
    }

    match (pair.was, pair.now) {
      (none, _) => changes.push(:added(pair.path))
      (_, none) => changes.push(:removed(pair.path))
      (some(was), some(now)) => if differ(before.node(was), after.node(now)) {
        changes.push(:modified(pair.path))
      }
    }

    spec others = pending
    names = names_in(before, pair.was).union(names_in(after, pair.now))
    for name in names {
      invariant every waiting in pending { waiting.is_right(before, after) }
      invariant others.is_prefix_of(pending)
      invariant every done in names {
        _rest.has(done)
          or any waiting in pending { waiting.address.names == pair.address.names + [done] }
      }

      pending.push(pair.below(before, after, name))
    }

    prove every address: Address {
      if differ_at(before, after, address.names)
          and pair.address.names.is_prefix_of(address.names)
          and pair.address.names.size < address.names.size {
        any waiting in pending { waiting.address.names.is_prefix_of(address.names) }
      }
    } by {
      spec depth = pair.address.names.size
      has_folders_above(before, address.names, depth + 1)
      has_folders_above(after, address.names, depth + 1)
      prove address.names[..depth + 1] == pair.address.names + [address.names[depth]]
      prove before.entry(address.names[..depth + 1])
        == child(before, pair.was, address.names[depth])
      prove after.entry(address.names[..depth + 1]) == child(after, pair.now, address.names[depth])
      prove names.has(address.names[depth])
    }
  }

  changes.sort_by(change => change.path())
  changes
}

fn Pair.below(self, before: Store, after: Store, name: Str) -> Pair {
  proved require @is_right(before, after)
  proved require child(before, @was, name) is not none or child(after, @now, name) is not none
  claim result.is_right(before, after) and result.address.names == @address.names + [name]

  proof has_only_names(if @was is none { after } else { before }, @address.names)
  Pair {
    path: paths.join(@path, name),
    was: child(before, @was, name),
    now: child(after, @now, name),
    address: proof_only(Address { names: @address.names + [name] }),
  }
}

fn differ(was: Node, now: Node) -> Bool {
  was.content != now.content or was.is_read_only != now.is_read_only
}

fn names_in(store: Store, folder: NodeId?) -> Set<Text> {
  claim every name: Text { result.has(name) == (child(store, folder, name) is not none) }

  if folder is some(id) { Set.of(store.node(id).children.keys()) } else { Set() }
}

fn child(store: Store, folder: NodeId?, name: Str) -> NodeId? {
  store.node(try folder).children.get(name)
}
