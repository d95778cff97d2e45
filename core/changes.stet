// Compares two trees, path by path.
import ./paths
import ./store { Node, NodeId, Store, root }

// How a real path differs from the start. `modified` covers other bytes, another target, another
// kind of entry, and a read-only entry in place of a writable one or the reverse. A folder isn't
// modified by what happens inside it.
pub type Change = added(Text) | removed(Text) | modified(Text)

pub fn Change.path(self) -> Str {
  match self {
    :added(path) | :removed(path) | :modified(path) => path
  }
}

Change is Shown {
  fn text(self) -> Text {
    match self {
      :added(path) => "added {path}"
      :removed(path) => "removed {path}"
      :modified(path) => "modified {path}"
    }
  }
}

// What each tree has at one path.
data Pair { path: Text, was: NodeId?, now: NodeId? }

// Returns the changes in the order of their paths.
pub fn between(before: Store, after: Store) -> List<Change> {
  var changes = List<Change>()
  var pending: List<Pair> = [Pair { path: "/", was: root, now: root }]
  while pending.pop() is some(pair) {
    match (pair.was, pair.now) {
      (none, _) => changes.push(:added(pair.path))
      (_, none) => changes.push(:removed(pair.path))
      (some(was), some(now)) => if differ(before.node(was), after.node(now)) {
        changes.push(:modified(pair.path))
      }
    }

    for name in names_in(before, pair.was).union(names_in(after, pair.now)) {
      pending.push(Pair {
        path: paths.join(pair.path, name),
        was: child(before, pair.was, name),
        now: child(after, pair.now, name),
      })
    }
  }

  changes.sort_by(change => change.path())
  changes
}

fn differ(was: Node, now: Node) -> Bool {
  was.content != now.content or was.is_read_only != now.is_read_only
}

fn names_in(store: Store, folder: NodeId?) -> Set<Text> {
  if folder is some(id) { Set.of(store.node(id).children.keys()) } else { Set() }
}

fn child(store: Store, folder: NodeId?, name: Str) -> NodeId? {
  store.node(try folder).children.get(name)
}
