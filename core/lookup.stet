// Works out where a path leads, one name at a time.
import ./paths
import ./reasons { Reason }
import ./store { NodeId, Place, Store, root }

// The first name on a path that isn't there, and the steps that would have followed it.
pub data Gap { place: Place, below: List<Text> }

pub type End = found(NodeId) | missing(Gap)

// A relative path starts at the root, as an absolute one does.
pub fn follow(store: Store, path: Str) -> End fails Reason {
  if path.is_empty() { fail :missing }
  if path.has('\0') { fail :invalid }

  var at = root, pending = paths.names(path).reversed()
  while pending.pop() is some(name) {
    folder = store.node(at)
    if folder.content is not :folder { fail :not_folder }
    if name == "." { continue }
    if name == ".." {
      at = folder.place?.folder else root
      continue
    }

    at = folder.children.get(name) else {
      below = pending.reversed().map(step => copy step)
      return :missing(Gap { place: Place { folder: at, name }, below })
    }
  }

  :found(at)
}

// Returns the entry at a path, which has to exist.
pub fn find(store: Store, path: Str) -> NodeId fails Reason {
  :found(id) = follow(store, path) else fail :missing
  id
}
