// Works out where a path leads, one name at a time, as a Unix kernel does. So ".." after a link is
// the folder above the link's target, and not the folder that holds the link.
import ./paths { Address, spelled }
import ./reasons { Reason }
import ./store { NodeId, Place, Store, root }

// The first name on a path that isn't there, and the steps that would have followed it.
// `is_link_target` says that the name came from a link, which therefore dangles.
pub data Gap { place: Place, below: List<Text>, is_link_target: Bool }

pub fn Gap.goes_up(self) -> Bool { @below.has("..") }

pub fn Gap.names_below(self) -> List<Text> fails Reason {
  // There's no going back up from a folder that isn't there.
  if @goes_up() { fail :missing }
  @below.filter(name => name != ".")
}

pub type End = found(NodeId) | missing(Gap)

// The name that a path ends at, whether or not it's in use. The root has none, and nor does a path
// that goes on below a missing name.
pub spec fn End.place(self, store: Store) -> Place? {
  match self {
    :found(id) => store.place(id)
    :missing(gap) => if gap.below.is_empty() { gap.place } else { none }
  }
}

// `links` has the real path of each link that was followed, in the order that they were met.
pub data Route { end: End, links: List<Text> }

// What to do if the path's last name is a link. Those before it are always followed.
pub type LastLink = follow | keep

type Step = name(Str) | end_of_link(NodeId)

// A relative path starts at the root, as an absolute one does.
pub fn follow(store: Store, path: Str, last_link: LastLink = :follow) -> Route fails Reason {
  claim terminates

  walk(store, path, last_link, is_hidden: _ => false, visit: (_, _) => {})
}

// Like `follow`, but an entry that `is_hidden` picks is taken to be missing. It also shows `visit`
// each step, dots too, with the folder that it's taken from.
pub fn walk(
  store: Store,
  path: Str,
  last_link: LastLink,
  is_hidden: fn(NodeId) -> Bool,
  visit: fn(NodeId, Str),
) -> Route fails Reason {
  claim terminates

  if path.is_empty() { fail :missing }
  if path.has('\0') { fail :invalid }

  // Where each link met so far leads, or none while its target is still being walked. To meet one
  // again in that time is a loop. Each link is walked only once, so no limit on links is needed,
  // even if their targets name each other many times over.
  var targets = Map<NodeId, NodeId?>(), links = List<Text>()
  var at = root, pending = steps_in_reverse(path)
  while pending.pop() is some(step) {
    decreases (store.ids().count(id => not targets.has(id)), pending.size)

    name = match step {
      :name(text) => text
      :end_of_link(link) => {
        targets[link] = at
        continue
      }
    }

    folder = store.node(at)
    if folder.content is not :folder { fail :not_folder }
    visit(at, name)
    if name == "." { continue }
    if name == ".." {
      at = folder.place?.folder else root
      continue
    }

    child = folder.children.get(name)
      else return Route { end: :missing(gap_at(at, name, pending)), links }
    if is_hidden(child) {
      return Route { end: :missing(gap_at(at, name, pending)), links }
    }

    :link(target) = store.node(child).content else {
      at = child
      continue
    }

    if last_link == :keep and pending.is_empty() { return Route { end: :found(child), links } }
    if targets.get(child) is some(known) {
      at = known else fail :link_loop
    } else {
      targets[child] = none
      links.push(store.path_to(Place { folder: at, name }))
      pending.push(:end_of_link(child))
      pending.append(steps_in_reverse(target))
      if target.starts_with("/") { at = root }
    }
  }

  Route { end: :found(at), links }
}

fn steps_in_reverse(path: Str) -> List<Step> {
  paths.names(path).reversed().map(name => Step.name(name))
}

fn gap_at(folder: NodeId, name: Str, pending: [Step]) -> Gap {
  var below = List<Text>()
  for step in reverse pending {
    if step is :name(next) { below.push(next) }
  }

  is_link_target = pending.any(step => step is :end_of_link(_))
  Gap { place: Place { folder, name }, below, is_link_target }
}

// Returns the entry at a path, which has to exist.
pub fn find(store: Store, path: Str, last_link: LastLink = :follow) -> NodeId fails Reason {
  :found(id) = follow(store, path, last_link).end else fail :missing
  id
}

// The name that a path ends with, for an operation on the name itself and not on what it leads to.
// `wants_folder` says that the path ended with a slash.
pub data Slot { place: Place, occupant: NodeId?, wants_folder: Bool, links: List<Text> }

// The folder that holds the name has to exist. Returns none for a path such as "/" or "a/..", which
// leads to a folder without naming it.
pub fn slot(store: Store, path: Str) -> Slot? fails Reason {
  if not paths.ends_with_name(path) {
    _ = find(store, path)
    return none
  }

  route = follow(store, paths.without_end_slashes(path), :keep)
  place = match route.end {
    :found(id) => store.place_or_panic(id)
    :missing(gap) if gap.below.is_empty() => gap.place
    :missing(_) => fail :missing
  }

  Slot { place, occupant: store.at(place), wants_folder: path.ends_with("/"), links: route.links }
}

// Returns an entry's real path, which is the absolute one that has no links or dots on the way. A
// deleted file has none.
pub fn real_path(store: Store, id: NodeId) -> Text? {
  claim (result is none) == store.is_deleted(id)
  claim every address: Address {
    if store.entry(address.names) == id {
      result is some(path) and path.bytes == spelled(address.names)
    }
  }

  if id == root { "/" } else { store.path_to(try store.node(id).place) }
}

// Returns the real path that a path ends at, or would once its missing names had been made.
pub fn End.real_path(self, store: Store) -> Text fails Reason {
  claim if succeeds { result.starts_with("/") }

  match self {
    :found(id) => real_path(store, id) else panic("what a path leads to isn't deleted")
    :missing(gap) => ([store.path_to(gap.place)] + gap.names_below()).join("/")
  }
}
