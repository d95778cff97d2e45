// Finds which of many paths lead to where a call lands, without resolving them all at each call.
//
// Each path is filed under the real paths that its walk depends on, until an effect changes one of
// those. Filing only suggests paths, and `matching.path_matches` decides.
import ./lookup
import ./matching { Landing }
import ./path_lengths { PathLengths }
import ./paths
import ./store { Effect, NodeId, Place, Store }

// How a watched path depends on a real one. A folder and a missing name lead to the same place, so
// most paths don't care when one becomes the other.
type Role =
  // It leads there.
  | ends_at
  // It goes to that name, or would once the folders above it were made.
  | passes
  // It only leads anywhere if there's a folder there, because of a "..".
  | needs_folder
  // It meets a file or a link there, and isn't yet filed under where it would lead without that.
  | meets

data Tie { role: Role, real_path: Text }

pub type Watchlist {
  // Each watched path is in just one of these two. A loose one is resolved at each call, and has
  // the number of calls to go before it's filed.
  loose: Map<Text, Size> = Map(),
  filed: Map<Text, List<Tie>> = Map(),
  by_tie: Map<Tie, Set<Text>> = Map(),
  // These are of each real path that has been in a tie.
  lengths: PathLengths = PathLengths.new(),
  // To file a path costs as much as to resolve it many times. So none is filed while there are only
  // this many, and one that an effect has loosened waits for this many calls, in case it's loosened
  // again. This changes no answer.
  few: Size,
}

pub fn Watchlist.new(few: Size = 16) -> Watchlist { Watchlist { few } }

pub fn Watchlist.add(edit self, path: Str) {
  if not @filed.has(path) { @loose[path] = 0 }
}

pub fn Watchlist.remove(edit self, path: Str) {
  @loosen(path)
  @loose.swap_remove(path)
}

// Returns the watched paths that lead to where a call lands, or to a folder above that.
pub fn Watchlist.reaching(edit self, store: Store, landing: Landing) -> List<Text> {
  if @loose.size + @filed.size > @few { @file_those_due(store) }
  var found = List<Text>()
  for path, _ in @loose {
    if matching.path_matches(store, path, landing) { found.push(path) }
  }

  if @filed.is_empty() { return found }
  for path in @suggestions(store, landing) {
    if matching.path_matches(store, path, landing) { found.push(path) }
  }

  found
}

fn Watchlist.file_those_due(edit self, store: Store) {
  var due = List<Text>()
  for path, edit wait in @loose {
    if wait == 0 { due.push(path) } else { wait -= 1 }
  }

  for path in due {
    @loose.swap_remove(path)
    @filed[path] = []
    for tie in ties_of(store, path) { @file(path, tie) }
  }
}

// Returns the filed paths that may reach a landing.
fn Watchlist.suggestions(edit self, store: Store, landing: Landing) -> Set<Text> {
  tops = match landing {
    :named(real_paths) => @lengths.candidates(real_paths)
    :deleted(last_path) => {
      @file_as_vacated(store, last_path)
      @lengths.candidates([last_path])
    }
  }

  var found = Set<Text>()
  for top in tops { found.extend(@tied(:ends_at, top)) }
  found
}

// Files each path that meets a file or a link above a deleted file by where it would lead without
// it.
fn Watchlist.file_as_vacated(edit self, store: Store, last_path: Text) {
  for above in @lengths.candidates([last_path]) {
    for path in @by_tie.swap_remove(Tie { role: :meets, real_path: above }) else continue {
      top = matching.target_for_deleted(store, path, last_path) else continue
      @file(path, Tie { role: :ends_at, real_path: top })
    }
  }
}

// Takes note of an effect that's about to be applied at these real paths.
pub fn Watchlist.observe(edit self, store: Store, effect: Effect, touched: [Text]) {
  if @filed.is_empty() { return }
  match effect {
    :add(addition) => for count, real_path in touched {
      @observe_name(
        real_path,
        is_folder: count < addition.below.size or addition.content is :folder,
      )
    }
    :remove(ids) => for index, id in ids {
      @observe_name(touched[index], is_folder: store.node(id).content is :folder)
    }
    :move(id, _) => for real_path in touched { @observe_move(store, id, real_path) }
    :splice(_) | :replace(_, _) | :leave(_) => {}
  }
}

// Takes note that an entry is about to leave a real path or arrive there.
fn Watchlist.observe_name(edit self, real_path: Str, is_folder: Bool) {
  @loosen_all(if is_folder { :needs_folder } else { :passes }, real_path)
}

// Takes note of one end of a move, for the entry and all that's in it.
fn Watchlist.observe_move(edit self, store: Store, moved: NodeId, end: Str) {
  var pending: List<(NodeId, Text)> = [(moved, end)]
  while pending.pop() is some((id, real_path)) {
    passing = @by_tie.get(Tie { role: :passes, real_path })?.size else continue
    node = store.node(id)
    if node.children.size > passing {
      // It's quicker to file these paths again than to search the folder.
      @loosen_all(:passes, real_path)
    } else {
      @observe_name(real_path, is_folder: node.content is :folder)
      for name, child in node.children { pending.push((child, paths.join(real_path, name))) }
    }
  }
}

fn Watchlist.tied(self, role: Role, real_path: Str) -> List<Text> {
  if @by_tie.get(Tie { role, real_path }) is some(tied) { tied.keys() } else { [] }
}

fn Watchlist.file(edit self, path: Str, tie: Tie) {
  @filed[path].push(tie)
  @by_tie.get_or_insert(tie, Set()).add(path)
  @lengths.add(tie.real_path)
}

fn Watchlist.loosen_all(edit self, role: Role, real_path: Str) {
  for path in @tied(role, real_path) { @loosen(path) }
}

fn Watchlist.loosen(edit self, path: Str) {
  for tie in @filed.swap_remove(path) else return {
    edit tied = @by_tie.get(tie) else continue
    tied.swap_remove(path)
    if tied.is_empty() { @by_tie.swap_remove(tie) }
  }

  @loose[path] = @few
}

fn ties_of(store: Store, path: Str) -> Set<Tie> {
  var ties = Set<Tie>()
  for real_path in matching.targets_of(store, path) { ties.add(Tie { role: :ends_at, real_path }) }

  // A path that runs into a loop or a file still depends on all that it met on the way.
  route = lookup.walk(store, path, :follow, is_hidden: _ => false, visit: (folder, name) => {
    if name == ".." {
      real_path = lookup.real_path(store, folder) else panic("a folder isn't deleted")
      ties.add(Tie { role: :needs_folder, real_path })
    } else if name != "." {
      place = Place { folder, name }
      real_path = store.path_to(place)
      ties.add(Tie { role: :passes, real_path })
      if store.at(place) is some(id) and store.node(id).content is not :folder {
        ties.add(Tie { role: :meets, real_path })
      }
    }
  }) catch _ {
    return ties
  }

  :missing(gap) = route.end else return ties
  var real_path = store.path_to(gap.place)
  below = gap.names_below() catch _ {
    ties.add(Tie { role: :needs_folder, real_path })
    return ties
  }

  for name in below {
    real_path = paths.join(real_path, name)
    ties.add(Tie { role: :passes, real_path })
  }

  ties
}
