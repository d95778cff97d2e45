// Finds which of many scripts' paths match a call, without resolving them all at each call.
//
// A path is resolved once, and indexed by the real paths that it leads to. The index only suggests
// paths, and `matching.path_matches` decides. So all that matters is that none is missed, and for
// that a path is taken out of the index whenever it might come to lead somewhere else.
//
// Where a path leads depends only on what has each name that it passes. A folder and a missing name
// lead to the same place, unless a ".." follows. So only two changes can send it elsewhere:
// - A file or a link gains or loses a name that it passes.
// - A folder gains or loses a name that it needs for a "..".
//
// Nothing changes a link's target, and a file's bytes don't matter.
import ./lookup
import ./matching { Landing }
import ./path_lengths { PathLengths }
import ./paths
import ./store { Effect, NodeId, Place, Store }

// What a watched path has to do with a real one. The first two find it for a call, and the other
// two find it for a change to the tree.
type Relation =
  | leads_to
  // It meets a file or a link there, which may be in the way of a deleted file.
  | meets_non_folder
  // It goes to that name, or would once the folders above it were made.
  | passes
  // It only leads anywhere if there's a folder there, because of a "..".
  | needs_folder

data IndexKey { relation: Relation, real_path: Text }

pub type Watchlist {
  // Each watched path is in just one of these two. One that's unindexed is resolved at each call,
  // and has the number of calls to go before it's indexed.
  unindexed: Map<Text, Size> = Map(),
  indexed: Map<Text, List<IndexKey>> = Map(),
  index: Map<IndexKey, Set<Text>> = Map(),
  // These are of each real path that has been in a key.
  lengths: PathLengths = PathLengths.new(),
  max_paths_without_index: Size,
  calls_before_reindexing: Size,
}

// To index a path costs as much as to resolve it many times. So none is indexed while there are
// few, and one that's taken out of the index waits a while, in case the same change is made again.
// Neither number changes an answer.
pub fn Watchlist.new(
  max_paths_without_index: Size = 16,
  calls_before_reindexing: Size = 16,
) -> Watchlist {
  Watchlist { max_paths_without_index, calls_before_reindexing }
}

pub fn Watchlist.add(edit self, path: Str) {
  if not @indexed.has(path) { @unindexed[path] = 0 }
}

pub fn Watchlist.remove(edit self, path: Str) {
  @unindex(path)
  @unindexed.swap_remove(path)
}

// Returns the watched paths that match a call.
pub fn Watchlist.matches(edit self, store: Store, landing: Landing) -> List<Text> {
  if @unindexed.size + @indexed.size > @max_paths_without_index { @index_waiting_paths(store) }
  var found = List<Text>()
  for path, _ in @unindexed {
    if matching.path_matches(store, path, landing) { found.push(path) }
  }

  if @indexed.is_empty() { return found }
  for path in @suggestions(store, landing) {
    if matching.path_matches(store, path, landing) { found.push(path) }
  }

  found
}

// Counts a call for each unindexed path, and indexes those that have waited long enough.
fn Watchlist.index_waiting_paths(edit self, store: Store) {
  var ready = List<Text>()
  for path, edit calls_to_go in @unindexed {
    if calls_to_go == 0 { ready.push(path) } else { calls_to_go -= 1 }
  }

  for path in ready {
    @unindexed.swap_remove(path)
    @indexed[path] = []
    for key in keys_for(store, path) { @index_under(key, path) }
  }
}

// Returns the indexed paths that may match a call.
fn Watchlist.suggestions(edit self, store: Store, landing: Landing) -> Set<Text> {
  targets = match landing {
    :named(real_paths) => @lengths.candidates(real_paths)
    :deleted(last_path) => {
      @index_for_deleted(store, last_path)
      @lengths.candidates([last_path])
    }
  }

  var found = Set<Text>()
  for target in targets { found.extend(@paths_that(:leads_to, target)) }
  found
}

// If a file or a link is in the way of a deleted file, each path that meets it has one more target.
// That's the same for any file that it's in the way of, so it's only worked out for the first.
fn Watchlist.index_for_deleted(edit self, store: Store, last_path: Text) {
  for real_path in @lengths.candidates([last_path]) {
    for path in @index.swap_remove(IndexKey { relation: :meets_non_folder, real_path })
        else continue {
      target = matching.target_for_deleted(store, path, last_path) else continue
      @index_under(IndexKey { relation: :leads_to, real_path: target }, path)
    }
  }
}

// Takes note of an effect that's about to be applied at these real paths.
pub fn Watchlist.observe(edit self, store: Store, effect: Effect, touched: [Text]) {
  if @indexed.is_empty() { return }
  match effect {
    :add(addition) => for count, real_path in touched {
      @observe_name(
        real_path,
        is_folder: count < addition.below.size or addition.content is :folder,
      )
    }
    :remove(ids) => for position, id in ids {
      @observe_name(touched[position], is_folder: store.node(id).content is :folder)
    }
    // Only a folder can replace a folder, so this covers what the move replaces too.
    :move(id, _) => for real_path in touched { @observe_move(store, id, real_path) }
    // These leave the same kind of entry at each name.
    :splice(_) | :replace(_, _) | :leave(_) => {}
  }
}

// Takes note that an entry is about to gain or lose a real path.
fn Watchlist.observe_name(edit self, real_path: Str, is_folder: Bool) {
  @unindex_all(if is_folder { :needs_folder } else { :passes }, real_path)
}

// Takes note of one end of a move, for the entry and all that's in it. A path passes every folder
// above a name that it depends on, so the search skips a folder that none passes.
fn Watchlist.observe_move(edit self, store: Store, moved: NodeId, end: Str) {
  var pending: List<(NodeId, Text)> = [(moved, end)]
  while pending.pop() is some((id, real_path)) {
    passing = @index.get(IndexKey { relation: :passes, real_path })?.size else continue
    node = store.node(id)
    if node.children.size > passing {
      // It's quicker to index these paths again than to search the folder.
      @unindex_all(:passes, real_path)
    } else {
      @observe_name(real_path, is_folder: node.content is :folder)
      for name, child in node.children { pending.push((child, paths.join(real_path, name))) }
    }
  }
}

fn Watchlist.paths_that(self, relation: Relation, real_path: Str) -> List<Text> {
  if @index.get(IndexKey { relation, real_path }) is some(found) { found.keys() } else { [] }
}

fn Watchlist.index_under(edit self, key: IndexKey, path: Str) {
  @indexed[path].push(key)
  @index.get_or_insert(key, Set()).add(path)
  @lengths.add(key.real_path)
}

fn Watchlist.unindex_all(edit self, relation: Relation, real_path: Str) {
  for path in @paths_that(relation, real_path) { @unindex(path) }
}

fn Watchlist.unindex(edit self, path: Str) {
  for key in @indexed.swap_remove(path) else return {
    // `index_for_deleted` may have taken this key out already.
    edit listed = @index.get(key) else continue
    listed.swap_remove(path)
    if listed.is_empty() { @index.swap_remove(key) }
  }

  @unindexed[path] = @calls_before_reindexing
}

// Resolves a path, and returns the keys to index it under.
fn keys_for(store: Store, path: Str) -> Set<IndexKey> {
  var keys = Set<IndexKey>()
  for real_path in matching.targets_of(store, path) {
    keys.add(IndexKey { relation: :leads_to, real_path })
  }

  // A path that runs into a loop or a file still depends on all that it met on the way.
  route = lookup.walk(store, path, :follow, is_hidden: _ => false, visit: (folder, name) => {
    if name == ".." {
      real_path = lookup.real_path(store, folder) else panic("a folder isn't deleted")
      keys.add(IndexKey { relation: :needs_folder, real_path })
    } else if name != "." {
      place = Place { folder, name }
      real_path = store.path_to(place)
      keys.add(IndexKey { relation: :passes, real_path })
      if store.at(place) is some(id) and store.node(id).content is not :folder {
        keys.add(IndexKey { relation: :meets_non_folder, real_path })
      }
    }
  }) catch _ {
    return keys
  }

  // The walk stops at a missing name, but the path depends on those that would follow it too.
  :missing(gap) = route.end else return keys
  var real_path = store.path_to(gap.place)
  below = gap.names_below() catch _ {
    keys.add(IndexKey { relation: :needs_folder, real_path })
    return keys
  }

  for name in below {
    real_path = paths.join(real_path, name)
    keys.add(IndexKey { relation: :passes, real_path })
  }

  keys
}
