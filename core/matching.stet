// Decides whether a script's path matches a call. The call lands at some real paths, the script's
// path leads to one or two, and they match if the call lands at or below where the script leads.
import ./lookup { LastLink }
import ./paths
import ./store { Effect, NodeId, Splice, Store }

// Where a call lands: at some real paths, or on a deleted file, at the one that it last had.
pub type Landing = named(List<Text>) | deleted(Text)

// Returns where a call lands that has looked a path up and found its answer. Only a `stat` has an
// answer for a path that's missing.
pub fn Landing.of_lookup(store: Store, path: Str, last_link: LastLink) -> Landing {
  if path.is_empty() { return :named([]) }
  real_path = match lookup.follow(store, path, last_link).end {
    // It gets no further than the first name that's missing.
    :missing(gap) if gap.goes_up() => store.path_to(gap.place)
    end => end.real_path(store)
  } catch _ {
    panic("the call has just followed this path")
  }

  :named([real_path])
}

// Returns where a call on an entry lands, such as one by a handle.
pub fn Landing.of_entry(store: Store, id: NodeId) -> Landing {
  if store.node(id).last_path is some(path) { return :deleted(path) }
  :named([lookup.real_path(store, id) else panic("an entry with no last path has a name")])
}

// Returns where a change lands, given the real paths that its effect touches, and the file that it
// copies if it's a copy. One that touches none lands on the entry that it's made to.
pub fn Landing.of_change(
  store: Store,
  effect: Effect,
  touched: [Text],
  source: NodeId?,
) -> Landing {
  if touched.is_empty() and effect is :leave(id) | :splice(Splice { file: id, .. }) {
    return Landing.of_entry(store, id)
  }

  var real_paths = copy touched
  if source is some(file) {
    real_paths.push(lookup.real_path(store, file) else panic("a copy's source has a name"))
  }

  :named(real_paths)
}

// Whether a call lands at or below where a script's path leads.
pub fn path_matches(store: Store, path: Str, landing: Landing) -> Bool {
  targets = targets_of(store, path)
  match landing {
    :named(real_paths) =>
      targets.any(target => real_paths.any(real_path => paths.is_within(real_path, target)))
    :deleted(last_path) => targets.any(target => paths.is_within(last_path, target))
      or (target_for_deleted(store, path, last_path) is some(target)
        and paths.is_within(last_path, target))
  }
}

// Returns the real paths that a script's path leads to, whether or not anything is there yet. A
// link's path stands for both the link and what that leads to. A path leads nowhere if it runs into
// a loop or a file, or goes back up from a missing folder.
pub fn targets_of(store: Store, path: Str) -> List<Text> {
  end = lookup.follow(store, path, :keep).end catch _ { return [] }
  var targets: List<Text> = [end.real_path(store) catch _ { return [] }]
  if end is :found(id) and store.node(id).content is :link(_) {
    targets.push(lookup.follow(store, path).end.real_path(store) catch _ { return targets })
  }

  targets
}

// Returns one more real path that a script's path leads to, for a call on a deleted file.
//
// A file or a link may since have taken the name of that file, or of a folder above it. A script at
// /app/log would then run into the file /app, or be led away by the link /app, and so miss a file
// that was deleted at /app/log. So here the path is resolved as if the newcomer weren't there.
pub fn target_for_deleted(store: Store, path: Str, last_path: Str) -> Text? {
  claim terminates

  route = lookup.walk(
    store,
    path,
    :follow,
    is_hidden: id => is_in_the_way(store, id, last_path),
    visit: (_, _) => {},
  ) catch _ {
    return none
  }

  route.end.real_path(store) catch _ { none }
}

// Whether an entry is a file or a link, at or above a real path.
fn is_in_the_way(store: Store, id: NodeId, real_path: Str) -> Bool {
  store.node(id).content is not :folder
    and paths.is_within(real_path, store.path_to(store.place_or_panic(id)))
}
