// Whether an effect may be applied, and how much space it needs.
part of store

// Returns why an effect can't be applied, or none if it can. Claims call this, so it can't panic,
// and says `:missing` for an unknown id, which only a bug in a plan could give it.
pub fn Store.refusal(self, effect: Effect) -> Reason? {
  // A folder that was moved into itself would be cut off from the root.
  if effect is :move(id, to) and @is_within(to.folder, id) { return :invalid }

  // This comes after all that can be wrong with a path, and before any `:read_only`.
  if effect.makes_too_long_a_name() { return :name_too_long }
  match effect {
    :add(addition) => @refusal_to_name(addition.place)
    :splice(splice) => @refusal_to_splice(splice)
    :replace(file, _) => @refusal_to_replace(file)
    :remove(ids) => if ids.any(id => @is_pinned(id)) { :read_only } else { none }
    :move(id, to) => @refusal_to_move(id, to)
    :leave(_) => none
  }
}

fn Effect.makes_too_long_a_name(self) -> Bool {
  match self {
    :add(addition) =>
      is_too_long(addition.place.name) or addition.below.any(name => is_too_long(name))
    :move(_, to) => is_too_long(to.name)
    :splice(_) | :replace(_, _) | :remove(_) | :leave(_) => false
  }
}

fn Store.refusal_to_move(self, id: NodeId, to: Place) -> Reason? {
  node = @nodes.get(id) else return :missing
  if @is_pinned(id) { return :read_only }
  replaced = @at(to) else return @refusal_to_name(to)
  target = @nodes.get(replaced) else return :missing
  if replaced == id { return :exists }
  if @is_pinned(replaced) { return :read_only }
  if node.content is :folder and target.content is not :folder { return :not_folder }
  if node.content is not :folder and target.content is :folder { return :is_folder }
  if target.children.is_empty() { none } else { :not_empty }
}

fn Store.refusal_to_splice(self, splice: Splice) -> Reason? {
  node = @nodes.get(splice.file) else return :missing
  if node.content is not :file(_) { return :is_folder }
  if node.is_read_only { :read_only } else { none }
}

fn Store.refusal_to_replace(self, file: NodeId) -> Reason? {
  node = @nodes.get(file) else return :missing
  if node.content is not :file(_) { return :is_folder }
  if @is_pinned(file) { :read_only } else { none }
}

fn Store.refusal_to_name(self, place: Place) -> Reason? {
  folder = @nodes.get(place.folder) else return :missing
  if folder.content is not :folder { return :not_folder }
  if folder.children.has(place.name) { return :exists }
  if folder.is_read_only { :read_only } else { none }
}

// Whether an entry has to keep its name, because it or its folder is read-only.
fn Store.is_pinned(self, id: NodeId) -> Bool {
  node = @nodes.get(id) else return false
  place = node.place else return node.is_read_only
  node.is_read_only or (@nodes.get(place.folder) is some(folder) and folder.is_read_only)
}

// Whether an entry is `top` or is somewhere below it.
fn Store.is_within(self, id: NodeId, top: NodeId) -> Bool {
  claim result == lies_within(@nodes, @ranks, id, top)
  claim terminates

  var at = id
  while at != top {
    invariant lies_within(@nodes, @ranks, at, top) == lies_within(@nodes, @ranks, id, top)
    decreases @rank(at)

    at = @nodes.get(at)?.place?.folder else return false
  }

  true
}

// Returns the free space that an effect needs. Whether there's that much is for a run to say.
pub fn Store.space_for(self, effect: Effect) -> Size {
  proved require @refusal(effect) is none

  match effect {
    :add(addition) => addition.content.size()
    :splice(splice) => max(splice.size - @bytes_of(splice.file).size, 0)
    // A file that's open keeps its space until it's closed.
    :replace(file, bytes) if @nodes[file].open_count > 0 => bytes.size
    :replace(file, bytes) => max(bytes.size - @bytes_of(file).size, 0)
    :remove(_) | :move(_, _) | :leave(_) => 0
  }
}
