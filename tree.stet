// What a test does with a tree itself: builds it before a run, and looks at it afterward.
part of faketree

pub type Tree { store: Store }
  claim every method {
    if fails { identical(self, old self) }
  }
  // Building a tree is never refused for space, wherever the tree came from.
  claim every method except [start] { never fails Error { reason: :full, .. } }

// Returns a tree that has only its root folder, "/".
pub fn Tree.new() -> Tree { Tree { store: Store.new() } }

// Adds a folder, unless it's already there. Like the other `add_` methods, it also adds any missing
// folders above it.
pub fn Tree.add_folder(edit self, path: Str) fails Error {
  @add(Call { operation: :make_folders, path }, :folder)
}

pub fn Tree.add_file(edit self, path: Str, bytes: [u8]) fails Error {
  @add(Call { operation: :write, path }, :file(copy bytes))
}

// Adds a symbolic link. A relative target starts at the folder that holds the link.
pub fn Tree.add_link(edit self, path: Str, target: Str) fails Error {
  call = Call { operation: :make_link, path }
  @add(call, plans.link_to(target) catch reason { fail call.error(reason) })
}

// Protects the entry at a path from being written, removed, renamed or replaced. If it's a folder,
// no name in it can be added or taken away either, so fill it first. The files in it can still be
// written, unless they're read-only too. If it's a link, only the link is protected.
pub fn Tree.make_read_only(edit self, path: Str) fails Error {
  @store.make_read_only(@find(Call { operation: :make_read_only, path }, :keep))
}

fn Tree.add(edit self, call: Call, take content: Content) fails Error {
  plan = plans.add_with_parents(@store, call.path, content) catch reason { fail call.error(reason) }
  if @store.refusal(plan.effect) is some(reason) { fail call.error(reason) }
  @store.apply(take plan.effect)
}

// Returns the bytes of the file that a path leads to.
pub fn Tree.read(self, path: Str) -> List<u8> fails Error {
  copy @store.bytes_of(@find_file(Call { operation: :read, path }))
}

// Returns a link's target, as it was written.
pub fn Tree.read_link(self, path: Str) -> Text fails Error {
  call = Call { operation: :read_link, path }
  :link(target) = @store.node(@find(call, :keep)).content else fail call.error(:not_link)
  target
}

// Returns the absolute path, with no links or dots, of what a path leads to.
pub fn Tree.real_path(self, path: Str) -> Text fails Error {
  id = @find(Call { operation: :real_path, path }, :follow)
  lookup.real_path(@store, id) else panic("what a path leads to isn't deleted")
}

// Returns the names in a folder, sorted by their bytes.
pub fn Tree.list(self, path: Str) -> List<Text> fails Error {
  call = Call { operation: :list, path }
  folder = @store.node(@find(call, :follow))
  if folder.content is not :folder { fail call.error(:not_folder) }
  folder.children.keys().sorted()
}

// Describes what a path leads to, or returns none if nothing is there.
pub fn Tree.stat(self, path: Str) -> Stat? fails Error { @describe(path, :follow) }

// Like `stat`, but if the path's last name is a link, it describes the link.
pub fn Tree.stat_no_follow(self, path: Str) -> Stat? fails Error { @describe(path, :keep) }

// Returns the number of bytes in all the files, including deleted ones that are still open.
pub fn Tree.used_space(self) -> Size {
  claim result == @store.bytes_in_files()

  @store.used
}

fn Tree.describe(self, path: Str, last_link: LastLink) -> Stat? fails Error {
  call = Call { operation: :stat, path }
  id = @find(call, last_link) catch Error { reason: :missing, .. } { return none }
  node = @store.node(id)
  kind: Kind = match node.content {
    :folder => :folder
    :file(_) => :file
    :link(_) => :link
  }

  Stat { kind, size: node.content.size(), is_read_only: node.is_read_only }
}

fn Tree.find_file(self, call: Call) -> NodeId fails Error {
  id = @find(call, :follow)
  if @store.node(id).content is not :file(_) { fail call.error(:is_folder) }
  id
}

fn Tree.find(self, call: Call, last_link: LastLink) -> NodeId fails Error {
  lookup.find(@store, call.path, last_link) catch reason { fail call.error(reason) }
}
