// What a test does with a tree itself: builds it before a run, and looks at it afterward.
part of faketree

pub type Tree { store: Store }

// Returns a tree that has only its root folder, "/".
pub fn Tree.new() -> Tree { Tree { store: Store.new() } }

// Adds a folder, unless it's already there. Like the other `add_` methods, it also adds any missing
// folders above it.
pub fn Tree.add_folder(edit self, path: Str) fails Error { @add(path, :folder) }

pub fn Tree.add_file(edit self, path: Str, bytes: [u8]) fails Error {
  @add(path, :file(copy bytes))
}

// Adds a symbolic link. A relative target starts at the folder that holds the link.
pub fn Tree.add_link(edit self, path: Str, target: Str) fails Error {
  @add(path, plans.link_to(target) catch reason { fail Error { path, reason } })
}

fn Tree.add(edit self, path: Str, take content: Content) fails Error {
  claim if fails { identical(self, old self) }

  plan = plans.add_with_parents(@store, path, content) catch reason { fail Error { path, reason } }
  effect = plan else return
  if @store.refusal(effect) is some(reason) { fail Error { path, reason } }
  @store.apply(effect)
}

// Returns the bytes of the file that a path leads to.
pub fn Tree.read(self, path: Str) -> List<u8> fails Error {
  id = lookup.find(@store, path) catch reason { fail Error { path, reason } }
  :file(bytes) = @store.node(id).content else fail Error { path, reason: :is_folder }
  bytes
}

// Returns a link's target, as it was written.
pub fn Tree.read_link(self, path: Str) -> Text fails Error {
  id = lookup.find(@store, path, :keep) catch reason { fail Error { path, reason } }
  :link(target) = @store.node(id).content else fail Error { path, reason: :not_link }
  target
}

// Returns the number of bytes in all the files.
pub fn Tree.used_space(self) -> Size { @store.used }
