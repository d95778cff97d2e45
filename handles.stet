// The operations on open files. A handle stays with its file, even if that's renamed or deleted. An
// error has the path that the handle was opened by.
part of faketree

pub fn Run.open(edit self, path: Str, mode: OpenMode = :read) -> Handle fails Error {
  spec before = old @tree.store.handles

  claim if succeeds {
    @tree.store.handles.get(result) is some(opening)
      and opening.path == path
      and opening.can_write == (mode != :read)
  }

  // In no run does the handle stand for a file that was opened by another path, or in another way.
  claim if succeeds {
    every other: Store {
      if other.handles.get(result) is some(opening) {
        opening.path == path and opening.can_write == (mode != :read)
      }
    }
  }

  // The handle is newer than all the others, and those stay as they were.
  claim if succeeds {
    every other, _ in before { other < result }
  }

  claim if succeeds {
    every other: Handle {
      other == result or @tree.store.handles.get(other) == before.get(other)
    }
  }

  call = @begin(:open, path)
  (plan, place) = plans.open(@tree.store, path, mode) catch reason { fail call.error(reason) }
  @perform(call, plan)
  file = @tree.store.at(place) else panic("the file was there, or has just been made")
  @tree.store.open(Opening { file, can_write: mode != :read, path, links: plan.links })
}

// Returns `count` bytes from the offset `at`, or fewer if the file ends first.
pub fn Run.read_at(edit self, handle: Handle, at: Size, count: Size) -> List<u8> fails Error {
  spec held = (old self).bytes_behind(handle)

  claim if (old self).is_stray(handle) { fails Error { reason: :closed, .. } }

  // Only a scripted fault keeps an open file from being read, whether or not it has a name.
  claim if (old @tree.store.handles).has(handle) and (old self).is_fault_free() { succeeds }
  claim if succeeds {
    result == held[min(at, held.size)..min(at + count, held.size)]
  }

  file = @use_handle(:read_at, handle)
  bytes = @tree.store.bytes_of(file)
  if at >= bytes.size { return [] }
  copy bytes[at..].first_items(count)
}

pub fn Run.size(edit self, handle: Handle) -> Size fails Error {
  claim if (old self).is_stray(handle) { fails Error { reason: :closed, .. } }

  file = @use_handle(:size, handle)
  @tree.store.bytes_of(file).size
}

// Writes at an offset. If that's past the file's end, the gap is filled with zeros, which count
// against the quota. If the bytes don't all fit, none are written.
pub fn Run.write_at(edit self, handle: Handle, at: Size, bytes: [u8]) fails Error {
  spec held = (old self).bytes_behind(handle)
  spec size = if bytes.is_empty() { held.size } else { max(held.size, at + bytes.size) }

  claim if (old self).is_stray(handle) { fails Error { reason: :closed, .. } }
  claim if (old self).may_write_deleted(handle, size) { succeeds }
  claim if succeeds { @wrote_only_by(handle, old @tree) }
  claim if succeeds { is_spliced(held, @bytes_behind(handle), size, at, bytes) }

  @write_through(:write_at, @opening_to_write(:write_at, handle), at, bytes)
}

// Writes at the file's end.
pub fn Run.append(edit self, handle: Handle, bytes: [u8]) fails Error {
  spec held = (old self).bytes_behind(handle)

  claim if (old self).is_stray(handle) { fails Error { reason: :closed, .. } }
  claim if (old self).may_write_deleted(handle, held.size + bytes.size) { succeeds }
  claim if succeeds { @wrote_only_by(handle, old @tree) }
  claim if succeeds { @bytes_behind(handle) == held + bytes }

  opening = @opening_to_write(:append, handle)
  @write_through(:append, opening, @tree.store.bytes_of(opening.file).size, bytes)
}

// Cuts a file short, or pads it with zeros.
pub fn Run.resize(edit self, handle: Handle, size: Size) fails Error {
  claim if (old self).is_stray(handle) { fails Error { reason: :closed, .. } }
  claim if (old self).may_write_deleted(handle, size) { succeeds }
  claim if succeeds { @wrote_only_by(handle, old @tree) }
  claim if succeeds {
    is_spliced((old self).bytes_behind(handle), @bytes_behind(handle), size, 0, [])
  }

  opening = @opening_to_write(:resize, handle)
  call = Call { operation: :resize, path: opening.path }
  @perform(call, plans.resize(opening, size))
}

// Saves the bytes of a handle's file, and not its name. The handle needn't be one that may write.
pub fn Run.sync_handle(edit self, handle: Handle) fails Error {
  claim if (old self).is_stray(handle) { fails Error { reason: :closed, .. } }
  claim identical(@tree, old @tree) and identical(@judge, old @judge)
  claim if succeeds {
    @tree.store.handles.get(handle) is some(opening)
      and @disk.has_synced(@tree.store, opening.file, old @disk)
  }

  file = @use_handle(:sync, handle)
  @disk.sync(@tree.store, file)
}

// Closing a deleted file's last handle frees its space. If a scripted fault strikes, the handle
// stays open, since a refused operation changes nothing.
pub fn Run.close(edit self, handle: Handle) fails Error {
  claim if (old self).is_stray(handle) { fails Error { reason: :closed, .. } }
  claim if succeeds { not @tree.store.handles.has(handle) }
  claim every other: Handle {
    other == handle or @tree.store.handles.get(other) == (old @tree.store.handles).get(other)
  }

  file = @use_handle(:close, handle)
  @disk.observe_close(@tree.store, file)
  @tree.store.close(handle)
}

// Whether a handle isn't open in this run, and there's no power cut to refuse it first.
spec fn Run.is_stray(self, handle: Handle) -> Bool {
  not @tree.store.handles.has(handle) and @power_cut is none
}

// Whether no fault is scripted, and none has cut the power.
spec fn Run.is_fault_free(self) -> Bool { @schedule.faults.is_empty() and @power_cut is none }

// The bytes of a handle's file.
spec fn Run.bytes_behind(self, handle: Handle) -> [u8] {
  if @tree.store.handles.get(handle) is some(opening) {
    @tree.store.held_by(opening.file)
  } else {
    []
  }
}

// Whether a handle was open to write, and every other file has the bytes that it had.
spec fn Run.wrote_only_by(self, handle: Handle, before: Tree) -> Bool {
  before.store.handles.get(handle) is some(opening) and opening.can_write and every file: NodeId {
    file == opening.file or @tree.store.held_by(file) == before.store.held_by(file)
  }
}

// Whether a handle is open to write a deleted file, there's room for that to have this size, and no
// fault is scripted.
spec fn Run.may_write_deleted(self, handle: Handle, size: Int) -> Bool {
  @tree.store.handles.get(handle) is some(opening)
    and opening.can_write
    and @tree.store.is_deleted(opening.file)
    and size - @bytes_behind(handle).size <= @quota - @tree.store.used
    and @is_fault_free()
}

// Returns a handle's file, for an operation that doesn't write to it.
fn Run.use_handle(edit self, operation: Operation, handle: Handle) -> NodeId fails Error {
  opening = @opening(operation, handle)
  landing = Landing.of_entry(@tree.store, opening.file)
  @admit(Call { operation, path: opening.path }, landing)
  opening.file
}

fn Run.write_through(edit self, operation: Operation, opening: Opening, at: Size, bytes: [u8])
    fails Error {
  call = Call { operation, path: opening.path }
  plan = plans.write_at(@tree.store, opening, at, bytes) catch reason { fail call.error(reason) }

  @perform(call, plan)
}

fn Run.opening(self, operation: Operation, handle: Handle) -> Opening fails Error {
  opening = @tree.store.handles.get(handle) else {
    call = @begin(operation, "handle {handle}")
    fail call.error(:closed)
  }

  @check_power(operation, opening.path)
  opening
}

fn Run.opening_to_write(self, operation: Operation, handle: Handle) -> Opening fails Error {
  opening = @opening(operation, handle)
  if not opening.can_write {
    fail Error { operation, path: opening.path, reason: :not_writable }
  }

  opening
}
