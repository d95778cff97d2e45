// What a run has done, for a test to judge.
part of faketree

pub type Change = changes.Change

// `path` is what the handle was opened by. `real_path` is where its file is now, or none if that
// has been deleted.
pub data OpenHandle { path: Text, real_path: Text?, can_write: Bool }

spec fn OpenHandle.describes(self, current: Store, opening: Opening) -> Bool {
  @path == opening.path
    and @can_write == opening.can_write
    and (@real_path is none) == current.is_deleted(opening.file)
    and every address: Address {
      if current.entry(address.names) == opening.file {
        @real_path is some(path) and path.bytes == spelled(address.names)
      }
    }
}

pub data Report {
  // The net changes since the start, in the order of their paths. What was undone isn't here, and
  // a rename shows as entries that were removed and added.
  changes: List<Change>,
  // Those of the changes that are outside the permitted folders.
  forbidden_changes: List<Change>,
  // Each change that was made outside the permitted folders, even if it was undone later. They're
  // in the order that they happened, and one that was repeated is only listed once.
  escapes: List<Escape>,
  // These are in the order that they were opened.
  open_handles: List<OpenHandle>,
  // The scripted faults that never struck. They don't count against the run.
  unused_faults: List<Fault>,
  // The error of the call that a power cut struck, if one did.
  power_cut: Error? = none,
}

// Whether the run kept to its permitted folders, and closed all that it opened. After a power cut
// it couldn't close anything, so then open handles don't count.
pub fn Report.is_clean(self) -> Bool {
  has_leak = not @open_handles.is_empty() and @power_cut is none
  @forbidden_changes.is_empty() and @escapes.is_empty() and not has_leak
}

// Reports on the run so far. It can go on afterward.
pub fn Run.report(self) -> Report {
  // The changes are just the real paths that differ from the start, each with the way that it does.
  claim changes.are_real(result.changes, @tree_at_start.store, @tree.store)
  claim changes.are_complete(result.changes, @tree_at_start.store, @tree.store)
  claim result.forbidden_changes
    == result.changes.filter(change => not @judge.permits(change.path()))

  // Each forbidden change has an escape to explain it.
  claim every change in result.forbidden_changes {
    any escape in result.escapes { lies_in(change.path(), escape.real_path) }
  }

  // A clean report means that nothing escaped, nothing differs outside, and nothing is open unless
  // the power was cut.
  claim result.is_clean()
    == (@judge.escapes.is_empty() and (@tree.store.handles.is_empty() or @power_cut is not none))
  claim every address: Address {
    if result.is_clean() and differ_at(@tree_at_start.store, @tree.store, address.names) {
      @judge.allows(spelled(address.names))
    }
  }

  claim result.escapes == @judge.escapes.keys()
  claim result.power_cut == @power_cut

  // Each open handle is listed once. Their numbers rise, so that's the order they were opened in.
  claim result.open_handles.size == @tree.store.handles.size
  claim every index, handle in @tree.store.handles.keys().sorted() {
    result.open_handles[index].describes(@tree.store, @tree.store.handles[handle])
  }

  net = changes.between(@tree_at_start.store, @tree.store)
  prove every change in net { @judge.covers(change.path()) }
  Report {
    changes: net,
    forbidden_changes: net.filter(change => not @judge.permits(change.path())),
    escapes: @judge.escapes.keys(),
    open_handles: @open_handles(),
    unused_faults: @schedule.unused(),
    power_cut: @power_cut,
  }
}

fn Run.open_handles(self) -> List<OpenHandle> {
  @tree.store.handles.keys().sorted().map(handle => {
    opening = @tree.store.handles[handle]
    real_path = lookup.real_path(@tree.store, opening.file)
    OpenHandle { path: opening.path, real_path, can_write: opening.can_write }
  })
}

// It has a line for each item, and is empty if there's nothing to report.
Report is Shown {
  fn text(self) -> Text {
    spec items = @changes.size
      + @forbidden_changes.size
      + @escapes.size
      + @open_handles.size
      + @unused_faults.size
      + if @power_cut is none { 0 } else { 1 }

    // No path can add a line, or write over one.
    claim result.bytes.count(byte => byte == '\n') == max(items - 1, 0)
    claim not result.has('\r')

    var lines = @changes.map(change => "{change}")
    lines += @forbidden_changes.map(change => "not permitted: {change}")
    lines += @escapes.map(escape => "escaped: {escape}")
    lines += @open_handles.map(handle => "left open: {handle}")
    lines += @unused_faults.map(fault => "never struck: {fault}")
    if @power_cut is some(cut) {
      lines.push("power cut: {cut.operation.name} {printed(cut.path)}")
    }

    proof joining_adds_only_breaks(lines)
    lines.join("\n")
  }
}

proof fn joining_adds_only_breaks(lines: [Text]) {
  require every line in lines { is_one_line(line) }

  claim lines.join("\n").bytes.count(byte => byte == '\n') == max(lines.size - 1, 0)
  claim not lines.join("\n").has('\r')

  if lines.size > 0 { joining_adds_only_breaks(lines[..lines.size - 1]) }
}

OpenHandle is Shown {
  fn text(self) -> Text {
    opened = printed(@path)
    real_path = @real_path else return "{opened}, which is deleted"
    if real_path == @path { opened } else { "{opened}, which is at {printed(real_path)}" }
  }
}
