// An in-memory file system for tests. Build a Tree, start a Run on it, pass that through the code
// under test, and then judge the run by its Report.

pub module

part tree, run, handles, judge, faults, schedule, report, survivors

import ./core/changes
import ./core/disk { Disk }
import ./core/lookup { LastLink }
import ./core/matching { Landing }
import ./core/path_lengths { PathLengths }
import ./core/paths { Address, is_one_line, lies_in, printed, spelled }
import ./core/plans { Plan }
import ./core/reasons
import ./core/store {
  Content, Effect, NodeId, Opening, Store, differ_at, gains_only_file, is_left_alone, is_spliced,
  look_the_same,
}
import ./core/watchlist { Watchlist }

pub type Reason = reasons.Reason
pub type OpenMode = plans.OpenMode

// An open file, in the run that opened it. Any other run refuses it as `:closed`, but may take it
// for one of its own that was opened by the same path, if both may write or neither may.
pub type Handle = store.Handle

// The kinds of call, each named for its method. `stat_no_follow` is a `stat`, and `sync_handle` is
// a `sync`.
pub type Operation =
  | make_read_only
  | start
  | read
  | read_link
  | real_path
  | list
  | stat
  | write
  | make_folder
  | make_folders
  | make_link
  | remove
  | remove_folder
  | remove_tree
  | rename
  | open
  | read_at
  | size
  | write_at
  | append
  | resize
  | close
  | sync
  | copy_file

// A refused operation. The path is the one that the caller gave.
pub data Error { operation: Operation, path: Text, reason: Reason }

Error is Shown {
  fn text(self) -> Text { "{@operation.name} {printed(@path)}: {@reason.message}" }
}

pub type Kind = folder | file | link

// The size of a folder or a link is 0, since only files take up space.
pub data Stat { kind: Kind, size: Size, is_read_only: Bool = false }

// An operation as its caller asked for it.
data Call { operation: Operation, path: Text }

fn Call.error(self, reason: Reason) -> Error {
  Error { operation: @operation, path: @path, reason }
}
