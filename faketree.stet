// An in-memory file system for tests.

pub module

part tree

import ./core/lookup
import ./core/plans
import ./core/reasons
import ./core/store { Content, Store }

pub type Reason = reasons.Reason

// A refused operation. The path is the one that the caller gave.
pub data Error { path: Text, reason: Reason }

Error is Shown {
  fn text(self) -> Text { "{@path}: {@reason.message}" }
}
