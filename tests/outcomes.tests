// Helpers for tests of what a power cut leaves.
import faketree { Run }

// Returns a file's bytes in each outcome, or "-" where it's missing.
pub fn six(run: Run, path: Str) -> List<Text> {
  run.survivors().map(outcome => {
    if outcome.tree.stat(path) is none { "-" } else { outcome.tree.read(path).utf8_lossy() }
  })
}

pub fn in_all(text: Str) -> List<Text> { List.filled(6, "{text}") }
