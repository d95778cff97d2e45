// What many tests start from, and what they compare with.
import faketree { Error, Operation, Reason, Run, Tree }

pub fn tree_with_tool() -> Tree {
  var tree = Tree.new()
  tree.add_file("/app/tool", "version 1")
  tree
}

// Starts a run that's permitted /app.
pub fn start_in_app(tree: Tree = tree_with_tool(), quota: Size = 100) -> Run {
  tree.start(permitted: ["/app"], quota: quota)
}

pub fn refusal(operation: Operation, path: Str, reason: Reason) -> Error {
  Error { operation, path, reason }
}

// Returns a file's bytes in each of the six outcomes of a power cut, or "-" where it's missing.
pub fn six(run: Run, path: Str) -> List<Text> {
  run.survivors().map(outcome => {
    if outcome.tree.stat(path) is none { "-" } else { outcome.tree.read(path).utf8_lossy() }
  })
}

// What `six` gives for a file that's the same in every outcome.
pub fn in_all(text: Str) -> List<Text> { List.filled(6, "{text}") }
