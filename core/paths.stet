// Paths as text. Nothing here looks at a tree.

// Returns the steps of a path, in order. A slash at the end asks for a folder, just as "/." does,
// so it becomes that step.
pub fn names(path: Str) -> List<Str> {
  var steps = path.split('/').filter(name => not name.is_empty())
  if path.ends_with("/") { steps.push(".") }
  steps
}

test names {
  "/"        => ["."]
  "a//b"     => ["a", "b"]
  "/a/../b/" => ["a", "..", "b", "."]
}
