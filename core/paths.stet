// Paths as text. Nothing here looks at a tree.

// Returns the steps of a path, in order. A slash at the end asks for a folder, just as "/." does,
// so it becomes that step.
pub fn names(path: Str) -> List<Str> {
  var steps = path.split('/').filter(name => not name.is_empty())
  if path.ends_with("/") { steps.push(".") }
  steps
}

// Whether a path ends with an entry's own name, unlike "/", "a/." and "a/..".
pub fn ends_with_name(path: Str) -> Bool {
  last = path.split('/').filter(name => not name.is_empty()).last() else return false
  last != "." and last != ".."
}

// The root keeps its slash.
pub fn without_end_slashes(path: Str) -> Str {
  var rest = path
  while rest.size > 1 and rest.strip_suffix("/") is some(shorter) { rest = shorter }
  rest
}

// Whether an entry may have this name. With any other, its real path would lead somewhere else.
pub fn is_name(text: Str) -> Bool {
  claim if result { is_one_step(text) }

  not text.is_empty() and not text.has('/') and text != "." and text != ".."
}

// Whether a name has more bytes than Linux allows. It can still be looked for.
pub fn is_too_long(name: Str) -> Bool { name.size > 255 }

pub spec fn is_one_step(text: [u8]) -> Bool { text.size > 0 and not text.has('/') }

// A real path of any depth, as the names that lead down to it from the root.
pub spec data Address { names: List<Text> }

// The text of the real path that has these names.
pub spec fn spelled(steps: [Text]) -> [u8] { ['/'] + steps.join("/") }

// So a claim about a list of names is also one about a path as text.
pub proof fn spelling_is_unique(a: [Text], b: [Text]) {
  require every name in a { is_one_step(name) }
  require every name in b { is_one_step(name) }

  claim if spelled(a) == spelled(b) { a == b }
}

pub fn join(folder: Str, name: Str) -> Text {
  if folder == "/" { "/{name}" } else { "{folder}/{name}" }
}

pub spec fn is_one_line(text: [u8]) -> Bool { not text.has('\n') and not text.has('\r') }

// Returns a path as it's printed, with each line break spelled out. Backslashes are left as they
// are.
pub fn printed(path: Str) -> Text {
  claim is_one_line(result)

  path.replace("\n", `\n`).replace("\r", `\r`)
}

// Whole names are compared, so /app-old doesn't lie in /app.
pub spec fn lies_in(path: [u8], folder: [u8]) -> Bool {
  folder == ['/'] or (folder + ['/']).is_prefix_of(path + ['/'])
}

// What's below a path lies in that path, and in each folder that it lies in.
pub proof fn below_lies_in(steps: [Text], depth: Int) {
  require 0 <= depth <= steps.size

  claim lies_in(spelled(steps), spelled(steps[..depth]))
  claim every folder: Text {
    if lies_in(spelled(steps[..depth]), folder) { lies_in(spelled(steps), folder) }
  }

  if depth < steps.size { below_lies_in(steps[..steps.size - 1], depth) }
}

// Whether a real path is `folder` or is somewhere below it.
pub fn is_within(path: Str, folder: Str) -> Bool {
  claim result == lies_in(path, folder)

  folder == "/" or path == folder or (path.starts_with(folder) and path.get(folder.size) == '/')
}

test is_name {
  "..." => true
  ""    => false
  "a/b" => false
  "."   => false
  ".."  => false
}

test names {
  "/"        => ["."]
  "a//b"     => ["a", "b"]
  "/a/../b/" => ["a", "..", "b", "."]
}
