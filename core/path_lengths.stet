// Finds which of many known real paths are at or above another, without comparing it with each.
//
// A path at or above /app/lib/code is a prefix of it, so there's at most one of each length. Only
// the lengths that some known path has are worth looking up, and those are usually few, however
// many paths are known and however deep this one is.
import ./paths { lies_in }

// The lengths in bytes of the known paths. Its owner keeps the paths themselves.
pub type PathLengths { lengths: Set<Int> }

pub fn PathLengths.new() -> PathLengths { PathLengths { lengths: Set() } }

pub spec fn PathLengths.knows(self, real_path: Str) -> Bool {
  real_path.starts_with("/") and @lengths.has(real_path.size)
}

pub fn PathLengths.add(edit self, real_path: Str) {
  claim every path: Text {
    if (old self).knows(path) or (path == real_path and path.starts_with("/")) { @knows(path) }
  }

  @lengths.add(real_path.size)
}

// Whether one of the known paths is at or above a real path.
pub fn PathLengths.has_at_or_above(self, real_path: Str, known: Set<Text>) -> Bool {
  proved require every path in known { @knows(path) }
  claim result == any path in known { lies_in(real_path, path) }

  @lengths.any(length => at_or_above(real_path, length) is some(path) and known.has(path))
}

// Returns the paths at or above some real paths that are worth looking up.
pub fn PathLengths.candidates(self, real_paths: [Text]) -> Set<Text> {
  var found = Set<Text>()
  for real_path in real_paths {
    for length in @lengths {
      if at_or_above(real_path, length) is some(path) { found.add(path) }
    }
  }

  found
}

// Returns the path of this length that's at or above a real path. There's none unless a name ends
// there.
fn at_or_above(real_path: Str, length: Int) -> Str? {
  claim if result is some(above) { lies_in(real_path, above) }
  claim every folder: Text {
    if folder.size == length and folder.starts_with("/") and lies_in(real_path, folder) {
      result is some(above) and above == folder
    }
  }

  if length == 1 { return "/" }
  ends_a_name = length == real_path.size or real_path.get(length) == '/'
  if ends_a_name { real_path.slice(0, length) } else { none }
}

test at_or_above {
  "/app/lib", 1 => "/"
  "/app/lib", 3 => none
  "/app/lib", 4 => "/app"
  "/app/lib", 8 => "/app/lib"
  "/app/lib", 9 => none
}
