// Decides which of a run's changes were permitted. It only ever sees real paths.
part of faketree

// A change outside the permitted folders.
pub data Escape {
  operation: Operation,
  // The path that the caller gave, or opened its handle by. For a rename it's `from`.
  path: Text,
  // What was changed.
  real_path: Text,
  // The real path of each link that the call went through. There are none if it went straight out.
  links: List<Text> = [],
}

Escape is Shown {
  fn text(self) -> Text {
    route = if @links.is_empty() { "" } else { ", through {@links.join(" and ")}" }
    "{@operation.name} {@path} changed {@real_path}{route}"
  }
}

type Judge { permitted: List<Text>, escapes: Set<Escape> = Set() }

fn Judge.new(start: Store, permitted: [Str]) -> Judge fails Error {
  real_paths = permitted.map(path => {
    lookup.destination(start, path) catch reason { fail Error { operation: :start, path, reason } }
  })

  Judge { permitted: real_paths }
}

fn Judge.permits(self, real_path: Str) -> Bool {
  @permitted.any(folder => paths.is_within(real_path, folder))
}

// Takes note of a call that changes the given real paths.
fn Judge.observe(edit self, call: Call, links: [Text], touched: [Text]) {
  claim every real_path in touched { @accounts_for(real_path) }
  claim @extends(old self)

  // A run is never blamed for what it didn't touch, or was permitted to.
  claim every escape in @escapes {
    (old @escapes).has(escape) or (touched.has(escape.real_path) and not @permits(escape.real_path))
  }

  for real_path in touched {
    if @permits(real_path) { continue }
    @escapes.add(Escape {
      operation: call.operation,
      path: call.path,
      real_path,
      links: copy links,
    })
  }
}

// Whether a change at this path is either permitted or on record.
spec fn Judge.accounts_for(self, real_path: Text) -> Bool {
  @permits(real_path) or any escape in @escapes { escape.real_path == real_path }
}

spec fn Judge.extends(self, earlier: Judge) -> Bool {
  @permitted == earlier.permitted and every escape in earlier.escapes { @escapes.has(escape) }
}
