// A handle only works in the run that opened it.
import faketree { Error, Fault, Handle, OpenMode, Run, Tree }

fn start() -> Run {
  var tree = Tree.new()
  tree.add_file("/a/one", "1")
  tree.add_file("/a/two", "2")
  tree.start(permitted: ["/"], quota: 100)
}

test "each call refuses a handle from another run" {
  var first = start(), second = start()
  stray = first.open("/a/one", :update)
  own = second.open("/a/two", :update)
  expect second.read_at(stray, 0, 1) fails Error { reason: :closed, .. }
  expect second.size(stray) fails Error { reason: :closed, .. }
  expect second.write_at(stray, 0, "x") fails Error { reason: :closed, .. }
  expect second.append(stray, "x") fails Error { reason: :closed, .. }
  expect second.resize(stray, 0) fails Error { reason: :closed, .. }
  expect second.sync_handle(stray) fails Error { reason: :closed, .. }
  expect second.close(stray) fails Error { reason: :closed, .. }
  expect "{second.report()}" == "left open: /a/two"

  second.append(own, "x")
  second.close(own)
  expect second.read("/a/two") == "2x".bytes and second.report().is_clean()
}

test "another run's handle to read isn't taken for one that may write" {
  var first = start(), second = start()
  reader = first.open("/a/one")
  _ = second.open("/a/one", :update)
  expect second.append(reader, "x") fails Error { reason: :closed, .. }
}

test "a run refuses the handles of the run that its tree came from, even a later one" {
  var first = start()
  earlier = first.open("/a/one")
  var second = first.tree.start(permitted: ["/"], quota: 100)
  _ = second.open("/a/two", :update)
  later = first.open("/a/one", :update)
  expect second.append(each(earlier, later), "x") fails Error { reason: :closed, .. }
  expect second.report().changes.is_empty()
}

// Two of these lead to one file.
table Spelling | path: Str {
  one          | "/a/one"
  two          | "/a/two"
  dotted       | "/a/./one"
  created      | "/a/new"
}

data Request { spelling: Spelling, mode: OpenMode }

fn Request.is_like(self, other: Request) -> Bool {
  @spelling == other.spelling and (@mode == :read) == (other.mode == :read)
}

// Returns the requests that succeeded, each with its handle.
fn open_all(edit run: Run, requests: [Request]) -> List<(Request, Handle)> {
  var opened = List<(Request, Handle)>()
  for request in requests {
    handle = run.open(request.spelling.path, request.mode) catch _ { continue }
    opened.push((request, handle))
  }

  opened
}

test "a handle is only ever taken for one that was opened alike" (
  theirs: List<Request>,
  ours: List<Request>,
) {
  var other = start(), run = start()
  strays = open_all(edit other, theirs)
  own = open_all(edit run, ours)
  for (request, stray) in strays {
    if own.any(((asked, handle)) => handle == stray and asked.is_like(request)) { continue }

    // A call that's refused doesn't use up a scripted error.
    run.script(Fault {})
    before = run.report()
    expect run.read_at(stray, 0, 1) fails Error { reason: :closed, .. }
    expect run.size(stray) fails Error { reason: :closed, .. }
    expect run.write_at(stray, 0, "x") fails Error { reason: :closed, .. }
    expect run.append(stray, "x") fails Error { reason: :closed, .. }
    expect run.resize(stray, 0) fails Error { reason: :closed, .. }
    expect run.sync_handle(stray) fails Error { reason: :closed, .. }
    expect run.close(stray) fails Error { reason: :closed, .. }
    expect run.report() == before
  }
}
