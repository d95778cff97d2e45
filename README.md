# faketree
An in-memory file system for testing an installer, an exporter or a cleanup routine. It has folders, files, symbolic links, open handles, read-only entries, a quota and scripted errors. Afterward it reports what the code changed, what it left open, and whether it wrote anywhere that it wasn't permitted to.

Add it to your project with `stet add DIR scope/faketree`, where DIR is this folder. It needs no grants.

```stet
import scope/faketree { Error, Fault, Run, Tree }

fn install(edit files: Run) {
  files.write("/opt/app/tool", "version 2")
  files.write("/opt/app/conf/settings", "color = auto")
}

test "an installer is caught writing through a link" {
  var tree = Tree.new()
  tree.add_file("/etc/settings", "the system's own")
  tree.add_link("/opt/app/conf", "/etc")

  var run = tree.start(permitted: ["/opt/app"], quota: 1000)
  install(edit run)

  report = run.report()
  expect not report.is_clean()
  expect report.changes == [:modified("/etc/settings"), :added("/opt/app/tool")]
  expect "{report.escapes[0]}"
    == "write /opt/app/conf/settings changed /etc/settings, through /opt/app/conf"
}

test "the disk fills up at the second write" {
  var tree = Tree.new()
  tree.add_folder("/opt/app/conf")

  var run = tree.start(permitted: ["/opt/app"], quota: 1000)
  run.script(Fault { reason: :full, operations: [:write], after: 1 })
  expect install(edit run) fails Error { reason: :full, .. }
  expect run.report().is_clean() and run.tree.list("/opt/app") == ["conf", "tool"]
}
```

**A write outside the permitted folders isn't refused.** It goes through, as it would on a real disk, so end a test with `expect run.report().is_clean()`.

The fake doesn't intercept std's `io`. Code that also has to run on a real disk reaches files through a port of its own, and the test provides that port from a Run. demo/ does this for an installer, in about 20 lines (demo/fake_storage.stet). Build it with `stet build demo/main.stet -o tmp/demo`, and run tmp/demo to see four reports.

## The calls
Paths are resolved as on Linux. A refused call fails with `Error { operation, path, reason }`. The comment on each call has its details.

| To | Call |
|-|-|
| Build a Tree | `Tree.new`, `add_folder`, `add_file`, `add_link`, `make_read_only` |
| Start a Run, on a copy of the tree | `tree.start(permitted, quota)` |
| Read, on either | `read`, `list`, `stat`, `stat_no_follow`, `read_link`, `real_path` |
| Change entries | `write`, `make_folder`, `make_folders`, `make_link`, `rename`, `remove`, `remove_folder`, `remove_tree` |
| Use a handle | `open(path, mode)`, `read_at`, `write_at`, `append`, `resize`, `size`, `close` |
| Measure space | `run.tree.used_space()`, `run.free_space()` |
| Script an error | `run.script(Fault { reason, operations, path, after, times })`, where each field is optional |
| Judge the run | `run.report()`, which also prints |

The modes of `open` are `:read`, `:update`, `:open_or_create`, `:create` and `:create_new`. Look at a run's files through `run.tree`, which no scripted error strikes. `run.tree.start(…)` begins a second run where the first left off.

| A report's | Lists |
|-|-|
| `changes` | Each real path that's `:added`, `:removed` or `:modified` since the start |
| `forbidden_changes` | Those of them that are outside the permitted folders |
| `escapes` | Each change that a call made outside, even if it was undone, with the links that it went through |
| `open_handles` | Each handle that wasn't closed, and where its file is now |
| `unused_faults` | Each scripted error that never struck |

`is_clean()` says that there are no forbidden changes, escapes or open handles.

## What's proved
- A refused call leaves the tree and its handles as they were, whether it was refused by a rule or by a script.
- Used space equals the bytes in the files that are still named or open, and is never over the quota. Each name can be reached from the root.
- An open file stays there until its last handle is closed, and deleting, moving or replacing it leaves its bytes alone.
- A read-only entry keeps its name, its folder and what it holds.
- Resolving a path always ends, whatever the links are. That a loop gives `:link_loop`, and that nothing else does, is only tested.
- Each real path that a call is found to change is either in a permitted folder or recorded as an escape. No other path is recorded, and the report has every escape that was. Finding those real paths, and the permitted folders' own, is only tested.

The proofs cover calls that return. The package's own assumptions, such as that a folder is emptied before it's removed, are checked on every call and would panic.

## What's only tested
Which calls are refused and why, where a path leads, the bytes that a write leaves, the report's changes and open handles, and which call a scripted error strikes. Besides examples of each:
- Random runs are compared with a plain model after every call (tests/random_runs.tests).
- About 39,000 random calls on paths are compared with a real Linux disk (test/against_linux.py).
- Trees with 200,000 files, handles or chained links, or 5,000 levels, take about a second each or less (test/large.stet).
