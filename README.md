# faketree
faketree is an in-memory file system for testing code that changes files, such as an installer, an exporter or a cleanup routine. It has folders, files, symbolic links, open handles, read-only entries, a quota, scripted errors and power cuts.

A test builds a **Tree**, starts a **Run** on it, and passes the run to the code in place of a disk. Afterward the run's **Report** says what the code changed, what it left open, and whether it wrote outside the folders that it was permitted, which is called an **escape**. The run can also show what would survive a loss of power.

## A first test
In your own Stet project, run `stet add DIR scope/faketree`, where DIR is this folder. The package needs no grants. Then save this as tests/install.tests, and run `stet test`.

```stet
import scope/faketree { Error, Fault, Run, Tree }

fn install(edit files: Run) {
  files.write("/opt/app/tool", "version 2")
  files.write("/opt/app/conf/settings", "color = auto")
}

test "an installer is caught writing through a link" {
  var tree = Tree.new()
  tree.add_file("/etc/settings", "the system's own")
  tree.add_link("/opt/app/conf", "/etc")

  var run = tree.start(permitted: ["/opt/app"], quota: 1000)
  install(edit run)

  report = run.report()
  expect not report.is_clean()
  expect report.changes == [:modified("/etc/settings"), :added("/opt/app/tool")]
  expect "{report.escapes[0]}"
    == "write /opt/app/conf/settings changed /etc/settings, through /opt/app/conf"
}

test "the disk fills up at the second write" {
  var tree = Tree.new()
  tree.add_folder("/opt/app/conf")

  var run = tree.start(permitted: ["/opt/app"], quota: 1000)
  run.script(Fault { reason: :full, operations: [:write], after: 1 })
  expect install(edit run) fails Error { reason: :full, .. }
  expect run.report().is_clean() and run.tree.list("/opt/app") == ["conf", "tool"]
}
```

**A write outside the permitted folders isn't refused.** It goes through, as it would on a real disk, so end a test with `expect run.report().is_clean()`.

The fake doesn't intercept std's `io`. Code that also has to run on a real disk reaches files through a port of its own, and the test provides that port from a Run. demo/ does this for an installer, in about 20 lines (demo/fake_storage.stet), and demo/main.tests cuts its power. In this folder, `stet run demo/main.stet` prints four of its reports.

## The calls
Paths are resolved as on Linux, and an entry's real path is the one with no links or dots in it. A refused call fails with `Error { operation, path, reason }`. The comment on each call has its details.

A call that would make a name of more than 255 bytes gives `:name_too_long`, even if that's a folder along the way or comes from a link's target. That reason comes after a path's others, and just before `:read_only` and `:full`. Looking for such a name finds nothing, and a whole path or a link's target may be any length.

| To | Call |
|-|-|
| Build a Tree | `Tree.new`, `add_folder`, `add_file`, `add_link`, `make_read_only` |
| Start a Run, on a copy of the tree | `tree.start(permitted, quota)` |
| Read, on either | `read`, `list`, `stat`, `stat_no_follow`, `read_link`, `real_path` |
| Change entries | `write`, `copy_file(from, to)`, `make_folder`, `make_folders`, `make_link`, `rename`, `remove`, `remove_folder`, `remove_tree` |
| Use a handle | `open(path, mode)`, `read_at`, `write_at`, `append`, `resize`, `size`, `close` |
| Save to the disk | `sync(path)`, `sync_handle(handle)` |
| Measure space | `run.tree.used_space()`, `run.free_space()` |
| Script an error | `run.script(fault)` |
| Judge the run | `run.report()`, which also prints |
| See what a power cut would leave | `run.survivors()` |

The modes of `open` are `:read`, `:update`, `:open_or_create`, `:create` and `:create_new`. Look at a run's files through `run.tree`, which no scripted error strikes. `run.tree.start(…)` begins a second run where the first left off. To add to the tree in between, copy it. A quota belongs to its run, so only the next `start` checks those bytes, against its own.

| A report's | Lists |
|-|-|
| `changes` | Each real path that's `:added`, `:removed` or `:modified` since the start |
| `forbidden_changes` | Those of them that are outside the permitted folders |
| `escapes` | Each change that a call made outside, even if it was undone, with the links that it went through |
| `open_handles` | Each handle that wasn't closed, and where its file is now |
| `unused_faults` | Each scripted error that never struck |
| `power_cut` | The error of the call that a power cut struck, or none |

`is_clean()` says that there are no forbidden changes, escapes or open handles. After a power cut, open handles don't count.

A report prints as one line for each item. Wherever a report, an item or an error prints a path, a newline prints as `\n` and a carriage return as `\r`. Nothing else is changed, not even a backslash, so look at the fields for the real name.

## Scripted errors
A script, a scripted error and a fault are the same thing: an error that the test tells a run to give. `run.script(Fault { reason, operations, path, after, times })` adds one, and each field is optional. It matches a call of one of those `operations` that lands at or below that `path`. It lets `after` such calls through, and then strikes `times` of them with its `reason`. The comments in faults.stet give the defaults.

## Copies
`run.copy_file(from, to)` follows links in both paths, and makes a new, writable file where `write` would put one. A file that's already there is replaced, as by a rename, and its space goes to the copy. But if that file is open, it keeps its bytes and its space until it's closed, so the copy needs room for all of its own.

A copy is refused for the first of these that applies:
1. `from` can't be read, for the reason that `read` would give.
2. `to` leads nowhere that a file could be, for the reason that `write` would give.
3. Both lead to the same file, which is `:invalid`.
4. The copy's name is `:name_too_long`.
5. The file to be replaced, or the folder that would hold the copy, is `:read_only`.
6. The copy doesn't fit, which is `:full`.

The first kind of error has the path `from`. Every other has the path `to`, even if it's scripted or follows a power cut. Only where the copy lands can be an escape, which has the path `to` and its links.

It's one call, `:copy_file`, so `Fault { operations: [:copy_file], after: 2 }` strikes the third copy. A script with a path matches it if either end is at or below that path. A copy saves nothing: for a power cut it's a new file, in a folder that has changed.

## Power cuts
Script the reason `:power_cut`, and once it has struck, every later call gives it too, even `close`. This test goes in the same file as the first. It cuts the power at each call in turn, until a run gets to its end:

```stet
fn upgrade(edit files: Run) {
  files.write("/app/draft", "version 2")
  files.sync("/app/draft")  // Without this, the test finds "" or "vers" at /app/tool.
  files.rename("/app/draft", "/app/tool")
  files.sync("/app")
}

test "wherever the power is cut, the program is whole" {
  var tree = Tree.new()
  tree.add_file("/app/tool", "version 1")

  var after = 0
  loop {
    var run = tree.start(permitted: ["/app"], quota: 1000)
    run.script(Fault { reason: :power_cut, after })
    upgrade(edit run) catch Error { reason: :power_cut, .. } {}

    is_finished = run.report().power_cut is none
    for outcome in run.survivors() {
      program = outcome.tree.read("/app/tool").utf8_lossy()
      expect program == "version 2" or (program == "version 1" and not is_finished)
    }

    if is_finished { break }
    after += 1
  }
}
```

A run's tree is all saved when it starts. After that, only `sync` and `sync_handle` save anything, and scripts know both as `:sync`.
- **Syncing a file** saves its bytes, and not its name. Any open handle will do. A new file's saved bytes are empty, and saved bytes follow their file through renames.
- **Syncing a folder** saves every name in the tree, and no bytes, if that folder has itself gained, lost or replaced an entry since names were last saved. Otherwise it saves nothing.

`run.survivors()` gives six outcomes of losing power now, whether or not a cut has struck. Each has `names`, `bytes` and a `tree` that's ready for a second run. Names are `:saved` in the first three and `:latest` in the rest, and within each three, every file's bytes are `:saved`, `:torn` and `:latest`.
- With saved names, entries are where they were when names were last saved, so one that was deleted since comes back. The tree may then be over the quota, which only the next `start` checks.
- A torn file has its saved bytes, cut to the smallest size that it has had since (`write` and `:create` empty it first). Of the offsets where its latest bytes differ from those or go beyond them, the first half are then written.

**A real disk can leave other mixes,** such as one file's latest bytes beside another's saved ones, the end of a write without its start, or only some of the new names. So code that passes all six can still be wrong. In particular, sync each folder that you change, though here one sync saves every name.

## Limits
The first three can let faulty code pass.
- **A second run starts with everything saved,** though restarting a real program saves nothing. To catch a retry that forgets to sync, retry in the same run.
- **A refused `write` keeps the old bytes,** where a real disk may lose them. To see that loss, open the file with `:create` and then append.
- **A write outside that's refused isn't reported.** To catch escapes, leave the files outside writable.
- A run refuses another run's handle as `:closed`. But two runs that made the same calls can't be told apart, so it may take the handle for one of its own that was opened by the same path, if both may write or neither may.
- `make_folders` doesn't go back up from a missing folder. If there's no bin, `make_folders("bin/../lib")` gives `:missing`, where `mkdir -p` makes both.
- The zeros of a gap take real memory. So under a huge quota, a huge `resize` or offset stops the test for lack of it.
- Many waiting scripts don't slow a call, with two exceptions. Switching a link or moving a large folder takes time for each script whose path goes through it, and every call takes a little for each different list of `operations`.
- What could survive a power cut takes memory too, though no space: saved bytes that were overwritten, until their file is synced, and a deleted file whose name was saved, until names are saved again. `survivors()` makes six whole trees.

## What's proved
These hold for every tree and every run. They take as given where each path leads, which is only tested.

- **Refusals.** A refused call leaves the tree and its handles as they were, and saves nothing.
- **Space.** `used_space` equals the bytes in the files that are still named or open. A run never uses more than its quota, and `free_space` is the rest. Building a tree is never refused for space.
- **Open files.** An open file keeps its bytes when it's deleted, moved or replaced. With no error scripted and the power on, a deleted file can still be read, and written if its handle may write and the bytes fit.
- **Handles.** `read_at` returns the file's bytes. `write_at`, `append` and `resize` need a handle that may write, leave just the bytes that they should, and change no other file. Until the power is cut, a handle that isn't open gives `:closed`. Another run's handle is only ever taken for one that was opened by the same path, with the same right to write.
- **Copies.** A copy that succeeds is a new, writable file with exactly its source's bytes, and nothing else changes.
- **Read-only entries.** Each keeps its name, its folder, and its bytes, target or entries.
- **Paths.** Resolving a path always ends. No tree or outcome has a name of more than 255 bytes.
- **Escapes.** If a call changes what's at a real path outside the permitted folders, the report has an escape for that path, or after a rename for it or a folder above it. A permitted path is never an escape.
- **The report.** `changes` has just the real paths that differ from the start. `forbidden_changes` has just those that are outside, and each is at or below an escape. `open_handles` has just the open handles, in order, with where their files are. A printed report has one line for each item.
- **A clean report.** `is_clean()` is true just when there's no escape, and either no handle is open or the power was cut. Then nothing outside differs from the start.
- **The cut.** After a power cut, every call that can be refused gives `:power_cut`, and changes nothing.
- **Syncs.** Only a sync saves anything, and it doesn't change the tree. Syncing a file saves just its bytes, and syncing a folder saves every name or nothing.
- **Outcomes.** There are six, in the order given, with nothing open. Each has just the saved or the latest names, as it says. In the two with `:saved` bytes, every file has its saved bytes. In the two with `:latest` bytes, every file that the run still holds has its latest ones.
- **What survives.** A file whose name and bytes were saved is whole and in its place in all six outcomes, until a call opens, writes, moves, replaces or deletes it, or moves a folder above it. No outcome differs from the start outside the permitted folders, except at or below an escape.

## What's only tested
Nothing in this list is proved.

- **Paths.** Tests check where each path leads, including a permitted one, and that just the loops of links give `:link_loop`.
- **Refusals.** They check which calls are refused, and each error's reason, operation and path. That includes how much room a copy needs.
- **Calls on paths.** They check that each gives the right answer, or makes the change that it was asked for. That includes marking an entry read-only, and that `open` leaves an existing file as it was, except with `:create`.
- **Scripts.** They check which call a script strikes, on a deleted file too.
- **The report.** They check that a call touched each path that it's blamed for, and that rewriting the same bytes outside is an escape. They also check an escape's operation, given path and links, that no change is listed twice, and the words of all that's printed.
- **Power cuts.** They check which folders' syncs save the names, what a torn file holds, and the latest bytes of a deleted file that comes back.
- **Panics and hangs.** The proofs don't rule out a panic, or a hang anywhere but in resolving a path. The package's own assumptions, such as that no name has a slash in it, are checked on every call and would panic.
- **Time and memory.** Trees with 200,000 files, handles, chained links, copies, waiting scripts or permitted paths take about two seconds each or less in an optimized build (test/large.stet). Freed space gives its memory back, unless a power cut could bring it back (tests/long_runs.tests).

Besides examples, random runs are compared with a plain model after every call (tests/random_runs.tests, and the two beside it). About 45,000 random calls on paths, none of them copies, are also compared with a real Linux disk (test/against_linux.py). Where two errors apply to one call, or a file to be written has a slash after its name, that only asks that both refuse.

## Working on the package
Check a change with `stet prove --thorough`, and then `stet test --thorough --scripts`. NOTES.md has the rules that it must keep.

| Where | What's there |
|-|-|
| The top folder | The module that users import, which is faketree.stet and its parts |
| core/ | The private modules that it's built on, with their own tests beside them |
| tests/ | Tests of the package as a user sees it, which `stet test` runs. Their shared code is in tests/helpers/, and the plain model is in tests/model/ |
| test/ | Programs that time a built package or compare it with a real disk. Stet looks for them under this name, and only runs them with `--scripts` |
| against_linux/ | The fake's half of test/against_linux.py. It's outside test/, since Stet expects to run each program there by itself |
| demo/ | An installer that's tested through a port |
