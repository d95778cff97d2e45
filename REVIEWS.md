# Reviews

## 2027-01-07, of commit 48f08da
**No bug was found.**

### What was tried
All of it was run from a separate package that had added this one with `stet add`.
- About 1,370,000 random calls were compared with a new model in Python: each answer or error, the tree, the space and the report, apart from the order of its lines. So were the six outcomes, 580,000 times. The calls mixed copies (19,000 that succeeded), links, handles, read-only entries, tight quotas, scripts, syncs and power cuts, with files of up to a few thousand bytes, and second and third runs from an outcome. Nothing differed. The model was written after reading the code, so it could share a misreading of the spec.
- README.md's examples, the demo and test/large.stet do what README.md says.
- Odd input got the right answers: names with a newline, an emoji or 100,000 letters, an empty path, a zero byte, bytes that aren't text, and the largest offset and quota.
- Each of these took under two seconds: 200,000 copies that were synced, or over open files, or all escapes; 20,000 rounds of small writes, renames and syncs on a file of 50 MB; and a power cut at each of 1,000 copies in turn.

### For the owner to decide
Each was seen, and the likeliest to hurt come first. README.md or NOTES.md gives all but 7, and earlier tickets settled 1, 3, 4, 5 and 8.

1. **A forgotten sync of a folder can pass.** With /app and /data there, write and sync /data/db, write and sync /app/done, and sync only /app. All six outcomes have /data/db. A real disk could keep /app/done and lose /data/db.
2. **A copy over an open file needs room for all of its bytes.** In the ticket's case 2, with a quota of 20, open /app/tool to read first. The copy gives `:full`, and succeeds after `close`. The ticket says that the file's space goes to the copy, and SPEC.md that an open file keeps it. This is the open question in NOTES.md.
3. **Code that keeps a handle between attempts can pass.** Start two runs from one tree, and open /app/log to update in each. The second accepts the first's handle for `append` and `close`, and its report is clean. A retry usually does open the same path.
4. **A script can miss, and the report is still clean.** With /app a link to /real, script `:full` for `append` at /app/log, open that, and remove the link. The append succeeds. A script for `rename` at /app/conf/key also misses a rename of /app/conf. Only `unused_faults` shows either one.
5. **A read-only file's path can get other bytes.** With /app/conf/key read-only, rename /app/conf, make it again, and write /app/conf/key. Each call succeeds, and the report is clean, with "modified /app/conf/key".
6. **Many waiting scripts are slow.** Script an error for each of N copies at the outset, and make each copy twice. That takes 0.4 s for 1,000, 10 s for 5,000 and 153 s for 20,000.
7. **Many permitted paths are slow.** Permit each of N files by its own path, as an uninstaller's list might, remove them all, and ask for the report. That takes 0.3 s for 10,000, 6 s for 50,000 and 89 s for 200,000. It isn't counted as a bug, since the spec speaks of permitted folders, and a test is unlikely to list so many.
8. **Two calls differ from a real disk.** `make_folders("bin/../lib")` gives `:missing` if there's no bin. Under a quota of 2^50, a `resize` to a million gigabytes stops the program for lack of memory.

## 2027-01-07, a second review, of commit ce41ef2
**No bug was found.** The code is the same as in the review above.

### What was tried
- About 530,000 random calls were made on both the fake and a real Linux disk, so this time the kernel resolved the paths, and no model did. They included building trees, handles, syncs and 10,500 copies that succeeded, with names such as "a-b", "a b", "..." and an emoji. Used space, escapes, the report with the order of its changes, and the six outcomes (140,000 times) were worked out from that disk's inodes. Nothing differed but the reason in 6 below. Where a call to build a tree, `make_folders`, `rename` or a write to a name with a slash after it was refused, it only asked that both refuse. These runs had no scripts, read-only entries or tight quotas.
- 25 kinds of call were timed in an unoptimized build, as a user's tests are, beside a file of 30 MB, and beside 100,000 files, handles, deleted files, escapes or unsynced changes. None slowed with the size: 3,000 rounds always took 25 ms or less.
- 3,000 copies of 1 MB never held more than 23 MB, whether they were synced, renamed, cut short, made over an open file, or each made in a new run from the last one's outcome.
- Four tasks shared one run through a port, in 4,432 simulated runs. Just one got a `:create_new` lock, and their appends filled the quota exactly, even if the log was deleted meanwhile.
- Another package can't change `run.tree`, copy a Run, or forge or alter a Handle.
- The project's tests pass optimized, as JavaScript and as Wasm, apart from the few that those can't run. `stet release` passes.

### For the owner to decide
The eight above still stand. Each of these was seen too, and the likeliest to hurt come first. The spec, the notes, README.md or a call's comment gives 1 to 5. The trees have /app/tool ("version 1"), and runs are permitted /app.

1. **A retry that forgets to sync can pass.** Copy "version 22" over /app/tool, and have its `sync` fail. The outcomes include "" and "versi". Start a second run from `run.tree`, and do nothing, as an installer would that finds the new version in place. All six now have "version 22", since `start` saves everything. Restarting a real program saves nothing.
2. **Overwriting in place can pass a test of a full disk.** With no free space, writing "version 22" to /app/tool gives `:full`, and leaves "version 1". A real disk empties the file first, so the old program can be lost. A `:power_cut` that strikes the `write` leaves it whole too. Only the outcomes after a `write` that succeeded show the harm.
3. **A refused attempt to escape leaves no trace.** With /app/conf a link to a read-only /etc/conf, writing /app/conf gives `:read_only`. If the code ignores that, the report is clean and empty. So a test that marks the system's files read-only hides the escape that it's looking for.
4. **A script for a folder misses calls that go through it.** With /app/etc a link to /etc, a script for every call at /app doesn't strike a write to /app/etc/x. And with no /app/bin, a script at "/" doesn't strike `stat("/app/bin/../tool")`, which returns none. `unused_faults` shows both.
5. **A name can be too long for a real disk.** Writing a file whose name has 300 letters succeeds, where Linux stops at 255 bytes.
6. **One reason differs from Linux's.** Writing, creating or copying through a link whose target ends with a slash gives `:missing`, `:not_folder` or `:link_loop`, where Linux says that it's a folder. Both refuse. NOTES.md gives this only for a path that itself ends with a slash.
