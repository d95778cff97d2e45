# Reviews

## 2027-01-07, of commit 48f08da
**No bug was found.**

### What was tried
All of it was run from a separate package that had added this one with `stet add`.
- About 1,370,000 random calls were compared with a new model in Python: each answer or error, the tree, the space and the report, apart from the order of its lines. So were the six outcomes, 580,000 times. The calls mixed copies (19,000 that succeeded), links, handles, read-only entries, tight quotas, scripts, syncs and power cuts, with files of up to a few thousand bytes, and second and third runs from an outcome. Nothing differed. The model was written after reading the code, so it could share a misreading of the spec.
- README.md's examples, the demo and test/large.stet do what README.md says.
- Odd input got the right answers: names with a newline, an emoji or 100,000 letters, an empty path, a zero byte, bytes that aren't text, and the largest offset and quota.
- Each of these took under two seconds: 200,000 copies that were synced, or over open files, or all escapes; 20,000 rounds of small writes, renames and syncs on a file of 50 MB; and a power cut at each of 1,000 copies in turn.

### For the owner to decide
Each was seen, and the likeliest to hurt come first. README.md or NOTES.md gives all but 7, and earlier tickets settled 1, 3, 4, 5 and 8.

1. **A forgotten sync of a folder can pass.** With /app and /data there, write and sync /data/db, write and sync /app/done, and sync only /app. All six outcomes have /data/db. A real disk could keep /app/done and lose /data/db.
2. **A copy over an open file needs room for all of its bytes.** In the ticket's case 2, with a quota of 20, open /app/tool to read first. The copy gives `:full`, and succeeds after `close`. The ticket says that the file's space goes to the copy, and SPEC.md that an open file keeps it. This is the open question in NOTES.md.
3. **Code that keeps a handle between attempts can pass.** Start two runs from one tree, and open /app/log to update in each. The second accepts the first's handle for `append` and `close`, and its report is clean. A retry usually does open the same path.
4. **A script can miss, and the report is still clean.** With /app a link to /real, script `:full` for `append` at /app/log, open that, and remove the link. The append succeeds. A script for `rename` at /app/conf/key also misses a rename of /app/conf. Only `unused_faults` shows either one.
5. **A read-only file's path can get other bytes.** With /app/conf/key read-only, rename /app/conf, make it again, and write /app/conf/key. Each call succeeds, and the report is clean, with "modified /app/conf/key".
6. **Many waiting scripts are slow.** Script an error for each of N copies at the outset, and make each copy twice. That takes 0.4 s for 1,000, 10 s for 5,000 and 153 s for 20,000.
7. **Many permitted paths are slow.** Permit each of N files by its own path, as an uninstaller's list might, remove them all, and ask for the report. That takes 0.3 s for 10,000, 6 s for 50,000 and 89 s for 200,000. It isn't counted as a bug, since the spec speaks of permitted folders, and a test is unlikely to list so many.
8. **Two calls differ from a real disk.** `make_folders("bin/../lib")` gives `:missing` if there's no bin. Under a quota of 2^50, a `resize` to a million gigabytes stops the program for lack of memory.
