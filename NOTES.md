# Notes

## Open questions
None.

## Rules that must always hold
1. A refused call changes nothing and saves nothing, though it may be the one that cuts the power. So a write that doesn't fit writes nothing, and `make_folders` and `remove_tree` do all of their work or none.
2. Used space equals the bytes in files that are still named or open, and a run's is never over its quota.
3. A deleted file can still be read and written until its last handle is closed.
4. A read-only entry is never changed, deleted, renamed or replaced, though a folder that holds one may be moved. A read-only folder can't gain or lose names, but its files can be written. A run can't change which entries are read-only.
5. A write is judged by where it lands after links are resolved, and nothing outside the permitted folders changes without the report saying so.
6. A loop of links gives an error, and never a hang.
7. The report lists exactly the paths that differ from the start, and exactly the handles that are still open.
8. A run never takes a handle for one that was opened by a different path.
9. Deleting an open file never hides it from a script at the place where it was. It stays at the real path that it had when it was removed or replaced, whatever is moved or made afterward. A script at or above that path strikes it, even if a file or a link has since taken one of the names on it.
10. A file whose name and bytes were saved, and that hasn't been written, moved or deleted since, is whole and in its place in all six outcomes.
11. Outside the permitted folders, no outcome differs from the start, except at or below an escape.
12. Once the power is cut, every call that can be refused gives `:power_cut`, and no script counts or strikes it.
13. A sync changes nothing that a run can read, and only a sync saves anything.
14. A copy has exactly its source's bytes, and leaves its source as it was.
15. No tree or outcome has a name of more than 255 bytes.
16. A printed report has exactly one line for each item.

## Other rules
### Paths and space
- A relative path starts at the root. Names are case-sensitive. An empty path is `:missing`, and one with a zero byte is `:invalid`.
- To write, create or copy a file by a path that ends with a slash, or through a link whose target does, is `:missing`, where Linux says that it's a folder. If a file or a loop of links has that name, it's `:not_folder` or `:link_loop`.
- A chain of links may be any length, where Linux stops at 40. There are no hard links, owners or times.
- Only a file's bytes take space, including the zeros of a gap.
- A file that a copy replaces is deleted, even if their bytes are the same, so its handles never see the copy.
- A second run on an earlier run's tree starts with no open handles. Until it starts, a copy of that tree still counts the deleted files that were open in `used_space`.

### Escapes
- The permitted paths are resolved once, at the start, and needn't exist. A run may make or remove a permitted folder itself, but making a missing folder above it is an escape. A permitted link stands only for what it leads to, so replacing the link is an escape unless its folder is permitted.
- A change that goes straight outside, through no link, is an escape too, and so is rewriting a file there with the same bytes. Reading outside, opening a file there without changing it, and making a link that points there are not.
- A rename is judged at both ends, and a moved folder's escape stands for all that's in it. A write by a handle is judged where its file is at that time, and one to a deleted file is never an escape.

### Scripts
- A script, even of a power cut, only counts and strikes calls that would otherwise have succeeded. It strikes `close` only if it lists that, and the handle then stays open.
- A script's path is resolved at each call, even a call on a deleted file. So it stops matching once a link on it is gone, or a folder before a "..".
- A copy lands at both of its ends, after links are resolved, and a script that matches both counts it once. A rename of a folder doesn't land on what's in it, so a script below the folder doesn't strike it.
- A `stat` or `stat_no_follow` whose path goes back up from a missing folder lands at the first missing name on its way, after links are resolved. One of an empty path lands nowhere, so only a script with no path strikes it.

### Power cuts
- For a sync, a folder has changed even if its change was undone. Making a folder or moving it changes the folders that hold it, and not the folder itself. Renaming an entry to its own name changes none.
- Moving a folder moves the files in it. So until names are saved, a synced file in it is at its old path in the first three outcomes.
- After a cut, an error has the path that it would have had for any other reason, which for a closed handle is like "handle 1". `script` and `free_space` still work.
