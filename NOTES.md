# Notes

## Open questions
None.

## Rules that must always hold
1. A refused call changes nothing and saves nothing, though it may be the one that cuts the power.
2. Used space equals the bytes in files that are still named or open, and a run's is never over its quota.
3. A deleted file can still be read and written until its last handle is closed.
4. A read-only entry is never changed.
5. A write is judged by where it lands after links are resolved, and nothing outside the permitted folders changes without the report saying so.
6. A loop of links gives an error, and never a hang.
7. The report lists exactly the paths that differ from the start, and exactly the handles that are still open.
8. A run never takes a handle for one that was opened by a different path.
9. Deleting an open file never hides it from a scripted error at the place where it was.
10. A file whose name and bytes were saved, and that hasn't been written, moved or deleted since, is whole and in its place in all six outcomes.
11. Outside the permitted folders, no outcome differs from the start, except at or below an escape.
12. Once the power is cut, every call that can be refused gives `:power_cut`, and no script counts or strikes it.
13. A sync changes nothing that a run can read, and only a sync saves anything. So a run with no sync or power cut gets the answers that it would if there were no disk.
14. A copy has exactly its source's bytes, and leaves its source as it was.
15. No tree or outcome has a name of more than 255 bytes.
16. A printed report has exactly one line for each item.

## Other rules
- A relative path starts at the root. Names are case-sensitive. An empty path is `:missing`, and one with a zero byte is `:invalid`.
- To write, create or copy a file by a path that ends with a slash, or through a link whose target does, is `:missing`, where Linux says that it's a folder. If a file or a loop of links has that name, it's `:not_folder` or `:link_loop`.
- A chain of links may be any length, where Linux stops at 40. There are no hard links, owners or times.
- Only a file's bytes take space, including the zeros of a gap. A write that doesn't fit writes nothing.
- `make_folders` and `remove_tree` do all of their work or none.
- A read-only entry can't be deleted, renamed or replaced, but a folder that holds one may be moved.
- A read-only folder can't gain or lose names, but its files can be written. A copy can't replace them, though. A run can't change what's read-only.
- The permitted paths are resolved once, at the start, and needn't exist. A run may make or remove a permitted folder itself, but making a missing folder above it is an escape.
- A permitted path that's a link permits only what it leads to, so replacing the link is an escape unless its folder is permitted.
- A write outside the permitted folders goes through, and is reported. One that's refused for another reason isn't an escape.
- A change that goes straight outside, through no link, is an escape too, and so is rewriting a file there with the same bytes. Reading outside, opening a file there without changing it, and making a link that points there are not.
- A rename is judged at both ends, and a moved folder's escape stands for all that's in it. A write by a handle is judged where its file is at that time, and one to a deleted file is never an escape.
- A scripted error only counts and strikes calls that would otherwise have succeeded. It strikes `close` only if it lists that, and the handle then stays open.
- For scripted errors, a deleted file is at the real path that it had when it was removed or replaced, whatever is moved or made afterward. A script at or above that path strikes it even if a file or a link has since taken one of the names on it.
- A script's path is resolved at each call, so it stops matching once a link on it is gone, or a folder before a "..". That holds for a deleted file too, which a script at its real path still strikes.
- For scripted errors, a `stat` or `stat_no_follow` whose path goes back up from a missing folder lands at the first missing name on its way, after links are resolved. One of an empty path lands nowhere, so only a script with no path strikes it.
- A scripted error below a folder doesn't strike a rename of that folder.
- For scripted errors, a copy's two ends are where its paths lead after links are resolved. A script that matches both counts the copy once.
- A file that a copy replaces is deleted, even if their bytes are the same. Its handles stay with it, and never see the copy.
- A second run on an earlier run's tree starts with no open handles. Until it starts, a copy of that tree still counts the deleted files that were open in `used_space`.
- A folder has changed once it has gained, lost or replaced an entry, even if that was undone. Making a folder or moving it changes the folders that hold it, and not the folder itself. Renaming an entry to its own name changes none.
- Moving a folder moves the files in it. So until names are saved, a synced file in it is at its old path in the first three outcomes.
- A power cut is scripted like any other error, so it only strikes a call that would have succeeded, and `close` only if it lists that.
- After a cut, an error has the path that it would have had for any other reason, which for a closed handle is like "handle 1". `script` and `free_space` still work.
- An outcome may hold more than its run's quota, since deleted files come back.
