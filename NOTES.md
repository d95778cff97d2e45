# Notes

## Open questions
- **Is a write outside the permitted folders refused, or only reported?** SPEC.md says that the fake *enforces* read-only entries and the quota, and *reports* escapes. So the write goes through, as it would on a real disk, and the report lists it. A write that was refused for another reason changed nothing, and isn't an escape.
- **May a read-only file be deleted?** On Unix it may, if its folder is writable. Here it may not, nor be renamed or replaced, since a test that marks an entry read-only most likely means "hands off".

## Rules that must always hold
1. A refused operation leaves the tree unchanged.
2. Used space equals the bytes in files that are still named or open, and is never over the quota.
3. A deleted file can still be read and written until its last handle is closed.
4. A read-only entry is never changed.
5. A write is judged by where it lands after links are resolved, and nothing outside the permitted folders changes without the report saying so.
6. A loop of links gives an error, and never a hang.
7. The report lists exactly the paths that differ from the start, and exactly the handles that are still open.
