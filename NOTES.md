# Notes

## Open questions about the spec
- **Is a file that was corrected in place stale?** Read to the letter it always is, since its source is its own earlier contents, and so is every age worked out from it afterwards. We make one exception: when a job reads a file and then writes that same file, its own writes don't make that file stale. They do make the job's other outputs stale, and so does another job's change between the read and the write. A result that's fed back into its source through a second file is stale, as the spec says. So is one that's renamed over its source.
- **Is deleting a source a change to it?** We say no, so that clearing away intermediate files doesn't make every age stale. It becomes a change when the name is used again.
- **Is a write that leaves the same bytes a change?** We say no, so importing a calibration twice makes nothing stale. Changing a file and changing it back is a change.
- **Must the disk outlive the program?** The spec calls the file system simulated, so its blocks are in memory, and there's no way to save them.

## What must always hold
1. A result's ancestry names exactly the files that were read on the way to it.
2. The ancestry never contains a loop.
3. A result is stale exactly when some source, direct or indirect, has changed since it was read.
4. Renaming a file never breaks its ancestry, or that of anything made from it.
5. A deleted source keeps its records while any descendant survives, and no longer.
6. Reading the same thing again adds no records.
7. A file gives back the bytes that were written to it, and a call that's refused changes nothing.
