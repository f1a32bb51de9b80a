# Notes

## Open questions about the spec
- **Is a file that was corrected in place stale?** Read to the letter it always is, since its source is its own earlier contents, and so is every age worked out from it afterwards. We make one exception: when a job reads a file and then writes that same file, its own writes don't make that file stale. They do make the job's other outputs stale. The file itself is stale if another job changed it between the read and the write, or if a job that hasn't read it afterwards alters a byte that it already had. Adding past the end doesn't make it stale. The exception has a price: if one job appends an age to a sample's file, and a second reads that file and corrects the count in it, the file isn't stale. A result that's fed back into its source through a second file is stale, as the spec says. One that takes its source's name, by a rename or after the source is removed, is an update in place.
- **Is deleting a source a change to it?** We say no, so that clearing away intermediate files doesn't make every age stale. It becomes a change when the name is used again.
- **Is a write that leaves the same bytes a change?** We say no, so importing a calibration twice makes nothing stale. Changing a file and changing it back is a change.
- **Does a new file under a renamed source's old name change that source?** We say no, since ancestry follows the file and not the name. So moving a calibration to "calibration.old" and saving a corrected "calibration" makes nothing stale. The alternative is to count that as a change, which would also make results stale whenever a draft's name is used again.
- **Which reads are repeats?** We say those by the same job, of a file that hasn't been changed, saved or given a new source in between. So a second job gets a record of its own, and a job that keeps reading a file and writing the same bytes back adds two records each time. The alternative is to go by the bytes alone, which would leave out sources that the file gained in between.
- **Must the disk outlive the program?** The spec calls the file system simulated, so its blocks are in memory, and there's no way to save them.

## What must always hold
1. A result's ancestry names exactly the files that were read on the way to it.
2. The ancestry never contains a loop.
3. A result is stale exactly when some source, direct or indirect, has changed since it was read.
4. Renaming a file never breaks its ancestry, or that of anything made from it.
5. A deleted source keeps its records while any descendant survives, and no longer.
6. Reading the same thing again adds no records.
7. A file gives back the bytes that were written to it, and a call that's refused changes nothing.

## Other rules
- Names are any text, compared byte for byte. There are no folders, so `/` is an ordinary character.
- A rename onto a name deletes the file that had it, and counts as a change to that file even if the bytes are the same. So does creating a file under a deleted source's name. That's a new file, and the source is still listed as deleted.
- When a file takes a name from another, or from a deleted source whose records are kept, each of its generation numbers is raised by that file's last, even in reads that were made before. No other rename changes a number.
- Reading any part of a file, even no bytes, makes all of it a source. A read that fails, `names` and `details` make nothing a source.
- A job that reads a file both before and after it changes has both versions as sources, so what it then writes is stale, apart from that file if the changes were all its own.
- Repeated reads are counted for each job. A second job that reads the same file gets a record of its own.
- A write that leaves the same bytes still gives the file the job's sources.
- A stale file stays stale until it's made afresh, as by a `save` from fresh sources. Appending to it or overwriting part of it isn't enough.
- When a job updates a file in place, `sources` lists the earlier generation as changed, though the file isn't stale.
- A running job keeps the records of what it has read, as a descendant would.
- `needs_redoing` doesn't list a deleted intermediate file, though it may have to be made again first. `sources` shows it. If another file now has a deleted source's name, that file takes its place in the order.
- The zeros that `write_at` pads a file with take blocks and memory like any other bytes.
- A write or a rename needs room for its new records before it frees any that it replaces, so it can be refused on a disk that would just have fitted afterwards. It can reuse the blocks of contents that it cuts off, and a rename can reuse the records of the file's old name.
