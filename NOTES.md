# Notes

## What must always hold
1. A result's ancestry names exactly the files that were read on the way to it.
2. The ancestry never contains a loop.
3. A result is stale exactly when some source, direct or indirect, has changed since it was read. The one exception is an update in place, below.
4. Renaming a file never breaks its ancestry, or that of anything made from it.
5. A deleted source keeps its records while any descendant survives, and no longer. A running job counts as a descendant of what it has read.
6. Reading the same thing again adds no records.
7. A file gives back the bytes that were written to it, and a call that's refused changes nothing.
8. Taking an image and opening it, between any two calls, is the same as finishing the running jobs there.
9. A damaged image is refused, and never gives a wrong answer.
10. Every rule holds of an opened file system, even if its image was forged.
11. After a withdrawal, no file has the sample among its sources, and nor has anything that a job writes later. That includes the files that count as one with it.
12. Withdrawing removes just the given file and those that were listed. Every other file keeps its bytes and its sources, and is as stale or as fresh as it was.

## Updates in place
README.md says what an update in place is, under "Correcting a source". These are its finer points.
- When a new file takes an old one's name, that's an update in place by each job that had by then read the old file and written the new one, in either order and in any of its generations. What was made from the new file stays fresh too, and such a job may go on writing. Any other job that read the old file makes the new one stale by writing to it.
- An update is stale if another job changed the file, even by appending, between the start of the update and the write. It starts at the read, or when the new file takes the name.
- A new file is also stale if the old one had changed in any other way since it was read, even at the hands of the same job.
- A job that hasn't read an updated file makes it stale only by overwriting a byte with a different one. Adding past the end doesn't, though that's a change for all else that was made from it.
- A result that's fed back into its source through a second file is stale, whether it's written there or takes the name.
- `sources` lists the earlier generation as changed, and the old file as deleted and changed, though the updated file isn't stale.

## Reads and changes
- Reading any part of a file, even no bytes, makes all of it a source.
- A read is a repeat if the same job has read the file, and it hasn't been changed, saved or given a new source since. So a second job gets a record of its own, and a job that keeps reading a file and writing the same bytes back adds two records each time.
- A write that leaves the same bytes isn't a change. Changing a file and changing it back is.
- A job that reads a file both before and after it changes has both versions as sources, so what it then writes is stale, apart from that file if the changes were all its own.
- A stale file stays stale until it's made afresh, as by a `save` from fresh sources. Appending to it or overwriting part of it isn't enough.
- `needs_redoing` doesn't list a deleted intermediate file, though it may have to be made again first. `sources` shows it. If another file now has a deleted source's name, that file takes its place in the order.

## Names
- Names are any text, even an empty one, and are compared byte for byte. There are no folders, so `/` is an ordinary character.
- Deleting a source isn't a change to it, but losing its name is, even to a file with the same bytes. A file loses its name when another is renamed onto it or, if it's a deleted source, created under it. It's then listed as deleted, and doesn't get the name back when the other file is gone.
- When a file takes a name from another, or from a deleted source whose records are kept, each of its generation numbers is raised by that file's last, even in reads that were made before. No other rename changes a number.

## Room
- The zeros that `write_at` pads a file with take blocks and memory like any other bytes.
- A write or a rename needs room for its new records before it frees any that it replaces, so it can be refused on a disk that would just have fitted afterwards. It can reuse the blocks of contents that it cuts off, and a rename can reuse the records of the file's old name.
- `made_from` and `image` change nothing and work on a full disk. Two images that are taken with no call between are the same bytes.

## Withdrawing
- A file counts as one with a file that it replaced by an update in place even if that update is stale.
- A job that wrote a withdrawn file goes on, unless it has read from the sample.

## Images
- An opened file system takes no more blocks than the original, so it may fill later. Ties in the order of redoing may differ.
- Any capacity of at least the blocks that were in use will do, and one that can't hold the image is a full disk. A damaged image is bad whatever the capacity.
- An image holds no name that's no longer kept. It does hold how many jobs have been started.
- Taking and opening take time roughly in proportion to the image's size.
- Every later version must open format 1.
- An image is bad if it counts more than 2^55 jobs, or that many generations in all, which no real history reaches. That leaves room to go on counting.
