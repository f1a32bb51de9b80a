# Notes

## Open questions about the spec
- **Should a correction count if its job wrote nothing to the file after reading the old one?** Say a job saves a draft, then reads counts, and the draft is renamed to counts. That read is no source of the new file, and may have left no record, so we say that the correction isn't in any file's ancestry until the job writes the file again.
- **In an image from before corrections were followed, should a job that came too late count as correcting?** Say a job reads counts, another's file takes that name, and only then does the first job write it. That's no correction, but those older images record it just as they do a stale one. We take it for one, so `made_from` also lists the old file's results. Rarely, the same happens if the job wrote an unrelated file after that new one had been removed. The other way would leave the results of some real corrections behind.

## What must always hold
1. A result's ancestry names exactly the files that were read on the way to it.
2. The ancestry never contains a loop.
3. A result is stale exactly when some source, direct or indirect, has changed since it was read. The one exception is an update in place, below.
4. Renaming a file never breaks its ancestry, or that of anything made from it.
5. A deleted source keeps its records while any descendant survives, and no longer.
6. Reading the same thing again adds no records.
7. A file gives back the bytes that were written to it, and a call that's refused changes nothing.
8. Taking an image and opening it, between any two calls, is the same as finishing the running jobs there.
9. A damaged image is refused, and never gives a wrong answer.
10. Every rule holds of an opened file system, even if its image was forged.
11. After a withdrawal, no file has the sample among its sources, and nor has anything that a job writes later. That includes the files that count as one with it.
12. Withdrawing removes just the given file and those that were listed. Every other file keeps its bytes and its sources, and is as stale or as fresh as it was.

## Updates in place
- When a job reads a file and then writes that same file, its own writes don't make that file stale. They do make the job's other outputs stale.
- The file is stale if another job changed it between the read and the write, even by appending.
- Afterwards, a job that hasn't read the file makes it stale only by altering a byte that it already had. Adding past the end doesn't, though that's a change for all else that was made from it.
- A new file can take an old one's name by a rename, or by being created under a deleted source's name. That's an update in place by each job that had read the old file and written the new one, in any of its generations, by then. It makes neither the new file stale nor what was made from that. All else that was made from the old file is stale.
- The job may have read the old file and written the new one in either order. So it can begin a draft, read the calibration, rename the draft over it and go on writing.
- From then on the first three rules apply to the new file, so such a job may go on writing. Any other job that read the old file makes the new one stale by writing to it.
- The new file is stale if the old one had changed in any other way since it was read, even at the hands of the same job.
- A result that's fed back into its source through a second file is stale, whether it's written there or takes the name.
- `sources` lists the earlier generation as changed, and the old file as deleted and changed, though the updated file isn't stale.

## Other rules
- Deleting a source isn't a change to it, until its name is used again.
- A write that leaves the same bytes isn't a change, but still gives the file the job's sources. Changing a file and changing it back is a change.
- Ancestry follows the file and not the name, so a new file under a renamed source's old name doesn't change that source.
- Names are any text, compared byte for byte. There are no folders, so `/` is an ordinary character.
- A rename onto a name deletes the file that had it, and counts as a change to that file even if the bytes are the same. So does creating a file under a deleted source's name. That's a new file, and the source is still listed as deleted.
- When a file takes a name from another, or from a deleted source whose records are kept, each of its generation numbers is raised by that file's last, even in reads that were made before. No other rename changes a number.
- A deleted source holds its name only until another file takes it, and doesn't get it back when that file is gone. So if a corrected calibration is renamed away, or is removed before anything is made from it, the next "calibration" starts at generation 1, as the first did, and only `is_deleted` tells them apart.
- Reading any part of a file, even no bytes, makes all of it a source. A read that fails, `names` and `details` make nothing a source.
- A job that reads a file both before and after it changes has both versions as sources, so what it then writes is stale, apart from that file if the changes were all its own.
- A read is a repeat if the same job has read the file, and it hasn't been changed, saved or given a new source since. So a second job gets a record of its own, and a job that keeps reading a file and writing the same bytes back adds two records each time.
- A stale file stays stale until it's made afresh, as by a `save` from fresh sources. Appending to it or overwriting part of it isn't enough.
- A running job keeps the records of what it has read, as a descendant would.
- `needs_redoing` doesn't list a deleted intermediate file, though it may have to be made again first. `sources` shows it. If another file now has a deleted source's name, that file takes its place in the order.
- The zeros that `write_at` pads a file with take blocks and memory like any other bytes.
- A write or a rename needs room for its new records before it frees any that it replaces, so it can be refused on a disk that would just have fitted afterwards. It can reuse the blocks of contents that it cuts off, and a rename can reuse the records of the file's old name.

## Withdrawing
- `made_from` lists another present file exactly when the given file is among its sources, direct or indirect, stale or not. Any generation counts, under any name that the file has had.
- A file counts as one with each file that it replaced by an update in place, and so on backward, even if that update is stale. Any other file that once had its name is a different file.
- That takes a write to the new file, in some present file's ancestry, by a job that had read the old file's last contents. A job that first writes the new file after it has taken the name is too late.
- `withdraw` returns only the present files that it removes, which for a deleted source may be none.
- `withdraw` finishes each running job whose next write would have had the sample among its sources, even through a removed file. Other jobs go on, even one that wrote a withdrawn file.
- The withdrawn files' blocks and records are freed, an image doesn't mention them, and a new file under one of their names starts at generation 1.
- The exception is a result whose earlier, clean contents a remaining file or a running job still descends from. It's then a deleted source like any other: it loses its contents, but holds its name and keeps the records that they descend from, until the last of them goes.
- Both calls sort their names, work on a full disk, fail as missing only if no file, present or deleted, holds the name, and take time at most roughly in proportion to what's on the disk. Asking changes nothing.

## Appends
- A file from which little or nothing has been made stays quick to append to, whichever jobs append and in whatever order. README.md has the exception, and the other appends that can be slow.

## Images
- Taking an image changes nothing, and works on a full disk. Two that are taken with no call between are the same bytes.
- Running jobs count as finished in the image, and go on running in the original. The opened file system refuses every job that was started before the image was taken. One that the original starts afterwards belongs to the original alone.
- An opened file system takes no more blocks than the original, so it may fill later. Ties in the order of redoing may differ.
- It has the image's capacity, unless another is given. Any capacity of at least the blocks that were in use will do, and one that can't hold it is a full disk. A damaged image is bad whatever the capacity.
- An image takes at most 1,000 bytes, plus 700 for each block in use. It holds nothing of removed or overwritten contents, or of names that are no longer kept. It does hold the names of deleted sources and of the jobs that read them, and how many jobs have been started.
- Taking and opening take time roughly in proportion to the image's size.
- Bytes that aren't an image, an image that's cut short, added to or altered in any one byte, and one in a later format are all refused as bad. Every later version must open format 1.
- An image has no signature. Someone who edits one and mends its checksum can change its bytes, names and history, and it opens if it tells a possible history.
- An image is bad if it counts more than 2^55 jobs, or that many generations in all, which no real history reaches. That leaves room to go on counting.
