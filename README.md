# lineage
A simulated file system whose files know their sources. It watches what each job reads before it writes, and keeps that ancestry in the disk's blocks, beside the file records. When a measurement or a calibration is corrected, it can say which results are stale, and in what order to redo them. The disk is in memory, and an image of it can be stored and opened again.

Add it to a Stet project with `stet add PATH/TO/THIS/FOLDER cave/lineage`.

```stet
import cave/lineage { FileSystem }

fn main() {
  var files = FileSystem.new()
  entry = files.start("data entry")
  files.save(entry, "calibration", "1.00")

  dating = files.start("u-th date")
  _ = files.read(dating, "calibration")
  files.save(dating, "ages", "236 ka")
  files.finish(dating)

  files.save(entry, "calibration", "1.02")
  files.finish(entry)

  for name in files.needs_redoing() {
    for source in files.sources(name) {
      // Prints "ages: u-th date read calibration, which has changed".
      if source.has_changed { Console.print("{name}: {source.job} read {source.name}, which has changed") }
    }
  }
}
```

demo/main.stet is a longer story. Build it with `stet build demo/main.stet -o tmp/demo`, and run `tmp/demo`.

| Call | What it does |
|-|-|
| `FileSystem.new(capacity)` | Makes an empty disk of that many 512-byte blocks. Leave it out for the largest, 256 GiB. Memory is taken only as the disk fills, so give a capacity if it could outgrow the machine's memory. |
| `image()`, `FileSystem.open(image, capacity)` | Take an image of the file system, as bytes, and open one as a new file system. Leave the capacity out to keep the one that it had. |
| `start(name)`, `finish(job)` | Start and end a job. Any number can be running. All that a job has read is a source of what it writes next, so use one job for each independent result. Use a job only with the file system that started it, which isn't checked. |
| `read(job, name)`, `read_at(job, name, offset, size)` | Read a file, or part of one. When a job reads a file again, that adds no records unless the file was written in between. |
| `save(job, name, bytes)` | Creates or replaces a file, and its sources too. This is how to redo a result. |
| `append(job, name, bytes)`, `write_at(job, name, offset, bytes)` | Add to a file or overwrite part of it, creating it if need be. It keeps its sources, and gains the job's. |
| `rename(from, to)`, `remove(name)` | Ancestry follows a renamed file, and leads through a deleted one. A file that takes another's name replaces it, and has its generations numbered on from that one's. |
| `sources(name)` | Where a result came from, nearest first: each source's name and generation, the job that read it, and whether it has since been changed or deleted. |
| `made_from(name)` | What was made from a file, or from a deleted source that holds the name: the other present files, sorted by name, that have any generation of it among their sources, direct or indirect, stale or not. |
| `withdraw(name)` | Removes a file and all that `made_from` lists, and returns the names that it removed, sorted. It finishes each job that has read from the file, however indirectly, and works on a full disk. |
| `is_stale(name)` | Whether some source, direct or indirect, has changed since it was read. A file that's corrected as below isn't made stale by that correction. |
| `needs_redoing()` | Every stale file, each after the stale files that it was made from. Where files feed each other in a circle, each comes after those whose present contents it was made from. |
| `names()`, `details(name)`, `usage()` | The files, one's size and generation, and how many blocks and records are in use. |

A call fails with `:missing(name)`, `:job_finished`, `:disk_full` or `:bad_image`, and then changes nothing. A file starts a new generation at each `save`, and whenever writing more to it would make it its own ancestor. NOTES.md says what counts as a change.

## Keeping the disk
Storing an image is up to you. This program, which is demo/keep.stet, dates a sample on its first run and stores the disk in a real file. The next run opens that, and corrects the calibration.

```stet
import io
import cave/lineage { FileSystem }

fn main() {
  var files = FileSystem.open(io.read("cave.image")) catch io.Error { reason: :missing, .. } {
    FileSystem.new()
  }

  entry = files.start("data entry")
  if files.names().is_empty() {
    files.save(entry, "calibration", "1.00")
    dating = files.start("u-th date")
    _ = files.read(dating, "calibration")
    files.save(dating, "ages", "236 ka")
  } else {
    files.save(entry, "calibration", "1.02")
  }

  // Prints "To redo: " on the first run, and "To redo: ages" on the next.
  Console.print("To redo: {files.needs_redoing().join(", ")}")
  io.save("cave.image", files.image())
}
```

The opened file system is independent of the original, and carries on as that would have once its running jobs had finished. It refuses those jobs, so start new ones. To move a full disk to a larger one, give a capacity: `FileSystem.open(image, 1000)`.

An image takes at most 1,000 bytes, plus 700 for each block in use, and holds nothing of removed or overwritten contents. It does name the deleted sources that `sources` would list, and their jobs. One that's damaged, or in a later format, fails with `:bad_image`. The checksum isn't a signature: a forger can write another history, though only one that keeps the rules.

## Correcting a source
A job can read a file and then write it, or remove it and write another under its name, or write a draft that's renamed over it. Each is an update in place: the corrected file stays fresh, and all else that was made from the old contents is stale. Other jobs can then append to it without reading it. Use one job for each correction, since a job's other outputs go stale too, even its other corrections.

Calls alone can't show what was meant in these cases:

| Limit | What to do instead |
|-|-|
| Renaming a calibration to "calibration.old" and saving a new one makes nothing stale, since the results' ancestry follows the old file. | Keep a backup by copying it, and then correct the original. The copy is listed as stale, like all that was made from the old contents. |
| Using one scratch name for every sample makes the earlier samples' results stale, even if the file is removed in between. | Give each sample's scratch file its own name. It can still be removed afterwards. |
| A result that's stored inside its own source isn't made stale by rows that are appended later, or by a job that reads the file and corrects it. | Save the result in a file of its own. |
| A result that's worked out from `names` or `details`, or from a file's being missing, doesn't have that file as a source. | Read the file too. Keep an empty file in place of a missing one. |
| A write that changes nothing still gives the file its job's sources, so a withdrawal can take a calibration. | Write a calibration only from a job that has read no sample. |
| A deleted source holds its name only until another file takes it. If that file is renamed away, or is removed before anything is made from it, the next one starts at generation 1 again. | Tell the two apart by `is_deleted`. |

## Withdrawing a sample
When a sample proves to be contaminated, `withdraw` removes its measurements and every result that was made from them. That can't be undone, so ask `made_from` first.

```stet
import cave/lineage { FileSystem }

fn main() {
  var files = FileSystem.new()
  entry = files.start("data entry")
  files.save(entry, "calibration", "1.00")
  files.save(entry, "counts", "17")
  files.finish(entry)

  dating = files.start("u-th date")
  _ = files.read(dating, "calibration")
  _ = files.read(dating, "counts")
  files.save(dating, "ages", "236 ka")
  files.finish(dating)

  Console.print(files.made_from("counts").join(", "))  // Prints "ages".
  Console.print(files.withdraw("counts").join(", "))  // Prints "ages, counts".
  Console.print(files.names().join(", "))  // Prints "calibration".
}
```

The withdrawn files' blocks and records are freed, an image doesn't mention them, and a new "counts" starts at generation 1. Every other file keeps its bytes, and is as stale or as fresh as it was.

A sample that has been removed can still be withdrawn, for as long as it holds its name as a deleted source. Only the present files are then returned, and there may be none. Both calls fail as missing only if no file, present or deleted, holds the name.

A running job is finished if its next write would have had the sample among its sources, even through a file that has since been removed. Its later calls fail with `:job_finished`, and so does `finish`. Other jobs go on, and `made_from` finishes none.

Ancestry is never broken, though, so in two cases a withdrawn result stays as a deleted source. Its contents are gone, but it holds its name, so a new file under that name carries on its generations and counts as a change to it.

| Case | What's kept | To be rid of it |
|-|-|-|
| A file that stays was made from a withdrawn result, before anything from the sample reached that result. | The result's name and earlier ancestry, in images too, but nothing of the sample. | Remove or redo the file that stays, or withdraw the result too. |
| A running job read a withdrawn result, or something made from it, before anything from the sample reached that result. | The same, but an image leaves it out unless the job writes again. | Finish the job, or withdraw the result too. |

Both calls follow the file and not its name. They treat it as one with each file that it replaced by an update in place, and so on backward, however it's been renamed since. So a sample that was corrected by renaming a draft over it, or by removing it and saving another, takes the old file's results with it. That has limits:
- The correcting job must have read the old file's last contents. Reading a copy of them, or an earlier version, isn't enough.
- That job must have written the new file by the time that it took the name, and at some time after the read.
- The correction must still be in some present file's ancestry. It's forgotten if the sample is then saved by a job that hasn't read it, or is removed, unless a present file was made from the corrected contents.
- Any other file that once had the name is a different file. But an image from an earlier version of this package doesn't record that a job wrote the new file too late, so there that counts as a correction. Rarely, so does its writing an unrelated file after the new one was removed.

Beyond those limits the old file's results aren't listed or withdrawn. If another file took its name they're stale, so `needs_redoing` lists them.

## How it works
- storage/ has the disk, the tree of blocks that holds a file's bytes, and the 64-byte records. The index of names, the notes of what each block and slot holds, the entries' ranks, and the running jobs with their roster are ordinary memory.
- ancestry/ has the records' meaning. Start with layout.stet. A job's reads are stored once, however many files it writes. Staleness is marked when a file changes, and records are freed when their last descendant goes. loops.stet explains the ranks.
- image/ has the format, in format.stet. An image holds the live files and what they descend from, but no marks of staleness. Opening it adds each entry again, as a job would.
- ancestry/rules.stet states the main rules that are proved, and ancestry/proofs/ says why they hold. Start there with view.stet and soundness.stet. None of it is compiled.

## Speed
bench/main.stet builds a million files in each of several awkward shapes. On one core it takes about 1.5 µs to run a job that reads one small file and writes another, and about a second to list a million sources or to order a million stale files. A million such files take about 1 GB. Their image is about 60 MB, and it takes 3 to 5 s to take it and open it. Each of those calls briefly needs memory for two more copies of the files' contents. Taking an image also glances at each deleted file that's kept only for a running job.

`made_from` and `withdraw` go through the ancestry of every file on the disk, however few they find, and go twice if the sample is past its first generation. `withdraw` also goes through what each running job has read. Listing a million results takes one or two seconds, and withdrawing them two to four.

`is_stale` takes constant time, and `save` never searches for a loop. An `append` or `write_at` that adds sources may have to. That takes time in proportion to the smaller of two sides: the job's ancestry, or the generation's writes and all that descends from them, which includes whatever its readers went on to read. A search that finds no loop leaves the entries ranked, so that it needn't be repeated. So a table or a log from which little has been made stays quick to append to, whichever jobs append and in whatever order. So do the results of a batch, when they're appended to from their calibration, from new measurements or from their own summary. bench/appends.stet times such shapes, which take 2 to 10 µs an append.

Appends are still slow when they go to many different files, both sides are large for each, and either of these holds. Twice as many files then take three or four times as long.

| What's slow | For example |
|-|-|
| Each append closes a loop that's a long way round from both ends. | Appending the last of a chain of 10,000 results to each of the others takes about 12 s. So does appending to each of a summary's 10,000 results, from one job that read the summary in the middle of 20,000 other files. A job that reads the summary among its first or last few files is quick. |
| The appends keep linking large parts of the ancestry in new ways, so the ranks don't settle. | 200,000 appends among 40,000 files, each to a file from a random one of the 19 before it, take about 8 s. 60,000 between random pairs of 20,000 files, some of which close loops, take about 6 s. |

## What's proved, and what's tested
The proofs cover any series of calls, by any number of jobs, on the bytes that are really on the disk. They're about calls that end. That no call panics or runs for ever is only tested.

The proofs go by the sources that are *recorded*. That those are all of a file's real sources (rule 1) is only partly proved, and that each name leads to the right file is only tested. So it isn't proved that every result of a changed calibration is called stale, or that every result of a sample is withdrawn.

The numbers are those of the rules in NOTES.md.

| Rule | Proved | Only tested |
|-|-|-|
| 1. Exact ancestry | A job notes each file that it reads, even if it reads no bytes. Recording a write adds each read that its job has noted to the file's sources, and no other. | That each job's notes last until it finishes and are kept apart from other jobs', that those reads also reach the job's later writes, that `append` and `write_at` keep a file's old sources and `save` drops them, and the list that `sources` makes. |
| 2. No loop | No generation of a file is among its own recorded sources, however indirect. | That a new generation starts only when it has to. |
| 3. Staleness | `is_stale` is true exactly when a recorded source, direct or indirect, has had a change counted since it was read, unless the rules for updates in place overrule that. | Which calls count as a change, that those rules overrule it only when they should, and `needs_redoing`. So it's only tested that a corrected source is fresh, and that a replaced source's other results are stale. |
| 4. Renaming | No call changes what a kept read or write was made from. A rename to a name that no file holds, not even a deleted one that's remembered, makes nothing stale or fresh. | The rest of a rename onto another file, such as that `sources` lists the same reads after it, and the generation numbers that are shown after any rename. |
| 5. Deleted sources | A source's file record and entries are kept while any file or running job descends from them. | That its name is kept too, that it's never mistaken for a later file of that name, and that the records go with the last descendant. |
| 6. Repeated reads | No read adds a record by itself. If a job reads a file again, with only its own reads in between, that changes neither the disk nor the job. | That it's still a repeat after other calls that leave the file alone, and the exact number of records after each call. |
| 7. Bytes and refusals | A call that's refused changes nothing. | That a file gives back its bytes, and that a call is refused only when it doesn't fit. |
| 8. Images | An image's bytes read back as the lists of files and entries that were put in it. | That those lists say all that matters, and that `open` copies them faithfully. So it's only tested that the opened file system has the same files, sources and stale results, and carries on as the original would. Also the image's size, what it leaves out, the capacity that it needs and the time that it takes. |
| 9. Damage | An image that's cut short, added to or altered in any one byte is refused as bad, and so are bytes whose header doesn't say format 1. | That an undamaged image opens. |
| 10. Forgery | Whatever bytes are opened, the file system has no loop and no missing source, and all else that's proved here holds of it. This rests on checks that `open` makes on every call. Decoding the bytes never panics. | That the rest of `open` never panics or hangs, and that it refuses an image that contradicts itself, such as one with a stale file that has no changed source. |

Of withdrawing (rules 11 and 12), it's proved that:
- `made_from` lists another present file exactly when its recorded sources, direct or indirect, include the given file or one that was found to count as one with it. `withdraw` returns just those names, and the file's own if it's present. Both are sorted, and each call fails exactly when no file, present or deleted, holds the name, so never for lack of room.
- A file is only found to count as one with it if it's recorded as having lost its name to one of those files.
- Afterwards no present file has any of those names. Every other file is still there, as stale or as fresh as it was.
- A running job is finished exactly when it has noted a read of one of those files, or of anything that has one among its recorded sources.

It's only tested that every file that was replaced by an update in place is found, and none that was replaced in another way. The same goes for nothing that's written later having the sample among its sources. It's only tested too that the withdrawn files' blocks and records are freed and an image doesn't mention them, apart from the two cases under "Withdrawing a sample", that no name is listed twice, and that the other files keep their bytes.

Two more things are proved of the storage:
- A record reads back as it was stored, whatever is done to other records or to any file's contents. Putting a long name together from its records is only tested.
- The room that a write or a rename checks for is enough for all that follows, so it never finds the disk full halfway through.

Some things are checked on every call, and panic if they're false. The proofs rely on these checks: that a record is of the kind that's asked for and hasn't been freed, and that a file's tree of blocks leads only to blocks of contents. Indexes and arithmetic that the compiler can't prove safe are checked at run time too.

The tests compare generated histories with a plain version (tests/model.tests) after each step. They have three jobs running at once, partial reads, writes at offsets, finished jobs, long names, withdrawals, disks that keep filling, and reopening between any two calls. That covers the bytes, each listed source, what was made from each file, the jobs that a withdrawal finishes, the generations, staleness, the order of redoing and the number of records. tests/redo.tests corrects generated pipelines in each way and redoes them in the order given, tests/withdrawal.tests withdraws from such pipelines, ancestry/loops.tests compares each new generation with a plain search, tests/full_disk.tests tries writes and renames just below and at the room that they need, tests/forged.tests opens images that were edited and given a new checksum, tests/images.tests opens one that's kept in format 1, test/two_runs.sh runs demo/keep.stet, test/appends.sh times appends in a hundred drawn shapes, and test/large.sh runs the benchmark's checks on 300,000 files.
