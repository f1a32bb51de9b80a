# lineage
This package is a simulated file system whose files know where they came from. It's for work in which results are derived through many files, such as dating a cave's sediments. When a measurement or a calibration is corrected, it tells you which results are stale, and in what order to redo them. When a sample proves to be contaminated, it can remove all that was made from it.

Please read the [limits](#limits) before you rely on it.

## Finding what needs redoing
Add the package to a Stet project with `stet add PATH/TO/THIS/FOLDER cave/lineage`. Then read and write your files through *jobs*. Whatever a job has read becomes a *source* of each file that it writes afterwards. A result is *stale* when one of its sources, direct or indirect, has changed since it was read.

```stet
import cave/lineage { FileSystem }

fn enter(edit files: FileSystem, name: Str, value: Str) {
  job = files.start("data entry")
  files.save(job, name, value)
  files.finish(job)
}

fn make(edit files: FileSystem, output: Str, input: Str) {
  job = files.start("make {output}")
  bytes = files.read(job, input)  // A real job would work something out from these.
  files.save(job, output, bytes)
  files.finish(job)
}

fn main() {
  var files = FileSystem.new()
  enter(edit files, "calibration", "1.00")
  make(edit files, "ratio", "calibration")
  make(edit files, "ages", "ratio")

  enter(edit files, "calibration", "1.02")
  Console.print("To redo: {files.needs_redoing().join(", ")}")
  for source in files.sources("ages") {
    if source.has_changed { Console.print("{source.used_for} used an old {source.name}") }
  }

  make(edit files, "ratio", "calibration")
  make(edit files, "ages", "ratio")
  Console.print("Left to redo: {files.needs_redoing().size}")
}
```

It prints this:

```text
To redo: ratio, ages
ratio used an old calibration
Left to redo: 0
```

For a longer story, run `stet run demo/main.stet`.

## What's proved, and what's only tested
The proofs cover any series of calls, by any number of jobs, but they go by the sources that were *recorded*. That those are all of a file's real sources is only partly proved, and that each name leads to the right file is only tested. So it isn't proved that every result of a changed calibration is called stale, or that every result of a sample is withdrawn. It's also only tested that no call panics or runs for ever.

| Subject | It's proved that | It's only tested that |
|-|-|-|
| Sources | A job notes each file that it reads, and recording a write adds just those reads. No read adds a record by itself, and reading a file again, with only the job's own reads in between, changes nothing. | A job keeps its own notes until it finishes, they reach its later writes too, each kind of write keeps or drops the right sources, and `sources` lists them. The number of records is right after each call. |
| Loops | No generation of a file is among its own sources. | A generation starts only when it has to. |
| Staleness | `is_stale` is true exactly when a source has had a change counted since it was read, unless the rules for updates in place overrule that. | The right calls count as changes, those rules apply only when they should, and `needs_redoing` is right. |
| Renaming | No call changes what a kept read or write was made from. A rename to a name that no file holds, not even a deleted one, makes nothing stale or fresh. | A rename onto another file is right in other ways, and so are the generation numbers that are shown. |
| Deleting | A source's records are kept while any file or running job descends from them. | Its name is kept too, it's never mistaken for a later file, and its records go with the last descendant. |
| Withdrawing | Exactly the files that descend from the sample are listed and removed with it, and exactly the jobs that do are finished. That's given the files that were found to count as one with it, each of which is recorded as having lost its name to it or to another of them. Every other file stays, as stale or as fresh as it was. Both calls sort their names, and fail exactly when no file, present or deleted, holds the name. | Just the right files are found to count as one with it, and nothing that's written later descends from it. No name is listed twice, the space is freed, an image doesn't mention what was withdrawn, and other files keep their bytes. |
| Storage | A refused call changes nothing, a record reads back as it was stored, and no write or rename runs out of room halfway. | Bytes and long names read back, and a call is refused only when it doesn't fit. |
| Images | An image reads back as the lists that were put in it. One that's cut short, added to, altered in any one byte or not in format 1 is refused. Decoding never panics. Whatever bytes are opened, all else that's proved holds, which rests on checks that `open` makes on every call. | An undamaged image opens, and carries on as the original would. Its size, what it leaves out and the capacity that it needs are right, and one that contradicts itself is refused. |

The proofs also rely on checks that are made on every call, and panic if they fail. These check that a record is of the right kind and hasn't been freed, that a file's blocks hold contents, and any index or sum that the compiler can't prove safe.

The tests compare generated histories with a plain version after each step. Those have several jobs running at once, disks that keep filling, withdrawals and reopening. Other tests forge images, and scripts run the example above and the benchmarks.

## Limits
### What it can't see
| Limit | What to do instead |
|-|-|
| A result that's worked out from `details` or `names`, or from a file's being missing, doesn't have that file as a source. | Read the file too, even for no bytes. Keep an empty file in place of a missing one, and read that. |
| Ancestry follows a file and not its name. So renaming a calibration to "calibration.old" and saving a new one makes nothing stale. | Copy it for a backup, and then correct the original. The copy is then listed as stale. |
| A result that's stored inside its own source isn't made stale by rows that are appended later, or by a job that reads the file and corrects it. | Save the result in a file of its own. |
| Nothing checks that a job belongs to the file system that it's used with. | Use a job only where it was started. |

### When good work is called stale
| Limit | What to do instead |
|-|-|
| All that a job has read is a source of what it writes next. When it corrects a file, its other outputs go stale, even its other corrections. | Use one job for each independent result, and for each correction. |
| Using one scratch name for every sample makes the earlier samples' results stale, even if the file is removed in between. | Give each sample's scratch file its own name. |
| A corrected measurement that's then overwritten by a job that hasn't read it stays stale through further corrections, and so does all that's redone from it. | Read a file before overwriting it. To mend it, save it from a job that has read nothing. |
| A draft that was edited through a second draft, which was renamed over it, leaves the calibration that it replaces stale. | Edit a draft by reading it and saving it under the same name. To mend the calibration, save it from a job that has read nothing. |

### What a withdrawal takes or leaves
| Limit | What to do instead |
|-|-|
| A withdrawal can't be undone. | Ask `made_from` first. |
| A write that changes nothing still gives the file its job's sources, so a withdrawal can take a calibration. | Don't write a calibration from a job that has read a sample. If one has, save it again from a job that hasn't. |
| A withdrawn result stays as a deleted source if a remaining file or a running job descends from its earlier, clean contents. Its name and earlier ancestry are kept, but nothing of the sample. Images have them too, unless they're kept only for a job. A new file of that name carries on its generations, and counts as a change to it. | Remove or redo the remaining file and finish the job, or withdraw the result too. |
| A sample only counts as one with a file that it replaced if the correcting job read that file's last contents. Reading a copy or an earlier version isn't enough. | Have the correcting job read the file itself. |
| That job must also have written the new file by the time that it took the name, and at some time after the read. So a draft that was saved before the read doesn't count until the job writes the file again. | Read the old file, then save the draft, and then rename it. |
| A correction is forgotten once no present file descends from it, as when the sample is removed, or is saved by a job that hasn't read it. If it's removed, nothing holds its name, so it can't be withdrawn. | Withdraw the sample in place of removing it. |
| Any other file that once had the sample's name is a different file. In this case and the three above, the old file's results aren't listed or withdrawn. | If the old file lost its name, they're stale, so find them with `needs_redoing` and withdraw each. If it was renamed, withdraw it by its new name. |
| In an image from an earlier version of this package, a job that first wrote the new file after it took the name counts as having corrected the old one. Rarely, so does one that wrote an unrelated file after the new one was removed. | Check what `made_from` lists for such an image. |
| If a file takes a source's name, and is then renamed away or is removed with nothing made from it, the next file of that name starts at generation 1. So `sources` can list one name and generation twice. | Tell the two apart by `is_deleted`. |

### Room, images and time
| Limit | What to do instead |
|-|-|
| The disk is in memory, and holds up to 256 GiB. It takes memory as it fills, about 1 GB for a million small files. | Give `new` a capacity if the disk could outgrow the machine. To enlarge a full one, open its image with a greater capacity. |
| Taking or opening an image briefly needs memory for two more copies of the files' contents. Taking one also glances at each deleted file that's kept only for a running job. | Leave that much memory free, and finish jobs promptly. |
| An image names the deleted sources that `sources` would list, and their jobs. | Withdraw whatever mustn't be shared. |
| An image's checksum isn't a signature. A forger can write other bytes, names and history, though only ones that keep the rules. | Sign an image yourself if that matters. |
| `made_from` and `withdraw` go through every file's ancestry, however few they find, and go twice if the sample is past its first generation. `withdraw` also goes through what each running job has read. | Allow up to two seconds to list a million results, and four to withdraw them. |
| Appending to many files is slow if each append closes a loop that's long from both ends. Appending the last of a chain of 10,000 results to each of the others takes about 12 s. So does appending to a summary's 10,000 results, from one job that read the summary in the middle of 20,000 other files. | Use `save`, which never searches for a loop, or read the summary among the job's first or last few files. |
| Appends are also slow if they keep linking large parts of the ancestry in new ways. 200,000 appends among 40,000 files, each from a random one of the 19 before it, take about 8 s. 60,000 between random pairs of 20,000 files take about 6 s. In both slow cases, twice as many files take three or four times as long. | Use `save`. |

## The calls
| Call | What it does |
|-|-|
| `FileSystem.new(capacity)` | Makes an empty disk of that many 512-byte blocks. Leave the capacity out for the largest. |
| `start(name)`, `finish(job)` | Start and end a job. Any number can be running. |
| `read(job, name)`, `read_at(job, name, offset, size)` | Read a file, or part of one. |
| `save(job, name, bytes)` | Creates or replaces a file, and its sources too. This is how to redo a result. |
| `append(job, name, bytes)`, `write_at(job, name, offset, bytes)` | Add to a file or overwrite part of it, creating it if need be. It keeps its sources, and gains the job's. |
| `rename(from, to)`, `remove(name)` | Rename or delete a file. Ancestry follows a renamed file, and leads through a deleted one. A file that takes another's name replaces it. |
| `sources(name)` | Lists where a result came from, nearest first. Each source has its name and generation, the job that read it, and whether it has since been changed or deleted. |
| `is_stale(name)` | Says whether a file is stale. |
| `needs_redoing()` | Lists every stale file, each after the stale files that it was made from. Where files feed each other in a circle, each comes after those whose present contents it was made from. |
| `made_from(name)` | Lists the other present files, sorted, that have any generation of this one among their sources, direct or indirect, stale or not. |
| `withdraw(name)` | Removes a file and all that `made_from` lists, and returns the names that it removed, sorted. It works on a full disk. |
| `names()`, `details(name)`, `usage()` | Give the files' names, one file's size and generation, and the blocks and records in use. |
| `image()`, `FileSystem.open(image, capacity)` | Take an image of the file system, as bytes, and open one. Leave the capacity out to keep the one that it had. |

A call can fail with `:missing(name)`, `:job_finished`, `:disk_full` or `:bad_image`, and then it changes nothing. A file starts a new *generation* at each `save`, and whenever writing more to it would make it its own ancestor. NOTES.md has the finer rules, such as what counts as a change.

### Correcting a source
A job can read a file and then write it, or remove it and write another under its name, or write a draft that's renamed over it. Each is an *update in place*. The corrected file stays fresh, and all else that was made from the old contents is stale.

### Withdrawing a sample
`withdraw` frees the blocks and records of a sample and its results. An image then doesn't mention them, and a new file of the same name starts at generation 1. It also finishes each running job whose next write would have had the sample among its sources, even through a removed file, so that job's later calls fail. Other jobs go on.

Both `withdraw` and `made_from` treat the sample as one with each file that it replaced by an update in place, and so on backward, however it's been renamed. They also accept a removed sample, for as long as it holds its name as a deleted source. Only present files are returned, so there may be none.

### Keeping the disk
Storing an image is up to you, and demo/keep.stet shows how to keep one in a real file. The opened file system is independent of the original, and carries on as that would have once its running jobs had finished. It refuses those jobs, though they go on in the original. An image takes at most 1,000 bytes, plus 700 for each block in use, and holds nothing of removed or overwritten contents. Opening a damaged image, one in a later format or any other bytes fails with `:bad_image`.

### Speed
On one core, a job that reads one small file and writes another takes about 1.5 µs. `is_stale` takes constant time, and listing a million sources or ordering a million stale files takes about a second. Their image is about 60 MB, and takes 3 to 5 s to take and open.

An `append` or a `write_at` that adds sources may search for a loop, through the job's ancestry or the file's descendants, whichever is smaller. Apart from the limits above, that takes 2 to 10 µs. So a table or a log from which little has been made stays quick to append to, whichever jobs append and in whatever order. So do a batch's results, when they're appended to from their calibration, from new measurements or from their own summary.

## Finding your way in the code
- lineage.stet has the public calls, and steps/ has their private steps.
- storage/ has the disk, the blocks that hold a file's bytes, and the 64-byte records. Indexes, ranks and running jobs are in ordinary memory.
- ancestry/ gives the records their meaning. Start with layout.stet. corrections.stet has the rule for updates in place, and loops.stet explains the ranks.
- ancestry/rules.stet states the main rules that are proved, and ancestry/proofs/ says why they hold. Start there with view.stet and soundness.stet.
- image/ has the image's format, and opens one by adding each entry again.
- tests/ has the plain version in model.tests, and bench/ has the benchmarks.
