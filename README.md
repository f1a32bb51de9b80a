# lineage
A simulated file system whose files know their sources. It watches what each job reads before it writes, and keeps that ancestry in the disk's blocks, beside the file records. When a measurement or a calibration is corrected, it can say which results are stale, and in what order to redo them. The disk is in memory, and lasts as long as the program.

Add it to a Stet project with `stet add PATH/TO/THIS/FOLDER cave/lineage`.

```stet
import cave/lineage { FileSystem }

fn main() {
  var files = FileSystem.new()
  entry = files.start("data entry")
  files.save(entry, "calibration", "1.00")

  dating = files.start("u-th date")
  _ = files.read(dating, "calibration")
  files.save(dating, "ages", "236 ka")
  files.finish(dating)

  files.save(entry, "calibration", "1.02")
  files.finish(entry)

  for name in files.needs_redoing() {
    for source in files.sources(name) {
      // Prints "ages: u-th date read calibration, which has changed".
      if source.has_changed { Console.print("{name}: {source.job} read {source.name}, which has changed") }
    }
  }
}
```

demo/main.stet is a longer story. Build it with `stet build demo/main.stet -o tmp/demo`, and run `tmp/demo`.

| Call | What it does |
|-|-|
| `FileSystem.new(capacity)` | Makes an empty disk of that many 512-byte blocks. Leave it out for the largest, 256 GiB. Memory is taken only as the disk fills. |
| `start(name)`, `finish(job)` | Start and end a job. Any number can be running. All that a job has read is a source of what it writes next, so use one job for each independent result. |
| `read(job, name)`, `read_at(job, name, offset, size)` | Read a file, or part of one. When a job reads a file again, that adds no records unless the file was written in between. |
| `save(job, name, bytes)` | Creates or replaces a file, and its sources too. This is how to redo a result. |
| `append(job, name, bytes)`, `write_at(job, name, offset, bytes)` | Add to a file or overwrite part of it, creating it if need be. It keeps its sources, and gains the job's. |
| `rename(from, to)`, `remove(name)` | Ancestry follows a renamed file, and leads through a deleted one. |
| `sources(name)` | Where a result came from, nearest first: each source's name and generation, the job that read it, and whether it has since been changed or deleted. |
| `is_stale(name)` | Whether some source, direct or indirect, has changed since it was read. A file that's updated in place isn't made stale by that update. |
| `needs_redoing()` | Every stale file, each after the stale files that it was made from, unless they were made from each other. |
| `names()`, `details(name)`, `usage()` | The files, one's size and generation, and how many blocks and records are in use. |

A call fails with `:missing(name)`, `:job_finished` or `:disk_full`, and then changes nothing. A file starts a new generation at each `save`, and whenever writing more to it would make it its own ancestor. NOTES.md says what counts as a change.

## How it works
- storage/ has the disk, the tree of blocks that holds a file's bytes, and the 64-byte records. The index of names, the lists of free space and the running jobs are ordinary memory.
- ancestry/ has the records' meaning. Start with layout.stet. A job's reads are stored once, however many files it writes. Staleness is marked when a file changes, and records are freed when their last descendant goes.

## Speed
bench/main.stet builds a million files in each of several awkward shapes. On one core it takes about 1.5 µs to run a job that reads one small file and writes another, and about a second to list a million sources or to order a million stale files. A million such files take about 1 GB.

`is_stale` takes constant time. A write searches for a loop only if it adds sources to a generation that has been read. That's slow only when the generation has many descendants or writes, and the job also has a large ancestry that the file's recent writers don't share.

## What's proved, and what's tested
Only small parts are proved:
- Combining the verdicts on two groups of reads spoils an output exactly when one of them would, and a verdict reads back from its four bytes as it was stored. Passing verdicts along the ancestry is only tested.
- The disk's count of used blocks never passes its capacity. That's checked at each allocation. That a write is refused before it gets that far is only tested.

The seven rules in NOTES.md are tested, and not proved. Generated histories, with three jobs running at once and on disks that keep filling, are compared after each step with a plain version (tests/model.tests). That covers the bytes, the sources, the generations, the absence of loops, staleness, the order of redoing and which deleted files are remembered. Other tests count the records that repeated reads add, and test/large.sh runs the benchmark's checks on 300,000 files. Indexes and arithmetic that the compiler can't prove safe are checked at run time.
