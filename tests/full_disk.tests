// A call either fits and is done in full, or doesn't and changes nothing.
import lineage { FileSystem, Job }
import ./helpers { measure }

type Call = create | replace | append | rename

// Leaves a job that's about to write, with as many spare slots as the filler's name doesn't take.
fn prepared(capacity: lineage.Capacity, job_name: Str, filler_records: Size) -> (FileSystem, Job) {
  var files = FileSystem.new(capacity)
  measure(edit files, "f".repeat(59 * filler_records), "")
  for name in ["a", "b", "ages"] { measure(edit files, name, "") }
  job = files.start(job_name)
  for name in ["a", "b"] { _ = files.read(job, name) }
  (files, job)
}

fn make(edit files: FileSystem, job: Job, call: Call, bytes: Str) {
  match call {
    :create => files.save(job, "n".repeat(60), bytes)
    :replace => files.save(job, "ages", bytes)
    :append => files.append(job, "ages", bytes)
    :rename => files.rename("ages", "n".repeat(300))
  }
}

test "a call is refused exactly when its records and blocks don't fit" {
  job_name = "j".repeat(each(0, 59, 60, 500))
  filler_records = each(1..=8)
  call = each(Call.all)
  bytes = "x".repeat(each(0, 513))

  // A disk with plenty of room shows what the call takes. A save frees the old write afterwards.
  (ample, ample_job) = prepared(100, job_name, filler_records)
  var expected = copy ample
  make(edit expected, ample_job, call, bytes)
  most_records = expected.usage().records + if call is :replace { 1 } else { 0 }
  needed = most_records.ceil_div(8) + if bytes.is_empty() or call is :rename { 0 } else { 3 }

  for capacity in ample.usage().used_blocks..=needed {
    (before, job) = prepared(capacity, job_name, filler_records)
    var files = copy before
    if capacity < needed {
      expect make(edit files, job, call, bytes) fails :disk_full
      expect files.usage() == before.usage() and files.names() == before.names()
      expect files.details("ages") == before.details("ages") and files.sources("ages").is_empty()
    } else {
      make(edit files, job, call, bytes)
      expect files.usage().records == expected.usage().records
      expect files.names() == expected.names()
      for name in files.names() { expect files.sources(name) == expected.sources(name) }
    }
  }
}

test "on a full disk, a save can use the blocks that it frees for its records" {
  var files = FileSystem.new(4)
  measure(edit files, "ages", "x".repeat(1024))
  expect files.usage().free_blocks == 0

  job = files.start("j".repeat(500))
  _ = files.read(job, "ages")
  files.save(job, "ages", "short")
  expect files.read(job, "ages") == "short"
  expect files.usage().used_blocks == 3 and files.usage().free_blocks == 1
}
