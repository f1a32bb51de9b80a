// The first run dates a sample, and stores the disk in a real file. The next corrects it.
import io
import lineage { FileSystem }

fn main() {
  var files = FileSystem.open(io.read("cave.image")) catch io.Error { reason: :missing, .. } {
    FileSystem.new()
  }

  entry = files.start("data entry")
  if files.names().is_empty() {
    files.save(entry, "calibration", "1.00")
    dating = files.start("u-th date")
    _ = files.read(dating, "calibration")
    files.save(dating, "ages", "236 ka")
  } else {
    files.save(entry, "calibration", "1.02")
  }

  // Prints "To redo: " on the first run, and "To redo: ages" on the next.
  Console.print("To redo: {files.needs_redoing().join(", ")}")
  io.save("cave.image", files.image())
}
