// A cave dating team works out two ages, corrects a calibration, and asks what needs redoing.
import lineage { FileSystem }

data NotANumber { file: Text }

// A step of the pipeline, which multiplies its inputs. Real dating is harder than that.
data Recipe { job: Text, inputs: List<Text> }

const recipes = Map<Text, Recipe>.of_pairs([
  ("flowstone.ratio", Recipe { job: "reduce", inputs: ["flowstone.counts", "spike.cal"] }),
  ("flowstone.age", Recipe { job: "u-th date", inputs: ["flowstone.ratio", "decay.cal"] }),
  ("quartz.age", Recipe { job: "osl date", inputs: ["quartz.counts", "dose.cal"] }),
])

fn enter(edit files: FileSystem, name: Str, value: Str) {
  job = files.start("data entry")
  files.save(job, name, value)
  files.finish(job)
}

// Nothing here declares a dependency. The file system sees the reads.
fn make(edit files: FileSystem, output: Str) {
  job = files.start(recipes[output].job)
  var product = 1.0
  for input in recipes[output].inputs {
    product *= files.read(job, input).to_float() else fail NotANumber { file: input }
  }

  files.save(job, output, product.to_fixed(1))
  files.finish(job)
  Console.print("  {output} = {product.to_fixed(1)}")
}

fn explain(files: FileSystem, name: Str) {
  Console.print("{name} is {if files.is_stale(name) { "stale" } else { "fresh" }}:")
  for source in files.sources(name) {
    var line = "  {source.used_for} <- {source.name}"
    line.add(" (generation {source.generation}, read by {source.job})")
    if source.has_changed { line.add(", changed since") }
    if source.is_deleted { line.add(", deleted since") }
    Console.print(line)
  }
}

fn main() {
  var files = FileSystem.new()
  enter(edit files, "flowstone.counts", "118")
  enter(edit files, "quartz.counts", "67")
  enter(edit files, "spike.cal", "1.00")
  enter(edit files, "decay.cal", "2.00")
  enter(edit files, "dose.cal", "5.00")
  Console.print("Dating the sediments:")
  for output, _ in recipes { make(edit files, output) }

  Console.print("\nThe spike calibration is corrected.")
  enter(edit files, "spike.cal", "1.02")
  explain(files, "flowstone.age")
  explain(files, "quartz.age")

  Console.print("\nRedoing what's stale:")
  for output in files.needs_redoing() { make(edit files, output) }

  Console.print("\nThe ratio is deleted, and the counts are archived.")
  files.remove("flowstone.ratio")
  files.rename("flowstone.counts", "archive/flowstone.counts")
  explain(files, "flowstone.age")
}
