// What needs redoing, and in what order.
import lineage { FileSystem }
import random
import ./helpers { Correction, cave, correct, derive, extend, measure }

// The dose is made from the calibration too, but nothing decides its place in the order.
fn order_apart_from_dose(files: FileSystem) -> List<Text> {
  expect files.needs_redoing().has("dose")
  files.needs_redoing().filter(name => name != "dose")
}

test "redoing the files in the order given leaves nothing stale" {
  var files = cave()
  derive(edit files, "paper", ["ages", "ratio"])
  derive(edit files, "count plot", ["counts"])
  expect files.needs_redoing().is_empty()

  measure(edit files, "calibration", "1.03")
  expect order_apart_from_dose(files) == ["ratio", "ages", "paper"]
  derive(edit files, "ratio", ["counts", "calibration"])
  derive(edit files, "ages", ["ratio"])
  derive(edit files, "paper", ["ages", "ratio"])
  expect files.needs_redoing() == ["dose"]
  derive(edit files, "dose", ["calibration", "quartz"])
  expect files.needs_redoing().is_empty()
}

test "a source comes first even if it was remade after the result, from something new" {
  var files = cave()
  derive(edit files, "smoothed", ["calibration"])
  derive(edit files, "ratio", ["counts", "smoothed"])
  measure(edit files, "calibration", "1.03")
  expect order_apart_from_dose(files) == ["smoothed", "ratio", "ages"]
}

test "a deleted file isn't listed, but still orders the rest" {
  var files = cave()
  derive(edit files, "paper", ["ages"])
  files.remove("ages")
  files.rename("ratio", "renamed")
  measure(edit files, "counts", "18")
  expect files.needs_redoing() == ["renamed", "paper"]
}

test "feeding a result back into a source doesn't upset the order of the steps between them" {
  var files = cave()
  measure(edit files, "notebook", "sample 3 is cracked")
  derive(edit files, "ratio", ["counts", "notebook"])
  derive(edit files, "ages", ["ratio"])
  extend(edit files, "notebook", ["ages"])
  expect files.needs_redoing() == ["ratio", "ages", "notebook"]
}

test "a source comes first if it was redone under another name, and renamed into place" {
  var files = cave()
  derive(edit files, "draft", ["counts", "calibration"])
  files.rename("draft", "ratio")
  measure(edit files, "calibration", "1.03")
  expect order_apart_from_dose(files) == ["ratio", "ages"]
}

// The ways in which programs replace their output.
type Habit = save | remove_and_save | rename_draft | remove_and_rename_draft

// Each file has a fixed list of inputs. Every run of its job writes new bytes.
type Pipeline {
  rng: random.Rng,
  files: FileSystem = FileSystem.new(),
  inputs: Map<Text, List<Text>> = Map(),
  runs: Int = 0,
}

fn Pipeline.run(edit self, output: Str) {
  habit = Habit.all[@rng.below(Habit.all.size)]
  if habit is :remove_and_save | :remove_and_rename_draft and @files.names().has(output) {
    @files.remove(output)
  }

  written = if habit is :save | :remove_and_save { output } else { "draft" }
  job = @files.start("make {output}")
  for input in @inputs[output] { _ = @files.read(job, input) }
  @runs += 1
  @files.save(job, written, "run {@runs}")
  @files.finish(job)
  @files.rename(written, output)
}

fn Pipeline.new(seed: Int) -> Pipeline {
  var pipeline = Pipeline { rng: random.new(seed) }
  for step in 0..8 {
    inputs = pipeline.files.names().filter(_ => pipeline.rng.below(3) == 0)
    pipeline.inputs["step {step}"] = inputs
    pipeline.run("step {step}")
  }

  pipeline
}

test "one pass in the order given leaves any pipeline fresh, however it was run" (seed: Int) {
  var pipeline = Pipeline.new(seed)
  for _ in 0..4 {
    for _ in 0..5 { pipeline.run("step {pipeline.rng.below(8)}") }
    for name in pipeline.files.needs_redoing() { pipeline.run(name) }
    expect pipeline.files.needs_redoing() == []
  }
}

// Sometimes another job has just saved the file back unchanged, and is still running.
fn Pipeline.correct_somehow(edit self, name: Str) {
  if @rng.below(9) == 0 {
    job = @files.start("tidy")
    @files.save(job, name, @files.read(job, name))
    @correct_somehow(name)
    @files.finish(job)
  } else {
    @runs += 1
    correct(
      edit @files,
      name,
      "correction {@runs}",
      Correction.all[@rng.below(Correction.all.size)],
    )
  }
}

// What's made from a file, going by the lists of inputs alone.
fn Pipeline.results_of(self, source: Str) -> List<Text> {
  var results = List<Text>()
  for output, inputs in @inputs {
    if inputs.any(input => input == source or results.has(input)) { results.push(output) }
  }

  results
}

test "corrections make just the file's results stale, and one pass mends those" (seed: Int) {
  var pipeline = Pipeline.new(seed)
  for _ in 0..8 {
    corrected = "step {pipeline.rng.below(8)}"
    for _ in 0..1 + pipeline.rng.below(3) { pipeline.correct_somehow(corrected) }
    expect pipeline.files.needs_redoing().sorted() == pipeline.results_of(corrected)
    for name in pipeline.files.needs_redoing() { pipeline.run(name) }
    expect pipeline.files.needs_redoing() == []
  }
}
