// What needs redoing, and in what order.
import ./helpers { dated_cave, derive, extend, measure }

test "redoing the files in the order given leaves nothing stale" {
  var files = dated_cave()
  derive(edit files, "paper", ["ages", "ratios"])
  derive(edit files, "count plot", ["counts"])
  expect files.needs_redoing().is_empty()

  measure(edit files, "calibration", "1.03")
  expect files.needs_redoing() == ["ratios", "ages", "paper"]
  derive(edit files, "ratios", ["counts", "calibration"])
  derive(edit files, "ages", ["ratios"])
  derive(edit files, "paper", ["ages", "ratios"])
  expect files.needs_redoing().is_empty()
}

test "a source comes first even if it was remade after the result, from something new" {
  var files = dated_cave()
  derive(edit files, "smoothed", ["calibration"])
  derive(edit files, "ratios", ["counts", "smoothed"])
  measure(edit files, "calibration", "1.03")
  expect files.needs_redoing() == ["smoothed", "ratios", "ages"]
}

test "a deleted file isn't listed, but still orders the rest" {
  var files = dated_cave()
  derive(edit files, "paper", ["ages"])
  files.remove("ages")
  files.rename("ratios", "renamed")
  measure(edit files, "counts", "18")
  expect files.needs_redoing() == ["renamed", "paper"]
}

test "feeding a result back into a source doesn't upset the order of the steps between them" {
  var files = dated_cave()
  measure(edit files, "notebook", "sample 3 is cracked")
  derive(edit files, "ratios", ["counts", "notebook"])
  derive(edit files, "ages", ["ratios"])
  extend(edit files, "notebook", ["ages"])
  expect files.needs_redoing() == ["ratios", "ages", "notebook"]
}

test "a source comes first if it was redone under another name, and renamed into place" {
  var files = dated_cave()
  derive(edit files, "draft", ["counts", "calibration"])
  files.rename("draft", "ratios")
  measure(edit files, "calibration", "1.03")
  expect files.needs_redoing() == ["ratios", "ages"]
}
