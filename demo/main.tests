import system { FakeLog, FakeStdout }

test "only the flowstone's age is redone, and it keeps its history" {
  var stdout = FakeStdout.new()
  code = with Console = edit stdout, Log = FakeLog.new() { main() }
  expect code == 0
  expect stdout.out.utf8_lossy() == """
    Dating the sediments:
      flowstone.ratio = 118.0
      flowstone.age = 236.0
      quartz.age = 335.0

    The spike calibration is corrected.
    flowstone.age is stale:
      flowstone.age <- flowstone.ratio (generation 1, read by u-th date)
      flowstone.age <- decay.cal (generation 1, read by u-th date)
      flowstone.ratio <- flowstone.counts (generation 1, read by reduce)
      flowstone.ratio <- spike.cal (generation 1, read by reduce), changed since
    quartz.age is fresh:
      quartz.age <- quartz.counts (generation 1, read by osl date)
      quartz.age <- dose.cal (generation 1, read by osl date)

    Redoing what's stale:
      flowstone.ratio = 120.4
      flowstone.age = 240.8

    The ratio is deleted, and the counts are archived.
    flowstone.age is fresh:
      flowstone.age <- flowstone.ratio (generation 2, read by u-th date), deleted since
      flowstone.age <- decay.cal (generation 1, read by u-th date)
      flowstone.ratio <- archive/flowstone.counts (generation 1, read by reduce)
      flowstone.ratio <- spike.cal (generation 2, read by reduce)

    """
}
