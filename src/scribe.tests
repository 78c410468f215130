import sim
import system { FakeDisk }

with Scribe = Errand.new(), Fs, Disk, FileInfo, FileControl = FakeDisk.new()

test "only the first line of a silence waits, and none gets another's ending" {
  sim.set_max_delay(0ms)
  start = Clock.monotonic()
  expect append_in_time("a") is :overdue and append_in_time("b") is :overdue
  expect Clock.monotonic() - start == 2s and Scribe.start_next() == "a"
  Scribe.finish(:written(receipt.append("record", "a")))
  expect append_in_time("c") is :overdue and Scribe.start_next() == "c"
}
