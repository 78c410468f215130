import sim

with ListFile = Tray.new()

test "only the first question of a silence waits, and its late answer doesn't count" {
  sim.set_max_delay(0ms)
  start = Clock.monotonic()
  expect read_in_time() is :silent and ListFile.start()
  expect read_in_time() is :silent and not ListFile.start()
  expect Clock.monotonic() - start == 1s
  ListFile.finish(:bad("late"))
  expect read_in_time() is :silent and ListFile.start()
}
