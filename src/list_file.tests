import sim

with ListFile = Tray.new()

test "only the first question of a silence waits, and its late answer doesn't count" {
  sim.set_max_delay(0ms)
  start = Clock.monotonic()
  expect read_in_time() is some(:silent) and ListFile.start()
  expect read_in_time() is some(:silent) and not ListFile.start()
  expect Clock.monotonic() - start == 1s
  ListFile.finish(:bad("late"))
  expect read_in_time() is some(:silent) and ListFile.start()
}

test "a wait that's cut short is no silence, and its answer isn't taken for the next one's" {
  expect read_in_time(300ms) is none and ListFile.start()
  ListFile.ask()
  ListFile.finish(:bad("stale"))
  expect not ListFile.has_answer() and ListFile.start()
}
