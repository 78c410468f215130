import sim

with ListFile = Errand.new()

test "only the first question of a silence waits, and its late answer doesn't count" {
  sim.set_max_delay(0ms)
  start = Clock.monotonic()
  expect read_in_time() is some(:silent) and ListFile.start_next() is not none
  expect read_in_time() is some(:silent) and ListFile.start_next() is none
  expect Clock.monotonic() - start == 1s
  ListFile.finish(:bad("late"))
  expect read_in_time() is some(:silent) and ListFile.start_next() is not none
}

test "a wait that's cut short is no silence, and its answer isn't taken for the next one's" {
  expect read_in_time(300ms) is none and ListFile.start_next() is not none
  expect ListFile.hand_over(Reread {})
  ListFile.finish(:bad("stale"))
  expect not ListFile.has_answer() and ListFile.start_next() is not none
}
