import sim

with Scribe = Desk.new()

test "only the first line of a silence waits, and none gets another's ending" {
  sim.set_max_delay(0ms)
  start = Clock.monotonic()
  expect append_in_time("a") == :overdue and append_in_time("b") == :overdue
  expect Clock.monotonic() - start == 2s and Scribe.current_line() == "a"
  Scribe.finish(:written)
  expect append_in_time("c") == :overdue and Scribe.current_line() == "c"
}
