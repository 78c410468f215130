import sim

fn look(processor_ms: Size) -> Look { Look { at: Moment.epoch(), age: 1h, processor_ms } }

const job = ProcessId { pid: 10, start_ticks: 0 }
const other_job = ProcessId { pid: 20, start_ticks: 0 }
const date = Moment.from_seconds(5)

test "an answer goes with the look that asked for it, and not with a later one" {
  var inquiries = Inquiries.new()
  inquiries.ask("a", job, look(1))
  inquiries.ask("a", job, look(2))
  expect inquiries.collect().is_empty() and not inquiries.is_settled()
  _ = inquiries.start_next()
  inquiries.finish("a", date)
  expect inquiries.collect().values() == [Look { ..look(1), checkpoint_modified: date }]
}

test "a checkpoint isn't asked again while it's overdue, and that answer doesn't count" {
  sim.set_max_delay(0ms)
  var inquiries = Inquiries.new()
  inquiries.ask("a", job, look(1))
  _ = inquiries.start_next()
  _ = tasks.sleep(999ms)
  expect inquiries.collect().is_empty()
  _ = tasks.sleep(1ms)
  expect inquiries.collect().values() == [Look { ..look(1), is_silent: true }]

  inquiries.ask("a", job, look(2))
  expect inquiries.is_settled() and inquiries.start_next() is none
  inquiries.finish("a", date)
  expect inquiries.collect().values() == [Look { ..look(2), is_silent: true }]
  inquiries.ask("a", job, look(3))
  expect inquiries.start_next()?.display() == "a"
}

test "jobs with one checkpoint share a call, unless it began before they asked" {
  var inquiries = Inquiries.new()
  inquiries.ask("a", job, look(1))
  inquiries.ask("a", other_job, look(2))
  expect inquiries.start_next()?.display() == "a"
  inquiries.ask("a", ProcessId { pid: 30, start_ticks: 0 }, look(3))
  expect inquiries.start_next() is none
  inquiries.finish("a", date)
  expect inquiries.collect().keys() == [("a", job), ("a", other_job)]
}
