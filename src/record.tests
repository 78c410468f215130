import sim
import system { FakeDisk, FakeLog }
import tasks
import unix { FakeStderr }
import ./scribe { Scribe }
import ./slow_calls { Errand }
import ./victims { Reading }

with Fs, Disk, FileInfo, FileControl = FakeDisk.new(),
  Log = FakeLog.new(),
  Stderr = FakeStderr {},
  Scribe = Errand.new()

fn measurement(name: Str, unsaved_ms: Size) -> Measurement {
  Measurement { reading: Reading { name, memory_bytes: 8, unsaved_ms }, pid: 7, basis: :seen }
}

fn with_scribe(record: Record, add: fn()) {
  tasks.cancel_when(add, () => scribe.write_lines(record.file))
}

fn recorded_lines() -> List<Text> {
  io.read_text("records/decisions.jsonl").lines().map(line => line.replace("{Clock.now()}", "NOW"))
}

test "a choice is recorded with its readings and its alternatives" {
  sim.set_max_delay(0ms)  // so that every event has the same time
  measured = [measurement("a", 1), measurement("b", 2)]
  :stop(made) = choice.decide(measured.map(job => job.reading), 9) else panic("it's over budget")
  record = Record.open("records", 9)
  with_scribe(record, () => {
    record.add_choice(measured, 9, made)
    record.add_outcome(["a"], Outcome { killed: ["a"], survivors: [] })
  })

  rest = `"basis":"seen","importance":1,"protected":false,"can_signal":true}`
  expect recorded_lines() == [
    `{"event":"started","time":"NOW","budget_bytes":9}`,
    `{"event":"chosen","time":"NOW","budget_bytes":9,"jobs":[`
      + `{"name":"a","pid":7,"memory_bytes":8,"unsaved_ms":1,`
      + rest
      + `,{"name":"b","pid":7,"memory_bytes":8,"unsaved_ms":2,`
      + rest
      + `],"chosen":{"victims":["a"],"freed_bytes":8,"cost":1},`
      + `"rejected":[{"victims":["b"],"freed_bytes":8,"cost":2,"objection":"costs_more"}],`
      + `"is_exact":true}`,
    `{"event":"stopped","time":"NOW","victims":["a"],"killed":["a"],"survivors":[]}`,
  ]
}

test "one guard has the folder at a time, and the next adds to its record" {
  first = Record.open("records", 9)
  expect Record.open("records", 9) fails io.Error { reason: :busy, .. }
  _ = take first
  _ = Record.open("records", 9)
  expect recorded_lines().size == 2
}

test "an event that can't be saved goes to standard error" {
  record = Record.open("records", 9)
  Fs.free_bytes = 0
  with_scribe(record, () => record.add_cannot_fit([measurement("a", 1)], 9))
  expect recorded_lines().size == 1
  expect Stderr.bytes.starts_with(`{"event":"cannot_fit"`)
}

test "an event goes to standard error if the receipt that comes back is another line's" {
  record = Record.open("records", 9)
  _ = tasks.all(
    () => record.add_cannot_fit([], 9),
    () => {
      _ = tasks.sleep(1s)
      Scribe.finish(:written(receipt.append(record.file, "another line")))
    },
  )

  expect Stderr.bytes.starts_with(`{"event":"cannot_fit"`)
}
