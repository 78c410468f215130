// Helpers that play the part of the guard's user, who writes the list, runs the real main and reads
// the record.
import exec
import io
import json
import system { FakeEnv }
import tasks
import ./main as guard
import ./workstation { pause }

// An entry's fields, without its braces. They're spelled out, so that the guard's own JSON types
// have no say in them.
pub fn entry(name: Str, pid: Int) -> Text { "\"name\": \"{name}\", \"pid\": {pid}" }

pub fn protected(fields: Str, is_protected: Bool = true) -> Text {
  "{fields}, \"protected\": {is_protected}"
}

pub fn with_importance(fields: Str, importance: Int) -> Text {
  "{fields}, \"importance\": {importance}"
}

pub fn with_checkpoint(fields: Str, checkpoint: Str = "saved") -> Text {
  "{fields}, \"checkpoint\": \"{checkpoint}\""
}

pub fn saving(fields: Str, signal: Str = "USR1", checkpoint: Str = "saved") -> Text {
  "{with_checkpoint(fields, checkpoint)}, \"save_signal\": \"{signal}\""
}

pub fn list_text(entries: [Text]) -> Text {
  "\{\"jobs\": [{entries.map(fields => "\{{fields}}").join(",")}]}"
}

pub fn save_list(entries: [Text]) { io.save("jobs.json", list_text(entries)) }

pub fn watch_command(options: Str, list: Str = "jobs.json", records: Str = "records") -> Text {
  "watch --jobs {list} --records {records} {options}"
}

pub fn run_command(command: Str) -> u8 {
  arguments = command.words().map(word => copy word)
  with Env = FakeEnv { vars: Map(), arguments } { guard.main() }
}

// Returns once the guard ends. Its messages go to the fake Stderr.
pub fn watch(options: Str) -> u8 {
  Exec.standard_stream.answer_next(:failed(:other))
  run_command(watch_command(options))
}

// Gives the guard a head start, and then plays `scene`. The guard has to last until that ends.
pub fn run_during<T>(
  run_guard: concurrent fn() -> u8,
  head_start: Duration,
  scene: concurrent fn() -> T fails io.Error | json.Error,
) -> T {
  (_, result) = tasks.race(
    () => {
      _ = run_guard()
      expect tasks.is_canceled()
    },
    () => {
      pause(head_start)
      scene() catch e { panic("{e}") }
    },
  )

  result
}

pub fn record_text() -> Text { io.read_text("records/decisions.jsonl") }

// The lines for one kind of event, in the record or on standard error.
pub fn lines_for(event: Str, text: Str) -> List<Text> {
  text.lines().filter(line => line.starts_with("\{\"event\":\"{event}\"")).map(line => copy line)
}

// A job's reading, as a `chosen` event has it.
pub data RecordedJob { pid: Int, memory_bytes: Int, is_protected: Bool, basis: Text }

// The time of a choice, and the readings that it went by.
pub fn parse_choice(line: Str) -> (Moment, List<RecordedJob>) {
  event = json.parse(line)
  var jobs = List<RecordedJob>()
  for at in 0..event.at("jobs").decode<List<json.Tree>>().size {
    job = event.at("jobs").item(at)
    jobs.push(RecordedJob {
      pid: job.at("pid").decode<Int>(),
      memory_bytes: job.at("memory_bytes").decode<Int>(),
      is_protected: job.at("protected").decode<Bool>(),
      basis: job.at("basis").text(),
    })
  }

  (event.at("time").decode<Moment>(), jobs)
}

const name_fields = [
  "added", "removed", "changed", "victims", "killed", "survivors", "spared", "saved",
]

// The events after `started`, each with its lists of names that aren't empty.
pub fn events() -> List<Text> {
  summaries = record_text().lines().map(line => {
    event = json.parse(line)
    var words: Text = event.at("event").text()
    _ = event.at("time").decode<Moment>()
    details = if words == "chosen" { event.at("chosen") } else { event.root() }
    for field in name_fields {
      if not details.at(field).has_value() { continue }
      names = details.at(field).decode<List<Text>>()
      if not names.is_empty() { words.add(" {field}={names.join("+")}") }
    }

    words
  })

  expect summaries[0] == "started"
  copy summaries[1..]
}
