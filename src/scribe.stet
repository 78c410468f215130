// Adds lines to the record, as slow calls. Its worker is a task, so that it can share a core with
// the rounds. A line that's overdue may still be written, though its ending is never reported.
import cores
import io
import ./receipt { Receipt }
import ./slow_calls { Errand }

pub const write_limit = 2s

pub type Ending = written(Receipt) | failed(io.Error) | overdue

pub shared port Scribe = Errand<Text, Ending> {
  changed,
  hand_over,
  start_next,
  finish,
  has_answer,
  take_answer,
}

pub fn append_in_time(line: Str) -> Ending {
  if not Scribe.hand_over(line) { return :overdue }
  _ = Scribe.changed().wait_until(write_limit, () => Scribe.has_answer())
  Scribe.take_answer() else :overdue
}

fn attempt(file: Path, line: Str) -> Ending {
  written = cores.without_blocking(() => receipt.append(file, line)) catch e {
    return match e {
      io.Error(failure) => :failed(failure)
      cores.Interrupted(_) => :overdue
    }
  }

  :written(written)
}

// Runs until it's canceled.
pub fn write_lines(file: Path) {
  claim before receipt.append(path, _) { path == file }

  while Scribe.changed().wait_for_item(() => Scribe.start_next()) is :ok(line) {
    Scribe.finish(attempt(file, line))
  }
}
