// Adds lines to the record from a task of its own, so that a file server that has stopped answering
// doesn't hold up a stop.
//
// A write that's overdue is left to finish, and no other begins meanwhile. Giving it up wouldn't
// free its thread, so each new try would cost another.
import cores
import io
import tasks
import ./receipt { Receipt }

pub const write_limit = 2s

const changed = tasks.Notify.new()

pub type Ending = written(Receipt) | failed(io.Error) | overdue

// `ending` is that of the last line that was accepted, and is `overdue` until its write ends.
pub type Desk { line: Text? = none, ending: Ending = :overdue }

pub shared port Scribe = Desk { accept, current_line, finish, take_ending }

pub fn Desk.new() -> Desk { Desk {} }

fn Desk.accept(edit self, line: Str) -> Bool {
  if @line is not none { return false }
  self = Desk { line }
  changed.wake_all()
  true
}

fn Desk.current_line(self) -> Text? { @line }

fn Desk.finish(edit self, take ending: Ending) {
  self = Desk { ending }
  changed.wake_all()
}

fn Desk.take_ending(edit self) -> Ending { replace(edit @ending, :overdue) }

// Doesn't wait while an earlier line is overdue, or a silence would delay each stop more than the
// one before.
pub fn append_in_time(line: Str) -> Ending {
  if not Scribe.accept(line) { return :overdue }
  _ = changed.wait_until(write_limit, () => Scribe.current_line() is none)
  Scribe.take_ending()
}

fn attempt(file: Path, line: Str) -> Ending {
  written = cores.without_blocking(() => receipt.append(file, line)) catch e {
    return match e {
      io.Error(failure) => :failed(failure)
      cores.Interrupted(_) => :overdue
    }
  }

  :written(written)
}

// Runs until it's canceled.
pub fn write_lines(file: Path) {
  claim before receipt.append(path, _) { path == file }

  while changed.wait_for_item(() => Scribe.current_line()) is :ok(line) {
    Scribe.finish(attempt(file, line))
  }
}
