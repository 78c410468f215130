// Reads the list again, as a slow call. Its worker needs a thread of its own, and so a locked port.
// A task wouldn't do: settings.load looks the path up on its caller's thread, even inside
// cores.without_blocking.
import cli
import io
import settings
import tasks
import ./job_list { Entry, JobList }
import ./slow_calls { Errand }

const answer_limit = 1s

// No real list this long could be read in time, and trying could run the guard out of memory.
const max_bytes = 64 << 20

pub data SavedList { entries: List<Entry>, written: Moment }

pub type Answer = read(SavedList) | bad(reason: Text) | silent

pub data Reread {}  // The question is always the same.

pub locked port ListFile = Errand<Reread, Answer> {
  changed,
  hand_over,
  start_next,
  finish,
  has_answer,
  take_answer,
}

// Returns what the list holds now, or none if `patience` runs out before the answer is due.
pub fn read_in_time(patience: Duration = forever) -> Answer? {
  if patience <= 0s { return none }
  if not ListFile.hand_over(Reread {}) { return :silent }
  _ = ListFile.changed().wait_until(min(patience, answer_limit), () => ListFile.has_answer())
  if patience < answer_limit and not ListFile.has_answer() { return none }
  ListFile.take_answer() else :silent
}

pub fn stat_of(list: Path) -> io.Stat {
  claim never uses files except [io.stat]
  claim before io.stat(path) { path == list }

  io.stat(list) else fail io.error(list, :missing)
}

// The entries have to go with their own date, which says whether a pid may have been reused. So
// they're read again if the list was saved meanwhile.
fn read(path: Path, load: fn() -> JobList fails settings.Invalid | cli.Error) -> Answer {
  loop {
    stat = stat_of(path)
    if stat.kind is :char_device | :block_device { fail io.error(path, :not_file) }
    if stat.size > max_bytes { fail io.error(path, :too_large) }

    // A wait for a pipe would outlast the pipe's replacement, and costs no thread to give up.
    wait_limit = if stat.kind is :pipe { answer_limit * 2 } else { forever }
    answer = {
      list = tasks.limit_waits(wait_limit, load)
      Answer.read(SavedList { entries: list.jobs, written: stat.modified.moment() })
    } catch e {
      :bad("{e}")
    }

    if stat_of(path) == stat { return answer }
  }
}

// Runs until it's canceled, and blocks its thread for as long as the disk does.
pub fn answer_questions(path: Path, load: fn() -> JobList fails settings.Invalid | cli.Error) {
  while ListFile.changed().wait_for_item(() => ListFile.start_next()) is :ok(_) {
    ListFile.finish(read(path, load) catch e { :bad("{e}") })
  }
}
