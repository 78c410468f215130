// Reads the list again whenever it's asked to, from a thread of its own, so that a file server that
// has stopped answering holds up nothing else. A task wouldn't do: settings.load looks the path up
// on its caller's thread, even inside cores.without_blocking.
//
// A read that's overdue is left to finish, and no other begins meanwhile.
import cli
import io
import settings
import tasks
import ./job_list { Entry, JobList }

const answer_limit = 1s

// No real list this long could be read in time, and trying could run the guard out of memory.
const max_bytes = 64 << 20

const asked = tasks.Notify.new()
const answered = tasks.Notify.new()

pub data SavedList { entries: List<Entry>, written: Moment }

pub type Answer = read(SavedList) | bad(reason: Text) | silent

pub type Tray { is_asked: Bool = false, is_overdue: Bool = false, answer: Answer? = none }

pub locked port ListFile = Tray { ask, start, finish, has_answer, take_answer }

pub fn Tray.new() -> Tray { Tray {} }

fn Tray.ask(edit self) {
  if @is_overdue {
    @answer = :silent
  } else {
    self = Tray { is_asked: true }
    asked.wake_all()
  }
}

fn Tray.start(edit self) -> Bool { replace(edit @is_asked, false) }

// An answer to an earlier question is dropped, since the list may have been saved after it.
fn Tray.finish(edit self, take answer: Answer) {
  if not @is_overdue and not @is_asked { @answer = answer }
  @is_overdue = false
  answered.wake_all()
}

fn Tray.has_answer(self) -> Bool { @answer is not none }

fn Tray.take_answer(edit self, is_due: Bool) -> Answer? {
  if @answer is not none or not is_due { return @answer.take() }
  @is_overdue = true
  :silent
}

// Returns what the list holds now, or none if `patience` runs out before the answer is due. Only
// the first question of a silence waits.
pub fn read_in_time(patience: Duration = forever) -> Answer? {
  if patience <= 0s { return none }
  ListFile.ask()
  _ = answered.wait_until(min(patience, answer_limit), () => ListFile.has_answer())
  ListFile.take_answer(patience >= answer_limit)
}

pub fn stat_of(list: Path) -> io.Stat {
  claim never uses files except [io.stat]
  claim before io.stat(path) { path == list }

  io.stat(list) else fail io.error(list, :missing)
}

// The entries have to go with their own date, which says whether a pid may have been reused. So
// they're read again if the list was saved meanwhile.
fn read(path: Path, load: fn() -> JobList fails settings.Invalid | cli.Error) -> Answer {
  loop {
    stat = stat_of(path)
    if stat.kind is :char_device | :block_device { fail io.error(path, :not_file) }
    if stat.size > max_bytes { fail io.error(path, :too_large) }

    // A wait for a pipe would outlast the pipe's replacement, and costs no thread to give up.
    wait_limit = if stat.kind is :pipe { answer_limit * 2 } else { forever }
    answer = {
      list = tasks.limit_waits(wait_limit, load)
      Answer.read(SavedList { entries: list.jobs, written: stat.modified.moment() })
    } catch e {
      :bad("{e}")
    }

    if stat_of(path) == stat { return answer }
  }
}

// Runs until it's canceled, and blocks its thread for as long as the disk does.
pub fn answer_questions(path: Path, load: fn() -> JobList fails settings.Invalid | cli.Error) {
  while asked.wait_until(() => ListFile.start()) {
    ListFile.finish(read(path, load) catch e { :bad("{e}") })
  }
}
