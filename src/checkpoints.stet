// Examines the checkpoints, as slow calls. A silent one delays a round by a second when it falls
// silent, and holds an open file. Enough of them leave the others no turn, so those are silent too.
//
// An Errand won't do here. There are many paths, jobs may share one, and the guard asks about them
// all before it waits. So each question has its own deadline, and the answers are collected later.
import cores
import io
import tasks
import ./proc { ProcessId }
import ./progress { Look }
import ./slow_calls { Calls }

const answer_limit = 1s

// The guard needs some 15 for /proc, signals, the list, the record and its runtime.
const reserved_files = 24

const asked = tasks.Notify.new()
const settled = tasks.Notify.new()

// Each job's look, by its first process. A look keeps the processor time from before its checkpoint
// was examined. Otherwise work that followed a save could count as saved.
data Question { looks: Map<ProcessId, Look>, deadline: MonotonicTime }

// Each of these is by the checkpoint's path, since a call on that can outlast the job that asked.
pub type Inquiries {
  calls: Calls<Path> = Calls.new(),
  open: Map<Text, Question> = Map(),  // those that are neither answered nor overdue
  finished: Map<(Text, ProcessId), Look> = Map(),
}

pub shared port Checkpoints = Inquiries { ask, collect, start_next, is_settled, finish }

pub fn Inquiries.new() -> Inquiries { Inquiries {} }

// Asks for the checkpoint's date to be filled in. The look is dropped if the job has an earlier one
// waiting, or the checkpoint is already being examined.
fn Inquiries.ask(edit self, checkpoint: Path, job: ProcessId, look: Look) {
  path = checkpoint.display()
  if edit @open.get(path) is some(question) {
    if @calls.is_unstarted(path) and not question.looks.has(job) { question.looks[job] = look }
  } else if @calls.hand_over(path, checkpoint) {
    deadline = Clock.monotonic() + answer_limit
    @open[path] = Question { looks: Map.of_pairs([(job, look)]), deadline }
    asked.wake_all()
  } else {
    @finished[(path, job)] = Look { ..look, is_silent: true }
  }
}

// Takes the looks that have had their answers, or have waited too long.
fn Inquiries.collect(edit self) -> Map<(Text, ProcessId), Look> {
  now = Clock.monotonic()
  for path, question in @open {
    if now >= question.deadline {
      @calls.mark_overdue(path)
      for job, look in question.looks { @finished[(path, job)] = Look { ..look, is_silent: true } }
    }
  }

  @open.retain((_, question) => now < question.deadline)
  replace(edit @finished, Map())
}

fn Inquiries.start_next(edit self) -> Path? { @calls.start_next() }

fn Inquiries.is_settled(self) -> Bool { @open.is_empty() }

fn Inquiries.finish(edit self, path: Str, modified: Moment?, failure: io.Error? = none) {
  if @calls.finish(path) and @open.swap_remove(path) is some(question) {
    for job, look in question.looks {
      @finished[(copy path, job)] = Look { ..look, checkpoint_modified: modified, failure }
    }
  }

  if @open.is_empty() { settled.wake_all() }
}

// Returns whether every open question was answered in time. It doesn't wait for an overdue one.
pub fn wait_for_answers(patience: Duration = answer_limit) -> Bool {
  settled.wait_until(patience, () => Checkpoints.is_settled())
}

// Returns the checkpoint's date, or why it can't be examined. That counts as no save, which errs
// toward keeping its job. This blocks for as long as the disk does.
pub fn examine(checkpoint: Path) -> (Moment?, io.Error?) {
  claim never uses files except [io.stat]
  claim before io.stat(path) { path == checkpoint }

  stat = io.stat(checkpoint) catch e { return (none, e) }
  (stat?.modified.moment(), none)
}

// Runs until it's canceled. Each call holds a file for as long as it waits, so only so many are
// made at once. A question that gets no turn in time is overdue like any other.
pub fn answer_questions(spare_files: Int) {
  tasks.workers(
    max_tasks: max(spare_files - reserved_files, 1),
    () => asked.wait_for_item(() => Checkpoints.start_next()),
    path => {
      (modified, failure) = cores.without_blocking(() => examine(path)) catch cores.Interrupted(_) {
        return
      }

      Checkpoints.finish(path.display(), modified, failure)
    },
  )
}
