// Examines each checkpoint from a task of its own, so that one on a file server that has stopped
// answering holds up nothing else.
//
// A call that's overdue is left to finish, and that checkpoint gets no other meanwhile. Giving the
// call up wouldn't free its thread, so each new try would cost another.
import cores
import io
import tasks
import ./job_list { Entry }
import ./progress { Look }

const answer_limit = 1s

const asked = tasks.Notify.new()  // Each job's task waits on a key that's derived from this.
const settled = tasks.Notify.new()

// A look keeps the processor time from before its checkpoint was examined. Otherwise work that
// followed a save could count as saved.
data Question { look: Look, deadline: MonotonicTime }

// Each of these is by the job's name.
pub type Inquiries {
  open: Map<Text, Question> = Map(),
  overdue: Set<Text> = Set(),
  finished: Map<Text, Look> = Map(),
}

pub shared port Checkpoints = Inquiries { ask, collect, is_open, is_settled, answer }

pub fn Inquiries.new() -> Inquiries { Inquiries {} }

// Asks for the checkpoint's date to be filled in. If an earlier look is still waiting for that,
// this one is dropped.
fn Inquiries.ask(edit self, name: Str, look: Look) {
  if @overdue.has(name) {
    @finished[name] = Look { ..look, is_silent: true }
  } else if not @open.has(name) {
    @open[name] = Question { look, deadline: Clock.monotonic() + answer_limit }
    asked.derive_from_text(name).wake_all()
  }
}

// Takes the looks that have had their answers, or have waited too long.
fn Inquiries.collect(edit self) -> Map<Text, Look> {
  now = Clock.monotonic()
  for name, question in @open {
    if now >= question.deadline {
      _ = @overdue.add(name)
      @finished[name] = Look { ..question.look, is_silent: true }
    }
  }

  @open.retain((_, question) => now < question.deadline)
  replace(edit @finished, Map())
}

fn Inquiries.is_open(self, name: Str) -> Bool { @open.has(name) }

fn Inquiries.is_settled(self) -> Bool { @open.is_empty() }

// An overdue answer is dropped, since there's no telling when it was true.
fn Inquiries.answer(edit self, name: Str, modified: Moment?) {
  _ = @overdue.swap_remove(name)
  if @open.swap_remove(name) is some(question) {
    @finished[name] = Look { ..question.look, checkpoint_modified: modified }
  }

  if @open.is_empty() { settled.wake_all() }
}

// Returns whether every open question was answered in time. It doesn't wait for an overdue one.
pub fn wait_for_answers() -> Bool {
  settled.wait_until(answer_limit, () => Checkpoints.is_settled())
}

// A checkpoint that can't be examined counts as no save, which errs toward keeping its job. This
// blocks for as long as the disk does.
pub fn modified(entry: Entry) -> Moment? {
  stat = io.stat(try entry.checkpoint) catch _ { none }
  stat?.modified.moment()
}

// Runs until it's canceled, if there are any entries.
pub fn answer_questions(entries: [Entry]) {
  _ = tasks.map(entries, entry => {
    while asked.derive_from_text(entry.name).wait_until(() => Checkpoints.is_open(entry.name)) {
      found = cores.without_blocking(() => modified(entry)) catch cores.Interrupted(_) { break }
      Checkpoints.answer(entry.name, found)
    }
  })
}
