// Any call on a file server may never return. So the rounds make none themselves. They hand it over
// to a worker, wait a while, and then carry on without the answer.
//
// A call that's overdue is left to finish, and its path gets no other meanwhile. Giving it up
// wouldn't free its thread, so each new try would cost another.
import tasks

// The calls that have been handed over, by path. Each takes a Q, its question.
pub type Calls<Q: Owned> { unstarted: Map<Text, Q> = Map(), overdue: Set<Text> = Set() }

pub fn Calls.new<Q: Owned>() -> Calls<Q> { Calls {} }

// Returns false while a call on that path is overdue. The asker then doesn't wait, so a silence
// only delays the round in which it begins.
pub fn Calls.hand_over(edit self, path: Str, take question: Q) -> Bool {
  if @overdue.has(path) { return false }
  @unstarted[path] = question
  true
}

pub fn Calls.is_unstarted(self, path: Str) -> Bool { @unstarted.has(path) }

pub fn Calls.start_next(edit self) -> Q? {
  for path, _ in @unstarted { return @unstarted.swap_remove(copy path) }
  none
}

pub fn Calls.mark_overdue(edit self, path: Str) { _ = @overdue.add(path) }

// Returns whether the answer counts. An overdue one doesn't, since there's no telling when it was
// true. Nor does one to an earlier question, since the file may have changed after it.
pub fn Calls.finish(edit self, path: Str) -> Bool {
  was_overdue = @overdue.swap_remove(path)
  not was_overdue and not @is_unstarted(path)
}

// The calls on a single file, for one asker who waits for each answer, which is an A. Each user
// makes its own port of this. It can't be a `port type`, since the list's answers hold paths.
pub type Errand<Q: Owned, A: Owned> { calls: Calls<Q>, answer: A?, changed: tasks.Notify }

const the_file = ""  // An errand has no other, so it needs no path.

pub fn Errand.new<Q: Owned, A: Owned>() -> Errand<Q, A> {
  Errand { calls: Calls.new(), answer: none, changed: tasks.Notify.new() }
}

// It's woken when a call is handed over, and when one finishes.
pub fn Errand.changed(self) -> tasks.Notify { @changed }

pub fn Errand.hand_over(edit self, take question: Q) -> Bool {
  if not @calls.hand_over(the_file, question) { return false }
  @answer = none
  @changed.wake_all()
  true
}

pub fn Errand.start_next(edit self) -> Q? { @calls.start_next() }

pub fn Errand.finish(edit self, take answer: A) {
  if @calls.finish(the_file) { @answer = answer }
  @changed.wake_all()
}

pub fn Errand.has_answer(self) -> Bool { @answer is not none }

// Ends the wait. If there's no answer yet, the call is overdue.
pub fn Errand.take_answer(edit self) -> A? {
  if @answer is none { @calls.mark_overdue(the_file) }
  @answer.take()
}
