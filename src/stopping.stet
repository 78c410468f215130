// Stops the victims, and waits until they've exited.
import system
import tasks
import ./checkpoints
import ./follower { Follower }
import ./jobs { Jobs }
import ./list_file
import ./record { Record }
import ./scribe
import ./warnings { Warnings }

const poll_interval = 100ms
const rescue_notice = 2s  // A list that's saved this long before the grace ends is always in time.
const usual_exit_time = 10s  // A large process takes a while to give its memory back.

pub data Outcome {
  killed: List<Text>,          // the victims that outlasted the grace period
  survivors: List<Text>,       // those that have a process which Linux refused to signal
  spared: List<Text>? = none,  // those that the list protected or dropped, if it's followed
  saved: List<Text>? = none,   // those that were asked and then saved, if any had a save_signal
}

pub type Canceled {}

Canceled is Shown {
  fn text(self) -> LogLine { "the wait for the victims was canceled" }
}

type Stopping { warnings: Warnings }

// If /proc can't be read, the victims are still taken to be running.
fn Stopping.update_victims(edit self, edit watched: Jobs) {
  watched.update_processes_and_progress() catch e {
    if not tasks.is_canceled() {
      @warnings.give("can't see whether the victims have exited: {e}")
    }
  }

  watched.look_for_saves()
}

fn Stopping.warn_of(edit self, failure: system.FsError?) {
  if failure is some(reason) { @warnings.give("a signal failed: {reason}") }
}

// Asks with SIGTERM, and insists with SIGKILL after `grace`. There's no limit on the wait, since
// choosing again while a victim still held its memory would cost more jobs for nothing.
//
// A victim with a save_signal gets that first, and SIGTERM only once it has saved. If it can't be
// asked, it gets SIGTERM at once.
//
// The victims aren't frozen with SIGSTOP first. If that left a stopped process in an orphaned
// group, Linux would hang up the whole group, which may hold a protected job.
pub fn stop(
  edit watched: Jobs,
  names: [Text],
  grace: Duration,
  edit list: Follower,
  log: Record,
) -> Outcome {
  claim before Jobs.begin_stop(_, marked) { marked == names }
  claim before Jobs.signal(signaled, _) { signaled.has_victims_only_in(names) }
  claim before Jobs.terminate(signaled) { signaled.has_victims_only_in(names) }
  claim before Jobs.ask_to_save(signaled) { signaled.has_victims_only_in(names) }
  claim before Jobs.end_stop(ending) { Jobs.begin_stop called and ending.stoppable().is_empty() }
  claim if succeeds { Jobs.end_stop called and list.has_recorded_all() }
  claim before Jobs.end_stop(ending) { (old list).is_on or ending.has_stopped(names) }

  // A spared victim isn't marked again, and from the first SIGKILL no list is taken up.
  claim Jobs.begin_stop.calls.size <= 1
  claim before Jobs.adopt(_, _, _) { not Jobs.signal(kind: :kill) called }

  // The victims are asked to save once, going by the entries that they had at the choice.
  claim Jobs.ask_to_save.calls.size <= 1
  claim before Jobs.ask_to_save(asked) {
    not Jobs.adopt called and asked.has_same_list(old watched)
  }

  claim before jobs.Job.signal(_, kind) { kind is :term | :cont | :kill }

  // SIGTERM only goes by way of Jobs.terminate, whose first call doesn't wait for any checkpoint.
  claim before Jobs.signal(_, kind) { kind is :kill }
  claim before checkpoints.wait_for_answers(_) { Jobs.terminate returned _ }

  // A victim that couldn't be asked has its SIGTERM before the stop waits any longer.
  claim before Stopping.wait_through_grace(_) {
    after Jobs.ask_to_save(_) returned _ { Jobs.terminate returned _ }
  }

  var stopping = Stopping { warnings: Warnings.new() }, killed = List<Text>()
  watched.begin_stop(names)
  stopping.update_victims(edit watched)
  stopping.warn_of(watched.terminate())

  deadline = Clock.monotonic() + grace
  if watched.awaits_save() {
    // The choice may be seconds old, and a save since then is no answer to the request.
    _ = checkpoints.wait_for_answers(min(poll_interval, grace))
    watched.collect_answers()
    stopping.warn_of(watched.ask_to_save())
    stopping.warn_of(watched.terminate())
  }

  // No list has been taken up yet. Without this step, the next loop's proof runs out of time.
  prove watched.has_as_victims(names) and watched.has_victims_only_in(names)
  stopping.wait_through_grace(edit watched, deadline, edit list, log)
  loop {
    // The victims are the named jobs, less any that a list has spared.
    invariant watched.has_victims_only_in(names)
    invariant (old list).is_on or watched.has_as_victims(names)

    left = watched.stoppable()
    if left.is_empty() { break }

    // SIGKILL is repeated, to reach the children that were forked since the last one.
    stopping.warn_of(watched.signal(:kill))
    for name in left { killed.push_unique(name) }
    list.record(log)

    if Clock.monotonic() >= deadline + usual_exit_time {
      stopping.warnings.give("still waiting for {left.join(", ")} to exit")
    }

    wait_to_poll()
    stopping.update_victims(edit watched)
  }

  collect_last_saves(edit watched)
  list.record(log)
  spared = if list.is_on { some(watched.spared_names()) } else { none }
  outcome = Outcome { killed, survivors: watched.survivors(), spared, saved: watched.saved_names() }
  watched.end_stop()
  outcome
}

// A victim may have saved just before it exited. A call on its checkpoint that was already under
// way can't show that, so there may have to be another.
fn collect_last_saves(edit watched: Jobs) {
  claim watched.has_same_processes(old watched)

  for _ in 0..2 {
    if not watched.needs_another_look() { return }
    watched.look_for_saves()
    _ = checkpoints.wait_for_answers()
    watched.collect_answers()
  }
}

fn wait_to_poll() {
  if tasks.sleep(poll_interval) is not :woke { fail Canceled {} }
}

// Follows the list until the grace ends, or until even the spared victims have exited.
fn Stopping.wait_through_grace(
  edit self,
  edit watched: Jobs,
  deadline: MonotonicTime,
  edit list: Follower,
  log: Record,
) {
  claim every names: List<Text> {
    if (old watched).has_victims_only_in(names) { watched.has_victims_only_in(names) }
  }

  // Only a list can spare a victim.
  claim every names: List<Text> {
    if not (old list).is_on and (old watched).has_as_victims(names) {
      watched.has_as_victims(names)
    }
  }

  while not watched.stoppable().is_empty() or watched.has_spared_left() {
    invariant list.is_on == (old list).is_on

    time_left = deadline - Clock.monotonic()
    has_seen_rescues = list.has_caught_up_since(deadline - rescue_notice)
    if time_left <= 0s and has_seen_rescues { return }

    // Neither the record nor the list may put off SIGKILL, unless a rescue could be missed.
    if time_left >= scribe.write_limit {
      list = @poll_during(edit watched, () => recorded(list, log))
    }

    wait_to_poll()
    if list.is_on {
      now = Clock.monotonic()
      patience = if has_seen_rescues { deadline - now } else { forever }
      answer = @poll_during(edit watched, () => list_file.read_in_time(patience))
      if answer is some(found) { list.take_up(edit watched, found, now) }
    }

    @poll(edit watched)
  }
}

// A task can't edit what it captures, so it records from a copy.
fn recorded(take list: Follower, log: Record) -> Follower {
  claim result.is_on == (old list).is_on

  list.record(log)
  list
}

fn Stopping.poll(edit self, edit watched: Jobs) {
  claim watched.has_same_victims(old watched)

  @update_victims(edit watched)
  @warn_of(watched.terminate())
}

// Keeps a slow list or record from putting off the SIGTERM that follows a save.
fn Stopping.poll_during<T>(edit self, edit watched: Jobs, wait: concurrent fn() -> T) -> T {
  claim watched.has_same_victims(old watched)

  (_, result) = tasks.race(
    () => while tasks.sleep(poll_interval) is :woke {
      if watched.awaits_save() { @poll(edit watched) }
    },
    wait,
  )

  result
}
