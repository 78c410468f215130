// Stops the victims, and waits until they've exited.
import tasks
import unix
import ./jobs { Jobs }
import ./warnings { Warnings }

const poll_interval = 100ms
const usual_exit_time = 10s  // A large process takes a while to give its memory back.

pub data Outcome {
  killed: List<Text>,     // the victims that outlasted the grace period
  survivors: List<Text>,  // those that have a process which Linux refused to signal
}

pub type Canceled {}

Canceled is Shown {
  fn text(self) -> LogLine { "the wait for the victims was canceled" }
}

type Stopping { names: List<Text>, warnings: Warnings }

// If /proc can't be read, the victims are still taken to be running.
fn Stopping.look(edit self, edit watched: Jobs) {
  watched.update() catch e {
    @warnings.give("can't see whether the victims have exited: {e}")
  }
}

fn Stopping.send(edit self, edit watched: Jobs, kind: unix.SignalKind) {
  if watched.signal(@names, kind) is some(reason) { @warnings.give("a signal failed: {reason}") }
}

// Asks with SIGTERM, and insists with SIGKILL after `grace`. There's no limit on the wait, since
// choosing again while a victim still held its memory would cost more jobs for nothing.
//
// The victims aren't frozen with SIGSTOP first. If that left a stopped process in an orphaned
// group, Linux would hang up the whole group, which may hold a protected job.
pub fn stop(edit watched: Jobs, names: [Text], grace: Duration) -> Outcome {
  claim before Jobs.signal(_, signaled, _) { signaled == names }
  claim if succeeds { watched.stoppable(names).is_empty() }

  var stopping = Stopping { names, warnings: Warnings.new() }, killed = List<Text>()
  stopping.look(edit watched)
  stopping.send(edit watched, :term)
  stopping.send(edit watched, :cont)  // A suspended job can't act on SIGTERM.

  deadline = Clock.monotonic() + grace
  loop {
    left = watched.stoppable(names)
    if left.is_empty() {
      return Outcome { killed, survivors: watched.survivors(names) }
    }

    // SIGKILL is repeated, to reach the children that were forked since the last one.
    if Clock.monotonic() >= deadline {
      stopping.send(edit watched, :kill)
      for name in left { killed.push_unique(name) }
    }

    if Clock.monotonic() >= deadline + usual_exit_time {
      stopping.warnings.give("still waiting for {left.join(", ")} to exit")
    }

    if tasks.sleep(poll_interval) is not :woke { fail Canceled {} }
    stopping.look(edit watched)
  }
}
