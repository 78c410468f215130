// Sends the victims their signals.
part of jobs

// The oldest process goes first, so that it can't replace the workers that it sees exit.
// Returns the last failure that's worth another try.
fn Job.signal(edit self, kind: unix.SignalKind) -> system.FsError? {
  require not @entry.is_protected

  claim before ProcessControl.signal_exact(pid, start_ticks, _) {
    not (old @entry).is_protected and any process in (old @family).living() {
      process.id.pid == pid and process.id.start_ticks == start_ticks
    }
  }

  // The harm: no stranger is signaled, even one that has taken over a member's pid.
  claim before ProcessControl.signal_exact(pid, start_ticks, _) {
    (old @family).descends_from_root(ProcessId { pid, start_ticks })
  }

  claim before ProcessControl.signal_exact(_, _, sent) { sent == kind }

  // No living member is passed over.
  claim every process in (old @family).living() {
    ProcessControl.signal_exact(process.id.pid, process.id.start_ticks, kind) called
  }

  var failure: system.FsError? = none
  for process in @family.living() {
    answer = ProcessControl.signal_exact(process.id.pid, process.id.start_ticks, kind)
    failure = @note_answer(process.id, answer) else failure
  }

  failure
}

// Only the listed process gets the signal, since its workers would die of it.
fn Job.ask_to_save(edit self) -> system.FsError? {
  require not @entry.is_protected

  claim before ProcessControl.signal_exact(pid, start_ticks, _) {
    not (old @entry).is_protected and (ProcessId { pid, start_ticks }) == (old @family).root
  }

  // The harm: a job never gets a signal that its entry doesn't name, since it might die of it.
  claim before ProcessControl.signal_exact(_, _, kind) { (old @entry).save_signal?.kind == kind }
  claim ProcessControl.signal_exact.calls.size <= 1

  // The wait for a save goes on exactly if the signal was delivered.
  claim if (old self).awaits_save() {
    @awaits_save() == (ProcessControl.signal_exact returned :done)
  }

  edit request = @request() else return none
  root = @family.root
  asked_at = Clock.now()
  answer = if @entry.save_signal is some(signal) and @family.living().any(it => it.id == root) {
    ProcessControl.signal_exact(root.pid, root.start_ticks, signal.kind)
  } else {
    :failed(:missing)  // There's nobody to ask.
  }

  if answer is :done { request.note_sent(asked_at) } else { request.note_undelivered() }
  @note_answer(root, answer)
}

// Returns the failure, if it's worth another try.
fn Job.note_answer(
  edit self,
  id: ProcessId,
  answer: ProcessControl.signal_exact,
) -> system.FsError? {
  match answer {
    :done | :failed(:missing) => {}
    :failed(:denied) => _ = @out_of_reach.add(id)
    :failed(reason) => return reason
  }

  none
}

// Signals each process of the victims, even if that fails for some.
pub fn Jobs.signal(edit self, kind: unix.SignalKind) -> system.FsError? {
  claim before Job.signal(job, sent) { job.is_being_stopped() and sent == kind }
  claim are_same_jobs(@running, old @running)

  var failure: system.FsError? = none
  for edit job in @running {
    if job.is_being_stopped() { failure = job.signal(kind) else failure }
  }

  failure
}

// Sends SIGTERM to each victim that has yet to get it, unless it's waiting for that one to save.
pub fn Jobs.terminate(edit self) -> system.FsError? {
  claim before Job.signal(job, _) { job.is_being_stopped() }
  claim are_same_jobs(@running, old @running)

  // The harm: SIGTERM never cuts short a save that the guard is waiting for.
  claim before Job.signal(job, _) {
    if job.victim?.request is some(request) { request.stage is :saved | :undelivered }
  }

  // A victim that's yet to save holds up no other.
  claim every job in old @running {
    is_due = job.victim?.request?.stage is none | some(:saved | :undelivered)
    if job.victim?.standing is some(:owed_term) and is_due {
      every process in job.family.living() {
        ProcessControl.signal_exact(process.id.pid, process.id.start_ticks, :term) called
      }
    }
  }

  var failure: system.FsError? = none
  for edit job in @running {
    if not job.is_owed_term() or job.awaits_save() { continue }
    failure = job.signal(:term) else failure
    failure = job.signal(:cont) else failure  // A suspended job can't act on a signal.
    if edit job.victim is some(victim) { victim.standing = :had_term }
  }

  failure
}

// No victim that's to save is passed over, so long as its listed process is alive.
spec fn Job.was_tried(self) -> Bool {
  root = @family.root
  if @awaits_save() and @entry.save_signal is some(signal) {
    not @family.living().any(it => it.id == root)
      or ProcessControl.signal_exact(root.pid, root.start_ticks, signal.kind) called
  }
}

// The harm: SIGTERM only waits for a save that its victim has really been asked for.
spec fn Job.only_awaits_if_asked(self) -> Bool {
  root = @family.root
  if @awaits_save() {
    @entry.save_signal is some(signal)
      and ProcessControl.signal_exact(root.pid, root.start_ticks, signal.kind) returned :done
  }
}

// Sends each victim its entry's save_signal, if that has one, and wakes it.
pub fn Jobs.ask_to_save(edit self) -> system.FsError? {
  claim before Job.signal(job, kind) { job.is_being_stopped() and kind is :cont }
  claim before Job.ask_to_save(job) { job.is_being_stopped() }
  claim are_same_jobs(@running, old @running)
  claim every job in old @running { job.was_tried() }
  claim every job in @running { job.only_awaits_if_asked() }

  var failure: system.FsError? = none
  for at, edit job in @running {
    // The jobs whose turn is yet to come haven't changed. Without this, the proof is slow.
    invariant @running.size == (old @running).size
      and every later in at..@running.size { identical(@running[later], (old @running)[later]) }

    // This is about each of the others as it was before its turn.
    invariant every done in 0..at { (old @running)[done].was_tried() }

    // And this is about each as its turn left it.
    invariant every done in @running[..at] { done.only_awaits_if_asked() }

    if not job.awaits_save() { continue }
    failure = job.ask_to_save() else failure
    failure = job.signal(:cont) else failure
  }

  failure
}
