// The jobs that are being watched: finding them, keeping up with them and measuring them.
import io
import system
import unix
import ./checkpoints { Checkpoints }
import ./family { Family, ProcessTable }
import ./job_list { Change, Entry, Roster }
import ./kernel { Residency }
import ./memory
import ./proc { ProcessId }
import ./progress { Basis, Look, Progress }
import ./saving { SaveRequest }
import ./victims { Reading }

// A list that can't be followed without the risk of stopping the wrong process.
pub type UnsafeList =
  | newer_than_list(job: Text)
  | overlap(outer: Text, inner: Text)
  | shared_process(job: Text, other: Text)
  | holds_guard(job: Text)

UnsafeList is Shown {
  fn text(self) -> LogLine {
    match self {
      :newer_than_list(job) =>
        "the process for {job} started after the list was written, so its pid may have been reused"
      :overlap(outer, inner) => "{inner} is part of {outer}, so list only one of them"
      :shared_process(job, other) => "{job} shares a process with {other}, so list only one of them"
      :holds_guard(job) => "the guard itself is part of {job}"
    }
  }
}

pub data Measurement { reading: Reading, pid: Int, basis: Basis }

type Job {
  entry: Entry,
  family: Family,
  progress: Progress,
  out_of_reach: Set<ProcessId> = Set(),  // the processes that Linux has refused to signal
  is_victim: Bool = false,               // It's being stopped, and hasn't been spared.
  has_had_term: Bool = false,            // in this stop
  request: SaveRequest? = none,          // for a victim whose entry had a save_signal at the choice
}
  claim @family.root.pid == @entry.pid

// No process is in two of the running jobs.
pub type Jobs {
  listed: Roster,  // the list in force, even the entries that have ended or were skipped
  running: List<Job>,
  spared: List<Job> = [],  // copies of this stop's spared victims, which are only waited for
  ended: List<Job> = [],  // this stop's victims that had a request, and have exited
  dropped: Set<ProcessId> = Set(),  // what's left of the jobs whose entries have gone
  processes: ProcessTable,  // the whole machine's, as of the last update
}
  // So a job that the list doesn't have is never measured or signaled, and each of the others has
  // the list's importance and protection.
  claim every job in @running { @listed.has(job.entry) }

// Leaves out the checkpoint.
fn look_at(processes: Family) -> Look {
  processor_ms = Size(processes.processor_ms())
  age = kernel.age_of(processes.root)
  Look { at: Clock.now(), age, processor_ms }
}

// Ties the entry to the process that has its pid now, or returns none if it isn't running.
fn Job.find(entry: Entry, written: Moment, processes: ProcessTable) -> Job? {
  root = try processes.with_pid(entry.pid)
  if root.state is :exited { return none }
  if Clock.now() - kernel.age_of(root.id) > written + progress.file_time_slack {
    fail UnsafeList.newer_than_list(entry.name)
  }

  members = Family.new(root.id, processes)
  Job { entry, family: members, progress: Progress.unexamined(look_at(members)) }
}

fn warn_of_skip(entry: Entry) { Log.line("{entry.name} isn't running") }

fn warn_of_checkpoint(entry: Entry, failure: io.Error?) {
  if failure is some(e) { Log.line("can't see the checkpoint of {entry.name}: {e}") }
}

// Finds the jobs at the start, and waits for their checkpoints. `written` is when the list was
// saved.
pub fn Jobs.find(entries: [Entry], written: Moment) -> Jobs {
  listed = Roster.new(entries)
  processes = ProcessTable.new(kernel.processes())
  var running = List<Job>()
  for entry in listed.entries() {
    (modified, failure) = entry.checkpoint.map(path => checkpoints.examine(path)) else (none, none)
    warn_of_checkpoint(entry, failure)
    var job = Job.find(entry, written, processes) else {
      warn_of_skip(entry)
      continue
    }

    job.progress.update(Look { ..look_at(job.family), checkpoint_modified: modified })
    running.push(job)
  }

  check_apart(running)
  Jobs { listed, running, processes }
}

spec fn Job.follows(self, before: Job) -> Bool {
  @entry.name == before.entry.name
    and @family.root == before.family.root
    and (before.is_victim or not @is_victim)
}

// Puts a later list in force, or else fails and takes up no part of it. A victim that it protects
// or drops is spared. It asks about the checkpoints, but doesn't wait for the answers.
pub fn Jobs.adopt(edit self, entries: [Entry], written: Moment) -> Change {
  claim if fails {
    identical(@listed, old @listed) and are_same_jobs(@running, old @running)
  }

  claim if succeeds and not result.is_empty() { identical(@listed, Roster.new(entries)) }

  // The harm: an old entry never comes to stand for another process, and no job becomes a victim.
  claim every job in @running {
    if job.is_victim or (old @listed).by_name.get(job.entry.name)?.pid == job.entry.pid {
      any before in old @running { job.follows(before) }
    }
  }

  claim if succeeds and not result.is_empty() {
    every job in @running { not (job.is_victim and job.entry.is_protected) }
  }

  listed = Roster.new(entries)
  change = @listed.change_to(listed)
  if change.is_empty() { return change }

  // A job that started just before the list was saved isn't in the last listing. If there's no new
  // entry to check, a /proc that can't be read mustn't keep a job from being protected.
  new_entries = listed.without(@listed)
  @collect_answers()
  @update_processes() catch e {
    if not new_entries.is_empty() { fail e }
  }

  kept = jobs_kept_by(listed, @running)
  (found, skipped) = find_new_jobs(new_entries, written, @processes)
  check_apart(found)
  check_apart_from(found, kept)

  for job in @running {
    later = listed.counterpart(job.entry)
    if later is none { @dropped.extend(job.family.ids()) }
    if job.is_victim and later?.is_protected != false { @spared.push(job) }
  }

  @listed = listed
  @running = kept + found
  @update_progress()
  for entry in skipped { warn_of_skip(entry) }
  change
}

fn jobs_kept_by(listed: Roster, jobs: [Job]) -> List<Job> {
  claim every job in result {
    listed.has(job.entry)
      and not (job.is_victim and job.entry.is_protected)
      and any before in jobs { job.follows(before) }
  }

  // No job that stays is lost, and a victim stays one unless it's protected.
  claim every before in jobs {
    if listed.counterpart(before.entry) is some(entry) {
      any job in result {
        job.entry == entry
          and identical(job.family, before.family)
          and job.is_victim == (before.is_victim and not entry.is_protected)
      }
    }
  }

  var kept = List<Job>()
  for job in jobs {
    if listed.counterpart(job.entry) is some(entry) { kept.push(job.with_entry(entry)) }
  }

  kept
}

// Also returns the entries that aren't running.
fn find_new_jobs(
  entries: [Entry],
  written: Moment,
  processes: ProcessTable,
) -> (List<Job>, List<Entry>) {
  claim if succeeds {
    every job in result.0 { entries.has(job.entry) and not job.is_victim }
  }

  var found = List<Job>(), skipped = List<Entry>()
  for entry in entries {
    if Job.find(entry, written, processes) is some(job) {
      found.push(job)
    } else {
      skipped.push(entry)
    }
  }

  (found, skipped)
}

fn Job.with_entry(self, entry: Entry) -> Job {
  proved require entry.pid == @entry.pid

  var job = Job { ..self, entry, is_victim: @is_victim and not entry.is_protected }
  if not job.is_victim { job.request = none }  // A spared victim's copy keeps it.
  if edit job.request is some(request) and entry.checkpoint is some(path) { request.move_to(path) }
  if not entry.has_same_checkpoint(@entry) { job.progress = Progress.unexamined(look_at(@family)) }
  job
}

fn check_apart(jobs: [Job]) {
  for outer in jobs {
    name = outer.entry.name
    if outer.family.has_pid(Process.pid()) { fail UnsafeList.holds_guard(name) }
    for inner in jobs {
      if inner.entry.name != name and outer.family.has_pid(inner.entry.pid) {
        fail UnsafeList.overlap(name, inner.entry.name)
      }
    }
  }
}

// The older jobs may have orphans, so it isn't enough to look for each one's first process.
fn check_apart_from(found: [Job], older: [Job]) {
  owners = Map.of_pairs(older.flat_map(job => job.family.ids().map(id => (id, job.entry.name))))
  for job in found {
    if job.family.ids().filter_map(id => owners.get(id)).min() is some(owner) {
      fail UnsafeList.shared_process(job.entry.name, owner)
    }
  }
}

pub fn Jobs.is_empty(self) -> Bool { @running.is_empty() }

// The harm: a job is never tied to another process than the one that had its pid when it was
// listed.
spec fn are_same_jobs(jobs: [Job], earlier: [Job]) -> Bool {
  every job in jobs {
    any before in earlier {
      job.entry.name == before.entry.name
        and job.entry.is_protected == before.entry.is_protected
        and job.is_victim == before.is_victim
        and job.family.root == before.family.root
    }
  }
}

// Catches up with each job's processes, and forgets the jobs that have ended. It asks about their
// checkpoints, but doesn't wait for the answers.
pub fn Jobs.update(edit self) {
  claim are_same_jobs(@running, old @running)

  @collect_answers()
  @update_processes()
  @update_progress()
}

pub fn Jobs.update_processes(edit self) {
  claim are_same_jobs(@running, old @running)
  claim if succeeds {
    every job in @running { not job.has_ended() }
  }

  @processes = ProcessTable.new(kernel.processes())
  @dropped.retain(id => @processes.with_pid(id.pid)?.id == id)

  // A job that adopts the orphan of a dropped or spared one mustn't get it signaled.
  var taken = Set.of(@running.flat_map(job => job.family.ids()))
  taken.add_all(@dropped)
  for job in @spared { taken.extend(job.family.ids()) }

  for edit job in @running { job.update_processes(@processes, taken) }
  for edit job in @spared { job.update_processes(@processes, taken) }
  @ended.append(@running.filter(job => job.request is not none and job.has_ended()))
  @running.retain(job => not job.has_ended())
}

fn Job.has_ended(self) -> Bool { @family.living().is_empty() }

fn Job.update_processes(edit self, processes: ProcessTable, taken: Set<ProcessId>) {
  @family.update(processes, taken)
  if @has_ended() and edit @request is some(request) { request.note_exit(Clock.now()) }
}

fn Jobs.update_progress(edit self) {
  claim are_same_jobs(@running, old @running)

  for edit job in @running {
    look = look_at(job.family)
    if job.entry.checkpoint is some(path) {
      Checkpoints.ask(path, job.family.root, look)
    } else {
      job.progress.update(look)
    }
  }
}

// Catches up with the saves that the checkpoints have shown so far.
pub fn Jobs.collect_answers(edit self) {
  claim are_same_jobs(@running, old @running)

  looks = Checkpoints.collect()
  for edit job in @spared { job.update_request(looks) }
  for edit job in @ended { job.update_request(looks) }
  for edit job in @running {
    job.update_request(looks)
    path = job.entry.checkpoint else continue
    look = looks.get((path.display(), job.family.root)) else continue
    if look.is_silent and not job.progress.is_silent() {
      name = system.unquoted_line(job.entry.name)
      Log.line("the checkpoint of {name} isn't answering, and counts as no save until it does")
    }

    if not job.progress.is_examined { warn_of_checkpoint(job.entry, look.failure) }
    job.progress.update(look)
  }
}

fn Job.update_request(edit self, looks: Map<(Text, ProcessId), Look>) {
  edit request = @request else return
  request.update(looks.get((request.checkpoint.display(), @family.root)) else return)
}

fn Job.awaits_save(self) -> Bool { @request is some(request) and request.holds_back_sigterm() }

pub fn Jobs.awaits_save(self) -> Bool { @running.any(job => job.awaits_save()) }

// Asks about the checkpoints that have yet to show a new save, but doesn't wait for the answers.
pub fn Jobs.look_for_saves(self) {
  for job in @running { job.look_for_save() }
  for job in @spared { job.look_for_save() }
  for job in @ended { job.look_for_save() }
}

fn Job.look_for_save(self) {
  if @request is some(request) and request.needs_another_look() {
    Checkpoints.ask(request.checkpoint, @family.root, look_at(@family))
  }
}

// This stop's requests, each with its victim's name.
fn Jobs.requests(self) -> List<(Text, SaveRequest)> {
  requests_of(@running) + requests_of(@spared) + requests_of(@ended)
}

fn requests_of(jobs: [Job]) -> List<(Text, SaveRequest)> {
  jobs.filter_map(job => (job.entry.name, try job.request))
}

pub fn Jobs.has_open_request(self) -> Bool {
  @requests().any(((_, request)) => request.needs_another_look())
}

// The victims that were asked and then saved, or none if no victim had a save_signal.
pub fn Jobs.saved_names(self) -> List<Text>? {
  requests = @requests()
  if requests.is_empty() { return none }
  answered = requests.filter(((_, request)) => request.has_saved())
  answered.map(((name, _)) => name).sorted()
}

spec fn resident_bytes(jobs: [Job], resident: Residency) -> Int {
  jobs.sum(job => resident.of_all(job.family.living()))
}

// A quick figure that's never less than the total of `measure`. The two claims meet at
// `resident_bytes`.
pub fn Jobs.memory_ceiling(self) -> Int {
  claim every resident: Residency {
    if succeeds and kernel.ceilings_cover(resident) { result >= resident_bytes(@running, resident) }
  }

  var total = 0
  for job in @running { total += memory.ceiling_bytes(job.family.living()) }

  total
}

spec fn Measurement.is_of(self, entry: Entry) -> Bool {
  @reading.name == entry.name
    and @reading.importance == entry.importance
    and @reading.is_protected == entry.is_protected
}

fn Job.measure(self, processes: ProcessTable) -> Measurement {
  claim if succeeds { result.is_of(@entry) and result.pid == @entry.pid }
  claim every resident: Residency {
    if succeeds and kernel.shares_are_within(resident) {
      result.reading.memory_bytes <= resident.of_all(@family.living())
    }
  }

  living = @family.living()
  memory_bytes = memory.private_bytes(living, processes)
  can_signal = living.all(it => not @out_of_reach.has(it.id) and kernel.can_signal(it))
  @measurement(memory_bytes, can_signal)
}

fn Job.measurement(self, memory_bytes: Size, can_signal: Bool) -> Measurement {
  (unsaved_ms, basis) = @progress.unsaved()
  reading = Reading {
    name: @entry.name,
    memory_bytes,
    unsaved_ms,
    importance: @entry.importance,
    is_protected: @entry.is_protected,
    can_signal,
  }

  Measurement { reading, pid: @entry.pid, basis }
}

pub fn Jobs.measure(self) -> List<Measurement> {
  // Each job has one reading, under the name by which it would be stopped.
  claim if succeeds {
    result.size == @running.size and every at, job in @running { result[at].is_of(job.entry) }
  }

  claim every resident: Residency {
    if succeeds and kernel.shares_are_within(resident) {
      result.sum(job => job.reading.memory_bytes) <= resident_bytes(@running, resident)
    }
  }

  var measured = List<Measurement>()
  for job in @running { measured.push(job.measure(@processes)) }

  measured
}

spec fn has_reading_for(measured: [Measurement], entry: Entry) -> Bool {
  any it in measured { it.reading.name == entry.name and it.pid == entry.pid }
}

fn by_name_and_pid(measured: [Measurement]) -> Map<(Text, Int), Reading> {
  claim every it in measured { result.has((it.reading.name, it.pid)) }
  claim every key, reading in result {
    any it in measured { it.reading == reading and key == (it.reading.name, it.pid) }
  }

  Map.of(measured, it => ((it.reading.name, it.pid), it.reading))
}

// Measures the jobs that the list has added since the others were.
pub fn Jobs.measure_added(self, measured: [Measurement]) -> List<Measurement> {
  // Between them, the two lists cover every job.
  claim if succeeds {
    every job in @running {
      has_reading_for(measured, job.entry) or has_reading_for(result, job.entry)
    }
  }

  readings = by_name_and_pid(measured)
  var added = List<Measurement>()
  for job in @running {
    if not readings.has((job.entry.name, job.entry.pid)) { added.push(job.measure(@processes)) }
  }

  added
}

spec fn is_lowered(current: Measurement, job: Job, measured: [Measurement]) -> Bool {
  any memory.ceiling_bytes(members) returned ceiling {
    members == job.family.living() and any earlier in measured {
      earlier.reading.name == job.entry.name
        and current.reading.memory_bytes == min(earlier.reading.memory_bytes, ceiling)
    }
  }
}

// Measuring a large pool takes seconds, so its readings may be out of date by the end, and another
// try would be no better. This is quick. It leaves out the jobs that have ended or been dropped,
// and holds each of the others to its ceiling and to its entry in the list in force.
pub fn Jobs.recheck(edit self, measured: [Measurement]) -> List<Measurement> {
  claim before memory.ceiling_bytes(_) { Jobs.update_processes returned _ }

  // Each job that's left keeps its one reading, under the name by which it would be stopped.
  claim if succeeds {
    result.map(it => it.reading.name)
      == @running.filter(job => has_reading_for(measured, job.entry)).map(job => job.entry.name)
  }

  // The harm: no reading is of a job that has ended, goes by an older list, or has more memory than
  // its job's processes were just found to have.
  claim if succeeds {
    every it in result {
      any job in @running {
        not job.has_ended() and it.is_of(job.entry) and is_lowered(it, job, measured)
      }
    }
  }

  @update_processes()  // The ceiling has to cover a worker that has replaced a measured one.

  readings = by_name_and_pid(measured)
  var current = List<Measurement>()
  for job in @running {
    earlier = readings.get((job.entry.name, job.entry.pid)) else continue
    memory_bytes = min(earlier.memory_bytes, memory.ceiling_bytes(job.family.living()))
    current.push(job.measurement(Size(memory_bytes), earlier.can_signal))
  }

  current
}

// The oldest process goes first, so that it can't replace the workers that it sees exit.
// Returns the last failure that's worth another try.
fn Job.signal(edit self, kind: unix.SignalKind) -> system.FsError? {
  require not @entry.is_protected

  claim before ProcessControl.signal_exact(pid, start_ticks, _) {
    not (old @entry).is_protected and any process in (old @family).living() {
      process.id.pid == pid and process.id.start_ticks == start_ticks
    }
  }

  // The harm: no stranger is signaled, even one that has taken over a member's pid.
  claim before ProcessControl.signal_exact(pid, start_ticks, _) {
    (old @family).descends_from_root(ProcessId { pid, start_ticks })
  }

  claim before ProcessControl.signal_exact(_, _, sent) { sent == kind }

  // No living member is passed over.
  claim every process in (old @family).living() {
    ProcessControl.signal_exact(process.id.pid, process.id.start_ticks, kind) called
  }

  var failure: system.FsError? = none
  for process in @family.living() {
    answer = ProcessControl.signal_exact(process.id.pid, process.id.start_ticks, kind)
    failure = @note_answer(process.id, answer) else failure
  }

  failure
}

// Only the listed process gets the signal, since its workers would die of it.
fn Job.ask_to_save(edit self) -> system.FsError? {
  require not @entry.is_protected

  claim before ProcessControl.signal_exact(pid, start_ticks, _) {
    not (old @entry).is_protected and (ProcessId { pid, start_ticks }) == (old @family).root
  }

  // The harm: a job never gets a signal that its entry doesn't name, since it might die of it.
  claim before ProcessControl.signal_exact(_, _, kind) { (old @entry).save_signal?.kind == kind }
  claim ProcessControl.signal_exact.calls.size <= 1

  // The wait for a save goes on exactly if the signal was delivered.
  claim if (old self).awaits_save() {
    @awaits_save() == (ProcessControl.signal_exact returned :done)
  }

  edit request = @request else return none
  root = @family.root
  asked_at = Clock.now()
  answer = if @entry.save_signal is some(signal) and @family.living().any(it => it.id == root) {
    ProcessControl.signal_exact(root.pid, root.start_ticks, signal.kind)
  } else {
    :failed(:missing)  // There's nobody to ask.
  }

  if answer is :done { request.note_sent(asked_at) } else { request.note_undelivered() }
  @note_answer(root, answer)
}

// Returns the failure, if it's worth another try.
fn Job.note_answer(
  edit self,
  id: ProcessId,
  answer: ProcessControl.signal_exact,
) -> system.FsError? {
  match answer {
    :done | :failed(:missing) => {}
    :failed(:denied) => _ = @out_of_reach.add(id)
    :failed(reason) => return reason
  }

  none
}

// Marks the named jobs as victims. From then on a name won't do, since a later list may give it to
// another process.
pub fn Jobs.begin_stop(edit self, names: [Text]) {
  claim every job in @running { job.is_victim == names.has(job.entry.name) }

  // Each victim is owed a SIGTERM, and waits for a save exactly if its entry names a signal.
  claim every job in @running {
    if job.is_victim {
      not job.has_had_term and job.awaits_save() == (job.entry.save_signal is not none)
    }
  }

  for edit job in @running {
    job.is_victim = names.has(job.entry.name)
    job.has_had_term = false
    job.request = if job.is_victim { job.new_request() } else { none }
  }
}

fn Job.new_request(self) -> SaveRequest? {
  if @entry.save_signal is none { return none }
  SaveRequest.new(try @entry.checkpoint, @progress, Clock.now())
}

pub spec fn Jobs.has_victims_only_in(self, names: [Text]) -> Bool {
  every job in @running { not job.is_victim or names.has(job.entry.name) }
}

pub spec fn Jobs.has_as_victims(self, names: [Text]) -> Bool {
  every job in @running { job.is_victim or not names.has(job.entry.name) }
}

pub spec fn Jobs.has_stopped(self, names: [Text]) -> Bool {
  every job in @running {
    not names.has(job.entry.name)
      or every process in job.family.living() { job.out_of_reach.has(process.id) }
  }
}

// No job has become a victim since `earlier`, and none has stopped being one.
pub spec fn Jobs.has_same_victims(self, earlier: Jobs) -> Bool {
  are_same_jobs(@running, earlier.running)
}

pub spec fn Jobs.has_same_list(self, earlier: Jobs) -> Bool { identical(@listed, earlier.listed) }

pub fn Jobs.end_stop(edit self) {
  for edit job in @running {
    job.is_victim = false
    job.request = none
  }

  @spared.clear()
  @ended.clear()
}

// Signals each process of the victims, even if that fails for some.
pub fn Jobs.signal(edit self, kind: unix.SignalKind) -> system.FsError? {
  claim before Job.signal(job, sent) { job.is_victim and sent == kind }
  claim are_same_jobs(@running, old @running)

  var failure: system.FsError? = none
  for edit job in @running {
    if job.is_victim { failure = job.signal(kind) else failure }
  }

  failure
}

// Sends SIGTERM to each victim that has yet to get it, unless it's waiting for that one to save.
pub fn Jobs.terminate(edit self) -> system.FsError? {
  claim before Job.signal(job, _) { job.is_victim }
  claim are_same_jobs(@running, old @running)

  // The harm: SIGTERM never cuts short a save that the guard is waiting for.
  claim before Job.signal(job, _) {
    if job.request is some(request) { request.stage is :saved | :undelivered }
  }

  // A victim that's yet to save holds up no other.
  claim every job in old @running {
    is_due = job.request?.stage is none | some(:saved | :undelivered)
    if job.is_victim and not job.has_had_term and is_due {
      every process in job.family.living() {
        ProcessControl.signal_exact(process.id.pid, process.id.start_ticks, :term) called
      }
    }
  }

  var failure: system.FsError? = none
  for edit job in @running {
    if not job.is_victim or job.has_had_term or job.awaits_save() { continue }
    failure = job.signal(:term) else failure
    failure = job.signal(:cont) else failure  // A suspended job can't act on a signal.
    job.has_had_term = true
  }

  failure
}

// No victim that's to save is passed over, so long as its listed process is alive.
spec fn Job.was_tried(self) -> Bool {
  root = @family.root
  if @is_victim and @awaits_save() and @entry.save_signal is some(signal) {
    not @family.living().any(it => it.id == root)
      or ProcessControl.signal_exact(root.pid, root.start_ticks, signal.kind) called
  }
}

// The harm: SIGTERM only waits for a save that its victim has really been asked for.
spec fn Job.only_awaits_if_asked(self) -> Bool {
  root = @family.root
  if @is_victim and @awaits_save() {
    @entry.save_signal is some(signal)
      and ProcessControl.signal_exact(root.pid, root.start_ticks, signal.kind) returned :done
  }
}

// Sends each victim its entry's save_signal, if that has one, and wakes it.
pub fn Jobs.ask_to_save(edit self) -> system.FsError? {
  claim before Job.signal(job, kind) { job.is_victim and kind is :cont }
  claim before Job.ask_to_save(job) { job.is_victim }
  claim are_same_jobs(@running, old @running)
  claim every job in old @running { job.was_tried() }
  claim every job in @running { job.only_awaits_if_asked() }

  var failure: system.FsError? = none
  for at, edit job in @running {
    // The jobs whose turn is yet to come haven't changed. Without this, the proof is slow.
    invariant @running.size == (old @running).size
      and every later in at..@running.size { identical(@running[later], (old @running)[later]) }

    // This is about each of the others as it was before its turn.
    invariant every done in 0..at { (old @running)[done].was_tried() }

    // And this is about each as its turn left it.
    invariant every done in @running[..at] { done.only_awaits_if_asked() }

    if not job.is_victim or not job.awaits_save() { continue }
    failure = job.ask_to_save() else failure
    failure = job.signal(:cont) else failure
  }

  failure
}

// The victims that haven't ended.
pub fn Jobs.survivors(self) -> List<Text> {
  @running.filter(job => job.is_victim).map(job => job.entry.name).sorted()
}

fn Job.is_within_reach(self) -> Bool { @family.living().any(it => not @out_of_reach.has(it.id)) }

// The victims that have a process left which signals can reach.
pub fn Jobs.stoppable(self) -> List<Text> {
  claim result.is_empty() == every job in @running {
    not job.is_victim or every process in job.family.living() { job.out_of_reach.has(process.id) }
  }

  left = @running.filter(job => job.is_victim and job.is_within_reach())
  left.map(job => job.entry.name)
}

pub fn Jobs.spared_names(self) -> List<Text> { @spared.map(job => job.entry.name).sorted() }

pub fn Jobs.has_spared_left(self) -> Bool { @spared.any(job => job.is_within_reach()) }
