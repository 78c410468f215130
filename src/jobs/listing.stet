// Finds the jobs that a list names, at the start and whenever a later list is taken up.
part of jobs

// A list that can't be followed without the risk of stopping the wrong process.
pub type UnsafeList =
  | newer_than_list(job: Text)
  | overlap(outer: Text, inner: Text)
  | shared_process(job: Text, other: Text)
  | holds_guard(job: Text)

UnsafeList is Shown {
  fn text(self) -> LogLine {
    match self {
      :newer_than_list(job) =>
        "the process for {job} started after the list was written, so its pid may have been reused"
      :overlap(outer, inner) => "{inner} is part of {outer}, so list only one of them"
      :shared_process(job, other) => "{job} shares a process with {other}, so list only one of them"
      :holds_guard(job) => "the guard itself is part of {job}"
    }
  }
}

fn running_process(entry: Entry, processes: ProcessTable) -> ProcessStat? {
  process = try processes.with_pid(entry.pid)
  if process.state is :exited { none } else { process }
}

// Ties the entry to the process that has its pid now, or returns none if it isn't running.
fn Job.find(entry: Entry, written: Moment, processes: ProcessTable) -> Job? {
  claim if succeeds and result is some(job) { job.entry == entry and not job.is_being_stopped() }

  root = try running_process(entry, processes)
  if Clock.now() - kernel.age_of(root.id) > written + progress.file_time_slack {
    fail UnsafeList.newer_than_list(entry.name)
  }

  members = Family.new(root.id, processes)
  Job { entry, family: members, progress: Progress.unexamined(look_at(members)) }
}

fn warn_if_skipped(entry: Entry, processes: ProcessTable) {
  if running_process(entry, processes) is none { Log.line("{entry.name} isn't running") }
}

// Before the rounds have begun, the guard can wait for the checkpoint, and give warnings at once.
fn Job.find_at_start(entry: Entry, written: Moment, processes: ProcessTable) -> Job? {
  (modified, failure) = entry.checkpoint.map(path => checkpoints.examine(path)) else (none, none)
  warn_of_checkpoint(entry, failure)
  warn_if_skipped(entry, processes)

  var job = try Job.find(entry, written, processes)
  job.progress.update(Look { ..look_at(job.family), checkpoint_modified: modified })
  job
}

// Finds the jobs at the start. `written` is when the list was saved.
pub fn Jobs.find(entries: [Entry], written: Moment) -> Jobs {
  listed = Roster.new(entries)
  processes = ProcessTable.new(kernel.processes())
  running = listed.entries().filter_map(entry => Job.find_at_start(entry, written, processes))
  check_none_holds_another(running)
  Jobs { listed, running, processes }
}

spec fn Job.follows(self, before: Job) -> Bool {
  @entry.name == before.entry.name
    and @family.root == before.family.root
    and (before.is_being_stopped() or not @is_being_stopped())
}

// Puts a later list in force, or else fails and takes up no part of it. A victim that it protects
// or drops is spared. It asks about the checkpoints, but doesn't wait for the answers.
pub fn Jobs.adopt(edit self, entries: [Entry], written: Moment) -> Change {
  claim if fails {
    identical(@listed, old @listed) and are_same_jobs(@running, old @running)
  }

  claim if succeeds and not result.is_empty() { identical(@listed, Roster.new(entries)) }

  // The harm: an old entry never comes to stand for another process, and no job becomes a victim.
  claim every job in @running {
    if job.is_being_stopped() or (old @listed).by_name.get(job.entry.name)?.pid == job.entry.pid {
      any before in old @running { job.follows(before) }
    }
  }

  claim if succeeds and not result.is_empty() {
    every job in @running { not (job.is_being_stopped() and job.entry.is_protected) }
  }

  listed = Roster.new(entries)
  change = @listed.change_to(listed)
  if change.is_empty() { return change }

  // A job that started just before the list was saved isn't in the last listing. If there's no new
  // entry to check, a /proc that can't be read mustn't keep a job from being protected.
  new_entries = listed.without(@listed)
  @collect_answers()
  @update_processes() catch e {
    if not new_entries.is_empty() { fail e }
  }

  kept = jobs_kept_by(listed, @running)
  found = new_entries.filter_map(entry => Job.find(entry, written, @processes))
  check_none_holds_another(found)
  check_no_process_is_shared(found, kept)

  for job in @running {
    if listed.counterpart(job.entry) is not none { continue }
    @dropped.extend(job.family.ids())
    if job.victim is some(victim) { @departed.push(Job { ..job, victim: victim.spared() }) }
  }

  @listed = listed
  @running = kept + found
  @update_progress()
  for entry in new_entries { warn_if_skipped(entry, @processes) }
  change
}

fn jobs_kept_by(listed: Roster, jobs: [Job]) -> List<Job> {
  claim every job in result {
    listed.has(job.entry)
      and not (job.is_being_stopped() and job.entry.is_protected)
      and any before in jobs { job.follows(before) }
  }

  // No job that stays is lost, and a victim stays one unless it's protected.
  claim every before in jobs {
    if listed.counterpart(before.entry) is some(entry) {
      any job in result {
        job.entry == entry
          and identical(job.family, before.family)
          and job.is_being_stopped() == (before.is_being_stopped() and not entry.is_protected)
      }
    }
  }

  var kept = List<Job>()
  for job in jobs {
    if listed.counterpart(job.entry) is some(entry) { kept.push(job.with_entry(entry)) }
  }

  kept
}

fn Job.with_entry(self, entry: Entry) -> Job {
  proved require entry.pid == @entry.pid

  var job = Job { ..self, entry, victim: @victim.map(victim => victim.under(entry)) }
  if not entry.has_same_checkpoint(@entry) { job.progress = Progress.unexamined(look_at(@family)) }
  job
}

// Nor may one hold the guard.
fn check_none_holds_another(jobs: [Job]) {
  for outer in jobs {
    name = outer.entry.name
    if outer.family.has_pid(Process.pid()) { fail UnsafeList.holds_guard(name) }
    for inner in jobs {
      if inner.entry.name != name and outer.family.has_pid(inner.entry.pid) {
        fail UnsafeList.overlap(name, inner.entry.name)
      }
    }
  }
}

// The older jobs may have orphans, so it isn't enough to look for each one's first process.
fn check_no_process_is_shared(found: [Job], older: [Job]) {
  owners = Map.of_pairs(older.flat_map(job => job.family.ids().map(id => (id, job.entry.name))))
  for job in found {
    if job.family.ids().filter_map(id => owners.get(id)).min() is some(owner) {
      fail UnsafeList.shared_process(job.entry.name, owner)
    }
  }
}
