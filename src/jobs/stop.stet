// Keeps track of a stop's victims. src/stopping.stet decides when each step is taken.
part of jobs

// A victim stays spared for the rest of its stop, and is then only waited for.
type Standing = owed_term | had_term | spared

// All that a stop knows of one job. `begin_stop` makes it, and `end_stop` drops it whole.
type Victim {
  standing: Standing,
  request: SaveRequest?,  // if its entry had a save_signal at the choice
}

fn Victim.new(job: Job) -> Victim {
  checkpoint = if job.entry.save_signal is none { none } else { job.entry.checkpoint }
  request = checkpoint.map(path => SaveRequest.new(path, job.progress, Clock.now()))
  Victim { standing: :owed_term, request }
}

fn Victim.spared(self) -> Victim { Victim { ..self, standing: :spared } }

// What a later list makes of a victim whose entry stays.
fn Victim.under(self, entry: Entry) -> Victim {
  if entry.is_protected or @standing is :spared { return @spared() }

  var victim = copy self
  if edit victim.request is some(request) and entry.checkpoint is some(path) {
    request.move_to(path)
  }

  victim
}

fn Job.is_being_stopped(self) -> Bool { @victim?.standing is some(:owed_term | :had_term) }

fn Job.is_owed_term(self) -> Bool { @victim?.standing is some(:owed_term) }

fn Job.is_spared(self) -> Bool { @victim?.standing is some(:spared) }

fn Job.request(self) -> edit SaveRequest? { try (try @victim).request }

fn Job.awaits_save(self) -> Bool {
  @is_being_stopped() and @request() is some(request) and request.holds_back_sigterm()
}

// Marks the named jobs as victims. From then on a name won't do, since a later list may give it to
// another process.
pub fn Jobs.begin_stop(edit self, names: [Text]) {
  claim every job in @running { job.is_being_stopped() == names.has(job.entry.name) }

  // Each victim is owed a SIGTERM, and waits for a save exactly if its entry names a signal.
  claim every job in @running {
    if job.is_being_stopped() {
      job.victim?.standing is some(:owed_term)
        and job.awaits_save() == (job.entry.save_signal is not none)
    }
  }

  for edit job in @running {
    job.victim = if names.has(job.entry.name) { Victim.new(job) } else { none }
  }
}

pub fn Jobs.end_stop(edit self) {
  for edit job in @running { job.victim = none }
  @departed.clear()
}

pub spec fn Jobs.has_victims_only_in(self, names: [Text]) -> Bool {
  every job in @running { not job.is_being_stopped() or names.has(job.entry.name) }
}

pub spec fn Jobs.has_as_victims(self, names: [Text]) -> Bool {
  every job in @running { job.is_being_stopped() or not names.has(job.entry.name) }
}

pub spec fn Jobs.has_stopped(self, names: [Text]) -> Bool {
  every job in @running {
    not names.has(job.entry.name)
      or every process in job.family.living() { job.out_of_reach.has(process.id) }
  }
}

// No job has become a victim since `earlier`, and none has stopped being one.
pub spec fn Jobs.has_same_victims(self, earlier: Jobs) -> Bool {
  are_same_jobs(@running, earlier.running)
}

// Nothing that says whether a stop is over has changed since `earlier`.
pub spec fn Jobs.has_same_processes(self, earlier: Jobs) -> Bool {
  every job in @running {
    any before in earlier.running {
      job.entry == before.entry
        and job.victim?.standing == before.victim?.standing
        and identical(job.family, before.family)
        and identical(job.out_of_reach, before.out_of_reach)
    }
  }
}

pub spec fn Jobs.has_same_list(self, earlier: Jobs) -> Bool { identical(@listed, earlier.listed) }

// Visits each of this stop's victims once, even if it's spared or has ended.
fn Jobs.each_victim(self, visit: fn(Job, Victim)) {
  for job in @running {
    if job.victim is some(victim) { visit(job, victim) }
  }

  for job in @departed {
    if job.victim is some(victim) { visit(job, victim) }
  }
}

// Returns their names, sorted.
fn Jobs.victims_where(self, is_wanted: fn(Job, Victim) -> Bool) -> List<Text> {
  var names = List<Text>()
  @each_victim((job, victim) => if is_wanted(job, victim) { names.push(job.entry.name) })
  names.sorted()
}

pub fn Jobs.awaits_save(self) -> Bool { @running.any(job => job.awaits_save()) }

pub fn Jobs.needs_another_look(self) -> Bool {
  not @victims_where((_, victim) => victim.request?.needs_another_look() == true).is_empty()
}

// Asks about the checkpoints that have yet to show a new save, but doesn't wait for the answers.
pub fn Jobs.look_for_saves(self) {
  @each_victim(
    (job, victim) => if victim.request is some(request) and request.needs_another_look() {
      Checkpoints.ask(request.checkpoint, job.family.root, look_at(job.family))
    }
  )
}

fn Job.update_request(edit self, looks: Map<(Text, ProcessId), Look>) {
  edit request = @request() else return
  request.update(looks.get((request.checkpoint.display(), @family.root)) else return)
}

// The victims that were asked and then saved, or none if no victim had a save_signal.
pub fn Jobs.saved_names(self) -> List<Text>? {
  if @victims_where((_, victim) => victim.request is not none).is_empty() { return none }
  @victims_where((_, victim) => victim.request?.has_saved() == true)
}

// The victims that have neither ended nor been spared.
pub fn Jobs.survivors(self) -> List<Text> {
  @running.filter(job => job.is_being_stopped()).map(job => job.entry.name).sorted()
}

fn Job.is_within_reach(self) -> Bool { @family.living().any(it => not @out_of_reach.has(it.id)) }

// The victims that have a process left which signals can reach.
pub fn Jobs.stoppable(self) -> List<Text> {
  claim result.is_empty() == every job in @running {
    not job.is_being_stopped()
      or every process in job.family.living() { job.out_of_reach.has(process.id) }
  }

  left = @running.filter(job => job.is_being_stopped() and job.is_within_reach())
  left.map(job => job.entry.name)
}

pub fn Jobs.spared_names(self) -> List<Text> { @victims_where((job, _) => job.is_spared()) }

pub fn Jobs.has_spared_left(self) -> Bool {
  not @victims_where((job, _) => job.is_spared() and job.is_within_reach()).is_empty()
}
