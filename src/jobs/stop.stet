// Keeps track of a stop's victims. src/stopping.stet decides when each step is taken.
part of jobs

// Marks the named jobs as victims. From then on a name won't do, since a later list may give it to
// another process.
pub fn Jobs.begin_stop(edit self, names: [Text]) {
  claim every job in @running { job.is_victim == names.has(job.entry.name) }

  // Each victim is owed a SIGTERM, and waits for a save exactly if its entry names a signal.
  claim every job in @running {
    if job.is_victim {
      not job.has_had_term and job.awaits_save() == (job.entry.save_signal is not none)
    }
  }

  for edit job in @running {
    job.is_victim = names.has(job.entry.name)
    job.has_had_term = false
    job.request = if job.is_victim { job.new_request() } else { none }
  }
}

fn Job.new_request(self) -> SaveRequest? {
  if @entry.save_signal is none { return none }
  SaveRequest.new(try @entry.checkpoint, @progress, Clock.now())
}

pub spec fn Jobs.has_victims_only_in(self, names: [Text]) -> Bool {
  every job in @running { not job.is_victim or names.has(job.entry.name) }
}

pub spec fn Jobs.has_as_victims(self, names: [Text]) -> Bool {
  every job in @running { job.is_victim or not names.has(job.entry.name) }
}

pub spec fn Jobs.has_stopped(self, names: [Text]) -> Bool {
  every job in @running {
    not names.has(job.entry.name)
      or every process in job.family.living() { job.out_of_reach.has(process.id) }
  }
}

// No job has become a victim since `earlier`, and none has stopped being one.
pub spec fn Jobs.has_same_victims(self, earlier: Jobs) -> Bool {
  are_same_jobs(@running, earlier.running)
}

pub spec fn Jobs.has_same_list(self, earlier: Jobs) -> Bool { identical(@listed, earlier.listed) }

pub fn Jobs.end_stop(edit self) {
  for edit job in @running {
    job.is_victim = false
    job.request = none
  }

  @spared.clear()
  @ended.clear()
}

fn Job.update_request(edit self, looks: Map<(Text, ProcessId), Look>) {
  edit request = @request else return
  request.update(looks.get((request.checkpoint.display(), @family.root)) else return)
}

fn Job.awaits_save(self) -> Bool { @request is some(request) and request.holds_back_sigterm() }

pub fn Jobs.awaits_save(self) -> Bool { @running.any(job => job.awaits_save()) }

// Asks about the checkpoints that have yet to show a new save, but doesn't wait for the answers.
pub fn Jobs.look_for_saves(self) {
  for job in @running { job.look_for_save() }
  for job in @spared { job.look_for_save() }
  for job in @ended { job.look_for_save() }
}

fn Job.look_for_save(self) {
  if @request is some(request) and request.needs_another_look() {
    Checkpoints.ask(request.checkpoint, @family.root, look_at(@family))
  }
}

// This stop's requests, each with its victim's name.
fn Jobs.requests(self) -> List<(Text, SaveRequest)> {
  requests_of(@running) + requests_of(@spared) + requests_of(@ended)
}

fn requests_of(jobs: [Job]) -> List<(Text, SaveRequest)> {
  jobs.filter_map(job => (job.entry.name, try job.request))
}

pub fn Jobs.has_open_request(self) -> Bool {
  @requests().any(((_, request)) => request.needs_another_look())
}

// The victims that were asked and then saved, or none if no victim had a save_signal.
pub fn Jobs.saved_names(self) -> List<Text>? {
  requests = @requests()
  if requests.is_empty() { return none }
  answered = requests.filter(((_, request)) => request.has_saved())
  answered.map(((name, _)) => name).sorted()
}

// The victims that haven't ended.
pub fn Jobs.survivors(self) -> List<Text> {
  @running.filter(job => job.is_victim).map(job => job.entry.name).sorted()
}

fn Job.is_within_reach(self) -> Bool { @family.living().any(it => not @out_of_reach.has(it.id)) }

// The victims that have a process left which signals can reach.
pub fn Jobs.stoppable(self) -> List<Text> {
  claim result.is_empty() == every job in @running {
    not job.is_victim or every process in job.family.living() { job.out_of_reach.has(process.id) }
  }

  left = @running.filter(job => job.is_victim and job.is_within_reach())
  left.map(job => job.entry.name)
}

pub fn Jobs.spared_names(self) -> List<Text> { @spared.map(job => job.entry.name).sorted() }

pub fn Jobs.has_spared_left(self) -> Bool { @spared.any(job => job.is_within_reach()) }
