// The jobs that are being watched, and how the guard keeps up with them. Each part does one thing
// with them. They're parts and not modules, so that no other code can change a job.
part jobs/listing, jobs/measuring, jobs/signals, jobs/stop

import io
import system
import unix
import ./checkpoints { Checkpoints }
import ./family { Family, ProcessTable }
import ./job_list { Change, Entry, Roster }
import ./kernel { Residency }
import ./memory
import ./proc { ProcessId, ProcessStat }
import ./progress { Basis, Look, Progress }
import ./saving { SaveRequest }
import ./victims { Reading }

type Job {
  entry: Entry,
  family: Family,
  progress: Progress,
  out_of_reach: Set<ProcessId> = Set(),  // the processes that Linux has refused to signal
  victim: Victim? = none,                // if it was chosen for the stop that's under way
}
  claim @family.root.pid == @entry.pid

// No process is in two of the running jobs.
pub type Jobs {
  listed: Roster,  // the list in force, even the entries that have ended or were skipped
  running: List<Job>,
  departed: List<Job> = [],  // this stop's victims that have ended, or that the list has dropped
  dropped: Set<ProcessId> = Set(),  // what's left of the jobs whose entries have gone
  processes: ProcessTable,  // the whole machine's, as of the last update
}
  // So a job that the list doesn't have is never measured or signaled, and each of the others has
  // the list's importance and protection.
  claim every job in @running { @listed.has(job.entry) }

// Leaves out the checkpoint.
fn look_at(processes: Family) -> Look {
  processor_ms = Size(processes.processor_ms())
  age = kernel.age_of(processes.root)
  Look { at: Clock.now(), age, processor_ms }
}

fn warn_of_checkpoint(entry: Entry, failure: io.Error?) {
  if failure is some(e) { Log.line("can't see the checkpoint of {entry.name}: {e}") }
}

pub fn Jobs.is_empty(self) -> Bool { @running.is_empty() }

// The harm: a job is never tied to another process than the one that had its pid when it was
// listed.
spec fn are_same_jobs(jobs: [Job], earlier: [Job]) -> Bool {
  every job in jobs {
    any before in earlier {
      job.entry.name == before.entry.name
        and job.entry.is_protected == before.entry.is_protected
        and job.is_being_stopped() == before.is_being_stopped()
        and job.family.root == before.family.root
    }
  }
}

// Also takes a new look at each job's work. That asks about its checkpoint, but doesn't wait for
// the answer.
pub fn Jobs.update_processes_and_progress(edit self) {
  claim are_same_jobs(@running, old @running)

  @collect_answers()
  @update_processes()
  @update_progress()
}

// Catches up with each job's processes, and forgets the jobs that have ended.
pub fn Jobs.update_processes(edit self) {
  claim are_same_jobs(@running, old @running)
  claim if succeeds {
    every job in @running { not job.has_ended() }
  }

  @processes = ProcessTable.new(kernel.processes())
  @dropped.retain(id => @processes.with_pid(id.pid)?.id == id)

  // A job that adopts the orphan of a dropped or spared one mustn't get it signaled.
  var taken = Set.of(@running.flat_map(job => job.family.ids()))
  taken.add_all(@dropped)
  for job in @departed {
    if job.is_spared() { taken.extend(job.family.ids()) }
  }

  for edit job in @running { job.update_processes(@processes, taken) }
  for edit job in @departed {
    if job.is_spared() { job.update_processes(@processes, taken) }
  }

  @departed.append(@running.filter(job => job.victim is not none and job.has_ended()))
  @running.retain(job => not job.has_ended())
}

fn Job.has_ended(self) -> Bool { @family.living().is_empty() }

fn Job.update_processes(edit self, processes: ProcessTable, taken: Set<ProcessId>) {
  claim @entry == old @entry and @family.root == old @family.root
  claim @victim?.standing == (old @victim)?.standing

  @family.update(processes, taken)
  if @has_ended() and edit @request() is some(request) { request.note_exit(Clock.now()) }
}

fn Jobs.update_progress(edit self) {
  claim are_same_jobs(@running, old @running)

  for edit job in @running {
    look = look_at(job.family)
    if job.entry.checkpoint is some(path) {
      Checkpoints.ask(path, job.family.root, look)
    } else {
      job.progress.update(look)
    }
  }
}

// Catches up with the saves that the checkpoints have shown so far.
pub fn Jobs.collect_answers(edit self) {
  claim are_same_jobs(@running, old @running)
  claim @has_same_processes(old self)

  looks = Checkpoints.collect()
  for edit job in @departed { job.update_request(looks) }
  for edit job in @running {
    job.update_request(looks)
    path = job.entry.checkpoint else continue
    look = looks.get((path.display(), job.family.root)) else continue
    if look.is_silent and not job.progress.is_silent() {
      name = system.unquoted_line(job.entry.name)
      Log.line("the checkpoint of {name} isn't answering, and counts as no save until it does")
    }

    if not job.progress.is_examined { warn_of_checkpoint(job.entry, look.failure) }
    job.progress.update(look)
  }
}
