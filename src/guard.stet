// The guard's loop: measure, choose, record, stop, and only then measure again.
import cli
import cores
import io
import settings
import tasks
import unix
import ./checkpoints { Checkpoints, Inquiries }
import ./choice
import ./follower { Follower }
import ./job_list { JobList }
import ./jobs { Jobs, Measurement, Readings }
import ./kernel
import ./list_file { ListFile }
import ./outbox { Backlog, Diversion, Outbox }
import ./record { Record }
import ./report
import ./scribe { Scribe }
import ./search
import ./slow_calls { Errand }
import ./stopping
import ./warnings { Warnings }

pub data Policy {
  budget_bytes: Size,
  interval: Duration,
  grace: Duration,
  follows: Bool,
  spare_files: Int,  // how many more the guard could open when it started
}

// A choice has to allow for whatever happened 2 seconds before it. That leaves the search a second.
const quick_recheck = 1s

// The first recheck may be slow for a new job, and the second for a silent record. To wait any
// longer for a quick one could put off a stop for as long as the list keeps changing.
const max_rechecks = 3

// Measures the jobs, and then rechecks the readings against what has become of the jobs and the
// list meanwhile. A slow recheck is out of date itself, so it's repeated.
fn take_readings(edit watched: Jobs, edit list: Follower, log: Record) -> List<Measurement> {
  // The readings are this call's own, and none is lost on the way from one recheck to the next.
  claim if succeeds { last Jobs.recheck returned result }
  claim before Readings.of(given) {
    last Jobs.recheck returned given or (Jobs.measure returned given and not Jobs.recheck called)
  }

  claim before Jobs.measure_added(_, given) { last Readings.of returned given }
  claim before Jobs.recheck(_, given) {
    if Jobs.recheck called {
      last Readings.of returned given
    } else {
      Jobs.measure_added returned given
    }
  }

  var measured = watched.measure()
  for earlier_rechecks in 0..max_rechecks {
    began = Clock.monotonic()
    list.catch_up(edit watched, log)

    // If new jobs waited for the next round, those that end sooner would never count. They're only
    // measured once, since that's slow, and the list may never stop adding them.
    var known = Readings.of(measured)
    if earlier_rechecks == 0 {
      _ = checkpoints.wait_for_answers()
      watched.collect_answers()
      known = watched.measure_added(known)
    }

    measured = watched.recheck(known)
    if Clock.monotonic() - began < quick_recheck { break }
  }

  measured
}

// Returns whether the jobs can't fit. That's only reported when it begins, and not at every round.
fn run_round(
  edit watched: Jobs,
  edit list: Follower,
  policy: Policy,
  log: Record,
  could_not_fit: Bool,
) -> Bool {
  // Each round stops at most one set of victims, which it chose from its own measurement.
  claim stopping.stop.calls.size <= 1
  claim before Jobs.measure(_) {
    Jobs.update_processes_and_progress returned _ and not stopping.stop called
  }

  claim before choice.decide(readings, budget_bytes, effort) {
    budget_bytes == policy.budget_bytes
      and effort == search.usual_effort
      and last take_readings returned measured
      and readings == measured.map(job => job.reading)
  }

  // A shortage is never passed over. The round only skips measuring if the ceiling fits.
  claim if succeeds {
    choice.decide called
      or any Jobs.memory_ceiling(_) returned bytes { bytes <= policy.budget_bytes }
  }

  claim after choice.decide(_, _, _) returned :stop(_) { stopping.stop called }

  // Each change to the list goes on record before a choice is made under it.
  claim before choice.decide(_, _, _) {
    every Jobs.adopt(_, _, _) returned change {
      change.is_empty() or Record.add_change(change: change) returned _
    }
  }

  // The list is asked for again after the measurement, and the readings go by the last one taken
  // up.
  claim before choice.decide(_, _, _) {
    (after Jobs.measure(_) returned _ { Follower.catch_up called })
      and after Jobs.adopt(_, _, _) returned _ { Jobs.recheck returned _ }
  }

  // A stop begins under the list that its choice was made under.
  claim before stopping.stop(_) {
    after choice.decide(_, _, _) returned _ { not Jobs.adopt called }
  }

  // Only the chosen jobs are stopped, and the choice goes on record first.
  claim before stopping.stop(names: names) {
    any choice.decide(_, _, _) returned :stop(made) {
      names == made.chosen.names() and Record.add_choice(choice: made) returned _
    }
  }

  claim after stopping.stop(names: names) returned _ { Record.add_outcome(names: names) called }

  list.catch_up(edit watched, log)

  // If a checkpoint is silent, the listing is a second old. The others aren't asked again, since
  // they'd get no turn to answer during the measurement.
  watched.update_processes_and_progress()
  if not checkpoints.wait_for_answers() { watched.update_processes() }
  watched.collect_answers()
  if watched.memory_ceiling() <= policy.budget_bytes { return false }

  measured = take_readings(edit watched, edit list, log)
  decision = choice.decide(measured.map(job => job.reading), policy.budget_bytes)
  match decision {
    :fits => {}
    :cannot_fit => if not could_not_fit {
      log.add_cannot_fit(measured, policy.budget_bytes)
      io.print_error(report.describe(measured, policy.budget_bytes, decision))
    }
    :stop(made) => {
      log.add_choice(measured, policy.budget_bytes, made)
      io.print_error(report.describe(measured, policy.budget_bytes, decision))

      names = made.chosen.names()
      outcome = stopping.stop(edit watched, names, policy.grace, edit list, log)
      log.add_outcome(names, outcome)
      for name in outcome.survivors { Log.line("Linux wouldn't let the guard stop all of {name}") }
    }
  }

  decision is :cannot_fit
}

fn run_rounds(edit watched: Jobs, policy: Policy, log: Record) {
  // A wait for victims that was cut short is never followed by another measurement.
  claim before Jobs.measure(_) { stopping.stop never failed }

  // The harm: a file server that has stopped answering never holds up the rounds. So they only
  // touch files through these functions, which read /proc.
  claim never uses files except [
    kernel.read,
    kernel.list_names,
    FileInfo.forget_causes,
    FileInfo.take_cause,
  ]

  var could_not_fit = false, warnings = Warnings.new(), list = Follower.new(policy.follows)
  loop {
    could_not_fit = run_round(
      edit watched,
      edit list,
      policy,
      log,
      could_not_fit,
    ) catch io.Error(e) {
      warnings.give("can't measure the jobs, and will keep trying: {e}")
      could_not_fit
    }

    if watched.is_empty() and not policy.follows { return }
    if tasks.sleep(policy.interval) is not :woke { return }
  }
}

// The harm: a reader that has stalled never holds up the rounds. So this list has none of Log,
// Stderr, Stdout and Console, whose writes block.
fn run_diverted(take watched: Jobs, policy: Policy, log: Record)
    uses Outbox, ListFile, files, tasks, Clock, Timer, Random, Process, ProcessControl, programs,
      Log.implement, Stderr.implement {
  with Log, Stderr = Diversion {}, Checkpoints = Inquiries.new(), Scribe = Errand.new() {
    tasks.cancel_when(
      () => run_rounds(edit watched, policy, log),
      () => _ = tasks.all(
        () => checkpoints.answer_questions(policy.spare_files),
        () => scribe.write_lines(log.file),
      ),
    )
  }

  Outbox.close()
}

fn run_and_deliver(watched: Jobs, policy: Policy, log: Record, changed: tasks.Notify) {
  _ = tasks.all(() => run_diverted(watched, policy, log), () => outbox.deliver(changed))
}

// Unless it follows the list, it returns when every job has ended, and all its messages are
// written.
pub fn watch(
  watched: Jobs,
  policy: Policy,
  log: Record,
  list_path: Path,
  load_list: concurrent fn() -> JobList fails settings.Invalid | cli.Error,
) {
  changed = tasks.Notify.new()
  with Outbox = Backlog.new(changed), ListFile = Errand.new() {
    if not policy.follows { return run_and_deliver(watched, policy, log, changed) }

    cores.each(2, core => {
      if core == 0 { return run_and_deliver(watched, policy, log, changed) }
      list_file.answer_questions(list_path, load_list)
    })
  }
}
