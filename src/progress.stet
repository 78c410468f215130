// Works out how much of a job's processor time has been spent since its last save.
//
// A checkpoint's time says when the job saved, but not how much it had done by then. That has to
// come from the guard's own looks, or else be estimated.
import io

// A file's time may be this far from the clock's, since some disks round it.
pub const file_time_slack = 2s

// How the unsaved time is known.
pub table Basis | text: Str {
  no_save       | "no save"
  seen          | "save seen"
  estimated     | "estimated"
}

// A look is a job's processor time at one moment, with the date that its checkpoint then showed.
pub data Look {
  at: Moment,
  age: Duration,  // how long the job has existed
  processor_ms: Size,
  checkpoint_modified: Moment? = none,  // none if there's no checkpoint
  is_silent: Bool = false,              // the checkpoint didn't answer in time
  failure: io.Error? = none,            // why the checkpoint couldn't be examined
}

data Save { modified: Moment, saved_ms: Size, basis: Basis }

// `save` outlasts a missing checkpoint, in case the same one comes back.
pub type Progress {
  latest: Look,
  save: Save?,
  answered_ms: Size,                      // the processor time at the last look that wasn't silent
  pub readonly is_examined: Bool = true,  // false until there's been such a look
}
  // The harm: work that's yet to be done never counts as saved.
  claim if @save is some(save) { save.saved_ms <= @latest.processor_ms }

// For a save that the guard didn't see, assumes that the job has worked at an even pace.
fn estimate_save(look: Look, modified: Moment) -> Save {
  // The harm: an estimate never makes this run's work look saved by a checkpoint that's left from
  // an earlier run, or dated in the future. A change that the guard sees isn't estimated.
  claim if look.at - modified >= look.age or modified > look.at + file_time_slack {
    result.saved_ms == 0
  }

  claim result.saved_ms <= look.processor_ms

  since_ms = max((look.at - modified).ms(), 0)
  age_ms = look.age.ms()
  if since_ms >= age_ms or modified > look.at + file_time_slack {
    return Save { modified, saved_ms: 0, basis: :no_save }
  }

  saved_ms = i128(look.processor_ms) * (age_ms - since_ms) / age_ms
  Save { modified, saved_ms: Size(saved_ms), basis: :estimated }
}

pub fn Progress.new(look: Look) -> Progress {
  save = look.checkpoint_modified.map(time => estimate_save(look, time))
  Progress { latest: look, save, answered_ms: look.processor_ms }
}

// For a checkpoint that's yet to answer. What it first shows isn't a save that the guard saw.
pub fn Progress.unexamined(look: Look) -> Progress {
  Progress { latest: look, save: none, answered_ms: 0, is_examined: false }
}

pub fn Progress.update(edit self, look: Look) {
  if not @is_examined and not look.is_silent {
    self = Progress.new(look)
    return
  }

  if look.checkpoint_modified is some(modified) and @save?.modified != modified {
    // The work since the previous look may have followed the save, so it counts as unsaved. A date
    // in the future doesn't say when the save was, so then the same goes for a whole silence.
    @save = if modified > look.at + file_time_slack {
      Save { modified, saved_ms: @answered_ms, basis: :seen }
    } else if modified >= @latest.at - file_time_slack {
      Save { modified, saved_ms: @latest.processor_ms, basis: :seen }
    } else {
      estimate_save(look, modified)
    }
  }

  // The total dips if the previous pass over /proc found a child both running and reaped.
  if edit @save is some(save) { save.saved_ms = min(save.saved_ms, look.processor_ms) }
  if not look.is_silent { @answered_ms = look.processor_ms }
  @latest = look
}

pub fn Progress.is_silent(self) -> Bool { @latest.is_silent }

pub fn Progress.last_date(self) -> Moment? { @save?.modified }

// Returns the processor time since the last save, and how that's known.
pub fn Progress.unsaved(self) -> (Size, Basis) {
  if @latest.checkpoint_modified is not none and @save is some(save) {
    return (@latest.processor_ms - save.saved_ms, save.basis)
  }

  (@latest.processor_ms, :no_save)
}
