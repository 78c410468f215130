// Tells when a victim has saved, once it has been asked to.
//
// A save that came just before the request mustn't be taken for the answer, or SIGTERM would cut
// the real one short. Dates are too rough to tell those apart, so the checkpoint has to change too.
import ./progress { Look, Progress, file_time_slack }

const clock_tick = 10ms  // Linux dates files by a clock that may be this far behind.

// A request only moves down this list, and the last three stages are final.
pub type Stage =
  // `has_fresh_date` says whether the checkpoint has answered since the choice.
  | unsent(chosen_at: Moment, has_fresh_date: Bool)
  // It was delivered, and a new save may be dated from `earliest_save`.
  | sent(earliest_save: Moment)
  // The victim has ended, and may have saved just before. No save counts if it was never asked.
  | exited(at: Moment, earliest_save: Moment?)
  | saved
  | missed       // A look from after the exit showed no new save.
  | undelivered  // The victim couldn't be asked.

// What the checkpoint has shown so far.
type Baseline = no_answer | no_file | date(Moment)  // A date is kept even if the file goes missing.

pub type SaveRequest {
  pub readonly checkpoint: Path,
  baseline: Baseline,
  pub readonly stage: Stage,
}

pub fn SaveRequest.new(checkpoint: Path, seen: Progress, now: Moment) -> SaveRequest {
  baseline: Baseline = match seen.last_date() {
    some(date) => :date(date)
    none => if seen.is_examined { :no_file } else { :no_answer }
  }

  SaveRequest { checkpoint, baseline, stage: :unsent(now, false) }
}

// Without a fresh date to compare with, only a save's own date can show that it followed the
// request.
pub fn SaveRequest.note_sent(edit self, at: Moment) {
  @stage = :sent(at - if @stage is :unsent(_, true) { file_time_slack } else { clock_tick })
}

pub fn SaveRequest.note_undelivered(edit self) { @stage = :undelivered }

pub fn SaveRequest.note_exit(edit self, now: Moment) {
  if @stage is :unsent(_, _) | :sent(_) { @stage = :exited(now, @stage.earliest_save()) }
}

pub fn SaveRequest.move_to(edit self, checkpoint: Path) {
  if checkpoint.display() == @checkpoint.display() { return }
  self = SaveRequest { ..self, checkpoint, baseline: :no_answer }
}

pub fn SaveRequest.has_saved(self) -> Bool { @stage is :saved }

pub fn SaveRequest.holds_back_sigterm(self) -> Bool { @stage is not :saved | :undelivered }

pub fn SaveRequest.needs_another_look(self) -> Bool {
  @stage is not :saved | :missed | :undelivered
}

fn Stage.earliest_save(self) -> Moment? {
  match self {
    :sent(earliest) => earliest
    :exited(_, earliest) => earliest
    :unsent(_, _) | :saved | :missed | :undelivered => none
  }
}

fn SaveRequest.is_new_save(self, date: Moment) -> Bool {
  has_changed = @baseline is not :no_answer and @baseline != :date(date)
  has_changed and @stage.earliest_save() is some(earliest) and date >= earliest
}

pub fn SaveRequest.update(edit self, look: Look) {
  if not @needs_another_look() or look.is_silent or look.failure is not none { return }

  if look.checkpoint_modified is some(date) {
    if @is_new_save(date) { @stage = :saved }
    @baseline = :date(date)
  } else if @baseline is :no_answer {
    @baseline = :no_file
  }

  match @stage {
    :unsent(chosen_at, _) => @stage = :unsent(chosen_at, look.at >= chosen_at)
    :exited(at, _) if look.at >= at => @stage = :missed
    else => {}
  }
}
