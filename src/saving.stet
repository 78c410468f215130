// Tells when a victim has saved, once it has been asked to.
//
// A save that came just before the request mustn't be taken for the answer, or SIGTERM would cut
// the real one short. Dates are too rough to tell those apart, so the checkpoint has to change too.
import ./progress { Look, Progress, file_time_slack }

const clock_tick = 10ms  // Linux dates files by a clock that may be this far behind.

pub type Delivery = pending | sent | failed

pub type SaveRequest {
  pub readonly checkpoint: Path,
  chosen_at: Moment,
  is_examined: Bool,              // The checkpoint has answered at some time.
  last_date: Moment?,             // the last that it showed, even if it's missing now
  is_current: Bool = false,       // It has answered since the choice.
  earliest_date: Moment? = none,  // of a new save, once the wait for one has begun
  exited_at: Moment? = none,      // when the job was found to have ended
  is_missed: Bool = false,        // The checkpoint showed no new save after that.
  pub delivery: Delivery = :pending,
  pub readonly has_saved: Bool = false,
}

pub fn SaveRequest.new(checkpoint: Path, seen: Progress, now: Moment) -> SaveRequest {
  SaveRequest {
    checkpoint,
    chosen_at: now,
    is_examined: seen.is_examined,
    last_date: seen.last_date(),
  }
}

// Without a current answer, only its date can show that a save followed the request.
pub fn SaveRequest.begin_wait(edit self, now: Moment) {
  @earliest_date = now - if @is_current { file_time_slack } else { clock_tick }
}

pub fn SaveRequest.move_to(edit self, checkpoint: Path) {
  if checkpoint.display() == @checkpoint.display() { return }
  self = SaveRequest { ..self, checkpoint, is_examined: false, last_date: none }
}

pub fn SaveRequest.note_exit(edit self, now: Moment) { @exited_at = @exited_at else now }

// Whether its victim's SIGTERM has to wait.
pub fn SaveRequest.is_awaited(self) -> Bool { not @has_saved and @delivery is not :failed }

// Whether its checkpoint is still worth examining.
pub fn SaveRequest.is_open(self) -> Bool { @is_awaited() and not @is_missed }

pub fn SaveRequest.update(edit self, look: Look) {
  if not @is_open() or look.is_silent or look.failure is not none { return }

  if look.checkpoint_modified is some(date) and @last_date != date {
    if @is_examined and @earliest_date is some(earliest) and date >= earliest { @has_saved = true }
    @last_date = date
  }

  @is_examined = true
  @is_current = look.at >= @chosen_at
  @is_missed = not @has_saved and @exited_at is some(exited_at) and look.at >= exited_at
}
