// Keeps the jobs in step with the list, for --follow, and reports each change and refusal.
import system
import ./job_list { Change }
import ./jobs { Jobs }
import ./list_file { Answer, SavedList }
import ./record { Record }

type News = changed(Moment, Change) | refused(Moment, reason: Text)

pub type Follower {
  pub readonly is_on: Bool,  // Without --follow, it does nothing.
  // when it asked, the last time that the list answered or was silent
  asked_at: MonotonicTime? = none,
  is_silent: Bool = false,
  refusal: Text? = none,  // why the list was refused, when it last answered
  unrecorded: List<News> = [],
}

pub fn Follower.new(is_on: Bool) -> Follower { Follower { is_on } }

// Puts the list in force as it is now, unless it's bad or silent, and records any change or
// refusal.
pub fn Follower.catch_up(edit self, edit watched: Jobs, log: Record) {
  if not @is_on { return }

  now = Clock.monotonic()
  if list_file.read_in_time() is some(answer) { @take_up(edit watched, answer, now) }
  @record(log)
}

pub fn Follower.take_up(edit self, edit watched: Jobs, answer: Answer, asked_at: MonotonicTime) {
  claim every names: List<Text> {
    if (old watched).has_victims_only_in(names) { watched.has_victims_only_in(names) }
  }

  @asked_at = asked_at
  match answer {
    :read(list) => @adopt(edit watched, list)
    :bad(reason) => @refuse(reason)
    :silent => if not @is_silent {
      Log.line("the list isn't answering, so the last good one stays in force until it does")
    }
  }

  @is_silent = answer is :silent
}

pub fn Follower.has_caught_up_since(self, time: MonotonicTime) -> Bool {
  not @is_on or (@asked_at is some(asked_at) and asked_at >= time)
}

fn Follower.adopt(edit self, edit watched: Jobs, list: SavedList) {
  change = watched.adopt(list.entries, list.written) catch e { return @refuse("{e}") }
  @refusal = none
  if not change.is_empty() { @unrecorded.push(:changed(Clock.now(), change)) }
}

fn Follower.refuse(edit self, reason: Str) {
  if @refusal == reason { return }
  Log.line("refused the list, so the last good one stays in force: {system.unquoted_line(reason)}")
  @refusal = reason
  @unrecorded.push(:refused(Clock.now(), reason))
}

pub spec fn Follower.has_recorded_all(self) -> Bool { @unrecorded.is_empty() }

pub fn Follower.record(edit self, log: Record) {
  claim @has_recorded_all()
  claim every news in old @unrecorded {
    if news is :changed(_, change) { Record.add_change(change: change) returned _ }
  }

  for news in replace(edit @unrecorded, []) {
    match news {
      :changed(time, change) => log.add_change(time, change)
      :refused(time, reason) => log.add_refusal(time, reason)
    }
  }
}
