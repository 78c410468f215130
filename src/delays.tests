// Runs the real main in simulated time, while the jobs and the list change during a slow
// measurement.
import io
import sim
import system { At, FakeLog, FakeStdout }
import tasks
import unix { FakeProcess, FakeStderr }
import ./operator { entry, protected }
import ./workstation { Task, end, pause, put }

with Fs, Disk, FileInfo, FileControl = workstation.new_disk(),
  Process, ProcessControl = FakeProcess.new(),
  Stderr = FakeStderr {},
  Stdout = FakeStdout {},
  Log = FakeLog.new()

const budget_mib = 200
const pool_pid = 20
const notice = 2s  // A choice has to allow for whatever happened this long before it.

// A /proc that takes a while over the pool's figures, which a measurement reads twice.
data SlowProc { delay: Duration }

SlowProc is Fs {
  fn read(self, at: At, max_bytes: Int) -> Fs.read {
    if at is :path(path) and path.display().ends_with("/{pool_pid}/smaps_rollup") { pause(@delay) }
    Fs.read(at, max_bytes)
  }

  forward begin,
    write,
    list,
    list_with_stat,
    stat_path,
    prefetch,
    mkdir,
    mkdir_above,
    rename,
    remove
}

// Returns the exit code.
fn plan(measuring_time: Duration) -> u8 {
  sim.set_max_delay(0ms)
  with Fs = SlowProc { delay: measuring_time / 2 } {
    operator.run_command("plan --jobs jobs.json --budget {budget_mib}M")
  }
}

// Runs the guard until `scene` ends.
fn watch<T>(
  follows: Bool,
  measuring_time: Duration,
  scene: concurrent fn() -> T fails io.Error,
) -> T {
  sim.set_max_delay(0ms)
  options = "--budget {budget_mib}M" + if follows { " --follow" } else { "" }
  operator.run_during(() => {
    with Fs = SlowProc { delay: measuring_time / 2 } { operator.watch(options) }
  }, 100ms, scene)
}

data Job {
  pid: Int,
  mib: Int,
  is_running: Bool = true,
  is_listed: Bool = true,
  is_protected: Bool = false,
}

fn Job.put(self) {
  if @is_running { put(Task { pid: @pid, mib: @mib }) } else { end(@pid) }
}

fn list(jobs: [Job]) {
  listed = jobs.filter(it => it.is_listed)
  operator.save_list(listed.map(it => protected(entry("j{it.pid}", it.pid), it.is_protected)))
}

// One job is measured before the pool, and two after it. Any two of 50 MiB fit beside it.
fn start_jobs(sizes: [Mib; 3]) -> List<Job> {
  jobs: List<Job> = [
    Job { pid: 10, mib: sizes[0].mib },
    Job { pid: pool_pid, mib: 100, is_protected: true },
    Job { pid: 30, mib: sizes[1].mib },
    Job { pid: 40, mib: sizes[2].mib },
  ]

  for job in jobs { job.put() }
  list(jobs)

  // A pool's ceiling counts its data for each worker, so every round measures.
  status: Path = "/proc/{pool_pid}/status"
  io.save(status, io.read_text(status).replace("102400 kB", "999999 kB"))
  jobs
}

table Mib | mib: Int {
  medium  | 50
  large   | 80
  empty   | 0
}

table Slot | at: Int {
  first    | 0
  second   | 2
  third    | 3
}

const tick = 250ms

type Ticks = Int where 0 <= it <= 12
type Seconds = Int where 0 <= it <= 8
type Change = exit | resize(Mib) | edit_list(Edit)
type Edit = protect_or_expose | drop_or_put_back | start_another(Mib)
data Step { ticks_before: Ticks, slot: Slot, change: Change }
type Steps = List<Step> where it.size <= 6

fn apply(edit jobs: List<Job>, step: Step) {
  edit job = jobs[step.slot.at]
  match step.change {
    :exit => job.is_running = false
    :resize(size) => job.mib = size.mib
    :edit_list(:protect_or_expose) => job.is_protected = not job.is_protected
    :edit_list(:drop_or_put_back) => job.is_listed = not job.is_listed
    :edit_list(:start_another(size)) => {
      end(job.pid)
      job = Job { pid: job.pid + 100, mib: size.mib }
    }
  }

  job.put()
  if step.change is :edit_list(_) { list(jobs) }
}

fn without_edits(steps: [Step]) -> List<Step> { steps.filter(it => it.change is not :edit_list(_)) }

// How the jobs were until some time.
data Spell { jobs: List<Job>, until: Moment }

// Takes the steps, and then leaves the jobs as they are for long enough to be measured again.
fn play(take jobs: List<Job>, steps: [Step], measuring_time: Duration) -> List<Spell> {
  var history = List<Spell>()
  for step in steps {
    pause(tick * step.ticks_before)
    history.push(Spell { jobs, until: Clock.now() })
    apply(edit jobs, step)
  }

  pause(measuring_time * 2 + 2s)
  history + [Spell { jobs, until: Clock.now() }]
}

// Each state that the job was in from 2 seconds before the choice.
fn recent_states(history: [Spell], pid: Int, chosen_at: Moment) -> List<Job> {
  recent = history.filter(it => it.until > chosen_at - notice)
  count = recent.count(it => it.until < chosen_at) + 1
  recent.first_items(count).flat_map(it => it.jobs.filter(job => job.pid == pid))
}

fn must_be_acted_on(jobs: [Job]) -> Bool {
  running = jobs.filter(it => it.is_running and it.is_listed)
  running.filter(it => it.is_protected).sum(it => it.mib) <= budget_mib < running.sum(it => it.mib)
}

test "a choice goes by the last 2 seconds, and a shortage that lasts gets one" (
  sizes: [Mib; 3],
  steps: Steps,
  seconds: Seconds,
  follows: Bool,
) {
  jobs = start_jobs(sizes)
  taken = if follows { steps } else { without_edits(steps) }
  history = watch(follows, 1s * seconds, () => play(jobs, taken, 1s * seconds))

  choices = operator.lines_for("chosen", operator.record_text())
  first_choice = choices.first() else {
    expect not must_be_acted_on(history[history.size - 1].jobs)
    return
  }

  (chosen_at, lines) = operator.parse_choice(first_choice)
  for line in lines {
    states = recent_states(history, line.pid, chosen_at)
    expect states.any(it => it.is_running and line.memory_bytes <= it.mib << 20)
    expect states.any(it => it.is_listed and it.is_protected == line.is_protected)
  }
}

// What makes the jobs outgrow the budget, while one of them keeps being replaced.
type Shortage = lasting_jobs | lasting_jobs_with_slow_record | brief_jobs

test "a shortage is acted on, even while jobs keep coming and going" (
  shortage: Shortage,
  slot: Slot,
  lifetime: Ticks,
  seconds: Seconds,
) {
  jobs = start_jobs([if shortage is :brief_jobs { Mib.medium } else { Mib.large }; 3])
  size = if shortage is :brief_jobs { Mib.medium } else { Mib.empty }
  step = Step { ticks_before: 0, slot, change: :edit_list(:start_another(size)) }
  watch(true, 1s * seconds, () => {
    // Each write waits a second for this lock.
    is_slow = shortage is :lasting_jobs_with_slow_record
    _lock = if is_slow { some(io.lock("records/decisions.jsonl")) } else { none }

    var current = copy jobs
    deadline = Clock.monotonic() + 30s
    while ProcessControl.signal_exact.calls.is_empty() {
      expect Clock.monotonic() < deadline
      apply(edit current, step)
      pause(tick * (lifetime + 1))
    }
  })
}

test "a plan goes by the last 2 seconds" (sizes: [Mib; 3], steps: Steps, seconds: Seconds) {
  jobs = start_jobs(sizes)
  ((exit_code, chosen_at), history) = tasks.all(
    () => (plan(1s * seconds), Clock.now()),
    () => {
      pause(100ms)
      play(jobs, without_edits(steps), 1s * seconds)
    },
  )

  expect exit_code == 0
  for job in jobs {
    states = recent_states(history, job.pid, chosen_at)
    output = Stdout.out.utf8_lossy()
    if output.lines().first_where(it => it.starts_with("j{job.pid} ")) is some(row) {
      mib = row.words().get(2)?.to_float() else panic("{row} has no size")
      expect states.any(it => it.is_running and mib <= F64(it.mib))
    } else {
      expect states.any(it => not it.is_running)
    }
  }
}
