// Runs the real main in simulated time, while a file server stops answering and comes back.
import io
import sim
import system
import unix { FakeProcess }
import server/scenarios { main_host, read_file, set_disk_fault, start_command, wait, write_file }
import ./main as guard
import ./operator { entry, lines_for, saving, watch_command, with_checkpoint, with_importance }
import ./workstation { Task, signals_to }

const pids = [10, 20, 30]
const leak = 30

with Process, ProcessControl = FakeProcess { live_pids: [10, 20, 30] }, HeldFiles = Tally {}

// The files that are open while their details are awaited.
type Tally { count: Int = 0 }

locked port HeldFiles = Tally { add, count }

fn Tally.add(edit self, change: Int) { @count += change }

fn Tally.count(self) -> Int { @count }

// A scene's stalled disk holds Fs.stat_path, but not the FileInfo.stat that io.stat calls.
data StallingInfo {}

StallingInfo is FileInfo {
  fn stat(self, at: system.At, follow: Bool) -> FileInfo.stat {
    HeldFiles.add(1)
    _ = Fs.stat_path(at)
    HeldFiles.add(-1)
    FileInfo.stat(at, follow)
  }

  forward stat_of,
    id_of,
    open_parent,
    read_folder,
    read_names,
    read_link_in,
    disk_space,
    get_attribute,
    read_attributes,
    check_access,
    has_writer_in,
    real_path_of,
    take_cause,
    forget_causes,
    are_new_files_private
}

fn main() -> u8 {
  with FileInfo = StallingInfo {} { guard.main() }
}

// Times are counted in ticks, from when the guard has seen every job save.
const tick = 250ms
const interval = 4
const grace = 8
const allowed_delay = 20
const time_to_notice = 10  // an interval, a second's wait for the answer, and some to spare

type Ticks = Int where 0 <= it <= 40
type Spells = List<Ticks> where it.size <= 6

type ListUse = read_once | followed | followed_on_server

data Trial {
  list_use: ListUse,
  edits: Spells,  // when the list is saved with another importance for the first job
  checkpoint_is_on_server: [Bool; 3],
  record_is_on_server: Bool,
  spells: Spells,  // how long the server answers, then doesn't, then does, and so on
  growth: Ticks,   // when the leak outgrows the budget
}

fn Trial.is_silent(self, now: Int) -> Bool {
  var end = 0
  for at, ticks in @spells {
    end += ticks
    if now < end { return at % 2 == 1 }
  }

  @spells.size % 2 == 1
}

// Whether the server was silent at each tick from `first` to `last`.
fn Trial.silences(self, first: Int, last: Int) -> List<Bool> {
  List.filled_by(last - first + 1, at => @is_silent(first + at))
}

fn Trial.checkpoint(self, job: Int) -> Text {
  if @checkpoint_is_on_server[job] { "server/{job}" } else { "local/{job}" }
}

fn Trial.records(self) -> Text {
  if @record_is_on_server { "server/records" } else { "records" }
}

fn Trial.list(self) -> Text {
  if @list_use is :followed_on_server { "server/jobs.json" } else { "jobs.json" }
}

// Runs a helper on the guard's own machine.
fn on_host<T: Owned>(helper: fn() -> T fails io.Error) -> T {
  main_host().run_function(() => helper() catch e { panic("{e}") })
}

fn Trial.save_list(self, importance: Int, job_count: Int = pids.size, asks: Bool = false) {
  entries = List.filled_by(job_count, job => {
    fields = with_importance(entry("j{job}", pids[job]), if job == 0 { importance } else { 1 })
    if asks {
      saving(fields, "USR1", @checkpoint(job))
    } else {
      with_checkpoint(fields, @checkpoint(job))
    }
  })

  write_file(@list(), operator.list_text(entries))
}

fn put(pid: Int, mib: Int) {
  on_host(() => workstation.put(Task { pid, mib, processor_seconds: 9 }))
}

fn start_guard(
  trial: Trial,
  grace_ticks: Int = grace,
  asks: Bool = false,
) -> scenarios.HostProcess {
  put(workstation.own_pid, 1)
  write_file("/proc/{workstation.own_pid}/fd/0", "")
  for pid in pids { put(pid, 1) }
  trial.save_list(1, asks: asks)
  for folder in ["server", "local"] { write_file("{folder}/other", "") }
  follow = if trial.list_use is :read_once { "" } else { " --follow" }
  options = "--budget 100M --grace {tick * grace_ticks}{follow}"
  running = start_command(watch_command(options, trial.list(), trial.records()))
  wait(1500ms)
  for job in 0..pids.size { write_file(trial.checkpoint(job), "") }
  wait(1s)
  running
}

// If a scene's last work on files was io.append_lines on the server, it stalls the next call too,
// even one on a local file. A local read in between keeps it from that.
fn stall_server() {
  on_host(() => _ = io.read("local/other"))
  set_disk_fault(:stalled("server"), optional: true)
}

fn play_server(trial: Trial, now: Int) {
  if trial.is_silent(now) == trial.is_silent(now - 1) { return }
  if trial.is_silent(now) { stall_server() } else { set_disk_fault(:ok, optional: true) }
}

// The leak ignores SIGTERM. Returns when it got that, and when it got SIGKILL.
fn play(trial: Trial) -> (Int?, Int?) {
  start = Clock.monotonic()
  var termed: Int? = none, killed: Int? = none
  for now in 0..=trial.growth + interval + grace + 2 * allowed_delay {
    play_server(trial, now)
    if trial.edits.any(it => it == now) { trial.save_list(now + 2) }
    if now == trial.growth { put(leak, 200) }
    wait(start + tick * (now + 1) - Clock.monotonic())  // A change takes time too.
    if termed is none and signals_to(leak).has(:term) { termed = now }
    if killed is none and signals_to(leak).has(:kill) {
      killed = now
      on_host(() => workstation.end(leak))
    }
  }

  (termed, killed)
}

fn record_in(records: Str) -> Text { read_file("{records}/decisions.jsonl") else "" }

// Returns the line for an event. It has to be in the file if that answered throughout `silences`.
fn line_on_record(trial: Trial, stderr: Str, event: Str, silences: [Bool]) -> Text {
  written = lines_for(event, record_in(trial.records()))
  printed = lines_for(event, stderr)
  expect written.size <= 1 and printed.size <= 1
  if not trial.record_is_on_server or not silences.has(true) {
    expect written.size == 1 and printed.is_empty()
  }

  if written.size == printed.size { expect written == printed }
  copy (written.first() else printed.first() else panic("{event} isn't on record"))
}

test "a job is stopped in time and on record, however a file server comes and goes" (trial: Trial)
    with scenarios {
  scenarios.run(main, autostart: false, () => {
    sim.set_max_delay(0ms)
    running = start_guard(trial)
    (some(termed), some(killed)) = play(trial) else panic("the leak wasn't stopped")
    expect termed <= trial.growth + interval + allowed_delay
    expect termed + grace <= killed <= trial.growth + interval + grace + allowed_delay

    silences = trial.silences(trial.growth - time_to_notice, termed)
    chosen = line_on_record(trial, running.stderr(), "chosen", silences)
    silences_at_exit = trial.silences(killed - time_to_notice, killed + time_to_notice)
    stopped = line_on_record(trial, running.stderr(), "stopped", silences_at_exit)
    expect stopped.contains(`"killed":["j2"]`)

    // Only a silent checkpoint loses its save, with one warning for each silence at most.
    (_, readings) = operator.parse_choice(chosen) catch e { panic("{e}") }
    for job in 0..pids.size {
      basis = readings[job].basis
      warnings = running.stderr().count("the checkpoint of j{job} ")
      if not trial.checkpoint_is_on_server[job] {
        expect basis == "seen" and warnings == 0
      } else {
        if not silences.has(true) { expect basis == "seen" }
        if not silences.has(false) { expect basis == "no_save" and warnings > 0 }
        expect warnings <= trial.spells.size.ceil_div(2)
      }
    }

    list_silences = if trial.list_use is :followed_on_server {
      trial.spells.size.ceil_div(2)
    } else {
      0
    }

    expect running.stderr().count("the list ") <= list_silences
    expect not running.stderr().contains("refused")
    running.signal(:kill)
  })
}

// The round has read the list, and waits 3 seconds for the checkpoints and the record.
test "a list that's saved while the round waits for a checkpoint is in time for its choice"
    with scenarios {
  trial = Trial {
    list_use: :followed,
    edits: [],
    checkpoint_is_on_server: [true; 3],
    record_is_on_server: true,
    spells: [],
    growth: 0,
  }

  scenarios.run(main, autostart: false, () => {
    sim.set_max_delay(0ms)
    running = start_guard(trial, grace_ticks: 0)
    stall_server()
    put(leak, 200)
    wait(1400ms)
    trial.save_list(1, job_count: 2)
    wait(5s)
    expect signals_to(leak) == [] and running.stderr().contains(`"removed":["j2"]`)
    running.signal(:kill)
  })
}

const long_grace = 24
const second = 4

// Here the ticks are counted from the request to save. The leak ignores SIGTERM.
fn check_save(trial: Trial, saves_at: Int) {
  sim.set_max_delay(0ms)
  running = start_guard(trial, long_grace, asks: true)
  put(leak, 200)
  while signals_to(leak).is_empty() { wait(50ms) }

  start = Clock.monotonic()
  for now in 0..=long_grace {
    play_server(trial, now)
    if trial.edits.any(it => it == now) { trial.save_list(now + 2, asks: true) }
    if now == saves_at { write_file(trial.checkpoint(2), "new") }
    wait(start + tick * (now + 1) - Clock.monotonic())

    signals = signals_to(leak)
    if now < saves_at { expect not signals.has(:term) }
    if now < long_grace - 1 { expect not signals.has(:kill) }
    if saves_at + second <= now + 1 < long_grace {
      was_silent =
        trial.checkpoint_is_on_server[2] and trial.silences(now + 1 - second, now).has(true)
      expect was_silent or signals.has(:term)
    }
  }

  expect signals_to(leak).has(:kill)
  on_host(() => workstation.end(leak))
  wait(4s)
  signals = signals_to(leak)
  expect signals.count(it => it is :usr1) == 1 and signals.count(it => it is :term) <= 1

  stopped = line_on_record(trial, running.stderr(), "stopped", trial.silences(0, long_grace))
  is_shown = not trial.checkpoint_is_on_server[2] or not trial.is_silent(long_grace)
  if saves_at > long_grace {
    expect stopped.contains(`"saved":[]`)
  } else if is_shown or signals.has(:term) {
    expect stopped.contains(`"saved":["j2"]`)
  }

  running.signal(:kill)
}

test "SIGTERM follows a save and SIGKILL is on time, however a file server comes and goes" (
  trial: Trial,
  saves_at: Ticks,
) with scenarios {
  scenarios.run(main, autostart: false, () => check_save(trial, saves_at))
}

const local_checkpoints = Trial {
  list_use: :followed,
  edits: [0],
  checkpoint_is_on_server: [false; 3],
  record_is_on_server: true,
  spells: [0],
  growth: 0,
}

test "a silent record or list doesn't put off the SIGTERM that follows a save" with scenarios {
  trial = Trial { ..local_checkpoints, list_use: each(:followed, :followed_on_server) }
  scenarios.run(main, autostart: false, () => check_save(trial, 1))
}

test "a save between the choice and the request isn't taken for the answer" with scenarios {
  scenarios.run(main, autostart: false, () => {
    sim.set_max_delay(0ms)
    running = start_guard(local_checkpoints, long_grace, asks: true)
    stall_server()
    put(leak, 200)
    wait(2s)
    expect signals_to(leak) == []  // The guard is waiting to record its choice.
    write_file(local_checkpoints.checkpoint(2), "early")
    wait(3s)
    expect signals_to(leak) == [:usr1, :cont]
    running.signal(:kill)
  })
}

test "a victim whose checkpoint is silent is still asked, and killed on time" with scenarios {
  trial = Trial { ..local_checkpoints, checkpoint_is_on_server: [true; 3] }
  grace_ticks = each(0, grace)
  scenarios.run(main, autostart: false, () => {
    sim.set_max_delay(0ms)
    running = start_guard(trial, grace_ticks, asks: true)
    stall_server()
    put(leak, 200)
    while signals_to(leak).is_empty() { wait(50ms) }
    wait(tick * (grace_ticks + 1))
    expect signals_to(leak).first_items(3) == [:usr1, :cont, :kill]
    running.signal(:kill)
  })
}

// The built guard opens this many, if it follows, records and signals at once.
const own_files = 15
const reserved_files = 24  // README.md promises the checkpoints all but these.

type Count = Int where 0 <= it <= 24

// Starts a guard that has `inherited` files open, on the leak and `silent` jobs on the server.
fn start_crowded_guard(limit: Int, inherited: Int, silent: Int) -> scenarios.HostProcess {
  Process.limits[:files] = (limit, limit)
  put(workstation.own_pid, 1)
  for number in 0..inherited { write_file("/proc/{workstation.own_pid}/fd/{number}", "") }

  var entries: List<Text> = [with_checkpoint(entry("leak", leak), "local/leak")]
  put(leak, 0)
  for pid in 100..100 + silent {
    put(pid, 0)
    entries.push(with_checkpoint(entry("far{pid}", pid), "server/{pid}"))
  }

  write_file("jobs.json", operator.list_text(entries))
  for folder in ["server", "local"] { write_file("{folder}/other", "") }
  start_command(watch_command("--budget 100M"))
}

test "silent checkpoints leave the guard its own files, and crowd out others only if they must" (
  room: Count,
  inherited: Count,
  silent: Count,
) with scenarios {
  scenarios.run(main, autostart: false, () => {
    sim.set_max_delay(0ms)
    limit = 3 + inherited + reserved_files + room
    running = start_crowded_guard(limit, 3 + inherited, silent)
    wait(1500ms)
    stall_server()
    wait(4s)
    expect 3 + inherited + HeldFiles.count() + own_files <= limit
    expect running.stderr().count("the checkpoint of far") == silent
    if silent < room {
      expect not running.stderr().contains("the checkpoint of leak")
    }

    // Once the server answers, the checkpoints that were crowded out are examined again.
    set_disk_fault(:ok, optional: true)
    write_file("local/leak", "")
    wait(2s)
    put(leak, 200)
    wait(2s)
    expect signals_to(leak) == [:term, :cont]
    expect record_in("records").contains(`"basis":"seen"`)
    running.signal(:kill)
  })
}
