// Helpers that play the part of Linux, by keeping a /proc on the fake disk.
import io
import system { FakeDisk }
import tasks
import unix

with Fs, Disk, FileInfo, FileControl = new_disk()  // for `save`, which sets a field of the fake

pub const own_pid = 4242  // FakeProcess's

pub data Task {
  pid: Int,
  parent_pid: Int = 1,
  mib: Int = 0,
  processor_seconds: Int = 0,
  start_ticks: Int = 0,
  user: Int = 1000,
}

// The figures that a test may want in /proc/PID/stat.
pub data Stat {
  pid: Int,
  state: Text = "S",
  parent_pid: Int = 1,
  has_execed: Bool = true,
  own_ticks: Int = 0,
  reaped_ticks: Int = 0,
  thread_count: Int = 1,
  start_ticks: Int = 0,
  stack_start: Int = 0,
  ignores_sigchld: Bool = false,
}

pub fn Stat.line(self) -> Text {
  flags = if @has_execed { 0 } else { 0x40 }
  ignored = if @ignores_sigchld { 1 << 16 } else { 0 }
  identity = "{@pid} (job) {@state} {@parent_pid} 0 0 0 -1 {flags}"
  work = "0 0 0 0 {@own_ticks} 0 {@reaped_ticks} 0 20 0 {@thread_count} 0 {@start_ticks}"
  "{identity} {work} 0 0 0 0 0 {@stack_start} 0 0 0 0 {ignored}\n"
}

pub fn put_stat(stat: Stat) {
  io.make_folders("/proc/{stat.pid}")
  io.save("/proc/{stat.pid}/stat", stat.line())
}

fn status(user: Int, mib: Int) -> Text {
  "Uid:\t{user}\t{user}\t{user}\t{user}\nRssAnon:\t{mib * 1024} kB\nCapEff:\t0\n"
}

pub fn new_disk() -> FakeDisk {
  var disk = FakeDisk.new()
  disk.files["/proc/{own_pid}/status"] = copy status(1000, 1).bytes
  disk.files["/proc/{own_pid}/fd/0"] = []
  disk
}

// Starts a process, or changes one.
pub fn put(task: Task) {
  Task { pid, parent_pid, mib, processor_seconds, start_ticks, user } = task
  io.make_folders("/proc/{pid}")
  io.save("/proc/{pid}/status", status(user, mib))
  io.save("/proc/{pid}/smaps_rollup", "Pss_Anon: {mib * 1024} kB\nAnonymous: {mib * 1024} kB\n")
  put_stat(Stat { pid, parent_pid, own_ticks: processor_seconds * 100, start_ticks })
}

pub fn end(pid: Int) { io.remove_tree("/proc/{pid}") }

pub fn ticks_now() -> Int { Process.read_clock(:since_boot) / 10_000_000 }

pub fn signals_to(pid: Int) -> List<unix.SignalKind> {
  calls = ProcessControl.signal_exact.calls.filter(call => call.args.pid == pid)
  calls.map(call => call.args.what)
}

pub fn pause(time: Duration) { _ = tasks.sleep(time) }

// Touches a checkpoint. The fake disk's clock doesn't run by itself.
pub fn save(checkpoint: Path = "saved") {
  Fs.time = Clock.now().ms() * 1_000_000
  io.save(checkpoint, "")
}
