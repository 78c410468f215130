// Helpers that play the part of Linux, by keeping a /proc on the fake disk.
import io
import system { FakeDisk }
import tasks
import unix

pub const own_pid = 4242  // FakeProcess's

pub data Task {
  pid: Int,
  parent_pid: Int = 1,
  mib: Int = 0,
  processor_seconds: Int = 0,
  start_ticks: Int = 0,
  user: Int = 1000,
}

fn status(user: Int, mib: Int) -> Text {
  "Uid:\t{user}\t{user}\t{user}\t{user}\nRssAnon:\t{mib * 1024} kB\nCapEff:\t0\n"
}

pub fn new_disk() -> FakeDisk {
  var disk = FakeDisk.new()
  disk.files["/proc/{own_pid}/status"] = copy status(1000, 1).bytes
  disk.files["/proc/{own_pid}/fd/0"] = []
  disk
}

// Starts a process, or changes one.
pub fn put(task: Task) {
  Task { pid, parent_pid, mib, processor_seconds, start_ticks, user } = task
  times = "{processor_seconds * 100} 0 0 0 20 0 1 0 {start_ticks}"
  io.make_folders("/proc/{pid}")
  io.save("/proc/{pid}/status", status(user, mib))
  io.save("/proc/{pid}/smaps_rollup", "Pss_Anon: {mib * 1024} kB\nAnonymous: {mib * 1024} kB\n")
  io.save("/proc/{pid}/stat", "{pid} (job) S {parent_pid} 0 0 0 -1 0 0 0 0 0 {times} 0\n")
}

pub fn end(pid: Int) { io.remove_tree("/proc/{pid}") }

pub fn ticks_now() -> Int { Process.read_clock(:since_boot) / 10_000_000 }

pub fn signals_to(pid: Int) -> List<unix.SignalKind> {
  calls = ProcessControl.signal_exact.calls.filter(call => call.args.pid == pid)
  calls.map(call => call.args.what)
}

pub fn pause(time: Duration) { _ = tasks.sleep(time) }
