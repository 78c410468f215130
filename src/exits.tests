// Has a process exit at any point among the guard's calls on /proc, in each way that Linux says so.
import io
import system { At, FakeLog }
import unix { FakeProcess, SystemError }
import ./job_list { Entry }
import ./jobs { Jobs, Readings }
import ./pages { Machine, Step }
import ./workstation

with Fs, Disk, FileInfo, FileControl = workstation.new_disk(),
  Process, ProcessControl = FakeProcess.new(),
  Log = FakeLog.new()

table Errno | number: Int | reason: system.FsError | is_exit: Bool {
  enoent    | 2           | :missing               | true
  esrch     | 3           | :other                 | true
  eio       | 5           | :other                 | false
}

// A /proc that fails every call on one process, once it has answered so many.
type FailingProc { pid: Int, answers_left: Int, errno: Errno }

fn FailingProc.refuses(edit self, at: At) -> Bool {
  :path(path) = at else panic("the guard reads /proc by paths")
  if not path.display().starts_with("/proc/{@pid}/") { return false }
  @answers_left -= 1
  if @answers_left >= 0 { return false }

  if @errno.reason is :other {
    FileInfo.take_cause.answer_next(SystemError { number: @errno.number })
  }

  true
}

FailingProc is Fs {
  fn read(edit self, at: At, max_bytes: Int) -> Fs.read {
    if @refuses(at) { :failed(@errno.reason) } else { Fs.read(at, max_bytes) }
  }

  fn list(edit self, at: At) -> Fs.list {
    if @refuses(at) { :failed(@errno.reason) } else { Fs.list(at) }
  }

  forward begin, write, list_with_stat, stat_path, prefetch, mkdir, mkdir_above, rename, remove
}

fn can_measure(pid: Int) -> Bool {
  {
    var jobs = Jobs.find([Entry { name: "a", pid: job_list.Pid(pid) }], Clock.now())
    _ = jobs.recheck(Readings.of(jobs.measure()))
    true
  } catch io.Error(_) {
    false
  }
}

type Steps = List<Step> where it.size <= 8

test "an exit is never an error, in a job or out of it, and any other failure is" (
  steps: Steps,
  who: u8,
  errno: Errno,
) {
  var machine = Machine {}
  job = machine.start()
  _ = machine.load_and_fork(job)
  for step in steps { machine.take_step(step) }

  pids = machine.pids()
  for pid in pids {
    for (name, text) in machine.files_of(pid) { Fs.files["/proc/{pid}/{name}"] = copy text.bytes }
  }

  for answers_left in 0..1000 {
    var failing = FailingProc { pid: pids[Int(who) % pids.size], answers_left, errno }
    var is_measured = false
    with Fs = edit failing { is_measured = can_measure(job) }

    has_failed = failing.answers_left < 0
    expect is_measured == (errno.is_exit or not has_failed)
    if not has_failed { return }
  }

  panic("the calls never ended")
}
