import io
import system { FakeLog }
import tasks
import unix { FakeProcess }
import ./checkpoints { Checkpoints }
import ./job_list { Entry, JobList }
import ./list_file { ListFile }
import ./scribe { Scribe }
import ./slow_calls { Errand }
import ./workstation { Task, end, pause, put, signals_to }

with Fs, Disk, FileInfo, FileControl = workstation.new_disk(),
  Process, ProcessControl = FakeProcess { live_pids: [10, 11, 12, 20] },
  Log = FakeLog.new(),
  Checkpoints = checkpoints.Inquiries.new(),
  ListFile = Errand.new(),
  Scribe = Errand.new()

fn two_jobs() -> Jobs {
  for task in [Task { pid: 10 }, Task { pid: 11, parent_pid: 10 }, Task { pid: 20 }] { put(task) }
  Jobs.find([Entry { name: "a", pid: 10 }, Entry { name: "b", pid: 20 }], Clock.now())
}

// Stops the job "a" while `meanwhile` plays its processes. Also returns the seconds that it took.
fn stop_a(edit watched: Jobs, meanwhile: concurrent fn() fails io.Error) -> (Outcome, Int) {
  var list = Follower.new(false)
  log = Record.open("records", 0)
  start = Clock.monotonic()
  (result, _) = tasks.all(
    () => (stop(edit watched, ["a"], 5s, edit list, log), (Clock.monotonic() - start).seconds()),
    meanwhile,
  )
  result
}

test "a victim that exits in time isn't killed, and other jobs are left alone" {
  var watched = two_jobs()
  result = stop_a(edit watched, () => {
    pause(1s)
    end(10)
    pause(2s)
    end(11)
  })

  expect result == (Outcome { killed: [], survivors: [] }, 3)
  expect signals_to(10) == [:term, :cont] and signals_to(11) == [:term, :cont]
  expect signals_to(20) == []
}

test "a child that's started during the grace period may run until that ends" {
  var watched = two_jobs()
  result = stop_a(edit watched, () => {
    pause(1s)
    put(Task { pid: 12, parent_pid: 11 })
    pause(1s)
    for pid in [10, 11] { end(pid) }
    pause(2900ms)
    expect signals_to(12) == []
    pause(1100ms)
    end(12)
  })

  expect result == (Outcome { killed: ["a"], survivors: [] }, 6) and signals_to(12).has(:kill)
}

test "a victim that's stuck is waited for, with one warning" {
  var watched = two_jobs()
  result = stop_a(edit watched, () => {
    pause(20s)
    for pid in [10, 11] { end(pid) }
  })

  expect result.1 == 20 and Log.lines == ["still waiting for a to exit"]
}

test "a /proc that can't be read isn't taken for an exit" {
  var watched = two_jobs()
  result = stop_a(edit watched, () => {
    io.save("/proc/10/stat", "")
    pause(7s)
    for pid in [10, 11] { end(pid) }
  })

  expect result == (Outcome { killed: ["a"], survivors: [] }, 7) and Log.lines.size == 1
}

test "a process that Linux won't signal isn't waited for, and its job is no longer a candidate" {
  var watched = two_jobs()
  ProcessControl.signal_exact.answer_next(:failed(:denied))
  result = stop_a(edit watched, () => {
    pause(1s)
    end(11)
  })

  expect result == (Outcome { killed: [], survivors: ["a"] }, 1)
  expect watched.measure().map(job => job.reading.can_signal) == [false, true]
}

test "a signal that fails for another reason doesn't get a victim off" {
  var watched = two_jobs()
  ProcessControl.signal_exact.answer_next(:failed(:other))
  result = stop_a(edit watched, () => {
    end(11)
    pause(6s)
    end(10)
  })

  expect result == (Outcome { killed: ["a"], survivors: [] }, 6) and Log.lines.size == 1
}

test "a list that's saved 2 seconds before the grace ends is in time, even if that's before SIGTERM" {
  var watched = two_jobs(), list = Follower.new(true)
  log = Record.open("records", 0)
  list.take_up(edit watched, :silent, Clock.monotonic())
  pause(100ms)
  io.save("jobs.json", "")
  pause(2s)

  outcome = tasks.cancel_when(
    () => stop(edit watched, ["a"], 0s, edit list, log),
    () => list_file.answer_questions("jobs.json", () => JobList { jobs: [] }),
  )
  expect outcome == Outcome { killed: [], survivors: [], spared: ["a"] }
  expect signals_to(10) == [:term, :cont]
}
