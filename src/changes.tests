// Tests what becomes of the jobs when a later list is put in force.
import io
import system { FakeLog }
import tasks
import unix { FakeProcess }
import ./checkpoints { Checkpoints }
import ./job_list { Change, Entry }
import ./jobs { Jobs, UnsafeList }
import ./progress { Basis }
import ./workstation { Task, end, pause, put }

with Fs, Disk, FileInfo, FileControl = workstation.new_disk(),
  Process, ProcessControl = FakeProcess.new(),
  Log = FakeLog.new(),
  Checkpoints = checkpoints.Inquiries.new()

const a = Entry { name: "a", pid: 10 }
const b = Entry { name: "b", pid: 20 }

fn sizes(watched: Jobs) -> List<(Text, Int)> {
  watched.measure().map(job => (job.reading.name, job.reading.memory_bytes >> 20))
}

// The job "a", with an orphan 11 that `adopter` has taken in.
fn job_with_orphan(adopter: Int) -> Jobs {
  put(Task { pid: 9 })
  put(Task { pid: 20 })
  put(Task { pid: 10, parent_pid: 9 })
  put(Task { pid: 11, parent_pid: 10, mib: 5 })
  watched = Jobs.find([a], Clock.now())
  put(Task { pid: 11, parent_pid: adopter, mib: 5 })
  watched
}

test "a new entry may share no process with an old job, and then no part of its list counts" {
  var watched = job_with_orphan(20)
  before = watched.measure()
  entries = [
    Entry { ..a, is_protected: true },
    Entry { name: "ended", pid: 99 },
    Entry { name: "new", pid: each(9, 10, 11, 20) },
  ]

  expect watched.adopt(entries, Clock.now()) fails UnsafeList.shared_process("new", "a")
  expect watched.measure() == before and Log.lines == []
}

test "a job keeps its orphan while its entry stays, and gives it up when that goes" {
  var watched = job_with_orphan(1)
  _ = watched.adopt([b, Entry { ..a, importance: 2 }], Clock.now())
  expect sizes(watched) == [("a", 5), ("b", 0)]
  _ = watched.adopt([Entry { name: "orphan", pid: 11 }], Clock.now())
  expect sizes(watched) == [("orphan", 5)]
}

test "new entries get the start's checks" {
  var watched = Jobs.find([], Clock.now())
  written = Clock.now()
  pause(3s)
  put(Task { pid: 10, start_ticks: workstation.ticks_now() })
  expect watched.adopt([a], written) fails UnsafeList.newer_than_list("a")
  twins = [a, Entry { ..b, pid: 10 }]
  expect watched.adopt(twins, Clock.now()) fails UnsafeList.overlap("a", "b")
  put(Task { pid: 20 })
  put(Task { pid: workstation.own_pid, parent_pid: 20 })
  expect watched.adopt([b], Clock.now()) fails UnsafeList.holds_guard("b")
}

test "an entry that has ended or was skipped stays so, whoever has its pid" {
  put(Task { pid: 10 })
  written = Clock.now()
  var watched = Jobs.find([a], written)
  end(10)
  expect watched.adopt([a, b], written) == Change { added: ["b"] }

  pause(3s)
  for pid in [10, 20] { put(Task { pid, start_ticks: workstation.ticks_now() }) }
  put(Task { pid: workstation.own_pid, parent_pid: 10, start_ticks: workstation.ticks_now() })
  edited = [a, b].map(entry => Entry { ..entry, importance: 5 })
  expect watched.adopt(edited, each(written, Clock.now())) == Change { changed: ["a", "b"] }
  expect watched.is_empty() and Log.lines.size == 1 and Log.lines[0].ends_with("isn't running")
}

test "while /proc can't be read, a job can be protected but not added" {
  for pid in [10, 20] { put(Task { pid }) }
  var watched = Jobs.find([a], Clock.now())
  io.save("/proc/20/stat", "")
  expect watched.adopt([a, b], Clock.now()) fails io.Error { .. }
  _ = watched.adopt([Entry { ..a, is_protected: true }], Clock.now())
  expect watched.measure().map(job => job.reading.is_protected) == [true]
}

fn save(path: Path, ahead: Duration = 0s) {
  Fs.time += ahead.ms() * 1_000_000
  io.save(path, "")
  Fs.time -= ahead.ms() * 1_000_000
}

fn basis_after_a_look(edit watched: Jobs) -> Basis {
  watched.update()
  expect tasks.cancel_when(checkpoints.wait_for_answers, checkpoints.answer_questions)
  watched.collect_answers()
  watched.measure()[0].basis
}

test "a job keeps a seen save, but a changed checkpoint is judged as at the start" {
  put(Task { pid: 10, processor_seconds: 9 })
  pause(1m)
  var watched = Jobs.find([Entry { ..a, checkpoint: "first" }], Clock.now())
  save("first")
  expect basis_after_a_look(edit watched) == :seen
  _ = watched.adopt([Entry { ..a, checkpoint: "first", importance: 2 }], Clock.now())
  expect basis_after_a_look(edit watched) == :seen

  (ahead, basis) = each((0s, Basis.estimated), (1h, Basis.no_save))
  save("second", ahead)
  _ = watched.adopt([Entry { ..a, checkpoint: "second" }], Clock.now())
  if each(false, true) {  // It's silent at first.
    pause(1s)
    watched.update()
    expect watched.measure()[0].basis == :no_save
    tasks.cancel_when(() => pause(100ms), checkpoints.answer_questions)
  }

  expect basis_after_a_look(edit watched) == basis
  save("second")
  expect basis_after_a_look(edit watched) == :seen
}

test "a late answer about a job's old checkpoint isn't taken for its new one" {
  put(Task { pid: 10, processor_seconds: 9 })
  pause(1m)
  var watched = Jobs.find([Entry { ..a, checkpoint: "first" }], Clock.now())
  watched.update()
  _ = watched.adopt([Entry { ..a, checkpoint: "second" }], Clock.now())
  Checkpoints.answer("first", Clock.now(), none)
  watched.collect_answers()
  expect watched.measure()[0].basis == :no_save
}

test "a new checkpoint that can't be examined gets one warning" {
  put(Task { pid: 10 })
  io.save("saved", "")
  Fs.denied = ["saved"]
  var watched = Jobs.find([], Clock.now())
  _ = watched.adopt([Entry { ..a, checkpoint: "saved" }], Clock.now())
  for _ in 0..3 { expect basis_after_a_look(edit watched) == :no_save }
  expect Log.lines.size == 1 and Log.lines[0].starts_with("can't see the checkpoint")
}
