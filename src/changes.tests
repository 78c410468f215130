// Tests what becomes of the jobs when a later list is put in force.
import io
import system { FakeLog }
import tasks
import unix { FakeProcess }
import ./checkpoints { Checkpoints }
import ./job_list { Change, Entry }
import ./jobs { Jobs, UnsafeList }
import ./progress { Basis }
import ./workstation { Task, end, pause, put }

with Fs, Disk, FileInfo, FileControl = workstation.new_disk(),
  Process, ProcessControl = FakeProcess.new(),
  Log = FakeLog.new(),
  Checkpoints = checkpoints.Inquiries.new()

const a = Entry { name: "a", pid: 10 }
const b = Entry { name: "b", pid: 20 }

fn sizes(watched: Jobs) -> List<(Text, Int)> {
  watched.measure().map(job => (job.reading.name, job.reading.memory_bytes >> 20))
}

// The job "a", with an orphan 11 that `adopter` has taken in.
fn job_with_orphan(adopter: Int) -> Jobs {
  put(Task { pid: 9 })
  put(Task { pid: 20 })
  put(Task { pid: 10, parent_pid: 9 })
  put(Task { pid: 11, parent_pid: 10, mib: 5 })
  watched = Jobs.find([a], Clock.now())
  put(Task { pid: 11, parent_pid: adopter, mib: 5 })
  watched
}

test "a new entry may share no process with an old job, and then no part of its list counts" {
  var watched = job_with_orphan(20)
  before = watched.measure()
  entries = [
    Entry { ..a, is_protected: true },
    Entry { name: "ended", pid: 99 },
    Entry { name: "new", pid: each(9, 10, 11, 20) },
  ]

  expect watched.adopt(entries, Clock.now()) fails UnsafeList.shared_process("new", "a")
  expect watched.measure() == before and Log.lines == []
}

test "a job keeps its orphan while its entry stays, and gives it up when that goes" {
  var watched = job_with_orphan(1)
  _ = watched.adopt([b, Entry { ..a, importance: 2 }], Clock.now())
  expect sizes(watched) == [("a", 5), ("b", 0)]
  _ = watched.adopt([Entry { name: "orphan", pid: 11 }], Clock.now())
  expect sizes(watched) == [("orphan", 5)]
}

test "a dropped job's orphan doesn't join the job that has adopted it" {
  var watched = job_with_orphan(1)
  _ = watched.adopt([a, b], Clock.now())
  put(Task { pid: 11, parent_pid: 20, mib: 5 })
  _ = watched.adopt([b], Clock.now())
  watched.update_processes_and_progress()
  expect sizes(watched) == [("b", 0)]
}

test "new entries get the start's checks" {
  var watched = Jobs.find([], Clock.now())
  written = Clock.now()
  pause(3s)
  put(Task { pid: 10, start_ticks: workstation.ticks_now() })
  expect watched.adopt([a], written) fails UnsafeList.newer_than_list("a")
  twins = [a, Entry { ..b, pid: 10 }]
  expect watched.adopt(twins, Clock.now()) fails UnsafeList.overlap("a", "b")
  put(Task { pid: 20 })
  put(Task { pid: workstation.own_pid, parent_pid: 20 })
  expect watched.adopt([b], Clock.now()) fails UnsafeList.holds_guard("b")
}

test "an entry that has ended or was skipped stays so, whoever has its pid" {
  put(Task { pid: 10 })
  written = Clock.now()
  var watched = Jobs.find([a], written)
  end(10)
  expect watched.adopt([a, b], written) == Change { added: ["b"] }

  pause(3s)
  for pid in [10, 20] { put(Task { pid, start_ticks: workstation.ticks_now() }) }
  put(Task { pid: workstation.own_pid, parent_pid: 10, start_ticks: workstation.ticks_now() })
  edited = [a, b].map(entry => Entry { ..entry, importance: 5 })
  expect watched.adopt(edited, each(written, Clock.now())) == Change { changed: ["a", "b"] }
  expect watched.is_empty() and Log.lines.size == 1 and Log.lines[0].ends_with("isn't running")
}

test "while /proc can't be read, a job can be protected but not added" {
  for pid in [10, 20] { put(Task { pid }) }
  var watched = Jobs.find([a], Clock.now())
  io.save("/proc/20/stat", "")
  expect watched.adopt([a, b], Clock.now()) fails io.Error { .. }
  _ = watched.adopt([Entry { ..a, is_protected: true }], Clock.now())
  expect watched.measure().map(job => job.reading.is_protected) == [true]
}

fn save(path: Path, ahead: Duration = 0s) {
  Fs.time += ahead.ms() * 1_000_000
  io.save(path, "")
  Fs.time -= ahead.ms() * 1_000_000
}

fn answer_questions() { checkpoints.answer_questions(1024) }

fn basis_after_a_look(edit watched: Jobs) -> Basis {
  watched.update_processes_and_progress()
  expect tasks.cancel_when(() => checkpoints.wait_for_answers(), answer_questions)
  watched.collect_answers()
  watched.measure()[0].basis
}

test "a job keeps a seen save, but a changed checkpoint is judged as at the start" {
  put(Task { pid: 10, processor_seconds: 9 })
  pause(1m)
  var watched = Jobs.find([Entry { ..a, checkpoint: "first" }], Clock.now())
  save("first")
  expect basis_after_a_look(edit watched) == :seen
  _ = watched.adopt([Entry { ..a, checkpoint: "first", importance: 2 }], Clock.now())
  expect basis_after_a_look(edit watched) == :seen

  (ahead, basis) = each((0s, Basis.estimated), (1h, Basis.no_save))
  save("second", ahead)
  _ = watched.adopt([Entry { ..a, checkpoint: "second" }], Clock.now())
  if each(false, true) {  // It's silent at first.
    pause(1s)
    watched.update_processes_and_progress()
    expect watched.measure()[0].basis == :no_save
    tasks.cancel_when(() => pause(100ms), answer_questions)
  }

  expect basis_after_a_look(edit watched) == basis
  save("second")
  expect basis_after_a_look(edit watched) == :seen
}

test "a late answer about a job's old checkpoint isn't taken for its new one" {
  put(Task { pid: 10, processor_seconds: 9 })
  pause(1m)
  var watched = Jobs.find([Entry { ..a, checkpoint: "first" }], Clock.now())
  watched.update_processes_and_progress()
  expect Checkpoints.start_next()?.display() == "first"
  _ = watched.adopt([Entry { ..a, checkpoint: "second" }], Clock.now())
  Checkpoints.finish("first", Clock.now(), none)
  watched.collect_answers()
  expect watched.measure()[0].basis == :no_save
}

test "a new checkpoint that can't be examined gets one warning" {
  put(Task { pid: 10 })
  io.save("saved", "")
  Fs.denied = ["saved"]
  var watched = Jobs.find([], Clock.now())
  _ = watched.adopt([Entry { ..a, checkpoint: "saved" }], Clock.now())
  for _ in 0..3 { expect basis_after_a_look(edit watched) == :no_save }
  expect Log.lines.size == 1 and Log.lines[0].starts_with("can't see the checkpoint")
}

// Names and pids come from a small range, so that lists soon reuse them.
type Slot = Int where 0 <= it <= 2
data Line { slot: Slot, is_protected: Bool }
type Step = replace_process(Slot) | exit(Slot) | save([Line?; 3])
type Steps = List<Step> where it.size <= 20

// An entry in force, and the start of the process that it stands for, unless it was skipped.
data Tie { entry: Entry, start_ticks: Int? }

test "the jobs match a plain model, as lists are saved and pids are reused" (steps: Steps) {
  var watched = Jobs.find([], Clock.now()), starts = Map<Int, Int>(), ties = List<Tie>()
  for number, step in steps {
    match step {
      :replace_process(slot) => {
        put(Task { pid: 10 + slot, start_ticks: number, mib: number })
        starts[10 + slot] = number
      }
      :exit(slot) => {
        end(10 + slot)
        _ = starts.swap_remove(10 + slot)
      }
      :save(lines) => {
        var next = List<Tie>()
        for name, drawn in lines {
          line = drawn else continue
          entry = Entry { name: "j{name}", pid: 10 + line.slot, is_protected: line.is_protected }
          before = ties.first_where(it => it.entry.name == entry.name and it.entry.pid == entry.pid)
          next.push(Tie {
            entry,
            start_ticks: if before is some(tie) { tie.start_ticks } else { starts.get(entry.pid) },
          })
        }

        living = next.filter_map(it => it.start_ticks).filter(it => starts.values().has(it))
        entries = next.map(it => it.entry)
        if Set.of(living).size < living.size {
          expect watched.adopt(entries, Clock.now()) fails UnsafeList(_)
        } else {
          _ = watched.adopt(entries, Clock.now())
          ties = next
        }
      }
    }
  }

  watched.update_processes_and_progress()
  readings = watched.measure().map(job => job.reading).sorted()
  running =
    ties.filter(it => it.start_ticks is not none and starts.get(it.entry.pid) == it.start_ticks)
  expect readings.size == running.size
  for at, tie in running {
    expect readings[at].name == tie.entry.name
      and readings[at].is_protected == tie.entry.is_protected
    expect tie.start_ticks == (readings[at].memory_bytes >> 20)
  }
}
