import system { FakeLog }
import tasks
import unix { FakeProcess }
import ./workstation { Stat, Task, put, put_stat }

with Fs, Disk, FileInfo, FileControl = workstation.new_disk(),
  Process, ProcessControl = FakeProcess.new(),
  Log = FakeLog.new(),
  Checkpoints = checkpoints.Inquiries.new()

const mib = 1 << 20

fn find(pids: [Int]) -> Jobs {
  Jobs.find(pids.map(pid => Entry { name: "j{pid}", pid: job_list.Pid(pid) }), Clock.now())
}

test "a job's reading covers its descendants, and nothing else" {
  put(Task { pid: 10, mib: 3, processor_seconds: 2 })
  put(Task { pid: 11, parent_pid: 10, mib: 4, processor_seconds: 5 })
  put(Task { pid: 12, mib: 100, processor_seconds: 100 })
  entry = Entry { name: "a", pid: 10, importance: 4, is_protected: true }
  jobs = Jobs.find([entry], Clock.now())
  expected = Reading {
    name: "a",
    memory_bytes: 7 * mib,
    unsaved_ms: 7000,
    importance: 4,
    is_protected: true,
  }

  expect jobs.measure() == [Measurement { reading: expected, pid: 10, basis: :no_save }]
  expect jobs.memory_ceiling() == 7 * mib
}

test "a share that moves between processes during a pass isn't counted twice" {
  put(Task { pid: 10 })
  put(Task { pid: 11, parent_pid: 10 })
  jobs = find([10])
  for kib in [4, 8, 0, 8] {
    Fs.read.answer_next(:ok(copy "Pss_Anon: {kib} kB\nAnonymous: 8 kB".bytes))
  }

  expect jobs.measure()[0].reading.memory_bytes == 8192
}

test "a job with a process of another user can't be signaled" {
  put(Task { pid: 10 })
  put(Task { pid: 11, parent_pid: 10, user: 0 })
  expect not find([10]).measure()[0].reading.can_signal
}

test "a job that has ended is forgotten, even if its pid is reused" {
  put(Task { pid: 10 })
  var jobs = find([10, 20])
  expect Log.lines == [`"j20" isn't running`] and not jobs.is_empty()
  put(Task { pid: 10, start_ticks: 5 })
  put(Task { pid: 20 })
  jobs.update_processes_and_progress()
  expect jobs.is_empty()
}

test "a list is refused if it's older than one of its processes" {
  written = Clock.now()
  _ = tasks.sleep(3s)
  put(Task { pid: 10, start_ticks: workstation.ticks_now() })
  expect Jobs.find([Entry { name: "a", pid: 10 }], written) fails UnsafeList.newer_than_list("a")
}

test "jobs may not hold each other, or the guard" {
  put(Task { pid: 10 })
  put(Task { pid: 11, parent_pid: 10 })
  expect find([11, 10]) fails UnsafeList.overlap("j10", "j11")
  twins = [Entry { name: "a", pid: 11 }, Entry { name: "b", pid: 11 }]
  expect Jobs.find(twins, Clock.now()) fails UnsafeList.overlap("a", "b")
  put(Task { pid: workstation.own_pid, parent_pid: 11 })
  expect find([10]) fails UnsafeList.holds_guard("j10")
}

// The first process of a pid namespace adopts the orphans of a job that has entered it.
test "an orphan that another job adopts is only in its own job" {
  for pid in [10, 20] { put(Task { pid }) }
  put(Task { pid: 21, parent_pid: 20, mib: 5 })
  entries = [Entry { name: "box", pid: 10 }, Entry { name: "visitor", pid: 20, is_protected: true }]
  var jobs = Jobs.find(entries, Clock.now())
  put(Task { pid: 21, parent_pid: 10, mib: 5 })
  put(Task { pid: 22, parent_pid: 21, mib: 2 })
  jobs.update_processes_and_progress()
  jobs.begin_stop(["box"])
  _ = jobs.signal(:term)
  expect ProcessControl.signal_exact.calls.map(call => call.args.pid) == [10]
  expect jobs.measure().map(job => Int(job.reading.memory_bytes)) == [0, 7 * mib]
}

test "a checkpoint that can't be examined counts as no save, with a warning" {
  put(Task { pid: 10, processor_seconds: 3 })
  io.save("saved", "")
  Fs.denied = ["saved"]
  [job] = Jobs.find([Entry { name: "a", pid: 10, checkpoint: "saved" }], Clock.now()).measure()
    else panic("there's one job")
  expect job.basis == :no_save and job.reading.unsaved_ms == 3000
  expect Log.lines.size == 1 and Log.lines[0].starts_with("can't see the checkpoint")
}

// Pids come from a small range, so that strangers soon take them over.
type Step = start(u8) | fork(u8, u8) | exit(u8)
type Steps = List<Step> where it.size <= 20
data Owned { task: Task, job: Text }

test "a signal reaches all of a job's processes and no others, as pids are reused" (steps: Steps) {
  var model: List<Owned> = [10, 11].map(pid => Owned { task: Task { pid }, job: "j{pid}" })
  for it in model { put(it.task) }
  var jobs = find([10, 11])
  for number, step in steps {
    free = [10, 11, 12, 13, 14, 15].filter(pid => model.all(it => it.task.pid != pid))
    match step {
      :start(which) => if not free.is_empty() {
        task = Task { pid: free[Int(which) % free.size], start_ticks: number + 1 }
        model.push(Owned { task, job: "none" })
      }
      :fork(who, which) => if not free.is_empty() and not model.is_empty() {
        parent = model[Int(who) % model.size]
        pid = free[Int(which) % free.size]
        task = Task { pid, parent_pid: parent.task.pid, start_ticks: number + 1 }
        model.push(Owned { task, job: parent.job })
      }
      :exit(who) => if not model.is_empty() {
        ended = model.remove(Int(who) % model.size).task.pid
        workstation.end(ended)
        for edit it in model {
          if it.task.parent_pid == ended { it.task.parent_pid = 1 }
        }
      }
    }

    for it in model { put(it.task) }

    // The guard may miss an exit, and the new owner of its pid, but sees each fork in time.
    if step is :fork(_, _) { jobs.update_processes_and_progress() }
  }

  jobs.update_processes_and_progress()
  jobs.begin_stop(["j10"])
  _ = jobs.signal(:term)
  signaled = ProcessControl.signal_exact.calls.map(call => (call.args.pid, call.args.start_time))
  owned = model.filter(it => it.job == "j10").map(it => (it.task.pid, it.task.start_ticks))
  expect signaled.sorted() == owned.sorted()
}

// When another thread calls exec, it takes the main thread's place, and Linux discards the old one.
test "a job isn't forgotten if a read catches its old main thread being discarded" {
  put(Task { pid: 10 })
  var jobs = find([10])
  discarded = Stat { pid: 10, state: "X", parent_pid: 0, thread_count: 0 }
  Fs.read.answer_next(:ok(discarded.line().into_bytes()))
  jobs.update_processes_and_progress()
  expect not jobs.is_empty()
}

type WorkTicks = List<u8> where it.size <= 100

// Linux reaps such a pool's workers itself, and gives their time to nobody.
test "all the work counts in a pool that ignores SIGCHLD" (work_ticks: WorkTicks) {
  var pid = workstation.own_pid + 1
  for task in [Task { pid: 10 }, Task { pid, parent_pid: 10 }] { put(task) }
  put_stat(Stat { pid: 10, ignores_sigchld: true })
  var jobs = find([10]), total_ms = 0

  // Each worker replaces the last, and does its work in children that are too brief to be seen.
  for ticks in work_ticks {
    workstation.end(pid)
    pid += 1
    put_stat(Stat { pid, parent_pid: 10, reaped_ticks: Int(ticks) })
    jobs.update_processes_and_progress()
    total_ms += Int(ticks) * 10
    expect jobs.measure()[0].reading.unsaved_ms == total_ms
  }
}
