// Compares readings with the model of pages, while workers come and go between the guard's reads.
import system { At, FakeLog }
import unix { FakeProcess }
import ./job_list { Entry }
import ./jobs { Jobs, Readings }
import ./pages { Machine, heap, is_anonymous, page_kib }
import ./workstation

with Fs, Disk, FileInfo, FileControl = workstation.new_disk(),
  Process, ProcessControl = FakeProcess.new(),
  Log = FakeLog.new()

type Change = fork | exit | begin_exit | exec | write | read_file

// Something that one of the job's processes does, after the guard has made so many more reads.
data Event { reads_before: ReadCount, who: u8, change: Change }
type ReadCount = Int where 0 <= it <= 60

// A /proc that answers each read from the machine as it is by then.
type LiveProc { job: Int, moments: List<Machine>, events: List<Event> }

fn LiveProc.now(self) -> Machine { @moments[@moments.size - 1] }

// The job's first process stays, and no worker leaves an orphan, which would be an outsider.
fn after(take machine: Machine, job: Int, event: Event) -> Machine {
  members = machine.with_descendants(job)
  pid = members[Int(event.who) % members.size]
  can_leave = pid != job and machine.with_descendants(pid).size == 1
  match if machine.task(pid).is_exiting { Change.exit } else { event.change } {
    :fork => _ = machine.fork(pid)
    :exit => if can_leave { machine.exit(pid) }
    :begin_exit => if can_leave { machine.task(pid).is_exiting = true }
    :exec => if can_leave { machine.exec(pid) }
    :write => machine.write(pid, heap.0 + Int(event.who) % 7)
    :read_file => _ = machine.task(pid).frames.get_or_insert(11, 11)
  }

  machine
}

fn LiveProc.pass_time(edit self) {
  while @events.first() is some(event) and event.reads_before == 0 {
    @moments.push(after(@now(), @job, @events.remove(0)))
  }

  if not @events.is_empty() { @events[0].reads_before -= 1 }
}

// Splits /proc/PID/NAME, where either part may be left out.
fn pid_and_name(at: At) -> (Int?, Text) {
  :path(path) = at else panic("the guard reads /proc by paths")
  text = path.display()
  (pid, name) = text.trim_prefix("/proc").trim_prefix("/").cut('/')
  (pid.to_int(), name else "")
}

LiveProc is Fs {
  fn read(edit self, at: At, _max_bytes: Int) -> Fs.read {
    @pass_time()
    (some(pid), name) = pid_and_name(at) else return :failed(:missing)
    if pid == workstation.own_pid { return :ok(copy "Uid: 1000 1000\nCapEff: 0\n".bytes) }
    files = @now().files_of(pid)
    file = files.first_where(it => it.0 == name) else return :failed(:missing)
    :ok(copy file.1.bytes)
  }

  fn list(edit self, at: At) -> Fs.list {
    @pass_time()
    (some(pid), _) = pid_and_name(at) else return :ok(@now().pids().map(it => "{it}"))
    if @now().pids().has(pid) { :ok(["{pid}"]) } else { :failed(:missing) }
  }

  forward begin, write, list_with_stat, stat_path, prefetch, mkdir, mkdir_above, rename, remove
}

// Returns the job's reading in pages, and each state that the machine was in meanwhile.
fn measure(machine: Machine, job: Int, events: [Event]) -> (Int, List<Machine>) {
  var live = LiveProc { job, moments: [machine], events }, bytes = 0
  with Fs = edit live {
    entry = Entry { name: "a", pid: job_list.Pid(job) }
    var jobs = Jobs.find([entry], Clock.now())
    bytes = jobs.recheck(Readings.of(jobs.measure()))[0].reading.memory_bytes
  }

  (bytes.ceil_div(page_kib * 1024), live.moments)
}

fn anonymous_frames(machine: Machine) -> List<Int> {
  Set.of(machine.tasks.flat_map(it => it.frames.values()).filter(it => is_anonymous(it))).keys()
}

fn given_back(machine: Machine, job: Int) -> Int {
  members = machine.with_descendants(job)
  anonymous_frames(machine).count(frame => machine.holders(frame).all(it => members.has(it)))
}

type Events = List<Event> where it.size <= 10

test "a pool's data counts once, whenever its workers come and go" (
  earlier: Events,
  events: Events,
) {
  var machine = Machine {}
  var job = machine.start()
  is_daemon = each(false, true)
  if is_daemon {
    starter = job
    job = machine.fork(starter)
    machine.exit(starter)
  }

  _ = machine.load_and_fork(job)
  for event in earlier { machine = after(machine, job, event) }

  (reading, moments) = measure(machine, job, events)
  expect moments.any(moment => reading <= given_back(moment, job))

  // What the first process holds throughout counts, and so does what a worker keeps to itself.
  lasting = anonymous_frames(machine).count(frame => {
    keeper = machine.holders(frame)[0]
    moments.all(moment => moment.holders(frame).has(job))
      or moments.all(moment => moment.holders(frame) == [keeper] and shows(moment, keeper))
  })

  expect reading >= lasting
}

// Whether /proc shows how many of the process's own pages are anonymous.
fn shows(machine: Machine, pid: Int) -> Bool {
  task = machine.task(pid)
  not task.is_exiting and task.frames.values().all(it => is_anonymous(it))
}

test "a launcher's data doesn't count, whenever an experiment's workers come and go" (
  events: Events,
) {
  var machine = Machine {}
  job = machine.load_and_fork(machine.start())
  (reading, moments) = measure(machine, job, events)
  expect moments.any(moment => reading <= given_back(moment, job))
}

test "a pool that replaces all its workers reads in full, wherever that falls among the reads" {
  var machine = Machine {}
  job = machine.start()
  worker_count = each(1, 4)
  _ = machine.load_and_fork(job)
  for _ in 1..worker_count { _ = machine.fork(job) }

  exit = Event { reads_before: 0, who: 1, change: :exit }
  fork = Event { reads_before: 0, who: 0, change: :fork }
  var events = List.filled(worker_count, exit) + List.filled(worker_count, fork)
  events[0].reads_before = ReadCount(each(0..60))
  expect measure(machine, job, events).0 >= 2 + 4
}
