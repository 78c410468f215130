// Plays the part of Linux page by page, so that a test knows what each job's exit would give back.
import io
import system { FakeLog }
import unix { FakeProcess }
import ./job_list { Entry }
import ./jobs { Jobs }
import ./workstation

with Fs, Disk, FileInfo, FileControl = workstation.new_disk(),
  Process, ProcessControl = FakeProcess.new(),
  Log = FakeLog.new()

const page_kib = 64

// A process has three mappings. Only exec writes to page 1, and each fork has its own page 2.
const stack = (1, 3)
const heap = (4, 8)
const mapped_file = (8, 12)
const first_anonymous_frame = 60  // Those below hold the file.

data Task {
  pid: Int,
  parent_pid: Int,
  has_execed: Bool,
  stack_start: Int,
  frames: Map<Int, Int>,  // the frame of RAM that each of its pages is in
}

type Machine { tasks: List<Task> = [], last_pid: Int = 9, next_frame: Int = first_anonymous_frame }

fn Machine.task(self, pid: Int) -> edit Task {
  @tasks.first_where(it => it.pid == pid) else panic("no such process")
}

fn Machine.write(edit self, pid: Int, page: Int) {
  @task(pid).frames[page] = @next_frame
  @next_frame += 1
}

fn Machine.exec(edit self, pid: Int) {
  @task(pid) = Task { ..@task(pid), has_execed: true, stack_start: @next_frame, frames: Map() }
  for page in stack.0..stack.1 { @write(pid, page) }
}

fn Machine.start(edit self) -> Int {
  @last_pid += 1
  @tasks.push(Task {
    pid: @last_pid,
    parent_pid: 1,
    has_execed: true,
    stack_start: 0,
    frames: Map(),
  })

  @exec(@last_pid)
  @last_pid
}

fn Machine.fork(edit self, parent_pid: Int) -> Int {
  @last_pid += 1
  @tasks.push(Task { ..@task(parent_pid), pid: @last_pid, parent_pid, has_execed: false })
  @write(@last_pid, 2)
  @last_pid
}

fn Machine.exit(edit self, pid: Int) {
  @tasks.retain(it => it.pid != pid)
  for edit task in @tasks {
    if task.parent_pid == pid { task.parent_pid = 1 }
  }
}

fn Machine.holders(self, frame: Int) -> List<Int> {
  @tasks.filter(task => task.frames.values().has(frame)).map(task => task.pid)
}

fn is_anonymous(frame: Int) -> Bool { frame >= first_anonymous_frame }

// The lines that smaps and smaps_rollup have in common.
fn Machine.figures(self, frames: [Int]) -> Text {
  shared = frames.count(it => @holders(it).size > 1)
  """
    Rss: {frames.size * page_kib} kB
    Shared_Clean: 0 kB
    Shared_Dirty: {shared * page_kib} kB
    Private_Clean: 0 kB
    Private_Dirty: {(frames.size - shared) * page_kib} kB
    Anonymous: {frames.count(it => is_anonymous(it)) * page_kib} kB

    """
}

fn Machine.smaps(self, task: Task) -> Text {
  var text = ""
  for (start, end) in [stack, heap, mapped_file] {
    text.add("{(start * page_kib * 1024).hex(8)}-{(end * page_kib * 1024).hex(8)} rw-p 0 00:00 0\n")
    text.add("KernelPageSize: {page_kib} kB\n")
    text.add(@figures(task.frames.filter_map((page, it) => if start <= page < end {
      it
    } else {
      none
    })))

    text.add("VmFlags: rd wr\n")
  }

  text
}

// What the guard's user may see. Root in a container can open kpagecount, but sees no frames.
type Viewer = root | root_in_container | user

fn Machine.pagemap(self, task: Task, viewer: Viewer) -> List<u8> {
  var entries = List<u8>()
  for page in 0..mapped_file.1 {
    var entry: u64 = 0
    if task.frames.get(page) is some(frame) {
      entry = u64(1) << 63
      if not is_anonymous(frame) { entry |= 1 << 61 }
      if @holders(frame).size == 1 { entry |= 1 << 56 }
      if viewer is :root { entry |= u64(frame) }
    }

    entries.put_le64(entry)
  }

  entries
}

fn Machine.write_proc(self, viewer: Viewer) {
  var counts = List<u8>()
  for frame in 0..@next_frame { counts.put_le64(u64(@holders(frame).size)) }
  Fs.files["/proc/kpagecount"] = counts
  if viewer is :user { Fs.denied.push("/proc/kpagecount") }

  for task in @tasks {
    Task { pid, parent_pid, stack_start, .. } = task
    anonymous = task.frames.values().filter(it => is_anonymous(it))
    share_kib = anonymous.sum(it => (page_kib << 12) / @holders(it).size) >> 12
    flags = if task.has_execed { 0 } else { 0x40 }
    for (name, contents) in [
      (
        "stat",
        "{pid} (job) S {parent_pid} 0 0 0 -1 {flags} 0 0 0 0 0 0 0 0 20 0 1 0 0 0 0 0 0 0 {stack_start} 0\n",
      ),
      (
        "status",
        "Uid: 1000 1000 1000 1000\nRssAnon: {anonymous.size * page_kib} kB\nRssFile: {pid} kB\n",
      ),
      ("smaps_rollup", "Pss_Anon: {share_kib} kB\n{@figures(task.frames.values())}"),
      ("smaps", @smaps(task)),
    ] {
      Fs.files["/proc/{pid}/{name}"] = copy contents.bytes
    }

    Fs.files["/proc/{pid}/pagemap"] = @pagemap(task, viewer)
  }
}

fn reading_bytes(pid: Int) -> Int {
  Jobs.find([Entry { name: "a", pid: job_list.Pid(pid) }], Clock.now())
    .measure()[0].reading.memory_bytes
}

// Rounds up, since Linux rounds each process's share down to a KiB.
fn reading_pages(pid: Int) -> Int { reading_bytes(pid).ceil_div(page_kib * 1024) }

fn Machine.with_descendants(self, pid: Int) -> List<Int> {
  var pids: List<Int> = [pid]
  for task in @tasks {
    if pids.has(task.parent_pid) { pids.push(task.pid) }
  }

  pids
}

type Step = start | fork(u8) | exec(u8) | exit(u8) | write(u8, u8) | read_file(u8, u8) | remap(u8)

fn Machine.pick(self, who: u8) -> Int { @tasks[Int(who) % @tasks.size].pid }

fn Machine.take_step(edit self, step: Step) {
  match step {
    :start => _ = @start()
    :fork(who) => _ = @fork(@pick(who))
    :exec(who) => @exec(@pick(who))
    :exit(who) => if @tasks.size > 1 { @exit(@pick(who)) }
    :write(who, page) => @write(@pick(who), heap.0 + Int(page) % 8)
    :read_file(who, offset) => {
      page = mapped_file.0 + Int(offset) % 4
      _ = @task(@pick(who)).frames.get_or_insert(page, page)
    }
    :remap(who) => {
      edit frames = @task(@pick(who)).frames
      if frames.swap_remove(heap.0) is some(frame) { frames[heap.0 + 1] = frame }
    }
  }
}

type Steps = List<Step> where it.size <= 30

test "a reading is what the job's exit would give back" (steps: Steps, viewer: Viewer) {
  var machine = Machine {}
  launcher = machine.start()
  for page in [heap.0, mapped_file.0] { machine.write(launcher, page) }
  for step in steps { machine.take_step(step) }
  machine.write_proc(viewer)

  for task in machine.tasks {
    job = machine.with_descendants(task.pid)
    var held = 0, given_back = 0, held_alone = 0
    for frame in first_anonymous_frame..machine.next_frame {
      holders = machine.holders(frame)
      if not holders.any(it => job.has(it)) { continue }
      held += 1
      if holders.all(it => job.has(it)) { given_back += 1 }
      if holders.size == 1 { held_alone += 1 }
    }

    least = if held == given_back { given_back } else { held_alone }
    expect least <= reading_pages(task.pid) <= given_back
  }
}
