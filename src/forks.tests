// Plays the part of Linux page by page, so that a test knows what each job's exit would give back.
import system { FakeLog }
import unix { FakeProcess }
import ./job_list { Entry }
import ./jobs { Jobs }
import ./workstation

with Fs, Disk, FileInfo, FileControl = workstation.new_disk(),
  Process, ProcessControl = FakeProcess.new(),
  Log = FakeLog.new()

const page_kib = 1024

// A process has three mappings. Only exec writes to page 1, and each fork has its own page 2.
const stack = (1, 3)
const heap = (4, 8)
const mapped_file = (8, 12)
const first_anonymous_frame = 60  // Those below hold the file.

data Task {
  pid: Int,
  parent_pid: Int,
  has_execed: Bool,
  stack_start: Int,
  frames: Map<Int, Int>,  // the frame of RAM that each of its pages is in
}

// The child of vfork, which uses its parent's memory while one of the parent's threads waits.
data Borrower { pid: Int, parent_pid: Int }

type Machine {
  tasks: List<Task> = [],
  borrowers: List<Borrower> = [],
  last_pid: Int = 9,
  next_frame: Int = first_anonymous_frame,
}

fn Machine.task(self, pid: Int) -> edit Task {
  @tasks.first_where(it => it.pid == pid) else panic("no such process")
}

fn Machine.write(edit self, pid: Int, page: Int) {
  @task(pid).frames[page] = @next_frame
  @next_frame += 1
}

fn Machine.exec(edit self, pid: Int) {
  @borrowers.retain(it => it.parent_pid != pid)
  @task(pid) = Task { ..@task(pid), has_execed: true, stack_start: @next_frame, frames: Map() }
  for page in stack.0..stack.1 { @write(pid, page) }
}

fn Machine.start(edit self) -> Int {
  @last_pid += 1
  @tasks.push(Task {
    pid: @last_pid,
    parent_pid: 1,
    has_execed: true,
    stack_start: 0,
    frames: Map(),
  })

  @exec(@last_pid)
  @last_pid
}

fn Machine.fork(edit self, parent_pid: Int) -> Int {
  @last_pid += 1
  @tasks.push(Task { ..@task(parent_pid), pid: @last_pid, parent_pid, has_execed: false })
  @write(@last_pid, 2)
  @last_pid
}

fn Machine.vfork(edit self, parent_pid: Int) {
  if @borrowers.any(it => it.parent_pid == parent_pid) { return }
  @last_pid += 1
  @borrowers.push(Borrower { pid: @last_pid, parent_pid })
}

fn Machine.exit(edit self, pid: Int) {
  @borrowers.retain(it => it.parent_pid != pid)
  @tasks.retain(it => it.pid != pid)
  for edit task in @tasks {
    if task.parent_pid == pid { task.parent_pid = 1 }
  }
}

fn Machine.holders(self, frame: Int) -> List<Int> {
  @tasks.filter(task => task.frames.values().has(frame)).map(task => task.pid)
}

fn is_anonymous(frame: Int) -> Bool { frame >= first_anonymous_frame }

fn Machine.share_kib(self, frames: [Int]) -> Int {
  frames.sum(it => (page_kib << 12) / @holders(it).size) >> 12
}

// The lines that smaps and smaps_rollup have in common.
fn Machine.figures(self, frames: [Int]) -> Text {
  shared = frames.count(it => @holders(it).size > 1)
  """
    Rss: {frames.size * page_kib} kB
    Pss: {@share_kib(frames)} kB
    Shared_Clean: 0 kB
    Shared_Dirty: {shared * page_kib} kB
    Private_Clean: 0 kB
    Private_Dirty: {(frames.size - shared) * page_kib} kB
    Anonymous: {frames.count(it => is_anonymous(it)) * page_kib} kB

    """
}

fn Task.frames_in(self, mapping: (Int, Int)) -> List<Int> {
  @frames.filter_map((page, frame) => if mapping.0 <= page < mapping.1 { frame } else { none })
}

fn Machine.smaps(self, task: Task) -> Text {
  [stack, heap, mapped_file].map(it => "{@figures(task.frames_in(it))}VmFlags: rd wr\n").join("")
}

fn Task.stat(self, state: Str) -> Text {
  flags = if @has_execed { 0 } else { 0x40 }
  times = "0 0 0 0 20 0 1 0 0"
  "{@pid} (job) {state} {@parent_pid} 0 0 0 -1 {flags} 0 0 0 0 {times} 0 0 0 0 0 {@stack_start} 0\n"
}

// A program has read its own startup code, which its forks never run.
fn Task.status(self) -> Text {
  anonymous_kib = @frames.values().count(it => is_anonymous(it)) * page_kib
  file_kib = @frames.size * page_kib - anonymous_kib + if @has_execed { 64 } else { 0 }
  "Uid: 1000 1000 1000 1000\nRssAnon: {anonymous_kib} kB\nRssFile: {file_kib} kB\n"
}

fn Machine.memory_files(self, task: Task) -> List<(Text, Text)> {
  anonymous = task.frames.values().filter(it => is_anonymous(it))
  [
    ("status", task.status()),
    ("smaps_rollup", "Pss_Anon: {@share_kib(anonymous)} kB\n{@figures(task.frames.values())}"),
    ("smaps", @smaps(task)),
  ]
}

// The main thread forks, and a second one waits for any borrower.
fn Machine.thread_files(self, task: Task) -> List<(Text, Text)> {
  children = @tasks.filter(it => it.parent_pid == task.pid).map(it => "{it.pid} ")
  var files: List<(Text, Text)> = [
    ("stat", task.stat("S")),
    ("task/{task.pid}/stat", task.stat("S")),
    ("task/{task.pid}/children", children.join("")),
  ]

  if @borrowers.first_where(it => it.parent_pid == task.pid) is some(borrower) {
    thread = "task/{task.pid + 1000}"
    files += [("{thread}/stat", task.stat("D")), ("{thread}/children", "{borrower.pid} ")]
  }

  files
}

fn put_files(pid: Int, files: [(Text, Text)]) {
  for (name, contents) in files { Fs.files["/proc/{pid}/{name}"] = copy contents.bytes }
}

fn Machine.write_proc(self) {
  for task in @tasks {
    put_files(task.pid, @thread_files(task) + @memory_files(task))
  }

  for borrower in @borrowers {
    Borrower { pid, parent_pid } = borrower
    parent = @task(parent_pid)
    child = Task { ..parent, pid, parent_pid, has_execed: false }
    put_files(pid, @thread_files(child) + @memory_files(parent))
  }
}

fn reading_bytes(pid: Int) -> Int {
  Jobs.find([Entry { name: "a", pid: job_list.Pid(pid) }], Clock.now())
    .measure()[0].reading.memory_bytes
}

// Rounds up, since Linux rounds each process's share down to a KiB.
fn reading_pages(pid: Int) -> Int { reading_bytes(pid).ceil_div(page_kib * 1024) }

fn Machine.with_descendants(self, pid: Int) -> List<Int> {
  var pids: List<Int> = [pid]
  for task in @tasks {
    if pids.has(task.parent_pid) { pids.push(task.pid) }
  }

  pids
}

type Step =
  | start
  | fork(u8)
  | vfork(u8)
  | exec(u8)
  | exit(u8)
  | write(u8, u8)
  | read_file(u8, u8)
  | remap(u8)

fn Machine.pick(self, who: u8) -> Int { @tasks[Int(who) % @tasks.size].pid }

fn Machine.take_step(edit self, step: Step) {
  match step {
    :start => _ = @start()
    :fork(who) => _ = @fork(@pick(who))
    :vfork(who) => @vfork(@pick(who))
    :exec(who) => @exec(@pick(who))
    :exit(who) => if @tasks.size > 1 { @exit(@pick(who)) }
    :write(who, page) => @write(@pick(who), heap.0 + Int(page) % 8)
    :read_file(who, offset) => {
      page = mapped_file.0 + Int(offset) % 4
      _ = @task(@pick(who)).frames.get_or_insert(page, page)
    }
    :remap(who) => {
      edit frames = @task(@pick(who)).frames
      if frames.swap_remove(heap.0) is some(frame) { frames[heap.0 + 1] = frame }
    }
  }
}

// Where a mapping has shared pages of both kinds, smaps doesn't show how many of the rest are
// anonymous.
fn Machine.is_blurred(self, frame: Int) -> Bool {
  @tasks.map(task => task.frames_in(mapped_file)).any(frames => {
    shared = frames.filter(it => @holders(it).size > 1)
    frames.has(frame)
      and shared.any(it => is_anonymous(it))
      and shared.any(it => not is_anonymous(it))
  })
}

type Steps = List<Step> where it.size <= 30

test "a reading is what the job's exit would give back" (steps: Steps) {
  var machine = Machine {}
  launcher = machine.start()
  for page in [heap.0, mapped_file.0] { machine.write(launcher, page) }
  for step in steps { machine.take_step(step) }
  machine.write_proc()

  for task in machine.tasks {
    job = machine.with_descendants(task.pid)
    var held = 0, given_back = 0, held_alone = 0
    for frame in first_anonymous_frame..machine.next_frame {
      holders = machine.holders(frame)
      if not holders.any(it => job.has(it)) { continue }
      held += 1
      if holders.all(it => job.has(it)) { given_back += 1 }
      if holders.size == 1 and not machine.is_blurred(frame) { held_alone += 1 }
    }

    least = if held == given_back { given_back } else { held_alone }
    expect least <= reading_pages(task.pid) <= given_back
  }
}

// Has the process fill its heap with four pages, and then fork a worker, whose pid is returned.
fn Machine.load_and_fork(edit self, pid: Int) -> Int {
  for page in heap.0..heap.1 { @write(pid, page) }
  @fork(pid)
}

test "forks of forks count, though they have exactly their parents' figures" {
  var machine = Machine {}
  job = machine.start()
  var last = machine.load_and_fork(job)
  for _ in 0..5 { last = machine.fork(last) }
  if each(false, true) { machine.vfork(last - 1) }
  machine.write_proc()
  expect reading_pages(job) == 2 + 4 + 6
}

test "a file's pages don't count, but what the job has written over them does" {
  var machine = Machine {}
  launcher = machine.start()
  job = machine.fork(launcher)
  _ = machine.fork(launcher)
  var written = 0
  for page in mapped_file.0..mapped_file.1 {
    readers: List<Int> = each([], [job], [job, launcher])
    for pid in readers { machine.task(pid).frames[page] = page }
    if readers.is_empty() {
      machine.write(job, page)
      written += 1
    }
  }

  machine.write_proc()
  expect reading_pages(job) == 1 + written
}

test "a program's workers count, though its wrapper shares with a shell outside" {
  var machine = Machine {}
  wrapper = machine.fork(machine.start())
  program = machine.fork(wrapper)
  machine.exec(program)
  _ = machine.load_and_fork(program)
  machine.write_proc()
  expect reading_pages(wrapper) == 1 + 2 + 4 + 1
}

test "strangers aren't taken for kin where addresses aren't randomized" {
  var machine = Machine {}
  jobs = [machine.start(), machine.start()]
  for pid in jobs {
    machine.task(pid).stack_start = 9000
    _ = machine.load_and_fork(pid)
  }

  machine.write_proc()
  expect jobs.all(pid => reading_pages(pid) == 2 + 4 + 1)
}

test "pages that a hidden launcher holds don't count" {
  var machine = Machine {}
  launcher = machine.start()
  job = machine.load_and_fork(launcher)
  has_helper = each(false, true)
  if has_helper { _ = machine.fork(job) }
  machine.task(launcher).stack_start = 0
  machine.write_proc()
  if each(false, true) { Fs.denied.push("/proc/{launcher}/stat") }
  expect reading_pages(job) == if has_helper { 2 } else { 1 }
}

test "a worker that was forked after the listing isn't taken for an outsider" {
  var machine = Machine {}
  starter = machine.start()
  job = machine.fork(starter)
  if each(false, true) { machine.exec(job) }
  machine.exit(starter)
  _ = machine.load_and_fork(job)
  late = machine.fork(job)
  machine.write_proc()
  _ = Fs.files.swap_remove("/proc/{late}/stat")
  expect reading_pages(job) == 6  // It lacks only the late worker's share.
}

test "a process whose sharing is hidden counts its pages in full" {
  var machine = Machine {}
  launcher = machine.start()
  job = machine.load_and_fork(launcher)
  if each(false, true) { machine.task(job).stack_start = 0 }
  machine.write_proc()
  for name in ["smaps_rollup", "smaps"] { Fs.denied.push("/proc/{job}/{name}") }
  expect reading_pages(job) == 2 + 4
}

test "a page that's merged with a stranger's doesn't count" {
  var machine = Machine {}
  job = machine.start()
  stranger = machine.start()
  machine.write(stranger, heap.0)
  machine.task(job).frames[heap.0] = machine.task(stranger).frames[heap.0]
  _ = machine.fork(job)
  machine.write_proc()
  Fs.files["/proc/{job}/smaps_rollup"].extend("KSM: {page_kib} kB\n")
  expect reading_pages(job) == 2
}
