// Plays the part of Linux page by page, so that a test knows what each job's exit would give back.
pub const page_kib = 1024

// A process has three mappings. Only exec writes to page 1, and each fork has its own page 2.
const stack = (1, 3)
pub const heap = (4, 8)
pub const mapped_file = (8, 12)
pub const first_anonymous_frame = 60  // Those below hold the file.

pub data Task {
  pid: Int,
  parent_pid: Int,
  has_execed: Bool,
  stack_start: Int,
  frames: Map<Int, Int>,  // the frame of RAM that each of its pages is in
  reaped_count: Int = 0,
  is_exiting: Bool = false,  // It still holds its pages, but /proc no longer shows them.
  has_main_thread: Bool = true,
}

// The child of vfork, which uses its parent's memory while one of the parent's threads waits.
pub data Borrower { pid: Int, parent_pid: Int }

pub data Machine {
  tasks: List<Task> = [],
  borrowers: List<Borrower> = [],
  last_pid: Int = 9,
  next_frame: Int = first_anonymous_frame,
}

pub fn Machine.task(self, pid: Int) -> edit Task {
  @tasks.first_where(it => it.pid == pid) else panic("no such process")
}

pub fn Machine.write(edit self, pid: Int, page: Int) {
  @task(pid).frames[page] = @next_frame
  @next_frame += 1
}

pub fn Machine.exec(edit self, pid: Int) {
  @borrowers.retain(it => it.parent_pid != pid)
  @task(pid) = Task { ..@task(pid), has_execed: true, stack_start: @next_frame, frames: Map() }
  @task(pid).has_main_thread = true
  for page in stack.0..stack.1 { @write(pid, page) }
}

pub fn Machine.start(edit self) -> Int {
  @last_pid += 1
  @tasks.push(Task {
    pid: @last_pid,
    parent_pid: 1,
    has_execed: true,
    stack_start: 0,
    frames: Map(),
  })

  @exec(@last_pid)
  @last_pid
}

pub fn Machine.fork(edit self, parent_pid: Int) -> Int {
  @last_pid += 1
  @tasks.push(Task { ..@task(parent_pid), pid: @last_pid, parent_pid, has_execed: false })
  @task(@last_pid).has_main_thread = true
  @write(@last_pid, 2)
  @last_pid
}

pub fn Machine.vfork(edit self, parent_pid: Int) {
  if @borrowers.any(it => it.parent_pid == parent_pid) { return }
  @last_pid += 1
  @borrowers.push(Borrower { pid: @last_pid, parent_pid })
}

pub fn Machine.exit(edit self, pid: Int) {
  @borrowers.retain(it => it.parent_pid != pid)
  parent_pid = @task(pid).parent_pid
  @tasks.retain(it => it.pid != pid)
  for edit task in @tasks {
    if task.pid == parent_pid { task.reaped_count += 1 }
    if task.parent_pid == pid { task.parent_pid = 1 }
  }
}

pub fn Machine.holders(self, frame: Int) -> List<Int> {
  @tasks.filter(task => task.frames.values().has(frame)).map(task => task.pid)
}

pub fn is_anonymous(frame: Int) -> Bool { frame >= first_anonymous_frame }

fn Machine.share_kib(self, frames: [Int]) -> Int {
  frames.sum(it => (page_kib << 12) / @holders(it).size) >> 12
}

// The lines that smaps and smaps_rollup have in common.
fn Machine.figures(self, frames: [Int]) -> Text {
  shared = frames.count(it => @holders(it).size > 1)
  """
    Rss: {frames.size * page_kib} kB
    Pss: {@share_kib(frames)} kB
    Shared_Clean: 0 kB
    Shared_Dirty: {shared * page_kib} kB
    Private_Clean: 0 kB
    Private_Dirty: {(frames.size - shared) * page_kib} kB
    Anonymous: {frames.count(it => is_anonymous(it)) * page_kib} kB

    """
}

fn Task.frames_in(self, mapping: (Int, Int)) -> List<Int> {
  @frames.filter_map((page, frame) => if mapping.0 <= page < mapping.1 { frame } else { none })
}

fn Machine.smaps(self, task: Task) -> Text {
  [stack, heap, mapped_file].map(it => "{@figures(task.frames_in(it))}VmFlags: rd wr\n").join("")
}

fn Task.stat(self, state: Str) -> Text {
  flags = if @has_execed { 0 } else { 0x40 }
  thread_count = if @has_main_thread { 1 } else { 2 }
  figures = "{flags} 0 {@reaped_count} 0 0 0 0 0 0 20 0 {thread_count} 0 0 0 0 0 0 0"
  stack_start = if @is_exiting or state == "Z" { 0 } else { @stack_start }
  "{@pid} (job) {state} {@parent_pid} 0 0 0 -1 {figures} {stack_start} 0\n"
}

// A program has read its own startup code, which its forks never run.
fn Task.status(self) -> Text {
  anonymous_kib = @frames.values().count(it => is_anonymous(it)) * page_kib
  file_kib = @frames.size * page_kib - anonymous_kib + if @has_execed { 64 } else { 0 }
  "Uid: 1000 1000 1000 1000\nRssAnon: {anonymous_kib} kB\nRssFile: {file_kib} kB\n"
}

fn Machine.memory_files(self, task: Task) -> List<(Text, Text)> {
  if task.is_exiting { return [("status", "Uid: 1000 1000 1000 1000\n")] }
  anonymous = task.frames.values().filter(it => is_anonymous(it))
  [
    ("status", task.status()),
    ("smaps_rollup", "Pss_Anon: {@share_kib(anonymous)} kB\n{@figures(task.frames.values())}"),
    ("smaps", @smaps(task)),
  ]
}

fn Task.working_thread(self) -> Int {
  if @has_main_thread { @pid } else { @pid + 2000 }
}

// The working thread forks, and another waits for any borrower.
fn Machine.thread_files(self, task: Task) -> List<(Text, Text)> {
  children = @tasks.filter(it => it.parent_pid == task.pid).map(it => "{it.pid} ")
  main_stat = task.stat(if task.has_main_thread { "S" } else { "Z" })
  var files: List<(Text, Text)> = [
    ("stat", main_stat),
    ("task/{task.pid}/stat", main_stat),
    ("task/{task.working_thread()}/children", children.join("")),
  ]

  if not task.has_main_thread {
    files.push(("task/{task.working_thread()}/stat", task.stat("S")))
  }

  if @borrowers.first_where(it => it.parent_pid == task.pid) is some(borrower) {
    thread = "task/{task.pid + 1000}"
    files += [("{thread}/stat", task.stat("D")), ("{thread}/children", "{borrower.pid} ")]
  }

  files
}

// What /proc/PID holds. It's empty if there's no such process.
pub fn Machine.files_of(self, pid: Int) -> List<(Text, Text)> {
  if @borrowers.first_where(it => it.pid == pid) is some(borrower) {
    parent = @task(borrower.parent_pid)
    child = Task { ..parent, pid, parent_pid: parent.pid, has_execed: false, has_main_thread: true }
    return @thread_files(child) + @memory_files(parent)
  }

  task = @tasks.first_where(it => it.pid == pid) else return []
  if task.has_main_thread { return @thread_files(task) + @memory_files(task) }

  moved = @memory_files(task).map(((name, text)) => ("task/{task.working_thread()}/{name}", text))
  @thread_files(task) + moved + @memory_files(Task { ..task, is_exiting: true })
}

pub fn Machine.pids(self) -> List<Int> { @tasks.map(it => it.pid) + @borrowers.map(it => it.pid) }

pub fn Machine.with_descendants(self, pid: Int) -> List<Int> {
  var pids: List<Int> = [pid]
  for task in @tasks {
    if pids.has(task.parent_pid) { pids.push(task.pid) }
  }

  pids
}

pub type Step =
  | start
  | fork(u8)
  | vfork(u8)
  | exec(u8)
  | exit(u8)
  | write(u8, u8)
  | read_file(u8, u8)
  | remap(u8)
  | end_main_thread(u8)

pub fn Machine.pick(self, who: u8) -> Int { @tasks[Int(who) % @tasks.size].pid }

pub fn Machine.take_step(edit self, step: Step) {
  match step {
    :start => _ = @start()
    :fork(who) => _ = @fork(@pick(who))
    :vfork(who) => @vfork(@pick(who))
    :exec(who) => @exec(@pick(who))
    :exit(who) => if @tasks.size > 1 { @exit(@pick(who)) }
    :write(who, page) => @write(@pick(who), heap.0 + Int(page) % 8)
    :read_file(who, offset) => {
      page = mapped_file.0 + Int(offset) % 4
      _ = @task(@pick(who)).frames.get_or_insert(page, page)
    }
    :remap(who) => {
      edit frames = @task(@pick(who)).frames
      if frames.swap_remove(heap.0) is some(frame) { frames[heap.0 + 1] = frame }
    }
    :end_main_thread(who) => @task(@pick(who)).has_main_thread = false
  }
}

// Where a mapping has shared pages of both kinds, smaps doesn't show how many of the rest are
// anonymous.
pub fn Machine.is_blurred(self, frame: Int) -> Bool {
  @tasks.map(task => task.frames_in(mapped_file)).any(frames => {
    shared = frames.filter(it => @holders(it).size > 1)
    frames.has(frame)
      and shared.any(it => is_anonymous(it))
      and shared.any(it => not is_anonymous(it))
  })
}

// Has the process fill its heap with four pages, and then fork a worker, whose pid is returned.
pub fn Machine.load_and_fork(edit self, pid: Int) -> Int {
  for page in heap.0..heap.1 { @write(pid, page) }
  @fork(pid)
}
