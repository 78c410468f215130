// Asks Linux about other processes. One that has just exited is no error: it's left out, and has
// no memory.
import io
import unix
import ./proc { Activity, Mapping, ProcessId, ProcessStat }

const longest_vfork_delay = 2s  // from the child's start until its parent has begun to wait

const proc_folder: Path = "/proc"

// The paths in this module start at /proc, and can't leave it by `..` or by a link.
fn in_proc(path: Str) -> Path { proc_folder.inside(path) else panic("a path leaves /proc") }

fn read(path: Str) -> List<u8> {
  claim never uses files except [io.read]
  claim before io.read(opened, _) { opened == proc_folder.inside(path) }

  io.read(in_proc(path))
}

// With no path, it lists /proc itself.
fn list_names(path: Str? = none) -> List<Text> {
  claim never uses files except [io.list_names]
  claim before io.list_names(opened) {
    if path is some(below) { opened == proc_folder.inside(below) } else { opened == proc_folder }
  }

  io.list_names(if path is some(below) { in_proc(below) } else { proc_folder })
}

// Makes a call on a process's or a thread's files, and returns none if that's gone. Linux says
// ESRCH if it went during the call.
fn if_present<T>(call: fn() -> T fails io.Error) -> T? {
  FileInfo.forget_causes()
  call() catch e {
    if e.reason is :missing or FileInfo.take_cause(e.reason)?.name() == "ESRCH" { return none }
    fail e
  }
}

fn read_if_present(path: Str) -> List<u8>? { if_present(() => read(path)) }

// Also returns none if Linux hides the file from this user.
fn read_if_visible(path: Str) -> List<u8>? {
  read_if_present(path) catch io.Error { reason: :denied, .. } { none }
}

fn threads_of(pid: Int) -> List<Text> { if_present(() => list_names("{pid}/task")) else [] }

// Returns none if the thread is gone.
fn activity_of(pid: Int, thread: Str) -> Activity? {
  proc.parse_activity(try read_if_visible("{pid}/task/{thread}/stat"))
}

// Oldest first. Returns none if the thread is gone, or this kernel was built without that file.
fn children_of(pid: Int, thread: Str) -> List<Int>? {
  contents = try read_if_visible("{pid}/task/{thread}/children")
  contents.words().filter_map(word => word.to_int())
}

// Once the main thread has ended, only the other threads' files show the process's memory.
fn read_from_living_thread(pid: Int, name: Str) -> List<u8>? {
  for thread in threads_of(pid) {
    if thread == "{pid}" or activity_of(pid, thread) is some(:ended) { continue }
    if read_if_present("{pid}/task/{thread}/{name}") is some(contents) { return contents }
  }

  none
}

fn read_memory_file(process: ProcessStat, name: Str) -> List<u8>? {
  pid = process.id.pid
  if process.state is :main_thread_ended { return read_from_living_thread(pid, name) }
  read_if_present("{pid}/{name}")
}

// A debugger can keep ended threads as zombies for as long as it likes. While they're being read, a
// thread may start another or take the main thread's place, so those are looked at again.
fn have_all_threads_ended(pid: Int) -> Bool {
  threads = threads_of(pid)
  threads.all(thread => activity_of(pid, thread) is some(:ended))
    and activity_of(pid, "{pid}") is some(:ended)
    and threads_of(pid) == threads
}

// With the mount option hidepid, other users' processes are listed but can't be read.
fn read_stat(pid: Int) -> ProcessStat? {
  path = "{pid}/stat"
  process = proc.parse_stat(try read_if_visible(path)) else fail io.error(in_proc(path), :invalid)
  if process.id.pid != pid { fail io.error(in_proc(path), :invalid) }
  process
}

fn process_with(pid: Int) -> ProcessStat? {
  var process = try read_stat(pid)
  if process.state is :unsettled { process = try read_stat(pid) }
  if process.state is :main_thread_ended and have_all_threads_ended(pid) { process.state = :exited }
  if process.state is :main_thread_ended and read_memory_file(process, "stat") is some(thread) {
    process.stack_start = proc.parse_stat(thread)?.stack_start
  }

  process
}

pub fn processes() -> List<ProcessStat> {
  list_names().filter_map(name => process_with(try name.to_int()))
}

pub fn age_of(id: ProcessId) -> Duration {
  Duration.from_ms(Process.read_clock(:since_boot) / 1_000_000) - id.started_after_boot()
}

// Quick, and never less than its `share`, since each process counts a shared page in full. That's
// what the claims about a `Residency` assume of Linux.
pub fn memory_ceiling(process: ProcessStat) -> Size {
  status = read_memory_file(process, "status") else return 0
  proc.parse_bytes(status, "RssAnon:") else 0  // The line goes when the memory is released.
}

// If the parent's main thread has ended, this is another thread's, which still shows its memory.
fn parent_status(process: ProcessStat) -> List<u8>? {
  status = try read_if_visible("{process.parent_pid}/status")
  if proc.parse_bytes(status, "RssAnon:") is not none { return status }
  read_from_living_thread(process.parent_pid, "status")
}

// Whether a child that's yet to exec shows the same memory as its parent. The parent's other
// threads may be changing it, so the parent's figures only have to lie between two of the child's.
fn mirrors_parent(process: ProcessStat) -> Bool {
  if process.has_execed { return false }
  path = "{process.id.pid}/status"
  earlier = read_if_present(path) else return false
  parent = parent_status(process) else return false
  later = read_if_present(path) else return false
  ["RssAnon:", "RssFile:"].all(label => {
    first = proc.parse_bytes(earlier, label) else 0
    last = proc.parse_bytes(later, label) else 0
    min(first, last) <= (proc.parse_bytes(parent, label) else 0) <= max(first, last)
  })
}

fn parent_is_fork(process: ProcessStat) -> Bool {
  stat = read_if_visible("{process.parent_pid}/stat") else return false
  proc.parse_stat(stat)?.has_execed == false
}

// A thread that calls vfork is blocked until its newest child execs or exits.
fn parent_waits_for(process: ProcessStat) -> Bool {
  threads_of(process.parent_pid).any(thread => {
    activity = activity_of(process.parent_pid, thread) else return false
    may_be_waiting = match activity {
      :blocked => true
      :runnable => age_of(process.id) < longest_vfork_delay
      :at_rest | :ended => false
    }

    if not may_be_waiting { return false }
    children = children_of(process.parent_pid, thread) else return true
    children.last() == process.id.pid
  })
}

// What a process has of the anonymous memory in RAM.
pub data Share {
  bytes: Size = 0,        // with each page split among the processes that hold it
  whole_bytes: Size = 0,  // with each page in full
  alone_bytes: Size = 0,  // it holds at least this much alone
  is_hidden: Bool = false,
  // KSM has merged some with identical pages, which may be anyone's.
  has_merged_pages: Bool = false,
}

// How much anonymous memory each process has in RAM. The claims that tie a reading to the ceiling
// hold for any such figures, if Linux's answers agree with them as the next functions say.
pub data Residency { bytes: Map<ProcessId, Size> }

pub spec fn Residency.of_process(self, process: ProcessStat) -> Int {
  @bytes.get(process.id) else 0
}

pub spec fn Residency.of_all(self, processes: [ProcessStat]) -> Int {
  processes.sum(process => @of_process(process))
}

pub spec fn Share.is_within(self, limit: Int) -> Bool {
  @bytes <= limit and @whole_bytes <= limit and @alone_bytes <= limit
}

pub spec fn shares_are_within(resident: Residency) -> Bool {
  every share(process) returned found { found.is_within(resident.of_process(process)) }
}

pub spec fn ceilings_cover(resident: Residency) -> Bool {
  every memory_ceiling(process) returned bytes { bytes >= resident.of_process(process) }
}

// The child of vfork or posix_spawn borrows its parent's memory until it calls exec, and shows all
// of it as its own. /proc doesn't mark such a child, but it mirrors its parent.
//
// A program's fork doesn't, since it starts without the program's pages of mapped files. But a
// fork's fork often does. So that one counts, if it shares pages as a fork must and its parent
// isn't waiting for it.
pub fn share(process: ProcessStat) -> Share {
  if not mirrors_parent(process) { return shown_share(process) }
  if not parent_is_fork(process) or parent_waits_for(process) { return Share {} }

  shown = shown_share(process)
  if shown.bytes < shown.whole_bytes { shown } else { Share {} }
}

// Linux has to visit every page for this. It only shows it to the process's owner, and only from
// 5.3. Others get the ceiling.
fn shown_share(process: ProcessStat) -> Share {
  rollup = read_memory_file(process, "smaps_rollup") catch io.Error { reason: :denied, .. } { none }
  if rollup is some(contents)
      and proc.parse_bytes(contents, "Pss_Anon:") is some(bytes)
      and proc.parse_bytes(contents, "Anonymous:") is some(whole_bytes) {
    return Share {
      bytes,
      whole_bytes,
      alone_bytes: proc.parse_alone_bytes(contents) else 0,
      has_merged_pages: proc.parse_bytes(contents, "KSM:") is some(merged) and merged > 0,
    }
  }

  ceiling = memory_ceiling(process)
  Share { bytes: ceiling, whole_bytes: ceiling, is_hidden: true }
}

pub fn mappings(process: ProcessStat) -> List<Mapping> {
  smaps = read_memory_file(process, "smaps") catch io.Error { reason: :denied, .. } { none }
  contents = smaps else return []
  proc.parse_mappings(contents) else fail io.error("/proc/{process.id.pid}/smaps", :invalid)
}

// The pids of the children that it has now.
pub fn children(process: ProcessStat) -> List<Int> {
  pid = process.id.pid
  threads_of(pid).flat_map(thread => children_of(pid, thread) else [])
}

// Whether it has begun to exit, called exec or reaped a child since it was listed.
pub fn has_moved_on(process: ProcessStat) -> Bool {
  if memory_ceiling(process) == 0 { return true }
  contents = read_if_visible("{process.id.pid}/stat") else return true
  now = proc.parse_stat(contents) else return true
  now.has_execed != process.has_execed or now.reaped_faults != process.reaped_faults
}

pub fn can_signal(process: ProcessStat) -> Bool {
  path = "{process.id.pid}/status"
  target = read_if_present(path) else return true
  sender = read("{Process.pid()}/status")
  proc.can_signal(sender, target) else fail io.error(in_proc(path), :invalid)
}

// How many more files the guard may open.
pub fn spare_files() -> Int {
  limit = match Process.resource_limit(:files) {
    :ok(soft, _) => soft
    :failed(reason) => fail io.error(in_proc("{Process.pid()}/limits"), reason)
  }

  limit - list_names("{Process.pid()}/fd").size
}
