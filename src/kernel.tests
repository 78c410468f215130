// These tests put a made-up /proc on a fake disk. The scripts in test/ use the real one.
import system { FakeDisk }
import tasks
import unix { FakeProcess }
import ./workstation { Stat }

fn fake_proc() -> FakeDisk {
  var disk = FakeDisk.new()
  for (path, contents) in [
    ("meminfo", ""),
    ("10/stat", Stat { pid: 10 }.line()),
    ("10/status", "RssAnon: 8 kB\n"),
    ("10/smaps_rollup", "Pss: 7 kB\nPss_Anon: 4 kB\nAnonymous: 8 kB\n"),
    ("11/stat", Stat { pid: 11, state: "Z", thread_count: 2 }.line()),
    ("11/status", "Name: job\n"),
    ("11/task/11/status", "Name: job\n"),
    ("11/task/13/status", "RssAnon: 3 kB\n"),
    ("12/status", ""),
  ] {
    disk.files["/proc/{path}"] = copy contents.bytes
  }

  disk
}

with Fs, Disk, FileInfo, FileControl = fake_proc(), Process = FakeProcess.new()

test "a process that exits during the listing is left out" {
  expect processes().map(it => it.id.pid) == [10, 11]
}

test "a process that exits as its threads are being listed is no error" {
  Fs.list.answer_next(:ok(["10", "11"]))
  Fs.list.answer_next(:failed(:other))
  FileInfo.take_cause.answer_next(unix.SystemError { number: 3 })  // ESRCH
  expect processes()[0].id.pid == 10
}

test "a line that can't be parsed isn't taken for an exit" {
  Fs.files["/proc/12/stat"] = []
  expect processes() fails io.Error { reason: :invalid, .. }
}

test "a line for another pid is refused, since its pid could otherwise be signaled" {
  io.save("/proc/11/stat", "{each(0, 1, 12)} )S 10 0 0 0 0 0 0 1 0 0 0 0 0 0 0 0 0 0 0")
  expect processes() fails io.Error { reason: :invalid, .. }
}

test "memory is the process's share, or its ceiling if Linux doesn't give that" {
  process = processes()[0]
  expect share(process).bytes == 4096 and memory_ceiling(process) == 8192
  io.save("/proc/10/smaps_rollup", "Pss: 7 kB\n")
  expect share(process).bytes == 8192
  io.remove_tree("/proc/10")
  expect share(process).bytes == 0 and memory_ceiling(process) == 0
}

test "memory is found through another thread once the main one has ended" {
  expect share(processes()[1]).bytes == 3072
}

test "the stack is found through another thread once the main one has ended" {
  io.save("/proc/11/task/13/stat", Stat { pid: 13, thread_count: 2, stack_start: 9000 }.line())
  expect processes()[1].stack_start == 9000
}

test "another user's process gets its ceiling, and a hidden one is left out" {
  Fs.denied = ["/proc/10/smaps_rollup", "/proc/11/stat"]
  expect processes().map(process => share(process).bytes) == [8192]
}

test "a failed read isn't taken for an exit" {
  Fs.read.answer_next(:failed(each(:too_many, :other)))
  expect processes() fails io.Error { .. }
}

test "a child that borrows its parent's memory has none of its own" {
  child = ProcessStat { ..processes()[0], parent_pid: 12, has_execed: false }
  io.save("/proc/12/status", "RssAnon: 8 kB\nRssFile: 4 kB\n")
  expect share(child).bytes == 4096
  io.save("/proc/10/status", "RssAnon: 8 kB\nRssFile: 4 kB\n")
  expect share(child).bytes == 0
  expect share(ProcessStat { ..child, has_execed: true }).bytes == 4096
}

// Makes process 10 a child that has just started, and mirrors a parent that's a fork itself.
fn mirroring_child(parent_state: Str) -> ProcessStat {
  id = ProcessId { pid: 10, start_ticks: workstation.ticks_now() }
  stat = Stat { pid: 12, state: parent_state, has_execed: false }.line()
  io.make_folders("/proc/12/task/12")
  io.save("/proc/12/stat", stat)
  io.save("/proc/12/task/12/stat", stat)
  io.save("/proc/12/status", io.read("/proc/10/status"))
  ProcessStat { id, parent_pid: 12, has_execed: false }
}

test "a fork's child only borrows while its parent may be waiting for it" {
  (state, children, age, borrows) = each(
    ("D", "9 10 ", 1h, true),
    ("D", "10 14 ", 0s, false),
    ("R", "10 ", 1s, true),
    ("R", "10 ", 3s, false),
    ("S", "10 ", 0s, false),
  )
  child = mirroring_child(state)
  io.save("/proc/12/task/12/children", children)
  _ = tasks.sleep(age)
  expect share(child).bytes == if borrows { 0 } else { 4096 }
}

test "a blocked parent is taken to be waiting, where Linux doesn't list children" {
  expect share(mirroring_child("D")).bytes == 0
}

test "a child that mirrors its parent and shares no page is no fork" {
  child = mirroring_child("S")
  io.save("/proc/10/smaps_rollup", "Pss_Anon: 8 kB\nAnonymous: 8 kB\n")
  expect share(child).bytes == 0
}

test "a child borrows its parent's memory, even if that's changing" {
  child = ProcessStat { ..processes()[0], parent_pid: 12, has_execed: false }
  (sizes, borrows) = each(([8, 12, 16], true), ([16, 8, 8], true), ([8, 20, 16], false))
  for kib in sizes { Fs.read.answer_next(:ok(copy "RssAnon: {kib} kB\n".bytes)) }
  expect share(child).bytes == if borrows { 0 } else { 4096 }
}
