// Compares readings with the model of pages, on a machine that holds still.
import system { FakeLog }
import unix { FakeProcess }
import ./job_list { Entry }
import ./jobs { Jobs }
import ./pages { Machine, Step, first_anonymous_frame, heap, mapped_file, page_kib }
import ./workstation

with Fs, Disk, FileInfo, FileControl = workstation.new_disk(),
  Process, ProcessControl = FakeProcess.new(),
  Log = FakeLog.new()

fn write_proc(machine: Machine) {
  for pid in machine.pids() {
    for (name, text) in machine.files_of(pid) { Fs.files["/proc/{pid}/{name}"] = copy text.bytes }
  }
}

fn reading_bytes(pid: Int) -> Int {
  jobs = Jobs.find([Entry { name: "a", pid: job_list.Pid(pid) }], Clock.now())
  bytes = jobs.measure()[0].reading.memory_bytes
  expect bytes <= jobs.memory_ceiling()
  bytes
}

// Rounds up, since Linux rounds each process's share down to a KiB.
fn reading_pages(pid: Int) -> Int { reading_bytes(pid).ceil_div(page_kib * 1024) }

type Steps = List<Step> where it.size <= 30

test "a reading is what the job's exit would give back" (steps: Steps) {
  var machine = Machine {}
  launcher = machine.start()
  for page in [heap.0, mapped_file.0] { machine.write(launcher, page) }
  for step in steps { machine.take_step(step) }
  write_proc(machine)

  for task in machine.tasks {
    job = machine.with_descendants(task.pid)
    var held = 0, given_back = 0, held_alone = 0
    for frame in first_anonymous_frame..machine.next_frame {
      holders = machine.holders(frame)
      if not holders.any(it => job.has(it)) { continue }
      held += 1
      if holders.all(it => job.has(it)) { given_back += 1 }
      if holders.size == 1 and not machine.is_blurred(frame) { held_alone += 1 }
    }

    least = if held == given_back { given_back } else { held_alone }
    expect least <= reading_pages(task.pid) <= given_back
  }
}

test "forks of forks count, though they have exactly their parents' figures" {
  var machine = Machine {}
  job = machine.start()
  var last = machine.load_and_fork(job)
  for _ in 0..5 { last = machine.fork(last) }
  if each(false, true) { machine.vfork(last - 1) }
  write_proc(machine)
  expect reading_pages(job) == 2 + 4 + 6
}

test "a file's pages don't count, but what the job has written over them does" {
  var machine = Machine {}
  launcher = machine.start()
  job = machine.fork(launcher)
  _ = machine.fork(launcher)
  var written = 0
  for page in mapped_file.0..mapped_file.1 {
    readers: List<Int> = each([], [job], [job, launcher])
    for pid in readers { machine.task(pid).frames[page] = page }
    if readers.is_empty() {
      machine.write(job, page)
      written += 1
    }
  }

  write_proc(machine)
  expect reading_pages(job) == 1 + written
}

test "a program's workers count, though its wrapper shares with a shell outside" {
  var machine = Machine {}
  wrapper = machine.fork(machine.start())
  program = machine.fork(wrapper)
  machine.exec(program)
  _ = machine.load_and_fork(program)
  write_proc(machine)
  expect reading_pages(wrapper) == 1 + 2 + 4 + 1
}

test "strangers aren't taken for kin where addresses aren't randomized" {
  var machine = Machine {}
  jobs = [machine.start(), machine.start()]
  for pid in jobs {
    machine.task(pid).stack_start = 9000
    _ = machine.load_and_fork(pid)
  }

  write_proc(machine)
  expect jobs.all(pid => reading_pages(pid) == 2 + 4 + 1)
}

test "pages that a hidden launcher holds don't count" {
  var machine = Machine {}
  launcher = machine.start()
  job = machine.load_and_fork(launcher)
  has_helper = each(false, true)
  if has_helper { _ = machine.fork(job) }
  machine.task(launcher).stack_start = 0
  write_proc(machine)
  if each(false, true) { Fs.denied.push("/proc/{launcher}/stat") }
  expect reading_pages(job) == if has_helper { 2 } else { 1 }
}

test "a hidden launcher is noticed, even if the job's workers hold more than it shares" {
  var machine = Machine {}
  launcher = machine.start()
  job = machine.load_and_fork(launcher)
  for worker in [machine.fork(job), machine.fork(job)] {
    for page in mapped_file.0..mapped_file.1 { machine.write(worker, page) }
  }

  machine.task(launcher).stack_start = 0
  write_proc(machine)
  expect reading_pages(job) == 1 + 5 + 5
}

test "a worker that was forked after the listing isn't taken for an outsider" {
  var machine = Machine {}
  starter = machine.start()
  job = machine.fork(starter)
  if each(false, true) { machine.exec(job) }
  machine.exit(starter)
  _ = machine.load_and_fork(job)
  late = machine.fork(job)
  write_proc(machine)
  _ = Fs.files.swap_remove("/proc/{late}/stat")
  expect reading_pages(job) == 2 + 4 + 1  // It lacks only the late worker's own page.
}

test "a job that holds still isn't charged for the share of a holder that's hidden" {
  var machine = Machine {}
  starter = machine.start()
  job = machine.load_and_fork(starter)
  hidden = machine.fork(starter)
  machine.exit(starter)
  has_helper = each(false, true)
  if has_helper { _ = machine.fork(job) }
  machine.task(hidden).stack_start = 0
  write_proc(machine)

  // With a helper, the holder goes unnoticed, and the job counts two thirds of five pages.
  expect reading_pages(job) == if has_helper { 2 + 4 } else { 1 }
}

test "a program's data counts in full, though its fork is taken for a borrower" {
  var machine = Machine {}
  job = machine.start()
  worker = machine.load_and_fork(job)
  write_proc(machine)
  Fs.files["/proc/{worker}/status"] = Fs.files["/proc/{job}/status"]
  expect reading_pages(job) == 2 + 4
}

test "a process whose sharing is hidden counts its pages in full" {
  var machine = Machine {}
  launcher = machine.start()
  job = machine.load_and_fork(launcher)
  if each(false, true) { machine.task(job).stack_start = 0 }
  write_proc(machine)
  for name in ["smaps_rollup", "smaps"] { Fs.denied.push("/proc/{job}/{name}") }
  expect reading_pages(job) == 2 + 4
}

test "a page that's merged with a stranger's doesn't count" {
  var machine = Machine {}
  job = machine.start()
  stranger = machine.start()
  machine.write(stranger, heap.0)
  machine.task(job).frames[heap.0] = machine.task(stranger).frames[heap.0]
  _ = machine.fork(job)
  write_proc(machine)
  Fs.files["/proc/{job}/smaps_rollup"].extend("KSM: {page_kib} kB\n")
  expect reading_pages(job) == 2
}
