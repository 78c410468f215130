// Checks that a job is running for just as long as one of its threads is, whichever that is.
import io
import system { FakeLog }
import unix { FakeProcess }
import ./checkpoints { Checkpoints }
import ./job_list { Entry }
import ./jobs { Jobs }
import ./kernel
import ./workstation { Stat }

with Fs, Disk, FileInfo, FileControl = workstation.new_disk(),
  Process, ProcessControl = FakeProcess.new(),
  Log = FakeLog.new(),
  Checkpoints = checkpoints.Inquiries.new()

table Thread | letter: Str | has_ended: Bool {
  running    | "R"         | false
  sleeping   | "S"         | false
  blocked    | "D"         | false
  stopped    | "T"         | false
  traced     | "t"         | false
  zombie     | "Z"         | true
  dead       | "X"         | true
}

// The main thread comes first.
type Threads = List<Thread> where 1 <= it.size <= 4

// Makes process 10, which holds 8 KiB. A thread that has ended doesn't show that.
fn put_process(threads: [Thread]) {
  for at, thread in threads {
    stat = Stat { pid: 10 + at, state: thread.letter, thread_count: threads.size }
    memory = if thread.has_ended { "" } else { "RssAnon: 8 kB\n" }
    for (name, contents) in [
      ("stat", stat.line().into_bytes()),
      ("status", "Uid: 1000 1000 1000 1000\n{memory}".into_bytes()),
    ] {
      Fs.files["/proc/10/task/{10 + at}/{name}"] = contents
      if at == 0 { Fs.files["/proc/10/{name}"] = contents }
    }
  }
}

test "a read that catches a discarded thread changes nothing in the listing" (
  threads: Threads?,
  discarded: Thread,
) {
  if threads is some(present) { put_process(present) }
  io.make_folders("/proc/10")
  listing = kernel.processes()
  stat = Stat { pid: 10, state: discarded.letter, parent_pid: 0, thread_count: 0 }
  Fs.read.answer_next(:ok(stat.line().into_bytes()))
  expect kernel.processes() == listing
}

test "a job has all its memory until its last thread ends, and then it's gone" (threads: Threads) {
  put_process([:running])
  var jobs = Jobs.find([Entry { name: "a", pid: 10 }], Clock.now())
  put_process(threads)
  jobs.update_processes_and_progress()

  expected: List<Int> = if threads.all(it => it.has_ended) { [] } else { [8192] }
  expect jobs.measure().map(job => Int(job.reading.memory_bytes)) == expected
  expect jobs.memory_ceiling() == expected.sum()
  jobs.begin_stop(["a"])
  expect jobs.stoppable().size == expected.size
}
