fn process(pid: Int, parent_pid: Int, own_ms: Size = 0, reaped_ms: Size = 0) -> ProcessStat {
  ProcessStat { id: ProcessId { pid, start_ticks: pid }, parent_pid, own_ms, reaped_ms }
}

fn family_of(processes: [ProcessStat]) -> Family {
  Family.new(processes[0].id, ProcessTable.new(processes))
}

// Updates the family, and returns its processor time.
fn Family.see(edit self, processes: [ProcessStat]) -> Int {
  @update(ProcessTable.new(processes))
  @processor_ms()
}

fn Family.pids(self) -> List<Int> { @living().map(it => it.id.pid) }

test "a family has its descendants, and not its parent or its siblings" {
  family =
    family_of([process(10, 5), process(5, 1), process(11, 5), process(13, 12), process(12, 10)])
  expect family.pids() == [10, 12, 13]
}

test "an orphan stays in the family, and so do its later children" {
  var family = family_of([process(10, 1), process(11, 10)])
  _ = family.see([process(11, 1), process(12, 11)])
  expect family.pids() == [11, 12]
}

test "a stranger that takes over a pid doesn't join, and nor do its children" {
  var family = family_of([process(10, 1)])
  stranger = ProcessStat { id: ProcessId { pid: 10, start_ticks: 15 }, parent_pid: 1 }
  _ = family.see([stranger, process(20, 10)])
  expect family.pids() == []
}

test "a process that's older than its supposed parent doesn't join" {
  expect family_of([process(10, 1), process(9, 10)]).pids() == [10]
}

test "a zombie isn't living, but its time counts" {
  family = family_of([process(10, 1, 5), ProcessStat { ..process(11, 10, 7), state: :exited }])
  expect family.pids() == [10] and family.processor_ms() == 12
}

test "a child's time counts once, even if a pass sees its exit and its reaping apart" {
  var family = family_of([process(10, 1, 5), process(11, 10, 100)])
  expect family.see([process(10, 1, 5)]) == 105
  expect family.see([process(10, 1, 5, 120)]) == 125
}

test "a child's time isn't lost if its parent never reaps it" {
  var family = family_of([process(10, 1, 5, 1000), process(11, 10, 100)])
  expect family.see([process(10, 1, 6, 1000)]) == 1106
}

type Step = work(u8, u8) | fork(u8) | exit(u8) | brief_child(u8, u8)

test "the total is all the work that was done" (steps: List<Step>) {
  var living: List<ProcessStat> = [process(10, 1)], family = family_of(living), total = 0
  for number, step in steps {
    if living.is_empty() { break }
    match step {
      :work(who, ms) => {
        living[Int(who) % living.size].own_ms += ms
        total += ms
      }
      :brief_child(who, ms) => {
        living[Int(who) % living.size].reaped_ms += ms
        total += ms
      }
      :fork(who) => living.push(process(11 + number, living[Int(who) % living.size].id.pid))
      :exit(who) => {
        ended = living.remove(Int(who) % living.size)
        for edit other in living {
          if other.id.pid == ended.parent_pid { other.reaped_ms += ended.own_ms + ended.reaped_ms }
          if other.parent_pid == ended.id.pid { other.parent_pid = 1 }
        }
      }
    }

    expect family.see(living) == total and family.living() == living
  }
}

test "a child that was never reaped doesn't hide the work of later ones" {
  var family = family_of([process(10, 1), process(11, 10, 5000)])
  for _ in 0..2 { expect family.see([process(10, 1)]) == 5000 }
  expect family.see([process(10, 1, 0, 2000)]) == 7000
}

// The ways in which a worker's time can fail to reach the job's first process.
type Loss = parent_never_waits | parent_killed_too

data Round { worker_ms: u16, loss: Loss?, brief_ms: u16 }

// A quiet pass parts each exit from the brief children, whose time could otherwise be the worker's.
test "however other workers ended, brief children's work counts in full" (rounds: List<Round>) {
  var root = process(10, 1), family = family_of([root]), total = 0
  for number, round in rounds {
    var parent = process(11 + 2 * number, 10)
    worker = process(12 + 2 * number, parent.id.pid, round.worker_ms)
    total += round.worker_ms
    expect family.see([root, parent, worker]) == total

    if round.loss is none { parent.reaped_ms = round.worker_ms }
    if round.loss is not some(:parent_killed_too) { expect family.see([root, parent]) == total }
    root.reaped_ms += parent.reaped_ms
    for _ in 0..2 { expect family.see([root]) == total }

    root.reaped_ms += round.brief_ms
    total += round.brief_ms
    for _ in 0..2 { expect family.see([root]) == total }
  }
}

// A pass reads a child and its parent at different moments.
type Reaping = seen_early | seen_with_exit | seen_late

test "each child counts once, however its reaping and its exit fall among the passes" (
  children: List<(u16, Reaping)>,
) {
  var family = family_of([process(10, 1)])
  for pass in 0..children.size + 4 {
    var listing: List<ProcessStat> = [process(10, 1)]
    for at, (ms, reaping) in children {
      if pass < at + 2 { listing.push(process(11 + at, 10, ms)) }
      if pass >= at + 1 + Int(reaping) { listing[0].reaped_ms += ms }
    }

    _ = family.see(listing)
  }

  expect family.processor_ms() == children.sum(it => Int(it.0))
}
