// Follows a job's processes as they come and go, and adds up their processor time.
import ./proc { ProcessId, ProcessStat }

// All of the machine's processes, from one pass over /proc.
pub type ProcessTable {
  by_pid: Map<Int, ProcessStat>,
  children: Map<Int, List<ProcessStat>>,
  by_stack_start: Map<Int?, List<ProcessStat>>,
}

pub fn ProcessTable.new(processes: [ProcessStat]) -> ProcessTable {
  var children = Map<Int, List<ProcessStat>>()
  for process in processes { children.get_or_insert(process.parent_pid, []).push(process) }
  ProcessTable {
    by_pid: Map.of(processes, it => (it.id.pid, it)),
    children,
    by_stack_start: processes.group_by(it => it.stack_start),
  }
}

pub fn ProcessTable.with_pid(self, pid: Int) -> ProcessStat? { @by_pid.get(pid) }

// The process whose exec made the memory that this one has inherited. It can't be traced for an
// orphan.
fn ProcessTable.founder(self, process: ProcessStat) -> ProcessId? {
  var ancestor = process
  while not ancestor.has_execed {
    parent = try @with_pid(ancestor.parent_pid)
    is_older = parent.id.start_ticks <= ancestor.id.start_ticks
    if parent.stack_start != process.stack_start or not is_older { return none }
    ancestor = parent
  }

  ancestor.id
}

// Kin are the processes that come from one exec by forks alone, and so may share anonymous pages.
// They have the same stack, even as orphans. So may strangers, where addresses aren't randomized,
// but then their founders differ. `kin` are a job's processes with one stack.
pub fn ProcessTable.has_other_kin(self, kin: [ProcessStat]) -> Bool {
  stack_start = kin.first()?.stack_start else return false
  same_stack = @by_stack_start.get(stack_start) else return false
  ids = Set.of(kin.map(it => it.id))
  founders = Set.of(kin.map(it => @founder(it)))
  same_stack.any(other => {
    if ids.has(other.id) { return false }
    founder = @founder(other)
    founder is none or founders.has(none) or founders.has(founder)
  })
}

// Whether it may be the fork of a process whose stack Linux hides. init only adopts orphans.
pub fn ProcessTable.has_hidden_parent(self, process: ProcessStat) -> Bool {
  not process.has_execed
    and process.parent_pid != 1
    and @with_pid(process.parent_pid)?.stack_start is none
}

// Returns those of `known` that still exist, and all their descendants.
fn ProcessTable.with_descendants(self, known: [ProcessId]) -> Map<ProcessId, ProcessStat> {
  var found = Map<ProcessId, ProcessStat>(), pending = List<ProcessStat>()
  for id in known {
    if @with_pid(id.pid) is some(process) and process.id == id { pending.push(process) }
  }

  while pending.pop() is some(process) {
    if found.has(process.id) { continue }
    found[process.id] = process

    // An older process can't be a child. Its parent's pid was reused during the pass.
    children = @children.get(process.id.pid) else continue
    pending.append(children.filter(child => child.id.start_ticks >= process.id.start_ticks))
  }

  found
}

// A process and its descendants. One that has been seen stays a member even if its parent exits.
//
// When a member waits for a child, Linux adds the child's time to the member's `reaped_ms`. That's
// the only trace of a child too brief to be seen, but it repeats the time of one that was seen.
pub type Family {
  members: Map<ProcessId, ProcessStat>,
  counted_ms: Int,       // the members' own time, and all that was reaped before the first look
  reaped_ms: Int = 0,    // the time that members have reaped since the first look
  repeated_ms: Int = 0,  // the part of that which had been counted already
}

pub fn Family.new(root: ProcessId, processes: ProcessTable) -> Family {
  members = processes.with_descendants([root])
  Family { members, counted_ms: members.values().sum(it => it.own_ms + it.reaped_ms) }
}

pub fn Family.update(edit self, processes: ProcessTable) {
  current = processes.with_descendants(@members.keys())
  for id, process in current {
    before = @members.get(id)
    @counted_ms += process.own_ms - (before?.own_ms else 0)
    @reaped_ms += process.reaped_ms - (before?.reaped_ms else 0)
  }

  pids = Set.of(@members.keys().map(id => id.pid))
  for id, process in @members {
    if not current.has(id) and pids.has(process.parent_pid) {
      @repeated_ms += process.own_ms + process.reaped_ms
    }
  }

  @members = current
}

// A parent that ignores SIGCHLD reaps nothing, so less may be reaped than was expected.
pub fn Family.processor_ms(self) -> Int { @counted_ms + max(@reaped_ms - @repeated_ms, 0) }

// The members that haven't exited, oldest first.
pub fn Family.living(self) -> List<ProcessStat> {
  living = @members.values().filter(it => it.state is not :exited)
  living.sorted_by(it => (it.id.start_ticks, it.id.pid))
}

pub fn Family.has_pid(self, pid: Int) -> Bool { @members.any((id, _) => id.pid == pid) }
