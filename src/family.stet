// Follows a job's processes as they come and go, and adds up their processor time.
import ./proc { ProcessId, ProcessStat }

// All of the machine's processes, from one pass over /proc.
pub type ProcessTable {
  by_pid: Map<Int, ProcessStat>,
  children: Map<Int, List<ProcessStat>>,
  by_stack_start: Map<Int?, List<ProcessStat>>,
  listing: ProofOnly<List<ProcessStat>>,
}
  claim every pid, process in @by_pid { process.id.pid == pid and @listing.has(process) }
  claim every process in @listing { @by_pid.has(process.id.pid) }
  claim every pid, children in @children {
    every child in children { child.parent_pid == pid and @listing.has(child) }
  }
  claim every child in @listing {
    @children.get(child.parent_pid) is some(children) and children.has(child)
  }

pub fn ProcessTable.new(processes: [ProcessStat]) -> ProcessTable {
  claim result.listing == processes

  ProcessTable {
    by_pid: Map.of(processes, it => (it.id.pid, it)),
    children: processes.group_by(it => it.parent_pid),
    by_stack_start: processes.group_by(it => it.stack_start),
    listing: proof_only(processes),
  }
}

pub fn ProcessTable.with_pid(self, pid: Int) -> ProcessStat? {
  claim (result is none) == @listing.all(it => it.id.pid != pid)
  claim if result is some(process) { process.id.pid == pid and @listing.has(process) }

  @by_pid.get(pid)
}

// The process whose exec made the memory that this one has inherited. It can't be traced for an
// orphan.
fn ProcessTable.founder(self, process: ProcessStat) -> ProcessId? {
  var ancestor = process
  while not ancestor.has_execed {
    parent = try @with_pid(ancestor.parent_pid)
    is_older = parent.id.start_ticks <= ancestor.id.start_ticks
    if parent.stack_start != process.stack_start or not is_older { return none }
    ancestor = parent
  }

  ancestor.id
}

// Kin are the processes that come from one exec by forks alone, and so may share anonymous pages.
// They have the same stack, even as orphans. So may strangers, where addresses aren't randomized,
// but then their founders differ. `kin` are a job's processes with one stack.
pub fn ProcessTable.has_other_kin(self, kin: [ProcessStat]) -> Bool {
  stack_start = kin.first()?.stack_start else return false
  same_stack = @by_stack_start.get(stack_start) else return false
  ids = Set.of(kin.map(it => it.id))
  founders = Set.of(kin.map(it => @founder(it)))
  same_stack.any(other => {
    if ids.has(other.id) { return false }
    founder = @founder(other)
    founder is none or founders.has(none) or founders.has(founder)
  })
}

// Whether it may be the fork of a process whose stack Linux hides. init only adopts orphans.
pub fn ProcessTable.has_hidden_parent(self, process: ProcessStat) -> Bool {
  not process.has_execed
    and process.parent_pid != 1
    and @with_pid(process.parent_pid)?.stack_start is none
}

spec fn is_child(child: ProcessStat, parent: ProcessId) -> Bool {
  child.parent_pid == parent.pid and child.id.start_ticks >= parent.start_ticks
}

// Whether `own` has the children of each of its processes that's in the listing. The descendants of
// a process are those that are in every such set with it.
spec fn has_children(own: Set<ProcessId>, listing: [ProcessStat]) -> Bool {
  every parent in listing {
    every child in listing {
      if own.has(parent.id) and is_child(child, parent.id) { own.has(child.id) }
    }
  }
}

// Returns those of `known` that still exist, and all their descendants that aren't `taken`.
fn ProcessTable.with_descendants(
  self,
  known: [ProcessId],
  taken: Set<ProcessId>,
) -> Map<ProcessId, ProcessStat> {
  claim every id, process in result { process.id == id }

  // No stranger is found.
  claim every own: Set<ProcessId> {
    if known.all(id => own.has(id)) and has_children(own, @listing) {
      every id, _ in result { own.has(id) }
    }
  }

  claim every id, _ in result { known.has(id) or not taken.has(id) }

  // No descendant is missed.
  claim every id in known {
    if @with_pid(id.pid)?.id == id { result.has(id) }
  }

  claim every id, _ in result {
    every child in @listing {
      if is_child(child, id) { result.has(child.id) or taken.has(child.id) }
    }
  }

  var found = Map<ProcessId, ProcessStat>(), pending = List<ProcessStat>()
  for at, id in known {
    invariant every process in pending { known.has(process.id) and @listing.has(process) }
    invariant every seen in known[..at] {
      if @with_pid(seen.pid)?.id == seen {
        any process in pending { process.id == seen }
      }
    }

    if @with_pid(id.pid) is some(process) and process.id == id { pending.push(process) }
  }

  while pending.pop() is some(process) {
    invariant every id, it in found { it.id == id and (known.has(id) or not taken.has(id)) }
    invariant every it in pending {
      @listing.has(it) and (known.has(it.id) or not taken.has(it.id))
    }

    invariant every own: Set<ProcessId> {
      if known.all(id => own.has(id)) and has_children(own, @listing) {
        (every id, _ in found { own.has(id) }) and every it in pending { own.has(it.id) }
      }
    }

    invariant every id in known {
      if @with_pid(id.pid)?.id == id {
        found.has(id) or any it in pending { it.id == id }
      }
    }

    invariant every id, _ in found {
      every child in @listing {
        if is_child(child, id) {
          found.has(child.id) or pending.has(child) or taken.has(child.id)
        }
      }
    }

    if found.has(process.id) { continue }
    found[process.id] = process

    // An older process can't be a child. Its parent's pid was reused during the pass.
    children = @children.get(process.id.pid) else continue
    pending.append(
      children.filter(
        child => child.id.start_ticks >= process.id.start_ticks and not taken.has(child.id)
      )
    )
  }

  found
}

// A process and its descendants. One that has been seen stays a member even if its parent exits.
//
// When a member waits for a child, Linux adds the child's time to the member's `reaped_ms`. That's
// the only trace of a child too brief to be seen, but it repeats the time of one that was seen.
pub type Family {
  pub readonly root: ProcessId,
  members: Map<ProcessId, ProcessStat>,
  counted_ms: Int,  // the members' own time, and the reaped time that's known not to repeat it

  // What the last update saw reaped, beyond the time of the members that it saw go. It's negative
  // if their time has yet to show up.
  unmatched_ms: Int = 0,
  listings: ProofOnly<List<List<ProcessStat>>>,  // all that it has seen
}
  claim every id, process in @members { process.id == id and descends(id, @root, @listings) }

// Whether it's the root, or the listings show a line of children that leads to it from the root.
spec fn descends(id: ProcessId, root: ProcessId, listings: [List<ProcessStat>]) -> Bool {
  every own: Set<ProcessId> {
    if own.has(root) and every listing in listings { has_children(own, listing) } { own.has(id) }
  }
}

pub spec fn Family.descends_from_root(self, id: ProcessId) -> Bool {
  descends(id, @root, @listings)
}

pub fn Family.new(root: ProcessId, processes: ProcessTable) -> Family {
  claim result.root == root and result.listings == [processes.listing]
  claim if processes.with_pid(root.pid)?.id == root { result.members.has(root) }
  claim result.has_all_children(processes, [])

  members = processes.with_descendants([root], Set())
  Family {
    root,
    members,
    counted_ms: members.values().sum(it => it.own_ms + it.reaped_ms),
    listings: proof_only([processes.listing]),
  }
}

spec fn Family.has_all_children(self, processes: ProcessTable, taken: [ProcessId]) -> Bool {
  every id, _ in @members {
    every child in processes.listing {
      if is_child(child, id) { @members.has(child.id) or taken.has(child.id) }
    }
  }
}

// A child that's `taken` doesn't join. It's another job's orphan, which a member has adopted.
pub fn Family.update(edit self, processes: ProcessTable, taken: Set<ProcessId> = Set()) {
  claim @root == old @root and @listings == old @listings + [processes.listing]

  // A member stays for as long as it's listed, and its children join.
  claim every id, _ in old @members {
    if processes.with_pid(id.pid)?.id == id { @members.has(id) }
  }

  claim @has_all_children(processes, taken.keys())
  claim every id, _ in @members { (old @members).has(id) or not taken.has(id) }

  current = processes.with_descendants(@members.keys(), taken)
  var reaped_ms = 0
  for id, process in current {
    before = @members.get(id)
    @counted_ms += process.own_ms - (before?.own_ms else 0)
    reaped_ms += process.reaped_ms - (before?.reaped_ms else 0)
  }

  // A child and its parent are read at different moments, so its reaping can show one pass before
  // or after its exit. What isn't matched by then is a brief child's work, or will never be reaped.
  departed_ms = @departed_ms(current)
  balance_ms = @unmatched_ms + reaped_ms - departed_ms
  @counted_ms += max(balance_ms - reaped_ms, 0)
  @unmatched_ms = max(min(balance_ms, reaped_ms), -departed_ms)

  @members = current
  @listings = proof_only(@listings + [processes.listing])
}

// The time of the members that have gone, and that another member may have reaped.
fn Family.departed_ms(self, current: Map<ProcessId, ProcessStat>) -> Int {
  waiting = @members.keys().filter(id => current.get(id)?.ignores_exits != true)
  reapers = Set.of(waiting.map(id => id.pid))
  departed = @members.values().filter(it => not current.has(it.id) and reapers.has(it.parent_pid))
  departed.sum(it => it.own_ms + it.reaped_ms)
}

pub fn Family.processor_ms(self) -> Int { @counted_ms + max(@unmatched_ms, 0) }

// The members that haven't exited, oldest first.
pub fn Family.living(self) -> List<ProcessStat> {
  claim every process in result { @descends_from_root(process.id) }
  claim every _, process in @members { result.has(process) == (process.state is not :exited) }

  living = @members.values().filter(it => it.state is not :exited)
  living.sorted_by(it => (it.id.start_ticks, it.id.pid))
}

pub fn Family.ids(self) -> List<ProcessId> { @members.keys() }

pub fn Family.has_pid(self, pid: Int) -> Bool { @members.any((id, _) => id.pid == pid) }
