// Measures a job's private memory: the anonymous memory in RAM that only its own processes hold.
import ./family { ProcessTable }
import ./kernel { Residency, Share }
import ./proc { Mapping, ProcessStat }

const rounding_bytes = 1024  // Linux rounds each share down to a KiB.

// A quick figure that's never less than `private_bytes`.
pub fn ceiling_bytes(members: [ProcessStat]) -> Int {
  claim every resident: Residency {
    if succeeds and kernel.ceilings_cover(resident) { result >= resident.of_all(members) }
  }

  var total = 0
  for process in members { total += kernel.memory_ceiling(process) }

  total
}

// Where all of a page's holders are in the job, their shares of it add up to one page. Where some
// may be outside, only the pages that a process holds alone count. (pagemap could tell root which
// of the others stay inside, but Stet can't read that file at an offset.)
//
// One pass can count a page twice, since the share of a worker that exits moves to one that's yet
// to be read. So that this can't get a job stopped, each process counts for the lower of two
// passes.
pub fn private_bytes(members: [ProcessStat], processes: ProcessTable) -> Size {
  claim every resident: Residency {
    if succeeds and kernel.shares_are_within(resident) { result <= resident.of_all(members) }
  }

  var total: Size = 0
  groups = members.group_by(it => it.stack_start)
  entries = groups.entry_list()
  for at, group in entries {
    invariant every resident: Residency {
      if kernel.shares_are_within(resident) {
        total <= entries[..at].sum(it => resident.of_all(it.value))
      }
    }

    total += kin_bytes(group.value, members, processes)
  }

  prove every resident: Residency {
    entries.sum(it => resident.of_all(it.value)) == resident.of_all(members)
  } by {
    sum_by_groups(members, it => it.stack_start, groups, it => resident.of_process(it))
  }

  total
}

fn kin_bytes(kin: [ProcessStat], members: [ProcessStat], processes: ProcessTable) -> Size {
  claim every resident: Residency {
    if succeeds and kernel.shares_are_within(resident) { result <= resident.of_all(kin) }
  }

  first_pass = kin.map(process => kernel.share(process))
  if may_share_outside(kin, first_pass, members, processes) {
    return exposed_bytes(kin, first_pass)
  }

  enclosed_bytes(lower_shares(kin, first_pass), members, processes)
}

spec fn largest_figure(share: Share) -> Int {
  max(share.bytes, max(share.whole_bytes, share.alone_bytes))
}

fn may_share_outside(
  kin: [ProcessStat],
  shares: [Share],
  members: [ProcessStat],
  processes: ProcessTable,
) -> Bool {
  if shares.all(it => it.bytes == it.whole_bytes) { return false }
  if shares.any(it => it.has_merged_pages) or processes.has_other_kin(kin) { return true }

  // Missing shares may be with a process that Linux hides. But if the job has workers, they're
  // likelier to be with one that was forked a moment ago.
  if not are_some_missing(shares) { return false }
  kin.any(it => processes.has_hidden_parent(it))
    or (kin.size == 1 and not has_turned_over(members, processes))
}

// Between them, processes hold all that any one of them does, and all that the others hold alone.
fn least_held(shares: [Share]) -> Size {
  claim result <= shares.sum(it => largest_figure(it))

  widest = shares.max_by(it => it.whole_bytes - it.alone_bytes) else return 0
  Size(widest.whole_bytes - widest.alone_bytes + shares.sum(it => it.alone_bytes))
}

// Whether some of their pages must have a holder whose share isn't among these.
fn are_some_missing(shares: [Share]) -> Bool {
  least_held(shares) > shares.sum(it => it.bytes + rounding_bytes)
}

// Whether the job has gained or lost a process since the listing.
fn has_turned_over(members: [ProcessStat], processes: ProcessTable) -> Bool {
  // A child that's reaped between these two questions is caught by the second.
  members.any(process => {
    kernel.children(process).any(pid => processes.with_pid(pid) is none)
      or kernel.has_moved_on(process)
  })
}

// Makes the second pass, and returns the lower of each figure.
fn lower_shares(kin: [ProcessStat], first_pass: [Share]) -> List<Share> {
  claim every resident: Residency {
    if succeeds and kernel.shares_are_within(resident) {
      result.sum(it => largest_figure(it)) <= resident.of_all(kin)
    }
  }

  var shares = List<Share>()
  for at, process in kin {
    invariant every resident: Residency {
      if kernel.shares_are_within(resident) {
        shares.sum(it => largest_figure(it)) <= resident.of_all(kin[..at])
      }
    }

    first = first_pass[at]
    second = kernel.share(process)
    shares.push(Share {
      bytes: min(first.bytes, second.bytes),
      whole_bytes: min(first.whole_bytes, second.whole_bytes),
      alone_bytes: min(first.alone_bytes, second.alone_bytes),
    })
  }

  shares
}

// The memory of kin that share with nothing outside the job.
//
// Their shares leave out those of any worker that came or went since the listing, or was taken for
// a borrower. That's only made up for if there was one, since the missing shares may also be a
// hidden outsider's.
fn enclosed_bytes(shares: [Share], members: [ProcessStat], processes: ProcessTable) -> Size {
  claim if succeeds { result <= shares.sum(it => largest_figure(it)) }

  lacks_worker = are_some_missing(shares)
    and (shares.any(it => it.whole_bytes == 0) or has_turned_over(members, processes))
  if lacks_worker { least_held(shares) } else { Size(shares.sum(it => it.bytes)) }
}

// The memory of kin that may share with the outside. It makes the second pass too.
fn exposed_bytes(kin: [ProcessStat], first_pass: [Share]) -> Size {
  claim every resident: Residency {
    if succeeds and kernel.shares_are_within(resident) { result <= resident.of_all(kin) }
  }

  var total: Size = 0
  for at, process in kin {
    invariant every resident: Residency {
      if kernel.shares_are_within(resident) { total <= resident.of_all(kin[..at]) }
    }

    first = first_pass[at]
    mappings = if first.is_hidden { none } else { kernel.mappings(process) }
    share_bytes = min(first.bytes, kernel.share(process).bytes)
    total += if mappings is some(found) { held_alone(found, share_bytes) } else { share_bytes }
  }

  total
}

// The anonymous memory that a process shares with no other. `share_bytes` is its share of all its
// anonymous memory.
fn held_alone(mappings: [Mapping], share_bytes: Size) -> Size {
  claim result <= share_bytes

  plain = mappings.filter(it => 0 < it.anonymous_bytes == it.resident_bytes)
  mixed = mappings.filter(it => 0 < it.anonymous_bytes < it.resident_bytes)

  // The plain mappings may each have had their shares rounded down.
  mixed_share_bytes = share_bytes - plain.sum(it => it.share_bytes + rounding_bytes)
  bytes = plain.sum(it => it.unshared_bytes) + least_held_alone(mixed, mixed_share_bytes)
  min(Size(bytes), share_bytes)
}

// Where a mapping has a file's pages too, smaps doesn't say which kind the unshared ones are. This
// is the fewest anonymous bytes that fit its figures, and is exact unless both kinds are shared.
fn least_held_alone(mixed: [Mapping], share_bytes: Int) -> Int {
  beyond_file =
    mixed.sum(it => max(it.unshared_bytes - (it.resident_bytes - it.anonymous_bytes), 0))

  // A shared page adds at most half of itself to the share. But the share was read at another
  // moment, so it's only believed as far as the mappings allow.
  by_share = 2 * share_bytes - mixed.sum(it => it.anonymous_bytes)
  max(beyond_file, min(by_share, mixed.sum(it => min(it.unshared_bytes, it.anonymous_bytes))))
}
