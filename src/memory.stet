// Measures a job's private memory: the anonymous memory in RAM that only its own processes hold.
import ./family { ProcessTable }
import ./kernel { Share }
import ./proc { Mapping, ProcessStat }

// Where all of a page's holders are in the job, their shares of it add up to one page. Where some
// may be outside, only the pages that a process holds alone count. (pagemap could tell root which
// of the others stay inside, but Stet can't read that file at an offset.)
//
// One pass can count a page twice, since the share of a worker that exits moves to one that's yet
// to be read. So that this can't get a job stopped, each process counts for the lower of two
// passes.
pub fn private_bytes(members: [ProcessStat], processes: ProcessTable) -> Size {
  var total: Size = 0
  for _, kin in members.group_by(it => it.stack_start) {
    first_pass = kin.map(process => kernel.share(process))
    is_exposed = may_share_outside(kin, first_pass, processes)
    for at, process in kin {
      first = first_pass[at]
      mappings = if is_exposed and not first.is_hidden { kernel.mappings(process) } else { none }
      share_bytes = min(first.bytes, kernel.share(process).bytes)
      total += if mappings is some(found) { held_alone(found, share_bytes) } else { share_bytes }
    }
  }

  total
}

fn may_share_outside(kin: [ProcessStat], shares: [Share], processes: ProcessTable) -> Bool {
  if shares.all(it => it.bytes == it.whole_bytes) { return false }
  if shares.any(it => it.has_merged_pages) or processes.has_other_kin(kin) { return true }

  // If they had their pages to themselves, their shares would cover what any one of them holds.
  // The rest may be with a process that Linux hides. But among workers, it's likelier to be with
  // one that was forked a moment ago.
  shares_bytes = shares.sum(it => it.bytes)
  shares.any(it => it.whole_bytes > shares_bytes)
    and (kin.size == 1 or kin.any(it => processes.has_hidden_parent(it)))
}

// The anonymous memory that a process shares with no other. `share_bytes` is its share of all its
// anonymous memory.
fn held_alone(mappings: [Mapping], share_bytes: Size) -> Size {
  // The quick check against the budget relies on a reading never being more than the shares.
  claim result <= share_bytes

  plain = mappings.filter(it => 0 < it.anonymous_bytes == it.resident_bytes)
  mixed = mappings.filter(it => 0 < it.anonymous_bytes < it.resident_bytes)

  // Linux rounds each share down, so the plain mappings may have up to a KiB more each.
  mixed_share_bytes = share_bytes - plain.sum(it => it.share_bytes + 1024)
  bytes = plain.sum(it => it.unshared_bytes) + least_held_alone(mixed, mixed_share_bytes)
  min(Size(bytes), share_bytes)
}

// Where a mapping has a file's pages too, smaps doesn't say which kind the unshared ones are. This
// is the fewest anonymous bytes that fit its figures, and is exact unless both kinds are shared.
fn least_held_alone(mixed: [Mapping], share_bytes: Int) -> Int {
  beyond_file =
    mixed.sum(it => max(it.unshared_bytes - (it.resident_bytes - it.anonymous_bytes), 0))

  // A shared page adds at most half of itself to the share. But the share was read at another
  // moment, so it's only believed as far as the mappings allow.
  by_share = 2 * share_bytes - mixed.sum(it => it.anonymous_bytes)
  max(beyond_file, min(by_share, mixed.sum(it => min(it.unshared_bytes, it.anonymous_bytes))))
}
