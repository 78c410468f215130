// The rules that every set of victims obeys, whichever search proposed it.
pub type Importance = Int where 1 <= it <= 1000

// What the guard knows about one job at one moment.
pub data Reading {
  name: Text,
  memory_bytes: Size,
  unsaved_ms: Size,  // the processor time since its last save
  importance: Importance = 1,
  is_protected: Bool = false,
  can_signal: Bool = true,
}

pub Reading is Ordered

pub fn Reading.is_candidate(self) -> Bool { not @is_protected and @can_signal }

// The work that stopping this job would waste, weighted by its importance.
pub fn Reading.cost(self) -> Int { @unsaved_ms * @importance }

pub fn total_memory(jobs: [Reading]) -> Int { jobs.sum(job => job.memory_bytes) }

pub spec fn memory_of(jobs: [Reading]) -> Int { jobs.sum(job => job.memory_bytes) }

pub spec fn waste_of(jobs: [Reading]) -> Int {
  claim result >= 0

  jobs.sum(job => job.unsaved_ms * job.importance)
}

// `part` has only jobs from `whole`, and none more often than that does.
pub spec fn is_among(part: [Reading], whole: [Reading]) -> Bool {
  every job: Reading { part.count(it => it == job) <= whole.count(it => it == job) }
}

// No set of the candidates frees enough and wastes less than `cost`.
pub spec fn is_cheapest(cost: Int, candidates: [Reading], needed_bytes: Int) -> Bool {
  every other: List<Reading> {
    if is_among(other, candidates) and memory_of(other) >= needed_bytes { cost <= waste_of(other) }
  }
}

// The victims free enough, and wouldn't without any one of them.
pub spec fn is_just_enough(victims: [Reading], needed_bytes: Int) -> Bool {
  memory_of(victims) >= needed_bytes
    and every victim in victims { memory_of(victims) - victim.memory_bytes < needed_bytes }
}

// Starts with every candidate as a victim, and spares each one that the rest can do without, from
// first to last.
pub fn spare_in_order(candidates: [Reading], needed_bytes: Int) -> List<Reading> {
  proved require memory_of(candidates) >= needed_bytes
  claim is_just_enough(result, needed_bytes)
  claim every victim in result { candidates.has(victim) }
  claim is_among(result, candidates) and waste_of(result) <= waste_of(candidates)

  var victims = List<Reading>(), surplus = total_memory(candidates) - needed_bytes
  for at, job in candidates {
    invariant 0 <= surplus == memory_of(victims) + memory_of(candidates[at..]) - needed_bytes
    invariant every victim in victims { victim.memory_bytes > surplus and candidates.has(victim) }
    invariant is_among(victims, candidates[..at])
      and waste_of(victims) <= waste_of(candidates[..at])

    if job.memory_bytes <= surplus { surplus -= job.memory_bytes } else { victims.push(job) }
  }

  victims
}
