// Finds the cheapest set of jobs that frees enough memory, which is a knapsack problem.
//
// It considers the jobs one at a time, cheapest per byte first, and keeps a frontier of partial
// sets. A set is dropped if another frees as much for no more, or if it can't beat the best
// complete set so far. If the frontier still outgrows its width, only the most promising sets are
// kept.
part proofs/search

import ./victims { Reading, is_among, is_cheapest, memory_of, waste_of }

// How many partial sets a search may keep, over all of its steps. This bounds its time and memory
// on a machine that's already short. It's a count and not a deadline, so that the answer doesn't
// depend on the machine's load. It's always enough for 15 jobs.
pub const usual_effort = 1 << 19

pub spec fn is_small(jobs: [Reading], effort: Size) -> Bool {
  jobs.size <= 15 and effort >= usual_effort
}

pub data Proposal {
  jobs: List<Reading>,
  is_exact: Bool,  // false if a set that might have been cheaper was dropped for lack of room
}

// Of two sets that waste the same work, the one with fewer victims is cheaper.
data Price { cost: Int, victim_count: Int }
Price is Ordered

// A set that's stored as its last job's position, and a link to the rest.
data Link { position: Size, rest: Size?, jobs: ProofOnly<List<Reading>> }

spec fn jobs_at(links: [Link], link: Size?) -> [Reading] {
  if link is some(at) and at < links.size { links[at].jobs } else { [] }
}

spec fn leads_into(links: [Link], link: Size?) -> Bool {
  if link is some(at) { at < links.size } else { true }
}

data PartialSet {
  freed: Int,
  price: Price,
  link: Size?,
  cost_floor: Int = 0,  // no way of completing it costs less
}

// Its figures are those of its jobs, which are all from `tried`.
spec fn PartialSet.is_real(self, links: [Link], tried: [Reading]) -> Bool {
  leads_into(links, @link)
    and is_among(jobs_at(links, @link), tried)
    and @freed == memory_of(jobs_at(links, @link))
    and @price.cost == waste_of(jobs_at(links, @link))
}

// A partial set, with all the jobs from `start` up to `end` added.
data CompleteSet { price: Price, link: Size?, start: Size, end: Size }

spec fn CompleteSet.is_real(self, links: [Link], jobs: [Reading], needed_bytes: Int) -> Bool {
  leads_into(links, @link)
    and @start <= @end <= jobs.size
    and is_among(jobs_at(links, @link), jobs[..@start])
    and memory_of(jobs_at(links, @link)) + memory_of(jobs[@start..@end]) >= needed_bytes
    and waste_of(jobs_at(links, @link)) + waste_of(jobs[@start..@end]) == @price.cost
}

type Search {
  jobs: List<Reading>,
  needed_bytes: Int,
  memory_before: List<Int>,  // the total for the jobs before each position
  cost_before: List<Int>,
  links: List<Link> = [],
  best: CompleteSet? = none,
}
  claim @memory_before.size == @jobs.size + 1 and @cost_before.size == @jobs.size + 1
  claim every at in 0..=@jobs.size {
    @memory_before[at] == memory_of(@jobs[..at]) and @cost_before[at] == waste_of(@jobs[..at])
  }
  claim every at, link in @links {
    link.position < @jobs.size
      and leads_into(@links[..at], link.rest)
      and link.jobs == [@jobs[link.position]] + jobs_at(@links, link.rest)
  }
  claim if @best is some(best) { best.is_real(@links, @jobs, @needed_bytes) }
  claim is_by_value(@jobs)

spec fn exact_cost(job: Reading) -> Int { job.unsaved_ms * job.importance }

// Each job holds some memory, and they're in order of cost per byte.
spec fn is_by_value(jobs: [Reading]) -> Bool {
  (every job in jobs { job.memory_bytes > 0 }) and every j in 0..jobs.size {
    every i in 0..j {
      exact_cost(jobs[i]) * jobs[j].memory_bytes <= exact_cost(jobs[j]) * jobs[i].memory_bytes
    }
  }
}

// Whether some of the jobs free enough for no more than `limit`. It tries every subset.
spec fn can_free(jobs: [Reading], needed_bytes: Int, limit: Int) -> Bool {
  job = jobs.first() else return needed_bytes <= 0 and limit >= 0
  can_free(jobs[1..], needed_bytes, limit)
    or can_free(jobs[1..], needed_bytes - job.memory_bytes, limit - exact_cost(job))
}

// Whether some of `rest` complete the set for no more than `limit` in all.
spec fn PartialSet.can_meet(self, rest: [Reading], needed_bytes: Int, limit: Int) -> Bool {
  can_free(rest, needed_bytes - @freed, limit - @price.cost)
}

spec fn has_met(best: CompleteSet?, limit: Int) -> Bool {
  best is some(set) and set.price.cost <= limit
}

// Whether the search has found a set that costs no more than `limit`, or can still make one from
// one of these and the jobs from `start` on.
spec fn Search.can_meet(self, sets: [PartialSet], start: Int, limit: Int) -> Bool {
  has_met(@best, limit)
    or (0 <= start <= @jobs.size
      and any set in sets { set.can_meet(@jobs[start..], @needed_bytes, limit) })
}

fn is_better_value(a: Reading, b: Reading) -> Bool {
  a_rate = i128(a.unsaved_ms) * a.importance * b.memory_bytes
  b_rate = i128(b.unsaved_ms) * b.importance * a.memory_bytes
  a_rate < b_rate or (a_rate == b_rate and a.memory_bytes > b.memory_bytes)
}

fn running_totals(jobs: [Reading], amount: fn(Reading) -> Int) -> List<Int> {
  claim result.size == jobs.size + 1
  claim every at in 0..=jobs.size { result[at] == jobs[..at].sum(amount) }

  var totals: List<Int> = [0]
  for at, job in jobs {
    invariant totals.size == at + 1 and every i in 0..=at { totals[i] == jobs[..i].sum(amount) }

    totals.push(totals[at] + amount(job))
  }

  totals
}

fn Search.new(candidates: [Reading], needed_bytes: Int) -> Search {
  claim is_permutation(result.jobs, candidates.filter(job => job.memory_bytes > 0))
  claim result.needed_bytes == needed_bytes

  var jobs = candidates.filter(job => job.memory_bytes > 0)
  proof value_is_an_order(jobs)
  jobs.sort_with((a, b) => is_better_value(a, b))
  memory_before = running_totals(jobs, job => job.memory_bytes)
  cost_before = running_totals(jobs, job => job.cost())
  Search { jobs, needed_bytes, memory_before, cost_before }
}

// Completes the set with the jobs from `start` on, in order, and keeps that if it's the best yet.
// Returns what it would cost if a part of the last job could be stopped, which no real completion
// can beat. Returns none if the set is already complete, or never can be.
fn Search.try_completing(edit self, set: PartialSet, start: Size) -> Int? {
  proved require start <= @jobs.size and set.is_real(@links, @jobs[..start])
  claim every limit: Int {
    if has_met(old @best, limit) { has_met(@best, limit) }
  }

  claim result is none or set.freed < @needed_bytes
  claim every limit: Int {
    if set.can_meet(@jobs[start..], @needed_bytes, limit) {
      if result is some(cost_floor) { cost_floor <= limit } else { has_met(@best, limit) }
    }
  }

  goal = @memory_before[start] + @needed_bytes - set.freed
  end = start + @memory_before[start..].partition_point(memory => memory < goal)
  prove every limit: Int {
    if set.can_meet(@jobs[start..], @needed_bytes, limit) {
      set.price.cost <= limit and @needed_bytes - set.freed <= memory_of(@jobs[start..])
    }
  } by {
    within_reach(@jobs[start..], @needed_bytes - set.freed, limit - set.price.cost)
  }

  if end > @jobs.size { return none }

  price = Price {
    cost: set.price.cost + @cost_before[end] - @cost_before[start],
    victim_count: set.price.victim_count + end - start,
  }

  if not (@best is some(best) and best.price <= price) {
    @best = CompleteSet { price, link: set.link, start, end }
  }

  if end == start { return none }
  last = @jobs[end - 1]
  refund = i128(last.cost()) * (@memory_before[end] - goal) / last.memory_bytes
  prove every limit: Int {
    if set.can_meet(@jobs[start..], @needed_bytes, limit) { price.cost - refund <= limit }
  } by {
    floor_holds(@jobs, start, end, @needed_bytes - set.freed, limit - set.price.cost)
  }

  price.cost - Int(refund)
}

fn Search.with_job(edit self, set: PartialSet, position: Size) -> PartialSet {
  proved require position < @jobs.size and set.is_real(@links, @jobs[..position])
  claim (old @links).is_prefix_of(@links)
  claim result.is_real(@links, @jobs[..position + 1])
  claim result.freed == set.freed + @jobs[position].memory_bytes
  claim result.price.cost == set.price.cost + exact_cost(@jobs[position])

  job = @jobs[position]
  @links.push(Link {
    position,
    rest: set.link,
    jobs: proof_only([job] + jobs_at(@links, set.link)),
  })

  price = Price { cost: set.price.cost + job.cost(), victim_count: set.price.victim_count + 1 }
  PartialSet { freed: set.freed + job.memory_bytes, price, link: @links.size - 1 }
}

// Tries each set with and without one more job, and returns those that could still win.
fn Search.advance(edit self, frontier: [PartialSet], position: Size) -> List<PartialSet> {
  proved require position < @jobs.size
  proved require every set in frontier { set.is_real(@links, @jobs[..position]) }
  claim every set in result {
    set.is_real(@links, @jobs[..position + 1]) and set.freed < @needed_bytes
  }

  claim result.size <= 2 * frontier.size
  claim every limit: Int {
    if (old self).can_meet(frontier, position, limit) { @can_meet(result, position + 1, limit) }
  }

  var sets = copy frontier
  for at, set in frontier {
    invariant sets.size == frontier.size + at and frontier.is_prefix_of(sets)
    invariant every i in 0..at {
      sets[frontier.size + i].freed == frontier[i].freed + @jobs[position].memory_bytes
        and sets[frontier.size + i].price.cost
          == frontier[i].price.cost + exact_cost(@jobs[position])
    }

    invariant every it in frontier { it.is_real(@links, @jobs[..position]) }
    invariant every it in sets { it.is_real(@links, @jobs[..position + 1]) }

    sets.push(@with_job(set, position))
  }

  prove every limit: Int {
    if @can_meet(frontier, position, limit) { @can_meet(sets, position + 1, limit) }
  } by {
    branches(@jobs, position, frontier, sets, @needed_bytes, limit)
  }

  sets.sort_by(set => (-set.freed, set.price))
  prove every limit: Int {
    if (old self).can_meet(frontier, position, limit) { @can_meet(sets, position + 1, limit) }
  }

  var next = List<PartialSet>(), lowest: Price? = none
  spec var leader = 0
  for at, set in sets {
    invariant every it in next {
      it.is_real(@links, @jobs[..position + 1]) and it.freed < @needed_bytes
    }

    invariant next.size <= at
    invariant if lowest is some(price) { 0 <= leader < at and sets[leader].price == price }
    invariant every limit: Int {
      if has_met(old @best, limit) { has_met(@best, limit) }
    }

    invariant every limit: Int {
      every i in 0..at {
        if sets[i].can_meet(@jobs[position + 1..], @needed_bytes, limit) {
          @can_meet(next, position + 1, limit)
        }
      }
    }

    if lowest is some(price) and price <= set.price {
      prove sets[leader].freed >= set.freed and sets[leader].price.cost <= set.price.cost
      prove every limit: Int {
        if set.can_meet(@jobs[position + 1..], @needed_bytes, limit) {
          sets[leader].can_meet(@jobs[position + 1..], @needed_bytes, limit)
        }
      } by {
        dominates(sets[leader], set, @jobs[position + 1..], @needed_bytes, limit)
      }

      continue
    }

    lowest = set.price
    spec leader = at
    cost_floor = @try_completing(set, position + 1) else continue
    if @best is some(best) and best.price.cost < cost_floor { continue }
    next.push(PartialSet { ..set, cost_floor })
  }

  next
}

fn Search.jobs_in(self, set: CompleteSet) -> List<Reading> {
  proved require leads_into(@links, set.link) and set.start <= set.end <= @jobs.size
  claim result == @jobs[set.start..set.end] + jobs_at(@links, set.link)

  var jobs = copy @jobs[set.start..set.end], link = set.link
  while link is some(at) {
    jobs.push(@jobs[@links[at].position])
    link = @links[at].rest
  }

  jobs
}

// The candidates have to hold enough between them.
pub fn cheapest(candidates: [Reading], needed_bytes: Int, effort: Size) -> Proposal {
  require 0 < needed_bytes <= victims.total_memory(candidates)
  claim is_among(result.jobs, candidates) and memory_of(result.jobs) >= needed_bytes
  claim if result.is_exact { is_cheapest(waste_of(result.jobs), candidates, needed_bytes) }
  claim if is_small(candidates, effort) { result.is_exact }

  var search = Search.new(candidates, needed_bytes), is_exact = true
  var frontier: List<PartialSet> = [
    PartialSet { freed: 0, price: Price { cost: 0, victim_count: 0 }, link: none },
  ]
  _ = search.try_completing(frontier[0], 0)

  job_count = search.jobs.size
  width = effort / job_count
  for position in 0..job_count {
    invariant every limit: Int {
      if is_exact and can_free(search.jobs, needed_bytes, limit) {
        search.can_meet(frontier, position, limit)
      }
    }

    invariant if job_count <= 15 and effort >= usual_effort {
      is_exact and frontier.size <= 1 << position
    }

    frontier = search.advance(frontier, position)
    if frontier.size > width {
      frontier.sort_by_int(set => set.cost_floor)
      frontier.truncate(width)
      is_exact = false
    }
  }

  best = search.best else panic("all the candidates together free enough")
  jobs = search.jobs_in(best)
  proof among_parts(jobs_at(search.links, best.link), search.jobs, best.start, best.end)
  prove is_among(jobs, search.jobs) and is_among(search.jobs, candidates)
  prove if is_exact { not can_free(search.jobs, needed_bytes, best.price.cost - 1) } by {
    prove every set in frontier {
      not set.can_meet(search.jobs[job_count..], needed_bytes, best.price.cost - 1)
    }

    prove not search.can_meet(frontier, job_count, best.price.cost - 1)
  }

  prove if is_exact { is_cheapest(best.price.cost, candidates, needed_bytes) } by {
    none_is_cheaper(candidates, search.jobs, needed_bytes, best.price.cost)
  }

  Proposal { jobs, is_exact }
}
