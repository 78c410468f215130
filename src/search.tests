import random

fn job(number: Int, memory_bytes: Int, unsaved_ms: Int) -> Reading {
  Reading { name: "job {number}", memory_bytes: Size(memory_bytes), unsaved_ms: Size(unsaved_ms) }
}

fn cost_of(jobs: [Reading]) -> Int { jobs.sum(it => it.unsaved_ms * it.importance) }

// Tries every subset, and returns the lowest cost and then the fewest victims.
fn by_brute_force(jobs: [Reading], needed_bytes: Int) -> (Int, Int) {
  var best = (Int.max_value(), 0)
  for subset in 0..(1 << jobs.size) {
    var freed = 0, cost = 0, count = 0
    for at, it in jobs {
      if ((subset >> at) & 1) == 0 { continue }
      freed += it.memory_bytes
      cost += it.unsaved_ms * it.importance
      count += 1
    }

    if freed >= needed_bytes and (cost, count) < best { best = (cost, count) }
  }

  best
}

// The textbook table, which has the lowest cost of freeing each number of bytes.
fn by_table(jobs: [Reading], needed_bytes: Int) -> Int {
  var costs = List.filled(needed_bytes + 1, 1 << 60)
  costs[0] = 0
  for it in jobs {
    for bytes in reverse 1..needed_bytes + 1 {
      rest = costs[max(bytes - it.memory_bytes, 0)]
      costs[bytes] = min(costs[bytes], rest + it.unsaved_ms * it.importance)
    }
  }

  costs[needed_bytes]
}

fn expect_valid(proposal: Proposal, jobs: [Reading], needed_bytes: Int) {
  expect proposal.jobs.sum(it => it.memory_bytes) >= needed_bytes
  expect proposal.jobs.all(it => jobs.has(it) and proposal.jobs.count(other => other == it) == 1)
}

test "it beats taking the best value per byte first" {
  jobs = [job(0, 6, 6), job(1, 5, 6), job(2, 5, 6), job(3, 10, 11)]
  expect cheapest(jobs, 10, usual_effort) == Proposal { jobs: [jobs[3]], is_exact: true }
}

test "of sets that waste nothing, it takes the one with fewest victims" {
  jobs = [job(0, 1, 0), job(1, 1, 0), job(2, 2, 0), job(3, 0, 0)]
  expect cheapest(jobs, 2, usual_effort).jobs == [jobs[2]]
}

// A small range makes ties and zeros common.
test "it agrees with trying every subset" (seed: u32) {
  var rng = random.new(seed)
  for range in [3, 20, 1 << 40] {
    var jobs: List<Reading> = [job(0, 1 + rng.below(range), rng.below(range))]
    for number in 1..1 + rng.below(9) {
      importance = victims.Importance(1 + rng.below(3))
      jobs.push(Reading { ..job(number, rng.below(range), rng.below(range)), importance })
    }

    needed_bytes = 1 + rng.below(jobs.sum(it => it.memory_bytes))
    proposal = cheapest(jobs, needed_bytes, usual_effort)
    expect_valid(proposal, jobs, needed_bytes)
    expect proposal.is_exact
    expect (cost_of(proposal.jobs), proposal.jobs.size) == by_brute_force(jobs, needed_bytes)
  }
}

test "with any effort it frees enough, and only says it's exact if it is" (seed: u32) {
  var rng = random.new(seed), jobs = List<Reading>()
  for number in 0..30 {
    memory = 1 + rng.below(40)
    jobs.push(job(number, memory, memory * 10 + rng.below(60)))
  }

  needed_bytes = 1 + rng.below(jobs.sum(it => it.memory_bytes))
  lowest = by_table(jobs, needed_bytes)
  for effort in [0, 30, 300, usual_effort] {
    proposal = cheapest(jobs, needed_bytes, Size(effort))
    expect_valid(proposal, jobs, needed_bytes)
    expect cost_of(proposal.jobs) == lowest or not proposal.is_exact
    expect proposal.is_exact or effort != usual_effort
  }
}

test "it's exact for 15 jobs that all cost the same per byte" {
  jobs = List.filled_by(15, at => job(at, 2 << at, 2 << at))
  proposal = cheapest(jobs, 43_691, usual_effort)
  expect proposal.is_exact and cost_of(proposal.jobs) == 43_692
}

test "it's exact for a hundred workers of nearly the same size" {
  var rng = random.new(1), jobs = List<Reading>()
  for number in 0..100 {
    jobs.push(job(number, (1 << 30) + rng.below(1 << 20), 3_600_000 + rng.below(60_000)))
  }

  proposal = cheapest(jobs, 21 << 29, usual_effort)
  expect proposal.is_exact
  expect cost_of(proposal.jobs) == cost_of(jobs.sorted_by(it => it.unsaved_ms)[..11])
}
