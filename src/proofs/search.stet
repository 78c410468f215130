// The lemmas behind the search's claims.
part of search

proof fn among_parts(earlier: [Reading], jobs: [Reading], start: Int, end: Int) {
  require 0 <= start <= end <= jobs.size and is_among(earlier, jobs[..start])
  claim is_among(jobs[start..end] + earlier, jobs)
}

proof fn rates_chain(a: Reading, b: Reading, c: Reading) {
  require a.memory_bytes > 0 and b.memory_bytes > 0 and c.memory_bytes > 0
  claim if is_better_value(a, b) and is_better_value(b, c) { is_better_value(a, c) }
  claim if is_better_value(a, c) { is_better_value(a, b) or is_better_value(b, c) }

  spec (x, y, z) = (exact_cost(a), exact_cost(b), exact_cost(c))
  fractions_chain(x, a.memory_bytes, y, b.memory_bytes, z, c.memory_bytes)
  fractions_chain(z, c.memory_bytes, y, b.memory_bytes, x, a.memory_bytes)
}

// If a/p <= b/q <= c/r then a/p <= c/r, and strictly if either step is.
proof fn fractions_chain(a: Int, p: Int, b: Int, q: Int, c: Int, r: Int) {
  require p > 0 and q > 0 and r > 0
  claim if a * q <= b * p and b * r <= c * q {
    a * r <= c * p and (a * r < c * p or (a * q == b * p and b * r == c * q))
  }

  // The whole gap is a weighted sum of the two steps.
  prove (c * p - a * r) * q == (b * p - a * q) * r + (c * q - b * r) * p
}

proof fn value_is_an_order(jobs: [Reading]) {
  require every job in jobs { job.memory_bytes > 0 }
  claim is_strict_weak_order(jobs, (a, b) => is_better_value(a, b))

  prove every a in jobs {
    every b in jobs {
      every c in jobs {
        (not (is_better_value(a, b) and is_better_value(b, c)) or is_better_value(a, c))
          and (not is_better_value(a, c) or is_better_value(a, b) or is_better_value(b, c))
      }
    }
  } by {
    rates_chain(a, b, c)
  }
}

proof fn within_reach(jobs: [Reading], needed_bytes: Int, limit: Int) {
  claim if can_free(jobs, needed_bytes, limit) { limit >= 0 and needed_bytes <= memory_of(jobs) }

  if jobs.first() is some(job) {
    within_reach(jobs[1..], needed_bytes, limit)
    within_reach(jobs[1..], needed_bytes - job.memory_bytes, limit - exact_cost(job))
  }
}

proof fn asking_less(jobs: [Reading], needed_bytes: Int, limit: Int, less: Int, more: Int) {
  require less <= needed_bytes and more >= limit
  claim if can_free(jobs, needed_bytes, limit) { can_free(jobs, less, more) }

  if jobs.first() is some(job) {
    spec (bytes, cost) = (job.memory_bytes, exact_cost(job))
    asking_less(jobs[1..], needed_bytes, limit, less, more)
    asking_less(jobs[1..], needed_bytes - bytes, limit - cost, less - bytes, more - cost)
  }
}

// A set that frees as much for no more can do whatever the other can.
proof fn dominates(a: PartialSet, b: PartialSet, rest: [Reading], needed_bytes: Int, limit: Int) {
  require a.freed >= b.freed and a.price.cost <= b.price.cost
  claim if b.can_meet(rest, needed_bytes, limit) { a.can_meet(rest, needed_bytes, limit) }

  asking_less(
    rest,
    needed_bytes - b.freed,
    limit - b.price.cost,
    needed_bytes - a.freed,
    limit - a.price.cost,
  )
}

// Any way to complete a set is either with the next job or without it.
proof fn branches(
  jobs: [Reading],
  position: Int,
  frontier: [PartialSet],
  sets: [PartialSet],
  needed_bytes: Int,
  limit: Int,
) {
  require 0 <= position < jobs.size
  require sets.size == 2 * frontier.size and frontier.is_prefix_of(sets)
  require every i in 0..frontier.size {
    sets[frontier.size + i].freed == frontier[i].freed + jobs[position].memory_bytes
      and sets[frontier.size + i].price.cost == frontier[i].price.cost + exact_cost(jobs[position])
  }

  claim if any set in frontier { set.can_meet(jobs[position..], needed_bytes, limit) } {
    any set in sets { set.can_meet(jobs[position + 1..], needed_bytes, limit) }
  }
}

// Say that a byte is worth cost/bytes. If the first `count` jobs cost at most their worth, and the
// rest at least theirs, then no set gains more over its cost than those do.
proof fn best_bargain(
  jobs: [Reading],
  count: Int,
  cost: Int,
  bytes: Int,
  needed_bytes: Int,
  limit: Int,
) {
  require 0 <= count <= jobs.size and cost >= 0 and bytes > 0
  require every i in 0..count { exact_cost(jobs[i]) * bytes <= cost * jobs[i].memory_bytes }
  require every i in count..jobs.size { exact_cost(jobs[i]) * bytes >= cost * jobs[i].memory_bytes }
  claim if can_free(jobs, needed_bytes, limit) {
    needed_bytes * cost - limit * bytes
      <= memory_of(jobs[..count]) * cost - waste_of(jobs[..count]) * bytes
  }

  if jobs.first() is some(job) {
    spec rest = max(count - 1, 0)
    best_bargain(jobs[1..], rest, cost, bytes, needed_bytes, limit)
    best_bargain(
      jobs[1..],
      rest,
      cost,
      bytes,
      needed_bytes - job.memory_bytes,
      limit - exact_cost(job),
    )
  }
}

// No set of the jobs from `start` on beats taking them in order, with only a part of the last.
proof fn floor_holds(jobs: [Reading], start: Int, end: Int, needed_bytes: Int, limit: Int) {
  require is_by_value(jobs) and 0 <= start < end <= jobs.size
  require memory_of(jobs[start..end]) >= needed_bytes
  claim if can_free(jobs[start..], needed_bytes, limit) {
    waste_of(jobs[start..end]) - limit
      <= exact_cost(jobs[end - 1]) * (memory_of(jobs[start..end]) - needed_bytes)
        / jobs[end - 1].memory_bytes
  }

  spec last = jobs[end - 1]
  best_bargain(jobs[start..], end - start, exact_cost(last), last.memory_bytes, needed_bytes, limit)
}

// `can_free` tries every set, whatever its order, and whatever it adds that holds no memory.
proof fn tries_every_set(set: [Reading], jobs: [Reading], needed_bytes: Int, limit: Int) {
  require is_among(set, jobs) and memory_of(set) >= needed_bytes and waste_of(set) <= limit
  claim can_free(jobs, needed_bytes, limit)
  decreases jobs.size

  if jobs.first() is some(job) {
    if set.find(job) is some(at) {
      tries_every_set(
        set.without(at),
        jobs[1..],
        needed_bytes - job.memory_bytes,
        limit - exact_cost(job),
      )
    } else {
      tries_every_set(set, jobs[1..], needed_bytes, limit)
    }
  }
}

proof fn none_is_cheaper(candidates: [Reading], jobs: [Reading], needed_bytes: Int, cost: Int) {
  require is_permutation(jobs, candidates.filter(job => job.memory_bytes > 0))
  require not can_free(jobs, needed_bytes, cost - 1)
  claim is_cheapest(cost, candidates, needed_bytes)

  prove every other: List<Reading> {
    if is_among(other, candidates) and memory_of(other) >= needed_bytes { cost <= waste_of(other) }
  } by {
    // Without its jobs that hold nothing, a set frees as much and wastes no more.
    spec useful = other.filter(job => job.memory_bytes > 0)
    if waste_of(other) < cost { tries_every_set(useful, jobs, needed_bytes, cost - 1) }
  }
}
