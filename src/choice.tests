import random

fn job(name: Str, memory_bytes: Int, unsaved_ms: Int) -> Reading {
  Reading { name, memory_bytes: Size(memory_bytes), unsaved_ms: Size(unsaved_ms) }
}

fn Plan.label(self) -> Text { @names().join("+") }

// Describes a decision as the victims, followed by the alternatives.
fn outcome(readings: [Reading], budget_bytes: Size) -> Text {
  match decide(readings, budget_bytes) {
    :fits => "fits"
    :cannot_fit => "cannot fit"
    :stop(choice) => ([choice.chosen.label()] + choice.rejected.map(it => it.label())).join(" < ")
  }
}

test "two fresh jobs are stopped in place of one that has run all week" {
  jobs = [job("week", 40, 600_000), job("build", 6, 20), job("tests", 6, 30)]
  expect outcome(jobs, 52) == "fits"
  expect outcome(jobs, 51) == "build < tests"
  expect outcome(jobs, 40) == "build+tests < week"
  expect outcome(jobs, 39) == "week"
  expect outcome(jobs, 0) == "build+tests+week"
  expect outcome([], 0) == "fits"
}

test "importance outweighs less work" {
  jobs = [job("old", 5, 100), Reading { ..job("vital", 5, 40), importance: 3 }]
  expect outcome(jobs, 5) == "old < vital"
}

test "a job that's protected or out of reach counts against the budget, but isn't chosen" {
  free = job("free", 10, 0)
  kept = each(Reading { ..free, is_protected: true }, Reading { ..free, can_signal: false })
  expect outcome([kept, job("other", 5, 999)], 10) == "other"
  expect outcome([kept, job("other", 5, 999)], 9) == "cannot fit"
}

test "a job with nothing to lose is still spared if it isn't needed" {
  expect outcome([job("saved", 1, 0), job("large", 10, 50)], 5) == "large"
}

test "each alternative has a reason for its rejection" {
  :stop(choice) = decide([job("a", 4, 0), job("b", 4, 0)], 4) else panic("it's over budget")
  expect choice.objection_to(choice.rejected[0]) == :tie
  expect choice.objection_to(Plan { ..choice.chosen, cost: 1 }) == :costs_more
  both = Plan { victims: choice.chosen.victims + choice.rejected[0].victims, cost: 0 }
  expect choice.objection_to(both) == :more_jobs
}

test "of many victims, the ten costliest get an alternative" {
  jobs = List.filled_by(13, at => job("job {at}", 1, at))
  :stop(choice) = decide(jobs, 1) else panic("it's over budget")
  spared = choice.rejected.map(plan => jobs.find_where(it => not plan.victims.has(it)) else -1)
  expect spared == [11, 10, 9, 8, 7, 6, 5, 4, 3, 2]
}

fn random_jobs(edit rng: random.Rng, count: Int, range: Int) -> List<Reading> {
  var jobs = List<Reading>()
  for number in 0..count {
    plain = job("job {number}", rng.below(range), rng.below(range))
    importance = victims.Importance(1 + rng.below(3))
    jobs.push(Reading { ..plain, importance, is_protected: rng.below(5) == 0 })
  }

  jobs
}

// The lowest cost of any set of unprotected jobs that leaves the rest within the budget.
fn lowest_cost(jobs: [Reading], budget_bytes: Int, spared: Str = "") -> Int? {
  var costs = List<Int>()
  for subset in 0..(1 << jobs.size) {
    var left = 0, cost = 0
    for at, it in jobs {
      if ((subset >> at) & 1) == 1 and not it.is_protected and it.name != spared {
        cost += it.unsaved_ms * it.importance
      } else {
        left += it.memory_bytes
      }
    }

    if left <= budget_bytes { costs.push(cost) }
  }

  costs.min()
}

test "the choice is the cheapest, and so is the way to spare each victim" (seed: u32) {
  var rng = random.new(seed)
  jobs = random_jobs(edit rng, 8, 12)
  budget_bytes = Size(rng.below(50))
  match decide(jobs, budget_bytes) {
    :fits => expect jobs.sum(it => it.memory_bytes) <= budget_bytes
    :cannot_fit => expect lowest_cost(jobs, budget_bytes) is none
    :stop(choice) => {
      expect choice.is_exact and lowest_cost(jobs, budget_bytes) == choice.chosen.cost
      expect choice.rejected.all(it => it.label() != choice.chosen.label())
      for victim in choice.chosen.victims {
        sparing = choice.rejected.filter(it => not it.victims.has(victim)).map(it => it.cost)
        expect sparing.min() == lowest_cost(jobs, budget_bytes, victim.name)
      }
    }
  }
}

test "the order of the readings doesn't settle a tie, even in a short search" (seed: u32) {
  var rng = random.new(seed)
  jobs = random_jobs(edit rng, 12, 4)
  var shuffled = copy jobs
  rng.shuffle(edit shuffled)
  for effort in [0, search.usual_effort] {
    expect decide(jobs, 9, Size(effort)) == decide(shuffled, 9, Size(effort))
  }
}
