// Decides which jobs to stop, from the readings and the budget alone.
import ./search
import ./victims {
  Reading, is_among, is_cheapest, is_just_enough, memory_of, total_memory, waste_of,
}

// Each alternative takes a search of its own, so only this many victims get one.
const max_alternatives = 10

// A set of jobs that could be stopped.
pub data Plan { victims: List<Reading>, cost: Int }

pub data Choice {
  chosen: Plan,
  rejected: List<Plan>,  // cheapest first
  is_exact: Bool,        // false if the search was cut short, so that a cheaper set may exist
}

pub type Decision =
  | fits
  | cannot_fit  // The jobs that can't be stopped are over the budget by themselves.
  | stop(Choice)

pub fn Plan.names(self) -> List<Text> {
  claim is_permutation(result, @victims.map(job => job.name))

  @victims.map(job => job.name).sorted()
}

pub table Objection | text: Str {
  costs_more        | "it wastes more work"
  more_jobs         | "it stops more jobs"
  tie               | "it's no better"
}

pub fn Choice.objection_to(self, plan: Plan) -> Objection {
  if plan.cost > @chosen.cost { return :costs_more }
  if plan.victims.size > @chosen.victims.size { :more_jobs } else { :tie }
}

spec fn is_sound(plan: Plan, jobs: [Reading], needed_bytes: Int) -> Bool {
  is_just_enough(plan.victims, needed_bytes)
    and plan.cost == waste_of(plan.victims)
    and is_among(plan.victims, jobs)
    and every victim in plan.victims { jobs.has(victim) }
}

// Returns the best plan that the search finds, and whether it's certain to be the cheapest.
fn best_plan(candidates: [Reading], needed_bytes: Int, effort: Size) -> (Plan, Bool) {
  proved require memory_of(candidates) >= needed_bytes
  claim is_sound(result.0, candidates, needed_bytes)
  claim if result.1 { is_cheapest(result.0.cost, candidates, needed_bytes) }
  claim if search.is_small(candidates, effort) { result.1 }

  proposal = search.cheapest(candidates, needed_bytes, effort)
  order = proposal.jobs.sorted().sorted_by(job => -job.cost())
  chosen = victims.spare_in_order(order, needed_bytes)
  (Plan { victims: chosen, cost: chosen.sum(job => job.cost()) }, proposal.is_exact)
}

// The alternatives are the best ways to spare each of the victims that have most to lose.
fn choose(candidates: [Reading], needed_bytes: Int, effort: Size) -> Choice {
  proved require memory_of(candidates) >= needed_bytes
  claim is_sound(result.chosen, candidates, needed_bytes)
  claim every plan in result.rejected {
    is_sound(plan, candidates, needed_bytes) and plan.cost >= result.chosen.cost
  }

  claim if result.is_exact { is_cheapest(result.chosen.cost, candidates, needed_bytes) }
  claim if search.is_small(candidates, effort) { result.is_exact }

  (first, is_exact) = best_plan(candidates, needed_bytes, effort)
  var plans: List<Plan> = [first]
  for spared in first.victims.first_items(max_alternatives) {
    invariant plans.has(first) and every plan in plans { is_sound(plan, candidates, needed_bytes) }

    others = candidates.filter(job => job != spared)
    if total_memory(others) >= needed_bytes {
      plans.push_unique(best_plan(others, needed_bytes, effort).0)
    }
  }

  // If the first search was cut short, an alternative may turn out to be cheaper.
  plans.sort_by(plan => (plan.cost, plan.victims.size))
  Choice { chosen: plans[0], rejected: plans[1..], is_exact }
}

// Sorting keeps the order of the list from settling a tie.
fn candidates_in(readings: [Reading]) -> List<Reading> {
  claim could_stop(result, readings) and every job in result { readings.has(job) }
  claim every other: List<Reading> {
    if could_stop(other, readings) { is_among(other, result) }
  }

  claim result.size <= readings.size
  claim memory_of(result)
    == memory_of(readings)
      - memory_of(readings.filter(job => job.is_protected or not job.can_signal))

  readings.filter(job => job.is_candidate()).sorted()
}

spec fn could_stop(jobs: [Reading], readings: [Reading]) -> Bool {
  is_among(jobs, readings) and every job in jobs { not job.is_protected and job.can_signal }
}

pub fn decide(
  readings: [Reading],
  budget_bytes: Size,
  effort: Size = search.usual_effort,
) -> Decision uses nothing {
  claim (result is :fits) == (memory_of(readings) <= budget_bytes)
  claim (result is :cannot_fit)
    == (memory_of(readings.filter(job => job.is_protected or not job.can_signal)) > budget_bytes)
  claim if result is :stop(choice) {
    every plan in [choice.chosen] + choice.rejected {
      is_sound(plan, readings, memory_of(readings) - budget_bytes)
        and plan.cost >= choice.chosen.cost
        and every victim in plan.victims { not victim.is_protected and victim.can_signal }
    }
  }

  // No other way to fit the budget wastes less, and that's always settled for up to 15 jobs.
  claim if result is :stop(choice) and choice.is_exact {
    every other: List<Reading> {
      if could_stop(other, readings) and memory_of(readings) - memory_of(other) <= budget_bytes {
        choice.chosen.cost <= waste_of(other)
      }
    }
  }

  claim if result is :stop(choice) and search.is_small(readings, effort) { choice.is_exact }

  // The harm: work is never thrown away to stop a job that holds no memory.
  claim if result is :stop(choice) {
    choice.chosen.victims.size > 0
      and every victim in choice.chosen.victims { victim.memory_bytes > 0 }
  }

  needed_bytes = total_memory(readings) - budget_bytes
  if needed_bytes <= 0 { return :fits }

  candidates = candidates_in(readings)
  if total_memory(candidates) < needed_bytes { return :cannot_fit }
  :stop(choose(candidates, needed_bytes, effort))
}

// The same readings give the same decision, in whatever order they're listed.
pub proof fn order_is_ignored(a: [Reading], b: [Reading], budget_bytes: Size, effort: Size) {
  require is_permutation(a, b)
  claim if decide(a, budget_bytes, effort) returns first {
    if decide(b, budget_bytes, effort) returns second { first == second }
  }

  prove candidates_in(a) == candidates_in(b)
  prove memory_of(a) == memory_of(b)
}
