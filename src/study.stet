// Tries every cycle count in a plan, and recommends one. Then does the same for the depths.
import ./depth { DepthSummary, try_depth }
import ./draw { Count }
import ./plan { Plan, Share }
import ./summary { Summary, run_trials, successes }
import ./trial { reagents_cover }

pub data Study {
  summaries: List<Summary>,  // one for each tested count, fewest cycles first
  recommended_cycles: Count?,
  depths: List<DepthSummary> = [],  // one for each tested depth, least first
  recommended_depth: Count? = none,
}

pub fn run_study(plan: Plan) -> Study uses nothing {
  claim if result.recommended_cycles is some(recommended) {
    plan.cycles.has(recommended) and is_enough(plan, recommended)
  }

  claim every tested in plan.cycles {
    if is_enough(plan, tested) {
      result.recommended_cycles is some(recommended) and recommended <= tested
    }
  }

  // A count is never recommended for a yield that the reagents couldn't make.
  claim if result.recommended_cycles is not none { reagents_cover(plan, Int(plan.required_yield)) }

  // Each tested count is reported once, fewest first, with its own trials.
  claim every tested in plan.cycles {
    any summary in result.summaries { summary.cycles == tested }
  }

  claim every i in 1..result.summaries.size {
    result.summaries[i - 1].cycles < result.summaries[i].cycles
  }

  claim every summary in result.summaries {
    plan.cycles.has(summary.cycles) and identical(summary, run_trials(plan, summary.cycles))
  }

  summaries = in_order(plan.cycles).map(cycles => run_trials(plan, cycles))

  // This ties the test below to the rule, and saves the prover a long search.
  prove every summary in summaries {
    meets_share(summary.trials_reaching_yield, plan.trials, plan.required_share)
      == is_enough(plan, summary.cycles)
  }

  recommended_cycles = summaries
    .first_where(
      summary => meets_share(summary.trials_reaching_yield, plan.trials, plan.required_share)
    )
    .map(summary => summary.cycles)

  depths = if recommended_cycles is some(cycles) { try_depths(plan, cycles) } else { [] }
  recommended_depth = depths
    .first_where(tried => meets_share(tried.trials_passing, plan.trials, plan.required_share))
    .map(tried => tried.depth)
  Study { summaries, recommended_cycles, depths, recommended_depth }
}

fn try_depths(plan: Plan, cycles: Count) -> List<DepthSummary> {
  goals = plan.sequencing else return []
  in_order(goals.depths + [plan.reads]).map(depth => try_depth(plan, goals, cycles, depth))
}

// Returns each count once, fewest first.
fn in_order<T: Ordered + Equal + Copy>(counts: [T]) -> List<T> {
  claim every count in counts { result.has(count) }
  claim every count in result { counts.has(count) }
  claim every i in 0..result.size {
    every j in 0..i { result[j] < result[i] }
  }

  var ordered = counts.sorted()
  ordered.dedup()
  ordered
}

// Whether this many cycles reach the required yield in the required share of trials.
spec fn is_enough(plan: Plan, cycles: Count) -> Bool {
  successes(plan, cycles) * 1_000_000_000 >= plan.required_share.units * plan.trials
}

pub fn meets_share(passed: Count, trials: Count, share: Share) -> Bool {
  i128(passed) * Share(1).units >= i128(trials) * share.units
}
