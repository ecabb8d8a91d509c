// Tries every cycle count in a plan, and recommends one.
import ./draw { Count }
import ./plan { Plan, Share }
import ./summary { Summary, run_trials, successes }

pub data Study {
  summaries: List<Summary>,  // one for each tested count, fewest cycles first
  recommended_cycles: Count?,
}

pub fn run_study(plan: Plan) -> Study uses nothing {
  claim if result.recommended_cycles is some(recommended) {
    plan.cycles.has(recommended) and is_enough(plan, recommended)
  }

  claim every tested in plan.cycles {
    if is_enough(plan, tested) {
      result.recommended_cycles is some(recommended) and recommended <= tested
    }
  }

  var counts: List<Count> = plan.cycles.sorted()
  counts.dedup()
  summaries = counts.map(cycles => run_trials(plan, cycles))
  recommended_cycles = summaries
    .first_where(
      summary => meets_share(summary.trials_reaching_yield, plan.trials, plan.required_share)
    )
    .map(summary => summary.cycles)
  Study { summaries, recommended_cycles }
}

// Whether this many cycles reach the required yield in the required share of trials.
spec fn is_enough(plan: Plan, cycles: Count) -> Bool {
  successes(plan, cycles) * 1_000_000_000 >= plan.required_share.units * plan.trials
}

fn meets_share(passed: Count, trials: Count, share: Share) -> Bool {
  i128(passed) * Share(1).units >= i128(trials) * share.units
}
