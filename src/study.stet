// Tries every cycle count in a plan, and recommends one. Then does the same for the depths.
import ./depth { DepthSummary, listed_counts_dont_matter, passing_trials, try_depth }
import ./draw { Count }
import ./plan {
  CycleCount, Plan, PositiveQuantity, Sequencing, Share, TrialCount, has_too_few_molecules,
}
import ./summary { Summary, run_trials, successes }
import ./trial { reagents_cover }

pub data Study {
  summaries: List<Summary>,  // one for each tested count, fewest cycles first
  recommended_cycles: Count?,
  depths: List<DepthSummary>,  // one for each tested depth, least first
  recommended_depth: Count?,
}

// The part of a study that comes before any depth is tried.
data CycleStudy { summaries: List<Summary>, recommended_cycles: Count? }

// A depth that passes with more cycles than were recommended.
pub data Fallback { cycles: Count, depth: Count, trials_passing: Count }

pub fn run_study(plan: Plan) -> Study uses nothing {
  // `sequencing` changes neither the counts' results nor the recommended count.
  spec without = study_cycles(Plan { ..plan, sequencing: none })
  claim identical(result.summaries, without.summaries)
  claim result.recommended_cycles == without.recommended_cycles

  // Depths are tested only with `sequencing`, and only at the recommended count.
  claim if plan.sequencing is some(goals) and result.recommended_cycles is some(cycles) {
    has_each_depth(plan, goals, cycles, result.depths)
      and is_least_passing(plan, goals, cycles, result.recommended_depth)
  } else {
    result.depths.is_empty() and result.recommended_depth is none
  }

  // With `sequencing` cleared, the counts' results can't depend on it.
  CycleStudy { summaries, recommended_cycles } = study_cycles(Plan { ..plan, sequencing: none })
  depths = if recommended_cycles is some(cycles) { try_depths(plan, cycles) } else { [] }
  recommended_depth = least_passing(plan, depths)?.depth
  Study { summaries, recommended_cycles, depths, recommended_depth }
}

// If the study recommends a count but no depth, finds the fewest greater tested cycles at which a
// depth passes, and the least such depth. It's no part of the study, since the JSON doesn't need
// it.
pub fn find_fallback(plan: Plan, study: Study) -> Fallback? uses nothing {
  claim if result is some(found) {
    study.recommended_cycles is some(recommended)
      and study.recommended_depth is none
      and plan.cycles.has(found.cycles)
      and found.cycles > recommended
      and plan.sequencing is some(goals)
      and is_least_passing(plan, goals, found.cycles, found.depth)
      and any depth in goals.depths + [plan.reads] {
        Int(depth) == found.depth
          and found.trials_passing == passing_trials(plan, goals, found.cycles, depth)
      }
  }

  // No greater count with a good depth is overlooked. With too few molecules there's none to find,
  // as `no_poor_trial_passes` shows.
  claim if plan.sequencing is some(goals)
      and study.recommended_cycles is some(recommended)
      and study.recommended_depth is none
      and not has_too_few_molecules(plan) {
    every tested in plan.cycles {
      if tested > recommended and not is_least_passing(plan, goals, tested, none) {
        result is some(found) and found.cycles <= tested
      }
    }
  }

  recommended = study.recommended_cycles else return none
  if study.recommended_depth is not none or has_too_few_molecules(plan) { return none }

  for cycles in in_order(plan.cycles) {
    if cycles <= recommended { continue }
    depths = try_depths(plan, cycles)
    least = least_passing(plan, depths) else continue
    return Fallback { cycles, depth: least.depth, trials_passing: least.trials_passing }
  }

  none
}

// Listing only a fallback's count gives the same depth and passing trials. That the count is then
// recommended is only tested, since it takes a trial's yield to be the same at every depth.
pub proof fn fallback_is_as_if_listed_alone(
  plan: Plan,
  study: Study,
  found: Fallback,
  cycles: CycleCount,
) {
  require find_fallback(plan, study) == found, found.cycles == cycles

  spec listed = Plan { ..plan, cycles: [cycles] }
  spec alone = run_study(listed)

  require alone.recommended_cycles is not none

  claim alone.recommended_depth == found.depth
  claim any tried in alone.depths {
    tried.depth == found.depth and tried.trials_passing == found.trials_passing
  }

  goals = plan.sequencing else return
  prove alone.recommended_cycles == cycles
  prove every depth in goals.depths + [plan.reads] {
    passing_trials(listed, goals, cycles, depth) == passing_trials(plan, goals, cycles, depth)
  } by {
    listed_counts_dont_matter(plan, goals, cycles, depth, [cycles])
  }

  prove is_least_passing(listed, goals, cycles, alone.recommended_depth)
  prove is_least_passing(listed, goals, cycles, found.depth)
}

fn study_cycles(plan: Plan) -> CycleStudy {
  claim if result.recommended_cycles is some(recommended) {
    plan.cycles.has(recommended) and is_enough(plan, recommended)
  }

  claim every tested in plan.cycles {
    if is_enough(plan, tested) {
      result.recommended_cycles is some(recommended) and recommended <= tested
    }
  }

  // A count is never recommended for a yield that the reagents couldn't make.
  claim if result.recommended_cycles is not none { reagents_cover(plan, Int(plan.required_yield)) }

  // Each tested count is reported once, fewest first, with its own trials.
  claim every tested in plan.cycles {
    any summary in result.summaries { summary.cycles == tested }
  }

  claim every i in 1..result.summaries.size {
    result.summaries[i - 1].cycles < result.summaries[i].cycles
  }

  claim every summary in result.summaries {
    plan.cycles.has(summary.cycles) and identical(summary, run_trials(plan, summary.cycles))
  }

  summaries = in_order(plan.cycles).map(cycles => run_trials(plan, cycles))

  // This ties the test below to the rule, and saves the prover a long search.
  prove every summary in summaries {
    meets_share(summary.trials_reaching_yield, plan.trials, plan.required_share)
      == is_enough(plan, summary.cycles)
  }

  recommended_cycles = summaries
    .first_where(
      summary => meets_share(summary.trials_reaching_yield, plan.trials, plan.required_share)
    )
    .map(summary => summary.cycles)
  CycleStudy { summaries, recommended_cycles }
}

fn try_depths(plan: Plan, cycles: Count) -> List<DepthSummary> {
  claim if plan.sequencing is some(goals) {
    has_each_depth(plan, goals, cycles, result)
  } else {
    result.is_empty()
  }

  goals = plan.sequencing else return []
  in_order(goals.depths + [plan.reads]).map(depth => try_depth(plan, goals, cycles, depth))
}

// Every depth is looked at in turn, since a greater one can fail where a lesser one passes.
fn least_passing(plan: Plan, depths: [DepthSummary]) -> read DepthSummary? {
  claim every cycles: Count {
    if plan.sequencing is some(goals) and has_each_depth(plan, goals, cycles, depths) {
      is_least_passing(plan, goals, cycles, result?.depth)
    }
  }

  depths.first_where(tried => meets_share(tried.trials_passing, plan.trials, plan.required_share))
}

// Returns each count once, fewest first.
fn in_order<T: Ordered + Equal + Copy>(counts: [T]) -> List<T> {
  claim every count in counts { result.has(count) }
  claim every count in result { counts.has(count) }
  claim every i in 0..result.size {
    every j in 0..i { result[j] < result[i] }
  }

  var ordered = counts.sorted()
  ordered.dedup()
  ordered
}

// Whether this many cycles reach the required yield in the required share of trials.
spec fn is_enough(plan: Plan, cycles: Count) -> Bool {
  successes(plan, cycles) * 1_000_000_000 >= plan.required_share.units * plan.trials
}

// Whether each tested depth is reported once, least first, with its own trials.
spec fn has_each_depth(
  plan: Plan,
  goals: Sequencing,
  cycles: Count,
  depths: [DepthSummary],
) -> Bool {
  (every depth in goals.depths + [plan.reads] {
    any tried in depths { tried.depth == Int(depth) }
  })
    and (every i in 0..depths.size {
      every j in 0..i { depths[j].depth < depths[i].depth }
    })
    and every tried in depths {
      any depth in goals.depths + [plan.reads] {
        tried.depth == Int(depth)
          and tried.trials_passing == passing_trials(plan, goals, cycles, depth)
          and identical(tried, try_depth(plan, goals, cycles, depth))
      }
    }
}

// Whether this is the least of the tested depths that are good, or is none if there are none.
spec fn is_least_passing(
  plan: Plan,
  goals: Sequencing,
  cycles: Count,
  recommended: Count?,
) -> Bool {
  tested = goals.depths + [plan.reads]
  least = recommended
    else return every depth in tested { not is_good_depth(plan, goals, cycles, depth) }
  (any depth in tested {
    Int(depth) == least and is_good_depth(plan, goals, cycles, depth)
  })
    and every depth in tested {
      if is_good_depth(plan, goals, cycles, depth) { least <= Int(depth) }
    }
}

// Whether this depth passes in the required share of trials.
spec fn is_good_depth(
  plan: Plan,
  goals: Sequencing,
  cycles: Count,
  depth: PositiveQuantity,
) -> Bool {
  passing_trials(plan, goals, cycles, depth) * 1_000_000_000
    >= plan.required_share.units * plan.trials
}

pub fn meets_share(passed: Count, trials: Count, share: Share) -> Bool {
  i128(passed) * Share(1).units >= i128(trials) * share.units
}

// Returns the fewest trials that can tell this share from all of them, or none for a share of 1.
pub fn trials_needed(share: Share) -> Int? {
  claim (result is none) == (share == 1)

  // It's 1 / (1 - share), rounded up.
  spec misses = 1_000_000_000 - share.units
  claim if result is some(needed) { (needed - 1) * misses < 1_000_000_000 <= needed * misses }

  // With fewer, a single failed trial misses the share. With enough, it doesn't.
  claim every trials: TrialCount {
    if result is some(needed) {
      (trials < needed) == not meets_share(trials - 1, trials, share)
    }
  }

  if share == 1 { return none }
  Share(1).units.ceil_div(Share(1).units - share.units)
}
