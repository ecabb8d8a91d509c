// Sums up the trials of one cycle count.
import json { Json }
import parallel
import ./draw { Count }
import ./plan { Plan, starting_molecules }
import ./reagents { copies_allowed }
import ./trial { Outcome, reagents_cover, run_trial }

// The counts that are reported, added up over the trials. They're kept exact, since a mean is too
// coarse to tell nearly all the reads from all.
pub data Totals {
  trials: Count,
  yield: i128,
  reads: i128,
  molecules_read: i128,
  duplicates: i128,
  extra_tags: i128,
}

pub data Means { yield: F64, reads: F64, molecules_read: F64, duplicates: F64, extra_tags: F64 }

pub Means is Json

pub fn Totals.means(self) -> Means {
  Means {
    yield: @per_trial(@yield),
    reads: @per_trial(@reads),
    molecules_read: @per_trial(@molecules_read),
    duplicates: @per_trial(@duplicates),
    extra_tags: @per_trial(@extra_tags),
  }
}

pub fn Totals.per_trial(self, total: i128) -> F64 { F64(total) / F64(@trials) }

pub data ClassSummary { name: Text, totals: Totals, trials_lost: Count }

pub data Summary {
  cycles: Count,
  trials_reaching_yield: Count,
  lowest_yield: Count,
  highest_yield: Count,
  totals: Totals,  // of all the classes together
  total_before_cleanup: i128,
  mean_lost_classes: F64,
  classes: List<ClassSummary>,
}

// Where the molecules of every class in every trial came from, and how many cleanup removed.
pub data Balance { starting: i128, copies: i128, removed: i128 }

pub fn run_trials(plan: Plan, cycles: Count) -> Summary {
  claim result.cycles == cycles
  claim result.trials_reaching_yield == successes(plan, cycles)
  claim every number in 0..plan.trials {
    result.lowest_yield
      <= run_trial(plan, number, cycles).sum(each => each.yield)
      <= result.highest_yield
  }

  claim any number in 0..plan.trials {
    run_trial(plan, number, cycles).sum(each => each.yield) == result.lowest_yield
  }

  claim any number in 0..plan.trials {
    run_trial(plan, number, cycles).sum(each => each.yield) == result.highest_yield
  }

  claim reagents_cover(plan, result.highest_yield)
  claim (result.trials_reaching_yield > 0) == (result.highest_yield >= Int(plan.required_yield))
  claim result.classes.size == plan.classes.size
  claim every i in 0..plan.classes.size {
    result.classes[i].name == plan.classes[i].name
      and result.classes[i].trials_lost == losses(plan, cycles, i)
  }

  // The starting molecules plus the copies, less those that cleanup removed, are the yield.
  spec balance = balance_of(plan, result)
  claim balance.starting == plan.trials * plan.classes.sum(class => Int(class.count))
  claim balance.starting + balance.copies == range_list(0, plan.trials)
    .sum(number => run_trial(plan, number, cycles).sum(each => each.before_cleanup))
  claim balance.starting + balance.copies - balance.removed == range_list(0, plan.trials)
    .sum(number => run_trial(plan, number, cycles).sum(each => each.yield))

  // The copies never leave a reagent with less than nothing, or with more than there was.
  claim 0 <= balance.copies <= copies_allowed(plan.reagents) * plan.trials

  trials = run_each_trial(plan, cycles)

  // These save the prover a long search for the balance.
  prove trials.sum(outcomes => outcomes.sum(each => each.before_cleanup))
    == range_list(0, plan.trials)
      .sum(number => run_trial(plan, number, cycles).sum(each => each.before_cleanup))
  prove trials.sum(outcomes => outcomes.sum(each => each.yield)) == range_list(0, plan.trials)
    .sum(number => run_trial(plan, number, cycles).sum(each => each.yield))

  spec starting = plan.classes.sum(class => Int(class.count))
  proof sum_bounds(
    trials,
    outcomes => outcomes.sum(each => each.before_cleanup),
    starting,
    starting + copies_allowed(plan.reagents),
  )
  summarize(plan, cycles, trials)
}

// Each trial has its own random numbers, so the number of cores doesn't change the result.
pub fn run_each_trial(plan: Plan, cycles: Count) -> List<List<Outcome>> {
  parallel.filled_by(plan.trials, number => run_trial(plan, number, cycles))
}

// How many of the plan's trials reach its required yield with this many cycles.
pub spec fn successes(plan: Plan, cycles: Count) -> Int {
  range_list(0, plan.trials).count(number => {
    run_trial(plan, number, cycles).sum(each => each.yield) >= Int(plan.required_yield)
  })
}

// How many of the plan's trials give one class no read with this many cycles.
spec fn losses(plan: Plan, cycles: Count, class: Int) -> Int {
  range_list(0, plan.trials).count(number => {
    run_trial(plan, number, cycles).get(class) is some(outcome) and outcome.reads == 0
  })
}

pub fn summarize(plan: Plan, cycles: Count, trials: [List<Outcome>]) -> Summary {
  claim result.cycles == cycles
  claim result.trials_reaching_yield
    == trials.count(outcomes => outcomes.sum(each => each.yield) >= Int(plan.required_yield))

  claim (result.trials_reaching_yield > 0) == (result.highest_yield >= Int(plan.required_yield))
  claim every outcomes in trials {
    result.lowest_yield <= outcomes.sum(each => each.yield) <= result.highest_yield
  }

  claim any outcomes in trials { outcomes.sum(each => each.yield) == result.lowest_yield }
  claim any outcomes in trials { outcomes.sum(each => each.yield) == result.highest_yield }
  claim result.classes.size == plan.classes.size
  claim every i in 0..plan.classes.size {
    result.classes[i].name == plan.classes[i].name
      and result.classes[i].trials_lost
        == trials.count(outcomes => outcomes.get(i) is some(outcome) and outcome.reads == 0)
  }

  claim result.totals.trials == trials.size
  claim result.totals.yield == trials.sum(outcomes => outcomes.sum(each => each.yield))
  claim result.total_before_cleanup
    == trials.sum(outcomes => outcomes.sum(each => each.before_cleanup))

  pooled = trials.map(pool_classes)
  yields = pooled.map(outcome => outcome.yield)
  prove pooled.sum(outcome => outcome.before_cleanup)
    == trials.sum(outcomes => outcomes.sum(each => each.before_cleanup))
  prove pooled.sum(outcome => outcome.yield)
    == trials.sum(outcomes => outcomes.sum(each => each.yield))
  classes = List.filled_by(plan.classes.size, i => {
    outcomes = trials.map(all => all[i])
    ClassSummary {
      name: plan.classes[i].name,
      totals: totals_of(outcomes),
      trials_lost: outcomes.count(Outcome.is_lost),
    }
  })

  Summary {
    cycles,
    trials_reaching_yield: pooled.count(outcome => outcome.yield >= Int(plan.required_yield)),
    lowest_yield: yields.min() else panic("there's at least one trial"),
    highest_yield: yields.max() else panic("there's at least one trial"),
    totals: totals_of(pooled),
    total_before_cleanup: sum_of(pooled, outcome => outcome.before_cleanup),
    mean_lost_classes: F64(classes.sum(class => class.trials_lost)) / F64(trials.size),
    classes,
  }
}

pub fn balance_of(plan: Plan, summary: Summary) -> Balance {
  claim result.starting == summary.totals.trials * plan.classes.sum(class => Int(class.count))
  claim result.starting + result.copies == summary.total_before_cleanup
  claim result.starting + result.copies - result.removed == summary.totals.yield

  starting = i128(starting_molecules(plan)) * summary.totals.trials
  Balance {
    starting,
    copies: summary.total_before_cleanup - starting,
    removed: summary.total_before_cleanup - summary.totals.yield,
  }
}

// Adds up the classes of one trial.
fn pool_classes(outcomes: [Outcome]) -> Outcome {
  Outcome {
    before_cleanup: outcomes.sum(each => each.before_cleanup),
    yield: outcomes.sum(each => each.yield),
    reads: outcomes.sum(each => each.reads),
    molecules_read: outcomes.sum(each => each.molecules_read),
    duplicates: outcomes.sum(each => each.duplicates),
    extra_tags: outcomes.sum(each => each.extra_tags),
  }
}

// `outcomes` has an item for each trial.
fn totals_of(outcomes: [Outcome]) -> Totals {
  claim result.trials == outcomes.size
  claim result.yield == outcomes.sum(each => each.yield)

  Totals {
    trials: outcomes.size,
    yield: sum_of(outcomes, each => each.yield),
    reads: sum_of(outcomes, each => each.reads),
    molecules_read: sum_of(outcomes, each => each.molecules_read),
    duplicates: sum_of(outcomes, each => each.duplicates),
    extra_tags: sum_of(outcomes, each => each.extra_tags),
  }
}

// One trial's count fits in an Int, but the sum over all the trials may not.
fn sum_of(outcomes: [Outcome], count: fn(Outcome) -> Int) -> i128 {
  claim result == outcomes.sum(count)

  var sum: i128 = 0
  for outcome in outcomes { sum += count(outcome) }
  sum
}
