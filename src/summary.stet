// Sums up the trials of one cycle count.
import json { Json }
import parallel
import ./draw { Count }
import ./plan { Plan, starting_molecules }
import ./reagents { copies_allowed }
import ./trial { Outcome, reagents_cover, run_trial }

// An Outcome's counts, averaged over the trials.
pub data Means {
  yield: F64,
  reads: F64,
  molecules_read: F64,
  duplicates: F64,
  extra_tags: F64,
  totals: Totals = Totals {},
}

pub Means is Json { skip totals }

// The sums behind two of the means, which are too coarse to tell nearly all the reads from all.
pub data Totals { reads: i128 = 0, duplicates: i128 = 0 }

pub data ClassSummary { name: Text, mean: Means, trials_lost: Count }

// The molecules of every class in every trial, which may be more than an Int can count.
pub data Balance { starting: i128 = 0, copies: i128 = 0, removed: i128 = 0 }

pub data Summary {
  cycles: Count,
  trials_reaching_yield: Count,
  lowest_yield: Count,
  highest_yield: Count,
  mean: Means,
  mean_lost_classes: F64,
  classes: List<ClassSummary>,
  balance: Balance = Balance {},
}

pub Summary is Json { skip balance }

pub fn run_trials(plan: Plan, cycles: Count) -> Summary {
  claim result.cycles == cycles
  claim result.trials_reaching_yield == successes(plan, cycles)
  claim every number in 0..plan.trials {
    result.lowest_yield
      <= run_trial(plan, number, cycles).sum(each => each.yield)
      <= result.highest_yield
  }

  claim any number in 0..plan.trials {
    run_trial(plan, number, cycles).sum(each => each.yield) == result.lowest_yield
  }

  claim any number in 0..plan.trials {
    run_trial(plan, number, cycles).sum(each => each.yield) == result.highest_yield
  }

  claim reagents_cover(plan, result.highest_yield)
  claim (result.trials_reaching_yield > 0) == (result.highest_yield >= Int(plan.required_yield))
  claim result.classes.size == plan.classes.size
  claim every i in 0..plan.classes.size {
    result.classes[i].name == plan.classes[i].name
      and result.classes[i].trials_lost == losses(plan, cycles, i)
  }

  // The starting molecules plus the copies, less those that cleanup removed, are the yield.
  claim result.balance.starting == plan.trials * plan.classes.sum(class => Int(class.count))
  claim result.balance.starting + result.balance.copies == range_list(0, plan.trials)
    .sum(number => run_trial(plan, number, cycles).sum(each => each.before_cleanup))
  claim result.balance.starting + result.balance.copies - result.balance.removed
    == range_list(0, plan.trials)
      .sum(number => run_trial(plan, number, cycles).sum(each => each.yield))

  // The copies never leave a reagent with less than nothing, or with more than there was.
  claim 0 <= result.balance.copies <= copies_allowed(plan.reagents) * plan.trials

  trials = run_each_trial(plan, cycles)
  spec starting = plan.classes.sum(class => Int(class.count))
  proof sum_bounds(
    trials,
    outcomes => outcomes.sum(each => each.before_cleanup),
    starting,
    starting + copies_allowed(plan.reagents),
  )
  summarize(plan, cycles, trials)
}

// Each trial has its own random numbers, so the number of cores doesn't change the result.
pub fn run_each_trial(plan: Plan, cycles: Count) -> List<List<Outcome>> {
  parallel.filled_by(plan.trials, number => run_trial(plan, number, cycles))
}

// How many of the plan's trials reach its required yield with this many cycles.
pub spec fn successes(plan: Plan, cycles: Count) -> Int {
  range_list(0, plan.trials).count(number => {
    run_trial(plan, number, cycles).sum(each => each.yield) >= Int(plan.required_yield)
  })
}

// How many of the plan's trials give one class no read with this many cycles.
spec fn losses(plan: Plan, cycles: Count, class: Int) -> Int {
  range_list(0, plan.trials).count(number => {
    run_trial(plan, number, cycles).get(class) is some(outcome) and outcome.reads == 0
  })
}

pub fn summarize(plan: Plan, cycles: Count, trials: [List<Outcome>]) -> Summary {
  claim result.cycles == cycles
  claim result.trials_reaching_yield
    == trials.count(outcomes => outcomes.sum(each => each.yield) >= Int(plan.required_yield))

  claim (result.trials_reaching_yield > 0) == (result.highest_yield >= Int(plan.required_yield))
  claim every outcomes in trials {
    result.lowest_yield <= outcomes.sum(each => each.yield) <= result.highest_yield
  }

  claim any outcomes in trials { outcomes.sum(each => each.yield) == result.lowest_yield }
  claim any outcomes in trials { outcomes.sum(each => each.yield) == result.highest_yield }
  claim result.classes.size == plan.classes.size
  claim every i in 0..plan.classes.size {
    result.classes[i].name == plan.classes[i].name
      and result.classes[i].trials_lost
        == trials.count(outcomes => outcomes.get(i) is some(outcome) and outcome.reads == 0)
  }

  claim result.balance.starting == trials.size * plan.classes.sum(class => Int(class.count))
  claim result.balance.starting + result.balance.copies
    == trials.sum(outcomes => outcomes.sum(each => each.before_cleanup))
  claim result.balance.starting + result.balance.copies - result.balance.removed
    == trials.sum(outcomes => outcomes.sum(each => each.yield))

  totals = trials.map(total_of)
  yields = totals.map(total => total.yield)
  classes = List.filled_by(plan.classes.size, i => {
    outcomes = trials.map(all => all[i])
    ClassSummary {
      name: plan.classes[i].name,
      mean: means_of(outcomes),
      trials_lost: outcomes.count(Outcome.is_lost),
    }
  })

  Summary {
    cycles,
    trials_reaching_yield: totals.count(total => total.yield >= Int(plan.required_yield)),
    lowest_yield: yields.min() else panic("there's at least one trial"),
    highest_yield: yields.max() else panic("there's at least one trial"),
    mean: means_of(totals),
    mean_lost_classes: F64(classes.sum(class => class.trials_lost)) / F64(trials.size),
    classes,
    balance: balance_of(plan, totals),
  }
}

// `totals` has an item for each trial.
fn balance_of(plan: Plan, totals: [Outcome]) -> Balance {
  starting = i128(starting_molecules(plan)) * totals.size
  before_cleanup = sum_of(totals, total => total.before_cleanup)
  Balance {
    starting,
    copies: before_cleanup - starting,
    removed: before_cleanup - sum_of(totals, total => total.yield),
  }
}

fn total_of(outcomes: [Outcome]) -> Outcome {
  Outcome {
    before_cleanup: outcomes.sum(each => each.before_cleanup),
    yield: outcomes.sum(each => each.yield),
    reads: outcomes.sum(each => each.reads),
    molecules_read: outcomes.sum(each => each.molecules_read),
    duplicates: outcomes.sum(each => each.duplicates),
    extra_tags: outcomes.sum(each => each.extra_tags),
  }
}

fn means_of(outcomes: [Outcome]) -> Means {
  Means {
    yield: mean_of(outcomes, each => each.yield),
    reads: mean_of(outcomes, each => each.reads),
    molecules_read: mean_of(outcomes, each => each.molecules_read),
    duplicates: mean_of(outcomes, each => each.duplicates),
    extra_tags: mean_of(outcomes, each => each.extra_tags),
    totals: Totals {
      reads: sum_of(outcomes, each => each.reads),
      duplicates: sum_of(outcomes, each => each.duplicates),
    },
  }
}

fn mean_of(outcomes: [Outcome], count: fn(Outcome) -> Int) -> F64 {
  F64(sum_of(outcomes, count)) / F64(outcomes.size)
}

// One trial's count fits in an Int, but the sum over all the trials may not.
fn sum_of(outcomes: [Outcome], count: fn(Outcome) -> Int) -> i128 {
  claim result == outcomes.sum(count)

  var sum: i128 = 0
  for outcome in outcomes { sum += count(outcome) }
  sum
}
