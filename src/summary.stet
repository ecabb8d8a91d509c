// Sums up the trials of one cycle count.
import parallel
import ./draw { Count }
import ./plan { Plan }
import ./trial { Outcome, reagents_cover, run_trial }

// An Outcome's counts, averaged over the trials.
pub data Means { yield: F64, reads: F64, molecules_read: F64, duplicates: F64, extra_tags: F64 }

pub data ClassSummary { name: Text, mean: Means, trials_lost: Count }

pub data Summary {
  cycles: Count,
  trials_reaching_yield: Count,
  lowest_yield: Count,
  highest_yield: Count,
  mean: Means,
  mean_lost_classes: F64,
  classes: List<ClassSummary>,
}

// Each trial has its own random numbers, so the number of cores doesn't change the result.
pub fn run_trials(plan: Plan, cycles: Count) -> Summary {
  claim result.cycles == cycles
  claim result.trials_reaching_yield == successes(plan, cycles)
  claim every number in 0..plan.trials {
    result.lowest_yield
      <= run_trial(plan, number, cycles).sum(each => each.yield)
      <= result.highest_yield
  }

  claim any number in 0..plan.trials {
    run_trial(plan, number, cycles).sum(each => each.yield) == result.lowest_yield
  }

  claim any number in 0..plan.trials {
    run_trial(plan, number, cycles).sum(each => each.yield) == result.highest_yield
  }

  claim reagents_cover(plan, result.highest_yield)
  claim (result.trials_reaching_yield > 0) == (result.highest_yield >= Int(plan.required_yield))
  claim result.classes.size == plan.classes.size
  claim every i in 0..plan.classes.size {
    result.classes[i].name == plan.classes[i].name
      and result.classes[i].trials_lost == losses(plan, cycles, i)
  }

  summarize(
    plan,
    cycles,
    parallel.filled_by(plan.trials, number => run_trial(plan, number, cycles)),
  )
}

// How many of the plan's trials reach its required yield with this many cycles.
pub spec fn successes(plan: Plan, cycles: Count) -> Int {
  range_list(0, plan.trials).count(number => {
    run_trial(plan, number, cycles).sum(each => each.yield) >= Int(plan.required_yield)
  })
}

// How many of the plan's trials give one class no read with this many cycles.
spec fn losses(plan: Plan, cycles: Count, class: Int) -> Int {
  range_list(0, plan.trials).count(number => {
    run_trial(plan, number, cycles).get(class) is some(outcome) and outcome.reads == 0
  })
}

fn summarize(plan: Plan, cycles: Count, trials: [List<Outcome>]) -> Summary {
  claim result.cycles == cycles
  claim result.trials_reaching_yield
    == trials.count(outcomes => outcomes.sum(each => each.yield) >= Int(plan.required_yield))

  claim every outcomes in trials {
    result.lowest_yield <= outcomes.sum(each => each.yield) <= result.highest_yield
  }

  claim any outcomes in trials { outcomes.sum(each => each.yield) == result.lowest_yield }
  claim any outcomes in trials { outcomes.sum(each => each.yield) == result.highest_yield }
  claim result.classes.size == plan.classes.size
  claim every i in 0..plan.classes.size {
    result.classes[i].name == plan.classes[i].name
      and result.classes[i].trials_lost
        == trials.count(outcomes => outcomes.get(i) is some(outcome) and outcome.reads == 0)
  }

  totals = trials.map(total_of)
  yields = totals.map(total => total.yield)
  classes = List.filled_by(plan.classes.size, i => {
    outcomes = trials.map(all => all[i])
    ClassSummary {
      name: plan.classes[i].name,
      mean: means_of(outcomes),
      trials_lost: outcomes.count(Outcome.is_lost),
    }
  })

  Summary {
    cycles,
    trials_reaching_yield: totals.count(total => total.yield >= Int(plan.required_yield)),
    lowest_yield: yields.min() else panic("there's at least one trial"),
    highest_yield: yields.max() else panic("there's at least one trial"),
    mean: means_of(totals),
    mean_lost_classes: F64(classes.sum(class => class.trials_lost)) / F64(trials.size),
    classes,
  }
}

fn total_of(outcomes: [Outcome]) -> Outcome {
  Outcome {
    yield: outcomes.sum(each => each.yield),
    reads: outcomes.sum(each => each.reads),
    molecules_read: outcomes.sum(each => each.molecules_read),
    duplicates: outcomes.sum(each => each.duplicates),
    extra_tags: outcomes.sum(each => each.extra_tags),
  }
}

fn means_of(outcomes: [Outcome]) -> Means {
  Means {
    yield: mean_of(outcomes, each => each.yield),
    reads: mean_of(outcomes, each => each.reads),
    molecules_read: mean_of(outcomes, each => each.molecules_read),
    duplicates: mean_of(outcomes, each => each.duplicates),
    extra_tags: mean_of(outcomes, each => each.extra_tags),
  }
}

// One trial's count fits in an Int, but the sum over all the trials may not.
fn mean_of(outcomes: [Outcome], count: fn(Outcome) -> Int) -> F64 {
  var sum: i128 = 0
  for outcome in outcomes { sum += count(outcome) }
  F64(sum) / F64(outcomes.size)
}
