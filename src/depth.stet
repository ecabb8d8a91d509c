// Reads the trials of one cycle count to one depth, and judges each by the plan's goals.
import json { Json }
import ./draw { Count }
import ./plan { CycleCounts, Plan, PositiveQuantity, Rate, Sequencing, has_too_few_molecules }
import ./summary { ClassSummary, Means, Summary, run_each_trial, run_trials, summarize }
import ./trial { Outcome, run_trial }

// The trials that meet each goal, whatever else they miss.
pub data TrialsMeeting { molecules: Count, duplicates: Count, classes: Count }

pub data DepthSummary {
  depth: Count,
  trials_passing: Count,
  trials_meeting: TrialsMeeting,
  mean: Means,
  mean_lost_classes: F64,
  classes: List<ClassSummary>,
}

pub DepthSummary is Json

pub fn try_depth(
  plan: Plan,
  goals: Sequencing,
  cycles: Count,
  depth: PositiveQuantity,
) -> DepthSummary {
  claim result.depth == Int(depth)
  claim result.trials_passing == passing_trials(plan, goals, cycles, depth)
  claim result.trials_meeting.molecules
    == trials_at(plan, cycles, depth).count(outcomes => has_molecules(goals, outcomes))
  claim result.trials_meeting.duplicates
    == trials_at(plan, cycles, depth).count(outcomes => has_few_duplicates(goals, outcomes))
  claim result.trials_meeting.classes
    == trials_at(plan, cycles, depth).count(outcomes => has_every_class(goals, outcomes))

  // The other numbers are those of the plan with that many reads.
  claim is_as_by_hand(result, run_trials(Plan { ..plan, reads: depth, sequencing: none }, cycles))

  at_depth = Plan { ..plan, reads: depth, sequencing: none }
  trials = run_each_trial(at_depth, cycles)
  prove identical(trials[..], trials_at(plan, cycles, depth))
  summary = summarize(at_depth, cycles, trials)
  DepthSummary {
    depth: Int(depth),
    trials_passing: trials.count(outcomes => passes(plan, goals, outcomes)),
    trials_meeting: TrialsMeeting {
      molecules: trials.count(outcomes => meets_molecules(goals, outcomes)),
      duplicates: trials.count(outcomes => meets_duplicates(goals, outcomes)),
      classes: trials.count(outcomes => meets_classes(goals, outcomes)),
    },
    mean: summary.mean,
    mean_lost_classes: summary.mean_lost_classes,
    classes: summary.classes,
  }
}

// What's true of any trial that passes.
pub proof fn no_poor_trial_passes(
  plan: Plan,
  goals: Sequencing,
  cycles: Count,
  depth: PositiveQuantity,
  number: Int,
) {
  require plan.sequencing == goals

  spec outcomes = run_trial(Plan { ..plan, reads: depth, sequencing: none }, number, cycles)

  require is_passing(plan, goals, outcomes)

  // It can't have fewer reads than the molecules wanted, or have lost a class that's wanted.
  claim Int(depth) >= Int(goals.required_molecules)
  claim if Int(goals.min_per_class) > 0 {
    every each in outcomes { not each.is_lost() }
  }

  // When the report says that no depth can help, that's true of every depth, tested or not.
  claim not has_too_few_molecules(plan)

  prove outcomes.sum(each => each.molecules_read) <= plan.classes.sum(class => Int(class.count))
  prove every i in 0..plan.classes.size { Int(goals.min_per_class) <= Int(plan.classes[i].count) }
}

// A depth's trials don't depend on which counts are listed.
pub proof fn listed_counts_dont_matter(
  plan: Plan,
  goals: Sequencing,
  cycles: Count,
  depth: PositiveQuantity,
  listed: CycleCounts,
) {
  claim passing_trials(Plan { ..plan, cycles: listed }, goals, cycles, depth)
    == passing_trials(plan, goals, cycles, depth)
}

// How many of the plan's trials have the yield and every goal, if `reads` is set to this depth.
pub spec fn passing_trials(
  plan: Plan,
  goals: Sequencing,
  cycles: Count,
  depth: PositiveQuantity,
) -> Int {
  trials_at(plan, cycles, depth).count(outcomes => is_passing(plan, goals, outcomes))
}

spec fn is_passing(plan: Plan, goals: Sequencing, outcomes: [Outcome]) -> Bool {
  outcomes.sum(each => each.yield) >= Int(plan.required_yield)
    and has_molecules(goals, outcomes)
    and has_few_duplicates(goals, outcomes)
    and has_every_class(goals, outcomes)
}

spec fn trials_at(plan: Plan, cycles: Count, depth: PositiveQuantity) -> [List<Outcome>] {
  range_list(0, plan.trials).map(number => {
    run_trial(Plan { ..plan, reads: depth, sequencing: none }, number, cycles)
  })
}

spec fn has_molecules(goals: Sequencing, outcomes: [Outcome]) -> Bool {
  outcomes.sum(each => each.molecules_read) >= Int(goals.required_molecules)
}

spec fn has_few_duplicates(goals: Sequencing, outcomes: [Outcome]) -> Bool {
  outcomes.sum(each => each.duplicates) * 1_000_000_000
    <= goals.max_duplicate_rate.units * outcomes.sum(each => each.reads)
}

spec fn has_every_class(goals: Sequencing, outcomes: [Outcome]) -> Bool {
  every each in outcomes { each.molecules_read >= Int(goals.min_per_class) }
}

spec fn is_as_by_hand(tried: DepthSummary, by_hand: Summary) -> Bool {
  identical(tried.mean, by_hand.mean)
    and identical(tried.mean_lost_classes, by_hand.mean_lost_classes)
    and identical(tried.classes, by_hand.classes)
}

fn passes(plan: Plan, goals: Sequencing, outcomes: [Outcome]) -> Bool {
  outcomes.sum(each => each.yield) >= Int(plan.required_yield)
    and meets_molecules(goals, outcomes)
    and meets_duplicates(goals, outcomes)
    and meets_classes(goals, outcomes)
}

fn meets_molecules(goals: Sequencing, outcomes: [Outcome]) -> Bool {
  claim result == has_molecules(goals, outcomes)

  outcomes.sum(each => each.molecules_read) >= Int(goals.required_molecules)
}

// Multiplying out keeps this exact, and lets a trial with no reads meet it.
fn meets_duplicates(goals: Sequencing, outcomes: [Outcome]) -> Bool {
  claim result == has_few_duplicates(goals, outcomes)

  duplicates = outcomes.sum(each => each.duplicates)
  reads = outcomes.sum(each => each.reads)
  i128(duplicates) * Rate(1).units <= i128(reads) * goals.max_duplicate_rate.units
}

fn meets_classes(goals: Sequencing, outcomes: [Outcome]) -> Bool {
  outcomes.all(each => each.molecules_read >= Int(goals.min_per_class))
}
