// Reads the trials of one cycle count to one depth, and judges each by the plan's goals.
//
// A function named `…_by_rule` states a rule for the claims, and never runs. The one without that
// ending is the code that's proved to follow it. Keep each pair apart, so that a slip in one is
// caught by the other.
import json { Json }
import ./draw { Count }
import ./plan { CycleCounts, Plan, PositiveQuantity, Rate, Sequencing, has_too_few_molecules }
import ./summary { ClassSummary, Summary, Totals, run_each_trial, run_trials, summarize }
import ./trial { Outcome, run_trial }

// The trials that meet each goal, whatever else they miss.
pub data TrialsMeeting { molecules: Count, duplicates: Count, classes: Count }

pub TrialsMeeting is Json

pub data DepthSummary {
  depth: Count,
  trials_passing: Count,
  trials_meeting: TrialsMeeting,
  totals: Totals,
  mean_lost_classes: F64,
  classes: List<ClassSummary>,
}

pub fn try_depth(
  plan: Plan,
  goals: Sequencing,
  cycles: Count,
  depth: PositiveQuantity,
) -> DepthSummary {
  claim result.depth == Int(depth)
  claim result.trials_passing == passing_trials(plan, goals, cycles, depth)
  claim result.trials_meeting.molecules
    == trials_at(plan, cycles, depth).count(outcomes => meets_molecules_by_rule(goals, outcomes))
  claim result.trials_meeting.duplicates
    == trials_at(plan, cycles, depth).count(outcomes => meets_duplicates_by_rule(goals, outcomes))
  claim result.trials_meeting.classes
    == trials_at(plan, cycles, depth).count(outcomes => meets_classes_by_rule(goals, outcomes))

  // The other numbers are those of the plan with that many reads.
  claim is_as_by_hand(result, run_trials(at_depth_by_rule(plan, depth), cycles))

  simulated = at_depth(plan, depth)
  trials = run_each_trial(simulated, cycles)
  prove identical(trials[..], trials_at(plan, cycles, depth))
  summary = summarize(simulated, cycles, trials)
  DepthSummary {
    depth: Int(depth),
    trials_passing: trials.count(outcomes => passes(plan, goals, outcomes)),
    trials_meeting: TrialsMeeting {
      molecules: trials.count(outcomes => meets_molecules(goals, outcomes)),
      duplicates: trials.count(outcomes => meets_duplicates(goals, outcomes)),
      classes: trials.count(outcomes => meets_classes(goals, outcomes)),
    },
    totals: summary.totals,
    mean_lost_classes: summary.mean_lost_classes,
    classes: summary.classes,
  }
}

// What's true of any trial that passes.
pub proof fn no_poor_trial_passes(
  plan: Plan,
  goals: Sequencing,
  cycles: Count,
  depth: PositiveQuantity,
  number: Int,
) {
  require plan.sequencing == goals

  spec outcomes = run_trial(at_depth_by_rule(plan, depth), number, cycles)

  require passes_by_rule(plan, goals, outcomes)

  // It can't have fewer reads than the molecules wanted, or have lost a class that's wanted.
  claim Int(depth) >= Int(goals.required_molecules)
  claim if Int(goals.min_per_class) > 0 {
    every each in outcomes { not each.is_lost() }
  }

  // When the report says that no depth can help, that's true of every depth, tested or not.
  claim not has_too_few_molecules(plan)

  prove outcomes.sum(each => each.molecules_read) <= plan.classes.sum(class => Int(class.count))
  prove every i in 0..plan.classes.size { Int(goals.min_per_class) <= Int(plan.classes[i].count) }
}

// A depth's trials don't depend on which counts are listed.
pub proof fn listed_counts_dont_matter(
  plan: Plan,
  goals: Sequencing,
  cycles: Count,
  depth: PositiveQuantity,
  listed: CycleCounts,
) {
  claim passing_trials(Plan { ..plan, cycles: listed }, goals, cycles, depth)
    == passing_trials(plan, goals, cycles, depth)
}

// How many of the plan's trials have the yield and every goal, if `reads` is set to this depth.
pub spec fn passing_trials(
  plan: Plan,
  goals: Sequencing,
  cycles: Count,
  depth: PositiveQuantity,
) -> Int {
  trials_at(plan, cycles, depth).count(outcomes => passes_by_rule(plan, goals, outcomes))
}

spec fn passes_by_rule(plan: Plan, goals: Sequencing, outcomes: [Outcome]) -> Bool {
  outcomes.sum(each => each.yield) >= Int(plan.required_yield)
    and meets_molecules_by_rule(goals, outcomes)
    and meets_duplicates_by_rule(goals, outcomes)
    and meets_classes_by_rule(goals, outcomes)
}

spec fn at_depth_by_rule(plan: Plan, depth: PositiveQuantity) -> Plan {
  Plan { ..plan, reads: depth, sequencing: none }
}

spec fn trials_at(plan: Plan, cycles: Count, depth: PositiveQuantity) -> [List<Outcome>] {
  range_list(0, plan.trials).map(number => run_trial(at_depth_by_rule(plan, depth), number, cycles))
}

spec fn meets_molecules_by_rule(goals: Sequencing, outcomes: [Outcome]) -> Bool {
  outcomes.sum(each => each.molecules_read) >= Int(goals.required_molecules)
}

spec fn meets_duplicates_by_rule(goals: Sequencing, outcomes: [Outcome]) -> Bool {
  outcomes.sum(each => each.duplicates) * 1_000_000_000
    <= goals.max_duplicate_rate.units * outcomes.sum(each => each.reads)
}

spec fn meets_classes_by_rule(goals: Sequencing, outcomes: [Outcome]) -> Bool {
  every each in outcomes { each.molecules_read >= Int(goals.min_per_class) }
}

spec fn is_as_by_hand(tried: DepthSummary, by_hand: Summary) -> Bool {
  identical(tried.totals, by_hand.totals)
    and identical(tried.mean_lost_classes, by_hand.mean_lost_classes)
    and identical(tried.classes, by_hand.classes)
}

// Returns the plan that's simulated for one depth. No trial looks at `sequencing`, but clearing it
// makes this the very same plan whichever other depths and goals are listed.
fn at_depth(plan: Plan, depth: PositiveQuantity) -> Plan {
  Plan { ..plan, reads: depth, sequencing: none }
}

fn passes(plan: Plan, goals: Sequencing, outcomes: [Outcome]) -> Bool {
  outcomes.sum(each => each.yield) >= Int(plan.required_yield)
    and meets_molecules(goals, outcomes)
    and meets_duplicates(goals, outcomes)
    and meets_classes(goals, outcomes)
}

fn meets_molecules(goals: Sequencing, outcomes: [Outcome]) -> Bool {
  claim result == meets_molecules_by_rule(goals, outcomes)

  outcomes.sum(each => each.molecules_read) >= Int(goals.required_molecules)
}

// Multiplying out keeps this exact, and lets a trial with no reads meet it.
fn meets_duplicates(goals: Sequencing, outcomes: [Outcome]) -> Bool {
  claim result == meets_duplicates_by_rule(goals, outcomes)

  duplicates = outcomes.sum(each => each.duplicates)
  reads = outcomes.sum(each => each.reads)
  i128(duplicates) * Rate(1).units <= i128(reads) * goals.max_duplicate_rate.units
}

fn meets_classes(goals: Sequencing, outcomes: [Outcome]) -> Bool {
  outcomes.all(each => each.molecules_read >= Int(goals.min_per_class))
}
