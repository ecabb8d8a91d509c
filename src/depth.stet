// Reads the trials of one cycle count to one depth, and judges each by the plan's goals.
import json { Json }
import ./draw { Count }
import ./plan { Plan, PositiveQuantity, Rate, Sequencing }
import ./summary { ClassSummary, Means, run_each_trial, summarize }
import ./trial { Outcome }

// The trials that meet each goal, whatever else they miss.
pub data TrialsMeeting { molecules: Count, duplicates: Count, classes: Count }

pub data DepthSummary {
  depth: Count,
  trials_passing: Count,
  trials_meeting: TrialsMeeting,
  mean: Means,
  mean_lost_classes: F64,
  classes: List<ClassSummary>,
}

pub DepthSummary is Json

pub fn try_depth(
  plan: Plan,
  goals: Sequencing,
  cycles: Count,
  depth: PositiveQuantity,
) -> DepthSummary {
  at_depth = with_reads(plan, depth)
  trials = run_each_trial(at_depth, cycles)
  summary = summarize(at_depth, cycles, trials)
  DepthSummary {
    depth: Int(depth),
    trials_passing: trials.count(outcomes => passes(plan, goals, outcomes)),
    trials_meeting: TrialsMeeting {
      molecules: trials.count(outcomes => meets_molecules(goals, outcomes)),
      duplicates: trials.count(outcomes => meets_duplicates(goals, outcomes)),
      classes: trials.count(outcomes => meets_classes(goals, outcomes)),
    },
    mean: summary.mean,
    mean_lost_classes: summary.mean_lost_classes,
    classes: summary.classes,
  }
}

// The plan that someone would write to try this one depth by hand.
fn with_reads(plan: Plan, reads: PositiveQuantity) -> Plan {
  Plan { ..plan, reads, sequencing: none }
}

fn passes(plan: Plan, goals: Sequencing, outcomes: [Outcome]) -> Bool {
  outcomes.sum(each => each.yield) >= Int(plan.required_yield)
    and meets_molecules(goals, outcomes)
    and meets_duplicates(goals, outcomes)
    and meets_classes(goals, outcomes)
}

fn meets_molecules(goals: Sequencing, outcomes: [Outcome]) -> Bool {
  outcomes.sum(each => each.molecules_read) >= Int(goals.required_molecules)
}

// Multiplying out keeps this exact, and lets a trial with no reads meet it.
fn meets_duplicates(goals: Sequencing, outcomes: [Outcome]) -> Bool {
  duplicates = outcomes.sum(each => each.duplicates)
  reads = outcomes.sum(each => each.reads)
  i128(duplicates) * Rate(1).units <= i128(reads) * goals.max_duplicate_rate.units
}

fn meets_classes(goals: Sequencing, outcomes: [Outcome]) -> Bool {
  outcomes.all(each => each.molecules_read >= Int(goals.min_per_class))
}
