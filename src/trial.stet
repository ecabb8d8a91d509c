// One run of the whole protocol: copy, clean up, and read.
import random { Rng }
import ./ancestry { trace_reads }
import ./draw { Count }
import ./plan { Plan }
import ./reaction { Growth }
import ./reagents { copies_allowed }

// What became of one class.
pub data Outcome {
  before_cleanup: Count,  // the starting molecules and their copies
  yield: Count,           // the molecules that cleanup left
  reads: Count,
  molecules_read: Count,  // the starting molecules that have a read
  duplicates: Count,
  extra_tags: Count,
}

pub fn Outcome.is_lost(self) -> Bool { @reads == 0 }

// Returns each class's outcome, in the plan's order.
//
// The copying comes first in the trial's random numbers. So a trial has the same reaction for every
// cycle count, as far as that count goes, and the counts are compared like with like.
pub fn run_trial(plan: Plan, number: Int, cycles: Count) -> List<Outcome> uses nothing {
  claim result.size == plan.classes.size
  claim every i in 0..result.size { traces_back(result[i], Int(plan.classes[i].count)) }

  // No class has more reads than yield, or more yield than doubling in every cycle would give.
  claim every i in 0..result.size {
    result[i].reads <= result[i].yield <= Int(plan.classes[i].count) * 2.power(cycles)
  }

  claim result.sum(each => each.reads) == min(Int(plan.reads), result.sum(each => each.yield))
  claim reagents_cover(plan, result.sum(each => each.yield))

  // Cleanup starts from the starting molecules, and no more copies than the reagents allow.
  claim every each in result { each.yield <= each.before_cleanup }
  claim 0
    <= result.sum(each => each.before_cleanup) - plan.classes.sum(class => Int(class.count))
    <= copies_allowed(plan.reagents)

  // Nothing happens that the plan rules out.
  claim every i in 0..result.size {
    if plan.classes[i].cleanup_loss == 0.0 { result[i].yield >= Int(plan.classes[i].count) }
  }

  claim every i in 0..result.size {
    if cycles == 0 or plan.classes[i].efficiency == 0.0 {
      result[i].yield <= Int(plan.classes[i].count) and result[i].duplicates == 0
    }
  }

  claim if plan.tag_miscopy_chance == 0.0 {
    every each in result { each.extra_tags == 0 }
  }

  var rng = random.stream(plan.seed, number)
  tube = reaction.amplify(edit rng, plan, cycles)
  outcomes = clean_up_and_read(edit rng, plan, tube)
  prove outcomes.sum(each => each.before_cleanup) - plan.classes.sum(class => Int(class.count))
    == reaction.copies_made(tube)
  prove outcomes.sum(each => each.yield) <= outcomes.sum(each => each.before_cleanup)
  outcomes
}

// Whether every reagent is enough to make this yield from the plan's starting molecules.
pub spec fn reagents_cover(plan: Plan, yield: Int) -> Bool {
  copies = yield - plan.classes.sum(class => Int(class.count))
  every reagent in plan.reagents { copies * reagent.per_copy <= Int(reagent.amount) }
}

// Whether each read is accounted for once, by one of the class's starting molecules.
spec fn traces_back(outcome: Outcome, starting: Int) -> Bool {
  outcome.molecules_read + outcome.duplicates == outcome.reads
    and min(outcome.reads, 1) <= outcome.molecules_read <= starting
    and outcome.extra_tags <= outcome.duplicates
}

fn clean_up_and_read(edit rng: Rng, plan: Plan, tube: [Growth]) -> List<Outcome> {
  require tube.size == plan.classes.size
  claim result.size == tube.size
  claim every i in 0..tube.size { result[i].reads <= result[i].yield <= tube[i].latest() }
  claim every i in 0..tube.size { result[i].before_cleanup == tube[i].latest() }
  claim every i in 0..tube.size { traces_back(result[i], tube[i].starting()) }
  claim result.sum(each => each.reads) == min(Int(plan.reads), result.sum(each => each.yield))
  claim every i in 0..tube.size {
    if plan.classes[i].cleanup_loss == 0.0 { result[i].yield == tube[i].latest() }
  }

  claim every i in 0..tube.size {
    result[i].duplicates <= tube[i].latest() - tube[i].starting()
  }

  claim if plan.tag_miscopy_chance == 0.0 {
    every each in result { each.extra_tags == 0 }
  }

  var kept = List<Count>()
  for i, growth in tube {
    lost = draw.binomial(edit rng, growth.latest(), plan.classes[i].cleanup_loss)
    kept.push(growth.latest() - lost)
  }

  reads = draw.pick_up_to(edit rng, kept, Int(plan.reads))

  // A random pick from what a random cleanup left is a random pick from the whole class, so the
  // tracing doesn't need to know about the cleanup.
  var outcomes = List<Outcome>()
  for i, growth in tube {
    traced = trace_reads(edit rng, growth, reads[i], plan.tag_miscopy_chance)
    outcomes.push(Outcome {
      before_cleanup: growth.latest(),
      yield: kept[i],
      reads: reads[i],
      molecules_read: traced.molecules,
      duplicates: traced.duplicates,
      extra_tags: traced.extra_tags,
    })
  }

  // These save the prover a long search for the total of the reads.
  prove outcomes.sum(each => each.yield) == kept.sum()
  prove outcomes.sum(each => each.reads) == reads.sum()
  outcomes
}
