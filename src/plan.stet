// What the lab supplies. These types are also the format of a plan file, and hold all of its rules.
// A new setting that holds a number also needs a row in advice.stet.
import json { Json }
import ./draw { Chance }
import ./quantity { Quantity }
import ./reagents { copies_allowed }

pub const max_cycles = 100
pub const max_trials = 100_000

pub type CycleCount = Int where 0 <= it <= max_cycles
pub type TrialCount = Int where 1 <= it <= max_trials
pub type Positive = Int where it >= 1
pub type PositiveQuantity = Quantity where it >= 1
pub type Name = Text where not it.is_blank(), "can't be blank"

// A decimal and not a float, so that 7 trials of 100 are exactly 0.07.
pub type Share = Decimal(9) where 0 < it <= 1
pub type Rate = Decimal(9) where 0 <= it <= 1

pub data Class {
  name: Name,
  count: PositiveQuantity,  // the starting molecules, each with its own tag
  efficiency: Chance,       // that a molecule is copied in a cycle, while the reagents are full
  cleanup_loss: Chance = 0.0,
}

pub data Reagent { name: Name, amount: Quantity, per_copy: Positive = 1 }

pub type Classes = List<Class>
  where not it.is_empty(), "must list at least one class",
    are_distinct(it.map(class => class.name)), "must all have different names"

pub type Reagents = List<Reagent>
  where not it.is_empty(), "must list at least one reagent",
    are_distinct(it.map(reagent => reagent.name)), "must all have different names"

pub type CycleCounts = List<CycleCount>
  where not it.is_empty(), "must list at least one cycle count"

// The numbers of reads to try, and the goals that a trial's reads must meet.
pub data Sequencing {
  depths: List<PositiveQuantity> = [],  // the plan's own `reads` is tried too
  required_molecules: Quantity,         // starting molecules to read, over all classes
  max_duplicate_rate: Rate = 1,
  min_per_class: Quantity = 0,  // starting molecules to read of every class
}

pub data Plan {
  classes: Classes,
  reagents: Reagents,
  tag_miscopy_chance: Chance = 0.0,
  reads: PositiveQuantity,
  cycles: CycleCounts,
  required_yield: Quantity,
  required_share: Share,
  trials: TrialCount = 100,
  seed: Int = 1,
  sequencing: Sequencing? = none,
}
  where is_countable(classes, reagents),
    "the starting molecules and the copies that the reagents allow must total less than 2^63"

pub Plan is Json { null_is_none = false }

pub fn starting_molecules(plan: Plan) -> Int { plan.classes.sum(class => Int(class.count)) }

// Whether the goals ask for more starting molecules than there are to read.
pub fn has_too_few_molecules(plan: Plan) -> Bool {
  goals = plan.sequencing else return false
  Int(goals.required_molecules) > starting_molecules(plan)
    or plan.classes.any(class => Int(goals.min_per_class) > Int(class.count))
}

// Whether the tube's total fits in an Int even once the reagents are all used.
fn is_countable(classes: [Class], reagents: Reagents) -> Bool {
  var total: Int = copies_allowed(reagents)
  for class in classes {
    total = total.checked_add(Int(class.count)) else return false
  }

  true
}

fn are_distinct(names: [Name]) -> Bool { Set.of(names).size == names.size }
