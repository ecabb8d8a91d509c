// Tries a plan with a better or a worse enzyme.
import ./draw { Chance }
import ./plan { Class, Plan }

// How well an enzyme copies, compared with the one that the plan was written for.
pub type EnzymeFactor = Decimal(3) where 0 <= it <= 2

// Returns the plan with every efficiency multiplied by the factor.
pub fn with_enzyme(take plan: Plan, factor: EnzymeFactor) -> Plan {
  // Only the efficiencies change.
  claim identical(result, Plan { ..old plan, classes: result.classes })
  claim result.classes.size == (old plan).classes.size
  claim every i, class in (old plan).classes {
    identical(result.classes[i], Class { ..class, efficiency: result.classes[i].efficiency })
  }

  claim every i, class in (old plan).classes {
    result.classes[i].efficiency == min(class.efficiency * F64(factor), 1.0)
  }

  claim if factor == 1 { identical(result, old plan) }

  if factor == 1 { return plan }
  classes =
    plan.classes.map(class => Class { ..class, efficiency: scaled(class.efficiency, factor) })
  Plan { ..plan, classes }
}

// An efficiency stops at 1, since no enzyme copies a molecule more than once in a cycle.
fn scaled(efficiency: Chance, factor: EnzymeFactor) -> Chance {
  // A better enzyme never makes a class copy worse, nor a worse one better.
  claim if factor >= 1 { result >= efficiency }
  claim if factor <= 1 { result <= efficiency }

  min(efficiency * F64(factor), 1.0)
}
