import ./plan { Sequencing }
import ./plans { class, plan_of, reagent }

fn efficiency_with(efficiency: Chance, factor: EnzymeFactor) -> F64 {
  plan = plan_of([class("a", 1, efficiency)])
  with_enzyme(plan, factor).classes[0].efficiency
}

test "an enzyme multiplies an efficiency" {
  expect efficiency_with(0.6, 0.9) == 0.54
  expect efficiency_with(0.6, 1.25) == 0.75
  expect efficiency_with(0.5, 0.001) == 0.0005
  expect efficiency_with(1.0, 0) == 0.0
  expect efficiency_with(0.0, 2) == 0.0
}

test "an efficiency can reach exactly 1, and stops there" {
  expect efficiency_with(0.8, 1.25) == 1.0
  expect efficiency_with(0.78125, 1.28) == 1.0
  expect efficiency_with(0.9765625, 1.024) == 1.0
  expect efficiency_with(0.95, 1.25) == 1.0
  expect efficiency_with(1.0, 2) == 1.0
}

test "an enzyme changes every class's efficiency, and nothing else" {
  plan = Plan {
    ..plan_of([class("easy", 10, 0.9, 0.25), class("hard", 5, 0.6)]),
    reagents: [reagent("primer", 1000, 1), reagent("base", 899, 3)],
    sequencing: Sequencing { required_molecules: 3 },
  }

  expect with_enzyme(plan, 1.25)
    == Plan { ..plan, classes: [class("easy", 10, 1.0, 0.25), class("hard", 5, 0.75)] }
}

test "a factor of 1 keeps an efficiency to its last digit" (efficiency: Chance) {
  expect efficiency_with(efficiency, 1) == efficiency
}
