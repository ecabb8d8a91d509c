import ./plan { CycleCount }
import ./plans { class, plan_of }
import ./quantity { Quantity }

// Ten molecules double in every cycle.
fn recommendation(take cycles: List<CycleCount>, required_yield: Int) -> Int? {
  plan = Plan {
    ..plan_of([class("a", 10, 1.0)]),
    cycles,
    required_yield: Quantity(required_yield),
    trials: 3,
  }

  run_study(plan).recommended_cycles
}

test recommendation {
  [1, 2, 3, 4], 80    => 3
  [1, 2, 3, 4], 81    => 4
  [1, 2, 3, 4], 161   => none
  [9, 1, 5, 5, 7], 80 => 5
  [3, 0], 10          => 0
}

test "each count is tested once, fewest cycles first" {
  plan = Plan { ..plan_of([class("a", 10, 0.5)]), cycles: [4, 0, 4, 2] }
  expect run_study(plan).summaries.map(summary => summary.cycles) == [0, 2, 4]
}

test "a count's results don't depend on which others are tested" {
  plan = Plan { ..plan_of([class("a", 10, 0.5, 0.2)]), tag_miscopy_chance: 0.1 }
  expect run_study(Plan { ..plan, cycles: [2, 7, 9] }).summaries[1]
    == run_study(Plan { ..plan, cycles: [7] }).summaries[0]
}

// One molecule has been copied by cycle n with chance 1 - 1/2^n.
test "a larger share of trials takes more cycles" {
  plan = Plan {
    ..plan_of([class("a", 1, 0.5)]),
    cycles: [1, 2, 3, 4],
    required_yield: 2,
    trials: 2000,
  }

  expect run_study(Plan { ..plan, required_share: 0.4 }).recommended_cycles == 1
  expect run_study(Plan { ..plan, required_share: 0.8 }).recommended_cycles == 3
  expect run_study(Plan { ..plan, required_share: 1 }).recommended_cycles is none
}

test meets_share {
  7, 100, 0.07      => true
  6, 100, 0.07      => false
  2, 3, 0.666666666 => true
  2, 3, 0.666666667 => false
  0, 1, 0.000000001 => false
}

// Cleanup leaves 111 molecules on average, and 120 or more in about a fifth of trials.
test "a yield isn't recommended if a harsh cleanup of a huge class seldom leaves it" {
  plan = Plan {
    ..plan_of([class("a", 1_000_000_000_000_000_000, 1.0, 0.9999999999999999)]),
    cycles: [0],
    required_yield: 120,
    required_share: 0.5,
  }

  expect run_study(plan).recommended_cycles is none
}
