import ./plan { CycleCount, Rate, Sequencing }
import ./plans { class, plan_of }
import ./quantity { Quantity }
import ./trial { run_trial }

// Ten molecules double in every cycle.
fn recommendation(take cycles: List<CycleCount>, required_yield: Int) -> Int? {
  plan = Plan {
    ..plan_of([class("a", 10, 1.0)]),
    cycles,
    required_yield: Quantity(required_yield),
    trials: 3,
  }

  run_study(plan).recommended_cycles
}

test recommendation {
  [1, 2, 3, 4], 80    => 3
  [1, 2, 3, 4], 81    => 4
  [1, 2, 3, 4], 161   => none
  [9, 1, 5, 5, 7], 80 => 5
  [3, 0], 10          => 0
}

test "each count is tested once, fewest cycles first" {
  plan = Plan { ..plan_of([class("a", 10, 0.5)]), cycles: [4, 0, 4, 2] }
  expect run_study(plan).summaries.map(summary => summary.cycles) == [0, 2, 4]
}

test "a count's results don't depend on which others are tested" {
  plan = Plan { ..plan_of([class("a", 10, 0.5, 0.2)]), tag_miscopy_chance: 0.1 }
  expect run_study(Plan { ..plan, cycles: [2, 7, 9] }).summaries[1]
    == run_study(Plan { ..plan, cycles: [7] }).summaries[0]
}

// One molecule has been copied by cycle n with chance 1 - 1/2^n.
test "a larger share of trials takes more cycles" {
  plan = Plan {
    ..plan_of([class("a", 1, 0.5)]),
    cycles: [1, 2, 3, 4],
    required_yield: 2,
    trials: 2000,
  }

  expect run_study(Plan { ..plan, required_share: 0.4 }).recommended_cycles == 1
  expect run_study(Plan { ..plan, required_share: 0.8 }).recommended_cycles == 3
  expect run_study(Plan { ..plan, required_share: 1 }).recommended_cycles is none
}

test meets_share {
  7, 100, 0.07      => true
  6, 100, 0.07      => false
  2, 3, 0.666666666 => true
  2, 3, 0.666666667 => false
  0, 1, 0.000000001 => false
}

// Cleanup leaves 111 molecules on average, and 120 or more in about a fifth of trials.
test "a yield isn't recommended if a harsh cleanup of a huge class seldom leaves it" {
  plan = Plan {
    ..plan_of([class("a", 1_000_000_000_000_000_000, 1.0, 0.9999999999999999)]),
    cycles: [0],
    required_yield: 120,
    required_share: 0.5,
  }

  expect run_study(plan).recommended_cycles is none
}

// Two cycles make four of each of two molecules, so five reads are sure to find both.
fn four_of_each(depths: [Int], max_duplicate_rate: Rate = 1) -> Plan {
  Plan {
    ..plan_of([class("a", 1, 1.0), class("b", 1, 1.0)]),
    reads: 8,
    cycles: [3, 0, 2],
    required_yield: 8,
    sequencing: Sequencing {
      depths: depths.map(depth => Quantity(depth)),
      required_molecules: 2,
      max_duplicate_rate,
    },
  }
}

fn depths_tested(depths: [Int]) -> List<Int> {
  run_study(four_of_each(depths)).depths.map(tried => tried.depth)
}

test depths_tested {
  []              => [8]
  [5, 1, 5]       => [1, 5, 8]
  [100, 8, 20, 3] => [3, 8, 20, 100]
}

fn recommended_depth(depths: [Int], max_duplicate_rate: Rate) -> Int? {
  run_study(four_of_each(depths, max_duplicate_rate)).recommended_depth
}

test recommended_depth {
  [7, 1, 5], 1           => 5
  [7, 1, 5], 0.6         => 5
  [7, 1, 5], 0.599999999 => none
  [1, 9], 0.75           => 8
}

test "no depth is tested without sequencing, or without a recommended count" {
  plan = each(
    Plan { ..four_of_each([5]), sequencing: none },
    Plan { ..four_of_each([5]), required_yield: 17 },
  )
  study = run_study(plan)
  expect study.depths.is_empty() and study.recommended_depth is none
}

// Two reads find both molecules with chance 4/7, three with 6/7, and four with 34/35.
test "a larger share of trials takes a greater depth" {
  plan = Plan { ..four_of_each([1, 2, 3, 4, 5]), trials: 2000 }
  expect run_study(Plan { ..plan, required_share: 0.5 }).recommended_depth == 2
  expect run_study(Plan { ..plan, required_share: 0.8 }).recommended_depth == 3
  expect run_study(Plan { ..plan, required_share: 1 }).recommended_depth == 5
}

// Each goal, and the yield, is met in some of these trials and missed in others.
fn close_call(seed: Int) -> Plan {
  Plan {
    ..plan_of([class("a", 12, 0.9, 0.3), class("b", 5, 0.5, 0.3)], copies: 400),
    tag_miscopy_chance: 0.1,
    reads: 16,
    cycles: [1, 3, 5],
    required_yield: 55,
    required_share: 0.3,
    trials: 20,
    seed,
    sequencing: Sequencing {
      depths: [40, 8, 12, 20],
      required_molecules: 10,
      max_duplicate_rate: 0.4,
      min_per_class: 2,
    },
  }
}

// Judges close_call's trials from the ticket's words, with that depth as the plan's reads.
fn passing_by_hand(plan: Plan, cycles: Int, depth: Int) -> Int {
  var passing = 0
  for number in 0..plan.trials {
    [a, b] = run_trial(Plan { ..plan, reads: Quantity(depth) }, number, cycles)
      else panic("there are two classes")
    if a.yield + b.yield < 55 or a.molecules_read + b.molecules_read < 10 { continue }
    if 5 * (a.duplicates + b.duplicates) > 2 * (a.reads + b.reads) { continue }
    if min(a.molecules_read, b.molecules_read) >= 2 { passing += 1 }
  }

  passing
}

test "the recommended depth is the least whose trials pass when it's tried by hand" (seed: Int) {
  plan = close_call(seed)
  study = run_study(plan)
  cycles = study.recommended_cycles else panic("five cycles are plenty")
  depths: List<Int> = [8, 12, 16, 20, 40]
  passing = depths.map(depth => passing_by_hand(plan, cycles, depth))
  expect study.depths.map(tried => tried.trials_passing) == passing
  expect study.recommended_depth == passing.find_where(count => count >= 6).map(at => depths[at])
}

test "a depth's results don't depend on which others are tested" (seed: Int) {
  plan = close_call(seed)
  goals = plan.sequencing else panic("it has sequencing")
  alone = Plan { ..plan, reads: 20, sequencing: Sequencing { ..goals, depths: [] } }
  expect run_study(alone).depths == [run_study(plan).depths[3]]
}

test "sequencing changes neither the counts' results nor the recommended count" (seed: Int) {
  with_goals = run_study(close_call(seed))
  without = run_study(Plan { ..close_call(seed), sequencing: none })
  expect with_goals.summaries == without.summaries
  expect with_goals.recommended_cycles == without.recommended_cycles
}
