import json
import server/scenarios { CommandResult }
import ./main { run_plan, with_tool }
import ./plans { chancy_plan, class, pair_to_read, plan_of }
import ./quantity { Quantity }
import ./study { run_study }
import ./summary { run_trials }

// Judging one trial.

// Each class is its starting molecules read, and its duplicates. All of its yield was read.
fn trial_of(classes: [(Int, Int)]) -> List<Outcome> {
  classes.map(((molecules_read, duplicates)) => {
    reads = molecules_read + duplicates
    Outcome {
      before_cleanup: reads,
      yield: reads,
      reads,
      molecules_read,
      duplicates,
      extra_tags: 0,
    }
  })
}

fn reads_enough(classes: [(Int, Int)], required: Int) -> Bool {
  meets_molecules(Sequencing { required_molecules: Quantity(required) }, trial_of(classes))
}

test reads_enough {
  [(3, 9), (2, 9)], 5 => true
  [(3, 9), (2, 9)], 6 => false
  [(0, 0)], 0         => true
}

fn is_within_rate(classes: [(Int, Int)], max_duplicate_rate: Rate) -> Bool {
  meets_duplicates(Sequencing { required_molecules: 0, max_duplicate_rate }, trial_of(classes))
}

test is_within_rate {
  [(1, 3), (1, 0)], 0.6           => true
  [(1, 3), (1, 0)], 0.599999999   => false
  [(93, 7)], 0.07                 => true
  [(2, 1)], 0.333333333           => false
  [(2, 1)], 0.333333334           => true
  [(0, 0)], 0                     => true
  [(1 << 62, 1)], 0               => false
  [(1 << 61, 1 << 61)], 0.5       => true
  [(1 << 61, (1 << 61) + 1)], 0.5 => false
  [(1, Int.max_value() - 1)], 1   => true
}

fn covers_classes(classes: [(Int, Int)], least: Int) -> Bool {
  goals = Sequencing { required_molecules: 0, min_per_class: Quantity(least) }
  meets_classes(goals, trial_of(classes))
}

test covers_classes {
  [(9, 0), (2, 7), (9, 0)], 2 => true
  [(9, 0), (2, 7), (9, 0)], 3 => false
  [(9, 0), (0, 0)], 1         => false
  [(9, 0), (0, 0)], 0         => true
}

// Trying one depth.

fn uneven_plan(seed: Int) -> Plan {
  Plan {
    ..plan_of([class("a", 6, 0.9, 0.3), class("b", 3, 0.4, 0.4)], copies: 200),
    tag_miscopy_chance: 0.2,
    cycles: [3],
    trials: 20,
    seed,
  }
}

test "a depth's numbers are those of the plan with that many reads" (seed: Int) {
  goals = Sequencing { depths: [2, 90], required_molecules: 4 }
  plan = Plan { ..uneven_plan(seed), sequencing: goals }
  depth = Quantity(each(1, 9, 1000))
  tried = try_depth(plan, goals, 3, depth)
  by_hand = run_trials(Plan { ..plan, reads: depth }, 3)
  expect tried.depth == Int(depth) and tried.totals == by_hand.totals
  expect tried.mean_lost_classes == by_hand.mean_lost_classes and tried.classes == by_hand.classes
}

// Two reads of a doubled pair find both molecules and no duplicate, or one molecule twice.
test "a goal's count has the trials that meet it, whatever else they miss" {
  plan = Plan { ..plan_of([class("a", 1, 1.0), class("b", 1, 1.0)]), trials: 300 }
  loose = Sequencing { required_molecules: 0 }
  both_read = 300 - try_depth(plan, loose, 1, 2).classes.sum(class => class.trials_lost)
  expect 150 < both_read < 250

  (goals, molecules, duplicates, classes) = each(
    (Sequencing { ..loose, required_molecules: 2 }, both_read, 300, 300),
    (Sequencing { ..loose, max_duplicate_rate: 0.49 }, 300, both_read, 300),
    (Sequencing { ..loose, min_per_class: 1 }, 300, 300, both_read),
  )
  tried = try_depth(plan, goals, 1, 2)
  expect tried.trials_meeting == TrialsMeeting { molecules, duplicates, classes }
  expect tried.trials_passing == both_read
}

// A lone molecule is copied in about half of the trials. Only those reach the yield, and only the
// others have no duplicate.
test "a trial passes only if it has the yield and the goals itself" {
  plan = Plan { ..plan_of([class("a", 1, 0.5)]), required_yield: 2 }
  copied = run_trials(plan, 1).trials_reaching_yield
  expect 30 < copied < 70
  expect try_depth(plan, Sequencing { required_molecules: 1 }, 1, 2).trials_passing == copied

  strict = try_depth(plan, Sequencing { required_molecules: 1, max_duplicate_rate: 0 }, 1, 2)
  expect strict.trials_meeting
    == TrialsMeeting { molecules: 100, duplicates: 100 - copied, classes: 100 }
  expect strict.trials_passing == 0
}

// Recommending a depth.

// Two cycles make four of each of two molecules, so five reads are sure to find both.
fn four_of_each(depths: [Int], max_duplicate_rate: Rate = 1) -> Plan {
  Plan {
    ..plan_of([class("a", 1, 1.0), class("b", 1, 1.0)]),
    reads: 8,
    cycles: [3, 0, 2],
    required_yield: 8,
    sequencing: Sequencing {
      depths: depths.map(depth => Quantity(depth)),
      required_molecules: 2,
      max_duplicate_rate,
    },
  }
}

fn depths_tested(depths: [Int]) -> List<Int> {
  run_study(four_of_each(depths)).depths.map(tried => tried.depth)
}

test depths_tested {
  []              => [8]
  [5, 1, 5]       => [1, 5, 8]
  [100, 8, 20, 3] => [3, 8, 20, 100]
}

fn recommended_depth(depths: [Int], max_duplicate_rate: Rate) -> Int? {
  run_study(four_of_each(depths, max_duplicate_rate)).recommended_depth
}

test recommended_depth {
  [7, 1, 5], 1           => 5
  [7, 1, 5], 0.6         => 5
  [7, 1, 5], 0.599999999 => none
  [1, 9], 0.75           => 8
}

test "no depth is tested without sequencing, or without a recommended count" {
  plan = each(
    Plan { ..four_of_each([5]), sequencing: none },
    Plan { ..four_of_each([5]), required_yield: 17 },
  )
  study = run_study(plan)
  expect study.depths.is_empty() and study.recommended_depth is none
}

// Two reads find both molecules with chance 4/7, three with 6/7, and four with 34/35.
test "a larger share of trials takes a greater depth" {
  plan = Plan { ..four_of_each([1, 2, 3, 4, 5]), trials: 2000 }
  expect run_study(Plan { ..plan, required_share: 0.5 }).recommended_depth == 2
  expect run_study(Plan { ..plan, required_share: 0.8 }).recommended_depth == 3
  expect run_study(Plan { ..plan, required_share: 1 }).recommended_depth == 5
}

// Each goal, and the yield, is met in some of these trials and missed in others.
fn close_call(seed: Int) -> Plan {
  Plan {
    ..plan_of([class("a", 12, 0.9, 0.3), class("b", 5, 0.5, 0.3)], copies: 400),
    tag_miscopy_chance: 0.1,
    reads: 16,
    cycles: [1, 3, 5],
    required_yield: 55,
    required_share: 0.3,
    trials: 20,
    seed,
    sequencing: Sequencing {
      depths: [40, 8, 12, 20],
      required_molecules: 10,
      max_duplicate_rate: 0.4,
      min_per_class: 2,
    },
  }
}

// Judges close_call's trials without the code that's being tested, with that depth as the plan's
// reads. A trial needs a yield of 55, ten molecules, at most 2/5 duplicates, and two of each class.
fn passing_by_hand(plan: Plan, cycles: Int, depth: Int) -> Int {
  var passing = 0
  for number in 0..plan.trials {
    [a, b] = run_trial(Plan { ..plan, reads: Quantity(depth) }, number, cycles)
      else panic("there are two classes")
    if a.yield + b.yield < 55 or a.molecules_read + b.molecules_read < 10 { continue }
    if 5 * (a.duplicates + b.duplicates) > 2 * (a.reads + b.reads) { continue }
    if min(a.molecules_read, b.molecules_read) >= 2 { passing += 1 }
  }

  passing
}

test "the recommended depth is the least whose trials pass when it's tried by hand" (seed: Int) {
  plan = close_call(seed)
  study = run_study(plan)
  cycles = study.recommended_cycles else panic("five cycles are plenty")
  depths: List<Int> = [8, 12, 16, 20, 40]
  passing = depths.map(depth => passing_by_hand(plan, cycles, depth))
  expect study.depths.map(tried => tried.trials_passing) == passing
  expect study.recommended_depth == passing.find_where(count => count >= 6).map(at => depths[at])
}

test "a depth's results don't depend on which others are tested" (seed: Int) {
  plan = close_call(seed)
  goals = plan.sequencing else panic("it has sequencing")
  alone = Plan { ..plan, reads: 20, sequencing: Sequencing { ..goals, depths: [] } }
  expect run_study(alone).depths == [run_study(plan).depths[3]]
}

test "sequencing changes neither the counts' results nor the recommended count" (seed: Int) {
  with_goals = run_study(close_call(seed))
  without = run_study(Plan { ..close_call(seed), sequencing: none })
  expect with_goals.summaries == without.summaries
  expect with_goals.recommended_cycles == without.recommended_cycles
}

// The whole command.

test "the least depth that passes is recommended, with a warning about the planned one"
    with scenarios {
  with_tool(() => {
    expect run_plan(pair_to_read(max_duplicate_rate: 0.6)) == CommandResult {
      exit_code: 0,
      stdout: """
        Means of 2 trials, with seed 1:

        Cycles  Yield  Enough in  Reads  Duplicates  Dup. rate  Lost classes  Extra tags
             0   2.00        0/2   2.00           0       0.0%             0           0
             2   8.00        2/2   8.00        6.00      75.0%             0           0

        Classes after 2 cycles:

        Class  Yield  Of start  Of reads  Dup. rate  Lost in
        long    4.00     50.0%     50.0%      75.0%      0/2
        short   4.00     50.0%     50.0%      75.0%      0/2

        Recommended: 2 cycles, the fewest tested that reach a yield of 8 in 100% of trials.

        Reading after 2 cycles:

        Depth  Reads  Molecules  Dup. rate  Lost classes  Extra tags  Molecules met  Dup. met  Classes met  Passed
            1   1.00       1.00       0.0%          1.00           0            0/2       2/2          0/2     0/2
            5   5.00       2.00      60.0%             0           0            2/2       2/2          2/2     2/2
            8   8.00       2.00      75.0%             0           0            2/2       0/2          2/2     0/2

        Recommended depth: 5, the least tested that passes in 100% of trials.
        Warning: the planned depth of 8 passes in only 0/2 trials.

        """,
    }
  })
}

// Checks that the report is the one for the same plan without sequencing, and then this section.
fn expect_reading(plan: Plan, exit_code: u8, section: Str) {
  without = run_plan(Plan { ..plan, sequencing: none })
  expect without.exit_code == 0
  expect run_plan(plan) == CommandResult { exit_code, stdout: without.stdout + "\n" + section }
}

test "if no depth passes, the exit code is 4" with scenarios {
  with_tool(() => {
    expect_reading(pair_to_read(max_duplicate_rate: 0.599999999), 4, """
      Reading after 2 cycles:

      Depth  Reads  Molecules  Dup. rate  Lost classes  Extra tags  Molecules met  Dup. met  Classes met  Passed
          1   1.00       1.00       0.0%          1.00           0            0/2       2/2          0/2     0/2
          5   5.00       2.00      60.0%             0           0            2/2       0/2          2/2     0/2
          8   8.00       2.00      75.0%             0           0            2/2       0/2          2/2     0/2

      No recommended depth: no tested depth passes in 100% of trials.

      """)
  })
}

test "a depth above the yield reads everything" with scenarios {
  with_tool(() => {
    plan = Plan {
      ..plan_of([class("only", 3000, 1.0)]),
      reads: 5000,
      cycles: [0],
      required_yield: 3000,
      trials: 2,
      sequencing: Sequencing { depths: [2000, 999, 1000, 5000], required_molecules: 1000 },
    }

    expect_reading(plan, 0, """
      Reading after 0 cycles:

      Depth  Reads  Molecules  Dup. rate  Lost classes  Extra tags  Molecules met  Dup. met  Classes met  Passed
        999    999        999       0.0%             0           0            0/2       2/2          2/2     0/2
      1,000  1,000      1,000       0.0%             0           0            2/2       2/2          2/2     2/2
      2,000  2,000      2,000       0.0%             0           0            2/2       2/2          2/2     2/2
      5,000  3,000      3,000       0.0%             0           0            2/2       2/2          2/2     2/2

      Recommended depth: 1,000, the least tested that passes in 100% of trials.

      """)
  })
}

test "the report says when the plan starts with too few molecules" with scenarios {
  with_tool(() => {
    plan = Plan {
      ..plan_of([class("long", 3, 1.0), class("short", 1, 1.0)]),
      tag_miscopy_chance: 1.0,
      reads: 8,
      required_yield: 8,
      trials: 2,
      sequencing: Sequencing { required_molecules: 4, min_per_class: 2 },
    }

    expect_reading(plan, 4, """
      Reading after 1 cycle:

      Depth  Reads  Molecules  Dup. rate  Lost classes  Extra tags  Molecules met  Dup. met  Classes met  Passed
          8   8.00       4.00      50.0%             0        4.00            2/2       2/2          0/2     0/2

      No recommended depth: no tested depth passes in 100% of trials.
      No depth can help: the plan starts with too few molecules.

      """)
  })
}

test "a trial with no reads meets the duplicate rate" with scenarios {
  with_tool(() => {
    plan = Plan {
      ..plan_of([class("only", 1, 1.0, cleanup_loss: 1.0)]),
      reads: 8,
      required_yield: 0,
      trials: 2,
      sequencing: Sequencing { required_molecules: 1, max_duplicate_rate: 0 },
    }

    expect_reading(plan, 4, """
      Reading after 1 cycle:

      Depth  Reads  Molecules  Dup. rate  Lost classes  Extra tags  Molecules met  Dup. met  Classes met  Passed
          8      0          0          -          1.00           0            0/2       2/2          2/2     0/2

      No recommended depth: no tested depth passes in 100% of trials.

      """)
  })
}

test "with no recommended count, sequencing changes neither the text nor the exit code"
    with scenarios {
  with_tool(() => {
    plan = Plan { ..pair_to_read(max_duplicate_rate: 0.6), required_yield: 9 }
    result = run_plan(plan)
    expect result.exit_code == 1 and result == run_plan(Plan { ..plan, sequencing: none })
    expect result.stdout.ends_with("has >99.9% left, and cleanup loses 0.0% of the molecules.\n")
  })
}

test "a depth has the numbers of a run with that many reads and the same --seed" with scenarios {
  with_tool(() => {
    sequencing = Sequencing { depths: [45, 12], required_molecules: 5 }
    tried = json.parse(run_plan(Plan { ..chancy_plan(), sequencing }, "--json --seed 3").stdout)
    by_hand = json.parse(run_plan(Plan { ..chancy_plan(), reads: 45 }, "--json --seed 3").stdout)
    for name in ["mean", "mean_lost_classes", "classes"] {
      expect tried.at("depths").item(2).at(name).json()
        == by_hand.at("results").item(1).at(name).json()
    }
  })
}
