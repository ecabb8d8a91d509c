// The warning that a run has too few trials to tell the required share from all of them.
import server/scenarios { CommandResult }
import ./main { run_plan, with_tool }
import ./plan { Plan, Sequencing, Share }
import ./plans { class, plan_of, reagent }
import ./quantity { Quantity }
import ./study { meets_share, trials_needed }
import ./text_report { last_line }

test trials_needed {
  0.000000001 => 2
  0.5         => 2
  0.7         => 4
  0.9         => 10
  0.95        => 20
  0.999       => 1000
  0.999999999 => 1_000_000_000
  1           => none
}

type FewTrials = Int where 1 <= it <= 40

// Then the share asks for every trial, so the run can't tell it from 100%.
test "a report ends with a warning just when a share below 1 lets no trial fail" (
  share: Share,
  trials: FewTrials,
) {
  // These have a recommended count, none, a recommended depth, and none.
  (required_yield, goals) = each(
    (1, none),
    (99, none),
    (1, some(Sequencing { required_molecules: 1 })),
    (1, some(Sequencing { required_molecules: 99 })),
  )
  plan = Plan {
    ..plan_of([class("a", 5, 0.5)]),
    required_yield: Quantity(required_yield),
    required_share: share,
    trials,
    sequencing: goals,
  }

  expect last_line(plan).starts_with("Warning: a share of")
    == (share < 1 and not meets_share(trials - 1, trials, share))
}

test "the warning of too few trials may ask for more trials than a plan can have" {
  plan = Plan { ..plan_of([class("a", 5, 0.5)]), required_share: 0.999999999, trials: 1000 }
  expect last_line(plan)
    == "Warning: a share of 99.9999999% needs at least 1,000,000,000 trials, and this run had 1,000."
}

// The whole command.

test "a share that the trials can't show gets a warning, as the last line" with scenarios {
  with_tool(() => {
    result = run_plan(Plan {
      ..plan_of([class("a", 10, 0.9)], copies: 1_000_000_000),
      cycles: [10, 11],
      required_yield: 4800,
      required_share: 0.999,
    })

    expect result.exit_code == 0
    expect result.stdout.lines().last_items(2).join("\n") == """
      Recommended: 10 cycles, the fewest tested that reach a yield of 4,800 in 99.9% of trials.
      Warning: a share of 99.9% needs at least 1,000 trials, and this run had 100.
      """
  })
}

test "just enough trials get no warning, and the JSON never has one" with scenarios {
  with_tool(() => {
    plan = Plan { ..plan_of([class("only", 5, 1.0)]), required_yield: 10, trials: 100 }
    expect run_plan(Plan { ..plan, required_share: 0.95, trials: 20 }).stdout
      .ends_with("reach a yield of 10 in 95% of trials.\n")

    too_few = Plan { ..plan, required_share: 0.999 }
    expect run_plan(too_few).stdout
      .ends_with("\nWarning: a share of 99.9% needs at least 1,000 trials, and this run had 100.\n")
    expect run_plan(too_few, "--json") == run_plan(Plan { ..plan, required_share: 1 }, "--json")
  })
}

test "the warning of too few trials follows a shortfall" with scenarios {
  with_tool(() => {
    plan = Plan {
      ..plan_of([class("kept", 1, 1.0), class("gone", 9998, 0.0, 1.0)]),
      reagents: [reagent("primers", 9_000_000_000_000_000_000, 1)],
      required_yield: 10,
      required_share: 0.95,
      trials: 19,
    }

    expect run_plan(plan) == CommandResult {
      exit_code: 1,
      stdout: """
        Means of 19 trials, with seed 1:

        Cycles  Yield  Enough in  Reads  Duplicates  Dup. rate  Lost classes  Extra tags
             1   2.00       0/19   2.00        1.00      50.0%          1.00           0

        Classes after 1 cycle:

        Class  Yield  Of start  Of reads  Dup. rate  Lost in
        kept    2.00     <0.1%    100.0%      50.0%     0/19
        gone       0    >99.9%      0.0%          -    19/19

        No recommendation: no tested count reaches a yield of 10 in 95% of trials.
        After 1 cycle, the scarcest reagent (primers) has >99.9% left, and cleanup loses >99.9% of the molecules.
        Warning: a share of 95% needs at least 20 trials, and this run had 19.

        """,
    }
  })
}

test "the warning of too few trials follows the one about the planned depth" with scenarios {
  with_tool(() => {
    plan = Plan {
      ..plan_of([class("only", 2, 1.0)], copies: 9_000_000_000_000_000_000),
      reads: 4,
      required_yield: 4,
      required_share: 0.999999999,
      trials: 2,
      sequencing: Sequencing { depths: [3], required_molecules: 2, max_duplicate_rate: 0.4 },
    }

    expect run_plan(plan) == CommandResult {
      exit_code: 0,
      stdout: """
        Means of 2 trials, with seed 1:

        Cycles  Yield  Enough in  Reads  Duplicates  Dup. rate  Lost classes  Extra tags
             1   4.00        2/2   4.00        2.00      50.0%             0           0

        Classes after 1 cycle:

        Class  Yield  Of start  Of reads  Dup. rate  Lost in
        only    4.00    100.0%    100.0%      50.0%      0/2

        Recommended: 1 cycle, the fewest tested that reach a yield of 4 in 99.9999999% of trials.

        Reading after 1 cycle:

        Depth  Reads  Molecules  Dup. rate  Lost classes  Extra tags  Molecules met  Dup. met  Classes met  Passed
            3   3.00       2.00      33.3%             0           0            2/2       2/2          2/2     2/2
            4   4.00       2.00      50.0%             0           0            2/2       0/2          2/2     0/2

        Recommended depth: 3, the least tested that passes in 99.9999999% of trials.
        Warning: the planned depth of 4 passes in only 0/2 trials.
        Warning: a share of 99.9999999% needs at least 1,000,000,000 trials, and this run had 2.

        """,
    }
  })
}
