// The line "With … cycles", for a depth that passes only with more cycles than were recommended.
import json
import server/scenarios { CommandResult }
import ./main { run_plan, with_tool }
import ./plan { CycleCount, Plan, Sequencing }
import ./plans { class, plan_of }
import ./quantity { Quantity }

test "if a depth only passes with more cycles, the report says so" with scenarios {
  with_tool(() => {
    result = run_plan(Plan {
      ..plan_of([class("a", 1000, 0.9, 0.9)], copies: 1_000_000_000),
      reads: 5000,
      cycles: [4, 10],
      required_yield: 1000,
      required_share: 0.95,
      sequencing: Sequencing { required_molecules: 900 },
    })

    expect result.exit_code == 4
    expect result.stdout.lines().last_items(2).join("\n") == """
      No recommended depth: no tested depth passes in 95% of trials.
      With 10 cycles, a depth of 5,000 passes in 100/100 trials.
      """
  })
}

// The rare class is too rare to be read until it has been doubled many times.
fn rare_and_bulk() -> Plan {
  Plan {
    ..plan_of(
      [class("rare", 1, 1.0), class("bulk", 1_000_000_000, 0.0)],
      copies: 9_000_000_000_000_000_000,
    ),
    reads: 1,
    trials: 2,
    sequencing: Sequencing { depths: [4000, 2000], required_molecules: 1, min_per_class: 1 },
  }
}

test "the line about more cycles has the fewest and the least depth, and comes before a warning"
    with scenarios {
  with_tool(() => {
    plan = Plan { ..rare_and_bulk(), cycles: [25, 0, 1, 24], required_share: 0.7 }
    expect run_plan(plan) == CommandResult {
      exit_code: 4,
      stdout: """
        Means of 2 trials, with seed 1:

        Cycles          Yield  Enough in  Reads  Duplicates  Dup. rate  Lost classes  Extra tags
             0  1,000,000,001        2/2   1.00           0       0.0%          1.00           0
             1  1,000,000,002        2/2   1.00           0       0.0%          1.00           0
            24  1,016,777,216        2/2   1.00           0       0.0%          1.00           0
            25  1,033,554,432        2/2   1.00           0       0.0%          1.00           0

        Classes after 0 cycles:

        Class          Yield  Of start  Of reads  Dup. rate  Lost in
        rare            1.00     <0.1%      0.0%          -      2/2
        bulk   1,000,000,000    >99.9%    100.0%       0.0%      0/2

        Recommended: 0 cycles, the fewest tested that reach a yield of 1 in 70% of trials.

        Reading after 0 cycles:

        Depth  Reads  Molecules  Dup. rate  Lost classes  Extra tags  Molecules met  Dup. met  Classes met  Passed
            1   1.00       1.00       0.0%          1.00           0            2/2       2/2          0/2     0/2
        2,000  2,000      2,000       0.0%          1.00           0            2/2       2/2          0/2     0/2
        4,000  4,000      4,000       0.0%          1.00           0            2/2       2/2          0/2     0/2

        No recommended depth: no tested depth passes in 70% of trials.
        With 24 cycles, a depth of 2,000 passes in 2/2 trials.
        Warning: a share of 70% needs at least 4 trials, and this run had 2.

        """,
    }
  })
}

test "there's no line about more cycles if no greater count has a depth that passes"
    with scenarios {
  with_tool(() => {
    result = run_plan(Plan { ..rare_and_bulk(), cycles: [0, 1] })
    expect result.exit_code == 4
    expect result.stdout.ends_with(
      "No recommended depth: no tested depth passes in 100% of trials.\n"
    )
  })
}

// Finds the line by hand: it lists each count alone, in turn, until one gets a recommended depth.
fn line_by_hand(plan: Plan, options: Str, counts: [CycleCount]) -> Text? {
  for cycles in counts {
    report = json.parse(run_plan(Plan { ..plan, cycles: [cycles] }, "{options} --json").stdout)
    depth = report.at("recommended_depth").opt_int() else continue
    for tried in report.at("depths").items() {
      if tried.at("depth").int() != depth { continue }
      passing = tried.at("trials_passing").int()
      return "With {cycles} cycles, a depth of {depth} passes in {passing}/{plan.trials} trials."
    }
  }

  none
}

type MoleculesWanted = Int where 6 <= it <= 13

test "a report leaves out no usable count, and gives what listing it alone would" (
  seed: Int,
  required_molecules: MoleculesWanted,
  is_worse_enzyme: Bool,
) with scenarios {
  with_tool(() => {
    // Cleanup leaves few molecules unless they're well copied, and each goal is a close call.
    plan = Plan {
      ..plan_of([class("a", 12, 0.9, 0.7)], copies: 1_000_000_000),
      reads: 24,
      cycles: [7, 3, 0, 2, 4, 3],
      required_yield: 8,
      required_share: 0.6,
      trials: 5,
      sequencing: Sequencing {
        depths: [40, 14],
        required_molecules: Quantity(required_molecules),
        max_duplicate_rate: 0.6,
      },
    }

    options = "--seed {seed}" + if is_worse_enzyme { " --enzyme 0.8" } else { "" }
    result = run_plan(plan, options)
    by_hand = line_by_hand(plan, options, [0, 2, 3, 4, 7])
    expect result.stdout.lines().first_where(line => line.starts_with("With ")).map(Text)
      == if result.exit_code == 4 { by_hand } else { none }
  })
}
