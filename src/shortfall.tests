// What's said when no tested count reaches the required yield.
import server/scenarios { CommandResult }
import ./main { run_plan, with_tool }
import ./plan { Plan, Reagent }
import ./plans { chancy_plan, class, plan_of, reagent, short_of_yield }

test "with no recommendation, it prints the report and exits with 1" with scenarios {
  with_tool(() => {
    result = run_plan(Plan { ..chancy_plan(), cycles: [1, 2] })
    expect result.exit_code == 1 and result.stderr == ""
    expect result.stdout.contains("No recommendation")
  })
}

// Returns the report's last two lines.
fn shortfall_of(plan: Plan) -> Text {
  result = run_plan(plan)
  expect result.exit_code == 1 and result.stderr == ""
  result.stdout.lines().last_items(2).join("\n")
}

test "a shortfall ends with what's left of the scarcest reagent, and what cleanup loses"
    with scenarios {
  with_tool(() => {
    expect run_plan(short_of_yield()) == CommandResult {
      exit_code: 1,
      stdout: """
        Means of 2 trials, with seed 1:

        Cycles  Yield  Enough in  Reads  Duplicates  Dup. rate  Lost classes  Extra tags
             3  12.00        0/2  12.00        6.00      50.0%          1.00           0

        Classes after 3 cycles:

        Class  Yield  Of start  Of reads  Dup. rate  Lost in
        long   12.00     60.0%    100.0%      50.0%      0/2
        short      0     40.0%      0.0%          -      2/2

        No recommendation: no tested count reaches a yield of 15 in 100% of trials.
        After 3 cycles, the scarcest reagent (primers) has 0.0% left, and cleanup loses 40.0% of the molecules.

        """,
    }
  })
}

test "a shortfall names the first of the scarcest reagents, after the most cycles" with scenarios {
  with_tool(() => {
    reagents: List<Reagent> = [
      reagent("primers", 100, 1),
      reagent("nucleotides", 1000, 25),
      reagent("buffer", 40, 1),
    ]
    expect shortfall_of(Plan { ..short_of_yield(), reagents, cycles: [1, 0] }) == """
      No recommendation: no tested count reaches a yield of 15 in 100% of trials.
      After 1 cycle, the scarcest reagent (nucleotides) has 75.0% left, and cleanup loses 40.0% of the molecules.
      """
  })
}

test "a reagent with an amount of 0 has none left" with scenarios {
  with_tool(() => {
    plan = Plan {
      ..short_of_yield(),
      reagents: [reagent("primers", 50, 1), reagent("enzyme", 0, 1)],
      cycles: [1],
      required_yield: 8,
    }

    expect shortfall_of(plan) == """
      No recommendation: no tested count reaches a yield of 8 in 100% of trials.
      After 1 cycle, the scarcest reagent (enzyme) has 0.0% left, and cleanup loses 40.0% of the molecules.
      """
  })
}

test "a shortfall that more cycles can't help says only that" with scenarios {
  with_tool(() => {
    expect shortfall_of(Plan { ..short_of_yield(), cycles: [1], required_yield: 21 }) == """
      No recommendation: no tested count reaches a yield of 21 in 100% of trials.
      More cycles can't help: the reagents run out at 20 molecules.
      """
  })
}

test "nearly all of a reagent, or of the molecules, isn't shown as all" with scenarios {
  with_tool(() => {
    result = run_plan(Plan {
      ..plan_of([class("a", 1000, 0.9, 0.9999)], copies: 1_000_000_000_000),
      cycles: [15],
      required_yield: 1_000_000,
      required_share: 0.95,
    })

    expect result.exit_code == 1
    expect result.stdout.lines().last()
      == "After 15 cycles, the scarcest reagent (primer) has >99.9% left, and cleanup loses >99.9% of the molecules."
  })
}
