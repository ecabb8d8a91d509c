// What's said when no tested count reaches the required yield.
import server/scenarios { CommandResult }
import ./main { run_plan, with_tool }
import ./numbers { format_percent }
import ./plan { Plan, Reagent }
import ./plans { chancy_plan, class, plan_of, reagent, short_of_yield }
import ./quantity { Quantity }
import ./text_report { last_line, report_for, text_of }
import ./trial { run_trial }

// Every report from `report_for` ends with this.
const trials_warning = "Warning: a share of 97.5% needs at least 40 trials, and this run had 4.\n"

test "with no recommendation, the classes are those of the most cycles" {
  report = report_for(1201)
  expect report.contains("Classes after 2 cycles:")
  expect report.ends_with(
    "\nNo recommendation: no tested count reaches a yield of 1,201 in 97.5% of trials.\n"
      + "After 2 cycles, the scarcest reagent (primer) has >99.9% left, "
      + "and cleanup loses 7.7% of the molecules.\n"
      + trials_warning
  )
}

test "the report says when the reagents put the yield out of reach" {
  expect not report_for((1 << 60) + 400).contains("More cycles can't help")
  expect report_for((1 << 60) + 401).ends_with(
    "More cycles can't help: the reagents run out at 1,152,921,504,606,847,376 molecules.\n"
      + trials_warning
  )
}

test "it's the scarcest of several reagents that puts the yield out of reach" {
  plan = Plan {
    ..plan_of([class("a", 2, 0.5), class("b", 3, 0.5)]),
    reagents: [reagent("primer", 50, 1), reagent("base", 69, 7), reagent("salt", 900, 9)],
    required_yield: 15,
  }

  expect text_of(plan).ends_with("the reagents run out at 14 molecules.\n")
}

// One cycle copies every molecule that the reagent allows, and then cleanup removes them all.
fn share_left(count: Int, amount: Int, per_copy: Int) -> Text {
  plan = Plan {
    ..plan_of([class("a", count, 1.0, 1.0)]),
    reagents: [reagent("base", amount, per_copy)],
  }

  last_line(plan)
    .trim_prefix("After 1 cycle, the scarcest reagent (base) has ")
    .trim_suffix(" left, and cleanup loses 100.0% of the molecules.")
}

test share_left {
  5, 0, 1                     => "0.0%"
  5, 5, 1                     => "0.0%"
  5, 3, 4                     => "100.0%"
  5, 11, 4                    => "27.3%"
  999, 1000, 1                => "0.1%"
  1000, 1001, 1               => "<0.1%"
  1 << 61, 1 << 61, 1         => "0.0%"
  1 << 61, (1 << 61) + 1, 1   => "<0.1%"
  1, Int.max_value(), 1 << 62 => "50.0%"
}

// Cleanup removes all of one class, and none of another that's doubled first.
fn share_removed(spared: Int, removed: Int) -> Text {
  plan = Plan {
    ..plan_of([class("spared", spared, 1.0), class("removed", removed, 0.0, 1.0)], copies: spared),
    required_yield: Quantity(2 * spared + 1),
  }

  last_line(plan)
    .trim_prefix("After 1 cycle, the scarcest reagent (primer) has 0.0% left, and cleanup loses ")
    .trim_suffix(" of the molecules.")
}

test share_removed {
  1, 1             => "33.3%"
  1 << 61, 1       => "<0.1%"
  1 << 60, 1 << 61 => "50.0%"
}

test "a shortfall with no cycles and no cleanup loss is explained too" {
  expect last_line(Plan { ..plan_of([class("a", 5, 0.5)]), cycles: [0], required_yield: 6 })
    == "After 0 cycles, the scarcest reagent (primer) has 100.0% left, and cleanup loses 0.0% of the molecules."
}

// These trials differ so much that the mean of each one's own share would be another number.
test "the shortfall's shares are those of all the trials of the most cycles together" (seed: Int) {
  plan = Plan {
    ..plan_of([class("a", 1, 0.5), class("b", 2, 0.2, 0.8)]),
    reagents: [reagent("primer", 90, 1), reagent("base", 290, 7)],
    cycles: [5, 2],
    required_yield: 44,
    trials: 7,
    seed,
  }

  outcomes = List.filled_by(7, number => run_trial(plan, number, 5))
  before = outcomes.sum(trial => trial.sum(each => each.before_cleanup))
  after = outcomes.sum(trial => trial.sum(each => each.yield))
  left = format_percent(7 * 290 - (before - 7 * 3) * 7, 7 * 290)
  loss = format_percent(before - after, before)
  expect last_line(plan)
    == "After 5 cycles, the scarcest reagent (base) has {left} left, and cleanup loses {loss} of the molecules."
}

test "a reagent's name can't add a line to the report" {
  plan = Plan {
    ..plan_of([class("a", 1, 0.5, 1.0)]),
    reagents: [reagent("5′ primer\nRecommended: 9 cycles", 0, 1)],
  }

  expect last_line(plan)
    .starts_with("After 1 cycle, the scarcest reagent (5′ primer\u{FFFD}Recommended: 9 cycles) has")
}

// The whole command.

test "with no recommendation, it prints the report and exits with 1" with scenarios {
  with_tool(() => {
    result = run_plan(Plan { ..chancy_plan(), cycles: [1, 2] })
    expect result.exit_code == 1 and result.stderr == ""
    expect result.stdout.contains("No recommendation")
  })
}

// Returns the report's last two lines.
fn shortfall_of(plan: Plan) -> Text {
  result = run_plan(plan)
  expect result.exit_code == 1 and result.stderr == ""
  result.stdout.lines().last_items(2).join("\n")
}

test "a shortfall ends with what's left of the scarcest reagent, and what cleanup loses"
    with scenarios {
  with_tool(() => {
    expect run_plan(short_of_yield()) == CommandResult {
      exit_code: 1,
      stdout: """
        Means of 2 trials, with seed 1:

        Cycles  Yield  Enough in  Reads  Duplicates  Dup. rate  Lost classes  Extra tags
             3  12.00        0/2  12.00        6.00      50.0%          1.00           0

        Classes after 3 cycles:

        Class  Yield  Of start  Of reads  Dup. rate  Lost in
        long   12.00     60.0%    100.0%      50.0%      0/2
        short      0     40.0%      0.0%          -      2/2

        No recommendation: no tested count reaches a yield of 15 in 100% of trials.
        After 3 cycles, the scarcest reagent (primers) has 0.0% left, and cleanup loses 40.0% of the molecules.

        """,
    }
  })
}

test "a shortfall names the first of the scarcest reagents, after the most cycles" with scenarios {
  with_tool(() => {
    reagents: List<Reagent> = [
      reagent("primers", 100, 1),
      reagent("nucleotides", 1000, 25),
      reagent("buffer", 40, 1),
    ]
    expect shortfall_of(Plan { ..short_of_yield(), reagents, cycles: [1, 0] }) == """
      No recommendation: no tested count reaches a yield of 15 in 100% of trials.
      After 1 cycle, the scarcest reagent (nucleotides) has 75.0% left, and cleanup loses 40.0% of the molecules.
      """
  })
}

test "a reagent with an amount of 0 has none left" with scenarios {
  with_tool(() => {
    plan = Plan {
      ..short_of_yield(),
      reagents: [reagent("primers", 50, 1), reagent("enzyme", 0, 1)],
      cycles: [1],
      required_yield: 8,
    }

    expect shortfall_of(plan) == """
      No recommendation: no tested count reaches a yield of 8 in 100% of trials.
      After 1 cycle, the scarcest reagent (enzyme) has 0.0% left, and cleanup loses 40.0% of the molecules.
      """
  })
}

test "a shortfall that more cycles can't help says only that" with scenarios {
  with_tool(() => {
    expect shortfall_of(Plan { ..short_of_yield(), cycles: [1], required_yield: 21 }) == """
      No recommendation: no tested count reaches a yield of 21 in 100% of trials.
      More cycles can't help: the reagents run out at 20 molecules.
      """
  })
}

test "nearly all of a reagent, or of the molecules, isn't shown as all" with scenarios {
  with_tool(() => {
    result = run_plan(Plan {
      ..plan_of([class("a", 1000, 0.9, 0.9999)], copies: 1_000_000_000_000),
      cycles: [15],
      required_yield: 1_000_000,
      required_share: 0.95,
    })

    expect result.exit_code == 1
    expect result.stdout.lines().last()
      == "After 15 cycles, the scarcest reagent (primer) has >99.9% left, and cleanup loses >99.9% of the molecules."
  })
}
