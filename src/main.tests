// These tests run the real main on a simulated machine.
import json
import server/scenarios { CommandResult, run_command, start_command }
import ./plans { certain_plan, chancy_plan }

const sample = """
  \{"classes": [\{"name": "a", "count": 20, "efficiency": 0.8, "cleanup_loss": 0.1}],
   "reagents": [\{"name": "primer", "amount": 5e3, "per_copy": 2}],
   "tag_miscopy_chance": 0.05, "reads": 30, "cycles": [1, 6],
   "required_yield": 200, "required_share": 0.9, "trials": 5, "seed": 7}
  """

pub fn with_tool(scene: fn()) {
  scenarios.run(main, autostart: false, files: [("plan.json", json.encode(chancy_plan()))], scene)
}

// Runs the command with this plan on its standard input.
pub fn run_plan(given: Plan, options: Str = "") -> CommandResult {
  run_command("- {options}", input: json.encode(given))
}

test "a plan is read from a file or from standard input" with scenarios {
  with_tool(() => {
    result = run_command("plan.json")
    expect result.exit_code == 0 and result.stderr == ""
    expect result.stdout.contains("Recommended: 6 cycles")
    expect run_command("-", input: sample) == result
  })
}

test "--seed replaces the plan's seed" with scenarios {
  with_tool(() => {
    seed = each(8, 0)
    reseeded = run_command("plan.json --seed {seed}")
    expect reseeded == run_command("-", input: sample.replace(`"seed": 7`, "\"seed\": {seed}"))
    expect reseeded.stdout.cut('\n').1 != run_command("plan.json").stdout.cut('\n').1
  })
}

test "no copying at all can be the recommendation" with scenarios {
  with_tool(() => {
    result = run_plan(Plan { ..certain_plan(), required_yield: 8 })
    expect result.exit_code == 0 and result.stdout.contains("Recommended: 0 cycles")
  })
}

test "a missing plan gets a message, no report, and exit code 2" with scenarios {
  with_tool(() => {
    expect run_command("x")
      == CommandResult { exit_code: 2, stderr: "copycycles: \"x\": no such file or folder\n" }
    expect run_command("").exit_code == 2
  })
}

// Every molecule is copied in every cycle, and both trials must pass.
fn doubling(classes: Str, settings: Str, sequencing: Str) -> Text {
  """
    \{"classes": [{classes}], "reagents": [\{"name": "primers", "amount": 1000000000000000000}],
     {settings}, "required_share": 1, "trials": 2, "sequencing": {sequencing}}
    """
}

fn long_and_short(max_duplicate_rate: Str, required_yield: Int = 8) -> Text {
  doubling(
    `{"name": "long", "count": 1, "efficiency": 1}, {"name": "short", "count": 1, "efficiency": 1}`,
    `"reads": 8, "cycles": [0, 2], "required_yield": ` + "{required_yield}",
    `{"depths": [5, 1, 5], "required_molecules": 2, "min_per_class": 1, "max_duplicate_rate": `
      + "{max_duplicate_rate}}",
  )
}

fn without_sequencing(plan: Str) -> Text { plan.cut_text(`, "sequencing"`).0 + "}" }

// Checks that the report is the one for the same plan without sequencing, and then this section.
fn expect_reading(plan: Str, exit_code: u8, section: Str) {
  without = run_command("-", input: without_sequencing(plan))
  expect without.exit_code == 0
  expect run_command("-", input: plan)
    == CommandResult { exit_code, stdout: without.stdout + "\n" + section }
}

test "the least depth that passes is recommended, with a warning about the planned one"
    with scenarios {
  with_tool(() => {
    expect run_command("-", input: long_and_short("0.6")) == CommandResult {
      exit_code: 0,
      stdout: """
        Means of 2 trials, with seed 1:

        Cycles  Yield  Enough in  Reads  Duplicates  Dup. rate  Lost classes  Extra tags
             0   2.00        0/2   2.00           0       0.0%             0           0
             2   8.00        2/2   8.00        6.00      75.0%             0           0

        Classes after 2 cycles:

        Class  Yield  Of start  Of reads  Dup. rate  Lost in
        long    4.00     50.0%     50.0%      75.0%      0/2
        short   4.00     50.0%     50.0%      75.0%      0/2

        Recommended: 2 cycles, the fewest tested that reach a yield of 8 in 100% of trials.

        Reading after 2 cycles:

        Depth  Reads  Molecules  Dup. rate  Lost classes  Extra tags  Molecules met  Dup. met  Classes met  Passed
            1   1.00       1.00       0.0%          1.00           0            0/2       2/2          0/2     0/2
            5   5.00       2.00      60.0%             0           0            2/2       2/2          2/2     2/2
            8   8.00       2.00      75.0%             0           0            2/2       0/2          2/2     0/2

        Recommended depth: 5, the least tested that passes in 100% of trials.
        Warning: the planned depth of 8 passes in only 0/2 trials.

        """,
    }
  })
}

test "if no depth passes, the exit code is 4" with scenarios {
  with_tool(() => {
    expect_reading(long_and_short("0.599999999"), 4, """
      Reading after 2 cycles:

      Depth  Reads  Molecules  Dup. rate  Lost classes  Extra tags  Molecules met  Dup. met  Classes met  Passed
          1   1.00       1.00       0.0%          1.00           0            0/2       2/2          0/2     0/2
          5   5.00       2.00      60.0%             0           0            2/2       0/2          2/2     0/2
          8   8.00       2.00      75.0%             0           0            2/2       0/2          2/2     0/2

      No recommended depth: no tested depth passes in 100% of trials.

      """)
  })
}

test "a depth above the yield reads everything" with scenarios {
  with_tool(() => {
    plan = doubling(
      `{"name": "only", "count": 3000, "efficiency": 1}`,
      `"reads": 5000, "cycles": [0], "required_yield": 3000`,
      `{"depths": [2e3, 999, 1000, 5000], "required_molecules": 1000}`,
    )
    expect_reading(plan, 0, """
      Reading after 0 cycles:

      Depth  Reads  Molecules  Dup. rate  Lost classes  Extra tags  Molecules met  Dup. met  Classes met  Passed
        999    999        999       0.0%             0           0            0/2       2/2          2/2     0/2
      1,000  1,000      1,000       0.0%             0           0            2/2       2/2          2/2     2/2
      2,000  2,000      2,000       0.0%             0           0            2/2       2/2          2/2     2/2
      5,000  3,000      3,000       0.0%             0           0            2/2       2/2          2/2     2/2

      Recommended depth: 1,000, the least tested that passes in 100% of trials.

      """)
  })
}

test "the report says when the plan starts with too few molecules" with scenarios {
  with_tool(() => {
    plan = doubling(
      `{"name": "long", "count": 3, "efficiency": 1}, {"name": "short", "count": 1, "efficiency": 1}`,
      `"reads": 8, "cycles": [1], "required_yield": 8, "tag_miscopy_chance": 1`,
      `{"required_molecules": 4, "min_per_class": 2}`,
    )
    expect_reading(plan, 4, """
      Reading after 1 cycle:

      Depth  Reads  Molecules  Dup. rate  Lost classes  Extra tags  Molecules met  Dup. met  Classes met  Passed
          8   8.00       4.00      50.0%             0        4.00            2/2       2/2          0/2     0/2

      No recommended depth: no tested depth passes in 100% of trials.
      No depth can help: the plan starts with too few molecules.

      """)
  })
}

test "a trial with no reads meets the duplicate rate" with scenarios {
  with_tool(() => {
    plan = doubling(
      `{"name": "only", "count": 1, "efficiency": 1, "cleanup_loss": 1}`,
      `"reads": 8, "cycles": [1], "required_yield": 0`,
      `{"depths": [], "required_molecules": 1, "max_duplicate_rate": 0}`,
    )
    expect_reading(plan, 4, """
      Reading after 1 cycle:

      Depth  Reads  Molecules  Dup. rate  Lost classes  Extra tags  Molecules met  Dup. met  Classes met  Passed
          8      0          0          -          1.00           0            0/2       2/2          2/2     0/2

      No recommended depth: no tested depth passes in 100% of trials.

      """)
  })
}

test "with no recommended count, sequencing changes neither the text nor the exit code"
    with scenarios {
  with_tool(() => {
    plan = long_and_short("0.6", required_yield: 9)
    result = run_command("-", input: plan)
    expect result.exit_code == 1 and result == run_command("-", input: without_sequencing(plan))
    expect result.stdout.ends_with("has >99.9% left, and cleanup loses 0.0% of the molecules.\n")
  })
}

test "a depth has the numbers of a run with that many reads and the same --seed" with scenarios {
  with_tool(() => {
    sequencing = `"sequencing": {"depths": [45, 12], "required_molecules": 5}, "reads"`
    tried = json.parse(
      run_command("- --json --seed 3", input: sample.replace(`"reads"`, sequencing)).stdout
    )
    by_hand = json.parse(run_command("- --json --seed 3", input: sample.replace("30", "45")).stdout)
    for name in ["mean", "mean_lost_classes", "classes"] {
      expect tried.at("depths").item(2).at(name).json()
        == by_hand.at("results").item(1).at(name).json()
    }
  })
}

test "a report that can't be written gets exit code 3" with scenarios {
  with_tool(() => {
    process = start_command("plan.json")
    process.close_output()
    expect process.wait_for_exit(1m) == 3
  })
}
