// Runs the real main on a simulated machine. The tests here are of its input, its output and
// --seed. Each other feature has its tests in its own file, which imports these helpers.
import json
import server/scenarios { CommandResult, run_command, start_command, write_file }
import ./plans { certain_plan, chancy_plan, class, plan_of }

pub fn with_tool(scene: fn()) {
  scenarios.run(main, autostart: false, files: [("plan.json", json.encode(chancy_plan()))], scene)
}

// Runs the command with this plan on its standard input.
pub fn run_plan(given: Plan, options: Str = "") -> CommandResult {
  run_command("- {options}", input: json.encode(given))
}

test "a plan is read from a file or from standard input" with scenarios {
  with_tool(() => {
    result = run_command("plan.json")
    expect result.exit_code == 0 and result.stderr == ""
    expect result.stdout.contains("Recommended: 6 cycles")
    expect run_plan(chancy_plan()) == result
  })
}

test "--seed replaces the plan's seed" with scenarios {
  with_tool(() => {
    seed = each(8, 0)
    reseeded = run_command("plan.json --seed {seed}")
    expect reseeded == run_plan(Plan { ..chancy_plan(), seed })
    expect reseeded.stdout.cut('\n').1 != run_command("plan.json").stdout.cut('\n').1
  })
}

test "a file's plan is run with a negative --seed, and each count once" with scenarios {
  with_tool(() => {
    write_file("plan.json", json.encode(Plan {
      ..plan_of([class("only", 1, 1.0)], copies: 9_000_000_000_000_000_000),
      reads: 3,
      cycles: [3, 1, 2, 3],
      required_yield: 4,
      trials: 1,
      seed: 9,
    }))

    expect run_command("plan.json --seed -3") == CommandResult {
      exit_code: 0,
      stdout: """
        Means of 1 trial, with seed -3:

        Cycles  Yield  Enough in  Reads  Duplicates  Dup. rate  Lost classes  Extra tags
             1   2.00        0/1   2.00        1.00      50.0%             0           0
             2   4.00        1/1   3.00        2.00      66.7%             0           0
             3   8.00        1/1   3.00        2.00      66.7%             0           0

        Classes after 2 cycles:

        Class  Yield  Of start  Of reads  Dup. rate  Lost in
        only    4.00    100.0%    100.0%      66.7%      0/1

        Recommended: 2 cycles, the fewest tested that reach a yield of 4 in 100% of trials.

        """,
    }
  })
}

test "no copying at all can be the recommendation" with scenarios {
  with_tool(() => {
    result = run_plan(Plan { ..certain_plan(), required_yield: 8 })
    expect result.exit_code == 0 and result.stdout.contains("Recommended: 0 cycles")
  })
}

test "a missing plan gets a message, no report, and exit code 2" with scenarios {
  with_tool(() => {
    expect run_command("x")
      == CommandResult { exit_code: 2, stderr: "copycycles: \"x\": no such file or folder\n" }
    expect run_command("").exit_code == 2
  })
}

test "a report that can't be written gets exit code 3" with scenarios {
  with_tool(() => {
    process = start_command("plan.json")
    process.close_output()
    expect process.wait_for_exit(1m) == 3
  })
}
