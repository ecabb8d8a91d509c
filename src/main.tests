// These tests run the real main on a simulated machine.
import json
import server/scenarios { CommandResult, run_command, start_command }
import ./plans { certain_plan, chancy_plan }

pub fn with_tool(scene: fn()) {
  scenarios.run(main, autostart: false, files: [("plan.json", json.encode(chancy_plan()))], scene)
}

// Runs the command with this plan on its standard input.
pub fn run_plan(given: Plan, options: Str = "") -> CommandResult {
  run_command("- {options}", input: json.encode(given))
}

test "a plan is read from a file or from standard input" with scenarios {
  with_tool(() => {
    result = run_command("plan.json")
    expect result.exit_code == 0 and result.stderr == ""
    expect result.stdout.contains("Recommended: 6 cycles")
    expect run_plan(chancy_plan()) == result
  })
}

test "--seed replaces the plan's seed" with scenarios {
  with_tool(() => {
    seed = each(8, 0)
    reseeded = run_command("plan.json --seed {seed}")
    expect reseeded == run_plan(Plan { ..chancy_plan(), seed })
    expect reseeded.stdout.cut('\n').1 != run_command("plan.json").stdout.cut('\n').1
  })
}

test "no copying at all can be the recommendation" with scenarios {
  with_tool(() => {
    result = run_plan(Plan { ..certain_plan(), required_yield: 8 })
    expect result.exit_code == 0 and result.stdout.contains("Recommended: 0 cycles")
  })
}

test "a missing plan gets a message, no report, and exit code 2" with scenarios {
  with_tool(() => {
    expect run_command("x")
      == CommandResult { exit_code: 2, stderr: "copycycles: \"x\": no such file or folder\n" }
    expect run_command("").exit_code == 2
  })
}

test "a report that can't be written gets exit code 3" with scenarios {
  with_tool(() => {
    process = start_command("plan.json")
    process.close_output()
    expect process.wait_for_exit(1m) == 3
  })
}
