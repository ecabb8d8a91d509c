import server/scenarios { CommandResult, run_command }
import ./json_report { as_json }
import ./main { run_plan, with_tool }
import ./plan { Sequencing }
import ./plans { chancy_plan, class, pair_to_read, plan_of, reagent, short_of_yield }
import ./study { run_study }
import ./text_report { as_text }

fn efficiency_with(efficiency: Chance, factor: EnzymeFactor) -> F64 {
  plan = plan_of([class("a", 1, efficiency)])
  with_enzyme(plan, factor).classes[0].efficiency
}

test "an enzyme multiplies an efficiency" {
  expect efficiency_with(0.6, 0.9) == 0.54
  expect efficiency_with(0.6, 1.25) == 0.75
  expect efficiency_with(0.5, 0.001) == 0.0005
  expect efficiency_with(1.0, 0) == 0.0
  expect efficiency_with(0.0, 2) == 0.0
}

test "an efficiency can reach exactly 1, and stops there" {
  expect efficiency_with(0.8, 1.25) == 1.0
  expect efficiency_with(0.78125, 1.28) == 1.0
  expect efficiency_with(0.9765625, 1.024) == 1.0
  expect efficiency_with(0.95, 1.25) == 1.0
  expect efficiency_with(1.0, 2) == 1.0
}

test "an enzyme changes every class's efficiency, and nothing else" {
  plan = Plan {
    ..plan_of([class("easy", 10, 0.9, 0.25), class("hard", 5, 0.6)]),
    reagents: [reagent("primer", 1000, 1), reagent("base", 899, 3)],
    sequencing: Sequencing { required_molecules: 3 },
  }

  expect with_enzyme(plan, 1.25)
    == Plan { ..plan, classes: [class("easy", 10, 1.0, 0.25), class("hard", 5, 0.75)] }
}

test "a factor of 1 keeps an efficiency to its last digit" (efficiency: Chance) {
  expect efficiency_with(efficiency, 1) == efficiency
}

test "both reports write every enzyme factor exactly, with no trailing zeros" {
  plan = Plan { ..plan_of([class("a", 1, 0.5)]), trials: 2 }
  study = run_study(plan)
  for thousandths in 0..=2000 {
    factor = EnzymeFactor.units(thousandths)
    var written = "{thousandths / 1000}.{(thousandths % 1000).zero_pad(3)}"
    while written.ends_with("0") { _ = written.pop() }
    shown = written.trim_suffix(".")
    expect as_text(plan, study, factor, fallback: none).lines()[0]
      == "Means of 2 trials, with seed 1 and enzyme factor {shown}:"
    expect as_json(plan, study, factor).lines()[3] == "  \"enzyme_factor\": {shown},"
  }
}

// The whole command.

test "--enzyme multiplies the efficiencies, and the first line gives its factor" with scenarios {
  with_tool(() => {
    // The last two would take the efficiency above 1.
    (efficiency, typed, shown) =
      each((0.5, "2", "2"), (1.0, "1.0", "1"), (0.95, "1.25", "1.25"), (1.0, "2.000", "2"))
    plan = Plan {
      ..plan_of([class("long", 3, efficiency), class("inert", 2, 0.0)]),
      cycles: [0, 1, 2],
      required_yield: 14,
      trials: 2,
    }

    expect run_plan(plan, "--enzyme {typed}") == CommandResult {
      exit_code: 0,
      stdout: """
        Means of 2 trials, with seed 1 and enzyme factor {shown}:

        Cycles  Yield  Enough in  Reads  Duplicates  Dup. rate  Lost classes  Extra tags
             0   5.00        0/2   5.00           0       0.0%             0           0
             1   8.00        0/2   8.00        3.00      37.5%             0           0
             2  14.00        2/2  14.00        9.00      64.3%             0           0

        Classes after 2 cycles:

        Class  Yield  Of start  Of reads  Dup. rate  Lost in
        long   12.00     60.0%     85.7%      75.0%      0/2
        inert   2.00     40.0%     14.3%       0.0%      0/2

        Recommended: 2 cycles, the fewest tested that reach a yield of 14 in 100% of trials.

        """,
    }
  })
}

test "with an enzyme factor of 0, nothing is copied" with scenarios {
  with_tool(() => {
    plan = Plan {
      ..plan_of([class("long", 3, 0.95), class("short", 2, 1.0)]),
      reagents: [reagent("primers", 1_000_000_000_000_000_000, 1)],
      cycles: [2],
      required_yield: 14,
      trials: 2,
    }

    expect run_plan(plan, "--enzyme 0") == CommandResult {
      exit_code: 1,
      stdout: """
        Means of 2 trials, with seed 1 and enzyme factor 0:

        Cycles  Yield  Enough in  Reads  Duplicates  Dup. rate  Lost classes  Extra tags
             2   5.00        0/2   5.00           0       0.0%             0           0

        Classes after 2 cycles:

        Class  Yield  Of start  Of reads  Dup. rate  Lost in
        long    3.00     60.0%     60.0%       0.0%      0/2
        short   2.00     40.0%     40.0%       0.0%      0/2

        No recommendation: no tested count reaches a yield of 14 in 100% of trials.
        After 2 cycles, the scarcest reagent (primers) has 100.0% left, and cleanup loses 0.0% of the molecules.

        """,
    }
  })
}

fn with_every_efficiency(plan: Plan, efficiency: Chance) -> Plan {
  Plan { ..plan, classes: plan.classes.map(given => Class { ..given, efficiency }) }
}

test "the depths go by the enzyme factor" with scenarios {
  with_tool(() => {
    plan = with_every_efficiency(pair_to_read(max_duplicate_rate: 0.6), 0.8)
    expect run_plan(plan, "--enzyme 1.250") == CommandResult {
      exit_code: 0,
      stdout: """
        Means of 2 trials, with seed 1 and enzyme factor 1.25:

        Cycles  Yield  Enough in  Reads  Duplicates  Dup. rate  Lost classes  Extra tags
             0   2.00        0/2   2.00           0       0.0%             0           0
             2   8.00        2/2   8.00        6.00      75.0%             0           0

        Classes after 2 cycles:

        Class  Yield  Of start  Of reads  Dup. rate  Lost in
        long    4.00     50.0%     50.0%      75.0%      0/2
        short   4.00     50.0%     50.0%      75.0%      0/2

        Recommended: 2 cycles, the fewest tested that reach a yield of 8 in 100% of trials.

        Reading after 2 cycles:

        Depth  Reads  Molecules  Dup. rate  Lost classes  Extra tags  Molecules met  Dup. met  Classes met  Passed
            1   1.00       1.00       0.0%          1.00           0            0/2       2/2          0/2     0/2
            5   5.00       2.00      60.0%             0           0            2/2       2/2          2/2     2/2
            8   8.00       2.00      75.0%             0           0            2/2       0/2          2/2     0/2

        Recommended depth: 5, the least tested that passes in 100% of trials.
        Warning: the planned depth of 8 passes in only 0/2 trials.

        """,
    }
  })
}

test "the reagents, the miscopies and a shortfall's line go by the enzyme factor, with any --seed"
    with scenarios {
  with_tool(() => {
    plan = Plan { ..with_every_efficiency(short_of_yield(), 0.625), tag_miscopy_chance: 1.0 }
    expect run_plan(plan, "--enzyme 1.6 --seed 7") == CommandResult {
      exit_code: 1,
      stdout: """
        Means of 2 trials, with seed 7 and enzyme factor 1.6:

        Cycles  Yield  Enough in  Reads  Duplicates  Dup. rate  Lost classes  Extra tags
             3  12.00        0/2  12.00        6.00      50.0%          1.00        6.00

        Classes after 3 cycles:

        Class  Yield  Of start  Of reads  Dup. rate  Lost in
        long   12.00     60.0%    100.0%      50.0%      0/2
        short      0     40.0%      0.0%          -      2/2

        No recommendation: no tested count reaches a yield of 15 in 100% of trials.
        After 3 cycles, the scarcest reagent (primers) has 0.0% left, and cleanup loses 40.0% of the molecules.

        """,
    }
  })
}

// Halving and doubling a float are exact, so even the random numbers match.
test "a report with --enzyme is that of the plan edited by hand, but for naming the factor"
    with scenarios {
  with_tool(() => {
    (factor, by_hand) = each(("1", 0.8), ("0.5", 0.4), ("2", 1.0))
    options = each("--seed 3", "--seed 3 --json")
    plan = Plan {
      ..with_every_efficiency(chancy_plan(), 0.8),
      required_yield: each(60, 200, 2000),
      sequencing: Sequencing { depths: [45, 12], required_molecules: 17 },
    }

    edited = run_plan(with_every_efficiency(plan, by_hand), options)
    stdout = edited.stdout
      .replace("with seed 3:", "with seed 3 and enzyme factor {factor}:")
      .replace(`"trials": 5,`, "\"trials\": 5,\n  \"enzyme_factor\": {factor},")
    expect stdout != edited.stdout
    expect run_plan(plan, "{options} --enzyme {factor}") == CommandResult { ..edited, stdout }
  })
}

test "a bad enzyme factor gets a message that names the option, and no report" with scenarios {
  with_tool(() => {
    factor = each("2.001", "0.9995", "-0.001", "3", "1,5", "90%", "nan", "inf", "1e999", "")
    result = run_command("plan.json {each("", "--json")} --enzyme {factor}")
    expect result.exit_code == 2 and result.stdout == ""
    expect result.stderr.starts_with("copycycles: --enzyme ")
  })
}

test "--help describes --enzyme" with scenarios {
  with_tool(() => {
    expect run_command("--help").stdout.contains("--enzyme FACTOR  multiply efficiencies by FACTOR")
  })
}
