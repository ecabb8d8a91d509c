import json
import server/scenarios { CommandResult, run_command }
import ./main { run_plan, with_tool }
import ./plan { Sequencing }
import ./plans { certain_plan, chancy_plan, class, pair_to_read, plan_of }
import ./text_report { made_up_study }

// Other programs read these names, and renaming a field of a Json type would change them.
test "the JSON has each number under its own name, and nothing else" {
  (plan, study) = made_up_study()
  expect as_json(plan, study, enzyme: none) == """
    \{
      "seed": -9,
      "trials": 8,
      "recommended_cycles": null,
      "results": [
        \{
          "cycles": 3,
          "trials_reaching_yield": 6,
          "lowest_yield": 61,
          "highest_yield": 9007199254740993,
          "mean": \{
            "yield": 90.75,
            "reads": 50,
            "molecules_read": 31.5,
            "duplicates": 18.5,
            "extra_tags": 1.75
          },
          "mean_lost_classes": 0.625,
          "classes": [
            \{
              "name": "a",
              "mean": \{
                "yield": 70.5,
                "reads": 40,
                "molecules_read": 24,
                "duplicates": 16,
                "extra_tags": 1.5
              },
              "trials_lost": 1
            },
            \{
              "name": "b",
              "mean": \{
                "yield": 20.25,
                "reads": 10,
                "molecules_read": 7.5,
                "duplicates": 2.5,
                "extra_tags": 0.25
              },
              "trials_lost": 4
            }
          ]
        }
      ]
    }

    """
}

// The whole command.

test "--json prints the results for a program" with scenarios {
  with_tool(() => {
    report = json.parse(run_command("plan.json --json").stdout)
    expect report.at("seed").int() == 7 and report.at("trials").int() == 5
    expect report.at("recommended_cycles").int() == 6

    last = report.at("results").item(1)
    expect last.at("cycles").int() == 6 and last.at("trials_reaching_yield").int() == 5
    expect last.at("classes").item(0).at("mean").at("reads").float() == 30.0

    short = run_plan(Plan { ..chancy_plan(), cycles: [1] }, "--json")
    expect short.exit_code == 1 and short.stdout.contains(`"recommended_cycles": null`)
  })
}

// The result of a run that prints this JSON, whose line breaks are only for the test's reader.
fn printed(exit_code: u8, report: Str) -> CommandResult {
  CommandResult { exit_code, stdout: json.pretty(report.replace("\n", "")) + "\n" }
}

fn means_json(yield: Int, reads: Int, molecules_read: Int, extra_tags: Int) -> Text {
  "\{\"yield\":{yield},\"reads\":{reads},\"molecules_read\":{molecules_read},"
    + "\"duplicates\":{reads - molecules_read},\"extra_tags\":{extra_tags}}"
}

// In the certain plan, the yield is read in full, and every copy was miscopied.
fn certain_means(starting: Int, copies: Int) -> Text {
  all = starting + copies
  means_json(yield: all, reads: all, molecules_read: starting, extra_tags: copies)
}

fn certain_result(cycles: Int, copies: Int, enough_in: Int) -> Text {
  """
    \{"cycles":{cycles},"trials_reaching_yield":{enough_in},
    "lowest_yield":{8 + copies},"highest_yield":{8 + copies},
    "mean":{certain_means(8, copies)},"mean_lost_classes":1,"classes":[
    \{"name":"perfect","mean":{certain_means(3, copies)},"trials_lost":0},
    \{"name":"inert","mean":{certain_means(5, 0)},"trials_lost":0},
    \{"name":"gone","mean":{certain_means(0, 0)},"trials_lost":4}]}
    """
}

test "--json has every count and every class, with the seed that was used" with scenarios {
  with_tool(() => {
    expect run_plan(certain_plan(), "--json --seed -3") == printed(0, """
      \{"seed":-3,"trials":4,"recommended_cycles":2,"results":[
      {certain_result(cycles: 0, copies: 0, enough_in: 0)},
      {certain_result(cycles: 2, copies: 9, enough_in: 4)},
      {certain_result(cycles: 3, copies: 21, enough_in: 4)}]}
      """)
  })
}

// With an efficiency of 1, one cycle doubles two molecules, and three reads are sure to find both.
fn two_molecules(efficiency: F64) -> Plan {
  Plan { ..plan_of([class("only", 2, efficiency)]), reads: 4, required_yield: 4, trials: 2 }
}

fn two_molecules_read(reads: Int) -> Text {
  mean = means_json(yield: 4, reads, molecules_read: 2, extra_tags: 0)
  """
    "mean":{mean},"mean_lost_classes":0,"classes":[\{"name":"only","mean":{mean},"trials_lost":0}]
    """
}

fn two_molecules_result(enough_in: Int) -> Text {
  """
    \{"cycles":1,"trials_reaching_yield":{enough_in},"lowest_yield":4,"highest_yield":4,
    {two_molecules_read(4)}}
    """
}

test "--json gives the enzyme's factor straight after the trials" with scenarios {
  with_tool(() => {
    expect run_plan(two_molecules(efficiency: 0.8), "--json --enzyme 1.25") == printed(0, """
      \{"seed":1,"trials":2,"enzyme_factor":1.25,"recommended_cycles":1,
      "results":[{two_molecules_result(enough_in: 2)}]}
      """)
  })
}

test "with sequencing, --json ends with the recommended depth and every depth" with scenarios {
  with_tool(() => {
    sequencing = Sequencing { depths: [3], required_molecules: 2, max_duplicate_rate: 0.4 }
    expect run_plan(Plan { ..two_molecules(efficiency: 1.0), sequencing }, "--json")
      == printed(0, """
        \{"seed":1,"trials":2,"recommended_cycles":1,"results":[{two_molecules_result(enough_in: 2)}],
        "recommended_depth":3,"depths":[
        \{"depth":3,"trials_passing":2,"trials_meeting":\{"molecules":2,"duplicates":2,"classes":2},
        {two_molecules_read(3)}},
        \{"depth":4,"trials_passing":0,"trials_meeting":\{"molecules":2,"duplicates":0,"classes":2},
        {two_molecules_read(4)}}]}
        """)
  })
}

test "with no recommended count, --json has two nulls and no depths" with scenarios {
  with_tool(() => {
    plan = Plan {
      ..two_molecules(efficiency: 1.0),
      required_yield: 5,
      sequencing: Sequencing { depths: [3], required_molecules: 2 },
    }

    expect run_plan(plan, "--json") == printed(1, """
      \{"seed":1,"trials":2,"recommended_cycles":null,
      "results":[{two_molecules_result(enough_in: 0)}],"recommended_depth":null,"depths":[]}
      """)
  })
}

test "--json can have both an enzyme factor and a depth that fails" with scenarios {
  with_tool(() => {
    sequencing = Sequencing { required_molecules: 2, max_duplicate_rate: 0.49 }
    plan = Plan { ..two_molecules(efficiency: 0.9), sequencing }
    expect run_plan(plan, "--json --enzyme 1.500") == printed(4, """
      \{"seed":1,"trials":2,"enzyme_factor":1.5,"recommended_cycles":1,
      "results":[{two_molecules_result(enough_in: 2)}],"recommended_depth":null,"depths":[
      \{"depth":4,"trials_passing":0,"trials_meeting":\{"molecules":2,"duplicates":0,"classes":2},
      {two_molecules_read(4)}}]}
      """)
  })
}

test "--json has a null if no depth passes, and no depths if none was tested" with scenarios {
  with_tool(() => {
    none_passes = run_plan(pair_to_read(max_duplicate_rate: 0.5), "--json")
    expect none_passes.exit_code == 4 and none_passes.stdout.contains(`"recommended_depth": null`)
    expect json.parse(none_passes.stdout).at("depths").item(2).at("depth").int() == 8

    untested =
      run_plan(Plan { ..pair_to_read(max_duplicate_rate: 0.6), required_yield: 9 }, "--json")
    expect untested.exit_code == 1
    expect untested.stdout.ends_with("  ],\n  \"recommended_depth\": null,\n  \"depths\": []\n}\n")
  })
}
