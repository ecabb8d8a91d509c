import json
import ./depth { TrialsMeeting }
import ./draw { Chance }
import ./json_report { as_json }
import ./plan { Sequencing }
import ./plans { class, plan_of }
import ./quantity { Quantity }
import ./study { find_fallback, run_study }
import ./summary { ClassSummary }

// Studies a plan, and returns its report.
pub fn text_of(plan: Plan) -> Text {
  study = run_study(plan)
  as_text(plan, study, enzyme: none, fallback: find_fallback(plan, study))
}

// Nothing in this plan is left to chance.
pub fn report_for(required_yield: Int) -> Text {
  plan = Plan {
    ..plan_of([class("perfect", 300, 1.0), class("washed out", 100, 0.0, 1.0)], copies: 1 << 60),
    tag_miscopy_chance: 1.0,
    reads: 5000,
    cycles: [0, 1, 2],
    required_yield: Quantity(required_yield),
    required_share: 0.975,
    trials: 4,
  }

  text_of(plan)
}

test "the report has every count, the recommended count's classes, and the recommendation" {
  expect report_for(600) == """
    Means of 4 trials, with seed 1:

    Cycles  Yield  Enough in  Reads  Duplicates  Dup. rate  Lost classes  Extra tags
         0    300        0/4    300           0       0.0%          1.00           0
         1    600        4/4    600         300      50.0%          1.00         300
         2  1,200        4/4  1,200         900      75.0%          1.00         900

    Classes after 1 cycle:

    Class       Yield  Of start  Of reads  Dup. rate  Lost in
    perfect       600     75.0%    100.0%      50.0%      0/4
    washed out      0     25.0%      0.0%          -      4/4

    Recommended: 1 cycle, the fewest tested that reach a yield of 600 in 97.5% of trials.
    Warning: a share of 97.5% needs at least 40 trials, and this run had 4.

    """
}

pub fn last_line(plan: Plan) -> Text {
  text_of(plan).lines().last() else panic("a report has lines")
}

// No two numbers here are the same, so one can't be printed in another's place.
pub fn made_up_study() -> (Plan, Study) {
  plan = Plan {
    ..plan_of([class("a", 30, 0.5), class("b", 10, 0.5)], copies: 150),
    trials: 8,
    seed: -9,
  }

  a = Totals {
    trials: 8,
    yield: 564,
    reads: 320,
    molecules_read: 192,
    duplicates: 128,
    extra_tags: 12,
  }

  b = Totals { trials: 8, yield: 162, reads: 80, molecules_read: 60, duplicates: 20, extra_tags: 2 }

  summary = Summary {
    cycles: 3,
    trials_reaching_yield: 6,
    lowest_yield: 61,
    highest_yield: 9_007_199_254_740_993,
    totals: Totals {
      trials: 8,
      yield: 726,
      reads: 400,
      molecules_read: 252,
      duplicates: 148,
      extra_tags: 14,
    },
    total_before_cleanup: 968,
    mean_lost_classes: 0.625,
    classes: [
      ClassSummary { name: "a", totals: a, trials_lost: 1 },
      ClassSummary { name: "b", totals: b, trials_lost: 4 },
    ],
  }

  (
    plan,
    Study { summaries: [summary], recommended_cycles: none, depths: [], recommended_depth: none },
  )
}

test "each number is in its own column" {
  (plan, study) = made_up_study()
  expect as_text(plan, study, enzyme: none, fallback: none) == """
    Means of 8 trials, with seed -9:

    Cycles  Yield  Enough in  Reads  Duplicates  Dup. rate  Lost classes  Extra tags
         3  90.75        6/8  50.00       18.50      37.0%          0.63        1.75

    Classes after 3 cycles:

    Class  Yield  Of start  Of reads  Dup. rate  Lost in
    a      70.50     75.0%     80.0%      40.0%      1/8
    b      20.25     25.0%     20.0%      25.0%      4/8

    No recommendation: no tested count reaches a yield of 1 in 100% of trials.
    After 3 cycles, the scarcest reagent (primer) has 46.0% left, and cleanup loses 25.0% of the molecules.

    """
}

// The planned depth is 2,500, and six trials of the eight must pass.
fn made_up_depths(planned_passing: Int) -> (Plan, Study) {
  (plan, study) = made_up_study()
  summary = study.summaries[0]
  least = DepthSummary {
    depth: 1200,
    trials_passing: 6,
    trials_meeting: TrialsMeeting { molecules: 6, duplicates: 8, classes: 7 },
    totals: summary.totals,
    mean_lost_classes: summary.mean_lost_classes,
    classes: summary.classes[1..],
  }

  planned = DepthSummary {
    ..least,
    depth: 2500,
    trials_passing: planned_passing,
    trials_meeting: TrialsMeeting { molecules: 8, duplicates: 7, classes: 6 },
  }

  (
    Plan {
      ..plan,
      reads: 2500,
      required_share: 0.75,
      sequencing: Sequencing { required_molecules: 1 },
    },
    Study { ..study, recommended_cycles: 3, depths: [least, planned], recommended_depth: 1200 },
  )
}

test "each of a depth's numbers is in its own column, after the rest of the report" {
  (plan, study) = made_up_depths(5)
  no_depths = Study { ..study, depths: [], recommended_depth: none }
  without = as_text(plan, no_depths, enzyme: none, fallback: none)
  expect as_text(plan, study, enzyme: none, fallback: none) == without + """

    Reading after 3 cycles:

    Depth  Reads  Molecules  Dup. rate  Lost classes  Extra tags  Molecules met  Dup. met  Classes met  Passed
    1,200  50.00      31.50      37.0%          0.63        1.75            6/8       8/8          7/8     6/8
    2,500  50.00      31.50      37.0%          0.63        1.75            8/8       7/8          6/8     5/8

    Recommended depth: 1,200, the least tested that passes in 75% of trials.
    Warning: the planned depth of 2,500 passes in only 5/8 trials.

    """
}

test "a planned depth that just meets the required share gets no warning" {
  (plan, study) = made_up_depths(6)
  expect as_text(plan, study, enzyme: none, fallback: none)
    .ends_with("the least tested that passes in 75% of trials.\n")
}

test "a class's name survives in the JSON, and can't add a line to the tables" {
  name = "\"5′ end\"\\\nRecommended: 9 cycles"
  plan = plan_of([class(name, 1, 0.5)])
  study = run_study(plan)
  report = json.parse(as_json(plan, study, enzyme: none))
  expect report.at("results").item(0).at("classes").item(0).at("name").text() == name
  expect as_text(plan, study, enzyme: none, fallback: none)
      .lines()
      .count(line => line.starts_with("Recommended"))
    == 1
}

type Molecules = Int where 1 <= it <= Int.max_value() / 3
type Cycles = Int where 0 <= it <= 70

test "plans of any size can be run and reported" (
  counts: (Molecules, Molecules),
  copies: Molecules,
  reads: Molecules,
  cycles: Cycles,
  efficiency: Chance,
  loss: Chance,
  tag_miscopy_chance: Chance,
) {
  plan = Plan {
    ..plan_of([class("a", counts.0, efficiency), class("b", counts.1, 1.0, loss)], copies),
    tag_miscopy_chance,
    reads: Quantity(reads),
    cycles: [cycles],
    trials: 2,
  }

  study = run_study(plan)
  expect counts.0 <= study.summaries[0].lowest_yield
  expect study.summaries[0].highest_yield <= counts.0 + counts.1 + copies
  expect as_text(plan, study, enzyme: none, fallback: none).contains("Recommended: {cycles} cycle")
  expect json.parse(as_json(plan, study, enzyme: none)).at("recommended_cycles").int() == cycles
}
