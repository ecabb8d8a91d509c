import json
import ./depth { TrialsMeeting }
import ./draw { Chance }
import ./json_report { as_json }
import ./plan { Sequencing, Share }
import ./plans { class, plan_of, reagent }
import ./quantity { Quantity }
import ./study { find_fallback, run_study }
import ./summary { Balance, ClassSummary, Means, Totals }
import ./trial { Outcome, run_trial }

// Studies a plan, and returns its report.
pub fn text_of(plan: Plan) -> Text {
  study = run_study(plan)
  as_text(plan, study, enzyme: none, fallback: find_fallback(plan, study))
}

// Nothing in this plan is left to chance.
fn report_for(required_yield: Int) -> Text {
  plan = Plan {
    ..plan_of([class("perfect", 300, 1.0), class("washed out", 100, 0.0, 1.0)], copies: 1 << 60),
    tag_miscopy_chance: 1.0,
    reads: 5000,
    cycles: [0, 1, 2],
    required_yield: Quantity(required_yield),
    required_share: 0.975,
    trials: 4,
  }

  text_of(plan)
}

const too_few_trials = "Warning: a share of 97.5% needs at least 40 trials, and this run had 4.\n"

test "the report has every count, the recommended count's classes, and the recommendation" {
  expect report_for(600) == """
    Means of 4 trials, with seed 1:

    Cycles  Yield  Enough in  Reads  Duplicates  Dup. rate  Lost classes  Extra tags
         0    300        0/4    300           0       0.0%          1.00           0
         1    600        4/4    600         300      50.0%          1.00         300
         2  1,200        4/4  1,200         900      75.0%          1.00         900

    Classes after 1 cycle:

    Class       Yield  Of start  Of reads  Dup. rate  Lost in
    perfect       600     75.0%    100.0%      50.0%      0/4
    washed out      0     25.0%      0.0%          -      4/4

    Recommended: 1 cycle, the fewest tested that reach a yield of 600 in 97.5% of trials.
    Warning: a share of 97.5% needs at least 40 trials, and this run had 4.

    """
}

test "with no recommendation, the classes are those of the most cycles" {
  report = report_for(1201)
  expect report.contains("Classes after 2 cycles:")
  expect report.ends_with(
    "\nNo recommendation: no tested count reaches a yield of 1,201 in 97.5% of trials.\n"
      + "After 2 cycles, the scarcest reagent (primer) has >99.9% left, "
      + "and cleanup loses 7.7% of the molecules.\n"
      + too_few_trials
  )
}

test "the report says when the reagents put the yield out of reach" {
  expect not report_for((1 << 60) + 400).contains("More cycles can't help")
  expect report_for((1 << 60) + 401).ends_with(
    "More cycles can't help: the reagents run out at 1,152,921,504,606,847,376 molecules.\n"
      + too_few_trials
  )
}

test "it's the scarcest of several reagents that puts the yield out of reach" {
  plan = Plan {
    ..plan_of([class("a", 2, 0.5), class("b", 3, 0.5)]),
    reagents: [reagent("primer", 50, 1), reagent("base", 69, 7), reagent("salt", 900, 9)],
    required_yield: 15,
  }

  expect text_of(plan).ends_with("the reagents run out at 14 molecules.\n")
}

fn last_line(plan: Plan) -> Text {
  text_of(plan).lines().last() else panic("a report has lines")
}

// One cycle copies every molecule that the reagent allows, and then cleanup removes them all.
fn share_left(count: Int, amount: Int, per_copy: Int) -> Text {
  plan = Plan {
    ..plan_of([class("a", count, 1.0, 1.0)]),
    reagents: [reagent("base", amount, per_copy)],
  }

  last_line(plan)
    .trim_prefix("After 1 cycle, the scarcest reagent (base) has ")
    .trim_suffix(" left, and cleanup loses 100.0% of the molecules.")
}

test share_left {
  5, 0, 1                     => "0.0%"
  5, 5, 1                     => "0.0%"
  5, 3, 4                     => "100.0%"
  5, 11, 4                    => "27.3%"
  999, 1000, 1                => "0.1%"
  1000, 1001, 1               => "<0.1%"
  1 << 61, 1 << 61, 1         => "0.0%"
  1 << 61, (1 << 61) + 1, 1   => "<0.1%"
  1, Int.max_value(), 1 << 62 => "50.0%"
}

// Cleanup removes all of one class, and none of another that's doubled first.
fn share_removed(spared: Int, removed: Int) -> Text {
  plan = Plan {
    ..plan_of([class("spared", spared, 1.0), class("removed", removed, 0.0, 1.0)], copies: spared),
    required_yield: Quantity(2 * spared + 1),
  }

  last_line(plan)
    .trim_prefix("After 1 cycle, the scarcest reagent (primer) has 0.0% left, and cleanup loses ")
    .trim_suffix(" of the molecules.")
}

test share_removed {
  1, 1             => "33.3%"
  1 << 61, 1       => "<0.1%"
  1 << 60, 1 << 61 => "50.0%"
}

test "a shortfall with no cycles and no cleanup loss is explained too" {
  expect last_line(Plan { ..plan_of([class("a", 5, 0.5)]), cycles: [0], required_yield: 6 })
    == "After 0 cycles, the scarcest reagent (primer) has 100.0% left, and cleanup loses 0.0% of the molecules."
}

// These trials differ so much that the mean of each one's own share would be another number.
test "the shortfall's shares are those of all the trials of the most cycles together" (seed: Int) {
  plan = Plan {
    ..plan_of([class("a", 1, 0.5), class("b", 2, 0.2, 0.8)]),
    reagents: [reagent("primer", 90, 1), reagent("base", 290, 7)],
    cycles: [5, 2],
    required_yield: 44,
    trials: 7,
    seed,
  }

  outcomes = List.filled_by(7, number => run_trial(plan, number, 5))
  before = outcomes.sum(trial => trial.sum(each => each.before_cleanup))
  after = outcomes.sum(trial => trial.sum(each => each.yield))
  left = format_percent(7 * 290 - (before - 7 * 3) * 7, 7 * 290)
  loss = format_percent(before - after, before)
  expect last_line(plan)
    == "After 5 cycles, the scarcest reagent (base) has {left} left, and cleanup loses {loss} of the molecules."
}

test "a reagent's name can't add a line to the report" {
  plan = Plan {
    ..plan_of([class("a", 1, 0.5, 1.0)]),
    reagents: [reagent("5′ primer\nRecommended: 9 cycles", 0, 1)],
  }

  expect last_line(plan)
    .starts_with("After 1 cycle, the scarcest reagent (5′ primer\u{FFFD}Recommended: 9 cycles) has")
}

type FewTrials = Int where 1 <= it <= 40

// Then the share asks for every trial, so the run can't tell it from 100%.
test "a report ends with a warning just when a share below 1 lets no trial fail" (
  share: Share,
  trials: FewTrials,
) {
  // These have a recommended count, none, a recommended depth, and none.
  (required_yield, goals) = each(
    (1, none),
    (99, none),
    (1, some(Sequencing { required_molecules: 1 })),
    (1, some(Sequencing { required_molecules: 99 })),
  )
  plan = Plan {
    ..plan_of([class("a", 5, 0.5)]),
    required_yield: Quantity(required_yield),
    required_share: share,
    trials,
    sequencing: goals,
  }

  expect last_line(plan).starts_with("Warning: a share of")
    == (share < 1 and not meets_share(trials - 1, trials, share))
}

test "the warning may ask for more trials than a plan can have" {
  plan = Plan { ..plan_of([class("a", 5, 0.5)]), required_share: 0.999999999, trials: 1000 }
  expect last_line(plan)
    == "Warning: a share of 99.9999999% needs at least 1,000,000,000 trials, and this run had 1,000."
}

// No two numbers here are the same, so one can't be printed in another's place.
fn made_up_study() -> (Plan, Study) {
  plan = Plan {
    ..plan_of([class("a", 30, 0.5), class("b", 10, 0.5)], copies: 150),
    trials: 8,
    seed: -9,
  }

  a = Means {
    yield: 70.5,
    reads: 40.0,
    molecules_read: 24.0,
    duplicates: 16.0,
    extra_tags: 1.5,
    totals: Totals { reads: 320, duplicates: 128 },
  }

  b = Means {
    yield: 20.25,
    reads: 10.0,
    molecules_read: 7.5,
    duplicates: 2.5,
    extra_tags: 0.25,
    totals: Totals { reads: 80, duplicates: 20 },
  }

  summary = Summary {
    cycles: 3,
    trials_reaching_yield: 6,
    lowest_yield: 61,
    highest_yield: 9_007_199_254_740_993,
    mean: Means {
      yield: 90.75,
      reads: 50.0,
      molecules_read: 31.5,
      duplicates: 18.5,
      extra_tags: 1.75,
      totals: Totals { reads: 400, duplicates: 148 },
    },
    mean_lost_classes: 0.625,
    classes: [
      ClassSummary { name: "a", mean: a, trials_lost: 1 },
      ClassSummary { name: "b", mean: b, trials_lost: 4 },
    ],
    balance: Balance { starting: 320, copies: 648, removed: 242 },
  }

  (
    plan,
    Study { summaries: [summary], recommended_cycles: none, depths: [], recommended_depth: none },
  )
}

test "each number is in its own column" {
  (plan, study) = made_up_study()
  expect as_text(plan, study, enzyme: none, fallback: none) == """
    Means of 8 trials, with seed -9:

    Cycles  Yield  Enough in  Reads  Duplicates  Dup. rate  Lost classes  Extra tags
         3  90.75        6/8  50.00       18.50      37.0%          0.63        1.75

    Classes after 3 cycles:

    Class  Yield  Of start  Of reads  Dup. rate  Lost in
    a      70.50     75.0%     80.0%      40.0%      1/8
    b      20.25     25.0%     20.0%      25.0%      4/8

    No recommendation: no tested count reaches a yield of 1 in 100% of trials.
    After 3 cycles, the scarcest reagent (primer) has 46.0% left, and cleanup loses 25.0% of the molecules.

    """
}

// The planned depth is 2,500, and six trials of the eight must pass.
fn made_up_depths(planned_passing: Int) -> (Plan, Study) {
  (plan, study) = made_up_study()
  summary = study.summaries[0]
  least = DepthSummary {
    depth: 1200,
    trials_passing: 6,
    trials_meeting: TrialsMeeting { molecules: 6, duplicates: 8, classes: 7 },
    mean: summary.mean,
    mean_lost_classes: summary.mean_lost_classes,
    classes: summary.classes[1..],
  }

  planned = DepthSummary {
    ..least,
    depth: 2500,
    trials_passing: planned_passing,
    trials_meeting: TrialsMeeting { molecules: 8, duplicates: 7, classes: 6 },
  }

  (
    Plan {
      ..plan,
      reads: 2500,
      required_share: 0.75,
      sequencing: Sequencing { required_molecules: 1 },
    },
    Study { ..study, recommended_cycles: 3, depths: [least, planned], recommended_depth: 1200 },
  )
}

test "each of a depth's numbers is in its own column, after the rest of the report" {
  (plan, study) = made_up_depths(5)
  no_depths = Study { ..study, depths: [], recommended_depth: none }
  without = as_text(plan, no_depths, enzyme: none, fallback: none)
  expect as_text(plan, study, enzyme: none, fallback: none) == without + """

    Reading after 3 cycles:

    Depth  Reads  Molecules  Dup. rate  Lost classes  Extra tags  Molecules met  Dup. met  Classes met  Passed
    1,200  50.00      31.50      37.0%          0.63        1.75            6/8       8/8          7/8     6/8
    2,500  50.00      31.50      37.0%          0.63        1.75            8/8       7/8          6/8     5/8

    Recommended depth: 1,200, the least tested that passes in 75% of trials.
    Warning: the planned depth of 2,500 passes in only 5/8 trials.

    """
}

test "a planned depth that just meets the required share gets no warning" {
  (plan, study) = made_up_depths(6)
  expect as_text(plan, study, enzyme: none, fallback: none)
    .ends_with("the least tested that passes in 75% of trials.\n")
}

// Other programs read these names, and renaming a field of a Summary would change them.
test "the JSON has each number under its own name, and nothing else" {
  (plan, study) = made_up_study()
  expect as_json(plan, study, enzyme: none) == """
    \{
      "seed": -9,
      "trials": 8,
      "recommended_cycles": null,
      "results": [
        \{
          "cycles": 3,
          "trials_reaching_yield": 6,
          "lowest_yield": 61,
          "highest_yield": 9007199254740993,
          "mean": \{
            "yield": 90.75,
            "reads": 50,
            "molecules_read": 31.5,
            "duplicates": 18.5,
            "extra_tags": 1.75
          },
          "mean_lost_classes": 0.625,
          "classes": [
            \{
              "name": "a",
              "mean": \{
                "yield": 70.5,
                "reads": 40,
                "molecules_read": 24,
                "duplicates": 16,
                "extra_tags": 1.5
              },
              "trials_lost": 1
            },
            \{
              "name": "b",
              "mean": \{
                "yield": 20.25,
                "reads": 10,
                "molecules_read": 7.5,
                "duplicates": 2.5,
                "extra_tags": 0.25
              },
              "trials_lost": 4
            }
          ]
        }
      ]
    }

    """
}

test "a class's name survives in the JSON, and can't add a line to the tables" {
  name = "\"5′ end\"\\\nRecommended: 9 cycles"
  plan = plan_of([class(name, 1, 0.5)])
  study = run_study(plan)
  report = json.parse(as_json(plan, study, enzyme: none))
  expect report.at("results").item(0).at("classes").item(0).at("name").text() == name
  expect as_text(plan, study, enzyme: none, fallback: none)
      .lines()
      .count(line => line.starts_with("Recommended"))
    == 1
}

test format_mean {
  0.0                  => "0"
  0.001                => "<0.01"
  2.5                  => "2.50"
  1234567.8            => "1,234,568"
  F64(Int.max_value()) => "9,223,372,036,854,775,808"
}

test "nothing above 0 is shown as 0" {
  few = each(1..=200)
  (scale, whole) = each((1e-4, 100_000), (1e-300, Int.max_value()))
  small = F64(few) * scale
  expect format_mean(small).bytes.any(byte => byte is '1'..='9')
  expect format_percent(few, whole).bytes.any(byte => byte is '1'..='9')
}

test format_percent {
  0, 0                                 => "-"
  0, 5                                 => "0.0%"
  1, 5000                              => "<0.1%"
  1, 1000                              => "0.1%"
  1, 3                                 => "33.3%"
  999, 1000                            => "99.9%"
  999_000_000_000_000_001, 1_000_000_000_000_000_000 => ">99.9%"
  Int.max_value() - 1, Int.max_value() => ">99.9%"
  5, 5                                 => "100.0%"
}

// Whether this is a true way to show the share, going by whole numbers.
fn is_true_of(shown: Str, part: i128, whole: i128) -> Bool {
  match shown {
    "-" => whole == 0
    "0.0%" => part == 0 and whole > 0
    "<0.1%" => 0 < 1000 * part < whole
    ">99.9%" => 999 * whole < 1000 * part < 1000 * whole
    "100.0%" => part == whole and whole > 0
    else => {
      tenths = shown.trim_suffix("%").replace(".", "").to_int() else return false
      whole <= 1000 * part <= 999 * whole
        and (F64(tenths) - 1000.0 * F64(part) / F64(whole)).abs() < 0.500001
    }
  }
}

// Checks all of a report's percentages in order, except the required share.
fn expect_shares(plan: Plan, shares: [(i128, i128)]) {
  report = text_of(plan).replace("100% of trials", "")
  shown = report.words().filter(word => word == "-" or word.ends_with("%"))
  expect shown.size == shares.size
  var untrue = List<Text>()
  for i, (part, whole) in shares {
    if not is_true_of(shown[i], part, whole) { untrue.push("{part} of {whole} as {shown[i]}") }
  }

  expect untrue == []
}

fn total(outcomes: [Outcome], count: fn(Outcome) -> Int) -> i128 {
  outcomes.sum(each => i128(count(each)))
}

fn duplicate_share(outcomes: [Outcome]) -> (i128, i128) {
  (total(outcomes, each => each.duplicates), total(outcomes, each => each.reads))
}

type Power = Int where 0 <= it <= 60

// These classes can differ by more than a float's 16 digits, as can the reads and their molecules.
test "every percentage is true of the trials' exact counts" (
  powers: (Power, Power, Power),
  cycles: Power,
) {
  counts: List<Int> = [1 << powers.0, 1 << powers.1, 1 << powers.2]
  plan = Plan {
    ..plan_of(
      [class("a", counts[0], 1.0), class("b", counts[1], 0.0), class("c", counts[2], 0.0, 1.0)],
      copies: 1 << 62,
    ),
    reads: Quantity(Int.max_value()),
    cycles: [cycles],
    trials: 3,
    sequencing: Sequencing { required_molecules: 0 },
  }

  trials = List.filled_by(3, number => run_trial(plan, number, cycles))
  all = trials.flat_map(outcomes => outcomes)
  var shares: List<(i128, i128)> = [duplicate_share(all)]
  for i, count in counts {
    own = trials.map(outcomes => outcomes[i])
    shares.push((count, counts.sum()))
    shares.push((total(own, each => each.reads), total(all, each => each.reads)))
    shares.push(duplicate_share(own))
  }

  expect_shares(plan, shares + [duplicate_share(all)])

  before = total(all, each => each.before_cleanup)
  supplied = i128(1 << 62) * 3
  shares.push((supplied - (before - i128(counts.sum()) * 3), supplied))
  shares.push((before - total(all, each => each.yield), before))
  expect_shares(Plan { ..plan, required_yield: Quantity(counts.sum() + (1 << 62)) }, shares)
}

type Molecules = Int where 1 <= it <= Int.max_value() / 3
type Cycles = Int where 0 <= it <= 70

test "plans of any size can be run and reported" (
  counts: (Molecules, Molecules),
  copies: Molecules,
  reads: Molecules,
  cycles: Cycles,
  efficiency: Chance,
  loss: Chance,
  tag_miscopy_chance: Chance,
) {
  plan = Plan {
    ..plan_of([class("a", counts.0, efficiency), class("b", counts.1, 1.0, loss)], copies),
    tag_miscopy_chance,
    reads: Quantity(reads),
    cycles: [cycles],
    trials: 2,
  }

  study = run_study(plan)
  expect counts.0 <= study.summaries[0].lowest_yield
  expect study.summaries[0].highest_yield <= counts.0 + counts.1 + copies
  expect as_text(plan, study, enzyme: none, fallback: none).contains("Recommended: {cycles} cycle")
  expect json.parse(as_json(plan, study, enzyme: none)).at("recommended_cycles").int() == cycles
}

test "both reports write every enzyme factor exactly, with no trailing zeros" {
  plan = Plan { ..plan_of([class("a", 1, 0.5)]), trials: 2 }
  study = run_study(plan)
  for thousandths in 0..=2000 {
    factor = EnzymeFactor.units(thousandths)
    var written = "{thousandths / 1000}.{(thousandths % 1000).zero_pad(3)}"
    while written.ends_with("0") { _ = written.pop() }
    shown = written.trim_suffix(".")
    expect as_text(plan, study, factor, fallback: none).lines()[0]
      == "Means of 2 trials, with seed 1 and enzyme factor {shown}:"
    expect as_json(plan, study, factor).lines()[3] == "  \"enzyme_factor\": {shown},"
  }
}
