import ./draw { Chance }
import ./plans { class, plan_of }
import ./quantity { Quantity }
import ./study { run_study }

// Nothing in this plan is left to chance.
fn report_for(required_yield: Int) -> Text {
  plan = Plan {
    ..plan_of([class("perfect", 300, 1.0), class("washed out", 100, 0.0, 1.0)], copies: 1 << 60),
    tag_miscopy_chance: 1.0,
    reads: 5000,
    cycles: [0, 1, 2],
    required_yield: Quantity(required_yield),
    required_share: 0.975,
    trials: 4,
  }

  as_text(plan, run_study(plan))
}

test "the report has every count, the recommended count's classes, and the recommendation" {
  expect report_for(600) == """
    Means of 4 trials, with seed 1:

    Cycles  Yield  Enough in  Reads  Duplicates  Dup. rate  Lost classes  Extra tags
         0    300        0/4    300           0       0.0%          1.00           0
         1    600        4/4    600         300      50.0%          1.00         300
         2  1,200        4/4  1,200         900      75.0%          1.00         900

    Classes after 1 cycle:

    Class       Yield  Of start  Of reads  Dup. rate  Lost in
    perfect       600     75.0%    100.0%      50.0%      0/4
    washed out      0     25.0%      0.0%          -      4/4

    Recommended: 1 cycle, the fewest tested that reach a yield of 600 in 97.5% of trials.

    """
}

test "with no recommendation, the classes are those of the most cycles" {
  report = report_for(1201)
  expect report.contains("Classes after 2 cycles:")
  expect report.ends_with(
    "\nNo recommendation: no tested count reaches a yield of 1,201 in 97.5% of trials.\n"
  )
}

test "the report says when the reagents put the yield out of reach" {
  expect not report_for((1 << 60) + 400).contains("More cycles can't help")
  expect report_for((1 << 60) + 401).ends_with(
    "More cycles can't help: the reagents run out at 1,152,921,504,606,847,376 molecules.\n"
  )
}

test format_mean {
  0.0                  => "0"
  0.001                => "<0.01"
  2.5                  => "2.50"
  1234567.8            => "1,234,568"
  F64(Int.max_value()) => "9,223,372,036,854,775,808"
}

test format_percent {
  0.0, 0.0    => "-"
  0.0, 5.0    => "0.0%"
  1.0, 5000.0 => "<0.1%"
  1.0, 3.0    => "33.3%"
}

type Molecules = Int where 1 <= it <= Int.max_value() / 3
type Cycles = Int where 0 <= it <= 70

test "plans of any size can be run and reported" (
  counts: (Molecules, Molecules),
  copies: Molecules,
  reads: Molecules,
  cycles: Cycles,
  efficiency: Chance,
  loss: Chance,
  tag_miscopy_chance: Chance,
) {
  plan = Plan {
    ..plan_of([class("a", counts.0, efficiency), class("b", counts.1, 1.0, loss)], copies),
    tag_miscopy_chance,
    reads: Quantity(reads),
    cycles: [cycles],
    trials: 2,
  }

  study = run_study(plan)
  expect counts.0 <= study.summaries[0].lowest_yield
  expect study.summaries[0].highest_yield <= counts.0 + counts.1 + copies
  expect as_text(plan, study).contains("Recommended: {cycles} cycle")
  expect json.parse(as_json(plan, study)).at("recommended_cycles").int() == cycles
}
