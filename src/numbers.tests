import ./plan { Plan, Sequencing }
import ./plans { class, plan_of }
import ./quantity { Quantity }
import ./text_report { text_of }
import ./trial { Outcome, run_trial }

test format_mean {
  0.0                  => "0"
  0.001                => "<0.01"
  2.5                  => "2.50"
  1234567.8            => "1,234,568"
  F64(Int.max_value()) => "9,223,372,036,854,775,808"
}

test "nothing above 0 is shown as 0" {
  few = each(1..=200)
  (scale, whole) = each((1e-4, 100_000), (1e-300, Int.max_value()))
  small = F64(few) * scale
  expect format_mean(small).bytes.any(byte => byte is '1'..='9')
  expect format_percent(few, whole).bytes.any(byte => byte is '1'..='9')
}

test format_percent {
  0, 0                                 => "-"
  0, 5                                 => "0.0%"
  1, 5000                              => "<0.1%"
  1, 1000                              => "0.1%"
  1, 3                                 => "33.3%"
  999, 1000                            => "99.9%"
  999_000_000_000_000_001, 1_000_000_000_000_000_000 => ">99.9%"
  Int.max_value() - 1, Int.max_value() => ">99.9%"
  5, 5                                 => "100.0%"
}

// 1/16 is 6.25%, but a third divided by sixteen thirds is a little less.
test "a share of the reads rounds as the ratio of the JSON's means does" {
  all = Totals { trials: 3, yield: 16, reads: 16, molecules_read: 15, duplicates: 1, extra_tags: 0 }
  expect format_percent_of_reads(all.duplicates, all) == "6.2%"
  expect format_percent(all.duplicates, all.reads) == "6.3%"
}

// Whether this is a true way to show the share, going by whole numbers.
fn is_true_of(shown: Str, part: i128, whole: i128) -> Bool {
  match shown {
    "-" => whole == 0
    "0.0%" => part == 0 and whole > 0
    "<0.1%" => 0 < 1000 * part < whole
    ">99.9%" => 999 * whole < 1000 * part < 1000 * whole
    "100.0%" => part == whole and whole > 0
    else => {
      tenths = shown.trim_suffix("%").replace(".", "").to_int() else return false
      whole <= 1000 * part <= 999 * whole
        and (F64(tenths) - 1000.0 * F64(part) / F64(whole)).abs() < 0.500001
    }
  }
}

// Checks all of a report's percentages in order, except the required share.
fn expect_shares(plan: Plan, shares: [(i128, i128)]) {
  report = text_of(plan).replace("100% of trials", "")
  shown = report.words().filter(word => word == "-" or word.ends_with("%"))
  expect shown.size == shares.size
  var untrue = List<Text>()
  for i, (part, whole) in shares {
    if not is_true_of(shown[i], part, whole) { untrue.push("{part} of {whole} as {shown[i]}") }
  }

  expect untrue == []
}

fn total(outcomes: [Outcome], count: fn(Outcome) -> Int) -> i128 {
  outcomes.sum(each => i128(count(each)))
}

fn duplicate_share(outcomes: [Outcome]) -> (i128, i128) {
  (total(outcomes, each => each.duplicates), total(outcomes, each => each.reads))
}

type Power = Int where 0 <= it <= 60

// These classes can differ by more than a float's 16 digits, as can the reads and their molecules.
test "every percentage is true of the trials' exact counts" (
  powers: (Power, Power, Power),
  cycles: Power,
) {
  counts: List<Int> = [1 << powers.0, 1 << powers.1, 1 << powers.2]
  plan = Plan {
    ..plan_of(
      [class("a", counts[0], 1.0), class("b", counts[1], 0.0), class("c", counts[2], 0.0, 1.0)],
      copies: 1 << 62,
    ),
    reads: Quantity(Int.max_value()),
    cycles: [cycles],
    trials: 3,
    sequencing: Sequencing { required_molecules: 0 },
  }

  trials = List.filled_by(3, number => run_trial(plan, number, cycles))
  all = trials.flat_map(outcomes => outcomes)
  var shares: List<(i128, i128)> = [duplicate_share(all)]
  for i, count in counts {
    own = trials.map(outcomes => outcomes[i])
    shares.push((count, counts.sum()))
    shares.push((total(own, each => each.reads), total(all, each => each.reads)))
    shares.push(duplicate_share(own))
  }

  expect_shares(plan, shares + [duplicate_share(all)])

  before = total(all, each => each.before_cleanup)
  supplied = i128(1 << 62) * 3
  shares.push((supplied - (before - i128(counts.sum()) * 3), supplied))
  shares.push((before - total(all, each => each.yield), before))
  expect_shares(Plan { ..plan, required_yield: Quantity(counts.sum() + (1 << 62)) }, shares)
}
