// Writes means and percentages for a person to read.
import ./summary { Totals }

// Something that happened in any trial is never shown as 0.
pub fn format_mean(mean: F64) -> Text {
  if mean == 0.0 {
    "0"
  } else if mean < 0.01 {
    "<0.01"
  } else if mean < 100.0 {
    mean.to_fixed(2)
  } else {
    mean.to_fixed(0).with_commas()
  }
}

pub fn format_percent(part: i128, whole: i128) -> Text {
  extreme_percent(part, whole) else rounded_percent(F64(part), F64(whole))
}

// Writes `reads` as a share of all the reads in these totals. The JSON has both as means, so this
// rounds as the ratio of those means does, which at a tie can differ from `format_percent`.
pub fn format_percent_of_reads(reads: i128, all: Totals) -> Text {
  extreme_percent(reads, all.reads)
    else rounded_percent(all.per_trial(reads), all.per_trial(all.reads))
}

// Only none is 0.0%, and only all is 100.0%, which takes whole numbers to judge. This returns none
// for a share that's safe to round.
fn extreme_percent(part: i128, whole: i128) -> Text? {
  if whole == 0 { return "-" }
  if 0 < 1000 * part < whole { return "<0.1%" }
  if 0 < 1000 * (whole - part) < whole { return ">99.9%" }
  none
}

fn rounded_percent(part: F64, whole: F64) -> Text { "{(100.0 * part / whole).to_fixed(1)}%" }
