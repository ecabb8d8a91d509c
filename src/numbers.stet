// Writes means and percentages for a person to read.

// Something that happened in any trial is never shown as 0.
pub fn format_mean(mean: F64) -> Text {
  if mean == 0.0 {
    "0"
  } else if mean < 0.01 {
    "<0.01"
  } else if mean < 100.0 {
    mean.to_fixed(2)
  } else {
    mean.to_fixed(0).with_commas()
  }
}

// Only none is 0.0%, and only all is 100.0%, which takes whole numbers to judge. Given the number
// of `trials` that the two are totals of, it rounds as the ratio of their means in the JSON would.
pub fn format_percent(part: i128, whole: i128, trials: Int = 1) -> Text {
  if whole == 0 { return "-" }
  if 0 < 1000 * part < whole { return "<0.1%" }
  if 0 < 1000 * (whole - part) < whole { return ">99.9%" }
  percent = 100.0 * (F64(part) / F64(trials)) / (F64(whole) / F64(trials))
  "{percent.to_fixed(1)}%"
}
