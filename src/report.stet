// Writes a study as tables for a person, or as JSON for a program.
import json { Json }
import printf
import unicode { Align }
import ./plan { Plan, copies_allowed, scarcest_reagent, starting_molecules }
import ./study { Study }
import ./summary { Summary }

data JsonReport { seed: Int, trials: Int, recommended_cycles: Int?, results: List<Summary> }

JsonReport is Json { writes_null = true }

pub fn as_json(plan: Plan, study: Study) -> Text {
  report = JsonReport {
    seed: plan.seed,
    trials: plan.trials,
    recommended_cycles: study.recommended_cycles,
    results: study.summaries,
  }

  json.pretty(json.encode(report)) + "\n"
}

pub fn as_text(plan: Plan, study: Study) -> Text {
  recommended = study.summaries.first_where(summary => study.recommended_cycles == summary.cycles)
  detailed = recommended else study.summaries[study.summaries.size - 1]
  [
    "Means of {plan.trials.with_noun("trial")}, with seed {plan.seed}:\n",
    cycles_table(plan, study.summaries),
    "Classes after {detailed.cycles.with_noun("cycle")}:\n",
    classes_table(plan, detailed),
    if recommended is some(summary) {
      recommendation(plan, summary)
    } else {
      shortfall(plan, detailed)
    },
  ].join("\n")
}

fn cycles_table(plan: Plan, summaries: [Summary]) -> Text {
  headings = [
    "Cycles", "Yield", "Enough in", "Reads", "Duplicates", "Dup. rate", "Lost classes",
    "Extra tags",
  ]
  var rows: List<List<Text>> = [headings.map(heading => Text(heading))]
  for summary in summaries {
    rows.push([
      "{summary.cycles}",
      format_mean(summary.mean.yield),
      "{summary.trials_reaching_yield}/{plan.trials}",
      format_mean(summary.mean.reads),
      format_mean(summary.mean.duplicates),
      format_percent(summary.mean.duplicates, summary.mean.reads),
      format_mean(summary.mean_lost_classes),
      format_mean(summary.mean.extra_tags),
    ])
  }

  unicode.format_table(rows, [Align.right; 8])
}

fn classes_table(plan: Plan, summary: Summary) -> Text {
  var rows: List<List<Text>> = [["Class", "Yield", "Of start", "Of reads", "Dup. rate", "Lost in"]]
  starting = F64(starting_molecules(plan))
  for i, class in summary.classes {
    rows.push([
      class.name,
      format_mean(class.mean.yield),
      format_percent(F64(Int(plan.classes[i].count)), starting),
      format_percent(class.mean.reads, summary.mean.reads),
      format_percent(class.mean.duplicates, class.mean.reads),
      "{class.trials_lost}/{plan.trials}",
    ])
  }

  unicode.format_table(rows, [:left, :right, :right, :right, :right, :right])
}

fn recommendation(plan: Plan, summary: Summary) -> Text {
  "Recommended: {summary.cycles.with_noun("cycle")}, the fewest tested that reach {goal(plan)}.\n"
}

fn shortfall(plan: Plan, most_cycles: Summary) -> Text {
  verdict = "No recommendation: no tested count reaches {goal(plan)}.\n"
  most = starting_molecules(plan) + copies_allowed(plan.reagents)
  if most >= Int(plan.required_yield) { return verdict + what_limits(plan, most_cycles) }
  verdict + "More cycles can't help: the reagents run out at {most.with_noun("molecule")}.\n"
}

// Says how far the reagents and the cleanup hold the yield back.
fn what_limits(plan: Plan, summary: Summary) -> Text {
  balance = summary.balance
  reagent = scarcest_reagent(plan.reagents)

  // Subtracting as floats would lose the last few units of a large amount.
  supplied = i128(Int(reagent.amount)) * plan.trials
  unused = supplied - balance.copies * reagent.per_copy
  left = if supplied == 0 { "0.0%" } else { format_percent(F64(unused), F64(supplied)) }
  loss = format_percent(F64(balance.removed), F64(balance.starting + balance.copies))
  name = printf.replace_control_chars(reagent.name)
  "After {summary.cycles.with_noun("cycle")}, the scarcest reagent ({name}) has {left} left, "
    + "and cleanup loses {loss} of the molecules.\n"
}

fn goal(plan: Plan) -> Text {
  percent = (plan.required_share * 100).text().without_trailing_zeros()
  "a yield of {Int(plan.required_yield).with_commas()} in {percent}% of trials"
}

// Something that happened in any trial is never shown as 0.
fn format_mean(mean: F64) -> Text {
  if mean == 0.0 {
    "0"
  } else if mean < 0.01 {
    "<0.01"
  } else if mean < 100.0 {
    mean.to_fixed(2)
  } else {
    mean.to_fixed(0).with_commas()
  }
}

fn format_percent(part: F64, whole: F64) -> Text {
  if whole == 0.0 { return "-" }
  percent = 100.0 * part / whole
  if 0.0 < percent < 0.1 { "<0.1%" } else { "{percent.to_fixed(1)}%" }
}
