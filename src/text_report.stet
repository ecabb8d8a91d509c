// Writes a study as tables and sentences, for a person.
import printf
import unicode { Align }
import ./depth { DepthSummary }
import ./enzyme { EnzymeFactor }
import ./numbers { format_mean, format_percent, format_percent_of_reads }
import ./plan { Plan, has_too_few_molecules, starting_molecules }
import ./reagents { copies_allowed, scarcest_reagent }
import ./study { Fallback, Study, meets_share, trials_needed }
import ./summary { Summary, Totals, balance_of }

pub fn as_text(plan: Plan, study: Study, enzyme: EnzymeFactor?, fallback: Fallback?) -> Text {
  recommended = study.summaries.first_where(summary => study.recommended_cycles == summary.cycles)
  detailed = recommended else study.summaries[study.summaries.size - 1]
  var sections: List<Text> = [
    first_line(plan, enzyme),
    cycles_table(plan, study.summaries),
    "Classes after {detailed.cycles.with_noun("cycle")}:\n",
    classes_table(plan, detailed),
    if recommended is some(summary) {
      recommendation(plan, summary)
    } else {
      shortfall(plan, detailed)
    },
  ]

  if not study.depths.is_empty() {
    sections.push("Reading after {detailed.cycles.with_noun("cycle")}:\n")
    sections.push(depths_table(plan, study.depths))
    sections.push(depth_verdict(plan, study, fallback))
  }

  sections.join("\n") + trials_warning(plan)
}

fn first_line(plan: Plan, enzyme: EnzymeFactor?) -> Text {
  opening = "Means of {plan.trials.with_noun("trial")}, with seed {plan.seed}"
  factor = enzyme else return "{opening}:\n"
  "{opening} and enzyme factor {factor.text().without_trailing_zeros()}:\n"
}

fn cycles_table(plan: Plan, summaries: [Summary]) -> Text {
  headings = [
    "Cycles", "Yield", "Enough in", "Reads", "Duplicates", "Dup. rate", "Lost classes",
    "Extra tags",
  ]
  var rows: List<List<Text>> = [headings.map(heading => Text(heading))]
  for summary in summaries {
    mean = summary.totals.means()
    rows.push([
      "{summary.cycles}",
      format_mean(mean.yield),
      "{summary.trials_reaching_yield}/{plan.trials}",
      format_mean(mean.reads),
      format_mean(mean.duplicates),
      duplicate_rate(summary.totals),
      format_mean(summary.mean_lost_classes),
      format_mean(mean.extra_tags),
    ])
  }

  unicode.format_table(rows, [Align.right; 8])
}

fn classes_table(plan: Plan, summary: Summary) -> Text {
  var rows: List<List<Text>> = [["Class", "Yield", "Of start", "Of reads", "Dup. rate", "Lost in"]]
  starting = starting_molecules(plan)
  for i, class in summary.classes {
    rows.push([
      class.name,
      format_mean(class.totals.per_trial(class.totals.yield)),
      format_percent(Int(plan.classes[i].count), starting),
      format_percent_of_reads(class.totals.reads, summary.totals),
      duplicate_rate(class.totals),
      "{class.trials_lost}/{plan.trials}",
    ])
  }

  unicode.format_table(rows, [:left, :right, :right, :right, :right, :right])
}

fn depths_table(plan: Plan, depths: [DepthSummary]) -> Text {
  headings = [
    "Depth", "Reads", "Molecules", "Dup. rate", "Lost classes", "Extra tags", "Molecules met",
    "Dup. met", "Classes met", "Passed",
  ]
  var rows: List<List<Text>> = [headings.map(heading => Text(heading))]
  for tried in depths {
    mean = tried.totals.means()
    rows.push([
      tried.depth.with_commas(),
      format_mean(mean.reads),
      format_mean(mean.molecules_read),
      duplicate_rate(tried.totals),
      format_mean(tried.mean_lost_classes),
      format_mean(mean.extra_tags),
      "{tried.trials_meeting.molecules}/{plan.trials}",
      "{tried.trials_meeting.duplicates}/{plan.trials}",
      "{tried.trials_meeting.classes}/{plan.trials}",
      "{tried.trials_passing}/{plan.trials}",
    ])
  }

  unicode.format_table(rows, [Align.right; 10])
}

fn recommendation(plan: Plan, summary: Summary) -> Text {
  "Recommended: {summary.cycles.with_noun("cycle")}, "
    + "the fewest tested that reach {yield_requirement(plan)}.\n"
}

fn shortfall(plan: Plan, most_cycles: Summary) -> Text {
  verdict = "No recommendation: no tested count reaches {yield_requirement(plan)}.\n"
  most = starting_molecules(plan) + copies_allowed(plan.reagents)
  if most >= Int(plan.required_yield) { return verdict + what_limits(plan, most_cycles) }
  verdict + "More cycles can't help: the reagents run out at {most.with_noun("molecule")}.\n"
}

// Says how far the reagents and the cleanup hold the yield back.
fn what_limits(plan: Plan, summary: Summary) -> Text {
  balance = balance_of(plan, summary)
  reagent = scarcest_reagent(plan.reagents)
  supplied = i128(Int(reagent.amount)) * plan.trials
  unused = supplied - balance.copies * reagent.per_copy
  left = if supplied == 0 { "0.0%" } else { format_percent(unused, supplied) }
  loss = format_percent(balance.removed, balance.starting + balance.copies)
  name = printf.replace_control_chars(reagent.name)
  "After {summary.cycles.with_noun("cycle")}, the scarcest reagent ({name}) has {left} left, "
    + "and cleanup loses {loss} of the molecules.\n"
}

fn depth_verdict(plan: Plan, study: Study, fallback: Fallback?) -> Text {
  depth = study.recommended_depth else return depth_shortfall(plan, fallback)
  verdict = "Recommended depth: {depth.with_commas()}, "
    + "the least tested that passes in {share_of_trials(plan)}.\n"
  planned = study.depths.first_where(tried => tried.depth == Int(plan.reads))
    else panic("the plan's own reads are always tried")
  if meets_share(planned.trials_passing, plan.trials, plan.required_share) { return verdict }
  verdict
    + "Warning: the planned depth of {planned.depth.with_commas()} "
    + "passes in only {planned.trials_passing}/{plan.trials} trials.\n"
}

fn depth_shortfall(plan: Plan, fallback: Fallback?) -> Text {
  verdict = "No recommended depth: no tested depth passes in {share_of_trials(plan)}.\n"
  if has_too_few_molecules(plan) {
    return verdict + "No depth can help: the plan starts with too few molecules.\n"
  }

  found = fallback else return verdict
  verdict
    + "With {found.cycles.with_noun("cycle")}, a depth of {found.depth.with_commas()} "
    + "passes in {found.trials_passing}/{plan.trials} trials.\n"
}

fn trials_warning(plan: Plan) -> Text {
  needed = trials_needed(plan.required_share) else return ""
  if plan.trials >= needed { return "" }
  "Warning: a share of {required_percent(plan)} needs at least {needed.with_commas()} trials, "
    + "and this run had {plan.trials.with_commas()}.\n"
}

fn yield_requirement(plan: Plan) -> Text {
  "a yield of {Int(plan.required_yield).with_commas()} in {share_of_trials(plan)}"
}

fn share_of_trials(plan: Plan) -> Text { "{required_percent(plan)} of trials" }

fn required_percent(plan: Plan) -> Text {
  "{(plan.required_share * 100).text().without_trailing_zeros()}%"
}

fn duplicate_rate(totals: Totals) -> Text { format_percent_of_reads(totals.duplicates, totals) }
