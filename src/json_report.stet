// Writes a study as JSON, for a program. Other programs rely on these names.
import json { Json }
import ./depth { DepthSummary, TrialsMeeting }
import ./enzyme { EnzymeFactor }
import ./plan { Plan }
import ./study { Study }
import ./summary { ClassSummary, Means, Summary }

pub fn as_json(plan: Plan, study: Study, enzyme: EnzymeFactor?) -> Text {
  var report = json.object().put("seed", plan.seed).put("trials", plan.trials)

  // The factor is written as a float so that it has no trailing zeros.
  if enzyme is some(factor) { report = report.put("enzyme_factor", F64(factor)) }
  report = report
    .put("recommended_cycles", study.recommended_cycles)
    .put("results", study.summaries.map(result_json))
  if plan.sequencing is not none {
    report = report
      .put("recommended_depth", study.recommended_depth)
      .put("depths", study.depths.map(depth_json))
  }

  json.pretty(report.finish()) + "\n"
}

// An item of `results`.
data ResultJson is Json {
  cycles: Int,
  trials_reaching_yield: Int,
  lowest_yield: Int,
  highest_yield: Int,
  mean: Means,
  mean_lost_classes: F64,
  classes: List<ClassJson>,
}

// An item of `depths`.
data DepthJson is Json {
  depth: Int,
  trials_passing: Int,
  trials_meeting: TrialsMeeting,
  mean: Means,
  mean_lost_classes: F64,
  classes: List<ClassJson>,
}

data ClassJson is Json { name: Str, mean: Means, trials_lost: Int }

fn result_json(summary: Summary) -> ResultJson {
  ResultJson {
    cycles: summary.cycles,
    trials_reaching_yield: summary.trials_reaching_yield,
    lowest_yield: summary.lowest_yield,
    highest_yield: summary.highest_yield,
    mean: summary.totals.means(),
    mean_lost_classes: summary.mean_lost_classes,
    classes: summary.classes.map(class_json),
  }
}

fn depth_json(tried: DepthSummary) -> DepthJson {
  DepthJson {
    depth: tried.depth,
    trials_passing: tried.trials_passing,
    trials_meeting: tried.trials_meeting,
    mean: tried.totals.means(),
    mean_lost_classes: tried.mean_lost_classes,
    classes: tried.classes.map(class_json),
  }
}

fn class_json(class: ClassSummary) -> ClassJson {
  ClassJson { name: class.name, mean: class.totals.means(), trials_lost: class.trials_lost }
}
