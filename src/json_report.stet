// Writes a study as JSON, for a program.
import json
import ./enzyme { EnzymeFactor }
import ./plan { Plan }
import ./study { Study }

pub fn as_json(plan: Plan, study: Study, enzyme: EnzymeFactor?) -> Text {
  var report = json.object().put("seed", plan.seed).put("trials", plan.trials)

  // The factor is written as a float so that it has no trailing zeros.
  if enzyme is some(factor) { report = report.put("enzyme_factor", F64(factor)) }
  report =
    report.put("recommended_cycles", study.recommended_cycles).put("results", study.summaries)
  if plan.sequencing is not none {
    report = report.put("recommended_depth", study.recommended_depth).put("depths", study.depths)
  }

  json.pretty(report.finish()) + "\n"
}
