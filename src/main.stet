// The command. Only this module reads or prints anything.
import cli
import io
import ./enzyme { EnzymeFactor, with_enzyme }
import ./json_report
import ./plan { Plan }
import ./plan_file
import ./reaction
import ./study
import ./summary
import ./text_report

// Simulates uneven copying of tagged DNA fragments, and recommends a number of cycles.
data Options {
  file: cli.FileOrDash,   // the plan, in JSON, or - for standard input
  seed: Int?,             // use this seed in place of the plan's
  enzyme: EnzymeFactor?,  // multiply efficiencies by FACTOR, stopping at 1; up to 3 decimal places
  json: Bool,             // print JSON, with each class's results for every cycle count
}

Options is cli.Cli { file as "PLAN", enzyme as "--enzyme FACTOR" }

const exit_no_recommendation: u8 = 1
const exit_bad_input: u8 = 2
const exit_output_lost: u8 = 3
const exit_no_depth: u8 = 4

// A plan beyond a limit is never simulated, even for those of its counts that are within it.
claim before summary.run_each_trial(simulated, cycles) {
  simulated.trials <= 100_000
    and simulated.cycles.has(cycles)
    and every tested in simulated.cycles { tested <= 100 }
}

claim never uses reaction.amplify except [summary.run_each_trial]

// A run has one study, of the plan with the command line's seed and enzyme factor.
claim before study.run_study(simulated) {
  not study.run_study called and any cli.read<Options>(_, _, _, _, _) returned options {
    any plan_file.parse(_) returned written {
      if options.enzyme is some(factor) {
        any with_enzyme(given, used) returned changed {
          identical(given, reseeded(written, options))
            and used == factor
            and identical(simulated, changed)
        }
      } else {
        identical(simulated, reseeded(written, options))
      }
    }
  }
}

// Either report is given that same plan, its study and that factor.
claim before text_report.as_text(reported, results, enzyme, _) {
  any study.run_study(simulated) returned studied {
    identical(reported, simulated) and identical(results, studied)
  } and any cli.read<Options>(_, _, _, _, _) returned options { enzyme == options.enzyme }
}

// The text's line about more cycles comes from that plan and study too.
claim before text_report.as_text(reported, results, _, fallback) {
  any study.find_fallback(searched, studied) returned found {
    identical(searched, reported) and identical(studied, results) and found == fallback
  }
}

claim before json_report.as_json(reported, results, enzyme) {
  any study.run_study(simulated) returned studied {
    identical(reported, simulated) and identical(results, studied)
  } and any cli.read<Options>(_, _, _, _, _) returned options { enzyme == options.enzyme }
}

spec fn reseeded(written: Plan, options: Options) -> Plan {
  Plan { ..written, seed: options.seed else written.seed }
}

fn main() -> u8 {
  options = cli.read<Options>("copycycles") catch e { return cli.report(e) }
  source = io.reader_or_stdin(options.file.path()).read_all() catch e {
    return io.report(exit_bad_input, "copycycles: {e}")
  }

  var chosen = plan_file.parse(source) catch e {
    return io.report(exit_bad_input, "copycycles: invalid plan: {e}")
  }

  if options.seed is some(seed) { chosen.seed = seed }
  if options.enzyme is some(factor) { chosen = with_enzyme(chosen, factor) }
  results = study.run_study(chosen)
  output = if options.json {
    json_report.as_json(chosen, results, options.enzyme)
  } else {
    text_report.as_text(chosen, results, options.enzyme, study.find_fallback(chosen, results))
  }

  io.write_stdout(output) catch e {
    return io.report(exit_output_lost, "copycycles: the report is incomplete: {e}")
  }

  if results.recommended_cycles is none { return exit_no_recommendation }
  if chosen.sequencing is not none and results.recommended_depth is none { return exit_no_depth }
  0
}
