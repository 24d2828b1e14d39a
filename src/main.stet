// The command: it runs the elections that the command line asks for, and prints the report.
import cli
import io
import ./cluster
import ./command_line { PlainRun, Refusal, SurveyRun }
import ./conditions { Conditions }
import ./report
import ./survey { Survey }
import ./survey_report

fn main() -> u8 {
  command = command_line.read_command() catch e {
    return match e {
      cli.Error(error) => cli.report(error)
      Refusal(refusal) => io.report(2, "elect: {refusal}")
    }
  }

  match command {
    :plain(run) => run_ring(run)
    :survey(run) => run_survey(run)
  }

  0
}

fn run_ring(run: PlainRun) {
  Conditions { faults, seed, counting } = run.conditions
  report.print_setup(run.ring, run.conditions)
  if not run.is_brief { report.print_legend() }

  var costs = List<List<Text>>()
  for algorithm in run.algorithms {
    election = cluster.elect(algorithm, run.ring, faults, seed, run.detail)
    if not run.is_brief { report.print_phases(election, counting) }
    if run.detail == :full { report.print_trace(election, counting) }
    costs.push(report.cost_row(election, counting))
  }

  report.print_costs(costs)
}

fn run_survey(run: SurveyRun) {
  survey_report.print_setup(run.sizes, run.conditions)
  for size in run.sizes {
    results = Survey(size, run.samples, run.algorithms, run.conditions)
    survey_report.print_summary(results)
    if not run.is_brief { survey_report.print_extremes(results) }
    if run.lists_rings { survey_report.print_list(results) }
  }
}
