// The command: it reads the options, runs the elections and prints the report.
import cli
import io
import ./cluster
import ./conditions { Conditions }
import ./faults { Faults, Percent }
import ./report
import ./ring { Number, Ring, RingError }
import ./selection { Samples, SizeError }
import ./survey { Survey }
import ./survey_report
import ./trace { Detail }
import ./voter { Algorithm }

const default_samples = 100

// Runs leader elections around a ring of numbered nodes, on a simulated network.
// To compare their costs over many rings of each size, try: elect --survey 4 8 64
data Options {
  numbers: List<Number>,  // the nodes' numbers, in clockwise order, or a survey's sizes
  algorithms: List<Algorithm>,  // run this one, and not all three
  loss: Percent = 10,  // how many packets are lost
  repeat: Percent = 10,  // how many of the other packets arrive twice
  crash: Percent = 2,  // how many of a node's steps end in a crash
  seed: Int = 1,  // the same seed gives the same faults and shuffles
  brief: Bool,  // leave out the drawings and explanations, or a survey's best and worst rings
  trace: Bool,  // also list every packet, decision and crash
  textbook: Bool,  // leave the leader's announcement out of the message totals, as a textbook does
  survey: Bool,  // try many rings of each size that's given (1 to 1000)
  samples: Samples?,  // how many shuffled rings a survey tries above size 8 (100 by default)
  list: Bool,  // also list every ring of a survey, with its messages+retries
}

Options is cli.Cli {
  numbers as "NUMBER",
  algorithms as "-a --algorithm",
  loss as "--loss PERCENT",
  repeat as "--repeat PERCENT",
  crash as "--crash PERCENT",
  samples as "--samples K"
}

fn Options.conditions(self) -> Conditions {
  Conditions {
    faults: Faults { loss: @loss, repeat: @repeat, crash: @crash },
    seed: @seed,
    counting: if @textbook { :textbook } else { :everything },
  }
}

fn Options.detail(self) -> Detail {
  if @trace { :full } else { :outline }
}

fn Options.chosen_algorithms(self) -> List<Algorithm> {
  Algorithm.all.filter(algorithm => @algorithms.is_empty() or @algorithms.has(algorithm))
}

fn main() -> u8 {
  options = cli.read<Options>("elect") catch e { return refuse(e) }
  if options.survey { run_survey(options) } else { run_ring(options) }
}

// Names a node's number or a survey's size that isn't an Int, since cli's own message wouldn't say
// which one it is.
fn refuse(error: cli.Error) -> u8 {
  if "{error.name}" != "NUMBER" { return cli.report(error) }
  position = error.position else return cli.report(error)
  arguments = Env.args()
  word: Text = "{arguments[position]}"
  options_end = arguments.find_where(argument => argument == "--") else arguments.size
  if arguments[..options_end].any(argument => argument == "--survey") {
    io.report(2, "elect: {SizeError.invalid(word)}")
  } else {
    io.report(2, "elect: {RingError.invalid(word)}")
  }
}

fn run_ring(options: Options) -> u8 {
  if options.samples is not none { return io.report(2, "elect: --samples needs --survey") }
  if options.list { return io.report(2, "elect: --list needs --survey") }
  ring = Ring(options.numbers) catch e { return io.report(2, "elect: {e}") }
  conditions = options.conditions()
  report.print_setup(ring, conditions)
  if not options.brief { report.print_legend() }

  var costs = List<List<Text>>()
  for algorithm in options.chosen_algorithms() {
    election = cluster.elect(algorithm, ring, conditions.faults, conditions.seed, options.detail())
    if not options.brief { report.print_phases(election, conditions.counting) }
    if options.trace { report.print_trace(election, conditions.counting) }
    costs.push(report.cost_row(election, conditions.counting))
  }

  report.print_costs(costs)
  0
}

fn run_survey(options: Options) -> u8 {
  if options.trace {
    return io.report(2, "elect: --trace can't be used with --survey")
  }

  sizes = selection.sizes_of(options.numbers) catch e { return io.report(2, "elect: {e}") }
  survey_report.print_setup(options.numbers, options.conditions())
  for size in sizes {
    samples = options.samples else default_samples
    results = Survey(size, samples, options.chosen_algorithms(), options.conditions())
    survey_report.print_summary(results)
    if not options.brief { survey_report.print_extremes(results) }
    if options.list { survey_report.print_list(results) }
  }

  0
}
