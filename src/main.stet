// The command: it reads the options, runs each election and prints the report.
import cli
import io
import ./cluster
import ./faults { Faults, Percent }
import ./report
import ./ring { Number, Ring }
import ./voter { Algorithm }

// Runs leader elections around a ring of numbered nodes, on a simulated network.
data Options {
  numbers: List<Number>,        // the nodes' numbers, in clockwise order
  algorithms: List<Algorithm>,  // run this one, and not all three
  loss: Percent = 10,           // how many packets are lost
  repeat: Percent = 10,         // how many of the other packets arrive twice
  crash: Percent = 2,           // how many of a node's steps end in a crash
  seed: Int = 1,                // the same seed gives the same faults
  brief: Bool,                  // leave out the drawings and explanations
  trace: Bool,                  // also list every packet, decision and crash
}

Options is cli.Cli {
  numbers as "NUMBER",
  algorithms as "-a --algorithm",
  loss as "--loss PERCENT",
  repeat as "--repeat PERCENT",
  crash as "--crash PERCENT"
}

fn main() -> u8 {
  options = cli.read<Options>("elect") catch e { return cli.report(e) }
  ring = Ring(options.numbers) catch e { return io.report(2, "elect: {e}") }
  faults = Faults { loss: options.loss, repeat: options.repeat, crash: options.crash }
  report.print_setup(ring, faults, options.seed)
  if not options.brief { report.print_legend() }

  var costs = List<List<Text>>()
  for algorithm in Algorithm.all {
    if not options.algorithms.is_empty() and not options.algorithms.has(algorithm) { continue }
    election = cluster.elect(algorithm, ring, faults, options.seed)
    if not options.brief { report.print_phases(election) }
    if options.trace { report.print_trace(election) }
    costs.push(report.cost_row(election))
  }

  report.print_costs(costs)
  0
}
