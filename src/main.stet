// The command: it reads the options and prints the result.
import cli
import io
import ./ring { Number, Ring }

// Runs leader elections around a ring of numbered nodes.
data Options {
  numbers: List<Number>,  // the nodes' numbers, in clockwise order
}

Options is cli.Cli { numbers as "NUMBER" }

fn main() -> u8 {
  options = cli.read<Options>("elect") catch e { return cli.report(e) }
  ring = Ring(options.numbers) catch e { return io.report(2, "elect: {e}") }
  Console.print("Ring, clockwise: {ring.numbers.map(number => "{number}").join(" ")}")
  0
}
