// What the tests in this folder share. They run the real main, on a simulated machine.
import server/scenarios { CommandResult, run_command }
import ../faults { Faults }
import ../main
import ../voter { Algorithm }

pub const no_faults = "--loss 0 --repeat 0 --crash 0"

pub fn operands(numbers: [Int]) -> Text { numbers.map(number => "{number}").join(" ") }

pub fn algorithm_option(algorithm: Algorithm) -> Text { "-a {algorithm.name.replace("_", "-")}" }

pub fn fault_options(faults: Faults, seed: Int) -> Text {
  "--loss {faults.loss} --repeat {faults.repeat} --crash {faults.crash} --seed {seed}"
}

pub fn counting_option(is_textbook: Bool) -> Str {
  if is_textbook { "--textbook" } else { "" }
}

// Starts a machine on which the scene can run any number of commands.
pub fn with_tool(scene: fn()) { scenarios.run(main.main, autostart: false, scene) }

// Runs one command on a machine of its own, and checks all that it prints.
pub fn expect_report(arguments: Str, stdout: Str) {
  with_tool(() => { expect run_command(arguments) == CommandResult { stdout } })
}

// The same, for a report that's embedded from a file in test/.
pub fn expect_sample(arguments: Str, sample: [u8]) {
  expect_report(arguments, sample.utf8() else panic("a sample is text"))
}

// Returns what a plain run of one algorithm prints. Call it inside `with_tool`.
pub fn report_on(algorithm: Algorithm, numbers: [Int], options: Str) -> Text {
  run_command("{operands(numbers)} {algorithm_option(algorithm)} {options}").stdout
}

pub fn traced_report(algorithm: Algorithm, numbers: [Int], options: Str) -> Text {
  report_on(algorithm, numbers, "{options} --trace")
}

// The number just before the word "message" in a line.
pub fn messages_in(line: Str) -> Int {
  line.cut_text(" message").0.words().last()?.to_int() else panic("the line has a count")
}

// A plain run's report, on either side of the heading of its costs.
pub data Report { body: Text, costs_table: Text }

pub fn cut_at_costs(output: Str) -> Report {
  (body, some(costs_table)) =
    output.cut_text("\n\n== Costs ==\n") else panic("a report has its costs")
  Report { body, costs_table }
}

// One algorithm's row of the costs.
pub data Costs {
  leader: Int,
  messages: Int,
  retries: Int,
  acks: Int,
  lost: Int,
  repeated: Int,
  ignored: Int,
  crashes: Int,
}

pub fn Report.costs(self) -> List<Costs> {
  @costs_table.lines()[1..].map(row => {
    [leader, messages, retries, acks, lost, repeated, ignored, crashes] =
      row.words().filter_map(word => word.to_int()) else panic("a row has eight figures")
    Costs { leader, messages, retries, acks, lost, repeated, ignored, crashes }
  })
}

// The costs in a report on one algorithm.
pub fn Report.only_costs(self) -> Costs {
  [costs] = @costs() else panic("one algorithm ran")
  costs
}
