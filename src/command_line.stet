// Reads the command line, and either refuses it or says what to run. Nothing here prints.
import cli
import ./conditions { Conditions }
import ./faults { Faults, Percent }
import ./ring { Number, Ring, RingError }
import ./selection { RingSize, Samples, SizeError }
import ./trace { Detail }
import ./voter { Algorithm }

pub type Command = plain(PlainRun) | survey(SurveyRun)

pub data PlainRun {
  ring: Ring,
  algorithms: List<Algorithm>,
  conditions: Conditions,
  is_brief: Bool,
  detail: Detail,
}

pub data SurveyRun {
  sizes: List<RingSize>,
  samples: Samples,
  algorithms: List<Algorithm>,
  conditions: Conditions,
  is_brief: Bool,
  lists_rings: Bool,
}

// What can be wrong with a command line, beyond what cli reports by itself.
pub type Refusal =
  | bad_number(word: Text)
  | bad_ring(RingError)
  | bad_sizes(SizeError)
  | samples_without_survey
  | list_without_survey
  | trace_in_survey

pub Refusal is Shown {
  fn text(self) -> LogLine {
    match self {
      :bad_number(word) =>
        "a node's number must be an integer from {Int.min_value()} to {Int.max_value()}, not {word}"
      :bad_ring(error) => "{error}"
      :bad_sizes(error) => "{error}"
      :samples_without_survey => "--samples needs --survey"
      :list_without_survey => "--list needs --survey"
      :trace_in_survey => "--trace can't be used with --survey"
    }
  }
}

const default_samples = 100

// Runs leader elections around a ring of numbered nodes, on a simulated network.
// To compare their costs over many rings of each size, try: elect --survey 4 8 64
data Options {
  numbers: List<Number>,  // the nodes' numbers, in clockwise order, or a survey's sizes
  algorithms: List<Algorithm>,  // run this one, and not all three
  loss: Percent = 10,  // how many packets are lost
  repeat: Percent = 10,  // how many of the other packets arrive twice
  crash: Percent = 2,  // how many of a node's steps end in a crash
  seed: Int = 1,  // the same seed gives the same faults and shuffles
  brief: Bool,  // leave out the drawings and explanations, or a survey's best and worst rings
  trace: Bool,  // also list every packet, decision and crash
  textbook: Bool,  // leave the leader's announcement out of the message totals, as a textbook does
  survey: Bool,  // try many rings of each size that's given (1 to 1000)
  samples: Samples?,  // how many shuffled rings a survey tries above size 8 (100 by default)
  list: Bool,  // also list every ring of a survey, with its messages+retries
}

Options is cli.Cli {
  numbers as "NUMBER",
  algorithms as "-a --algorithm",
  loss as "--loss PERCENT",
  repeat as "--repeat PERCENT",
  crash as "--crash PERCENT",
  samples as "--samples K"
}

fn Options.conditions(self) -> Conditions {
  Conditions {
    faults: Faults { loss: @loss, repeat: @repeat, crash: @crash },
    seed: @seed,
    counting: if @textbook { :textbook } else { :everything },
  }
}

fn Options.chosen_algorithms(self) -> List<Algorithm> {
  Algorithm.all.filter(algorithm => @algorithms.is_empty() or @algorithms.has(algorithm))
}

// Fails with a Refusal, or with a cli.Error, which may only be a request for help.
pub fn read_command() -> Command {
  options = cli.read<Options>("elect") catch error {
    if bad_operand(error) is some(refusal) { fail refusal }
    fail error
  }

  if options.survey { :survey(options.survey_run()) } else { :plain(options.plain_run()) }
}

fn Options.plain_run(self) -> PlainRun {
  if @samples is not none { fail Refusal.samples_without_survey }
  if @list { fail Refusal.list_without_survey }
  ring = Ring(@numbers) catch error { fail Refusal.bad_ring(error) }
  PlainRun {
    ring,
    algorithms: @chosen_algorithms(),
    conditions: @conditions(),
    is_brief: @brief,
    detail: if @trace { :full } else { :outline },
  }
}

fn Options.survey_run(self) -> SurveyRun {
  if @trace { fail Refusal.trace_in_survey }
  sizes = selection.sizes_of(@numbers) catch error { fail Refusal.bad_sizes(error) }
  SurveyRun {
    sizes,
    samples: @samples else default_samples,
    algorithms: @chosen_algorithms(),
    conditions: @conditions(),
    is_brief: @brief,
    lists_rings: @list,
  }
}

// Names a node's number or a survey's size that isn't an Int, since cli's own message wouldn't say
// which one it is. Returns none for any other error.
fn bad_operand(error: cli.Error) -> Refusal? {
  if "{error.name}" != "NUMBER" { return none }
  word: Text = "{Env.args()[try error.position]}"
  if asks_for_survey() { :bad_sizes(:invalid(word)) } else { :bad_number(word) }
}

// When cli rejects a word, it gives no Options, and --survey may come after that word. So this has
// to look at the raw arguments. Those after `--` are operands, however they're spelled.
fn asks_for_survey() -> Bool {
  arguments = Env.args()
  options_end = arguments.find_where(argument => argument == "--") else arguments.size
  arguments[..options_end].any(argument => argument == "--survey")
}
