// The drawings and explanations say what the model does of each candidate.
import server/scenarios
import ../faults { Faults }
import ../inputs { Rate }
import ../model
import ../voter { Algorithm }
import ./tool { expect_sample, fault_options, messages_in, no_faults, traced_report, with_tool }

const example: [u8] = embed "../../test/example.txt"
const wide_numbers: [u8] = embed "../../test/wide_numbers.txt"

test "a whole report draws and explains every phase" with scenarios {
  expect_sample("3 7 1 8 2 {no_faults}", example)
}

test "a drawing makes room for wide and negative numbers" with scenarios {
  expect_sample("4 -12 30 9 5 17 -a hirschberg-sinclair", wide_numbers)
}

// Reads the rivals in "7 is out: it's lower than node 8 (2 hops clockwise)." and its like.
fn rivals_in(verdict: Str) -> List<Int> {
  reasons = verdict.cut_text(" is out: it's lower than ").1 else return []
  reasons.cut_text(", so ").0.split_text(" and ").map(reason => {
    reason.trim_prefix("node ").cut(' ').0.to_int() else panic("a reason starts with its rival")
  })
}

// In Peterson, the position that keeps or drops the candidate: the next active one, if any.
fn judge_of(attempt: model.Attempt, attempts: [model.Attempt]) -> Int? {
  active = attempts.filter(other => other.phase == attempt.phase).map(other => other.origin)
  if active.size == 1 { return none }
  active.first_where(position => position > attempt.origin) else active[0]
}

// The model's mark for each node, with an arrowhead on each side that the candidate comes from.
fn expected_marks(numbers: [Int], attempt: model.Attempt, judge: Int?) -> List<Text> {
  var from_left = Set<Int>(), from_right = Set<Int>()
  for hop in 1..=attempt.clockwise_hops { from_left.add((attempt.origin + hop) % numbers.size) }
  for hop in 1..=attempt.counterclockwise_hops {
    from_right.add((attempt.origin - hop).floor_mod(numbers.size))
  }

  List.filled_by(numbers.size, position => {
    var mark = if from_left.has(position) or from_right.has(position) { '+' } else { '.' }
    if judge is none and attempt.rivals.has(numbers[position]) { mark = 'x' }
    if judge == position {
      mark = if attempt.is_eliminated() { 'x' } else { '@' }
    }

    if position == attempt.origin { mark = 'o' }
    left = if from_left.has(position) { ">" } else { "" }
    right = if from_right.has(position) { "<" } else { "" }
    "{left}{mark}{right}"
  })
}

const filler = ascii_set(" -0123456789")

// Reads the marks and their arrowheads in a row such as "  7  --+<--o-->+-->x   +<-  6 messages".
fn marks_in(row: Str) -> List<Text> {
  parts = row.cut_text(" message").0.split_in(filler)
  parts.filter(part => part != "").map(part => "{part}")
}

fn expect_report_matches_model(algorithm: Algorithm, numbers: [Int], faults: Str) {
  output = traced_report(algorithm, numbers, faults)
  lines = output.lines()
  sent = lines.filter(line => line.starts_with("message "))
  of_candidates =
    lines.filter(line => line.starts_with("  ") and line.words().first()?.to_int() is not none)
  rows = of_candidates.filter(line => line.contains(" message"))
  verdicts = of_candidates.filter(line => line.contains(": "))

  attempts = model.attempts(algorithm, numbers)
  expect rows.size == attempts.size and verdicts.size == attempts.size
  for index, attempt in attempts {
    expect rows[index].trim().starts_with("{attempt.candidate} ")
    expect messages_in(rows[index]) == attempt.messages
    tag = "({attempt.candidate}, phase {attempt.phase}"
    expect attempt.messages == sent.count(line => {
      ["{tag})", "{tag},", "nomination({attempt.candidate})"].any(part => line.contains(part))
    })

    expect verdicts[index].starts_with("  {attempt.candidate} ")
    expect rivals_in(verdicts[index]) == attempt.rivals

    judge = if algorithm == :peterson { judge_of(attempt, attempts) } else { none }
    expect marks_in(rows[index]) == expected_marks(numbers, attempt, judge)
    if judge is some(position) {
      expect verdicts[index].contains(", so node {numbers[position]} ")
    }

    if not attempt.is_eliminated() {
      is_last_phase = attempts.all(other => other.phase <= attempt.phase)
      expect verdicts[index].contains(if is_last_phase { " wins: " } else { " goes on: " })
    }

    start = "starts phase {attempt.phase} for candidate {attempt.candidate}"
    expect lines.count(line => line.ends_with(" node {numbers[attempt.origin]} {start}")) == 1
  }

  leader = numbers.max() else panic("a ring has a node")
  nodes = numbers.size.with_noun("node", "nodes")
  expect output.contains("\nLeader: node {leader}, known to {numbers.size} of {nodes}\n")
  expect lines.count(line => line.ends_with(" that {leader} is the leader")) == numbers.size
}

test "each printed row, verdict and start of a phase matches the model, and so does the leader" (
  algorithm: Algorithm,
  first: i8,
  others: [i8; 8],
  rate: Rate,
  seed: u16,
) with scenarios {
  faults = fault_options(Faults { loss: rate, repeat: rate, crash: rate }, seed)
  with_tool(
    () => expect_report_matches_model(algorithm, inputs.ring_numbers(first, others), faults)
  )
}

test "a ring may have one node, or two, or the most extreme numbers" with scenarios {
  (low, high) = (Int.min_value(), Int.max_value())
  rings: List<List<Int>> = [[low], [high, low], [0, low + 1, high, -1, low, high - 1]]
  (algorithm, numbers) = (each(Algorithm.all), rings[each(0..3)])
  with_tool(() => expect_report_matches_model(algorithm, numbers, "--seed {low}"))
}
