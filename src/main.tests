// These tests run the real main on a simulated machine.
import server/scenarios { CommandResult, run_command }
import ./command_tests/tool {
  Costs, Report, counting_option, cut_at_costs, expect_report, fault_options, messages_in,
  no_faults, report_on, traced_report, with_tool,
}
import ./inputs { Rate }
import ./model
import ./narration

test "the highest and lowest numbers are accepted" with scenarios {
  expected = """
    Ring, clockwise: 9223372036854775807 -9223372036854775808
    Faults: loss 10%, repeat 10%, crash 2%, seed 1

    == Costs ==
                                      leader  messages  retries  acks  lost  repeated  ignored  crashes
    Chang-Roberts        9223372036854775807         5        4     7     2         2        2        1
    Hirschberg-Sinclair  9223372036854775807        12        5    14     2         2        2        1
    Peterson             9223372036854775807         8        2    11     3         3        3        0

    """
  expect_report("9223372036854775807 -9223372036854775808 --brief", expected)
}

test "the costs of all three algorithms are compared" with scenarios {
  expected = """
    Ring, clockwise: 1 2 3
    Faults: loss 0%, repeat 0%, crash 0%, seed 1

    == Costs ==
                         leader  messages  retries  acks  lost  repeated  ignored  crashes
    Chang-Roberts             3         8        0     8     0         0        0        0
    Hirschberg-Sinclair       3        26        0    26     0         0        0        0
    Peterson                  3        12        0    12     0         0        0        0

    """
  expect_report("1 2 3 {no_faults} --brief", expected)
}

test "only the chosen algorithms run" with scenarios {
  with_tool(() => {
    output = run_command("1 2 3 -a peterson -a chang-roberts").stdout
    expect output.contains("Peterson") and output.contains("Chang-Roberts")
    expect not output.contains("Hirschberg-Sinclair")
  })
}

test "each reported total equals the lines of its kind in the trace" (
  algorithm: Algorithm,
  first: i8,
  others: [i8; 5],
  rate: Rate,
  seed: u16,
) with scenarios {
  numbers = inputs.ring_numbers(first, others)
  faults = fault_options(Faults { loss: rate, repeat: rate, crash: rate }, seed)
  with_tool(() => {
    output = traced_report(algorithm, numbers, faults)
    lines = output.lines()
    costs = cut_at_costs(output).only_costs()
    expect costs == Costs {
      leader: numbers.max() else panic("a ring has a node"),
      messages: lines.count(line => line.starts_with("message ")),
      retries: lines.count(line => line.starts_with("retry ")),
      acks: lines.count(line => line.starts_with("ack ")),
      lost: lines.count(line => line.ends_with("[lost]")),
      repeated: lines.count(line => line.ends_with("[repeated]")),
      ignored: lines.count(line => line.starts_with("ignored ")),
      crashes: lines.count(line => line.starts_with("crash ")),
    }

    expect costs.messages == model.message_total(algorithm, numbers)

    // The report's other message totals agree with the trace too.
    sent = lines.filter(line => line.starts_with("message "))
    announced = sent.count(line => line.contains("announcement("))
    expect lines.filter(line => line.starts_with("Total: ")).map(messages_in) == [sent.size]
    expect output.contains(", plus {costs.retries.with_noun("retry", "retries")}\n")
    expect lines.filter(line => line.starts_with("Announcement: ")).map(messages_in) == [announced]
    for index, heading in lines.filter(line => line.starts_with("Phase ")) {
      phase = ", phase {index + 1}"
      expect messages_in(heading) == sent.count(line => {
        line.contains("{phase})") or line.contains("{phase},") or line.contains("nomination(")
      })
    }
  })
}

test "the printed trace is all of the election that the options ask for" (
  algorithm: Algorithm,
  first: i8,
  others: [i8; 4],
  loss: Rate,
  repeat: Rate,
  crash: Rate,
  seed: Int,
) with scenarios {
  ring = Ring(inputs.ring_numbers(first, others))
  events = cluster.elect(algorithm, ring, Faults { loss, repeat, crash }, seed, :full).trace.kept
  trace = events.map(event => narration.line(ring, event, :everything)).join("\n")
  faults = fault_options(Faults { loss, repeat, crash }, seed)
  with_tool(() => {
    output = traced_report(algorithm, ring.numbers, faults)
    expect output.contains("Faults: loss {loss}%, repeat {repeat}%, crash {crash}%, seed {seed}\n")
    expect output.contains(": trace ==\n{trace}\n\n== Costs ==")
  })
}

test "--trace adds the trace to a report, and changes nothing else" (
  algorithm: Algorithm,
  first: i8,
  others: [i8; 5],
  loss: Rate,
  repeat: Rate,
  crash: Rate,
  seed: Int,
  is_textbook: Bool,
) with scenarios {
  numbers = inputs.ring_numbers(first, others)
  options = "{fault_options(Faults { loss, repeat, crash }, seed)} {counting_option(is_textbook)}"
  with_tool(() => {
    traced = cut_at_costs(traced_report(algorithm, numbers, options))
    body = traced.body.cut_text("\n\n== {algorithm.title}: trace ==\n").0
    expect cut_at_costs(report_on(algorithm, numbers, options)) == Report { ..traced, body }
  })
}

// Reads the rivals in "7 is out: it's lower than node 8 (2 hops clockwise)." and its like.
fn rivals_in(verdict: Str) -> List<Int> {
  reasons = verdict.cut_text(" is out: it's lower than ").1 else return []
  reasons.cut_text(", so ").0.split_text(" and ").map(reason => {
    reason.trim_prefix("node ").cut(' ').0.to_int() else panic("a reason starts with its rival")
  })
}

// In Peterson, the position that keeps or drops the candidate: the next active one, if any.
fn judge_of(attempt: model.Attempt, attempts: [model.Attempt]) -> Int? {
  active = attempts.filter(other => other.phase == attempt.phase).map(other => other.origin)
  if active.size == 1 { return none }
  active.first_where(position => position > attempt.origin) else active[0]
}

// The model's mark for each node, with an arrowhead on each side that the candidate comes from.
fn expected_marks(numbers: [Int], attempt: model.Attempt, judge: Int?) -> List<Text> {
  var from_left = Set<Int>(), from_right = Set<Int>()
  for hop in 1..=attempt.clockwise_hops { from_left.add((attempt.origin + hop) % numbers.size) }
  for hop in 1..=attempt.counterclockwise_hops {
    from_right.add((attempt.origin - hop).floor_mod(numbers.size))
  }

  List.filled_by(numbers.size, position => {
    var mark = if from_left.has(position) or from_right.has(position) { '+' } else { '.' }
    if judge is none and attempt.rivals.has(numbers[position]) { mark = 'x' }
    if judge == position {
      mark = if attempt.is_eliminated() { 'x' } else { '@' }
    }

    if position == attempt.origin { mark = 'o' }
    left = if from_left.has(position) { ">" } else { "" }
    right = if from_right.has(position) { "<" } else { "" }
    "{left}{mark}{right}"
  })
}

const filler = ascii_set(" -0123456789")

// Reads the marks and their arrowheads in a row such as "  7  --+<--o-->+-->x   +<-  6 messages".
fn marks_in(row: Str) -> List<Text> {
  parts = row.cut_text(" message").0.split_in(filler)
  parts.filter(part => part != "").map(part => "{part}")
}

fn expect_report_matches_model(algorithm: Algorithm, numbers: [Int], faults: Str) {
  output = traced_report(algorithm, numbers, faults)
  lines = output.lines()
  sent = lines.filter(line => line.starts_with("message "))
  of_candidates =
    lines.filter(line => line.starts_with("  ") and line.words().first()?.to_int() is not none)
  rows = of_candidates.filter(line => line.contains(" message"))
  verdicts = of_candidates.filter(line => line.contains(": "))

  attempts = model.attempts(algorithm, numbers)
  expect rows.size == attempts.size and verdicts.size == attempts.size
  for index, attempt in attempts {
    expect rows[index].trim().starts_with("{attempt.candidate} ")
    expect messages_in(rows[index]) == attempt.messages
    tag = "({attempt.candidate}, phase {attempt.phase}"
    expect attempt.messages == sent.count(line => {
      ["{tag})", "{tag},", "nomination({attempt.candidate})"].any(part => line.contains(part))
    })

    expect verdicts[index].starts_with("  {attempt.candidate} ")
    expect rivals_in(verdicts[index]) == attempt.rivals

    judge = if algorithm == :peterson { judge_of(attempt, attempts) } else { none }
    expect marks_in(rows[index]) == expected_marks(numbers, attempt, judge)
    if judge is some(position) {
      expect verdicts[index].contains(", so node {numbers[position]} ")
    }

    if not attempt.is_eliminated() {
      is_last_phase = attempts.all(other => other.phase <= attempt.phase)
      expect verdicts[index].contains(if is_last_phase { " wins: " } else { " goes on: " })
    }

    start = "starts phase {attempt.phase} for candidate {attempt.candidate}"
    expect lines.count(line => line.ends_with(" node {numbers[attempt.origin]} {start}")) == 1
  }

  leader = numbers.max() else panic("a ring has a node")
  nodes = numbers.size.with_noun("node", "nodes")
  expect output.contains("\nLeader: node {leader}, known to {numbers.size} of {nodes}\n")
  expect lines.count(line => line.ends_with(" that {leader} is the leader")) == numbers.size
}

test "each printed row, verdict and start of a phase matches the model, and so does the leader" (
  algorithm: Algorithm,
  first: i8,
  others: [i8; 8],
  rate: Rate,
  seed: u16,
) with scenarios {
  faults = fault_options(Faults { loss: rate, repeat: rate, crash: rate }, seed)
  with_tool(
    () => expect_report_matches_model(algorithm, inputs.ring_numbers(first, others), faults)
  )
}

test "a ring may have one node, or two, or the most extreme numbers" with scenarios {
  (low, high) = (Int.min_value(), Int.max_value())
  rings: List<List<Int>> = [[low], [high, low], [0, low + 1, high, -1, low, high - 1]]
  (algorithm, numbers) = (each(Algorithm.all), rings[each(0..3)])
  with_tool(() => expect_report_matches_model(algorithm, numbers, "--seed {low}"))
}

test "Peterson's trace names one leader, though another node announces it" with scenarios {
  with_tool(() => {
    trace = run_command("3 7 1 8 2 -a peterson {no_faults} --brief --trace").stdout
    lines = trace.lines().filter(line => line.ends_with(" is the leader"))
    expect lines.size == 5 and lines[0].contains(" node 1 ")
    for line in lines { expect line.ends_with(" that 8 is the leader") }
  })
}

const example: [u8] = embed "../test/example.txt"

test "a whole report draws and explains every phase" with scenarios {
  with_tool(() => {
    result = run_command("3 7 1 8 2 {no_faults}")
    expect result.exit_code == 0 and result.stdout.bytes == example
  })
}

const held_nomination: [u8] = embed "../test/traces/held_nomination.txt"
const held_through_crashes: [u8] = embed "../test/traces/held_through_crashes.txt"
const held_both_ways: [u8] = embed "../test/traces/held_both_ways.txt"
const held_without_faults: [u8] = embed "../test/traces/held_without_faults.txt"

fn expect_trace(arguments: Str, expected: [u8]) {
  expect_report("{arguments} --brief --trace", expected.utf8() else panic("a sample is text"))
}

test "a node holds its own nomination, and wins when it's released" with scenarios {
  expect_trace("3 7 1 8 2 -a chang-roberts", held_nomination)
}

test "held messages outlast a crash, and are released lowest first" with scenarios {
  expect_trace(
    "4 3 2 1 -a chang-roberts --loss 20 --repeat 30 --crash 15 --seed 220",
    held_through_crashes,
  )
}

test "messages are held in both directions" with scenarios {
  expect_trace(
    "2 3 1 -a hirschberg-sinclair --loss 20 --repeat 10 --crash 0 --seed 432",
    held_both_ways,
  )
}

test "a message can be held even with no faults" with scenarios {
  expect_trace("3 1 2 -a peterson --textbook {no_faults} --seed 5", held_without_faults)
}

// Works out a trace's waits from the order of its `received` lines, ignoring any that it shows.
fn with_waits(lines: [Str]) -> List<Text> {
  var expected = List<Text>()
  var links = Map<Text, Map<Int, Text>>()  // what has come on each link, by its serial
  for line in lines {
    if line.starts_with("released ") { continue }
    if not line.starts_with("received ") {
      expected.push(line)
      continue
    }

    plain = line.cut_text(", and holds it").0
    (time_and_node, some(letter)) =
      plain.trim_prefix("received ").cut_text(" gets ") else panic("a node gets a letter")
    (way, some(rest)) = letter.cut('#') else panic("a letter has a tag")
    serial = rest.cut(' ').0.to_int() else panic("a tag has a serial")
    node = time_and_node.cut_last(' ').1 else panic("a line has its node")
    edit come = links.get_or_insert("{way} to {node}", Map())
    come[serial] = letter

    var first_gap = 0
    while come.has(first_gap) { first_gap += 1 }
    if first_gap < serial {
      expected.push("{plain}, and holds it, as {way}#{first_gap} hasn't come")
    } else {
      expected.push(plain)
      for later in serial + 1..first_gap {
        held = come.get(later) else panic("it's before the first gap")
        expected.push("released {time_and_node} takes up {held}")
      }
    }
  }

  expected
}

test "a trace shows every wait, and releases each held message once, when its turn comes" (
  algorithm: Algorithm,
  first: i8,
  others: [i8; 7],
  loss: Rate,
  repeat: Rate,
  crash: Rate,
  seed: Int,
) with scenarios {
  faults = fault_options(Faults { loss, repeat, crash }, seed)
  with_tool(() => {
    output = traced_report(algorithm, inputs.ring_numbers(first, others), faults)
    lines = output.lines()
    expect lines.join("\n") == with_waits(lines).join("\n")
    expect lines.count(line => line.starts_with("released "))
      == lines.count(line => line.contains(", and holds it, "))
  })
}
