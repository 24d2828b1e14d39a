// The trace shows when a message is held, and when it's released.
import server/scenarios
import ../faults { Faults }
import ../inputs { Rate }
import ../voter { Algorithm }
import ./tool { expect_sample, fault_options, no_faults, traced_report, with_tool }

const held_nomination: [u8] = embed "../../test/traces/held_nomination.txt"
const held_through_crashes: [u8] = embed "../../test/traces/held_through_crashes.txt"
const held_both_ways: [u8] = embed "../../test/traces/held_both_ways.txt"
const held_without_faults: [u8] = embed "../../test/traces/held_without_faults.txt"

fn expect_trace(arguments: Str, expected: [u8]) {
  expect_sample("{arguments} --brief --trace", expected)
}

test "a node holds its own nomination, and wins when it's released" with scenarios {
  expect_trace("3 7 1 8 2 -a chang-roberts", held_nomination)
}

test "held messages outlast a crash, and are released lowest first" with scenarios {
  expect_trace(
    "4 3 2 1 -a chang-roberts --loss 20 --repeat 30 --crash 15 --seed 220",
    held_through_crashes,
  )
}

test "messages are held in both directions" with scenarios {
  expect_trace(
    "2 3 1 -a hirschberg-sinclair --loss 20 --repeat 10 --crash 0 --seed 432",
    held_both_ways,
  )
}

test "a message can be held even with no faults" with scenarios {
  expect_trace("3 1 2 -a peterson --textbook {no_faults} --seed 5", held_without_faults)
}

// Works out a trace's waits from the order of its `received` lines, ignoring any that it shows.
fn with_waits(lines: [Str]) -> List<Text> {
  var expected = List<Text>()
  var links = Map<Text, Map<Int, Text>>()  // what has come on each link, by its serial
  for line in lines {
    if line.starts_with("released ") { continue }
    if not line.starts_with("received ") {
      expected.push(line)
      continue
    }

    plain = line.cut_text(", and holds it").0
    (time_and_node, some(letter)) =
      plain.trim_prefix("received ").cut_text(" gets ") else panic("a node gets a letter")
    (way, some(rest)) = letter.cut('#') else panic("a letter has a tag")
    serial = rest.cut(' ').0.to_int() else panic("a tag has a serial")
    node = time_and_node.cut_last(' ').1 else panic("a line has its node")
    edit come = links.get_or_insert("{way} to {node}", Map())
    come[serial] = letter

    var first_gap = 0
    while come.has(first_gap) { first_gap += 1 }
    if first_gap < serial {
      expected.push("{plain}, and holds it, as {way}#{first_gap} hasn't come")
    } else {
      expected.push(plain)
      for later in serial + 1..first_gap {
        held = come.get(later) else panic("it's before the first gap")
        expected.push("released {time_and_node} takes up {held}")
      }
    }
  }

  expected
}

test "a trace shows every wait, and releases each held message once, when its turn comes" (
  algorithm: Algorithm,
  first: i8,
  others: [i8; 7],
  loss: Rate,
  repeat: Rate,
  crash: Rate,
  seed: Int,
) with scenarios {
  faults = fault_options(Faults { loss, repeat, crash }, seed)
  with_tool(() => {
    output = traced_report(algorithm, inputs.ring_numbers(first, others), faults)
    lines = output.lines()
    expect lines.join("\n") == with_waits(lines).join("\n")
    expect lines.count(line => line.starts_with("released "))
      == lines.count(line => line.contains(", and holds it, "))
  })
}
