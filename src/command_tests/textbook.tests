// --textbook leaves the announcement out of the message totals, in plain runs and in surveys.
import server/scenarios
import ../faults { Faults }
import ../inputs { Rate }
import ../voter { Algorithm }
import ./tool {
  Costs, cut_at_costs, expect_report, expect_sample, fault_options, no_faults, traced_report,
  with_tool,
}

test "the announcement is counted by default" with scenarios {
  expected = """
    Ring, clockwise: 8 7 6 5 4 3 2 1
    Faults: loss 0%, repeat 0%, crash 0%, seed 1

    == Costs ==
                         leader  messages  retries  acks  lost  repeated  ignored  crashes
    Chang-Roberts             8        44        0    44     0         0        0        0
    Hirschberg-Sinclair       8        72        0    72     0         0        0        0
    Peterson                  8        32        0    32     0         0        0        0

    """
  expect_report("--brief 8 7 6 5 4 3 2 1 {no_faults}", expected)
}

test "--textbook gives the book's worst case for Chang-Roberts" with scenarios {
  expected = """
    Ring, clockwise: 8 7 6 5 4 3 2 1
    Faults: loss 0%, repeat 0%, crash 0%, seed 1
    Counting: the announcement is left out

    == Costs ==
                         leader  messages  retries  acks  lost  repeated  ignored  crashes
    Chang-Roberts             8        36        0    44     0         0        0        0
    Hirschberg-Sinclair       8        64        0    72     0         0        0        0
    Peterson                  8        24        0    32     0         0        0        0

    """
  expect_report("--textbook --brief 8 7 6 5 4 3 2 1 {no_faults}", expected)
}

test "--textbook shows the announcement, and says that it isn't counted" with scenarios {
  expected = """
    Ring, clockwise: 3 1 2
    Faults: loss 0%, repeat 0%, crash 0%, seed 1
    Counting: the announcement is left out

    In the drawings, clockwise is to the right, and the two ends of a row are joined.
      o  the candidate starts here    +  it reaches this node    .  it doesn't
      x  it's eliminated here         @  this node carries it into the next phase

    == Chang-Roberts ==
    Each number goes clockwise until it meets a higher node.

    Phase 1: 3 candidates, 5 messages
           3   1   2
      3  ->o-->+-->+--  3 messages
      1    .   o-->x    1 message
      2  ->x   .   o--  1 message

      3 wins: it goes all the way around.
      1 is out: it's lower than node 2 (1 hop clockwise).
      2 is out: it's lower than node 3 (1 hop clockwise).

    Announcement: 3 messages, not counted
    Leader: node 3, known to 3 of 3 nodes
    Total: 5 messages, plus 0 retries

    == Peterson ==
    Each candidate goes clockwise to the next two active nodes. So each of those sees three
    candidates in a row, counting the one it carried, and keeps the middle one if it's highest.

    Phase 1: 3 candidates, 6 messages
           3   1   2
      3    o-->@-->+    2 messages
      1  ->+   o-->x--  2 messages
      2  ->x-->+   o--  2 messages

      3 goes on: no candidate beside it is higher, so node 1 takes it over.
      1 is out: it's lower than 3 (behind it) and 2 (ahead of it), so node 2 drops it and only relays.
      2 is out: it's lower than 3 (ahead of it), so node 3 drops it and only relays.

    Phase 2: 1 candidate, 3 messages
           3   1   2
      3  ->+-->o-->+--  3 messages

      3 wins: it goes all the way around.

    Announcement: 3 messages, not counted
    Leader: node 3, known to 3 of 3 nodes
    Total: 9 messages, plus 0 retries

    == Costs ==
                   leader  messages  retries  acks  lost  repeated  ignored  crashes
    Chang-Roberts       3         5        0     8     0         0        0        0
    Peterson            3         9        0    12     0         0        0        0

    """
  expect_report("3 1 2 --textbook -a chang-roberts -a peterson {no_faults}", expected)
}

test "with --textbook, a lone node's total is one message" with scenarios {
  expected = """
    Ring, clockwise: 5
    Faults: loss 0%, repeat 0%, crash 0%, seed 1
    Counting: the announcement is left out

    In the drawings, clockwise is to the right, and the two ends of a row are joined.
      o  the candidate starts here    +  it reaches this node    .  it doesn't
      x  it's eliminated here         @  this node carries it into the next phase

    == Chang-Roberts ==
    Each number goes clockwise until it meets a higher node.

    Phase 1: 1 candidate, 1 message
           5
      5  ->o--  1 message

      5 wins: it goes all the way around.

    Announcement: 1 message, not counted
    Leader: node 5, known to 1 of 1 node
    Total: 1 message, plus 0 retries

    == Costs ==
                   leader  messages  retries  acks  lost  repeated  ignored  crashes
    Chang-Roberts       5         1        0     2     0         0        0        0

    """
  expect_report("5 --textbook -a chang-roberts {no_faults}", expected)
}

test "with --textbook, the network's columns still cover the whole run" with scenarios {
  expected = """
    Ring, clockwise: 3 7 1 8 2
    Faults: loss 40%, repeat 30%, crash 20%, seed 7
    Counting: the announcement is left out

    == Costs ==
                         leader  messages  retries  acks  lost  repeated  ignored  crashes
    Chang-Roberts             8        10       65    32    48        20       23       19
    Hirschberg-Sinclair       8        55      321   169   225        94      126       50
    Peterson                  8        25      101    64    75        33       40       25

    """
  expect_report("3 7 1 8 2 --brief --textbook --loss 40 --repeat 30 --crash 20 --seed 7", expected)
}

const announcement: [u8] = embed "../../test/traces/announcement_through_a_crash.txt"

test "with --textbook, an announcement that a crash keeps back still costs a retry" with scenarios {
  expect_sample("2 7 -a peterson --textbook --trace --crash 20 --seed 27", announcement)
}

// What --textbook should make of a line of a report, above the costs.
fn textbook_line(line: Str, total: Int) -> Text {
  if line.starts_with("Faults: ") { return "{line}\nCounting: the announcement is left out" }
  if line.starts_with("Announcement: ") { return "{line}, not counted" }
  if line.starts_with("Total: ") and line.cut(',').1 is some(retries) {
    return "Total: {total.with_noun("message", "messages")},{retries}"
  }

  if line.starts_with("message ") and line.contains(" announcement(") {
    return "announce{line.trim_prefix("message ")}"
  }

  line
}

test "--textbook takes a message for each node off the total and the trace, and nothing else" (
  algorithm: Algorithm,
  first: i8,
  others: [i8; 5],
  rate: Rate,
  seed: Int,
) with scenarios {
  numbers = inputs.ring_numbers(first, others)
  faults = fault_options(Faults { loss: rate, repeat: rate, crash: rate }, seed)
  with_tool(() => {
    usual = cut_at_costs(traced_report(algorithm, numbers, faults))
    textbook = cut_at_costs(traced_report(algorithm, numbers, "{faults} --textbook"))
    total = usual.only_costs().messages - numbers.size
    expect textbook.only_costs() == Costs { ..usual.only_costs(), messages: total }
    expect textbook.body == usual.body.lines().map(line => textbook_line(line, total)).join("\n")

    // The totals still equal their lines in the trace.
    expect textbook.body.lines().count(line => line.starts_with("message ")) == total
    expect textbook.body.lines().count(line => line.starts_with("announce ")) == numbers.size
  })
}

test "--textbook gives the book's figures for Chang-Roberts on eight nodes" with scenarios {
  expected = """
    Survey of messages, sizes: 8
    Faults: loss 0%, repeat 0%, crash 0%, seed 1
    Counting: the announcement is left out

    == Size 8: every ring, 5040 in all ==
                         fewest  mean  most   cheapest on  mean retries
    Chang-Roberts            15  21.7    36  5003 of 5040           0.0
    Hirschberg-Sinclair      64  80.1    89     0 of 5040           0.0
    Peterson                 24  40.1    56    42 of 5040           0.0

    """
  expect_report("--survey 8 --brief --textbook {no_faults}", expected)
}

test "--textbook lowers a survey's totals and its list, and names the same rings" with scenarios {
  expected = """
    Survey of messages, sizes: 9 3 1
    Faults: loss 0%, repeat 0%, crash 0%, seed 1
    Counting: the announcement is left out

    == Size 9: 3 fixed rings, 0 shuffled ==
                         fewest  mean  most  cheapest on  mean retries
    Chang-Roberts            17     -    45            -             -
    Hirschberg-Sinclair     101     -   131            -             -
    Peterson                 27     -    63            -             -

    Chang-Roberts fewest: 9 1 2 3 4 5 6 7 8
    Chang-Roberts most: 9 8 7 6 5 4 3 2 1
    Hirschberg-Sinclair fewest: 9 1 2 3 4 5 6 7 8
    Hirschberg-Sinclair most: 9 1 6 2 8 3 7 4 5
    Peterson fewest: 9 1 2 3 4 5 6 7 8
    Peterson most: 9 1 6 2 8 3 7 4 5

    ring 9 1 2 3 4 5 6 7 8: 17+0 101+0 27+0
    ring 9 8 7 6 5 4 3 2 1: 45+0 101+0 27+0
    ring 9 1 6 2 8 3 7 4 5: 24+0 131+0 63+0

    == Size 3: every ring, 2 in all ==
                         fewest  mean  most  cheapest on  mean retries
    Chang-Roberts             5   5.5     6       2 of 2           0.0
    Hirschberg-Sinclair      23  23.0    23       0 of 2           0.0
    Peterson                  9   9.0     9       0 of 2           0.0

    Chang-Roberts fewest: 3 1 2
    Chang-Roberts most: 3 2 1
    Hirschberg-Sinclair fewest: 3 1 2
    Hirschberg-Sinclair most: 3 1 2
    Peterson fewest: 3 1 2
    Peterson most: 3 1 2

    ring 3 1 2: 5+0 23+0 9+0
    ring 3 2 1: 6+0 23+0 9+0

    == Size 1: every ring, 1 in all ==
                         fewest  mean  most  cheapest on  mean retries
    Chang-Roberts             1   1.0     1       1 of 1           0.0
    Hirschberg-Sinclair       2   2.0     2       0 of 1           0.0
    Peterson                  1   1.0     1       1 of 1           0.0

    Chang-Roberts fewest: 1
    Chang-Roberts most: 1
    Hirschberg-Sinclair fewest: 1
    Hirschberg-Sinclair most: 1
    Peterson fewest: 1
    Peterson most: 1

    ring 1: 1+0 2+0 1+0

    """
  expect_report("--textbook --survey 9 3 1 --samples 0 --list {no_faults}", expected)
}
