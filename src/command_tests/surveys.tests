// A survey's tables and lists, and how they follow from plain runs.
import server/scenarios { run_command }
import ../faults { Faults }
import ../inputs { Rate }
import ../voter { Algorithm }
import ./tool {
  algorithm_option, counting_option, cut_at_costs, expect_report, fault_options, no_faults,
  with_tool,
}

test "a survey has a table, and names the rings behind its extremes" with scenarios {
  expected = """
    Survey of messages, sizes: 4
    Faults: loss 0%, repeat 0%, crash 0%, seed 1

    == Size 4: every ring, 6 in all ==
                         fewest  mean  most  cheapest on  mean retries
    Chang-Roberts            11  12.3    14       6 of 6           0.0
    Hirschberg-Sinclair      32  33.3    36       0 of 6           0.0
    Peterson                 16  18.7    24       0 of 6           0.0

    Chang-Roberts fewest: 4 1 2 3
    Chang-Roberts most: 4 3 2 1
    Hirschberg-Sinclair fewest: 4 1 2 3
    Hirschberg-Sinclair most: 4 1 3 2
    Peterson fewest: 4 1 2 3
    Peterson most: 4 1 3 2

    """
  expect_report("--survey 4 {no_faults}", expected)
}

test "a brief survey has just the tables, in the order of the sizes" with scenarios {
  expected = """
    Survey of messages, sizes: 7 1 8
    Faults: loss 0%, repeat 0%, crash 0%, seed 1

    == Size 7: every ring, 720 in all ==
                         fewest  mean  most  cheapest on  mean retries
    Chang-Roberts            20  25.2    35   707 of 720           0.0
    Hirschberg-Sinclair      66  77.1    85     0 of 720           0.0
    Peterson                 28  41.4    42    16 of 720           0.0

    == Size 1: every ring, 1 in all ==
                         fewest  mean  most  cheapest on  mean retries
    Chang-Roberts             2   2.0     2       1 of 1           0.0
    Hirschberg-Sinclair       3   3.0     3       0 of 1           0.0
    Peterson                  2   2.0     2       1 of 1           0.0

    == Size 8: every ring, 5040 in all ==
                         fewest  mean  most   cheapest on  mean retries
    Chang-Roberts            23  29.7    44  5003 of 5040           0.0
    Hirschberg-Sinclair      72  88.1    97     0 of 5040           0.0
    Peterson                 32  48.1    64    42 of 5040           0.0

    """
  expect_report("--survey 7 1 8 --brief {no_faults}", expected)
}

test "with no shuffled rings, there are no averages" with scenarios {
  expected = """
    Survey of messages, sizes: 9 16
    Faults: loss 30%, repeat 10%, crash 2%, seed 7

    == Size 9: 3 fixed rings, 0 shuffled ==
                         fewest  mean  most  cheapest on  mean retries
    Chang-Roberts            26     -    54            -             -
    Hirschberg-Sinclair     110     -   140            -             -
    Peterson                 36     -    72            -             -

    Chang-Roberts fewest: 9 1 2 3 4 5 6 7 8
    Chang-Roberts most: 9 8 7 6 5 4 3 2 1
    Hirschberg-Sinclair fewest: 9 1 2 3 4 5 6 7 8
    Hirschberg-Sinclair most: 9 1 6 2 8 3 7 4 5
    Peterson fewest: 9 1 2 3 4 5 6 7 8
    Peterson most: 9 1 6 2 8 3 7 4 5

    == Size 16: 3 fixed rings, 0 shuffled ==
                         fewest  mean  most  cheapest on  mean retries
    Chang-Roberts            47     -   152            -             -
    Hirschberg-Sinclair     152     -   240            -             -
    Peterson                 64     -   160            -             -

    Chang-Roberts fewest: 16 1 2 3 4 5 6 7 8 9 10 11 12 13 14 15
    Chang-Roberts most: 16 15 14 13 12 11 10 9 8 7 6 5 4 3 2 1
    Hirschberg-Sinclair fewest: 16 1 2 3 4 5 6 7 8 9 10 11 12 13 14 15
    Hirschberg-Sinclair most: 16 1 9 2 13 3 10 4 15 5 11 6 14 7 12 8
    Peterson fewest: 16 1 2 3 4 5 6 7 8 9 10 11 12 13 14 15
    Peterson most: 16 1 9 2 13 3 10 4 15 5 11 6 14 7 12 8

    """
  expect_report("--survey 9 16 --samples 0 --loss 30 --seed 7", expected)
}

test "a list ends each size with the costs of every ring" with scenarios {
  expected = """
    Survey of messages, sizes: 3 11
    Faults: loss 0%, repeat 0%, crash 0%, seed 1

    == Size 3: every ring, 2 in all ==
                         fewest  mean  most  cheapest on  mean retries
    Hirschberg-Sinclair      26  26.0    26       0 of 2           0.0
    Peterson                 12  12.0    12       2 of 2           0.0

    Hirschberg-Sinclair fewest: 3 1 2
    Hirschberg-Sinclair most: 3 1 2
    Peterson fewest: 3 1 2
    Peterson most: 3 1 2

    ring 3 1 2: 26+0 12+0
    ring 3 2 1: 26+0 12+0

    == Size 11: 3 fixed rings, 0 shuffled ==
                         fewest  mean  most  cheapest on  mean retries
    Hirschberg-Sinclair     122     -   165            -             -
    Peterson                 44     -    88            -             -

    Hirschberg-Sinclair fewest: 11 1 2 3 4 5 6 7 8 9 10
    Hirschberg-Sinclair most: 11 1 7 2 10 3 8 4 9 5 6
    Peterson fewest: 11 1 2 3 4 5 6 7 8 9 10
    Peterson most: 11 1 7 2 10 3 8 4 9 5 6

    ring 11 1 2 3 4 5 6 7 8 9 10: 122+0 44+0
    ring 11 10 9 8 7 6 5 4 3 2 1: 122+0 44+0
    ring 11 1 7 2 10 3 8 4 9 5 6: 165+0 88+0

    """
  expect_report(
    "--survey 3 11 --samples 0 --list -a peterson -a hirschberg-sinclair {no_faults}",
    expected,
  )
}

test "a brief survey may have a list" with scenarios {
  expected = """
    Survey of messages, sizes: 3
    Faults: loss 0%, repeat 0%, crash 0%, seed 1

    == Size 3: every ring, 2 in all ==
              fewest  mean  most  cheapest on  mean retries
    Peterson      12  12.0    12       2 of 2           0.0

    ring 3 1 2: 12+0
    ring 3 2 1: 12+0

    """
  expect_report("--survey 3 --brief --list -a peterson -a peterson {no_faults}", expected)
}

test "a seed gives a survey its shuffles and its faults" with scenarios {
  expected = """
    Survey of messages, sizes: 9
    Faults: loss 10%, repeat 10%, crash 2%, seed 5

    == Size 9: 3 fixed rings, 4 shuffled ==
                         fewest   mean  most  cheapest on  mean retries
    Chang-Roberts            26   33.3    54       4 of 4          13.5
    Hirschberg-Sinclair     110  131.8   140       0 of 4          47.8
    Peterson                 36   54.0    72       0 of 4          16.5

    Chang-Roberts fewest: 9 1 2 3 4 5 6 7 8
    Chang-Roberts most: 9 8 7 6 5 4 3 2 1
    Hirschberg-Sinclair fewest: 9 1 2 3 4 5 6 7 8
    Hirschberg-Sinclair most: 9 1 6 2 8 3 7 4 5
    Peterson fewest: 9 1 2 3 4 5 6 7 8
    Peterson most: 9 1 6 2 8 3 7 4 5

    ring 9 1 2 3 4 5 6 7 8: 26+7 110+40 36+10
    ring 9 8 7 6 5 4 3 2 1: 54+21 110+41 36+10
    ring 9 1 6 2 8 3 7 4 5: 33+9 140+50 72+13
    ring 9 2 8 4 6 5 3 1 7: 38+20 122+49 54+16
    ring 9 2 5 1 7 3 6 8 4: 30+5 135+42 54+20
    ring 9 7 5 8 4 1 3 6 2: 35+15 135+51 54+17
    ring 9 3 2 4 7 1 8 5 6: 30+14 135+49 54+13

    """
  expect_report("--survey 9 --samples 4 --list --seed 5", expected)
}

// The lines of a survey that list its rings, as in "ring 3 1 2: 26+0 12+0".
fn list_in(output: Str) -> List<Text> {
  output.lines().filter(line => line.starts_with("ring ")).map(line => "{line}")
}

fn numbers_in(listed: Str) -> Str { listed.trim_prefix("ring ").cut(':').0 }

test "a size's shuffles depend on the seed, and not on the other sizes or options" with scenarios {
  with_tool(() => {
    rings = List.filled_by(3, run => {
      arguments = ["10", "9 10 --samples 2 --loss 40 -a peterson", "10 --samples 2 --seed 2"][run]
      listed = list_in(run_command("--survey {arguments} --list").stdout)
      listed.filter(line => line.starts_with("ring 10 ")).map(line => "{numbers_in(line)}")
    })

    expect rings[0].size == 103 and rings[1] == rings[0][..5]
    expect rings[2][..3] == rings[0][..3] and rings[2][3..].all(ring => not rings[0].has(ring))
  })
}

// What a plain run reports for one ring, with an item for each algorithm that it ran.
data PlainRun { numbers: Text, messages: List<Int>, retries: List<Int> }

fn plain_run(numbers: Str, options: Str) -> PlainRun {
  rows = cut_at_costs(run_command("{numbers} {options} --brief").stdout).costs()
  PlainRun {
    numbers,
    messages: rows.map(row => row.messages),
    retries: rows.map(row => row.retries),
  }
}

fn mean_of(figures: [Int]) -> Text {
  hundredths = 100 * figures.sum() / figures.size
  tenths = hundredths / 10 + Int(hundredths % 10 >= 5)
  "{tenths / 10}.{tenths % 10}"
}

// What should follow the table's headings, with one space between words.
fn expected_lines(algorithms: [Algorithm], runs: [PlainRun], averaged: [PlainRun]) -> List<Text> {
  var rows = List<Text>(), extremes = List<Text>()
  for column, algorithm in algorithms {
    best = runs.sorted_by(run => run.messages[column])[0]
    worst = runs.sorted_by(run => -run.messages[column])[0]
    extremes.push("{algorithm.title} fewest: {best.numbers}")
    extremes.push("{algorithm.title} most: {worst.numbers}")

    var mean = "-", rest = "- -"
    if not averaged.is_empty() {
      wins = averaged.count(run => run.messages.min() == run.messages[column])
      mean = mean_of(averaged.map(run => run.messages[column]))
      rest = "{wins} of {averaged.size} {mean_of(averaged.map(run => run.retries[column]))}"
    }

    rows.push("{algorithm.title} {best.messages[column]} {mean} {worst.messages[column]} {rest}")
  }

  listed = runs.map(run => {
    costs = List.filled_by(algorithms.size, at => "{run.messages[at]}+{run.retries[at]}")
    "ring {run.numbers}: {costs.join(" ")}"
  })

  rows + [""] + extremes + [""] + listed
}

// Sizes 5 to 8 have too many rings to run one by one here. test/survey.sh tries size 8.
type QuickSize = Int where 1 <= it <= 4 or 9 <= it <= 12
type FewSamples = Int where 0 <= it <= 4

test "every figure comes from what plain runs of the rings report" (
  size: QuickSize,
  samples: FewSamples,
  chosen: [Algorithm; 3],
  loss: Rate,
  repeat: Rate,
  crash: Rate,
  seed: Int,
  is_textbook: Bool,
) with scenarios {
  choices = chosen.map(algorithm_option).join(" ")
  faults = fault_options(Faults { loss, repeat, crash }, seed)
  options = "{choices} {counting_option(is_textbook)} {faults}"
  algorithms = Algorithm.all.filter(algorithm => chosen.is_empty() or chosen.has(algorithm))
  with_tool(() => {
    output = run_command("--survey {size} --samples {samples} --list {options}").stdout
    runs = list_in(output).map(line => plain_run(numbers_in(line), options))
    var lines = output.lines().map(line => line.words().list().join(" "))
    if is_textbook {
      expect lines.remove(2) == "Counting: the announcement is left out"
    }

    if size > 8 {
      expect lines[3] == "== Size {size}: 3 fixed rings, {samples} shuffled =="
      expect runs.size == 3 + samples
    }

    expect lines[5..] == expected_lines(algorithms, runs, runs[if size > 8 { 3 } else { 0 }..])
  })
}

// Drops what follows each + of a listed ring, and the last column of a table's row.
fn without_retries(line: Str) -> Text {
  if line.starts_with("ring ") { return line.words().map(word => word.cut('+').0).join(" ") }
  if line.contains(" of ") and line.contains(".") { line.cut_last(' ').0.trim_end() } else { line }
}

test "the rates change just the retries, and the line that states them" (
  size: QuickSize,
  samples: FewSamples,
  loss: Rate,
  repeat: Rate,
  crash: Rate,
  seed: Int,
  is_textbook: Bool,
) with scenarios {
  command = "--survey {size} --samples {samples} --list {counting_option(is_textbook)}"
  with_tool(() => {
    calm = run_command("{command} {no_faults} --seed {seed}").stdout
    stormy = run_command("{command} {fault_options(Faults { loss, repeat, crash }, seed)}").stdout
    var expected = calm.lines().map(without_retries)
    expected[1] = "Faults: loss {loss}%, repeat {repeat}%, crash {crash}%, seed {seed}"
    expect stormy.lines().map(without_retries) == expected
  })
}
