// These tests run surveys through the real main, on a simulated machine.
import server/scenarios { CommandResult, run_command }
import ./main

const no_faults = "--loss 0 --repeat 0 --crash 0"

fn with_tool(scene: fn()) { scenarios.run(main.main, autostart: false, scene) }

fn expect_report(arguments: Str, stdout: Str) {
  with_tool(() => { expect run_command(arguments) == CommandResult { stdout } })
}

test "a survey has a table, and names the rings behind its extremes" with scenarios {
  expected = """
    Survey of messages, sizes: 4
    Faults: loss 0%, repeat 0%, crash 0%, seed 1

    == Size 4: every ring, 6 in all ==
                         fewest  mean  most  cheapest on  mean retries
    Chang-Roberts            11  12.3    14       6 of 6           0.0
    Hirschberg-Sinclair      32  33.3    36       0 of 6           0.0
    Peterson                 16  18.7    24       0 of 6           0.0

    Chang-Roberts fewest: 4 1 2 3
    Chang-Roberts most: 4 3 2 1
    Hirschberg-Sinclair fewest: 4 1 2 3
    Hirschberg-Sinclair most: 4 1 3 2
    Peterson fewest: 4 1 2 3
    Peterson most: 4 1 3 2

    """
  expect_report("--survey 4 {no_faults}", expected)
}

test "a brief survey has just the tables, in the order of the sizes" with scenarios {
  expected = """
    Survey of messages, sizes: 7 1 8
    Faults: loss 0%, repeat 0%, crash 0%, seed 1

    == Size 7: every ring, 720 in all ==
                         fewest  mean  most  cheapest on  mean retries
    Chang-Roberts            20  25.2    35   707 of 720           0.0
    Hirschberg-Sinclair      66  77.1    85     0 of 720           0.0
    Peterson                 28  41.4    42    16 of 720           0.0

    == Size 1: every ring, 1 in all ==
                         fewest  mean  most  cheapest on  mean retries
    Chang-Roberts             2   2.0     2       1 of 1           0.0
    Hirschberg-Sinclair       3   3.0     3       0 of 1           0.0
    Peterson                  2   2.0     2       1 of 1           0.0

    == Size 8: every ring, 5040 in all ==
                         fewest  mean  most   cheapest on  mean retries
    Chang-Roberts            23  29.7    44  5003 of 5040           0.0
    Hirschberg-Sinclair      72  88.1    97     0 of 5040           0.0
    Peterson                 32  48.1    64    42 of 5040           0.0

    """
  expect_report("--survey 7 1 8 --brief {no_faults}", expected)
}

test "with no shuffled rings, there are no averages" with scenarios {
  expected = """
    Survey of messages, sizes: 9 16
    Faults: loss 30%, repeat 10%, crash 2%, seed 7

    == Size 9: 3 fixed rings, 0 shuffled ==
                         fewest  mean  most  cheapest on  mean retries
    Chang-Roberts            26     -    54            -             -
    Hirschberg-Sinclair     110     -   140            -             -
    Peterson                 36     -    72            -             -

    Chang-Roberts fewest: 9 1 2 3 4 5 6 7 8
    Chang-Roberts most: 9 8 7 6 5 4 3 2 1
    Hirschberg-Sinclair fewest: 9 1 2 3 4 5 6 7 8
    Hirschberg-Sinclair most: 9 1 6 2 8 3 7 4 5
    Peterson fewest: 9 1 2 3 4 5 6 7 8
    Peterson most: 9 1 6 2 8 3 7 4 5

    == Size 16: 3 fixed rings, 0 shuffled ==
                         fewest  mean  most  cheapest on  mean retries
    Chang-Roberts            47     -   152            -             -
    Hirschberg-Sinclair     152     -   240            -             -
    Peterson                 64     -   160            -             -

    Chang-Roberts fewest: 16 1 2 3 4 5 6 7 8 9 10 11 12 13 14 15
    Chang-Roberts most: 16 15 14 13 12 11 10 9 8 7 6 5 4 3 2 1
    Hirschberg-Sinclair fewest: 16 1 2 3 4 5 6 7 8 9 10 11 12 13 14 15
    Hirschberg-Sinclair most: 16 1 9 2 13 3 10 4 15 5 11 6 14 7 12 8
    Peterson fewest: 16 1 2 3 4 5 6 7 8 9 10 11 12 13 14 15
    Peterson most: 16 1 9 2 13 3 10 4 15 5 11 6 14 7 12 8

    """
  expect_report("--survey 9 16 --samples 0 --loss 30 --seed 7", expected)
}

test "a list ends each size with the costs of every ring" with scenarios {
  expected = """
    Survey of messages, sizes: 3 11
    Faults: loss 0%, repeat 0%, crash 0%, seed 1

    == Size 3: every ring, 2 in all ==
                         fewest  mean  most  cheapest on  mean retries
    Hirschberg-Sinclair      26  26.0    26       0 of 2           0.0
    Peterson                 12  12.0    12       2 of 2           0.0

    Hirschberg-Sinclair fewest: 3 1 2
    Hirschberg-Sinclair most: 3 1 2
    Peterson fewest: 3 1 2
    Peterson most: 3 1 2

    ring 3 1 2: 26+0 12+0
    ring 3 2 1: 26+0 12+0

    == Size 11: 3 fixed rings, 0 shuffled ==
                         fewest  mean  most  cheapest on  mean retries
    Hirschberg-Sinclair     122     -   165            -             -
    Peterson                 44     -    88            -             -

    Hirschberg-Sinclair fewest: 11 1 2 3 4 5 6 7 8 9 10
    Hirschberg-Sinclair most: 11 1 7 2 10 3 8 4 9 5 6
    Peterson fewest: 11 1 2 3 4 5 6 7 8 9 10
    Peterson most: 11 1 7 2 10 3 8 4 9 5 6

    ring 11 1 2 3 4 5 6 7 8 9 10: 122+0 44+0
    ring 11 10 9 8 7 6 5 4 3 2 1: 122+0 44+0
    ring 11 1 7 2 10 3 8 4 9 5 6: 165+0 88+0

    """
  expect_report(
    "--survey 3 11 --samples 0 --list -a peterson -a hirschberg-sinclair {no_faults}",
    expected,
  )
}

test "a brief survey may have a list" with scenarios {
  expected = """
    Survey of messages, sizes: 3
    Faults: loss 0%, repeat 0%, crash 0%, seed 1

    == Size 3: every ring, 2 in all ==
              fewest  mean  most  cheapest on  mean retries
    Peterson      12  12.0    12       2 of 2           0.0

    ring 3 1 2: 12+0
    ring 3 2 1: 12+0

    """
  expect_report("--survey 3 --brief --list -a peterson -a peterson {no_faults}", expected)
}

test "a bad survey is refused by the name of what's wrong, before any report" with scenarios {
  (arguments, message) = each(
    ("--survey", "--survey needs at least one ring size"),
    ("--survey 4 1001", "a ring size must be 1 to 1000, not 1001"),
    ("--survey 0", "a ring size must be 1 to 1000, not 0"),
    ("--survey -3", "a ring size must be 1 to 1000, not -3"),
    ("--survey 4 5 4", "the size 4 is given twice"),
    ("--survey 4 --samples 10001", "--samples must be 0 to 10000 (see --help)"),
    ("--survey 9 --samples -1", "--samples must be 0 to 10000 (see --help)"),
    ("--survey 9 --samples few", "--samples has to be an integer (see --help)"),
    ("--survey 4 --trace", "--trace can't be used with --survey"),
    ("3 1 2 --samples 100", "--samples needs --survey"),
    ("3 1 2 --list", "--list needs --survey"),
  )

  with_tool(() => {
    expect run_command(arguments) == CommandResult { exit_code: 2, stderr: "elect: {message}\n" }
  })
}
