// A plain run compares the costs of the chosen algorithms.
import server/scenarios { run_command }
import ./tool { expect_report, no_faults, with_tool }

test "the costs of all three algorithms are compared" with scenarios {
  expected = """
    Ring, clockwise: 1 2 3
    Faults: loss 0%, repeat 0%, crash 0%, seed 1

    == Costs ==
                         leader  messages  retries  acks  lost  repeated  ignored  crashes
    Chang-Roberts             3         8        0     8     0         0        0        0
    Hirschberg-Sinclair       3        26        0    26     0         0        0        0
    Peterson                  3        12        0    12     0         0        0        0

    """
  expect_report("1 2 3 {no_faults} --brief", expected)
}

test "only the chosen algorithms run" with scenarios {
  with_tool(() => {
    output = run_command("1 2 3 -a peterson -a chang-roberts").stdout
    expect output.contains("Peterson") and output.contains("Chang-Roberts")
    expect not output.contains("Hirschberg-Sinclair")
  })
}

test "the highest and lowest numbers are accepted" with scenarios {
  expected = """
    Ring, clockwise: 9223372036854775807 -9223372036854775808
    Faults: loss 10%, repeat 10%, crash 2%, seed 1

    == Costs ==
                                      leader  messages  retries  acks  lost  repeated  ignored  crashes
    Chang-Roberts        9223372036854775807         5        4     7     2         2        2        1
    Hirschberg-Sinclair  9223372036854775807        12        5    14     2         2        2        1
    Peterson             9223372036854775807         8        2    11     3         3        3        0

    """
  expect_report("9223372036854775807 -9223372036854775808 --brief", expected)
}
