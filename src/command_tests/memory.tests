// Without --trace, faults take no memory.
import tasks
import server/scenarios { CommandResult, run_command }
import ../inputs
import ../main
import ../voter { Algorithm }
import ./tool { algorithm_option, no_faults, operands }

// Runs commands that are stopped if they hold more than this many bytes at once.
fn with_memory(bytes: Int, scene: fn()) {
  limits = tasks.Limits { memory: bytes }
  scenarios.run(
    () => tasks.isolated(limits, f: main.main) catch tasks.StopReport(report) { panic("{report}") },
    autostart: false,
    scene,
  )
}

test "heavy loss doesn't use up the memory for a short report" with scenarios {
  expected = """
    Ring, clockwise: 16 15 14 13 12 11 10 9 8 7 6 5 4 3 2 1
    Faults: loss 99%, repeat 40%, crash 20%, seed 1

    == Costs ==
                         leader  messages  retries   acks     lost  repeated  ignored  crashes
    Chang-Roberts            16       152  1408699  16546  1411033      5770    17596     3742
    Hirschberg-Sinclair      16       152  1389460  16294  1391706      5692    17435     3893
    Peterson                 16        64   547466   6493   548467      2231     6894     1484

    """
  arguments = "16 15 14 13 12 11 10 9 8 7 6 5 4 3 2 1 --loss 99 --repeat 40 --crash 20 --brief"
  with_memory(1 << 20, () => {
    expect run_command(arguments) == CommandResult { stdout: expected }
  })
}

type ReportKind = full | brief | survey

test "without --trace, the memory that's enough with no faults is enough with any" (
  kind: ReportKind,
  algorithm: Algorithm,
  first: i8,
  others: [i8; 5],
  loses: Bool,
  repeats: Bool,
  crashes: Bool,
  seed: Int,
) with scenarios {
  ring = operands(inputs.ring_numbers(first, others))
  subject = match kind {
    :full => ring
    :brief => "{ring} --brief"
    :survey => "--survey 3 --list"
  }

  command = "{subject} {algorithm_option(algorithm)} --seed {seed}"
  faults = "--loss {95 * Int(loses)} --repeat {99 * Int(repeats)} --crash {99 * Int(crashes)}"
  with_memory(64 << 10, () => {
    expect run_command("{command} {no_faults}").exit_code == 0
    expect run_command("{command} {faults}").exit_code == 0
  })
}
