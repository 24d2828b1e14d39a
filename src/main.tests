// These tests run the real main on a simulated machine.
import server/scenarios { CommandResult, run_command }

fn with_tool(scene: fn()) { scenarios.run(main, autostart: false, scene) }

fn refusal(message: Str) -> CommandResult {
  CommandResult { exit_code: 2, stderr: "elect: {message}\n" }
}

test "a ring needs nodes with different numbers" with scenarios {
  with_tool(() => {
    expect run_command("3 1 2") == CommandResult { stdout: "Ring, clockwise: 3 1 2\n" }
    expect run_command("") == refusal("a ring needs at least one node")
    expect run_command("3 1 3") == refusal("two nodes have the number 3")
  })
}
