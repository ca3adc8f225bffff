// These tests run the real main on a simulated machine.
import server/scenarios { CommandResult, run_command }

const ell = "0 0\n600 0\n600 200\n200 200\n200 500\n0 500\n"

fn with_tool(scene: fn()) {
  scenarios.run(main, autostart: false, files: [("ell.txt", ell)], scene)
}

test "reads a file or standard input" with scenarios {
  with_tool(() => {
    expect run_command("ell.txt")
      == CommandResult { stdout: "The room has 6 corners.\nPost at (200, 200)\n" }
    expect run_command("", input: ell) == run_command("ell.txt")
  })
}

test "a bad outline exits with 1, and a missing file with 2" with scenarios {
  with_tool(() => {
    expect run_command("", input: "0 0\n5 5\n")
      == CommandResult { exit_code: 1, stderr: "attendants: a room needs at least 3 corners\n" }
    expect run_command("x")
      == CommandResult { exit_code: 2, stderr: "attendants: \"x\": no such file or folder\n" }
  })
}
