// These tests run the real main on a simulated machine.
import server/scenarios { CommandResult, run_command }
import ./samples { town_json }

fn with_tool(scene: fn()) {
  scenarios.run(main, autostart: false, files: [("town.json", town_json), ("bad.json", "[")], scene)
}

test "an instance is read" with scenarios {
  with_tool(() => {
    expect run_command("town.json") == CommandResult { stdout: "3 customers\n" }
  })
}

test "a missing or damaged instance is refused" with scenarios {
  with_tool(() => {
    expect run_command("x")
      == CommandResult { exit_code: 2, stderr: "portfolio: \"x\": no such file or folder\n" }
    expect run_command("bad.json") == CommandResult {
      exit_code: 2,
      stderr: "portfolio: bad.json: must be JSON, but ends too soon\n",
    }
  })
}
