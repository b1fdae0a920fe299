// These tests run the real main on a simulated machine.
import server/scenarios { CommandResult, run_command }
import ./samples { station_text }

fn with_tool(scene: fn()) {
  files = [("station", station_text), ("broken", "delay 1s\ntrack A A\n")]
  scenarios.run(main, autostart: false, files: files.map(x => (x.0, x.1.bytes)), scene)
}

test "a plan that's wrong or missing is reported" with scenarios {
  with_tool(() => {
    expect run_command("station") == CommandResult {}
    expect run_command("broken")
      == CommandResult { exit_code: 1, stderr: "interlock: plan: line 2: A can't join itself\n" }
    expect run_command("x")
      == CommandResult { exit_code: 2, stderr: "interlock: \"x\": no such file or folder\n" }
    expect run_command("--help").stdout.contains("usage")
  })
}
