// These tests run the real main on a simulated machine.
import server/scenarios { CommandResult, HostProcess, run_command, start_command }
import ./samples { cut_short, station_text }

fn with_tool(scene: fn()) {
  files = [("station", station_text), ("script", "show"), ("broken", "delay 1s\ntrack A A\n")]
  scenarios.run(main, autostart: false, files: files.map(x => (x.0, x.1.bytes)), scene)
}

test "a plan that's wrong or missing is reported" with scenarios {
  with_tool(() => {
    expect run_command("station") == CommandResult {}
    expect run_command("broken")
      == CommandResult { exit_code: 1, stderr: "interlock: plan: line 2: A can't join itself\n" }
    expect run_command("x")
      == CommandResult { exit_code: 2, stderr: "interlock: \"x\": no such file or folder\n" }
    expect run_command("--help").stdout.contains("usage")
  })
}

test "a script comes from a file or from standard input" with scenarios {
  with_tool(() => {
    from_file = run_command("station script")
    expect from_file.exit_code == 0 and from_file.stdout.starts_with("> show\n  occupied: none\n")
    expect run_command("station", input: "\u{feff}show\r\n") == from_file
    expect run_command("station x")
      == CommandResult { exit_code: 2, stderr: "interlock: \"x\": no such file or folder\n" }
  })
}

test "a refusal lets the script go on, and a mistake stops it" with scenarios {
  with_tool(() => {
    expect run_command("station", input: "cancel Home MainEast\n\noccupy X\nshow\n")
      == CommandResult {
        exit_code: 1,
        stdout: "> cancel Home MainEast\n  refused: that route isn't set\n",
        stderr: "interlock: script: line 3: the plan has no section X\n",
      }

    expect run_command("station", input: [0xff])
      == CommandResult { exit_code: 1, stderr: "interlock: script: line 1: the line isn't UTF-8\n" }
  })
}

test "a # in a name is a mistake in a plan, and doesn't join two tracks" with scenarios {
  with_tool(() => {
    scenarios.write_file(
      "lines",
      """
        delay 2m
        track A B Line#1
        track C D Line#2
        signal S from A to B
        signal T from D to C
        """,
    )
    expect run_command("lines", input: "request S T")
      == CommandResult { exit_code: 1, stderr: "interlock: plan: line 2: {cut_short}\n" }
  })
}

test "a # in a name stops a script, and at a terminal the lesson goes on" with scenarios {
  with_tool(() => {
    lesson = "# lesson #1\nrequest Home MainEast #set#1\noccupy West#2\nshow\n"
    stderr = "interlock: script: line 3: {cut_short}\n"
    expect run_command("station", input: lesson)
      == CommandResult { exit_code: 1, stdout: route_is_set, stderr }
    stdout = run_command("station", input: "request Home MainEast\nshow\n").stdout
    expect typed("station", lesson) == CommandResult { exit_code: 0, stdout, stderr }
  })
}

test "a name can't send control characters to the terminal" with scenarios {
  with_tool(() => {
    scenarios.write_file("odd", "delay 1s\ntrack A\u{1b}")
    expect run_command("odd", input: "clear A\u{1b}").stdout
      == "> clear A\u{fffd}\n  A\u{fffd} was already empty\n"
  })
}

const typos = "request Home MainEast\nocupy J1\noccupy j1\nwait 90\nshow\n"

const route_is_set = """
  > request Home MainEast
    Home-MainEast: reserved J1, Main
    Home-MainEast: switch P1 locked normal
    Home-MainEast: signal Home is green

  """

const first_complaint =
  "interlock: script: line 2: expected request, cancel, reset, occupy, clear, wait or show\n"

fn outcome(tool: HostProcess) -> CommandResult {
  exit_code = tool.wait_for_exit(1m) else panic("the tool is still running")
  CommandResult { exit_code, stdout: tool.stdout(), stderr: tool.stderr() }
}

// Types the input at a terminal, and then ends it.
fn typed(arguments: Str, input: [u8]) -> CommandResult {
  run_command(arguments, input, has_terminal: true)
}

test "at a terminal, each mistake gets its message and the lesson goes on" with scenarios {
  with_tool(() => {
    expect typed("station", typos) == CommandResult {
      stderr: first_complaint
        + "interlock: script: line 3: the plan has no section j1\n"
        + "interlock: script: line 4: expected a time such as 30s or 2m\n",
      stdout: route_is_set + """
        > show
          Home-MainEast: holds J1, Main; waiting for a train
          occupied: none
          switches: P1 normal (locked), P2 normal, P3 normal
          green signals: Home

        """,
    }
  })
}

test "a pipe or a file stops at its first mistake, even if it's run from a terminal"
    with scenarios {
  with_tool(() => {
    stopped = CommandResult { exit_code: 1, stdout: route_is_set, stderr: first_complaint }
    expect run_command("station", input: typos) == stopped
    scenarios.write_file("typos", typos)
    expect typed("station typos", "") == stopped
    expect outcome(start_command("station", piped_input: typos.bytes, has_terminal: true))
      == stopped
    expect typed("broken", "show\n").exit_code == 1
  })
}

const commands: List<Text> = [
  "request Home MainEast",
  "cancel Home MainEast",
  "reset Home MainEast",
  "occupy West",
  "occupy J1",
  "clear J1",
  "wait 90s",
  "show",
]

// One of the commands, in which a slip may replace a character with any bytes.
data TypedLine { command: u8, slip: (u8, List<u8>)? }

type Lesson = List<TypedLine> where it.size <= 12

fn TypedLine.keys(self) -> List<u8> {
  meant = commands[Int(@command) % commands.size].bytes
  (place, wrong) = @slip else return copy meant
  at = Int(place) % meant.size
  concat([meant[..at], wrong.filter(key => key is not '\n' | '\r'), meant[at + 1..]])
}

// A line is a mistake if it would stop a script, and has to get the message that it would there.
test "any typed lesson goes as it would have without its mistakes" (lesson: Lesson) with scenarios {
  with_tool(() => {
    var keys = List<u8>(), corrected = List<u8>(), messages = ""
    for at, line in lesson {
      alone = run_command("station", concat(["\n".repeat(at), line.keys()]))
      messages.add(alone.stderr)
      keys += line.keys() + ['\n']
      if alone.exit_code == 0 { corrected += line.keys() }
      corrected.push('\n')
    }

    expected = run_command("station", concat([corrected, "show\n"])).stdout
    expect typed("station", concat([keys, "show\n"]))
      == CommandResult { exit_code: 0, stdout: expected, stderr: messages }
  })
}
