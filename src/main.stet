// interlock PLAN [SCRIPT]
import cli
import io
import printf
import system
import ./interlocking { Interlocking }
import ./plan { Plan, PlanError }
import ./script { ScriptError }

// Plays a script on a track plan, and explains each response of the interlocking.
data Options {
  plan: cli.File,
  script: cli.File?,  // read from standard input if it's left out
}

Options is cli.Cli { plan as "PLAN", script as "SCRIPT" }

// Each line is answered as it's read, so a trainee can also type the commands.
fn run(options: Options, edit line_number: Int) {
  var tower = Interlocking.new(Plan.parse(io.read_text(options.plan.path())))
  is_typed = options.script is none and Terminal.is_terminal(:input)
  io.reader_or_stdin(options.script?.path()).each_line(bytes => {
    line_number += 1
    answer_line(edit tower, bytes) catch mistake {
      if not is_typed { fail mistake }
      _ = report_mistake(line_number, mistake)
    }
  })
}

fn answer_line(edit tower: Interlocking, bytes: [u8]) fails ScriptError {
  claim if fails { identical(tower, old tower) }

  line = bytes.utf8() else fail ScriptError { message: "the line isn't UTF-8" }
  for answer in script.play_line(edit tower, line) {
    Console.print(printf.replace_control_chars(answer))
  }
}

fn report_mistake(line_number: Int, mistake: ScriptError) -> u8 {
  report_error(1, "script: line {line_number}: {mistake.message}")
}

// Prints the message on standard error, with any control characters escaped, and returns the code.
fn report_error(exit_code: u8, message: Str) -> u8 {
  io.report(exit_code, "interlock: {system.unquoted_line(message)}")
}

fn main() -> u8 {
  options = cli.read<Options>("interlock") catch e { return cli.report(e) }
  var line_number = 0
  run(options, edit line_number) catch e {
    return match e {
      PlanError(mistake) => report_error(1, "plan: {mistake}")
      ScriptError(mistake) => report_mistake(line_number, mistake)
      io.Error(reason) => report_error(2, "{reason}")
    }
  }

  0
}
