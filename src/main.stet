// interlock PLAN
import cli
import io
import system
import ./plan { Plan, PlanError }

// Checks a track plan.
data Options { plan: cli.File }

Options is cli.Cli { plan as "PLAN" }

// Prints the message on standard error, with any control characters escaped, and returns the code.
fn report_error(exit_code: u8, message: Str) -> u8 {
  io.report(exit_code, "interlock: {system.unquoted_line(message)}")
}

fn main() -> u8 {
  options = cli.read<Options>("interlock") catch e { return cli.report(e) }
  _ = Plan.parse(io.read_text(options.plan.path())) catch e {
    return match e {
      PlanError(mistake) => report_error(1, "plan: {mistake}")
      io.Error(reason) => report_error(2, "{reason}")
    }
  }

  0
}
