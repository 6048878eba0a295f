// color-at-depth PLAN
//
// Reads a dive plan, and prints how each of its lamp arrangements scores.
import cli
import io
import system
import ./camera { Width }
import ./plan
import ./report
import ./study { Study }

// Tries lamp arrangements on an underwater subject, and recommends the one with the best contrast.
data Options {
  plan: cli.File,      // the dive and the arrangements, as JSON
  width: Width = 480,  // each picture's width in pixels
}

Options is cli.Cli { plan as "PLAN", width as "--width PIXELS" }

table Exit    | code: u8 {
  bad_plan    | 1
  bad_command | 2
  output_lost | 3
}

data Failure { exit: Exit, message: Text }

fn run(options: Options) {
  source = io.read(options.plan.path()) catch e {
    fail Failure { exit: :bad_command, message: "{e}" }
  }

  study = Study(plan.parse(source), options.width) catch problem {
    fail Failure { exit: :bad_plan, message: problem.message }
  }

  io.with_stdout(print => print(report.of(study))) catch e {
    fail Failure { exit: :output_lost, message: "the scores weren't printed: {e}" }
  }
}

fn main() -> u8 {
  options = cli.read<Options>("color-at-depth") catch e { return cli.report(e) }
  run(options) catch failure {
    return io.report(failure.exit.code, "color-at-depth: {system.unquoted_line(failure.message)}")
  }

  0
}
