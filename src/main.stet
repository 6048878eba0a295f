// color-at-depth PLAN SHEET
//
// Reads a dive plan, saves a contact sheet of its lamp arrangements, and prints how each scores.
import cli
import io
import system
import ./camera { Width, min_width }
import ./fading
import ./plan
import ./report
import ./sheet
import ./study { Study }

// Tries lamp arrangements on an underwater subject, and recommends the one with the best contrast.
data Options {
  plan: cli.File,      // the dive and the arrangements, as JSON
  sheet: cli.File,     // where to save the contact sheet, as SVG
  width: Width = 480,  // each picture's width in pixels
}

Options is cli.Cli { plan as "PLAN", sheet as "SHEET", width as "--width PIXELS" }

table Exit    | code: u8 {
  bad_plan    | 1
  bad_command | 2
  output_lost | 3
}

data Failure { exit: Exit, message: Text }

// The only file that's ever changed is the sheet, once it's been found not to be the plan.
claim never uses files except [files.read, io.save]

claim before io.save(path, _) {
  any cli.read<Options>(_, _, _, _, _) returned options {
    path == options.sheet.path() and io.is_same_file(options.plan.path(), path) returned false
  }
}

// A file that's there is replaced only if it's empty or begins with `<svg`.
claim before io.save(path, _) {
  last io.stat(path) returned found and every contents: List<u8> {
    if found is some(stat) and stat.kind == :file and io.holds(path.display(), contents) {
      contents.is_empty() or contents.starts_with("<svg")
    }
  }
}

fn read_plan(options: Options) -> List<u8> {
  source = io.read(options.plan.path()) catch e {
    fail Failure { exit: :bad_command, message: "{e}" }
  }

  // The plan has just been read, so it's the sheet's path that's at fault if this fails.
  overwrites_plan = io.is_same_file(options.plan.path(), options.sheet.path()) catch e {
    fail unsaved(e)
  }

  if overwrites_plan {
    fail Failure { exit: :bad_command, message: "the sheet would replace the plan" }
  }

  source
}

// Fails if there's a file at this path that isn't known to be empty or a sheet.
fn check_replaceable(path: Path) {
  found = io.stat(path) catch e { fail unsaved(e) }

  // Reading a pipe or a device could wait forever, so what isn't a file is left to the save.
  if found?.kind != :file { return }

  var opening: [u8; 4] = [0; 4]
  count = io.open(path).read_at(0, edit opening) catch e {
    fail Failure { exit: :bad_command, message: "{e}, so it wasn't replaced" }
  }

  if count > 0 and opening[..count] != "<svg".bytes {
    message = "\"{path.display()}\": it isn't a sheet, so it wasn't replaced"
    fail Failure { exit: :bad_command, message }
  }
}

fn unsaved(cause: io.Error) -> Failure {
  Failure { exit: :output_lost, message: "the sheet wasn't saved: {cause}" }
}

fn run(options: Options) {
  // The table that's printed and the sheet that's saved come from one study of the plan's file.
  claim if succeeds {
    any io.read(path, _) returned source {
      path == options.plan.path() and any study_and_sheet(studied, width) returned made {
        studied == source
          and width == options.width
          and io.save(_, made.1.bytes) returned _
          and io.printed() == report.of(made.0).bytes
      }
    }
  }

  // The sheet is saved just once, and no scores are printed unless it has been.
  claim io.save.calls.size <= 1
  claim before io.write_stdout(_) { io.save returned _ }
  claim never uses Stdout except [io.write_stdout]

  // The command is blamed just when the plan couldn't be read, or the sheet would replace it or
  // another file that has to be kept.
  claim (fails Failure { exit: :bad_command, .. })
    == (io.read failed _
      or io.is_same_file returned true
      or check_replaceable failed Failure { exit: :bad_command, .. })

  source = read_plan(options)
  check_replaceable(options.sheet.path())
  (study, svg) = study_and_sheet(source, options.width) catch problem {
    fail Failure { exit: :bad_plan, message: problem.message }
  }

  // Scoring can take minutes, in which another file may have been saved under that name.
  check_replaceable(options.sheet.path())
  io.save(options.sheet.path(), svg) catch e { fail unsaved(e) }

  io.write_stdout(report.of(study)) catch e {
    fail Failure { exit: :output_lost, message: "the scores weren't printed: {e}" }
  }
}

fn study_and_sheet(source: [u8], width: Width) -> (Study, Text) {
  // The sheet is drawn from the study that's returned, and the two series of frames aren't swapped.
  claim if succeeds {
    plan.parse(source) returns given
      and Study(given, width) returns study
      and identical(result.0, study)
      and fading.with_depth(given.dive, max(width / 2, min_width)) returns by_depth
      and fading.with_distance(given.dive, max(width / 2, min_width)) returns by_distance
      and result.1 == sheet.of(given.dive, study, by_depth, by_distance)
  }

  parsed = plan.parse(source)
  study = Study(parsed, width)
  small = max(width / 2, min_width)
  by_depth = fading.with_depth(parsed.dive, small)
  by_distance = fading.with_distance(parsed.dive, small)
  svg = sheet.of(parsed.dive, study, by_depth, by_distance)
  (study, svg)
}

fn main() -> u8 {
  options = cli.read<Options>("color-at-depth") catch e { return cli.report(e) }
  run(options) catch failure {
    return io.report(failure.exit.code, "color-at-depth: {system.unquoted_line(failure.message)}")
  }

  0
}
