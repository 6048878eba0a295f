// Which files the sheet may replace, and what happens when it can't be saved.
import file_details
import sim
import server/scenarios {
  CommandResult, check_all_or_nothing, main_host, read_file, read_file_bytes, run_command,
  write_file,
}
import ../main { refusal, with_tool }
import ./plans { TypedDive, blob, fish_at_night, sample, small_fish }

const dark_plan =
  TypedDive { ..fish_at_night, murkiness: 0 }.plan(`{ "name": "Dark", "lamps": [] }`)

const arm_plan =
  small_fish.plan(`{ "name": "Arm", "lamps": [{ "at": [-0.5, 0.2, 0], "lumens": 2000 }] }`)

// Random bytes would seldom come near a sheet's, so a file starts with one of these.
table Opening | text: Str {
  nothing     | ""
  sheet       | "<svg"
  cut_short   | "<sv"
  capitals    | "<SVG"
  indented    | " <svg"
  marked      | "\u{feff}<svg"
  drawing     | "<?xml version='1.0'?><svg"
  blank_line  | "\n"
}

fn not_a_sheet(name: Str) -> CommandResult {
  refusal(2, "\"{name}\": it isn't a sheet, so it wasn't replaced")
}

// Runs the plan, and saves notes under the sheet's name just before this file operation, if it's
// reached.
fn interrupted_at(operation: Int) -> CommandResult? {
  (ran, saved) = sim.pause_at_file_operation(
    operation,
    1m,
    () => run_command("plan.json sheet.svg --width 12"),
    _ => write_file("sheet.svg", "my notes"),
  )

  if saved is none { none } else { ran }
}

test "the sheet never replaces the plan" with scenarios {
  (plan_json, options) = each<(Text, Text)>((sample, ""), (arm_plan, "--width 60"))
  with_tool(() => {
    write_file("plan.json", plan_json)
    expect run_command("plan.json ./plan.json {options}")
      == refusal(2, "the sheet would replace the plan")
    expect read_file("plan.json") == plan_json
  })
}

test "a second plan that's named as the sheet is left alone" with scenarios {
  reef = `{ "name": "Reef arm", "lamps": [{ "at": [-0.5, 0.2, 0], "lumens": 2000 }] }`
  wreck = `{ "name": "Wreck arm", "lamps": [{ "at": [0.5, 0.2, 0], "lumens": 2000 }] }`
  wreck_plan = TypedDive { ..fish_at_night, depth: 35, murkiness: 6 }.plan(wreck)
  expected = """
    Arrangement  Contrast  Color kept   Haze
    Wreck arm        55.4       66.3%  39.4%

    Recommended: Wreck arm (contrast 55.4)

    """

  with_tool(() => {
    write_file("reef.json", fish_at_night.plan(reef))
    write_file("wreck.json", wreck_plan)
    expect run_command("reef.json wreck.json --width 60") == not_a_sheet("wreck.json")
    expect read_file("wreck.json") == wreck_plan
    expect run_command("wreck.json sheet.svg --width 60") == CommandResult { stdout: expected }
  })
}

test "an empty file is replaced by the sheet" with scenarios {
  dive = TypedDive {
    depth: 25,
    murkiness: 2.5,
    distance: 1.2,
    daylight: 20_000,
    seed: 42,
    blobs: [
      blob("tomato", [0.18, 0.09, 0.05]),
      blob("rgb(255, 215, 0)", [0.07, 0.04, 0.02], at: [0.2, 0.02, 0], tilt: 25),
    ],
  }

  arrangements = """
    \{ "name": "Daylight", "lamps": [] },
    \{ "name": "Pink arm", "lamps": [
      \{ "at": [-0.6, 0.2, 0], "lumens": 6000, "beam": 60, "filter": "pink" }
    ] }
    """

  expected = """
    Arrangement  Contrast  Color kept   Haze
    Daylight         39.2       21.8%  32.5%
    Pink arm         68.2       79.9%  16.1%

    Recommended: Pink arm (contrast 68.2)

    """

  with_tool(() => {
    write_file("plan.json", dive.plan(arrangements))
    write_file("sheet.svg", "")
    expect run_command("plan.json sheet.svg --width 60") == CommandResult { stdout: expected }
    expect read_file("sheet.svg") is some(svg) and svg.contains(">Recommended: Pink arm (")
  })
}

test "a file is replaced just when it's empty or begins as a sheet does" (
  opening: Opening,
  rest: List<u8>,
) with scenarios {
  contents = concat([opening.text, rest])
  with_tool(() => {
    write_file("plan.json", dark_plan)
    write_file("mine.svg", contents)
    ran = run_command("plan.json mine.svg --width 12")
    if contents.is_empty() or contents.starts_with("<svg") {
      expect ran.exit_code == 0
      expect read_file("mine.svg") is some(svg) and svg.contains(">Recommended: Dark (")
    } else {
      expect ran == not_a_sheet("mine.svg") and read_file_bytes("mine.svg") == contents
    }
  })
}

test "a file that isn't a sheet is refused before anything is scored" with scenarios {
  with_tool(() => {
    write_file("plan.json", fish_at_night.plan(""))
    write_file("notes.txt", "my notes")
    expect run_command("plan.json notes.txt") == not_a_sheet("notes.txt")
  })
}

test "a file that's saved while the plan is being scored is left alone too" with scenarios {
  older = each("", "<svg>an older sheet</svg>")
  with_tool(() => {
    // A plan with nothing to try stops where scoring begins, so it counts the operations up to
    // there.
    write_file("plan.json", fish_at_night.plan(""))
    var operation = 1
    loop {
      write_file("sheet.svg", older)
      if interrupted_at(operation) is none { break }
      operation += 1
    }

    write_file("plan.json", dark_plan)
    expect interrupted_at(operation) == not_a_sheet("sheet.svg")
    expect read_file("sheet.svg") == "my notes"
  })
}

test "a sheet that can't be read is left alone" with scenarios {
  with_tool(() => {
    write_file("sheet.svg", "<svg>an older sheet</svg>")
    main_host().edit_disk(disk => {
      with Fs, Disk, FileInfo, FileControl = edit disk { file_details.chmod("sheet.svg", 0o200) }
    })

    expect run_command("plan.json sheet.svg --width 12")
      == refusal(2, `"sheet.svg": access is denied, so it wasn't replaced`)
    expect read_file("sheet.svg") == "<svg>an older sheet</svg>"
  })
}

test "a sheet in a folder that isn't there is lost output" with scenarios {
  with_tool(() => {
    write_file("plan.json", arm_plan)
    expect run_command("plan.json gone/sheet.svg --width 60")
      == refusal(3, `the sheet wasn't saved: "gone/sheet.svg": no such file or folder`)
  })
}

test "a sheet in a folder that's closed to the user is lost output" with scenarios {
  with_tool(() => {
    write_file("closed/sheet.svg", "an older sheet")
    main_host().edit_disk(disk => { disk.denied = ["closed", "closed/sheet.svg"] })
    expect run_command("plan.json closed/sheet.svg --width 12")
      == refusal(3, `the sheet wasn't saved: "closed/sheet.svg": access is denied`)
  })
}

test "whatever fails, the sheet is the old one or the new one" with scenarios {
  with_tool(() => {
    write_file("sheet.svg", "<svg>an older sheet</svg>")
    check_all_or_nothing("plan.json sheet.svg --width 12")
  })
}
