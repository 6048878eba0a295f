// These tests run the real main on a simulated machine. Those here are about a run as a whole. Each
// other rule has a file in end_to_end/, which uses these helpers.
import server/scenarios { CommandResult, read_file, run_command, write_file }
import ./end_to_end/plans { sample }

// Runs the scene on a machine that has the command, with the sample as plan.json.
pub fn with_tool(scene: fn()) {
  scenarios.run(main, autostart: false, files: [("plan.json", sample)], scene)
}

pub fn refusal(exit_code: u8, message: Str) -> CommandResult {
  CommandResult { exit_code, stderr: "color-at-depth: {message}\n" }
}

// Runs a plan, and expects this table, with each row's Color kept and Haze on the sheet too.
pub fn expect_scores(plan_json: Str, expected: Str, width: Int = 60) {
  with_tool(() => {
    write_file("plan.json", plan_json)
    expect run_command("plan.json sheet.svg --width {width}") == CommandResult { stdout: expected }

    svg = read_file("sheet.svg") else panic("the sheet was saved")
    for row in expected.lines().filter(line => line.ends_with("%")) {
      [.., color, haze] = row.words().list() else panic("it's a row")
      expect svg.contains(">Color kept {color} · Haze {haze}<")
    }
  })
}

// Runs a plan, and expects this mistake in it to be told, with nothing saved or printed.
pub fn expect_refused(plan_json: Str, message: Str, options: Str = "--width 60") {
  with_tool(() => {
    write_file("plan.json", plan_json)
    expect run_command("plan.json sheet.svg {options}") == refusal(1, message)
    expect read_file("sheet.svg") is none
  })
}

test "it prints each score, and recommends the first of the best" with scenarios {
  expected = """
    Arrangement  Contrast  Color kept   Haze
    Lens             47.8       50.1%  46.7%
    Arm              76.7       69.9%  14.7%
    Copy             76.7       69.9%  14.7%
    No lamps         50.8       25.0%  31.7%

    Recommended: Arm (contrast 76.7)

    """

  with_tool(() => {
    expect run_command("plan.json sheet.svg --width 18") == CommandResult { stdout: expected }
  })
}

test "each kind of mistake has its message and exit code" with scenarios {
  with_tool(() => {
    write_file("deep.json", sample.replace("18", "12000"))
    expect run_command("deep.json sheet.svg")
      == refusal(1, `"dive.depth": must be 0 to 11000 meters`)
    expect run_command("gone.json sheet.svg") == refusal(2, `"gone.json": no such file or folder`)
    expect run_command("plan.json sheet.svg --width 0").exit_code == 2
    expect read_file("sheet.svg") is none

    unsaved = run_command("plan.json gone/sheet.svg --width 12")
    expect unsaved.exit_code == 3 and unsaved.stdout == ""
  })
}

test "the sheet shows what was printed, and marks just the recommended shot" with scenarios {
  with_tool(() => {
    printed = run_command("plan.json sheet.svg --width 18").stdout.lines().map(line => "{line}")
    svg = read_file("sheet.svg") else panic("the sheet was saved")
    expect svg.contains(">{printed[6]}<")

    // Each shot runs from its picture to the next one.
    shots = svg.split_text("<image").list()[1..5].map(shot => "{shot}")
    for index, shot in shots {
      [.., contrast, color, haze] = printed[index + 1].words().list() else panic("it's a row")
      expect shot.contains(">{printed[index + 1][..11].trim()}<")
      expect shot.contains(">Contrast {contrast}<")
      expect shot.contains(">Color kept {color} · Haze {haze}<")
      expect shot.contains(">RECOMMENDED<") == (index == 1)
    }

    // The arm and its copy are pictured alike, down to the last speck.
    pictures = shots.map(shot => "{shot.cut('>').0}")
    expect pictures[1] == pictures[2] and pictures[0] != pictures[1]
  })
}

test "the sheet has the shots at the width asked for, and each strip at half of it" with scenarios {
  parsed = plan.parse(sample)
  by_depth = fading.with_depth(parsed.dive, 15)
  by_distance = fading.with_distance(parsed.dive, 15)
  expected = sheet.of(parsed.dive, Study(parsed, 30), by_depth, by_distance)
  with_tool(() => {
    write_file("sheet.svg", "<svg>an older sheet</svg>")
    expect run_command("plan.json sheet.svg --width 30").exit_code == 0
    expect read_file("sheet.svg") == expected
  })
}
