// These tests run the real main on a simulated machine.
import server/scenarios { CommandResult, check_all_or_nothing, read_file, run_command, write_file }

const sample = """
  \{
    "dive": \{
      "depth": 18, "murkiness": 2, "distance": 1.5, "daylight": 5000, "seed": 7,
      "blobs": [\{ "at": [0, 0, 0], "radii": [0.3, 0.2, 0.1], "tilt": 15, "color": "#ff8000" }],
      "glows": [\{ "at": [0, 0.1], "radius": 0.05, "color": "#00ffcc", "nits": 40 }]
    },
    "arrangements": [
      \{ "name": "Lens", "lamps": [\{ "at": [0, 0.1, 0], "lumens": 5000, "filter": "pink" }] },
      \{ "name": "Arm", "lamps": [\{ "at": [-0.7, 0, 0], "aim": [-0.2, 0, 0], "lumens": 5000, "beam": 60 }] },
      \{ "name": "Twin", "lamps": [\{ "at": [-0.7, 0, 0], "aim": [-0.2, 0, 0], "lumens": 5000, "beam": 60 }] },
      \{ "name": "No lamps", "lamps": [] }
    ]
  }
  """

fn with_tool(scene: fn()) {
  scenarios.run(main, autostart: false, files: [("plan.json", sample)], scene)
}

fn refusal(exit_code: u8, message: Str) -> CommandResult {
  CommandResult { exit_code, stderr: "color-at-depth: {message}\n" }
}

test "it prints each score, and recommends the first of the best" with scenarios {
  expected = """
    Arrangement  Contrast  Color kept   Haze
    Lens             47.8       70.1%  46.7%
    Arm              76.7       71.7%  14.7%
    Twin             76.7       71.7%  14.7%
    No lamps         50.8       23.5%  31.7%

    Recommended: Arm (contrast 76.7)

    """

  with_tool(() => {
    expect run_command("plan.json sheet.svg --width 18") == CommandResult { stdout: expected }
  })
}

test "each kind of mistake has its message and exit code" with scenarios {
  with_tool(() => {
    write_file("deep.json", sample.replace("18", "12000"))
    expect run_command("deep.json sheet.svg")
      == refusal(1, `"dive.depth": must be 0 to 11000 meters`)
    expect run_command("gone.json sheet.svg") == refusal(2, `"gone.json": no such file or folder`)
    expect run_command("plan.json sheet.svg --width 0").exit_code == 2
    expect read_file("sheet.svg") is none

    unsaved = run_command("plan.json gone/sheet.svg --width 12")
    expect unsaved.exit_code == 3 and unsaved.stdout == ""
  })
}

test "the sheet shows what was printed, and marks just the recommended shot" with scenarios {
  with_tool(() => {
    printed = run_command("plan.json sheet.svg --width 18").stdout.lines().map(line => "{line}")
    svg = read_file("sheet.svg") else panic("the sheet was saved")
    expect svg.contains(">{printed[6]}<")

    // Each shot runs from its picture to the next one.
    shots = svg.split_text("<image").list()[1..5].map(shot => "{shot}")
    for index, shot in shots {
      [.., contrast, color, haze] = printed[index + 1].words().list() else panic("it's a row")
      expect shot.contains(">{printed[index + 1][..11].trim()}<")
      expect shot.contains(">Contrast {contrast}<")
      expect shot.contains(">Color kept {color} · Haze {haze}<")
      expect shot.contains(">RECOMMENDED<") == (index == 1)
    }

    // The twins are pictured alike, down to the last speck.
    pictures = shots.map(shot => "{shot.cut('>').0}")
    expect pictures[1] == pictures[2] and pictures[0] != pictures[1]
  })
}

test "the sheet never replaces the plan" with scenarios {
  with_tool(() => {
    expect run_command("plan.json ./plan.json") == refusal(2, "the sheet would replace the plan")
    expect read_file("plan.json") == sample
  })
}

test "whatever fails, the sheet is the old one or the new one" with scenarios {
  with_tool(() => {
    write_file("sheet.svg", "an older sheet")
    check_all_or_nothing("plan.json sheet.svg --width 12")
  })
}
