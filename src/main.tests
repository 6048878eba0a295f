// These tests run the real main on a simulated machine.
import file_details
import sim
import server/scenarios {
  CommandResult, check_all_or_nothing, main_host, read_file, read_file_bytes, run_command,
  write_file,
}
import ./end_to_end/plans { TypedDive, blob, fish_at_night, fish_by_day, glow, lopsided_fish }
import ./helpers { cannot_tune }

const sample = """
  \{
    "dive": \{
      "depth": 18, "murkiness": 2, "distance": 1.5, "daylight": 5000, "seed": 7,
      "blobs": [\{ "at": [0, 0, 0], "radii": [0.3, 0.2, 0.1], "tilt": 15, "color": "#ff8000" }],
      "glows": [\{ "at": [0, 0.1], "radius": 0.05, "color": "#00ffcc", "nits": 40 }]
    },
    "arrangements": [
      \{ "name": "Lens", "lamps": [\{ "at": [0, 0.1, 0], "lumens": 5000, "filter": "pink" }] },
      \{ "name": "Arm", "lamps": [\{ "at": [-0.7, 0, 0], "aim": [-0.2, 0, 0], "lumens": 5000, "beam": 60 }] },
      \{ "name": "Twin", "lamps": [\{ "at": [-0.7, 0, 0], "aim": [-0.2, 0, 0], "lumens": 5000, "beam": 60 }] },
      \{ "name": "No lamps", "lamps": [] }
    ]
  }
  """

fn with_tool(scene: fn()) {
  scenarios.run(main, autostart: false, files: [("plan.json", sample)], scene)
}

fn refusal(exit_code: u8, message: Str) -> CommandResult {
  CommandResult { exit_code, stderr: "color-at-depth: {message}\n" }
}

test "it prints each score, and recommends the first of the best" with scenarios {
  expected = """
    Arrangement  Contrast  Color kept   Haze
    Lens             47.8       50.1%  46.7%
    Arm              76.7       69.9%  14.7%
    Twin             76.7       69.9%  14.7%
    No lamps         50.8       25.0%  31.7%

    Recommended: Arm (contrast 76.7)

    """

  with_tool(() => {
    expect run_command("plan.json sheet.svg --width 18") == CommandResult { stdout: expected }
  })
}

test "each kind of mistake has its message and exit code" with scenarios {
  with_tool(() => {
    write_file("deep.json", sample.replace("18", "12000"))
    expect run_command("deep.json sheet.svg")
      == refusal(1, `"dive.depth": must be 0 to 11000 meters`)
    expect run_command("gone.json sheet.svg") == refusal(2, `"gone.json": no such file or folder`)
    expect run_command("plan.json sheet.svg --width 0").exit_code == 2
    expect read_file("sheet.svg") is none

    unsaved = run_command("plan.json gone/sheet.svg --width 12")
    expect unsaved.exit_code == 3 and unsaved.stdout == ""
  })
}

test "a sheet in a folder that's closed to the user is lost output" with scenarios {
  with_tool(() => {
    write_file("closed/sheet.svg", "an older sheet")
    main_host().edit_disk(disk => { disk.denied = ["closed", "closed/sheet.svg"] })
    expect run_command("plan.json closed/sheet.svg --width 12")
      == refusal(3, `the sheet wasn't saved: "closed/sheet.svg": access is denied`)
  })
}

test "the sheet shows what was printed, and marks just the recommended shot" with scenarios {
  with_tool(() => {
    printed = run_command("plan.json sheet.svg --width 18").stdout.lines().map(line => "{line}")
    svg = read_file("sheet.svg") else panic("the sheet was saved")
    expect svg.contains(">{printed[6]}<")

    // Each shot runs from its picture to the next one.
    shots = svg.split_text("<image").list()[1..5].map(shot => "{shot}")
    for index, shot in shots {
      [.., contrast, color, haze] = printed[index + 1].words().list() else panic("it's a row")
      expect shot.contains(">{printed[index + 1][..11].trim()}<")
      expect shot.contains(">Contrast {contrast}<")
      expect shot.contains(">Color kept {color} · Haze {haze}<")
      expect shot.contains(">RECOMMENDED<") == (index == 1)
    }

    // The twins are pictured alike, down to the last speck.
    pictures = shots.map(shot => "{shot.cut('>').0}")
    expect pictures[1] == pictures[2] and pictures[0] != pictures[1]
  })
}

test "the sheet has the shots at the width asked for, and each strip at half of it" with scenarios {
  parsed = plan.parse(sample)
  by_depth = fading.with_depth(parsed.dive, 15)
  by_distance = fading.with_distance(parsed.dive, 15)
  expected = sheet.of(parsed.dive, Study(parsed, 30), by_depth, by_distance)
  with_tool(() => {
    write_file("sheet.svg", "<svg>an older sheet</svg>")
    expect run_command("plan.json sheet.svg --width 30").exit_code == 0
    expect read_file("sheet.svg") == expected
  })
}

test "the sheet never replaces the plan" with scenarios {
  with_tool(() => {
    expect run_command("plan.json ./plan.json") == refusal(2, "the sheet would replace the plan")
    expect read_file("plan.json") == sample
  })
}

test "whatever fails, the sheet is the old one or the new one" with scenarios {
  with_tool(() => {
    write_file("sheet.svg", "<svg>an older sheet</svg>")
    check_all_or_nothing("plan.json sheet.svg --width 12")
  })
}

// Runs a plan, and expects this table, with each row's Color kept and Haze on the sheet too.
fn expect_scores(plan_json: Str, expected: Str, width: Int = 60) {
  with_tool(() => {
    write_file("plan.json", plan_json)
    expect run_command("plan.json sheet.svg --width {width}") == CommandResult { stdout: expected }

    svg = read_file("sheet.svg") else panic("the sheet was saved")
    for row in expected.lines().filter(line => line.ends_with("%")) {
      [.., color, haze] = row.words().list() else panic("it's a row")
      expect svg.contains(">Color kept {color} · Haze {haze}<")
    }
  })
}

test "at night, glare is no color kept, even where it's the fish's own color" with scenarios {
  dive = TypedDive { murkiness: 6, distance: 4, blobs: [blob("#c0c0c0", [0.3, 0.15, 0.1])] }

  arrangements = """
    \{ "name": "Lens", "lamps": [\{ "at": [0, 0.1, 0], "lumens": 5000 }] },
    \{ "name": "Arms", "lamps": [
      \{ "at": [-1, 0.2, 0], "lumens": 2500, "beam": 40 },
      \{ "at": [1, 0.2, 0], "lumens": 2500, "beam": 40 }
    ] },
    \{ "name": "Misses", "lamps": [
      \{ "at": [-0.5, 0, 0.5], "lumens": 5000, "aim": [1, 0, -3.5], "beam": 60 }
    ] }
    """

  expected = """
    Arrangement  Contrast  Color kept    Haze
    Lens              0.1        0.1%   99.9%
    Arms             16.7       20.4%   81.8%
    Misses            0.0        0.0%  100.0%

    Recommended: Arms (contrast 16.7)

    """

  expect_scores(dive.plan(arrangements), expected)
}

test "by day, a lamp that lights only water dilutes the color" with scenarios {
  dive = TypedDive {
    murkiness: 2,
    distance: 2,
    daylight: 20_000,
    blobs: [blob("#ff8000", [0.2, 0.1, 0.1])],
  }

  arrangements = """
    \{ "name": "No lamps", "lamps": [] },
    \{ "name": "Misses", "lamps": [
      \{ "at": [-0.5, 0, 0.5], "lumens": 20000, "aim": [1, 0, -1.5], "beam": 60 }
    ] }
    """

  expected = """
    Arrangement  Contrast  Color kept   Haze
    No lamps         43.6       20.6%  39.0%
    Misses           17.5       12.5%  80.4%

    Recommended: No lamps (contrast 43.6)

    """

  expect_scores(dive.plan(arrangements), expected)
}

test "a glow counts as the subject's own color, and glare dilutes it" with scenarios {
  dive = TypedDive {
    depth: 300,
    murkiness: 1,
    blobs: [blob("#40e0d0", [0.1, 0.1, 0.1])],
    glows: [glow("#00ffff", at: [0, 0], radius: 0.08, nits: 50)],
  }

  arrangements = """
    \{ "name": "Glow alone", "lamps": [] },
    \{ "name": "Misses", "lamps": [
      \{ "at": [-0.5, 0, 0.2], "lumens": 3000, "aim": [1, 0, -0.8], "beam": 40 }
    ] }
    """

  expected = """
    Arrangement  Contrast  Color kept   Haze
    Glow alone       74.7       77.3%   0.0%
    Misses           25.7       29.1%  67.5%

    Recommended: Glow alone (contrast 74.7)

    """

  expect_scores(dive.plan(arrangements), expected)
}

test "two colors are kept better under an arm than beside the lens" with scenarios {
  dive = TypedDive {
    depth: 18,
    murkiness: 4,
    distance: 1.5,
    daylight: 5000,
    blobs: [
      blob("#f0402a", [0.2, 0.12, 0.06]),
      blob("#ffc928", [0.08, 0.08, 0.02], at: [0.24, 0, 0]),
    ],
  }

  arrangements = """
    \{ "name": "Lens", "lamps": [\{ "at": [0, 0.12, 0], "lumens": 12000 }] },
    \{ "name": "Arm", "lamps": [\{ "at": [-0.7, 0.25, 0], "lumens": 6000, "beam": 60 }] },
    \{ "name": "Twin", "lamps": [\{ "at": [-0.7, 0.25, 0], "lumens": 6000, "beam": 60 }] }
    """

  expected = """
    Arrangement  Contrast  Color kept   Haze
    Lens             17.0       23.5%  81.6%
    Arm              50.9       63.9%  35.5%
    Twin             50.9       63.9%  35.5%

    Recommended: Arm (contrast 50.9)

    """

  expect_scores(dive.plan(arrangements), expected)
}

test "a gel can win on contrast while it loses color" with scenarios {
  dive = TypedDive { depth: 15, distance: 0.5, blobs: [blob("#c020c0", [0.06, 0.03, 0.03])] }

  arrangements = """
    \{ "name": "White", "lamps": [\{ "at": [-0.3, 0.1, 0], "lumens": 3000 }] },
    \{ "name": "Red gel", "lamps": [
      \{ "at": [-0.3, 0.1, 0], "lumens": 3000, "filter": "#ff0000" }
    ] }
    """

  expected = """
    Arrangement  Contrast  Color kept   Haze
    White            77.4       88.1%  13.6%
    Red gel          90.3       48.3%   4.4%

    Recommended: Red gel (contrast 90.3)

    """

  expect_scores(dive.plan(arrangements), expected)
}

test "a black lanternfish keeps its glows' color, until a lamp washes it out" with scenarios {
  dive = TypedDive {
    depth: 300,
    murkiness: 1,
    blobs: [blob("#000000", [0.15, 0.06, 0.04])],
    glows: [
      glow("#00ffff", at: [-0.06, 0], radius: 0.03, nits: 50),
      glow("#00ffff", at: [0.06, 0], radius: 0.03, nits: 50),
    ],
  }

  arrangements = """
    \{ "name": "No lamps", "lamps": [] },
    \{ "name": "Arm", "lamps": [\{ "at": [-0.6, 0.2, 0], "lumens": 2000, "beam": 50 }] }
    """

  expected = """
    Arrangement  Contrast  Color kept   Haze
    No lamps         24.3       99.5%   0.0%
    Arm              13.7       83.2%  49.3%

    Recommended: No lamps (contrast 24.3)

    """

  expect_scores(dive.plan(arrangements), expected)
}

test "overlapping glows share the true color, and an unlit one has no part in it" with scenarios {
  dive = TypedDive {
    depth: 40,
    murkiness: 2,
    blobs: [blob("#e03020", [0.15, 0.08, 0.05])],
    glows: [
      glow("#00ff40", at: [-0.06, 0], radius: 0.06, nits: 20),
      glow("#2040ff", at: [-0.02, 0], radius: 0.06, nits: 60),
      glow("#ffffff", at: [0.09, 0], radius: 0.04, nits: 0),
    ],
  }

  arrangements = """
    \{ "name": "No lamps", "lamps": [] },
    \{ "name": "Dim", "lamps": [\{ "at": [-0.6, 0.2, 0], "lumens": 120, "beam": 50 }] },
    \{ "name": "Bright", "lamps": [\{ "at": [-0.6, 0.2, 0], "lumens": 8000, "beam": 50 }] }
    """

  expected = """
    Arrangement  Contrast  Color kept   Haze
    No lamps         45.6       33.0%   0.0%
    Dim              84.5       81.5%   5.4%
    Bright           82.3       61.9%  10.1%

    Recommended: Dim (contrast 84.5)

    """

  expect_scores(dive.plan(arrangements), expected)
}

test "a glow on a lure is no part of the true color of the body behind it" with scenarios {
  dive = TypedDive {
    depth: 500,
    murkiness: 0,
    distance: 0.5,
    blobs: [
      blob("#604020", [0.15, 0.1, 0.04]),
      blob("#202020", [0.025, 0.025, 0.025], at: [0.07, 0.03, -0.15]),
    ],
    glows: [glow("#4080ff", at: [0.07, 0.03], radius: 0.024, nits: 200)],
  }

  arrangements = """
    \{ "name": "No lamps", "lamps": [] },
    \{ "name": "Arm", "lamps": [\{ "at": [-0.6, 0.2, 0], "lumens": 1000, "beam": 50 }] }
    """

  expected = """
    Arrangement  Contrast  Color kept  Haze
    No lamps          8.8       27.1%  0.0%
    Arm              94.1       91.3%  1.5%

    Recommended: Arm (contrast 94.1)

    """

  expect_scores(dive.plan(arrangements), expected)
}

test "a lamp right at the surface is scored" with scenarios {
  dive = TypedDive {
    depth: 0.5,
    murkiness: 2,
    distance: 2,
    daylight: 500,
    blobs: [blob("#ff8000", [0.15, 0.08, 0.05])],
  }

  arrangements = """
    \{ "name": "At the surface", "lamps": [
      \{ "at": [-0.6, 0.5, 0], "lumens": 3000, "beam": 50 }
    ] },
    \{ "name": "Below", "lamps": [\{ "at": [-0.6, -1, 0], "lumens": 3000, "beam": 50 }] }
    """

  expected = """
    Arrangement     Contrast  Color kept   Haze
    At the surface      69.4       69.9%  21.9%
    Below               70.2       71.3%  20.9%

    Recommended: Below (contrast 70.2)

    """

  expect_scores(dive.plan(arrangements), expected)
}

test "a lamp above the surface is refused, and nothing is saved or printed" with scenarios {
  dive = TypedDive {
    depth: 0.5,
    murkiness: 2,
    distance: 2,
    daylight: 500,
    blobs: [blob("#ff8000", [0.15, 0.08, 0.05])],
  }

  arrangements = """
    \{ "name": "Low", "lamps": [\{ "at": [-0.6, 0.2, 0], "lumens": 3000, "beam": 50 }] },
    \{ "name": "High", "lamps": [
      \{ "at": [-0.6, 0.2, 0], "lumens": 3000, "beam": 50 },
      \{ "at": [-0.6, {each("0.501", "3")}, 0], "lumens": {each(3000, 0)}, "beam": 50 }
    ] }
    """

  expect_refused(dive.plan(arrangements), `lamps[1] of "High" is above the surface`)
}

test "two names that look the same are refused" with scenarios {
  twin = each("Two  arms", "two\u{a0}ar\u{200b}ms")
  expect_refused(
    sample.replace("Arm", "Two arms").replace("Twin", twin),
    "two arrangements are named \"{twin}\"",
  )
}

test "names that differ only at the end of a long line are printed whole" with scenarios {
  dive = TypedDive { depth: 10, murkiness: 2, blobs: [blob("#ff8000", [0.15, 0.08, 0.05])] }

  arrangements = """
    \{ "name": "Two strobes on long arms, aimed in", "lamps": [
      \{ "at": [-0.7, 0.25, 0], "aim": [0, 0.1, 0], "lumens": 6000, "beam": 70 },
      \{ "at": [0.7, 0.25, 0], "aim": [0, 0.1, 0], "lumens": 6000, "beam": 70 }
    ] },
    \{ "name": "Two strobes on long arms, aimed out", "lamps": [
      \{ "at": [-0.7, 0.25, 0], "aim": [-0.3, 0.1, 0], "lumens": 6000, "beam": 70 },
      \{ "at": [0.7, 0.25, 0], "aim": [0.3, 0.1, 0], "lumens": 6000, "beam": 70 }
    ] }
    """

  expected = """
    Arrangement                          Contrast  Color kept  Haze
    Two strobes on long arms, aimed in       90.1       86.7%  6.8%
    Two strobes on long arms, aimed out      93.1       89.1%  3.5%

    Recommended: Two strobes on long arms, aimed out (contrast 93.1)

    """

  expect_scores(dive.plan(arrangements), expected)
}

fn expect_refused(plan_json: Str, message: Str, options: Str = "--width 60") {
  with_tool(() => {
    write_file("plan.json", plan_json)
    expect run_command("plan.json sheet.svg {options}") == refusal(1, message)
    expect read_file("sheet.svg") is none
  })
}

test "a movable lamp that starts beyond its reach is refused" with scenarios {
  arrangement = """
    \{ "name": "Short arm", "lamps": [\{ "at": [-0.3, 0.41, 0], "lumens": 3000, "reach": 0.5 }] }
    """

  message = `lamps[0] of "Short arm" is farther from the camera than its reach`
  expect_refused(fish_by_day.plan(arrangement), message)
}

test "a movable lamp that starts in the picture is refused" with scenarios {
  arrangement = """
    \{ "name": "In the way", "lamps": [\{ "at": [0.15, 0, 0.5], "lumens": 3000, "reach": 0.8 }] }
    """

  message = `lamps[0] of "In the way" has to be at least 5 cm out of the picture`
  expect_refused(fish_by_day.plan(arrangement), message)
}

test "a name of soft hyphens and a space is refused as blank" with scenarios {
  expect_refused(
    fish_by_day.plan(`{ "name": "\u00ad \u00ad", "lamps": [] }`),
    `"arrangements[0].name": must be one line of text, and not blank`,
  )
}

test "a name that reads the same as a tuned one is refused" with scenarios {
  arrangements = """
    \{ "name": "arm  (Tuned)", "lamps": [] },
    \{ "name": "Arm", "lamps": [\{ "at": [-0.3, 0.1, 0], "lumens": 3000, "reach": 0.35 }] }
    """

  expect_refused(fish_by_day.plan(arrangements), `two arrangements are named "Arm (tuned)"`)
}

test "each arrangement with a reach is tuned, and its new places are printed" with scenarios {
  arrangements = """
    \{ "name": "No lamps", "lamps": [] },
    \{ "name": "One arm", "lamps": [
      \{ "at": [0, 0.15, 0], "lumens": 8000, "beam": 60, "reach": 0.6 }
    ] },
    \{ "name": "Snoot", "lamps": [
      \{ "at": [0, -0.2, 0], "lumens": 500, "beam": 30, "reach": 0.25 }
    ] }
    """

  expected = """
    Arrangement      Contrast  Color kept   Haze
    No lamps             17.2       15.4%  72.1%
    One arm              35.6       50.8%  62.5%
    One arm (tuned)      84.5       91.7%   6.7%
    Snoot                53.0       68.8%  38.6%
    Snoot (tuned)        64.7       79.5%  23.9%

    One arm (tuned):
      lamps[0]: "at": [0.00, 0.28, 0.45], "aim": [0.00, 0.25, 0.00]

    Snoot (tuned):
      lamps[0]: "at": [-0.10, -0.20, 0.10], "aim": [0.00, -0.13, 0.00]

    Recommended: One arm (tuned) (contrast 84.5)

    """

  expect_scores(fish_by_day.plan(arrangements), expected)
}

test "two arms are tuned at width 60, and scored at the width that's asked for" with scenarios {
  dive = TypedDive {
    depth: 18,
    murkiness: 2,
    distance: 0.4,
    blobs: [blob("#c020c0", [0.05, 0.03, 0.02])],
  }

  arrangements = """
    \{ "name": "Two arms", "lamps": [
      \{ "at": [-0.15, 0.05, 0], "lumens": 2000, "beam": 40, "reach": 0.2 },
      \{ "at": [0.15, 0.05, 0], "lumens": 2000, "beam": 40, "reach": 0.2 }
    ] },
    \{ "name": "Lens", "lamps": [\{ "at": [0, 0.05, 0], "lumens": 4000 }] }
    """

  expected = """
    Arrangement       Contrast  Color kept   Haze
    Two arms              93.9       94.7%   3.8%
    Two arms (tuned)      96.6       95.3%   1.4%
    Lens                  78.1       90.5%  18.8%

    Two arms (tuned):
      lamps[0]: "at": [-0.15, -0.05, 0.00], "aim": [-0.10, 0.00, 0.00]
      lamps[1]: "at": [0.15, 0.05, 0.00], "aim": [0.00, 0.10, 0.00]

    Recommended: Two arms (tuned) (contrast 96.6)

    """

  expect_scores(dive.plan(arrangements), expected, 90)
}

test "in the shallows, a key lamp stays under water and its fill stays put" with scenarios {
  dive = TypedDive { ..fish_by_day, depth: 0.1, distance: 1, daylight: 0 }

  arrangements = """
    \{ "name": "Fill and key", "lamps": [
      \{ "at": [-0.403, 0, 0], "lumens": 1000, "beam": 50 },
      \{ "at": [0.2, 0.1, 0], "aim": [0.1, 0, 0.05], "lumens": 5000, "beam": 70, "reach": 0.6 }
    ] }
    """

  expected = """
    Arrangement           Contrast  Color kept   Haze
    Fill and key              63.8       76.5%  31.4%
    Fill and key (tuned)      85.0       91.3%   7.8%

    Fill and key (tuned):
      lamps[1]: "at": [0.50, 0.10, 0.27], "aim": [0.30, 0.15, 0.05]

    Recommended: Fill and key (tuned) (contrast 85.0)

    """

  expect_scores(dive.plan(arrangements), expected)
}

test "an arrangement is listed as tuned even if nothing moved, and loses the tie" with scenarios {
  arrangement = """
    \{ "name": "Switched off", "lamps": [
      \{ "at": [-0.3, 0.4, {each("0", "-0.0")}], "lumens": 0, "reach": 0.5 },
      \{ "at": [0.06, 0.08, 0], "lumens": 0, "reach": 0.3 }
    ] }
    """

  expected = """
    Arrangement           Contrast  Color kept   Haze
    Switched off              17.2       15.4%  72.1%
    Switched off (tuned)      17.2       15.4%  72.1%

    Switched off (tuned):
      lamps[0]: "at": [-0.30, 0.40, 0.00], "aim": [0.00, 0.00, 0.00]
      lamps[1]: "at": [0.06, 0.08, 0.00], "aim": [0.00, 0.00, 0.00]

    Recommended: Switched off (contrast 17.2)

    """

  expect_scores(fish_by_day.plan(arrangement), expected)
}

test "the printed places, typed back in, get the tuned row's scores" with scenarios {
  start = `"at": [-0.13, 0.07, -0.0], "aim": [0.29, -0.0, -0.0]`
  plan_json = fish_by_day.plan("""
    \{ "name": "Arm", "lamps": [\{ {start}, "lumens": 3000, "reach": 0.57 }] }
    """)

  with_tool(() => {
    write_file("plan.json", plan_json)
    first = run_command("plan.json sheet.svg --width 45").stdout
    found = first.lines()[5].trim_prefix("  lamps[0]: ")
    write_file("plan.json", plan_json.replace(start, found))
    second = run_command("plan.json sheet.svg --width 45").stdout

    tuned = first.lines()[2].trim_prefix("Arm (tuned)").trim()
    expect first.lines()[1].trim_prefix("Arm").trim() != tuned
    expect second.lines()[1].trim_prefix("Arm").trim() == tuned
  })
}

test "a mirrored lamp ties with the two written out" with scenarios {
  alike = `"lumens": 2000, "beam": 60, "filter": "#ffd0b0"`
  left = """
    "at": [-0.45, 0.15, 0.1], "aim": [-0.15, 0.05, 0.02], {alike}
    """

  arrangements = """
    \{ "name": "Left only", "lamps": [\{ {left} }] },
    \{ "name": "Mirrored", "lamps": [\{ {left}, "mirror": true }] },
    \{ "name": "Written out", "lamps": [
      \{ {left} },
      \{ "at": [0.45, 0.15, 0.1], "aim": [0.15, 0.05, 0.02], {alike} }
    ] }
    """

  expected = """
    Arrangement  Contrast  Color kept  Haze
    Left only        92.6       95.2%  4.3%
    Mirrored         93.4       96.1%  4.2%
    Written out      93.4       96.1%  4.2%

    Recommended: Mirrored (contrast 93.4)

    """

  expect_scores(lopsided_fish.plan(arrangements), expected)
}

test "only a lamp whose mirror is true has a twin, and several may" with scenarios {
  arrangements = """
    \{ "name": "Left out", "lamps": [\{ "at": [0.4, 0.1, 0], "lumens": 2000 }] },
    \{ "name": "False", "lamps": [\{ "at": [0.4, 0.1, 0], "lumens": 2000, "mirror": false }] },
    \{ "name": "True", "lamps": [\{ "at": [0.4, 0.1, 0], "lumens": 2000, "mirror": true }] },
    \{ "name": "Two pairs and a top light", "lamps": [
      \{ "at": [0.4, 0.1, 0], "lumens": 2000, "mirror": true },
      \{ "at": [0, 0.5, 0.3], "lumens": 2000, "beam": 40 },
      \{ "at": [-0.6, -0.2, 0.2], "lumens": 2000, "aim": [-0.1, 0, 0], "mirror": true }
    ] }
    """

  expected = """
    Arrangement                Contrast  Color kept   Haze
    Left out                       58.6       51.5%  21.8%
    False                          58.6       51.5%  21.8%
    True                           62.3       58.6%  20.7%
    Two pairs and a top light      78.4       78.1%  10.9%

    Recommended: Two pairs and a top light (contrast 78.4)

    """

  expect_scores(TypedDive { ..lopsided_fish, daylight: 20_000 }.plan(arrangements), expected)
}

test "a mirror that isn't true or false is refused" with scenarios {
  arrangement = """
    \{ "name": "Two arms", "lamps": [\{ "at": [-0.4, 0.1, 0], "lumens": 2000, "mirror": "yes" }] }
    """

  expect_refused(
    lopsided_fish.plan(arrangement),
    `"arrangements[0].lamps[0].mirror": must be true or false`,
  )
}

test "a lamp above the surface is numbered among the written lamps alone" with scenarios {
  arrangement = """
    \{ "name": "Shallow", "lamps": [
      \{ "at": [-0.4, 0.1, 0], "lumens": 2000, "mirror": true },
      \{ "at": [0, 0.6, 0], "lumens": 2000 }
    ] }
    """

  message = `lamps[1] of "Shallow" is above the surface`
  expect_refused(TypedDive { ..lopsided_fish, depth: 0.5 }.plan(arrangement), message)
}

test "a mirrored lamp's sheet is that of the two written out, byte for byte" with scenarios {
  // The last is aimed backward from the middle, where the sign of a zero would turn its wedge.
  (lamp, twin) = each<(Text, Text)>(
    (`"at": [-0.9, 0.1, 0.2]`, `"at": [0.9, 0.1, 0.2]`),
    (`"at": [0.3, 0, 0], "aim": [-0.1, 0.2, 0.3]`, `"at": [-0.3, 0, 0], "aim": [0.1, 0.2, 0.3]`),
    (`"at": [0, 0.3, 0]`, `"at": [0, 0.3, 0]`),
    (`"at": [-0.0, 0, 2]`, `"at": [0, 0, 2]`),
  )

  alike = `"lumens": 2000, "beam": 50, "filter": "pink"`
  fill = `{ "at": [0.1, 0.2, 0], "lumens": 300 }`
  mirrored = "\{ {lamp}, {alike}, \"mirror\": true }, {fill}"
  written_out = "\{ {lamp}, {alike} }, \{ {twin}, {alike} }, {fill}"
  with_tool(() => {
    write_file("one.json", lopsided_fish.plan("\{ \"name\": \"Arms\", \"lamps\": [{mirrored}] }"))
    write_file(
      "two.json",
      lopsided_fish.plan("\{ \"name\": \"Arms\", \"lamps\": [{written_out}] }"),
    )
    printed = run_command("one.json one.svg --width 18")
    expect printed.exit_code == 0

    // It's also behind the fish, and a twin is warned of only if it's written out.
    [first, second] = [0, 1].map(n => "Warning: lamps[{n}] of \"Arms\" would be in the picture.\n")
      else panic("there are two")
    expect run_command("two.json two.svg --width 18")
      == CommandResult { stdout: printed.stdout.replace(first, first + second) }
    expect read_file("one.svg") == read_file("two.svg")
  })
}

test "a pair is tuned as one, and only the written lamp's place is printed" with scenarios {
  arrangement = """
    \{ "name": "Two arms", "lamps": [
      \{ "at": [-0.4, 0.1, 0], "lumens": 2000, "aim": [-0.2, 0, 0], "reach": 0.5, "mirror": true }
    ] }
    """

  expected = """
    Arrangement       Contrast  Color kept   Haze
    Two arms              85.8       84.3%  10.9%
    Two arms (tuned)      95.2       90.6%   1.8%

    Two arms (tuned):
      lamps[0]: "at": [-0.45, 0.10, 0.05], "aim": [-0.60, 0.15, 0.00]

    Recommended: Two arms (tuned) (contrast 95.2)

    """

  expect_scores(lopsided_fish.plan(arrangement), expected)
}

test "a tuned lamp that follows a pair keeps its written number" with scenarios {
  arrangement = """
    \{ "name": "Pair and key", "lamps": [
      \{ "at": [0.6, -0.3, 0], "lumens": 2000, "beam": 50, "mirror": true },
      \{ "at": [0, 0.3, 0.2], "lumens": 2000, "aim": [0, 0.2, 0], "reach": 0.4 }
    ] }
    """

  expected = """
    Arrangement           Contrast  Color kept  Haze
    Pair and key              90.4       87.1%  6.6%
    Pair and key (tuned)      92.3       88.2%  5.0%

    Pair and key (tuned):
      lamps[1]: "at": [-0.05, 0.30, 0.25], "aim": [-0.20, 0.40, 0.00]

    Recommended: Pair and key (tuned) (contrast 92.3)

    """

  expect_scores(lopsided_fish.plan(arrangement), expected)
}

test "a pair that's written on the right is printed on the right" with scenarios {
  arrangement = """
    \{ "name": "Right arm", "lamps": [
      \{
        "at": [0.4, 0, 0.2], "lumens": 2000, "aim": [0.2, 0, 0], "beam": 70,
        "reach": 0.45, "mirror": true
      }
    ] }
    """

  expected = """
    Arrangement        Contrast  Color kept   Haze
    Right arm              72.7       71.9%  13.2%
    Right arm (tuned)      80.9       80.9%   9.0%

    Right arm (tuned):
      lamps[0]: "at": [0.20, 0.00, 0.40], "aim": [0.20, 0.00, 0.00]

    Recommended: Right arm (tuned) (contrast 80.9)

    """

  expect_scores(TypedDive { ..lopsided_fish, daylight: 20_000 }.plan(arrangement), expected, 90)
}

fn not_a_sheet(name: Str) -> CommandResult {
  refusal(2, "\"{name}\": it isn't a sheet, so it wasn't replaced")
}

test "a second plan that's named as the sheet is left alone" with scenarios {
  reef = `{ "name": "Reef arm", "lamps": [{ "at": [-0.5, 0.2, 0], "lumens": 2000 }] }`
  wreck = `{ "name": "Wreck arm", "lamps": [{ "at": [0.5, 0.2, 0], "lumens": 2000 }] }`
  wreck_plan = TypedDive { ..fish_at_night, depth: 35, murkiness: 6 }.plan(wreck)
  expected = """
    Arrangement  Contrast  Color kept   Haze
    Wreck arm        55.4       66.3%  39.4%

    Recommended: Wreck arm (contrast 55.4)

    """

  with_tool(() => {
    write_file("reef.json", fish_at_night.plan(reef))
    write_file("wreck.json", wreck_plan)
    expect run_command("reef.json wreck.json --width 60") == not_a_sheet("wreck.json")
    expect read_file("wreck.json") == wreck_plan
    expect run_command("wreck.json sheet.svg --width 60") == CommandResult { stdout: expected }
  })
}

const dark_plan =
  TypedDive { ..fish_at_night, murkiness: 0 }.plan(`{ "name": "Dark", "lamps": [] }`)

// Random bytes would seldom come near a sheet's, so a file starts with one of these.
table Opening | text: Str {
  nothing     | ""
  sheet       | "<svg"
  cut_short   | "<sv"
  capitals    | "<SVG"
  indented    | " <svg"
  marked      | "\u{feff}<svg"
  drawing     | "<?xml version='1.0'?><svg"
  blank_line  | "\n"
}

test "a file is replaced just when it's empty or begins as a sheet does" (
  opening: Opening,
  rest: List<u8>,
) with scenarios {
  contents = concat([opening.text, rest])
  with_tool(() => {
    write_file("plan.json", dark_plan)
    write_file("mine.svg", contents)
    ran = run_command("plan.json mine.svg --width 12")
    if contents.is_empty() or contents.starts_with("<svg") {
      expect ran.exit_code == 0
      expect read_file("mine.svg") is some(svg) and svg.contains(">Recommended: Dark (")
    } else {
      expect ran == not_a_sheet("mine.svg") and read_file_bytes("mine.svg") == contents
    }
  })
}

test "a file that isn't a sheet is refused before anything is scored" with scenarios {
  with_tool(() => {
    write_file("plan.json", fish_at_night.plan(""))
    write_file("notes.txt", "my notes")
    expect run_command("plan.json notes.txt") == not_a_sheet("notes.txt")
  })
}

// Runs the plan, and saves notes under the sheet's name just before this file operation, if it's
// reached.
fn interrupted_at(operation: Int) -> CommandResult? {
  (ran, saved) = sim.pause_at_file_operation(
    operation,
    1m,
    () => run_command("plan.json sheet.svg --width 12"),
    _ => write_file("sheet.svg", "my notes"),
  )

  if saved is none { none } else { ran }
}

test "a file that's saved while the plan is being scored is left alone too" with scenarios {
  older = each("", "<svg>an older sheet</svg>")
  with_tool(() => {
    // A plan with nothing to try stops where scoring begins, so it counts the operations up to
    // there.
    write_file("plan.json", fish_at_night.plan(""))
    var operation = 1
    loop {
      write_file("sheet.svg", older)
      if interrupted_at(operation) is none { break }
      operation += 1
    }

    write_file("plan.json", dark_plan)
    expect interrupted_at(operation) == not_a_sheet("sheet.svg")
    expect read_file("sheet.svg") == "my notes"
  })
}

test "a sheet that can't be read is left alone" with scenarios {
  with_tool(() => {
    write_file("sheet.svg", "<svg>an older sheet</svg>")
    main_host().edit_disk(disk => {
      with Fs, Disk, FileInfo, FileControl = edit disk { file_details.chmod("sheet.svg", 0o200) }
    })

    expect run_command("plan.json sheet.svg --width 12")
      == refusal(2, `"sheet.svg": access is denied, so it wasn't replaced`)
    expect read_file("sheet.svg") == "<svg>an older sheet</svg>"
  })
}

test "a lamp in front of the subject or behind it is warned of, and can still win" with scenarios {
  arrangements = """
    \{ "name": "Two arms", "lamps": [\{ "at": [-0.5, 0.2, 0], "lumens": 2000, "mirror": true }] },
    \{ "name": "In front", "lamps": [\{ "at": [0, 0, 0.7], "lumens": 2000 }] },
    \{ "name": "Backlit", "lamps": [
      \{ "at": [-0.5, 0.2, 0], "lumens": 2000 },
      \{ "at": [0, 0, 1.5], "lumens": 500 }
    ] }
    """

  expected = """
    Arrangement  Contrast  Color kept   Haze
    Two arms         75.9       80.2%  20.1%
    In front         92.8       89.9%   9.3%
    Backlit          59.4       78.6%  21.0%

    Warning: lamps[0] of "In front" would be in the picture.
    Warning: lamps[1] of "Backlit" would be in the picture.

    Recommended: In front (contrast 92.8)

    """

  expect_scores(fish_at_night.plan(arrangements), expected)
}

test "a lamp within 5 cm of the picture is warned of, even unlit, and a pair once" with scenarios {
  arrangements = """
    \{ "name": "Just clear", "lamps": [
      \{ "at": [-0.15, 0, 0.4], "lumens": 2000 },
      \{ "at": [0, 0.15, 0.6], "lumens": 2000 },
      \{ "at": [0, 0.02, 0], "lumens": 2000 }
    ] },
    \{ "name": "Just in", "lamps": [
      \{ "at": [-0.14, 0, 0.4], "lumens": 2000, "mirror": true },
      \{ "at": [0.5, 0, 0], "lumens": 2000 },
      \{ "at": [0, 0.14, 0.6], "lumens": 0 }
    ] }
    """

  expected = """
    Arrangement  Contrast  Color kept   Haze
    Just clear       61.5       68.9%  34.1%
    Just in          72.0       80.3%  22.7%

    Warning: lamps[0] of "Just in" would be in the picture.
    Warning: lamps[2] of "Just in" would be in the picture.

    Recommended: Just in (contrast 72.0)

    """

  expect_scores(fish_at_night.plan(arrangements), expected)
}

test "a tuned row has its own warning, after the tuned places" with scenarios {
  arrangement = """
    \{ "name": "Key and snoot", "lamps": [
      \{ "at": [-0.3, 0.1, 0], "lumens": 2000, "beam": 60, "reach": 0.4 },
      \{ "at": [0.05, 0.05, 0.5], "lumens": 200, "beam": 30 }
    ] }
    """

  expected = """
    Arrangement            Contrast  Color kept   Haze
    Key and snoot              84.7       85.0%  12.9%
    Key and snoot (tuned)      92.3       90.7%   6.2%

    Key and snoot (tuned):
      lamps[0]: "at": [-0.30, 0.17, 0.20], "aim": [-0.20, 0.20, 0.00]

    Warning: lamps[1] of "Key and snoot" would be in the picture.
    Warning: lamps[1] of "Key and snoot (tuned)" would be in the picture.

    Recommended: Key and snoot (tuned) (contrast 92.3)

    """

  expect_scores(fish_at_night.plan(arrangement), expected)
}

test "a near-black fish is scored by the little light that it sends back" with scenarios {
  dive = TypedDive { blobs: [blob("#202428", [0.2, 0.1, 0.06])] }

  arrangements = """
    \{ "name": "Arm", "lamps": [\{ "at": [-0.5, 0.2, 0], "lumens": 2000 }] }
    """

  expected = """
    Arrangement  Contrast  Color kept   Haze
    Arm              21.7       30.1%  74.4%

    Recommended: Arm (contrast 21.7)

    """

  expect_scores(dive.plan(arrangements), expected)
}

test "a glow on a long fish's flank is scored once" with scenarios {
  set_time_limit(120s)

  dive = TypedDive {
    blobs: [blob("#000000", [0.05, 0.05, 0.3], at: [0.3, 0, 0])],
    glows: [glow("#00ffff", at: [0.26, 0], radius: 0.008, nits: 60)],
  }

  arrangements = """
    \{ "name": "Dark", "lamps": [] }
    """

  expected = """
    Arrangement  Contrast  Color kept  Haze
    Dark              6.7       99.3%  0.0%

    Recommended: Dark (contrast 6.7)

    """

  expect_scores(dive.plan(arrangements), expected, 480)
}

test "a subject that's too small for tuning alone is refused for its reach" with scenarios {
  set_time_limit(120s)

  dive = TypedDive {
    distance: 2,
    blobs: [
      blob("#ffffff", [0.003, 0.003, 0.003], at: [0.17, -0.12, 0]),
      blob("#ffffff", [0.003, 0.003, 0.003], at: [0.11, 0.06, 0]),
      blob("#ffffff", [0.003, 0.003, 0.003], at: [0.08, -0.2, 0]),
    ],
  }

  arrangements = """
    \{ "name": "Arm", "lamps": [\{ "at": [-0.5, 0, 0], "lumens": 2000, "beam": 50, "reach": 0.75 }] }
    """

  expect_refused(dive.plan(arrangements), cannot_tune("Arm"), options: "")
}
