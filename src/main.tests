// These tests run the real main on a simulated machine.
import server/scenarios { CommandResult, run_command, write_file }

const sample = """
  \{
    "dive": \{
      "depth": 18, "murkiness": 2, "distance": 1.5, "daylight": 5000, "seed": 7,
      "blobs": [\{ "at": [0, 0, 0], "radii": [0.3, 0.2, 0.1], "tilt": 15, "color": "#ff8000" }],
      "glows": [\{ "at": [0, 0.1], "radius": 0.05, "color": "#00ffcc", "nits": 40 }]
    },
    "arrangements": [
      \{ "name": "Lens", "lamps": [\{ "at": [0, 0.1, 0], "lumens": 5000, "filter": "pink" }] },
      \{ "name": "Arm", "lamps": [\{ "at": [-0.7, 0, 0], "aim": [-0.2, 0, 0], "lumens": 5000, "beam": 60 }] },
      \{ "name": "Twin", "lamps": [\{ "at": [-0.7, 0, 0], "aim": [-0.2, 0, 0], "lumens": 5000, "beam": 60 }] },
      \{ "name": "No lamps", "lamps": [] }
    ]
  }
  """

fn with_tool(scene: fn()) {
  scenarios.run(main, autostart: false, files: [("plan.json", sample)], scene)
}

fn refusal(exit_code: u8, message: Str) -> CommandResult {
  CommandResult { exit_code, stderr: "color-at-depth: {message}\n" }
}

test "it prints each score, and recommends the first of the best" with scenarios {
  expected = """
    Arrangement  Contrast  Color kept   Haze
    Lens             47.8       70.1%  46.7%
    Arm              76.7       71.7%  14.7%
    Twin             76.7       71.7%  14.7%
    No lamps         50.8       23.5%  31.7%

    Recommended: Arm (contrast 76.7)

    """

  with_tool(() => {
    expect run_command("plan.json --width 18") == CommandResult { stdout: expected }
  })
}

test "each kind of mistake has its message and exit code" with scenarios {
  with_tool(() => {
    write_file("deep.json", sample.replace("18", "12000"))
    expect run_command("deep.json") == refusal(1, `"dive.depth": must be 0 to 11000 meters`)
    expect run_command("gone.json") == refusal(2, `"gone.json": no such file or folder`)
    expect run_command("plan.json --width 0").exit_code == 2
  })
}
