const sample = """
  \{
    "dive": \{
      "depth": 18, "murkiness": 2.5, "distance": 1.5,
      "blobs": [\{ "at": [0, 0.1, 0], "radii": [0.3, 0.2, 0.1], "tilt": 15, "color": "#ff8000" }],
      "glows": [\{ "at": [0, 0.1], "radius": 0.05, "color": "#00ffcc", "nits": 40 }]
    },
    "arrangements": [
      \{ "name": "Left", "lamps": [\{ "at": [-1, 0, 0], "lumens": 5000, "beam": 60 }] },
      \{ "name": "None", "lamps": [] }
    ]
  }
  """

// What's wrong with the sample once one piece of it has been replaced.
fn problem_with(piece: Str, replacement: Str) -> Text {
  _ = parse(sample.replace(piece, replacement)) catch problem { return problem.message }
  "nothing"
}

test "a plan is read, with defaults for what it leaves out" {
  plan = parse(sample)
  expect plan.dive.murkiness == 2.5 and plan.dive.daylight == 20_000 and plan.dive.seed == 0
  expect plan.dive.blobs[0].color == colors.rgb(255, 128, 0)
  expect plan.dive.glows[0].nits == 40
  expect plan.arrangements[0].lamps
    == [Lamp { at: [-1, 0, 0], aim: [0, 0, 0], lumens: 5000, beam: 60 }]
  expect plan.arrangements[1].lamps.is_empty()
}

test "a mistake is refused, with where it is" {
  expect problem_with("18", "-1") == `"dive.depth": must be 0 to 11000 meters`
  expect problem_with("2.5", `"NaN"`) == `"dive.murkiness": must be 0 to 10`
  expect problem_with("0.2,", "0,") == `"dive.blobs[0].radii[1]": must be 0.001 to 1000 meters`
  expect problem_with("60", "181") == `"arrangements[0].lamps[0].beam": must be 1 to 180 degrees`
  expect problem_with("#ff8000", "#ff800080") == `"dive.blobs[0].color": can't be transparent`
  expect problem_with(`"beam"`, `"baem"`).contains("baem")
}

test "a name has to tell its arrangement from the others" {
  expect problem_with("None", "left ") == `two arrangements are named "left "`
  expect problem_with("None", each(" ", `a\nb`))
    == `"arrangements[1].name": must be one line of text, and not blank`
}
