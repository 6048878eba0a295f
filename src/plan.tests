import ./helpers { problem_with }

pub const sample = """
  \{
    "dive": \{
      "depth": 18, "murkiness": 2.5, "distance": 1.5,
      "blobs": [\{ "at": [0, 0.1, 0], "radii": [0.3, 0.2, 0.1], "tilt": 15, "color": "#ff8000" }],
      "glows": [\{ "at": [0, 0.1], "radius": 0.05, "color": "#00ffcc", "nits": 40 }]
    },
    "arrangements": [
      \{ "name": "Left", "lamps": [\{ "at": [-1, 0, 0], "lumens": 5000, "beam": 60 }] },
      \{ "name": "None", "lamps": [] }
    ]
  }
  """

// What's wrong with the sample once one piece of it has been replaced.
pub fn problem_replacing(piece: Str, replacement: Str) -> Text? {
  problem_with(() => parse(sample.replace(piece, replacement)))
}

test "a plan is read, with defaults for what it leaves out" {
  plan = parse(sample)
  expect plan.dive.murkiness == 2.5 and plan.dive.daylight == 20_000 and plan.dive.seed == 0
  expect plan.dive.blobs[0].color == colors.rgb(255, 128, 0)
  expect plan.dive.glows[0].nits == 40
  expect plan.arrangements[0].lamps
    == [Lamp { at: [-1, 0, 0], aim: [0, 0, 0], lumens: 5000, beam: 60 }]
  expect plan.arrangements[1].lamps.is_empty()
}

test "a mistake is refused, with where it is" {
  expect problem_replacing("18", "-1") == `"dive.depth": must be 0 to 11000 meters`
  expect problem_replacing("2.5", `"NaN"`) == `"dive.murkiness": must be 0 to 10`
  expect problem_replacing("0.2,", "0,") == `"dive.blobs[0].radii[1]": must be 0.001 to 1000 meters`
  expect problem_replacing("60", "181")
    == `"arrangements[0].lamps[0].beam": must be 1 to 180 degrees`
  expect problem_replacing("#ff8000", "#ff800080") == `"dive.blobs[0].color": can't be transparent`
  expect problem_replacing(`"beam"`, `"baem"`) is some(message) and message.contains("baem")
}

test "a reach is a length like any other, and makes its lamp movable" {
  expect not parse(sample).arrangements[0].lamps[0].is_movable()

  lamp = parse(sample.replace(`"beam"`, `"reach"`)).arrangements[0].lamps[0]
  expect lamp.reach == 60 and lamp.is_movable()
  expect problem_replacing(`"beam": 60`, `"reach": ` + each("0", "-1", "1000.1", `"NaN"`))
    == `"arrangements[0].lamps[0].reach": must be 0.001 to 1000 meters`
  expect problem_replacing(`"beam": 60`, `"beam": null`) is some(message)
    and problem_replacing(`"beam": 60`, `"reach": null`) == message.replace("beam", "reach")
}

test "mirror is true or false, and false is the same as leaving it out" {
  expect parse(sample.replace(`"beam"`, `"mirror": true, "beam"`)).arrangements[0].lamps[0].mirror
  expect parse(sample.replace(`"beam"`, `"mirror": false, "beam"`)) == parse(sample)

  other = each(`"yes"`, `"true"`, `""`, "1", "0", "[true]", `{}`)
  expect problem_replacing(`"beam": 60`, `"mirror": ` + other)
    == `"arrangements[0].lamps[0].mirror": must be true or false`
  expect problem_replacing(`"beam": 60`, `"mirror": null`)
    == `"arrangements[0].lamps[0].mirror": is null`
}
