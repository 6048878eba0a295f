import ./helpers { problem_with }

const sample = """
  \{
    "dive": \{
      "depth": 18, "murkiness": 2.5, "distance": 1.5,
      "blobs": [\{ "at": [0, 0.1, 0], "radii": [0.3, 0.2, 0.1], "tilt": 15, "color": "#ff8000" }],
      "glows": [\{ "at": [0, 0.1], "radius": 0.05, "color": "#00ffcc", "nits": 40 }]
    },
    "arrangements": [
      \{ "name": "Left", "lamps": [\{ "at": [-1, 0, 0], "lumens": 5000, "beam": 60 }] },
      \{ "name": "None", "lamps": [] }
    ]
  }
  """

// What's wrong with the sample once one piece of it has been replaced.
fn problem_replacing(piece: Str, replacement: Str) -> Text? {
  problem_with(() => parse(sample.replace(piece, replacement)))
}

test "a plan is read, with defaults for what it leaves out" {
  plan = parse(sample)
  expect plan.dive.murkiness == 2.5 and plan.dive.daylight == 20_000 and plan.dive.seed == 0
  expect plan.dive.blobs[0].color == colors.rgb(255, 128, 0)
  expect plan.dive.glows[0].nits == 40
  expect plan.arrangements[0].lamps
    == [Lamp { at: [-1, 0, 0], aim: [0, 0, 0], lumens: 5000, beam: 60 }]
  expect plan.arrangements[1].lamps.is_empty()
}

test "a mistake is refused, with where it is" {
  expect problem_replacing("18", "-1") == `"dive.depth": must be 0 to 11000 meters`
  expect problem_replacing("2.5", `"NaN"`) == `"dive.murkiness": must be 0 to 10`
  expect problem_replacing("0.2,", "0,") == `"dive.blobs[0].radii[1]": must be 0.001 to 1000 meters`
  expect problem_replacing("60", "181")
    == `"arrangements[0].lamps[0].beam": must be 1 to 180 degrees`
  expect problem_replacing("#ff8000", "#ff800080") == `"dive.blobs[0].color": can't be transparent`
  expect problem_replacing(`"beam"`, `"baem"`) is some(message) and message.contains("baem")
}

test "a reach is a length like any other, and makes its lamp movable" {
  expect not parse(sample).arrangements[0].lamps[0].is_movable()

  lamp = parse(sample.replace(`"beam"`, `"reach"`)).arrangements[0].lamps[0]
  expect lamp.reach == 60 and lamp.is_movable()
  expect problem_replacing(`"beam": 60`, `"reach": ` + each("0", "-1", "1000.1", `"NaN"`))
    == `"arrangements[0].lamps[0].reach": must be 0.001 to 1000 meters`
  expect problem_replacing(`"beam": 60`, `"beam": null`) is some(message)
    and problem_replacing(`"beam": 60`, `"reach": null`) == message.replace("beam", "reach")
}

test "mirror is true or false, and false is the same as leaving it out" {
  expect parse(sample.replace(`"beam"`, `"mirror": true, "beam"`)).arrangements[0].lamps[0].mirror
  expect parse(sample.replace(`"beam"`, `"mirror": false, "beam"`)) == parse(sample)

  other = each(`"yes"`, `"true"`, `""`, "1", "0", "[true]", `{}`)
  expect problem_replacing(`"beam": 60`, `"mirror": ` + other)
    == `"arrangements[0].lamps[0].mirror": must be true or false`
  expect problem_replacing(`"beam": 60`, `"mirror": null`)
    == `"arrangements[0].lamps[0].mirror": is null`
}

test "a twin comes right after its lamp, with left and right swapped, and has no number" {
  pink = colors.rgb(255, 200, 200)
  left = Lamp { at: [-0.4, 0.1, 0.2], aim: [0.3, -0.5, 0.6], lumens: 7, beam: 30, filter: pink }
  right = Lamp { ..left, at: [0.4, 0.1, 0.2], aim: [-0.3, -0.5, 0.6] }
  top = Lamp { at: [0.1, 1, 0], lumens: 1 }
  lamps: List<Lamp> = [Lamp { ..left, mirror: true }, top, Lamp { ..right, mirror: true }]
  expect with_twins(lamps) == [left, right, top, right, left]
  expect with_twins([]).is_empty()
  expect List.filled_by(5, position => Arrangement { name: "Arms", lamps }.label_of(position))
    == ["lamps[0]", "the twin of lamps[0]", "lamps[1]", "lamps[2]", "the twin of lamps[2]"]
}

test "a name has to tell its arrangement from the others" {
  expect problem_replacing("None", "left ") == `two arrangements are named "left "`
  expect problem_replacing("None", each(" ", `a\nb`))
    == `"arrangements[1].name": must be one line of text, and not blank`
}

test "a tuned name can't read the same as another, whichever is listed first" {
  movable = sample.replace(`"beam"`, `"reach"`)
  expect parse(movable.replace("None", "left  (Tuned)")) fails Problem {
    message: `two arrangements are named "left  (Tuned)"`,
  }

  earlier = `"name": "left  (Tuned)", "lamps": [] }, { "name": "Left"`
  expect parse(movable.replace(`"name": "Left"`, earlier)) fails Problem {
    message: `two arrangements are named "Left (tuned)"`,
  }

  // An arrangement with no lamp to move isn't tuned, so that name is free.
  expect problem_replacing("None", "Left (tuned)") is none
}

// Each row has ways to type what's read as one thing. The second "a" is Cyrillic.
const spellings: List<List<Text>> = [
  [" ", "   ", "\u{a0}", "\u{2009} ", "\u{3000}", "\u{202f}\u{2003}", " \u{200b} "],
  ["a", "A"],
  ["\u{430}", "\u{410}"],
  ["e", "E"],
  ["\u{e9}", "E\u{301}", "e\u{ad}\u{301}"],
]

const invisibles: List<Text> = [
  "",
  "\u{200b}",
  "\u{ad}",
  "\u{200d}",
  "\u{2060}",
  "\u{feff}",
  "\u{fe0f}",
  "\u{34f}",
  "\u{e0041}",
]

test "a name of nothing but invisible characters and spaces is blank" {
  (hidden, space) = (each(invisibles), each(spellings[0] + [""]))
  expect problem_replacing("None", hidden + space + hidden)
    == `"arrangements[1].name": must be one line of text, and not blank`
  expect problem_replacing("None", hidden + space + "." + hidden) is none
}

type Row = Int where 0 <= it < 5

// The picks go round and round, choosing each row's spelling and what's hidden after it.
fn typed(rows: [Row], picks: [u8; 7]) -> Text {
  var name = ""
  for index, row in rows {
    name.add(spellings[row][Int(picks[2 * index % 7]) % spellings[row].size])
    name.add(invisibles[Int(picks[(2 * index + 1) % 7]) % invisibles.size])
  }

  name
}

fn as_read(rows: [Row]) -> Text {
  rows.map(row => spellings[row][0]).join("").words().list().join(" ")
}

test "two names are refused just when they read the same, however they're typed" (
  rows: List<Row>,
  at: u8,
  extra: Row,
  picks: [[u8; 7]; 2],
) {
  first: List<Row> = [3] + rows
  var second = copy first
  if each(false, true) { second.insert(Int(at) % (first.size + 1), extra) }

  (one, other) = (typed(first, picks[0]), typed(second, picks[1]))
  source = sample.replace("Left", one).replace("None", other)
  if as_read(first) == as_read(second) {
    expect parse(source) fails Problem { message: "two arrangements are named \"{other}\"" }
  } else {
    plan = parse(source)
    expect plan.arrangements[0].name == one and plan.arrangements[1].name == other
  }
}
