import ./plan { Problem, parse, problem_replacing, sample }

test "a name has to tell its arrangement from the others" {
  expect problem_replacing("None", "left ") == `two arrangements are named "left "`
  expect problem_replacing("None", each(" ", `a\nb`))
    == `"arrangements[1].name": must be one line of text, and not blank`
}

test "a tuned name can't read the same as another, whichever is listed first" {
  movable = sample.replace(`"beam"`, `"reach"`)
  expect parse(movable.replace("None", "left  (Tuned)")) fails Problem {
    message: `two arrangements are named "left  (Tuned)"`,
  }

  earlier = `"name": "left  (Tuned)", "lamps": [] }, { "name": "Left"`
  expect parse(movable.replace(`"name": "Left"`, earlier)) fails Problem {
    message: `two arrangements are named "Left (tuned)"`,
  }

  // An arrangement with no lamp to move isn't tuned, so that name is free.
  expect problem_replacing("None", "Left (tuned)") is none
}

// Each row has ways to type what's read as one thing. The second "a" is Cyrillic.
const spellings: List<List<Text>> = [
  [" ", "   ", "\u{a0}", "\u{2009} ", "\u{3000}", "\u{202f}\u{2003}", " \u{200b} "],
  ["a", "A"],
  ["\u{430}", "\u{410}"],
  ["e", "E"],
  ["\u{e9}", "E\u{301}", "e\u{ad}\u{301}"],
]

const invisibles: List<Text> = [
  "",
  "\u{200b}",
  "\u{ad}",
  "\u{200d}",
  "\u{2060}",
  "\u{feff}",
  "\u{fe0f}",
  "\u{34f}",
  "\u{e0041}",
]

test "a name of nothing but invisible characters and spaces is blank" {
  (hidden, space) = (each(invisibles), each(spellings[0] + [""]))
  expect problem_replacing("None", hidden + space + hidden)
    == `"arrangements[1].name": must be one line of text, and not blank`
  expect problem_replacing("None", hidden + space + "." + hidden) is none
}

type Row = Int where 0 <= it < 5

// The picks go round and round, choosing each row's spelling and what's hidden after it.
fn typed(rows: [Row], picks: [u8; 7]) -> Text {
  var name = ""
  for index, row in rows {
    name.add(spellings[row][Int(picks[2 * index % 7]) % spellings[row].size])
    name.add(invisibles[Int(picks[(2 * index + 1) % 7]) % invisibles.size])
  }

  name
}

fn as_read(rows: [Row]) -> Text {
  rows.map(row => spellings[row][0]).join("").words().list().join(" ")
}

test "two names are refused just when they read the same, however they're typed" (
  rows: List<Row>,
  at: u8,
  extra: Row,
  picks: [[u8; 7]; 2],
) {
  first: List<Row> = [3] + rows
  var second = copy first
  if each(false, true) { second.insert(Int(at) % (first.size + 1), extra) }

  (one, other) = (typed(first, picks[0]), typed(second, picks[1]))
  source = sample.replace("Left", one).replace("None", other)
  if as_read(first) == as_read(second) {
    expect parse(source) fails Problem { message: "two arrangements are named \"{other}\"" }
  } else {
    plan = parse(source)
    expect plan.arrangements[0].name == one and plan.arrangements[1].name == other
  }
}
