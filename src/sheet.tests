import unicode
import ./helpers { night_dive }
import ./picture { Picture }
import ./plan { Arrangement, Lamp, Plan }
import ./sheet_reader { Card, Mark, cards_of, expect_stacked, marks_of }

const dive = Dive { ..night_dive(), murkiness: 0.5, daylight: 300 }

// Arrangement n has n lamps, and no two of them are in the same place.
fn study_of(count: Int) -> Study {
  arrangements = List.filled_by(count, n => {
    lamps = List.filled_by(n, k => Lamp { at: [F64(n) / 5, 0, F64(k) / 5], lumens: 1000 })
    Arrangement { name: "Trial {n}", lamps }
  })

  Study(Plan { dive, arrangements }, 12)
}

test "each shot's card has its own picture, name, scores and lamps" {
  study = study_of(each(1, 3, 4, 7))
  map = LampMap(dive.distance, study.shots.map(shot => shot.arrangement))
  cards = cards_of(of(dive, study, [], []))
  expect cards.size == study.shots.size
  for index, shot in study.shots {
    cards[index].expect_picture(shot.picture)

    scores = shot.scores
    var texts: List<Text> = [
      "Trial {index}",
      "Contrast {scores.contrast}",
      "Color kept {scores.color}% · Haze {scores.haze}%",
    ]
    if index == study.recommended { texts.push("RECOMMENDED") }
    expect cards[index].texts() == texts
    expect cards[index].marks.any(mark => mark.value("stroke") == gold)
      == (index == study.recommended)

    // There's a bulb for each lamp, where the map of all the arrangements puts it.
    bulbs = cards[index].all("circle").map(mark => mark.tag)
    on_map = marks_of(map.draw(shot.arrangement.lamps).text()).filter(mark => mark.is_a("circle"))
    expect bulbs.size == index and bulbs == on_map.map(mark => mark.tag)
  }
}

test "the heading gives the dive, and the recommendation as it's printed" {
  study = study_of(3)
  texts = marks_of(of(dive, study, [], [])).filter(mark => mark.is_a("text")).map(mark => mark.text)
  expect texts[1]
    == "10 m deep · 1.5 m from the camera · murkiness 0.5 of 10 · 300 lux of daylight at the surface"
  expect report.of(study).ends_with("\n{texts[2]}\n")
}

test "each strip has its own frames under its heading, and every card is on the page" {
  count = each(1, 3, 4)
  (by_depth, by_distance) = (fading.with_depth(dive, 12), fading.with_distance(dive, 12))
  svg = of(dive, study_of(count), by_depth, by_distance)
  (marks, cards) = (marks_of(svg), cards_of(svg))
  expect cards.size == count + 12
  for index, frame in by_depth + by_distance {
    shown = cards[count + index]
    shown.expect_picture(frame.picture)
    expect shown.texts().size == 2 and shown.texts()[0] == frame.title
    expect shown.marks.map(mark => mark.tag) == marks_of(frame_card(frame).xml()).map(it => it.tag)

    above = marks.filter(mark => mark.is_a("text") and mark.y < shown.y).max_by(mark => mark.y)
    expect above is some(title)
      and title.text.starts_with(if index < 6 { "With depth," } else { "With distance," })
  }

  (some(width), some(height)) =
    (marks[0].number("width"), marks[0].number("height")) else panic("the sheet has a size")
  expect cards.all(it => it.x + it.width < width and it.y + it.height < height)
}

fn card_for(left: Spectrum) -> Card {
  picture = Picture { width: 1, height: 1, pixels: [dive.blobs[0].color] }
  cards_of(frame_card(Frame { title: "Trial", picture, left }).xml())[0]
}

test "a frame says how bright the light that's left is, with a bar for each band" {
  shown =
    card_for(Spectrum { violet: 0.3, blue: 0.7, green: 0.5, yellow: 0.4, orange: 0.1, red: 0 })

  // That's 21.26% of 0.05 for red, 71.52% of 0.45 for green and 7.22% of 0.5 for blue.
  expect shown.texts() == ["Trial", "36.9% of light left"]

  bars = shown.all("rect")[1..].sorted_by(bar => bar.x)
  expect bars.filter_map(bar => bar.number("height")) == [10, 22, 16, 13, 4, 1]
  expect bars.filter_map(bar => bar.value("fill"))
    == ["#8f6bff", "#3d9bff", "#35d07f", "#d9e04a", "#ff9a3d", "#ff4d4d"]
}

test "a frame with next to no light left says so" {
  expect card_for(Spectrum.flat(0.0011)).texts()[1] == "0.1% of light left"
  expect card_for(Spectrum.flat(each(0.0, 0.0009))).texts()[1] == "Under 0.1% of light left"
  expect card_for(Spectrum.flat(0)).all("rect")[1..].all(bar => bar.number("height") == 1)
}

fn sheet_for(names: [Text]) -> Text {
  arrangements = names.map(name => Arrangement { name, lamps: [] })
  of(dive, Study(Plan { dive: night_dive(), arrangements }, 12), [], [])
}

test "a long name is whole under its picture, and in the recommendation" {
  names: List<Text> = [
    "Two strobes on long arms, aimed in",
    "Two strobes on long arms, aimed out",
    "W".repeat(32),
  ]
  svg = sheet_for(names)
  for index, shown in cards_of(svg) {
    expect shown.name_lines().map(mark => mark.text).join("") == names[index]
  }

  expect svg.contains(">Recommended: {names[0]} (")
}

// Characters as a person sees them, each with its width in ems in Helvetica or a usual fallback.
table Glyph    | text: Str                    | ems: F64 {
  space        | " "                          | 0.278
  em_space     | "\u{2003}"                   | 1
  narrow       | "i"                          | 0.222
  plain        | "n"                          | 0.556
  wide         | "W"                          | 0.944
  accented     | "e\u{301}"                   | 0.556
  cyrillic     | "Ж"                          | 0.923
  chinese      | "魚"                         | 1
  emoji        | "\u{1f469}\u{200d}\u{1f52c}" | 1.25
  longest_dash | "\u{2e3b}"                   | 3
}

type Repeats = Int where 1 <= it <= 40

// Where a line of those characters ends. SVG draws a run of plain spaces as one, or none at an end.
fn Mark.right(self) -> F64 {
  var ems = 0.0
  for shown in unicode.graphemes(@text.words().list().join(" ")) {
    ems += Glyph.all.first_where(glyph => glyph.text == shown)?.ems else panic("a glyph was split")
  }

  @x + ems * @size()
}

test "any name is whole, inside its card, and clear of everything else" (
  runs: [List<(Glyph, Repeats)>; 4],
) {
  names = runs.map(it => "n" + it.map(((glyph, count)) => glyph.text.repeat(count)).join(""))
  svg = sheet_for(names)
  (marks, cards) = (marks_of(svg), cards_of(svg))
  for index, shown in cards {
    lines = shown.name_lines()
    expect lines.map(line => line.text).join("") == names[index]

    [map] = shown.all("svg") else panic("a card has one map")
    expect lines.all(line => line.right() <= map.x)
    expect map.y + F64(lamp_map.height) <= shown.y + shown.height

    // The two lines of scores follow the name.
    expect_stacked(
      shown.all("text")[..lines.size + 2],
      shown.picture_foot(),
      shown.y + shown.height,
    )
  }

  heading = marks.filter(mark => mark.is_a("text") and mark.y < cards[0].y)
  expect heading[2..].map(line => line.text).join("") == "Recommended: {names[0]} (contrast 0.0)"
  expect_stacked(heading, 0, cards[0].y)

  // The fourth card is in a row of its own, and the first strip's title comes after that.
  expect cards.size == 4 and cards[..3].all(it => it.y + it.height < cards[3].y)
  title = marks.first_where(mark => mark.text.starts_with("With depth")) else panic("it's there")
  expect_stacked([title], cards[3].y + cards[3].height, marks[0].number("height") else 0)
}

test "a tuned card has the printed figures under its scores and its map, which shows them" {
  set_time_limit(120s)

  // Narrow beams are quick to tune, since few rays cross them.
  key = Lamp { at: [-0.1, 0, 0], lumens: 1000, beam: 10, reach: 0.25 }
  off = List.filled_by(each(0, 2), n => Lamp { at: [0.2, F64(n), 0], lumens: 0, beam: 1, reach: 3 })
  arrangements: List<Arrangement> = [
    Arrangement { name: "Arm", lamps: [Lamp { at: [0, 0.3, 0], lumens: 0, beam: 1 }, key] + off },
    Arrangement { name: "W".repeat(each(1, 50)), lamps: [] },
    Arrangement { name: "Next row", lamps: [] },
  ]

  study = Study(Plan { dive, arrangements }, 12)
  cards = cards_of(of(dive, study, [], []))
  tuned = cards[1]
  tuned.expect_picture(study.shots[1].picture)
  expect tuned.texts()[0] == "Arm (tuned)"
  expect cards.filter(it => it.texts().any(text => text.starts_with("lamps["))) == [tuned]

  figures = tuned.all("text")[3..].filter(mark => mark.text != "RECOMMENDED")
  printed = report.of(study).lines().filter(line => line.starts_with("  ")).map(it => "{it.trim()}")
  expect printed.size == 1 + off.size
  expect figures.map(mark => mark.text).join(" ") == printed.join(" ")

  [map] = tuned.all("svg") else panic("a card has one map")
  expect_stacked(tuned.all("text")[..3], tuned.picture_foot(), map.y + F64(lamp_map.height))
  expect_stacked(figures, map.y + F64(lamp_map.height), tuned.y + tuned.height)
  expect cards[..3].all(it => it.height == tuned.height and it.y + it.height < cards[3].y)

  // The key lamp's bulb has moved, to where the map of all the shots puts its new place.
  bulbs = cards[..2].map(it => it.all("circle").map(mark => mark.tag))
  drawn = LampMap(dive.distance, study.shots.map(shot => shot.arrangement))
    .draw(study.shots[1].arrangement.lamps)
  expect bulbs[1] == marks_of(drawn.text()).filter(mark => mark.is_a("circle")).map(it => it.tag)
  expect bulbs[1] != bulbs[0]
}

test "a tuned pair's card has figures for the written lamp, and a map with both as mirror images" {
  pair = Lamp { at: [-0.1, 0, 0], lumens: 1000, beam: 10, reach: 0.25, mirror: true }
  study = Study(Plan { dive, arrangements: [Arrangement { name: "Arms", lamps: [pair] }] }, 12)
  [start, tuned] = cards_of(of(dive, study, [], [])) else panic("it's tuned")
  [at, aim] = tuned.texts()[3..].filter(text => text != "RECOMMENDED") else panic("it has 2 lines")
  expect report.of(study).contains(":\n  {at} {aim}\n\n") and at.starts_with("lamps[0]: ")

  found = Lamp { ..study.shots[1].arrangement.lamps[0], mirror: false }
  var twin = found
  twin.at[0] = -found.at[0]
  twin.aim[0] = -found.aim[0]
  drawn = LampMap(dive.distance, [
    Arrangement { name: "Start", lamps: [Lamp { ..pair, mirror: false }] },
    Arrangement { name: "Written out", lamps: [found, twin] },
  ]).draw([found, twin])

  for shape in ["circle", "path"] {
    shown = tuned.all(shape).map(mark => mark.tag)
    expect shown == marks_of(drawn.text()).filter(mark => mark.is_a(shape)).map(mark => mark.tag)
    expect shown.size == 2 and shown != start.all(shape).map(mark => mark.tag)
  }
}

const warning_text = "A lamp would be in the picture"

// A place in centimeters, often near the edge of what the camera sees.
type Sideways = Int where -25 <= it <= 25
type Ahead = Int where -5 <= it <= 60
data Placed { right: Sideways, up: Sideways, ahead: Ahead, is_lit: Bool, mirror: Bool }

fn Placed.lamp(self) -> Lamp {
  Lamp {
    at: [F64(@right) / 100, F64(@up) / 100, F64(@ahead) / 100],
    lumens: if @is_lit { 1000 } else { 0 },
    beam: 1,
    mirror: @mirror,
  }
}

// A meter ahead, the camera sees 30 cm to each side of the ball's center, and 20 cm up and down.
fn Placed.is_in_picture(self) -> Bool {
  @ahead > 0 and 10 * (@right.abs() - 5) < 3 * @ahead and 10 * (@up.abs() - 5) < 2 * @ahead
}

test "just the lamps in the picture are warned of, in order, and on just their own cards" (
  rows: [List<Placed>; 4],
) {
  arrangements =
    List.filled_by(4, n => Arrangement { name: "Trial {n}", lamps: rows[n].map(it => it.lamp()) })
  study = Study(Plan { dive, arrangements }, 12)
  cards = cards_of(of(dive, study, [], []))
  var expected = List<Text>()
  for n, row in rows {
    for index, placed in row {
      if placed.is_in_picture() {
        expected.push("Warning: lamps[{index}] of \"Trial {n}\" would be in the picture.")
      }
    }

    expect cards[n].texts().count(text => text == warning_text)
      == Int(row.any(placed => placed.is_in_picture()))
  }

  // They follow the table's five lines and a blank one.
  if not expected.is_empty() { expected.push("") }
  expect report.of(study).lines()[6..].map(line => "{line}")
    == expected + [report.recommendation(study)]
}

test "a card's warning is inside it, and clear of its name, scores, map and figures" {
  in_front = Lamp { at: [0, 0, 0.5], lumens: 0, beam: 1 }
  arms =
    List.filled_by(each(0, 2), n => Lamp { at: [0.2, F64(n), 0], lumens: 0, beam: 1, reach: 3 })
  arrangements: List<Arrangement> = [
    Arrangement { name: "W".repeat(each(1, 50)), lamps: [in_front] + arms },
    Arrangement { name: "No lamps", lamps: [] },
    Arrangement { name: "Nor here", lamps: [] },
    Arrangement { name: "Next row", lamps: [] },
  ]

  cards = cards_of(of(dive, Study(Plan { dive, arrangements }, 12), [], []))
  for shown in cards[..if arms.is_empty() { 1 } else { 2 }] {
    texts = shown.all("text").filter(mark => mark.text != "RECOMMENDED")
    expect_stacked(texts, shown.picture_foot(), shown.y + shown.height)

    [map] = shown.all("svg") else panic("a card has one map")
    warnings = texts.filter(mark => mark.text == warning_text)
    expect warnings.size == 1
    expect_stacked(warnings, map.y + F64(lamp_map.height), shown.y + shown.height)
  }

  expect cards[..3].all(it => it.height == cards[0].height and it.y + it.height < cards[3].y)
}
