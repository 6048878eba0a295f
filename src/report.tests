import json
import ./helpers { night_dive }
import ./picture { Picture }
import ./plan { Arrangement, Dive, Lamp, Plan }
import ./scores { Scores }

// With so few places for a lamp, a plan often has a tie.
type Arm = Int where 0 <= it <= 3
type Arms = List<Arm> where 1 <= it.size <= 9

test "the table has every arrangement, and the first of its best is recommended" (arms: Arms) {
  arrangements = List.filled_by(arms.size, n => {
    Arrangement { name: "Trial{n}", lamps: [Lamp { at: [F64(arms[n]) / 4, 0, 0], lumens: 1000 }] }
  })

  study = Study(Plan { dive: Dive { ..night_dive(), murkiness: 0 }, arrangements }, 12)
  printed = of(study)
  lines = printed.lines()
  expect lines.size == arms.size + 3

  // The winner is picked as its reader would, from the printed figures alone.
  var winner = "", best = -1.0
  for index, shot in study.shots {
    [name, contrast, color, haze] = lines[index + 1].words().list() else panic("it's a row")
    expect name == "Trial{index}" and contrast == "{shot.scores.contrast}"
    expect color == "{shot.scores.color}%" and haze == "{shot.scores.haze}%"

    figure = contrast.to_float() else panic("it's a number")
    if figure > best {
      winner = "{name} (contrast {contrast})"
      best = figure
    }
  }

  expect lines.last() == "Recommended: {winner}"
}

fn tuned_shot(lamps: List<Lamp>) -> Shot {
  Shot {
    arrangement: Arrangement { name: "Arm (tuned)", lamps },
    is_tuned: true,
    scores: Scores { contrast: 0, color: 0, haze: 0 },
    picture: Picture { width: 0, height: 0, pixels: [] },
    lamps_in_picture: [],
  }
}

test "each movable lamp has a line, under its number among all the lamps" {
  fixed = Lamp { at: [0.123, 0, 0], lumens: 1 }
  lamp = Lamp { at: [-0.35, -0.1, 0.65], aim: [-1000, -0.0, 12], lumens: 1, reach: 1 }
  expect figures(tuned_shot([fixed, lamp, fixed]))
    == [(`lamps[1]: "at": [-0.35, -0.10, 0.65],`, `"aim": [-1000.00, 0.00, 12.00]`)]
}

test "every place in whole centimeters is read back as the very numbers that were printed" {
  for centimeters in 0..=100_000 {
    (right, left) = (F64(centimeters) / 100, F64(-centimeters) / 100)
    lamp = Lamp { at: [right, left, 0], aim: [0, right, left], lumens: 1, reach: 1 }
    (at, aim) = figures(tuned_shot([lamp]))[0]
    typed = "\{ {at.trim_prefix("lamps[0]: ")} {aim}, \"lumens\": 1, \"reach\": 1 }"
    expect json.decode_strict<Lamp>(typed) == lamp
  }
}
