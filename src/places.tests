import ./helpers { night_dive, problem_with }

// A meter ahead, this camera sees 30 cm to each side, and 20 cm up and down.
fn limits_at(depth: Depth) -> Limits { Limits(Dive { ..night_dive(), depth }) }

fn movable(at: [Offset; 3]) -> Lamp { Lamp { at, lumens: 1, reach: 2 } }

fn problem_placing(lamps: List<Lamp>, depth: Depth = 10) -> Text? {
  problem_with(() => limits_at(depth).check(Arrangement { name: "Arm", lamps }))
}

test "a refusal names the arrangement, the lamp and the rule" {
  (at, rule) = each<([Offset; 3], Text)>(
    ([0.301, 0, 0], "has a reach, so its at and aim have to be in whole centimeters"),
    ([-1.2, -1.61, 0], "is farther from the camera than its reach"),
    ([0, 1.01, 0], "is above the surface"),
    ([0.07, 0.07, 0], "has to be at least 10 cm from the camera"),
    ([0.5, 0, -0.09], "has to be at least 10 cm from lamps[0]"),
    ([0.34, 0.24, 1], "has to be at least 5 cm out of the picture"),
  )

  fixed = Lamp { at: [0.5, 0, 0], lumens: 0 }
  expect problem_placing([fixed, movable(at)], 1) == "lamps[1] of \"Arm\" {rule}"
}

test "a place exactly at a limit is allowed" {
  at = each<[Offset; 3]>(
    [-1.2, -1.6, 0],
    [0, 1, 0],
    [0.06, 0.08, 0],
    [0, 0, -0.1],
    [0.6, 0, 0],
    [0.56, -0.08, 0],
    [-0.35, 0, 1],
    [0, -0.25, 1],
    [0.26, 0, 0.7],
  )

  expect problem_placing([movable([0.5, 0, 0]), movable(at)], 1) is none
}

test "a lamp without a reach may be anywhere under water, but a movable one keeps clear of it" {
  fixed = Lamp { at: [0.001, 0, 0.05], aim: [0.0005, 0, 0], lumens: 1 }
  expect problem_placing([fixed, fixed, movable([0, 0, -0.1])]) is none
  expect problem_placing([movable([0.1, 0, 0.05]), fixed])
    == `lamps[0] of "Arm" has to be at least 10 cm from lamps[1]`
}

fn mirrored(lamp: Lamp) -> Lamp { Lamp { ..lamp, mirror: true } }

test "a twin counts as a lamp for the 10 cm, and is named after the lamp that was written" {
  fixed = Lamp { at: [0.5, 0, 0], lumens: 1 }
  near_twin = movable([-0.41, 0, 0])
  (lamps, one, other) = each<(List<Lamp>, Text, Text)>(
    ([mirrored(movable([-0.04, 0.3, 0]))], "lamps[0]", "the twin of lamps[0]"),
    ([mirrored(movable([0, 0.3, 0]))], "lamps[0]", "the twin of lamps[0]"),
    ([mirrored(fixed), near_twin], "lamps[1]", "the twin of lamps[0]"),
    ([mirrored(near_twin), fixed], "the twin of lamps[0]", "lamps[1]"),
    ([mirrored(fixed), movable([0, 1, 0]), movable([0, 1.09, 0])], "lamps[1]", "lamps[2]"),
  )

  expect problem_placing(lamps) == "{one} of \"Arm\" has to be at least 10 cm from {other}"
}

test "a twin may be exactly 10 cm from a lamp, or nearer if neither can move" {
  expect problem_placing([mirrored(movable([0.05, 0.3, 0]))]) is none
  expect problem_placing([mirrored(movable([-0.4, 0, 0])), movable([0.5, 0, 0])]) is none

  overhead = Lamp { at: [0, 0.3, 0], lumens: 1 }
  expect problem_placing([mirrored(overhead), overhead, movable([0.5, 0, 0])]) is none
}

test "each part of a movable lamp's at and aim has to be in whole centimeters" {
  var lamp = movable([1, 1, 0])
  (axis, offset) = (each(0..3), each(0.305, -0.3001, 0.30000000000000004, 1e-300))
  if each(false, true) { lamp.at[axis] = offset } else { lamp.aim[axis] = offset }
  expect problem_placing([lamp]) is some(message) and message.ends_with("in whole centimeters")
}

test "every number that has two decimals is in whole centimeters, and shifts end on one" {
  for centimeters in -100_000..=100_000 {
    size = centimeters.abs()
    typed = "{if centimeters < 0 { "-" } else { "" }}{size / 100}.{(size % 100).zero_pad(2)}"
    offset = typed.to_float() else panic("it's a number")
    expect is_whole([offset, 0, 0]) and shifted(0.07, centimeters - 7) == offset
  }
}

// The rules in centimeters, where nothing is rounded.
fn is_allowed_by_hand(at: [Int; 3], other: [Int; 3], reach: Int, depth: Int) -> Bool {
  [x, y, z] = at
  from_camera = x * x + y * y + z * z
  from_other = (x - other[0]).pow(2) + (y - other[1]).pow(2) + (z - other[2]).pow(2)
  is_out = z <= 0 or 10 * x.abs() >= 3 * z + 50 or 10 * y.abs() >= 2 * z + 50
  100 <= from_camera <= reach * reach and y <= depth and from_other >= 100 and is_out
}

fn in_meters(at: [Int; 3]) -> [Offset; 3] { [F64(at[0]) / 100, F64(at[1]) / 100, F64(at[2]) / 100] }

test "every place near the camera is allowed just when exact arithmetic says so" {
  (limits, other, reach) = (limits_at(0.14), [-11, 3, -7], each(15, 21, 29))
  fixed = Lamp { at: in_meters(other), lumens: 1 }
  for x in -30..=30 {
    for y in -30..=30 {
      for z in -30..=30 {
        lamp = Lamp { at: in_meters([x, y, z]), lumens: 1, reach: F64(reach) / 100 }
        arrangement = Arrangement { name: "Arm", lamps: [lamp, fixed] }
        expect (problem_with(() => limits.check(arrangement)) is none)
          == is_allowed_by_hand([x, y, z], other, reach, 14)
      }
    }
  }
}
