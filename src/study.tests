import colors
import ./helpers { ball, cannot_tune, night_dive, paint_of, problem_with, white }
import ./plan { BeamAngle, Blob, Dive, Glow, Intensity, Lamp, Length, Offset }
import ./water { Depth, Murkiness }

fn one_lamp(name: Str, right: Offset) -> Arrangement {
  Arrangement { name, lamps: [Lamp { at: [right, 0, 0], lumens: 2000 }] }
}

fn study_of(arrangements: List<Arrangement>, dive: Dive = night_dive()) -> Study {
  Study(Plan { dive, arrangements }, 18)
}

test "in murky water, a lamp on an arm beats one beside the lens" {
  study =
    study_of([one_lamp("Lens", 0.1), one_lamp("Arm", 0.7), Arrangement { name: "Off", lamps: [] }])
  expect study.best().arrangement.name == "Arm"
  expect study.shots[0].scores.haze > study.shots[1].scores.haze
}

test "a picture is lit from the side that its arrangement's lamp is on" {
  shots = study_of([one_lamp("Left", -1.5), one_lamp("Right", 1.5)]).shots
  rows = shots.map(shot => shot.picture.pixels[6 * 18..7 * 18].map(color => color.green()))
  expect rows[0][6] > rows[0][11] and rows[1][6] < rows[1][11]
}

test "a lamp brings back red that daylight has lost" {
  red_ball = Blob { ..ball(0.2), color: colors.rgb(255, 40, 20) }
  dive = Dive { depth: 25, murkiness: 1, distance: 1, daylight: 2000, blobs: [red_ball] }
  study = study_of([Arrangement { name: "Off", lamps: [] }, one_lamp("On", 0.5)], dive)
  expect study.shots[0].scores.color < 10 and study.shots[1].scores.color > 70
}

test "a score doesn't depend on the other arrangements, and a copy ties" (seed: Int) {
  dive = Dive { ..night_dive(), murkiness: 0.5, seed }
  alone = study_of([one_lamp("Arm", 0.7)], dive).shots[0].scores
  study = study_of([one_lamp("Lens", 0.1), one_lamp("Arm", 0.7), one_lamp("Copy", 0.7)], dive)
  expect study.shots[1].scores == alone and study.shots[2].scores == alone
  expect study.recommended == 1
}

// The specks shine in daylight, so any that moved, came or went would change the picture.
test "a lamp that lights nothing in view leaves every speck where it was" (seed: Int) {
  dive = Dive { ..night_dive(), murkiness: 0.5, daylight: 20_000, seed }
  backward = Lamp { at: [0.4, 0, -1], aim: [0, 0, -9], lumens: 5000 }
  off = Lamp { at: [-0.5, 0.2, 0], lumens: 0 }
  arrangements: List<Arrangement> = [
    Arrangement { name: "No lamps", lamps: [] },
    Arrangement { name: "Backward", lamps: [backward] },
    Arrangement { name: "Backward and off", lamps: [backward, off] },
  ]

  shots = study_of(arrangements, dive).shots
  for shot in shots {
    expect shot.picture == shots[0].picture and shot.scores == shots[0].scores
  }

  expect study_of(arrangements[..1], Dive { ..dive, seed: seed ^ 1 }).best().picture
    != shots[0].picture
}

// A beam that crosses the view in front of the night dive's ball, and lights only water.
fn stray_lamp(lumens: Intensity, gel: [u8; 3]) -> Lamp {
  Lamp { at: [-0.5, 0, 0.5], aim: [1, 0, -1], lumens, beam: 40, filter: paint_of(gel) }
}

test "adding a lamp that lights only water never earns more contrast or color" (
  depth: u8,
  murkiness: Murkiness,
  paint: [u8; 3],
  gel: [u8; 3],
  daylight: Intensity,
  nits: Intensity,
  lumens: [Intensity; 2],
) {
  blobs: List<Blob> = [Blob { ..ball(0.2), color: paint_of(paint) }]
  glows: List<Glow> = [Glow { at: [0, 0], radius: 0.1, color: white, nits }]
  dive = Dive { ..night_dive(), depth: F64(depth), murkiness, daylight, blobs, glows }
  arm = Lamp { at: [0.7, 0, 0], lumens: lumens[0] }
  shots = study_of(
    [
      Arrangement { name: "Arm", lamps: [arm] },
      Arrangement { name: "Arm and stray", lamps: [arm, stray_lamp(lumens[1], gel)] },
    ],
    dive,
  ).shots

  expect shots[1].scores.contrast <= shots[0].scores.contrast
  expect shots[1].scores.color <= shots[0].scores.color
}

test "at night, a subject that no lamp lights keeps none of its color" (
  murkiness: Murkiness,
  paint: [u8; 3],
  gel: [u8; 3],
  lumens: Intensity,
) {
  dive = Dive { ..night_dive(), murkiness, blobs: [Blob { ..ball(0.2), color: paint_of(paint) }] }
  study = study_of([Arrangement { name: "Stray", lamps: [stray_lamp(lumens, gel)] }], dive)
  expect study.best().scores.color == 0
}

// A NaN or a negative light would panic when it's scored.
test "any numbers that a plan may hold are scored or refused" (
  depth: Depth,
  murkiness: Murkiness,
  distance: Length,
  radii: [Length; 3],
  lights: [Intensity; 3],
  at: [Offset; 3],
  aim: [Offset; 3],
  beam: BeamAngle,
) {
  // The blob is moved back to where the camera can see it, so that few plans are refused.
  blobs: List<Blob> = [Blob { at: [0, 0, radii[2]], radii, color: white }]
  glows: List<Glow> = [Glow { at: [0, 0], radius: radii[0], color: white, nits: lights[0] }]
  dive = Dive { depth, murkiness, distance, daylight: lights[1], blobs, glows }
  lamp = Lamp { at, aim, lumens: lights[2], beam }
  study = study_of([Arrangement { name: "Any", lamps: [lamp] }], dive) catch Problem(_) { return }
  expect study.recommended == 0
}

test "a plan with nothing to compare, or nothing to see, is refused" {
  expect study_of([]) fails Problem { message: "there are no arrangements to try" }

  dive = Dive { ..night_dive(), blobs: [Blob { ..ball(0.001), at: [9, 0, 0] }] }
  expect study_of([one_lamp("Arm", 0.7)], dive) fails Problem {
    message: "the blobs are too small, for how far apart they are, to be seen",
  }
}

test "a subject that doesn't show is told before a later lamp that's aimed at itself" {
  dive = Dive { ..night_dive(), blobs: [Blob { ..ball(0.001), at: [9, 0, 0] }] }
  var inward = one_lamp("Inward", 0.1)
  inward.lamps[0].aim = [0.1, 0, -1.5]
  expect study_of([one_lamp("Arm", 0.7), inward], dive) fails Problem { message: too_sparse }
}

type Millimeters = Int where 0 <= it < 1_000_000

test "any lamp is accepted right up to the surface, and refused a millimeter above it" (
  depth: Millimeters,
  lumens: Intensity,
  which: [Bool; 2],
) {
  (over, arrangement, lamp) = (each(-1, 0, 1), Int(which[0]), Int(which[1]))

  // Only a lamp's own place counts, so its aim and the top of the ball may be in the air.
  low = Lamp { at: [0.5, -1000, 0], aim: [0, 1000, 0], lumens }
  var arrangements = List.filled_by(2, n => Arrangement { name: "Trial {n}", lamps: [low, low] })
  arrangements[arrangement].lamps[lamp].at[1] = F64(depth + over) / 1000
  dive = Dive { ..night_dive(), murkiness: 0, depth: F64(depth) / 1000 }
  if over <= 0 {
    expect study_of(arrangements, dive) succeeds
  } else {
    message = "lamps[{lamp}] of \"Trial {arrangement}\" is above the surface"
    expect study_of(arrangements, dive) fails Problem { message }
  }
}

fn movable(name: Str, right: Offset) -> Arrangement {
  Arrangement { name, lamps: [Lamp { at: [right, 0, 0], lumens: 2000, beam: 40, reach: 0.3 }] }
}

test "a tuned arrangement follows its own, competes like any other, and changes no other score" {
  written: List<Arrangement> = [movable("Left", -0.1), one_lamp("Lens", 0.1), movable("Right", 0.3)]
  study = study_of(written)
  expect study.shots.map(shot => shot.arrangement.name)
    == ["Left", "Left (tuned)", "Lens", "Right", "Right (tuned)"]
  expect study.shots.map(shot => shot.is_tuned) == [false, true, false, false, true]
  expect study.shots.filter(shot => not shot.is_tuned).map(shot => shot.arrangement) == written
  expect study.best().is_tuned

  // Each is shot just as it would be alone, with no reach.
  for shot in study.shots {
    lamps = shot.arrangement.lamps.map(lamp => Lamp { ..lamp, reach: none })
    [alone] = study_of([Arrangement { name: "Alone", lamps }]).shots else panic("it isn't tuned")
    expect shot.scores == alone.scores and shot.picture == alone.picture
  }
}

test "the advice is the same at any width, and at 60 it's no worse than the start" {
  plan = Plan { dive: night_dive(), arrangements: [movable("Arm", 0.1)] }
  [start, tuned] = Study(plan, 60).shots else panic("it's tuned")
  expect tuned.scores.contrast > start.scores.contrast
  expect Study(plan, each(12, 91)).shots[1].arrangement == tuned.arrangement
}

test "a subject that shows at the width asked for, but not at 60, is refused only if it's tuned" {
  dive = Dive { ..night_dive(), blobs: [Blob { ..ball(0.001), at: [0.4, 0, 0] }] }
  expect Study(Plan { dive, arrangements: [one_lamp("Arm", 0.3)] }, 480) succeeds
  expect Study(Plan { dive, arrangements: [movable("Arm", 0.3)] }, 480) fails Problem {
    message: cannot_tune("Arm"),
  }
}

test "a movable lamp that's above the surface or aimed at itself is refused under its own name" {
  var high = movable("High", 0.1), inward = movable("Inward", 0.1)
  high.lamps[0].at[1] = 0.2
  inward.lamps[0].aim = [0.1, 0, -1.5]
  expect study_of([high], Dive { ..night_dive(), depth: 0.19 }) fails Problem {
    message: `lamps[0] of "High" is above the surface`,
  }

  expect study_of([inward]) fails Problem { message: `lamps[0] of "Inward" is aimed at itself` }
}

test "a mirrored lamp gets the scores and the picture of the two written out" (
  at: [i8; 3],
  aim: [i8; 3],
  gel: [u8; 3],
  beam: BeamAngle,
) {
  [x, y, z] = at
  [aim_x, aim_y, aim_z] = aim
  [lamp, twin] = [1, -1].map(side => Lamp {
    at: [F64(side * Int(x)) / 100, F64(y) / 100, F64(z) / 200],
    aim: [F64(side * Int(aim_x)) / 500, F64(aim_y) / 500, F64(aim_z) / 500],
    lumens: 2000,
    beam,
    filter: paint_of(gel),
  }) else panic("there are two")

  fill = Lamp { at: [0.1, 0.3, 0], lumens: 300, beam: 20 }
  arrangements: List<Arrangement> = [
    Arrangement { name: "Mirrored", lamps: [Lamp { ..lamp, mirror: true }, fill] },
    Arrangement { name: "Written out", lamps: [lamp, twin, fill] },
  ]

  shots = study_of(arrangements, Dive { ..night_dive(), murkiness: 0.5 }).shots
  expect shots[0].scores == shots[1].scores and shots[0].picture == shots[1].picture
}

test "a lamp that's aimed at itself is numbered among the written lamps alone" {
  pair = Lamp { at: [-0.4, 0.1, 0], lumens: 1, mirror: true }
  inward = Lamp { at: [0.1, 0, 0], aim: [0.1, 0, -1.5], lumens: 1, mirror: each(false, true) }
  expect study_of([Arrangement { name: "Inward", lamps: [pair, pair, inward] }]) fails Problem {
    message: `lamps[2] of "Inward" is aimed at itself`,
  }
}

test "a plan is refused for its first reach just when it would be scored with none" {
  // A tiny blob falls between the rays at some widths. These are all four ways for that to go.
  (radius, width, shows, shows_at_60) = each<(Length, Width, Bool, Bool)>(
    (0.002, 12, false, false),
    (0.004, 12, false, true),
    (0.002, 90, true, false),
    (0.004, 90, true, true),
  )

  dive = Dive { ..night_dive(), murkiness: 0, blobs: [Blob { ..ball(radius), at: [0.4, 0, 0] }] }

  // The lamp is off, so that it's quick to tune.
  off = Lamp { at: [0.3, 0, 0], aim: [9, 0, -1.5], lumens: 0, beam: 1 }
  fixed = List.filled_by(2, n => Arrangement { name: "Trial {n}", lamps: [off] })
  expect (problem_with(() => Study(Plan { dive, arrangements: fixed }, width)) is none) == shows
  expect (problem_with(() => Study(Plan { dive, arrangements: fixed }, 60)) is none) == shows_at_60

  has_reach = [each(false, true), each(false, true)]
  var arrangements = fixed
  for n in 0..2 {
    if has_reach[n] { arrangements[n].lamps[0].reach = 0.3 }
  }

  problem = problem_with(() => Study(Plan { dive, arrangements }, width))
  if not shows {
    expect problem == "the blobs are too small, for how far apart they are, to be seen"
  } else if not shows_at_60 and has_reach.find(true) is some(first) {
    expect problem == cannot_tune("Trial {first}")
  } else {
    expect problem is none
  }
}
