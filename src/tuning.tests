import ./helpers { ball, cannot_tune, night_dive }
import ./plan { Blob }

const dive = Dive { ..night_dive(), murkiness: 1, daylight: 300 }

fn arm(lamps: List<Lamp>) -> Arrangement { Arrangement { name: "Arm", lamps } }

// Tuning at full size takes seconds, so most of these tests judge their moves on a tiny picture.
fn quick_tuner(given: Dive = dive) -> Tuner {
  Tuner { scene: Scene(given, 12), limits: Limits(given) }
}

// A movable lamp's `at` and then its `aim`, in centimeters.
data Pose { figures: [Int; 6], reach: Int, mirror: Bool = false }

fn Pose.lamp(self) -> Lamp {
  [x, y, z, aim_x, aim_y, aim_z] =
    @figures.map(figure => F64(figure) / 100) else panic("there are six")
  reach = F64(@reach) / 100
  Lamp { at: [x, y, z], aim: [aim_x, aim_y, aim_z], lumens: 2000, beam: 60, reach, mirror: @mirror }
}

// Each pair as its owner would type it, with the signs flipped by hand.
fn written_out(poses: [Pose]) -> List<Pose> {
  var singles = List<Pose>()
  for pose in poses {
    [x, y, z, aim_x, aim_y, aim_z] = pose.figures
    singles.push(Pose { figures: pose.figures, reach: pose.reach })
    if pose.mirror {
      singles.push(Pose { figures: [-x, y, z, -aim_x, aim_y, aim_z], reach: pose.reach })
    }
  }

  singles
}

const fill = Lamp { at: [0.1, 0.2, 0], lumens: 300 }

fn lamps_of(poses: [Pose]) -> List<Lamp> { [fill] + poses.map(pose => pose.lamp()) }

// The rules in centimeters, for the ball, of which the camera sees 30 by 20 cm each way at a meter.
fn is_allowed_by_hand(poses: [Pose], index: Int, depth: Int) -> Bool {
  [x, y, z, ..] = poses[index].figures
  var others: List<(Int, Int, Int)> = [(0, 0, 0), (10, 20, 0)]
  for other, pose in poses {
    if other != index {
      others.push((pose.figures[0], pose.figures[1], pose.figures[2]))
    }
  }

  x * x + y * y + z * z <= poses[index].reach.pow(2)
    and y <= depth
    and others.all(((a, b, c)) => (x - a).pow(2) + (y - b).pow(2) + (z - c).pow(2) >= 100)
    and (z <= 0 or 10 * x.abs() >= 3 * z + 50 or 10 * y.abs() >= 2 * z + 50)
}

fn are_allowed_by_hand(poses: [Pose], depth: Int) -> Bool {
  for index in 0..poses.size {
    if not is_allowed_by_hand(poses, index, depth) { return false }
  }

  true
}

fn contrast_by_hand(scene: Scene, lamps: List<Lamp>) -> Percent {
  Scores.of(scene.expose(scene.beams_of(arm(lamps))))?.contrast else panic("the ball is in view")
}

// Tuning as its owner describes it, in whole centimeters.
fn tuned_by_hand(scene: Scene, take poses: List<Pose>, depth: Int) -> List<Pose> {
  for step in [20, 10, 5, 2] {
    loop {
      // Staying put comes first, so that it wins a tie.
      var choices: List<List<Pose>> = [poses]
      for index in 0..poses.size {
        for figure in 0..5 {
          for change in [-step, step] {
            var choice = poses
            choice[index].figures[figure] += change
            if are_allowed_by_hand(written_out(choice), depth) { choices.push(choice) }
          }
        }
      }

      contrasts = choices.map(choice => contrast_by_hand(scene, lamps_of(written_out(choice))))
      highest = contrasts.max() else panic("it can stay put")
      if highest == contrasts[0] { break }
      poses = choices[contrasts.find(highest) else panic("it's one of them")]
    }
  }

  poses
}

test "tuning ends where the rules do when they're followed by hand" {
  (depth, reach) = each((25, 35), (25, 70), (1000, 50))
  start: List<Pose> = [
    Pose { figures: [-20, 5, 0, 0, 0, 0], reach },
    Pose { figures: each([20, 5, 0, 0, 0, 0], [-13, -4, 3, 7, -29, 11]), reach: 40 },
  ]

  tuner = quick_tuner(Dive { ..dive, depth: F64(depth) / 100 })
  expected = tuned_by_hand(tuner.scene, start, depth)
  expect expected != start
  expect tuner.tune(arm(lamps_of(start))) == lamps_of(expected)
}

test "a pair is tuned as one lamp, and ends where the rules do when they're followed by hand" {
  set_time_limit(120s)

  // At first, the left lamp can't go 20 cm up, as its twin would meet the fill. The last pair can't
  // go 10 cm right, onto its own twin.
  start = each<List<Pose>>(
    [Pose { figures: [-12, 0, 0, 0, 0, 0], reach: 24, mirror: true }],
    [
      Pose { figures: [20, -5, 3, 7, -9, 11], reach: 45, mirror: true },
      Pose { figures: [-30, -5, 3, 0, 0, 0], reach: 40 },
    ],
    [
      Pose { figures: [30, 0, 0, 0, 0, 0], reach: 30, mirror: true },
      Pose { figures: [-10, -15, 0, 0, 0, 0], reach: 30, mirror: true },
    ],
  )

  tuner = quick_tuner()
  expected = tuned_by_hand(tuner.scene, start, 1000)
  expect expected != start
  expect tuner.tune(arm(lamps_of(start))) == lamps_of(expected)
}

test "a pair isn't moved to its best place if a lamp is where its twin would be" {
  tuner = quick_tuner()
  pair = Lamp { at: [-0.15, 0, 0], lumens: 2000, beam: 30, reach: 0.4, mirror: true }
  [x, y, z] = tuner.tune(arm([pair]))[0].at

  // It's switched off, so it changes no score.
  in_the_way = Lamp { at: [-x, y, z], lumens: 0, beam: 1 }
  [other_x, other_y, other_z] = tuner.tune(arm([pair, in_the_way]))[0].at
  expect (other_x - x).hypot(other_y - y).hypot(other_z - z) >= 0.1 - 1e-9
}

test "a move shifts the place or the aim, and never both" {
  lamp = Pose { figures: [7, 29, -57, 0, 20, 3], reach: 90 }.lamp()
  expected: List<[Int; 6]> = [
    [-13, 29, -57, 0, 20, 3],
    [27, 29, -57, 0, 20, 3],
    [7, 9, -57, 0, 20, 3],
    [7, 49, -57, 0, 20, 3],
    [7, 29, -77, 0, 20, 3],
    [7, 29, -37, 0, 20, 3],
    [7, 29, -57, -20, 20, 3],
    [7, 29, -57, 20, 20, 3],
    [7, 29, -57, 0, 0, 3],
    [7, 29, -57, 0, 40, 3],
  ]

  expect Move.all.filter_map(move => moved(lamp, move, 20))
    == expected.map(figures => Pose { figures, reach: 90 }.lamp())
}

test "a lamp that no move helps stays where it is" {
  lamps: List<Lamp> = [fill, Lamp { at: [-0.3, 0, 0], lumens: 0, reach: 1 }]
  expect quick_tuner().tune(arm(lamps)) == lamps
}

test "a move that would aim a lamp at itself, or past 1000 m, is left out" {
  aim = each<[Offset; 3]>([-0.5, 0, -1.5], [-0.3, 0, -1.3], [1000, -1000, 0], [-1000, 1000, 0])
  tuner = quick_tuner()
  lamps = tuner.tune(arm([Lamp { at: [-0.3, 0, 0], aim, lumens: 2000, reach: 0.6 }]))
  expect tuner.trial_of(arm(lamps)) succeeds
}

test "a subject that doesn't show at width 60 can't be tuned" {
  sparse = Dive { ..dive, blobs: [Blob { ..ball(0.001), at: [9, 0, 0] }] }
  tuner = Tuner(sparse, Limits(sparse))
  expect tuner.tune(arm([Lamp { at: [0.3, 0, 0], lumens: 1, reach: 1 }])) fails Problem {
    message: cannot_tune("Arm"),
  }
}
