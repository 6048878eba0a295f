// Trying each of a plan's arrangements in one scene, as written and tuned, and recommending one.
import ./camera { Width }
import ./picture { Picture }
import ./places { Limits, are_under_water }
import ./plan { Arrangement, Lamp, Plan, Problem }
import ./scene { Scene }
import ./scores { Scores, first_best }
import ./tuning { Tuner }
import ./twins { twin_of, written_out, written_out_joins }

const too_sparse = "the blobs are too small, for how far apart they are, to be seen"

pub data Shot {
  arrangement: Arrangement,
  is_tuned: Bool,
  scores: Scores,
  picture: Picture,
  lamps_in_picture: List<Int>,  // positions among the arrangement's lamps
}

pub type Study { pub readonly shots: List<Shot>, pub readonly recommended: Int }
  // No shot has more contrast than the recommended one, and each that's listed before it has less.
  claim 0 <= @recommended < @shots.size
  claim every shot in @shots { shot.scores.contrast <= @shots[@recommended].scores.contrast }
  claim every earlier in 0..@recommended {
    @shots[earlier].scores.contrast < @shots[@recommended].scores.contrast
  }

pub fn Study.new(plan: Plan, width: Width) -> Study {
  // Each arrangement is listed in its place, just as it was written.
  claim if succeeds { identical(as_written(result.shots), plan.arrangements) }

  // Each one, tuned or not, is shot just as it would be alone in the dive's own scene.
  claim if succeeds {
    Scene(plan.dive, width) returns scene
      and every shot in result.shots { is_taken_in(shot, scene, shot.arrangement) }
  }

  // Each that has a movable lamp is followed by its tuned one, and no other shot is tuned.
  claim if succeeds {
    Limits(plan.dive) returns limits
      and Tuner(plan.dive, limits) returns tuner
      and is_paired(result.shots, tuner)
  }

  // Every movable lamp that's scored, and any twin of one, is in an allowed place.
  claim if succeeds {
    Limits(plan.dive) returns limits
      and every shot in result.shots { limits.allow(shot.arrangement.lamps) }
  }

  // Each shot, tuned or not, lists every lamp of its own that's in the picture, and no other.
  claim if succeeds {
    Limits(plan.dive) returns limits and every shot in result.shots {
      shot.lamps_in_picture == limits.in_picture(shot.arrangement.lamps)
    }
  }

  // At width 60, tuning never lowers contrast.
  claim if succeeds and width == 60 { never_falls(result.shots) }

  // No lamp or twin that's scored is higher above the camera than the dive is deep.
  claim if succeeds {
    every shot in result.shots { are_under_water(shot.arrangement.lamps, plan.dive.depth) }
  }

  limits = checked_limits(plan)
  shots = shoot_all(plan, width, limits)
  Study { recommended: first_best(shots.map(shot => shot.scores.contrast)), shots }
}

pub fn Study.best(self) -> read Shot { @shots[@recommended] }

// The dive's limits, once each arrangement in turn has been found to keep them. A lamp that's aimed
// at itself is left to `Scene.beams_of`. Finding it here would change which mistake is told first.
fn checked_limits(plan: Plan) -> Limits {
  claim if succeeds {
    every arrangement in plan.arrangements { result.are_kept_by(arrangement.lamps) }
  }

  if plan.arrangements.is_empty() { fail Problem { message: "there are no arrangements to try" } }
  limits = Limits(plan.dive)
  for arrangement in plan.arrangements { limits.check(arrangement) }
  limits
}

// Each arrangement as it was written, and then as tuned if it has a movable lamp.
fn shoot_all(plan: Plan, width: Width, limits: Limits) -> List<Shot> {
  proved require every arrangement in plan.arrangements { limits.are_kept_by(arrangement.lamps) }

  claim if succeeds {
    every shot in result { limits.are_kept_by(shot.arrangement.lamps) }
  }

  scene = Scene(plan.dive, width)
  tuner = Tuner(plan.dive, limits)
  var shots = List<Shot>()
  for index, arrangement in plan.arrangements {
    invariant identical(as_written(shots), plan.arrangements[..index])
    invariant every shot in shots { limits.are_kept_by(shot.arrangement.lamps) }

    shots.push(shoot(scene, limits, arrangement, is_tuned: false))
    if arrangement.tuned_name() is some(name) {
      tuned = Arrangement { name, lamps: tuner.tune(arrangement) }
      shots.push(shoot(scene, limits, tuned, is_tuned: true))
    }
  }

  shots
}

fn shoot(scene: Scene, limits: Limits, arrangement: Arrangement, is_tuned: Bool) -> Shot {
  claim if succeeds {
    is_taken_in(result, scene, arrangement)
      and result.is_tuned == is_tuned
      and result.lamps_in_picture == limits.in_picture(arrangement.lamps)
  }

  exposure = scene.expose(scene.beams_of(arrangement))
  scores = Scores.of(exposure) else fail Problem { message: too_sparse }
  lamps_in_picture = limits.lamps_in_picture(arrangement.lamps)
  Shot { arrangement, is_tuned, scores, picture: Picture.develop(exposure), lamps_in_picture }
}

// An arrangement's scores don't depend on its name, on which others are listed, on their order, or
// on whether its lamps were put there by tuning, by mirroring or by hand. Nor does its picture.
pub proof fn only_its_lamps_count(plan: Plan, other: Plan, width: Width) {
  require identical(plan.dive, other.dive)

  claim if Study(plan, width) returns first and Study(other, width) returns second {
    every one in first.shots {
      every two in second.shots {
        if identical(written_out(one.arrangement.lamps), written_out(two.arrangement.lamps)) {
          one.scores == two.scores and one.picture == two.picture
        }
      }
    }
  }
}

// A mirrored lamp, among any others, gets the scores and the picture of the same two lamps written
// out.
pub proof fn a_pair_is_two_lamps(
  plan: Plan,
  width: Width,
  before: [Lamp],
  lamp: Lamp,
  after: [Lamp],
) {
  require not lamp.mirror

  spec mirrored = before + [Lamp { ..lamp, mirror: true }] + after
  spec typed = before + [lamp, twin_of(lamp)] + after
  claim if Study(plan, width) returns study {
    every one in study.shots {
      every two in study.shots {
        if identical(one.arrangement.lamps, mirrored) and identical(two.arrangement.lamps, typed) {
          one.scores == two.scores and one.picture == two.picture
        }
      }
    }
  }

  written_out_joins(before + [Lamp { ..lamp, mirror: true }], after)
  written_out_joins(before + [lamp, twin_of(lamp)], after)
  prove identical(
    written_out(before + [Lamp { ..lamp, mirror: true }]),
    written_out(before) + [lamp, twin_of(lamp)],
  )
  only_its_lamps_count(plan, plan, width)
}

// The shot's scores and its picture are both of one exposure: that of the scene, as it is, under
// just the arrangement's lamps. `returns _` also says that setting up those lamps doesn't panic.
spec fn is_taken_in(shot: Shot, scene: Scene, arrangement: Arrangement) -> Bool {
  identical(shot.arrangement, arrangement)
    and scene.beams_of(arrangement) returns _
    and scene.beams_of(arrangement) returns beams
    and Scores.of(scene.expose(beams)) == shot.scores
    and Picture.develop(scene.expose(beams)) == shot.picture
}

spec fn as_written(shots: [Shot]) -> [Arrangement] {
  shots.filter(shot => not shot.is_tuned).map(shot => shot.arrangement)
}

spec fn is_paired(shots: [Shot], tuner: Tuner) -> Bool {
  every at, shot in shots {
    if shot.is_tuned {
      at > 0
        and not shots[at - 1].is_tuned
        and is_tuned_from(shot, shots[at - 1].arrangement, tuner)
    } else {
      shot.arrangement.lamps.any(lamp => lamp.reach is not none)
        == (at + 1 < shots.size and shots[at + 1].is_tuned)
    }
  }
}

spec fn is_tuned_from(shot: Shot, start: Arrangement, tuner: Tuner) -> Bool {
  tuner.tune(start) returns _
    and tuner.tune(start) returns lamps
    and identical(shot.arrangement.lamps, lamps)
}

spec fn never_falls(shots: [Shot]) -> Bool {
  every at in 1..shots.size {
    if shots[at].is_tuned { shots[at].scores.contrast >= shots[at - 1].scores.contrast }
  }
}
