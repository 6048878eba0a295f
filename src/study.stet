// Trying each of a plan's arrangements in one scene, as written and tuned, and recommending one.
import ./camera { Width }
import ./picture { Picture }
import ./plan { Arrangement, Plan, Problem }
import ./scene { Scene }
import ./scores { Scores, first_best, too_sparse }
import ./tuning { Tuner }

pub data Shot { arrangement: Arrangement, is_tuned: Bool, scores: Scores, picture: Picture }

pub type Study { pub readonly shots: List<Shot>, pub readonly recommended: Int }
  // No shot has more contrast than the recommended one, and each that's listed before it has less.
  claim 0 <= @recommended < @shots.size
  claim every shot in @shots { shot.scores.contrast <= @shots[@recommended].scores.contrast }
  claim every earlier in 0..@recommended {
    @shots[earlier].scores.contrast < @shots[@recommended].scores.contrast
  }

pub fn Study.new(plan: Plan, width: Width) -> Study {
  // Each arrangement is shot in its place, just as it would be alone in the dive's own scene.
  claim if succeeds {
    Scene(plan.dive, width) returns scene
      and result.shots.size == plan.arrangements.size
      and every index, arrangement in plan.arrangements {
        is_taken_in(result.shots[index], scene, arrangement)
      }
  }

  // No lamp that's scored is higher above the camera than the dive is deep.
  claim if succeeds {
    every shot in result.shots {
      every lamp in shot.arrangement.lamps { lamp.at[1] <= plan.dive.depth }
    }
  }

  if plan.arrangements.is_empty() { fail Problem { message: "there are no arrangements to try" } }
  scene = Scene(plan.dive, width)
  tuner = Tuner(plan.dive)
  for arrangement in plan.arrangements {
    if arrangement.lamps.find_where(lamp => lamp.at[1] > plan.dive.depth) is some(index) {
      fail Problem { message: "lamps[{index}] of \"{arrangement.name}\" is above the surface" }
    }

    tuner.limits.check(arrangement)
  }

  var shots = List<Shot>()
  for arrangement in plan.arrangements {
    shots.push(shoot(scene, arrangement, is_tuned: false))
    if arrangement.tuned_name() is some(name) {
      shots.push(shoot(scene, Arrangement { name, lamps: tuner.tune(arrangement) }, is_tuned: true))
    }
  }

  Study { recommended: first_best(shots.map(shot => shot.scores.contrast)), shots }
}

// An arrangement's scores don't depend on its name, on which others are listed, or on their order.
pub proof fn only_its_lamps_count(plan: Plan, at: Size, other: Plan, other_at: Size, width: Width) {
  require identical(plan.dive, other.dive)
  require at < plan.arrangements.size, other_at < other.arrangements.size
  require identical(plan.arrangements[at].lamps, other.arrangements[other_at].lamps)

  claim if Study(plan, width) returns first and Study(other, width) returns second {
    first.shots[at].scores == second.shots[other_at].scores
  }

  if Study(plan, width) returns first and Study(other, width) returns second {
    if Scene(plan.dive, width) returns scene {
      prove is_taken_in(first.shots[at], scene, plan.arrangements[at])
      prove is_taken_in(second.shots[other_at], scene, other.arrangements[other_at])
    }
  }
}

pub fn Study.best(self) -> read Shot { @shots[@recommended] }

// The shot's scores and its picture are both of one exposure: that of the scene, as it is, under
// just the arrangement's lamps. `returns _` also says that setting up those lamps doesn't panic.
spec fn is_taken_in(shot: Shot, scene: Scene, arrangement: Arrangement) -> Bool {
  identical(shot.arrangement, arrangement)
    and scene.beams_of(arrangement) returns _
    and scene.beams_of(arrangement) returns beams
    and Scores.of(scene.expose(beams)) == shot.scores
    and Picture.develop(scene.expose(beams)) == shot.picture
}

fn shoot(scene: Scene, arrangement: Arrangement, is_tuned: Bool) -> Shot {
  claim if succeeds { is_taken_in(result, scene, arrangement) }

  exposure = scene.expose(scene.beams_of(arrangement))
  scores = Scores.of(exposure) else fail Problem { message: too_sparse }
  Shot { arrangement, is_tuned, scores, picture: Picture.develop(exposure) }
}
