// Trying each of a plan's arrangements in one scene, and recommending one.
import ./camera { Width }
import ./picture { Picture }
import ./plan { Arrangement, Plan, Problem }
import ./scene { Scene }
import ./scores { Scores, first_best }

pub data Shot { arrangement: Arrangement, scores: Scores, picture: Picture }

pub type Study { pub readonly shots: List<Shot>, pub readonly recommended: Int }
  // No shot has more contrast than the recommended one, and each that's listed before it has less.
  claim 0 <= @recommended < @shots.size
  claim every shot in @shots { shot.scores.contrast <= @shots[@recommended].scores.contrast }
  claim every earlier in 0..@recommended {
    @shots[earlier].scores.contrast < @shots[@recommended].scores.contrast
  }

pub fn Study.new(plan: Plan, width: Width) -> Study {
  // Each arrangement is scored in its place, just as it would be alone in the dive's own scene.
  claim if succeeds {
    result.shots.size == plan.arrangements.size and every index, arrangement in plan.arrangements {
      result.shots[index].arrangement.name == arrangement.name
        and result.shots[index].scores == shoot(Scene(plan.dive, width), arrangement).scores
    }
  }

  if plan.arrangements.is_empty() { fail Problem { message: "there are no arrangements to try" } }
  scene = Scene(plan.dive, width)
  shots = plan.arrangements.map(arrangement => shoot(scene, arrangement))
  Study { recommended: first_best(shots.map(shot => shot.scores.contrast)), shots }
}

pub fn Study.best(self) -> read Shot { @shots[@recommended] }

fn shoot(scene: Scene, arrangement: Arrangement) -> Shot {
  exposure = scene.expose(scene.beams_of(arrangement))
  scores = Scores.of(exposure)
    else fail Problem { message: "the blobs are too small, for how far apart they are, to be seen" }

  Shot { arrangement, scores, picture: Picture.develop(exposure) }
}
