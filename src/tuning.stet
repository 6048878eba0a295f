// Finding better places for an arrangement's movable lamps, by making one best move at a time.
import ./places { Limits, shifted }
import ./plan { Arrangement, Dive, Lamp, Offset, Problem }
import ./scene { Scene }
import ./scores { Percent, Scores }

// Moves are judged at this width whatever the pictures' is, so that the advice is always the same.
const judging_width = 60

// In centimeters.
const steps = [20, 10, 5, 2]

// Of two moves that tie, the earlier one here is made.
table Move  | is_aim: Bool | axis: Int | sign: Int {
  left      | false        | 0         | -1
  right     | false        | 0         | 1
  down      | false        | 1         | -1
  up        | false        | 1         | 1
  back      | false        | 2         | -1
  forward   | false        | 2         | 1
  aim_left  | true         | 0         | -1
  aim_right | true         | 0         | 1
  aim_down  | true         | 1         | -1
  aim_up    | true         | 1         | 1
}

pub type Tuner { pub readonly scene: Scene, limits: Limits }

data Trial { arrangement: Arrangement, contrast: Percent }

pub fn Tuner.new(dive: Dive, limits: Limits) -> Tuner {
  claim if succeeds {
    Scene(dive, 60) returns scene
      and identical(result.scene, scene)
      and identical(result.limits, limits)
  }

  Tuner { scene: Scene(dive, judging_width), limits }
}

// The arrangement's lamps, with the movable ones where no move of the last step helps.
pub fn Tuner.tune(self, start: Arrangement) -> List<Lamp> {
  claim if succeeds {
    @limits.are_kept_by(result) and are_only_moved(start.lamps, result)
  }

  claim if succeeds {
    contrast_in(@scene, start.lamps) is some(before)
      and contrast_in(@scene, result) is some(after)
      and after >= before
  }

  var present = @trial_of(start)
  spec first = present.contrast
  for step in steps {
    // Each move gains at least 0.1, so there can't be more than a thousand.
    loop {
      invariant @is_sound(present, start.lamps) and present.contrast >= first

      best = @after_best_move(present, step)
      if best.contrast <= present.contrast { break }
      present = best
    }
  }

  present.arrangement.lamps
}

// Returns `present` if no move helps.
fn Tuner.after_best_move(self, present: Trial, step: Int) -> Trial {
  spec lamps = present.arrangement.lamps
  claim if @is_sound(present, lamps) { @is_sound(result, lamps) }

  var best = present
  for index, lamp in present.arrangement.lamps {
    invariant if @is_sound(present, lamps) { @is_sound(best, lamps) }

    if not lamp.is_movable() { continue }
    for move in Move.all {
      var arrangement = present.arrangement
      arrangement.lamps[index] = moved(lamp, move, step) else continue

      // A move doesn't count if the plan would then be refused.
      trial = @trial_of(arrangement) catch Problem(_) { continue }
      if trial.contrast > best.contrast { best = trial }
    }
  }

  best
}

fn Tuner.trial_of(self, arrangement: Arrangement) -> Trial {
  claim if succeeds {
    identical(result.arrangement, arrangement)
      and @limits.are_kept_by(arrangement.lamps)
      and contrast_in(@scene, arrangement.lamps) == result.contrast
  }

  @limits.check(arrangement)
  scores =
    Scores.of(@scene.expose(@scene.beams_of(arrangement))) else fail too_sparse_to_tune(arrangement)

  Trial { arrangement, contrast: scores.contrast }
}

// A study scores an arrangement as written before it's tuned, so only the reach is in the way.
fn too_sparse_to_tune(arrangement: Arrangement) -> Problem {
  reason = "tuning needs the subject to show at width {judging_width}, and it doesn't"
  Problem {
    message: "\"{arrangement.name}\" has a reach, but {reason}. It can be scored without the reach",
  }
}

// Returns none if that would go beyond what a plan may hold.
fn moved(take lamp: Lamp, move: Move, step: Int) -> Lamp? {
  claim if result is some(next) {
    identical(next, Lamp { ..old lamp, at: next.at, aim: next.aim })
  }

  edit offsets = if move.is_aim { lamp.aim } else { lamp.at }
  offsets[move.axis] = try Offset.of(shifted(offsets[move.axis], move.sign * step))
  lamp
}

// The trial's lamps are the given ones, moved to allowed places, and its contrast is theirs.
spec fn Tuner.is_sound(self, trial: Trial, given: [Lamp]) -> Bool {
  @limits.are_kept_by(trial.arrangement.lamps)
    and are_only_moved(given, trial.arrangement.lamps)
    and contrast_in(@scene, trial.arrangement.lamps) == trial.contrast
}

// Nothing has changed but the places and the aims of lamps that have a reach. So a mirrored lamp
// stays mirrored, and its twin is the mirror image of its new place and aim.
spec fn are_only_moved(before: [Lamp], after: [Lamp]) -> Bool {
  after.size == before.size and every index, lamp in before {
    identical(
      after[index],
      if lamp.reach is none {
        lamp
      } else {
        Lamp { ..lamp, at: after[index].at, aim: after[index].aim }
      },
    )
  }
}

spec fn contrast_in(scene: Scene, lamps: [Lamp]) -> Percent? {
  // With their twins, the lamps could be more than a list can hold, and then can't be scored.
  beams = scene.beams_from(lamps)
  if beams.size > Size.max_items() { return none }
  Scores.of(scene.expose(beams))?.contrast
}
