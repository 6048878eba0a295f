// Finding better places for an arrangement's movable lamps, by making one best move at a time.
import ./places { Limits, shifted }
import ./plan { Arrangement, Dive, Lamp, Offset, Problem }
import ./scene { Scene }
import ./scores { Percent, Scores, too_sparse }

// Moves are judged at this width whatever the pictures' is, so that the advice is always the same.
pub const judging_width = 60

// In centimeters.
const steps = [20, 10, 5, 2]

// Of two moves that tie, the earlier one here is made.
table Move  | is_aim: Bool | axis: Int | sign: Int {
  left      | false        | 0         | -1
  right     | false        | 0         | 1
  down      | false        | 1         | -1
  up        | false        | 1         | 1
  back      | false        | 2         | -1
  forward   | false        | 2         | 1
  aim_left  | true         | 0         | -1
  aim_right | true         | 0         | 1
  aim_down  | true         | 1         | -1
  aim_up    | true         | 1         | 1
}

pub type Tuner { scene: Scene, pub readonly limits: Limits }

data Trial { arrangement: Arrangement, contrast: Percent }

pub fn Tuner.new(dive: Dive) -> Tuner {
  scene = Scene(dive, judging_width)
  Tuner { limits: Limits { camera: scene.camera, depth: dive.depth }, scene }
}

// The arrangement's lamps, with the movable ones where no move of the last step helps.
pub fn Tuner.tune(self, start: Arrangement) -> List<Lamp> {
  var present = @trial_of(start)
  for step in steps {
    // Each move gains at least 0.1, so there can't be more than a thousand.
    loop {
      best = @after_best_move(present, step)
      if best.contrast <= present.contrast { break }
      present = best
    }
  }

  present.arrangement.lamps
}

// Returns `present` if no move helps.
fn Tuner.after_best_move(self, present: Trial, step: Int) -> Trial {
  var best = present
  for index, lamp in present.arrangement.lamps {
    if not lamp.is_movable() { continue }
    for move in Move.all {
      var arrangement = present.arrangement
      arrangement.lamps[index] = moved(lamp, move, step) else continue

      // A move doesn't count if the plan would then be refused.
      trial = @trial_of(arrangement) catch Problem(_) { continue }
      if trial.contrast > best.contrast { best = trial }
    }
  }

  best
}

fn Tuner.trial_of(self, arrangement: Arrangement) -> Trial {
  @limits.check(arrangement)
  scores = Scores.of(@scene.expose(@scene.beams_of(arrangement)))
    else fail Problem { message: too_sparse }

  Trial { arrangement, contrast: scores.contrast }
}

// Returns none if that would go beyond what a plan may hold.
fn moved(take lamp: Lamp, move: Move, step: Int) -> Lamp? {
  edit offsets = if move.is_aim { lamp.aim } else { lamp.at }
  offsets[move.axis] = try Offset.of(shifted(offsets[move.axis], move.sign * step))
  lamp
}
