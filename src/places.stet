// Where a lamp is allowed to be, and which lamps would be in the picture.
import ./camera { Camera }
import ./plan { Arrangement, Dive, Lamp, Offset, Problem, rounding_slack }
import ./scene { Scene }
import ./space { Vec3, point }
import ./subject { Subject }
import ./twins { Shining, lamps_of, twin_of, with_twins, written_out }
import ./water { Depth }

// In meters, from the camera and from each other lamp.
const clearance = 0.1

// In meters, from the edge of what the camera sees.
const picture_margin = 0.05

// The camera sees the same rectangle at any width, so the limits depend on the dive alone.
const any_width = 60

pub data Limits { camera: Camera, depth: Depth }

type Fault =
  | above_surface
  | between_centimeters
  | beyond_reach
  | near_camera
  | near_lamp(Shining)
  | in_picture

pub fn Limits.new(dive: Dive) -> Limits {
  // They're those of the camera that photographs the dive, and of its depth.
  claim if succeeds {
    Scene(dive, 60) returns scene
      and identical(result, Limits { camera: scene.camera, depth: dive.depth })
  }

  camera = Camera(Subject(dive.blobs, dive.glows), dive.distance, any_width)
  Limits { camera, depth: dive.depth }
}

pub spec fn Limits.are_kept_by(self, lamps: [Lamp]) -> Bool {
  are_under_water(lamps, @depth) and @allow(lamps)
}

// No lamp or twin is higher above the camera than the dive is deep.
pub spec fn are_under_water(lamps: [Lamp], depth: Depth) -> Bool {
  every lamp in written_out(lamps) { lamp.at[1] <= depth }
}

// Each movable lamp, and any twin of one, is in an allowed place, in whole centimeters.
pub spec fn Limits.allow(self, lamps: [Lamp]) -> Bool {
  shining = written_out(lamps)
  every index in 0..shining.size { @allow_one(shining, index) }
}

// The rules in their owner's terms, with a nanometer for rounding.
spec fn Limits.allow_one(self, lamps: [Lamp], index: Int) -> Bool {
  lamp = lamps.get(index) else return false
  reach = lamp.reach else return true
  place = point(lamp.at[0], lamp.at[1], lamp.at[2])
  has_two_decimals(lamp.at)
    and has_two_decimals(lamp.aim)
    and place.length() <= reach + 1e-9
    and place.y <= @depth
    and place.length() >= 0.1 - 1e-9
    and (every at, other in lamps {
      at == index or (place - point(other.at[0], other.at[1], other.at[2])).length() >= 0.1 - 1e-9
    })
    and @keeps_out_of_picture(lamp)
}

spec fn Limits.keeps_out_of_picture(self, lamp: Lamp) -> Bool {
  [right, up, ahead] = lamp.at
  (side, top) = @camera.half_frame_at(ahead)
  ahead <= 0 or right.abs() >= side + (0.05 - 1e-9) or up.abs() >= top + (0.05 - 1e-9)
}

// The positions of all the lamps that aren't out of the picture, in order, and of no others.
pub spec fn Limits.in_picture(self, lamps: [Lamp]) -> [Int] {
  range_list(0, lamps.size).filter(index => not @keeps_out_of_picture(lamps[index]))
}

pub fn Limits.lamps_in_picture(self, lamps: [Lamp]) -> List<Int> {
  claim result == @in_picture(lamps)

  var found = List<Int>()
  for index, lamp in lamps {
    if not @is_out_of_picture(place_of(lamp)) { found.push(index) }
  }

  found
}

// A twin needs no warning of its own, since it's in the picture just when its lamp is.
pub proof fn a_twin_is_as_clear_as_its_lamp(limits: Limits, lamp: Lamp) {
  claim limits.keeps_out_of_picture(twin_of(lamp)) == limits.keeps_out_of_picture(lamp)
}

spec fn has_two_decimals(offsets: [Offset; 3]) -> Bool {
  every offset in offsets { (100 * offset).round() / 100 == offset }
}

// Any lamp above the surface is told first, and then the first movable one that breaks a rule.
pub fn Limits.check(self, arrangement: Arrangement) {
  claim succeeds == @are_kept_by(arrangement.lamps)

  all = with_twins(arrangement.lamps)
  for shining in all {
    if shining.lamp.at[1] > @depth { fail refusal(arrangement, shining, :above_surface) }
  }

  for position, shining in all {
    if @fault_of(all, position) is some(fault) { fail refusal(arrangement, shining, fault) }
  }
}

// The rules that are only for movable lamps.
fn Limits.fault_of(self, all: [Shining], position: Int) -> Fault? {
  require 0 <= position < all.size, all[position].lamp.at[1] <= @depth

  claim (result is none) == @allow_one(lamps_of(all), position)

  lamp = all[position].lamp
  reach = try lamp.reach
  place = place_of(lamp)
  if not is_whole(lamp.at) or not is_whole(lamp.aim) { return :between_centimeters }
  if not is_within(place, reach) { return :beyond_reach }
  if not is_clear(place) { return :near_camera }
  for other, neighbor in all {
    if other != position and not is_clear(place - place_of(neighbor.lamp)) {
      return :near_lamp(neighbor)
    }
  }

  if @is_out_of_picture(place) { none } else { :in_picture }
}

fn Limits.is_out_of_picture(self, place: Vec3) -> Bool {
  (side, top) = @camera.half_frame_at(place.z)
  margin = picture_margin - rounding_slack
  place.z <= 0 or place.x.abs() >= side + margin or place.y.abs() >= top + margin
}

fn is_within(place: Vec3, reach: F64) -> Bool { place.length() <= reach + rounding_slack }

fn is_clear(gap: Vec3) -> Bool { gap.length() >= clearance - rounding_slack }

fn place_of(lamp: Lamp) -> Vec3 { point(lamp.at[0], lamp.at[1], lamp.at[2]) }

// There's no slack here. Each has to be the very number that its two decimals are read as, or a
// place that's printed and typed back in wouldn't be the one that was scored.
fn is_whole(offsets: [Offset; 3]) -> Bool {
  offsets.all(offset => (100 * offset).round() / 100 == offset)
}

// It counts in whole centimeters, so that no rounding builds up from one shift to the next.
pub fn shifted(offset: Offset, centimeters: Int) -> F64 {
  ((100 * offset).round() + F64(centimeters)) / 100
}

fn refusal(arrangement: Arrangement, shining: Shining, fault: Fault) -> Problem {
  Problem { message: "{shining.label()} of \"{arrangement.name}\" {fault.description()}" }
}

fn Fault.description(self) -> Text {
  match self {
    :above_surface => "is above the surface"
    :between_centimeters => "has a reach, so its at and aim have to be in whole centimeters"
    :beyond_reach => "is farther from the camera than its reach"
    :near_camera => "has to be at least 10 cm from the camera"
    :near_lamp(other) => "has to be at least 10 cm from {other.label()}"
    :in_picture => "has to be at least 5 cm out of the picture"
  }
}
