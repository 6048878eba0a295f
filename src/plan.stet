// The plan that a photographer writes, as JSON: a dive, and the lamp arrangements to try on it.
//
// Lengths are in meters and angles in degrees. A point is [right, up, away from the camera]. The
// ranges are far beyond any dive. They keep out NaN, and numbers whose squares would overflow.
import colors { Color }
import json { Json }
import ./names { Name, first_repeat }
import ./water { Depth, Murkiness }

pub type Offset = F64 where -1000 <= it <= 1000, "must be -1000 to 1000 meters"
pub type Length = F64 where 0.001 <= it <= 1000, "must be 0.001 to 1000 meters"
pub type Tilt = F64 where -360 <= it <= 360, "must be -360 to 360 degrees"
pub type BeamAngle = F64 where 1 <= it <= 180, "must be 1 to 180 degrees"
pub type Intensity = F64 where 0 <= it <= 1e9, "must be 0 to 1e9"
pub type Paint = Color where it.alpha() == 255, "can't be transparent"

// A plan's decimals are rounded as they're read, so what's worked out from them can miss a limit
// that they meet exactly. It may do so by this much.
pub const rounding_slack = 1e-9

pub data Plan { dive: Dive, arrangements: List<Arrangement> }

// Everything that stays the same whichever lamps are used.
pub data Dive {
  depth: Depth,
  murkiness: Murkiness,
  distance: Length,              // from the camera to the subject's center
  daylight: Intensity = 20_000,  // lux at the surface
  seed: Int = 0,                 // picks a moment in the specks' drift
  blobs: List<Blob>,
  glows: List<Glow> = [],
}

// An ellipsoid. It's placed from the subject's center, and tilted counterclockwise in the picture.
pub data Blob { at: [Offset; 3], radii: [Length; 3], tilt: Tilt = 0, color: Paint }

// A round patch that's painted on the subject from the front, and makes its own light.
pub data Glow {
  at: [Offset; 2],
  radius: Length,
  color: Paint,
  nits: Intensity,  // candelas per square meter, if its color were white
}

pub data Arrangement { name: Name, lamps: List<Lamp> }

pub data Lamp {
  at: [Offset; 3],               // from the camera
  aim: [Offset; 3] = [0, 0, 0],  // from the subject's center
  lumens: Intensity,
  beam: BeamAngle = 90,  // from edge to edge
  filter: Paint = colors.rgb(255, 255, 255),
  reach: Length? = none,  // how far from the camera it may be moved
  mirror: Bool = false,   // whether it has a twin on the other side
}

pub Plan is Json
pub Lamp is Json { null_is_none = false }

pub fn Lamp.is_movable(self) -> Bool { @reach is not none }

// The name of its tuned arrangement, or none if it has no lamp to move.
pub fn Arrangement.tuned_name(self) -> Name? {
  if @lamps.any(lamp => lamp.is_movable()) { "{@name} (tuned)" } else { none }
}

// Why a plan can't be used, in words for its author.
pub data Problem { message: Text }

pub fn parse(source: [u8]) -> Plan {
  plan = json.decode_strict<Plan>(source) catch e { fail Problem { message: "{e}" } }

  var listed = List<Name>()
  for arrangement in plan.arrangements {
    listed.push(arrangement.name)
    if arrangement.tuned_name() is some(name) { listed.push(name) }
  }

  // The recommendation is given by name, so two that share one couldn't be told apart.
  if first_repeat(listed) is some(name) {
    fail Problem { message: "two arrangements are named \"{name}\"" }
  }

  plan
}
