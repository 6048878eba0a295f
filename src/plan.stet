// The plan that a photographer writes, as JSON: a dive, and the lamp arrangements to try on it.
//
// Lengths are in meters and angles in degrees. A point is [right, up, away from the camera]. The
// ranges are far beyond any dive. They keep out NaN, and numbers whose squares would overflow.
import colors { Color }
import json { Json }
import unicode
import ./water { Depth, Murkiness }

pub type Offset = F64 where -1000 <= it <= 1000, "must be -1000 to 1000 meters"
pub type Length = F64 where 0.001 <= it <= 1000, "must be 0.001 to 1000 meters"
pub type Tilt = F64 where -360 <= it <= 360, "must be -360 to 360 degrees"
pub type BeamAngle = F64 where 1 <= it <= 180, "must be 1 to 180 degrees"
pub type Intensity = F64 where 0 <= it <= 1e9, "must be 0 to 1e9"
pub type Paint = Color where it.alpha() == 255, "can't be transparent"
pub type Name = Text where is_name(it), "must be one line of text, and not blank"

// A plan's decimals are rounded as they're read, so what's worked out from them can miss a limit
// that they meet exactly. It may do so by this much.
pub const rounding_slack = 1e-9

pub data Plan { dive: Dive, arrangements: List<Arrangement> }

// Everything that stays the same whichever lamps are used.
pub data Dive {
  depth: Depth,
  murkiness: Murkiness,
  distance: Length,              // from the camera to the subject's center
  daylight: Intensity = 20_000,  // lux at the surface
  seed: Int = 0,                 // picks a moment in the specks' drift
  blobs: List<Blob>,
  glows: List<Glow> = [],
}

// An ellipsoid. It's placed from the subject's center, and tilted counterclockwise in the picture.
pub data Blob { at: [Offset; 3], radii: [Length; 3], tilt: Tilt = 0, color: Paint }

// A round patch that's painted on the subject from the front, and makes its own light.
pub data Glow {
  at: [Offset; 2],
  radius: Length,
  color: Paint,
  nits: Intensity,  // candelas per square meter, if its color were white
}

pub data Arrangement { name: Name, lamps: List<Lamp> }

pub data Lamp {
  at: [Offset; 3],               // from the camera
  aim: [Offset; 3] = [0, 0, 0],  // from the subject's center
  lumens: Intensity,
  beam: BeamAngle = 90,  // from edge to edge
  filter: Paint = colors.rgb(255, 255, 255),
  reach: Length? = none,  // how far from the camera it may be moved
  mirror: Bool = false,   // whether it has a twin on the other side
}

pub Plan is Json
pub Lamp is Json { null_is_none = false }

pub fn Lamp.is_movable(self) -> Bool { @reach is not none }

// All the lamps that shine, with each mirrored one written out as itself and then its twin.
// A twin keeps its lamp's reach, since the same places are allowed to it.
pub fn with_twins(lamps: [Lamp]) -> List<Lamp> {
  claim identical(result, written_out(lamps))

  var all = List<Lamp>()
  for lamp in lamps {
    single = Lamp { ..lamp, mirror: false }
    all.push(single)
    if lamp.mirror {
      all.push(Lamp { ..single, at: flipped(lamp.at), aim: flipped(lamp.aim) })
    }
  }

  all
}

// The lamps as their owner would type them if there were no `mirror`.
pub spec fn written_out(lamps: [Lamp]) -> [Lamp] {
  // Every lamp is there, and a twin is no higher than the lamp that was written.
  claim every lamp in lamps {
    any one in result { identical(one, Lamp { ..lamp, mirror: false }) }
  }

  claim every one in result {
    not one.mirror and any lamp in lamps { one.at[1] == lamp.at[1] }
  }

  last = lamps.last() else return []
  earlier = written_out(lamps[..lamps.size - 1])
  if not last.mirror { return earlier + [last] }
  earlier + [Lamp { ..last, mirror: false }, twin_of(last)]
}

pub spec fn twin_of(lamp: Lamp) -> Lamp {
  // Only left and right are swapped, and nothing is lost to rounding.
  claim result.at == [-lamp.at[0], lamp.at[1], lamp.at[2]]
  claim result.aim == [-lamp.aim[0], lamp.aim[1], lamp.aim[2]]

  Lamp {
    ..lamp,
    at: [0 - lamp.at[0], lamp.at[1], lamp.at[2]],
    aim: [0 - lamp.aim[0], lamp.aim[1], lamp.aim[2]],
    mirror: false,
  }
}

// A lamp is written out in the same way wherever it's listed.
pub proof fn written_out_joins(first: [Lamp], second: [Lamp]) {
  claim identical(written_out(first + second), written_out(first) + written_out(second))

  if second.size > 0 { written_out_joins(first, second[..second.size - 1]) }
}

// Subtracting leaves a 0 as it would be typed, where negating would make it -0.
fn flipped(point: [Offset; 3]) -> [Offset; 3] { [0 - point[0], point[1], point[2]] }

// What a message calls the lamp at this position in `with_twins`. Only written lamps are numbered.
pub fn Arrangement.label_of(self, position: Int) -> Text {
  var labels = List<Text>()
  for index, lamp in @lamps {
    labels.push("lamps[{index}]")
    if lamp.mirror { labels.push("the twin of lamps[{index}]") }
  }

  labels[position]
}

// The name of its tuned arrangement, or none if it has no lamp to move.
pub fn Arrangement.tuned_name(self) -> Name? {
  if @lamps.any(lamp => lamp.is_movable()) { "{@name} (tuned)" } else { none }
}

// Why a plan can't be used, in words for its author.
pub data Problem { message: Text }

fn is_name(text: Str) -> Bool {
  chars = text.char_list()
  is_blank = chars.all(char => char.is_space() or unicode.is_default_ignorable(char))
  not is_blank and not chars.any(char => char.is_unsafe_to_print())
}

// What a reader sees of a name. Invisible characters go first, since they can split a run of
// spaces.
fn name_key(name: Str) -> Text {
  visible = unicode.split_where(name, char => unicode.is_default_ignorable(char)).join("")
  unicode.name_key(unicode.words(visible).join(" "))
}

pub fn parse(source: [u8]) -> Plan {
  plan = json.decode_strict<Plan>(source) catch e { fail Problem { message: "{e}" } }

  // The recommendation is given by name, so two that share one couldn't be told apart.
  var names = Set<Text>()
  for arrangement in plan.arrangements {
    add_name(edit names, arrangement.name)
    if arrangement.tuned_name() is some(name) { add_name(edit names, name) }
  }

  plan
}

fn add_name(edit names: Set<Text>, name: Str) {
  if not names.add(name_key(name)) {
    fail Problem { message: "two arrangements are named \"{name}\"" }
  }
}
