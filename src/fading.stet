// Series of small pictures that show what the dive's water does to the subject's colors. They use
// standard lighting, so that only the water changes from one picture to the next.
import ./camera { Width }
import ./lighting { Beam }
import ./picture { Picture }
import ./plan { Dive, Lamp, Length }
import ./scene { Scene }
import ./spectrum { Spectrum }
import ./water { Depth, Water }

const daylight_lux = 20_000
const usual_depths: [Depth; 5] = [0, 5, 15, 30, 60]
const extra_meters: [F64; 6] = [0, 1, 2, 4, 6, 9]

// The lamp is this bright for a subject that's a meter away.
const lamp_lumens = 4000

pub data Frame {
  title: Text,
  picture: Picture,
  left: Spectrum,  // the share of each band that survives all of its way through the water
}

// The subject's true colors, and then by daylight at five depths, of which one is the dive's.
pub fn with_depth(dive: Dive, width: Width) -> List<Frame> {
  var by_day = Dive { ..dive, daylight: daylight_lux }
  true_colors = Picture.of_true_colors(Scene(dive, width).expose([]))
  var frames: List<Frame> = [
    Frame { title: "True colors", picture: true_colors, left: Spectrum.flat(1) },
  ]

  water = Water(dive.murkiness)
  for depth in depths_to_show(dive.depth) {
    by_day.depth = depth

    // A title has room for seven digits.
    shown = depth.round_to(if depth < 10_000 { 3 } else { 2 })
    frames.push(Frame {
      title: "{shown} m deep{if depth == dive.depth { " (this dive)" } else { "" }}",
      picture: Picture.develop(Scene(by_day, width).expose([])),
      left: water.daylight_left_at(depth) * water.left_after(dive.distance),
    })
  }

  frames
}

// The subject at night under one white lamp, from the dive's distance and from farther back, as far
// as a plan could go. The lamp is turned up to make up for its spreading, but not for the water.
pub fn with_distance(dive: Dive, width: Width) -> List<Frame> {
  var by_night = Dive { ..dive, daylight: 0 }, frames = List<Frame>()
  for distance in extra_meters.filter_map(extra => Length.of(dive.distance + extra)) {
    by_night.distance = distance
    scene = Scene(by_night, width)
    lamp = Lamp { at: [-0.5 * distance, 0.4 * distance, 0], lumens: lamp_lumens, beam: 60 }
    beam = Beam.of(lamp, scene.camera.place) else panic("the lamp is beside the camera")
    brighter = Beam { ..beam, candelas: beam.candelas * (distance * distance) }
    frames.push(Frame {
      title: "{distance.round_to(3)} m away{if frames.is_empty() { " (this dive)" } else { "" }}",
      picture: Picture.develop(scene.expose([brighter])),
      left: Water(dive.murkiness).left_after(beam.from.length() + distance),
    })
  }

  frames
}

// The dive's own depth takes the place of the usual one that's nearest to it.
fn depths_to_show(own: Depth) -> [Depth; 5] {
  var depths = usual_depths
  nearest = depths.find_min_by(depth => (depth - own).abs()) else panic("there are five")
  depths[nearest] = own
  depths
}
