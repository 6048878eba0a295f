// The light that gets from lamps and daylight to the subject, and from there to the camera.
import math { pi, tau }
import ./plan { Lamp }
import ./space { Ray, Vec3, ease, point }
import ./spectrum { Spectrum, dark }
import ./subject { Hit, Subject }
import ./water { Water }

// A lamp isn't a point, so its light levels off within about this many meters of it.
pub const lamp_radius = 0.05

// The outer part of a beam's solid angle, over which its light dies away.
const soft_edge = 0.5

// A lamp that has been put in its place and aimed.
pub data Beam {
  from: Vec3,
  axis: Vec3,
  edge_cos: F64,       // the cosine of the angle from the axis to the edge
  candelas: Spectrum,  // on the axis
}

// Returns none if the lamp is aimed at the very spot where it is.
pub fn Beam.of(lamp: Lamp, camera: Vec3) -> Beam? {
  from = camera + point(lamp.at[0], lamp.at[1], lamp.at[2])
  to_aim = point(lamp.aim[0], lamp.aim[1], lamp.aim[2]) - from
  if to_aim.length() < 1e-6 { return none }

  edge_cos = (lamp.beam / 2).to_radians().cos()
  steradians = tau * (1 - edge_cos) * (1 - soft_edge / 2)
  candelas = Spectrum.of(lamp.filter) * (lamp.lumens / steradians)
  Beam { from, axis: to_aim / to_aim.length(), edge_cos, candelas }
}

// Lamp light where it arrives. `lux` is for a surface that faces the lamp.
pub data Arrival { heading: Vec3, lux: Spectrum }

// The trip out. Returns none for a place that's outside the beam, or in the subject's shadow.
pub fn Beam.arrival_at(self, place: Vec3, water: Water, subject: Subject) -> Arrival? {
  meters = (place - @from).length()
  heading = try (place - @from).normalize()
  inside = (heading.dot(@axis) - @edge_cos) / (1 - @edge_cos)
  if inside <= 0 or subject.blocks(Ray { from: place, direction: -heading }, meters) { return none }

  spread = ease(inside / soft_edge) / (meters * meters + lamp_radius * lamp_radius)
  Arrival { heading, lux: @candelas * water.left_after(meters) * spread }
}

// What the camera gets from one spot on the subject. `daylight` is in lux, at the subject's depth.
pub fn light_from(
  hit: Hit,
  beams: [Beam],
  daylight: Spectrum,
  water: Water,
  subject: Subject,
) -> Spectrum {
  // Daylight comes mostly from above, but the water has scattered some of it all around.
  var lux = daylight * (0.55 + 0.45 * hit.normal.y)
  for beam in beams {
    arrival = beam.arrival_at(hit.place, water, subject) else continue
    lux += arrival.lux * max(-arrival.heading.dot(hit.normal), 0)
  }

  // The trip back.
  (lux * hit.reflectance / pi + hit.glow) * water.left_after(hit.distance)
}
