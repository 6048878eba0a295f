// The light that gets from lamps and daylight to the subject, and from there to the camera.
import math { pi, tau }
import ./plan { Lamp }
import ./space { Ray, Vec3, ease, point }
import ./spectrum { Spectrum, dark }
import ./subject { Hit, Subject }
import ./water { Water }

// A lamp isn't a point, so its light levels off within about this many meters of it.
pub const lamp_radius = 0.05

// The outer part of a beam's solid angle, over which its light dies away.
const soft_edge = 0.5

// A lamp that has been put in its place and aimed.
pub data Beam {
  from: Vec3,
  axis: Vec3,
  edge_cos: F64,       // the cosine of the angle from the axis to the edge
  candelas: Spectrum,  // on the axis
}

// Returns none if the lamp is aimed at the very spot where it is.
pub fn Beam.of(lamp: Lamp, camera: Vec3) -> Beam? {
  // The trip out starts where the plan puts the lamp.
  claim if result is some(beam) {
    identical(beam.from, point(camera.x + lamp.at[0], camera.y + lamp.at[1], camera.z + lamp.at[2]))
  }

  from = camera + point(lamp.at[0], lamp.at[1], lamp.at[2])
  to_aim = point(lamp.aim[0], lamp.aim[1], lamp.aim[2]) - from
  if to_aim.length() < 1e-6 { return none }

  edge_cos = (lamp.beam / 2).to_radians().cos()
  steradians = tau * (1 - edge_cos) * (1 - soft_edge / 2)
  candelas = Spectrum.of(lamp.filter) * (lamp.lumens / steradians)
  Beam { from, axis: to_aim / to_aim.length(), edge_cos, candelas }
}

// Lamp light where it arrives. `lux` is for a surface that faces the lamp.
pub data Arrival { heading: Vec3, lux: Spectrum }

// The trip out. Returns none for a place that's outside the beam, or in the subject's shadow.
pub fn Beam.arrival_at(self, place: Vec3, water: Water, subject: Subject) -> Arrival? {
  // The light has faded over all the water between the lamp and the place.
  claim if result is some(arrival) {
    identical(
      arrival.lux,
      @candelas * water.left_after((place - @from).length()) * @spread_to(place),
    )
  }

  // It gets to every place that's inside the beam and in sight of the lamp, and to no other.
  claim (result is none) == (@misses(place) or @is_shaded(place, subject))

  meters = (place - @from).length()
  heading = try (place - @from).normalize()
  inside = (heading.dot(@axis) - @edge_cos) / (1 - @edge_cos)
  if inside <= 0 or subject.blocks(Ray { from: place, direction: -heading }, meters) { return none }

  spread = ease(inside / soft_edge) / (meters * meters + lamp_radius * lamp_radius)
  Arrival { heading, lux: @candelas * water.left_after(meters) * spread }
}

// How far inside the beam a heading is, from 0 at its edge to 1 on its axis.
spec fn Beam.depth_of(self, heading: Vec3) -> F64 {
  (heading.dot(@axis) - @edge_cos) / (1 - @edge_cos)
}

// The place is outside the beam, or is the very spot where the lamp is.
pub spec fn Beam.misses(self, place: Vec3) -> Bool {
  heading = (place - @from).normalize() else return true
  @depth_of(heading) <= 0
}

spec fn Beam.is_shaded(self, place: Vec3, subject: Subject) -> Bool {
  toward_lamp = Ray { from: place, direction: -(place - @from).normalize_or_zero() }
  subject.blocks(toward_lamp, (place - @from).length())
}

// How a beam thins out with distance and toward its edge. Water has no part in this.
spec fn Beam.spread_to(self, place: Vec3) -> F64 {
  meters = (place - @from).length()
  ease(@depth_of((place - @from).normalize_or_zero()) / soft_edge)
    / (meters * meters + lamp_radius * lamp_radius)
}

// What the camera gets from one spot on the subject. `daylight` is in lux, at the subject's depth.
pub fn light_from(
  hit: Hit,
  beams: [Beam],
  daylight: Spectrum,
  water: Water,
  subject: Subject,
) -> Spectrum {
  // What's left of the lamps' light after the trip out is reflected, and then fades on the trip
  // back. A glow makes only that second trip.
  claim identical(
    result,
    (lux_on(hit, beams, daylight, water, subject) * hit.reflectance / pi + hit.glow)
      * water.left_after(hit.distance),
  )

  // Daylight comes mostly from above, but the water has scattered some of it all around.
  var lux = daylight * (0.55 + 0.45 * hit.normal.y)
  for index, beam in beams {
    invariant identical(lux, lux_on(hit, beams[..index], daylight, water, subject))

    arrival = beam.arrival_at(hit.place, water, subject) else continue
    lux += arrival.lux * max(-arrival.heading.dot(hit.normal), 0)
  }

  // The trip back.
  (lux * hit.reflectance / pi + hit.glow) * water.left_after(hit.distance)
}

// The daylight on a spot, and what arrives there from each lamp, by how squarely it's faced.
spec fn lux_on(
  hit: Hit,
  beams: [Beam],
  daylight: Spectrum,
  water: Water,
  subject: Subject,
) -> Spectrum {
  last = beams.last() else return daylight * (0.55 + 0.45 * hit.normal.y)
  others = lux_on(hit, beams[..beams.size - 1], daylight, water, subject)
  arrival = last.arrival_at(hit.place, water, subject) else return others
  others + arrival.lux * max(-arrival.heading.dot(hit.normal), 0)
}
