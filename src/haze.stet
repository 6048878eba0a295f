// The light that fine silt in the water scatters into a ray on its way to the camera.
import math { pi }
import ./lighting { Beam, lamp_radius }
import ./space { Ray }
import ./spectrum { Spectrum, dark }
import ./subject { Subject }
import ./water { Water }

// How many places are sampled where a ray crosses a beam.
const steps = 8

// The share of scattered daylight, per steradian, that goes sideways.
const daylight_side_scatter = 0.035

// The daylight that veils the first `meters` of a ray. The water is brighter toward the surface.
pub fn veil(ray: Ray, meters: F64, daylight: Spectrum, water: Water) -> Spectrum {
  gained_per_meter = water.scattering * daylight_side_scatter * (1.5 * ray.direction.y).exp()
  effective_meters = water.fade_rate().map(rate => -(-rate * meters).expm1() / rate)
  daylight * effective_meters * gained_per_meter
}

// The glare that the first `meters` of a ray pick up inside a beam. `offset` is from 0 to 1, and
// shifts the sampled places, so that neighboring rays fill in each other's gaps.
pub fn glare(
  ray: Ray,
  meters: F64,
  beam: Beam,
  water: Water,
  subject: Subject,
  offset: F64,
) -> Spectrum {
  // A ray whose whole line misses the beam picks up nothing, however bright the lamp is.
  claim if water.scattering.is_finite() and every along: F64 { beam.misses(ray.at(along)) } {
    result == dark
  }

  (enters, leaves) = crossing(ray, meters, beam) else return dark

  // The places are evenly spaced as seen from the lamp, which crowds them where it's brightest.
  closest = (beam.from - ray.from).dot(ray.direction)
  gap = (ray.at(closest) - beam.from).length().hypot(lamp_radius)
  first_angle = (enters - closest).atan2(gap)
  step_angle = ((leaves - closest).atan2(gap) - first_angle) / F64(steps)
  if step_angle <= 0 { return dark }  // A ray that grazes the beam can round to less than nothing.

  var total = dark
  for step in 0..steps {
    past = gap * (first_angle + (F64(step) + offset) * step_angle).tan()
    arrival = beam.arrival_at(ray.at(closest + past), water, subject) else continue
    step_meters = step_angle * (gap * gap + past * past) / gap
    turned = scatter(-arrival.heading.dot(ray.direction))
    total += arrival.lux * water.left_after(closest + past) * (turned * step_meters)
  }

  total * water.scattering
}

// The distances at which a ray enters and leaves a beam, within its first `meters`.
fn crossing(ray: Ray, meters: F64, beam: Beam) -> (F64, F64)? {
  closest = (beam.from - ray.from).dot(ray.direction)
  across = ray.at(closest) - beam.from

  // A ray through the lamp itself is taken to pass just beside it.
  gap = max(across.length(), 1e-7)

  // Seen from the lamp, a place on the ray is at some angle from the closest one. The cosine of its
  // angle from the beam's axis is then `peak * cos(angle - peak_angle)`.
  (toward_across, toward_ray) = (across.dot(beam.axis) / gap, ray.direction.dot(beam.axis))
  peak = toward_across.hypot(toward_ray)
  if peak <= beam.edge_cos { return none }
  peak_angle = toward_ray.atan2(toward_across)
  half_width = (beam.edge_cos / peak).acos()

  first = max(peak_angle - half_width, (-closest).atan2(gap))
  last = min(peak_angle + half_width, (meters - closest).atan2(gap))
  if first >= last { return none }
  (max(closest + gap * first.tan(), 0), min(closest + gap * last.tan(), meters))
}

// The share of scattered light, per steradian, that turns through the angle with this cosine. Most
// of it carries on forward, but a little bounces straight back, as divers know to their cost.
fn scatter(cos: F64) -> F64 { 0.96 * lobe(0.8, cos) + 0.04 * lobe(-0.3, cos) }

// The Henyey-Greenstein function.
fn lobe(lean: F64, cos: F64) -> F64 {
  base = 1 + lean * lean - 2 * lean * cos
  (1 - lean * lean) / (4 * pi * base * base.sqrt())
}
