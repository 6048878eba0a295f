// The specks that drift through the frame and are large enough to be seen one by one.
import math { pi }
import random
import ./camera { Camera }
import ./lighting { Beam }
import ./plan { Dive }
import ./space { Ray }
import ./spectrum { Spectrum, dark }
import ./subject { Subject }
import ./water { Water }

const clear_count = 250
const count_per_murkiness = 250

// Specks drift between these multiples of the subject's distance.
const nearest = 0.1
const farthest = 2.5

// The share of the water's scattering that's done by these specks.
const scattering_share = 0.04

const whiteness = 0.6

// A speck's radius in frame widths when it's in focus, and what it gains when it's out of focus.
const sharp_radius = 0.002
const defocus = 0.0022

pub data Speck {
  across: F64,
  down: F64,
  meters: F64,    // from the camera
  coverage: F64,  // the share of the frame that it would cover if it were in focus
  radius: F64,    // of the disc that it's blurred into, in frame widths
}

// The specks at one moment of a dive. No lamp has any say in them.
pub fn drifting_in(dive: Dive) -> List<Speck> {
  count = clear_count + ((count_per_murkiness * dive.murkiness).to_int() else panic("it's finite"))
  span = (farthest - nearest) * dive.distance
  mean_coverage = scattering_share * Water(dive.murkiness).scattering * span / F64(count)

  var rng = random.new(dive.seed), specks = List<Speck>()
  for _ in 0..count {
    (across, down) = (rng.float(), rng.float())
    depth = nearest + (farthest - nearest) * rng.float()
    size = 4 * rng.float().powi(3)  // Most are small, and the mean is 1.
    specks.push(Speck {
      across,
      down,
      meters: depth * dive.distance,
      coverage: mean_coverage * size,
      radius: sharp_radius + defocus * (1 / depth - 1).abs(),
    })
  }

  specks
}

// What a speck adds to the mean light of the whole frame.
pub fn Speck.light(
  self,
  camera: Camera,
  beams: [Beam],
  daylight: Spectrum,
  water: Water,
  subject: Subject,
) -> Spectrum {
  // Whatever the lamps are, it's lit where it drifts. It reflects what's left of their light after
  // the trip out, which then fades on the trip back.
  spec sight = camera.ray(@across, @down)
  claim if subject.blocks(sight, @meters) {
    result == dark
  } else {
    identical(
      result,
      lux_at(sight, @meters, beams, daylight, water, subject) * water.left_after(@meters)
        * (@coverage * whiteness / pi),
    )
  }

  ray = camera.ray(@across, @down)
  if subject.blocks(ray, @meters) { return dark }

  var lux = daylight / 4
  for index, beam in beams {
    invariant identical(lux, lux_at(ray, @meters, beams[..index], daylight, water, subject))

    arrival = beam.arrival_at(ray.at(@meters), water, subject) else continue

    // Like the moon, it's fullest when it's lit from behind the camera. Its rim is never dark.
    lux += arrival.lux * (0.65 + 0.35 * arrival.heading.dot(ray.direction))
  }

  lux * water.left_after(@meters) * (@coverage * whiteness / pi)
}

// The daylight on a speck that's `meters` along a ray, and what arrives there from each lamp.
spec fn lux_at(
  ray: Ray,
  meters: F64,
  beams: [Beam],
  daylight: Spectrum,
  water: Water,
  subject: Subject,
) -> Spectrum {
  last = beams.last() else return daylight / 4
  others = lux_at(ray, meters, beams[..beams.size - 1], daylight, water, subject)
  arrival = last.arrival_at(ray.at(meters), water, subject) else return others
  others + arrival.lux * (0.65 + 0.35 * arrival.heading.dot(ray.direction))
}
