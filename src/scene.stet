// A dive, frozen at one moment, which can be photographed under any lamps.
import parallel
import ./camera { Camera, Width }
import ./exposure { Exposure, Pixel }
import ./haze
import ./lighting { Beam, light_from }
import ./plan { Arrangement, Dive, Lamp, Problem }
import ./space { Ray, point }
import ./specks { Speck, drifting_in }
import ./spectrum { Rgb, Spectrum, dark }
import ./subject { Subject }
import ./twins { with_twins, written_out }
import ./water { Water }

// A ray that misses the subject is followed for this many meters, which is far out of sight.
const horizon = 10_000

// Where in a pixel its rays go, as a tilted square, which smooths edges at most angles.
const ray_offsets = [(0.375, 0.125), (0.875, 0.375), (0.625, 0.875), (0.125, 0.625)]

pub type Scene {
  subject: Subject,
  pub readonly camera: Camera,
  water: Water,
  daylight: Spectrum,  // in lux, at the subject's depth
  specks: List<Speck>,
}

pub fn Scene.new(dive: Dive, width: Width) -> Scene {
  claim if succeeds { result.is_of(dive) }

  subject = Subject(dive.blobs, dive.glows)
  water = Water(dive.murkiness)
  Scene {
    camera: Camera(subject, dive.distance, width),
    subject,
    water,
    daylight: water.daylight_left_at(dive.depth) * dive.daylight,
    specks: drifting_in(dive),
  }
}

// The water, the specks and the subject are the dive's own, at its depth and its distance.
pub spec fn Scene.is_of(self, dive: Dive) -> Bool {
  identical(@water, Water(dive.murkiness))
    and identical(@specks, drifting_in(dive))
    and Subject(dive.blobs, dive.glows) returns subject
    and identical(@subject, subject)
    and identical(@daylight, @water.daylight_left_at(dive.depth) * dive.daylight)
    and identical(@camera.place, point(0, 0, -dive.distance))
}

pub fn Scene.beams_of(self, arrangement: Arrangement) -> List<Beam> {
  // No lamp or twin is left out, added or moved.
  spec shining = written_out(arrangement.lamps)
  claim if succeeds {
    result.size == shining.size and every index, lamp in shining {
      Beam.of(lamp, @camera.place) is some(beam) and identical(result[index], beam)
    }
  }

  claim if succeeds { identical(result, @beams_from(arrangement.lamps)) }

  var beams = List<Beam>()
  for one in with_twins(arrangement.lamps) {
    beam = Beam.of(one.lamp, @camera.place)
      else fail Problem { message: "{one.label()} of \"{arrangement.name}\" is aimed at itself" }

    beams.push(beam)
  }

  beams
}

pub spec fn Scene.beams_from(self, lamps: [Lamp]) -> [Beam] {
  written_out(lamps).filter_map(lamp => Beam.of(lamp, @camera.place))
}

pub fn Scene.expose(self, beams: [Beam]) -> Exposure {
  // Whatever the lamps are, it's the scene's specks that are drawn: each of them once, and no
  // other.
  claim identical(result, @with_specks(@specks, beams))

  var exposure = @without_specks(beams)
  for index, speck in @specks {
    invariant identical(exposure, @with_specks(@specks[..index], beams))

    exposure.add_speck(speck, speck.light(@camera, beams, @daylight, @water, @subject).to_rgb())
  }

  exposure
}

// The lamps decide how brightly each speck shines, and nothing else about it.
spec fn Scene.with_specks(self, specks: [Speck], beams: [Beam]) -> Exposure {
  last = specks.last() else return @without_specks(beams)
  light = last.light(@camera, beams, @daylight, @water, @subject).to_rgb()
  with_speck(@with_specks(specks[..specks.size - 1], beams), last, light)
}

// A claim can't call `add_speck` itself, since that edits its exposure.
fn with_speck(take exposure: Exposure, speck: Speck, light: Rgb) -> Exposure {
  exposure.add_speck(speck, light)
  exposure
}

fn Scene.without_specks(self, beams: [Beam]) -> Exposure {
  (width, height) = (@camera.width, @camera.height())
  pixels = parallel.filled_by(width * height, index => @pixel(index % width, index / width, beams))
  Exposure { width, height, pixels }
}

fn Scene.pixel(self, column: Int, row: Int, beams: [Beam]) -> Pixel {
  // This shift is spread evenly over any patch of pixels (the R2 sequence), so glare looks smooth.
  shift = (0.754877666 * F64(column) + 0.569840291 * F64(row)).floor_mod(1)
  rays = F64(ray_offsets.size)
  var total = Pixel {}
  for index, (right, down) in ray_offsets {
    across = (F64(column) + right) / F64(@camera.width)
    ray = @camera.ray(across, (F64(row) + down) / F64(@camera.height()))
    total += @trace(ray, beams, (F64(index) + shift) / rays)
  }

  total / rays
}

fn Scene.trace(self, ray: Ray, beams: [Beam], offset: F64) -> Pixel {
  // The subject's own light is what has come through this scene's water, with no glare in it.
  claim identical(result.subject, match @subject.first_hit(ray) {
    some(spot) => light_from(spot, beams, @daylight, @water, @subject).to_rgb()
    none => dark.to_rgb()
  })

  hit = @subject.first_hit(ray)
  meters = hit?.distance else horizon
  var scattered = haze.veil(ray, meters, @daylight, @water)
  for beam in beams {
    scattered += haze.glare(ray, meters, beam, @water, @subject, offset)
  }

  surface = hit else return Pixel { haze: scattered.to_rgb() }
  Pixel {
    subject: light_from(surface, beams, @daylight, @water, @subject).to_rgb(),
    haze: scattered.to_rgb(),
    true_color: surface.true_color.to_rgb(),
    cover: 1,
  }
}
