import ./helpers { ball, bands, beam_of, is_close }
import ./plan { Lamp }
import ./space { point }

const camera = point(0, 0, -3)
const ahead = Ray { from: camera, direction: point(0, 0, 1) }

fn mean_glare(ray: Ray, meters: F64, beam: Beam, water: Water, subject: Subject) -> Spectrum {
  var total = dark
  for at in 0..200 {
    total += glare(ray, meters, beam, water, subject, (F64(at) + 0.5) / 200)
  }

  total / 200
}

// Walks the whole ray in half millimeters, and fades the light over both trips at once.
fn plain_glare(ray: Ray, meters: F64, beam: Beam, water: Water, subject: Subject) -> Spectrum {
  vacuum = Water { absorption: dark, scattering: 0 }
  var total = dark, along = 0.00025
  while along < meters {
    place = ray.at(along)
    if beam.arrival_at(place, vacuum, subject) is some(arrival) {
      both_trips = (place - beam.from).length() + along
      left = water.fade_rate().map(rate => (-rate * both_trips).exp())
      turned = scatter(arrival.heading.dot(-ray.direction))
      total += arrival.lux * left * (water.scattering * turned * 0.0005)
    }

    along += 0.0005
  }

  total
}

const places: [[F64; 3]; 5] = [[0, 0, 0], [0.1, 0, 0], [-1, 0.5, -0.3], [0.2, 1, 5], [0, 0, 1]]

test "glare matches a plain walk along the ray" {
  at = places[each(0..5)]
  beam =
    beam_of(Lamp { at: [at[0], at[1], at[2]], lumens: 1000, beam: each(15.0, 90.0, 180.0) }, camera)
  ray = Ray { from: camera, direction: point(each(0.0, 0.1, -0.3), 0, 1).normalize_or_zero() }
  subject = Subject([ball(0.2)], [])
  meters = subject.first_hit(ray)?.distance else 8.0
  expected = plain_glare(ray, meters, beam, Water(2), subject)
  expect is_close(mean_glare(ray, meters, beam, Water(2), subject), expected, 0.02)
}

test "a ray that stays outside the beam picks up no glare" {
  beam = beam_of(Lamp { at: [1, 0, 0], aim: [3, 0, 0], lumens: 1e9, beam: 60 }, camera)
  expect mean_glare(ahead, 50, beam, Water(10), Subject([ball(0.2)], [])) == dark
}

// Rounding can put the place where such a ray leaves the beam before the one where it enters.
test "a ray that ends just as it enters a beam never picks up negative glare" {
  subject = Subject([ball(0.2)], [])
  for tenths in 1..40 {
    for width in 5..60 {
      beam = beam_of(Lamp { at: [F64(tenths) / 10, 0, 1], lumens: 1e9, beam: F64(width) }, camera)
      (enters, _) = crossing(ahead, 50, beam) else panic("it's aimed at a place on the ray")
      for nudge in -3..=3 {
        meters = enters * (1 + F64(nudge) * F64.epsilon())
        expect bands(glare(ahead, meters, beam, Water(2), subject, 0.5)).all(band => band >= 0)
      }
    }
  }
}

test "nor does this one, which a search found, and where light arrives in that backward step" {
  beam = beam_of(Lamp { at: [-1.1, -0.4, 1.1], lumens: 1e9, beam: 160 }, camera)
  expect glare(ahead, 0.6357603378145299, beam, Water(2), Subject([ball(0.2)], []), 0.5) == dark
}

test "a lamp beside the lens glares far more than one out on an arm" {
  subject = Subject([ball(0.2)], [])
  beside = beam_of(Lamp { at: [0.1, 0, 0], lumens: 1000 }, camera)
  on_arm = beam_of(Lamp { at: [1, 0, 0], lumens: 1000 }, camera)
  expect mean_glare(ahead, 2.8, beside, Water(2), subject).green
    > 10 * mean_glare(ahead, 2.8, on_arm, Water(2), subject).green
}

test "scattering neither makes light nor loses it" {
  var total = 0.0
  for ring in 0..20_000 {
    total += scatter((F64(ring) + 0.5) / 10_000 - 1) * 2 * pi / 10_000
  }

  expect total.is_near(1, 1e-3)
}

test "daylight's veil starts at nothing, and thickens with distance" {
  daylight = Spectrum.flat(100)
  expect veil(ahead, 0, daylight, Water(2)) == dark
  gain = veil(ahead, 4, daylight, Water(2)) - veil(ahead, 2, daylight, Water(2))
  expect bands(gain).all(band => band > 0)
}
