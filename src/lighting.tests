import colors
import ./helpers { Meters, ball, bands, beam_of, is_close, white }
import ./plan { BeamAngle, Blob, Glow, Offset }
import ./water { Murkiness }

// What a camera gets from the nose of a ball of radius 1, which is `meters` away from it.
fn nose_light(subject: Subject, meters: F64, lamps: [Lamp], water: Water) -> Spectrum {
  ray = Ray { from: point(0, 0, -1 - meters), direction: point(0, 0, 1) }
  hit = subject.first_hit(ray) else panic("the ball is straight ahead")
  light_from(hit, lamps.map(lamp => beam_of(lamp, ray.from)), dark, water, subject)
}

test "lamp light fades on both trips" (out: Meters, back: Meters, murkiness: Murkiness) {
  water = Water(murkiness)
  lamp = Lamp { at: [0, 0, back - out], lumens: 1000, beam: 120 }

  // A beam of 120 degrees covers pi steradians, and its soft edge makes that worth three quarters.
  without_water = 1000 / (0.75 * pi) / (out * out + 0.0025) / pi
  expected = water.fade_rate().map(rate => without_water * (-rate * (out + back)).exp())
  expect is_close(nose_light(Subject([ball(1)], []), back, [lamp], water), expected)
}

test "a glow makes only the trip back" (back: Meters, murkiness: Murkiness) {
  water = Water(murkiness)
  subject = Subject([ball(1)], [Glow { at: [0, 0], radius: 0.1, color: white, nits: 30 }])
  expected = water.fade_rate().map(rate => 30 * (-rate * back).exp())
  expect is_close(nose_light(subject, back, [], water), expected)
}

test "two lamps add up, and a filter only takes light away" {
  subject = Subject([ball(1)], [])
  plain = Lamp { at: [1, 0, 0], lumens: 1000 }
  red = Lamp { ..plain, filter: colors.rgb(255, 0, 0) }
  one = nose_light(subject, 2, [plain], Water(1))
  expected = Spectrum { ..one, orange: 2 * one.orange, red: 2 * one.red }
  expect is_close(nose_light(subject, 2, [plain, red], Water(1)), expected)
}

test "no lamp light gets to a spot that's shadowed, facing away or outside the beam" {
  lamp = Lamp { at: [2, 0, 0], lumens: 1000 }
  subject = Subject([ball(1)], [])
  expect bands(nose_light(subject, 2, [lamp], Water(0))).all(band => band > 0)

  shaded = Subject([ball(1), Blob { ..ball(0.1), at: [1, 0, -2] }], [])
  expect nose_light(shaded, 2, [lamp], Water(0)) == dark
  expect nose_light(subject, 2, [Lamp { ..lamp, at: [0, 0, 6] }], Water(0)) == dark
  expect nose_light(subject, 2, [Lamp { ..lamp, aim: [2, 0, 0], beam: 80 }], Water(0)) == dark
}

// The angle is worked out from the plan's own numbers, and not from the Beam's.
test "a lamp lights just the places within half its beam angle of its aim" (
  at: [Offset; 3],
  aim: [Offset; 3],
  spot: [Offset; 3],
  width: BeamAngle,
) {
  beam = Beam.of(Lamp { at, aim, lumens: 1000, beam: width }, point(0, 0, -2)) else return
  from = point(at[0], at[1], at[2] - 2)
  (to_aim, to_spot) =
    (point(aim[0], aim[1], aim[2]) - from, point(spot[0], spot[1], spot[2]) - from)
  out_of_the_way = Subject([Blob { ..ball(0.001), at: [987, 654, 321] }], [])
  expect beam.arrival_at(from + to_aim, Water(0), out_of_the_way) is not none

  // Rounding decides for a place that's right on the edge, or at the lamp.
  degrees = to_aim.cross(to_spot).length().atan2(to_aim.dot(to_spot)).to_degrees()
  if to_spot.length() > 1e-3 and (degrees - width / 2).abs() > 1e-3 {
    expect (beam.arrival_at(from + to_spot, Water(0), out_of_the_way) is not none)
      == (degrees < width / 2)
  }
}

test "a beam of any width gives out the lamp's lumens" {
  lamp = Lamp { at: [0, 0, 0], lumens: 1000, beam: each(10.0, 90.0, 180.0) }
  beam = beam_of(lamp, point(0, 0, -100))
  vacuum = Water { absorption: dark, scattering: 0 }
  subject = Subject([ball(1)], [])

  // Adds up the light on rings around the axis, 10 meters from the lamp.
  var lumens = 0.0
  for ring in 0..2000 {
    angle = (F64(ring) + 0.5) * pi / 2000
    place = beam.from + point(angle.sin(), 0, angle.cos()) * 10
    arrival = beam.arrival_at(place, vacuum, subject) else continue
    lumens += arrival.lux.red * tau * 100 * angle.sin() * pi / 2000
  }

  expect lumens.is_near(1000, 1)
}

expect Beam.of(Lamp { at: [0, 0, 2], lumens: 1 }, point(0, 0, -2)) is none
