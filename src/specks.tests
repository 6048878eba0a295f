import ./helpers { ball, bands, beam_of, is_close, night_dive }
import ./plan { Lamp }
import ./water { Murkiness }

// The light from a speck that's straight ahead, with a small ball 2 meters from the camera.
fn light_ahead(meters: F64, lamp: Lamp, water: Water) -> Spectrum {
  subject = Subject([ball(0.2)], [])
  camera = Camera(subject, 2, 60)
  speck = Speck { across: 0.5, down: 0.5, meters, coverage: 0.001, radius: 0.01 }
  speck.light(camera, [beam_of(lamp, camera.place)], dark, water, subject)
}

test "a seed picks the specks" (seed: Int) {
  dive = Dive { ..night_dive(), seed }
  expect drifting_in(dive) == drifting_in(dive)
  expect drifting_in(dive) != drifting_in(Dive { ..dive, seed: seed ^ 1 })
}

test "murkier water has more specks" {
  expect drifting_in(Dive { ..night_dive(), murkiness: 0 }).size == 250
  expect drifting_in(Dive { ..night_dive(), murkiness: 10 }).size == 2750
}

test "a speck shines only inside a beam, and in sight of the camera" {
  lamp = Lamp { at: [1, 0, 0], lumens: 1000, beam: 60 }
  expect bands(light_ahead(1.5, lamp, Water(2))).all(band => band > 0)
  expect light_ahead(0.3, lamp, Water(2)) == dark
  expect light_ahead(3, lamp, Water(2)) == dark
}

test "a speck's light fades on both trips" (murkiness: Murkiness) {
  lamp = Lamp { at: [0, 0, -1], lumens: 1000 }
  water = Water(murkiness)
  unfaded = light_ahead(1.5, lamp, Water { absorption: dark, scattering: 0 })
  expect is_close(light_ahead(1.5, lamp, water), unfaded * water.left_after(2.5 + 1.5))
}
