import ./plan { Length, Offset }

fn map_of(distance: F64, lamps: List<Lamp>) -> LampMap {
  LampMap(distance, [Arrangement { name: "Trial", lamps }])
}

test "the camera, the subject and every lamp are on the map" (
  distance: Length,
  places: List<[Offset; 3]>,
) {
  lamps = places.map(at => Lamp { at, lumens: 1 })
  map = map_of(distance, lamps)

  // It's the same map if each lamp is in an arrangement of its own.
  expect LampMap(distance, lamps.map(lamp => Arrangement { name: "Trial", lamps: [lamp] })) == map

  var spots = places.map(at => map.place(at[0], at[2]))
  spots.extend([map.place(0, 0), map.place(0, distance)])
  for (x, y) in spots { expect 10 <= x <= 140 and 10 <= y <= 86 }
}

test "a lamp on the left points up and to the right, and one overhead points nowhere" {
  left = Lamp { at: [-1, 0, 0], lumens: 1, beam: 60 }
  overhead = Lamp { at: [0, 1, 1], lumens: 1, beam: 60 }
  map = map_of(1, [left, overhead])
  expect map.draw([left]).text().contains("translate(10 80.5) rotate(45)")
  expect not map.draw([overhead]).text().contains("<path")
}

test "a map that was worked out by hand" {
  // The 2 m to the subject take 76 pixels. The lamp aims 1.5 m to its right and 2 m ahead, which
  // is 2.5 m or 95 pixels, at 36.9 degrees. The wedge's corners are 30 degrees to either side.
  lamp = Lamp { at: [-1, 0.3, 0.5], aim: [0.5, 0, 0.5], lumens: 1, beam: 60 }
  drawn = map_of(2, [lamp]).draw([lamp])
  expect drawn.text().contains(`<rect x="69" y="83" width="12" height="8"`)
  expect drawn.text().contains(`<ellipse cx="75" cy="10"`)
  expect drawn.text().contains("<circle cx='37' cy='67' r='3'")
  expect drawn.text()
    .contains("'translate(37 67) rotate(36.9)' d='M0 0L-47.5 -82.3A95 95 0 0 1 47.5 -82.3Z'")
}

test "a beam that takes in straight down or straight up is a halo around its bulb" {
  // The lamp is aimed 45 degrees from straight down, or from straight up.
  lamp = Lamp { at: [0, each(2.0, -2.0), 0], lumens: 1, beam: 92 }
  map = map_of(2, [lamp])
  expect map.draw([lamp]).text().contains("<circle cx='75' cy='86' r='14'")
  expect map.draw([lamp]).text().contains("<circle cx='75' cy='86' r='3'")
  expect map.draw([Lamp { ..lamp, beam: 88 }]).text().contains("<path")
}
