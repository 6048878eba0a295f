import ./plan { Length, Offset }

fn map_of(distance: F64, lamps: List<Lamp>) -> LampMap {
  LampMap(distance, [Arrangement { name: "Trial", lamps }])
}

test "the camera, the subject and every lamp are on the map" (
  distance: Length,
  places: List<[Offset; 3]>,
) {
  map = map_of(distance, places.map(at => Lamp { at, lumens: 1 }))
  var spots = places.map(at => map.place(at[0], at[2]))
  spots.extend([map.place(0, 0), map.place(0, distance)])
  for (x, y) in spots { expect 10 <= x <= 140 and 10 <= y <= 86 }
}

test "a lamp on the left points up and to the right, and one overhead points nowhere" {
  left = Lamp { at: [-1, 0, 0], lumens: 1, beam: 60 }
  overhead = Lamp { at: [0, 1, 1], lumens: 1, beam: 60 }
  map = map_of(1, [left, overhead])
  expect map.draw([left]).text().contains("translate(10 80.5) rotate(45)")
  expect not map.draw([overhead]).text().contains("<path")
}
