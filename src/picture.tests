import ./exposure { Pixel }

fn developed(pixels: List<Pixel>) -> List<Text> {
  Picture.develop(Exposure { width: pixels.size, height: 1, pixels }).pixels.map(it => "{it}")
}

test "a dim subject and a bright one are developed alike, and keep their cast" {
  light = Rgb { red: 0, green: 0.5, blue: 1 } * each(1.0, 1e6)
  expect developed([Pixel { subject: light, cover: 1 }, Pixel {}]) == ["#00a0da", "#000000"]
}

test "what's too dark to see stays black" {
  faint = Rgb { red: 1e-9, green: 1e-9, blue: 1e-9 }
  expect developed([Pixel { subject: faint, cover: 1 }, Pixel {}]) == ["#000000", "#000000"]
}
