import ./exposure { Pixel }
import ./helpers { Nits, rgb }
import ./spectrum { Spectrum }

fn developed(pixels: List<Pixel>) -> List<Text> {
  Picture.develop(Exposure { width: pixels.size, height: 1, pixels }).pixels.map(it => "{it}")
}

test "a dim subject and a bright one are developed alike, and keep their cast" {
  light = Rgb { red: 0, green: 0.5, blue: 1 } * each(1.0, 1e6)
  expect developed([Pixel { subject: light, cover: 1 }, Pixel {}]) == ["#00a0da", "#000000"]
}

test "what's too dark to see stays black" {
  faint = Rgb { red: 1e-9, green: 1e-9, blue: 1e-9 }
  expect developed([Pixel { subject: faint, cover: 1 }, Pixel {}]) == ["#000000", "#000000"]
}

test "the picture shows the haze, added to the subject's light" {
  own = Rgb { red: 0, green: 0.5, blue: 0.25 }
  haze = Rgb { red: 0, green: 0, blue: 0.75 }
  expect developed([Pixel { subject: own, haze, cover: 1 }, Pixel { haze: own }, Pixel {}])
    == ["#00a0da", "#00a074", "#000000"]
}

test "one hot spot doesn't darken the rest, and bright water isn't washed out" {
  white = Rgb { red: 1, green: 1, blue: 1 }
  var pixels = List.filled(19, Pixel { subject: white, cover: 1 })
  pixels.push(Pixel { subject: white * 1000, cover: 1 })
  expect developed(pixels)[18..] == ["#dadada", "#ffffff"]

  // Even water comes out at half of full white.
  expect developed([Pixel { haze: white }, Pixel { haze: white }]) == ["#bcbcbc", "#bcbcbc"]
}

test "a highlight is squeezed alike in each channel, and isn't clipped" {
  // The rest of the subject is metered to 0.7, so this is just at 1, and is squeezed to 0.928.
  white = Rgb { red: 1, green: 1, blue: 1 }
  var pixels = List.filled(19, Pixel { subject: white * 0.7, cover: 1 })
  pixels.push(Pixel { subject: white, cover: 1 })
  expect developed(pixels)[19] == "#f7f7f7"
}

fn channels(light: Rgb) -> [F64; 3] { [light.red, light.green, light.blue] }

test "however a spot outshines the rest, it's shown with its own mix of red, green and blue" (
  own: [Nits; 3],
  haze: [Nits; 3],
  rest: [Nits; 3],
) {
  var pixels = List.filled(19, Pixel { subject: rgb(rest), cover: 1 })
  pixels.push(Pixel { subject: rgb(own), haze: rgb(haze), cover: 1 })
  picture = Picture.develop(Exposure { width: 20, height: 1, pixels })
  for index, pixel in pixels {
    seen = channels(pixel.subject + pixel.haze)
    shown = channels(Spectrum.of(picture.pixels[index]).to_rgb())
    for channel in 0..3 {
      expected = if seen.sum() == 0 { 0.0 } else { seen[channel] / seen.sum() * shown.sum() }

      // Rounding to a byte moves a channel by up to 0.0045.
      expect shown[channel].is_near(expected, 0.01)
    }
  }
}
