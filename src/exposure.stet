// The light that reached each pixel, with the subject's kept apart from the haze. Light is in nits.
import ./space { ease }
import ./specks { Speck }
import ./spectrum { Rgb }

const black = Rgb { red: 0, green: 0, blue: 0 }

pub data Pixel {
  subject: Rgb = black,
  haze: Rgb = black,        // glare, specks and daylight's veil
  true_color: Rgb = black,  // the subject's, with no light or water
  cover: F64 = 0,           // the share of the pixel that the subject fills
}

pub Pixel is vector

// The pixels run in rows from the top left.
pub data Exposure { width: Int, height: Int, pixels: List<Pixel> }

pub fn Exposure.mean(self, measure: fn(Pixel) -> F64) -> F64 {
  claim identical(result, added_up(@pixels.map(pixel => measure(pixel))) / F64(@pixels.size))

  var total = 0.0
  for index, pixel in @pixels {
    invariant identical(total, added_up(@pixels.map(each => measure(each))[..index]))

    total += measure(pixel)
  }

  total / F64(@pixels.size)
}

// A sum from left to right, rounded at each step.
pub spec fn added_up(values: [F64]) -> F64 {
  last = values.last() else return 0
  added_up(values[..values.size - 1]) + last
}

// Spreads a speck over its disc, so that the frame's mean haze goes up by just `light`.
pub fn Exposure.add_speck(edit self, speck: Speck, light: Rgb) {
  (x, y) = (speck.across * F64(@width), speck.down * F64(@height))

  // The rim is blurred over a pixel, and even the smallest disc reaches a pixel's center.
  radius = max(speck.radius * F64(@width) + 0.5, 1)
  var disc = List<(Int, F64)>(), total = 0.0
  for row in pixel_at(y - radius, @height)..=pixel_at(y + radius, @height) {
    for column in pixel_at(x - radius, @width)..=pixel_at(x + radius, @width) {
      weight = ease(radius - (F64(column) + 0.5 - x).hypot(F64(row) + 0.5 - y))
      disc.push((row * @width + column, weight))
      total += weight
    }
  }

  spread = light * (F64(@pixels.size) / total)
  for (index, weight) in disc { @pixels[index].haze += spread * weight }
}

fn pixel_at(position: F64, count: Int) -> Int { position.to_int_clamped(0, count - 1) }

test "a speck adds the same light at any size of picture" {
  width = each(12, 300)
  var exposure = Exposure { width, height: width, pixels: List.filled(width * width, Pixel {}) }
  place = each(0.0, 0.5, 0.999)
  speck = Speck { across: place, down: place, meters: 1, coverage: 1, radius: each(0.002, 0.02) }
  exposure.add_speck(speck, Rgb { red: 3, green: 0, blue: 0 })
  expect exposure.mean(pixel => pixel.haze.red).is_near(3, 1e-9)
}

test "a speck is drawn in its place, however brightly it's lit, and only as haze" {
  var exposure = Exposure { width: 60, height: 40, pixels: List.filled(60 * 40, Pixel {}) }
  light = Rgb { red: 1, green: 2, blue: 3 } * each(1e-6, 1.0, 1e9)
  exposure.add_speck(
    Speck { across: 0.25, down: 0.75, meters: 1, coverage: 1, radius: 0.05 },
    light,
  )

  // Its center is at (15, 30), and with its blurred rim it reaches 3.5 pixels.
  for index, pixel in exposure.pixels {
    distance = (F64(index % 60) + 0.5 - 15).hypot(F64(index / 60) + 0.5 - 30)
    expect (pixel.haze != black) == (distance < 3.5)
    expect Pixel { ..pixel, haze: black } == Pixel {}
  }
}
