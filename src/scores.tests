import ./helpers { Nits, rgb }

type Reflectance = F64 where 0 <= it <= 1
type Quarters = Int where 0 <= it <= 4
data Sample { own: [Nits; 3], haze: [Nits; 3], true_color: [Reflectance; 3], covered: Quarters }

// Open water, a pixel on the subject's edge or one inside it.
fn Sample.pixel(self) -> Pixel {
  cover = F64(@covered) / 4
  Pixel {
    subject: rgb(@own) * cover,
    haze: rgb(@haze),
    true_color: rgb(@true_color) * cover,
    cover,
  }
}

fn gray(nits: F64) -> Rgb { Rgb { red: nits, green: nits, blue: nits } }

fn lit(own: F64, haze: F64) -> Pixel {
  Pixel { subject: gray(own), haze: gray(haze), true_color: gray(1), cover: 1 }
}

fn open_water(haze: F64) -> Pixel { Pixel { haze: gray(haze) } }

fn scores_of(pixels: List<Pixel>) -> Scores {
  Scores.of(Exposure { width: pixels.size, height: 1, pixels }) else panic("there's a subject")
}

test "scores that were worked out by hand" {
  // The mean haze is 100, so the subject's two pixels stand out by 300/400 and 100/200. Their
  // own haze dilutes their color to 300/350 and 100/150.
  expect scores_of([lit(300, 50), lit(100, 50), open_water(100), open_water(200)])
    == Scores { contrast: 62.5, color: 76.2, haze: 20 }

  // White that has lost all its red keeps two thirds of its mix.
  cyan = Pixel { ..lit(0, 0), subject: Rgb { red: 0, green: 900, blue: 900 } }
  expect scores_of([cyan]) == Scores { contrast: 100, color: 66.7, haze: 0 }

  // Red glare doesn't bring it back. Green and blue are now each 900/3600 of what's seen.
  expect scores_of([Pixel { ..cyan, haze: Rgb { red: 1800, green: 0, blue: 0 } }]).color == 50

  // A spot's color counts by how light its true color is, so the unlit one here is a fifth of the
  // whole.
  expect scores_of([lit(900, 0), Pixel { ..lit(0, 0), true_color: gray(0.25) }]).color == 80

  // A pixel on the subject's edge is as bright as the part of it that's covered.
  edge = scores_of([Pixel { ..lit(150, 100), cover: 0.5 }])
  expect edge.contrast == 75 and edge.color == 75
}

test "darkness and a silhouette score nothing" {
  expect scores_of([lit(0, 0)]) == Scores { contrast: 0, color: 0, haze: 0 }
  expect scores_of([lit(0, 0), open_water(500)]).contrast == 0
}

test "even light beats one hot spot" {
  expect scores_of([lit(50, 10), lit(50, 10)]).contrast
    > scores_of([lit(5000, 10), lit(0, 10)]).contrast
}

test "more haze, of any color and anywhere, never earns more contrast or color" (
  samples: List<Sample>,
  at: u8,
  more: [Nits; 3],
) {
  var pixels = samples.map(sample => sample.pixel())
  pixels.push(lit(40, 1))
  before = scores_of(pixels)
  pixels[Int(at) % pixels.size].haze += rgb(more)
  after = scores_of(pixels)
  expect after.contrast <= before.contrast
  expect after.color <= before.color
}

test "a difference too small to print is a tie" {
  contrasts = [300.0, 300.1].map(own => scores_of([lit(own, 100)]).contrast)
  expect contrasts.map(contrast => "{contrast}") == ["75.0", "75.0"]
  expect first_best(contrasts) == 0
}

expect first_best([1, 9.9, 3, 9.9]) == 1
expect Scores.of(Exposure { width: 1, height: 1, pixels: [open_water(1)] }) is none
