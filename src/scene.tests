import colors
import math { pi }
import ./helpers { ball, night_dive, white }
import ./plan { Blob, Glow, Lamp, Length, Offset }
import ./water { Depth, Murkiness }

type Millimeters = Int where 1 <= it <= 400_000

fn exposed(dive: Dive, lamps: List<Lamp>) -> Exposure {
  scene = Scene(dive, 30)
  scene.expose(scene.beams_of(Arrangement { name: "Trial", lamps }))
}

test "a night dive with no lamps is black" {
  exposure = exposed(night_dive(), [])
  expect exposure.pixels.size == 30 * 20
  expect exposure.pixels.all(pixel => (pixel.subject + pixel.haze).brightness() == 0)
}

test "a lamp on the left lights the left of the subject" {
  row = exposed(night_dive(), [Lamp { at: [-1.5, 0, 1], lumens: 1000 }]).pixels[300..330]
  expect row[0].cover == 0 and row[11].cover == 1 and row[18].cover == 1
  expect row[11].subject.green > 3 * row[18].subject.green
}

// In meters. From 2 m on, a lamp is as good as a point.
type LongTrip = F64 where 2 <= it <= 12

// The ball is so small that all of its middle pixel is about as far away as its center is.
test "in a whole exposure, lamp light has faded on both trips" (
  out: LongTrip,
  back: LongTrip,
  murkiness: Murkiness,
) {
  dive = Dive { ..night_dive(), murkiness, distance: back, blobs: [ball(0.001)] }
  lamp = Lamp { at: [0, 0, back - out], lumens: 1000, beam: 120 }
  seen = exposed(dive, [lamp]).pixels[10 * 30 + 15].subject

  without_water = 1000 / (0.75 * pi) / (out * out) / pi
  expected =
    Water(murkiness).fade_rate().map(rate => without_water * (-rate * (out + back)).exp()).to_rgb()
  for share in [seen.red / expected.red, seen.green / expected.green, seen.blue / expected.blue] {
    expect share.is_near(1, 0.01)
  }
}

test "daylight in an exposure has faded all the way down" (depth: Depth, murkiness: Murkiness) {
  dive = Dive { ..night_dive(), murkiness, daylight: 1000, depth: 0 }
  at_surface = exposed(dive, []).pixels
  left = Water(murkiness).daylight_left_at(depth)

  // A channel is made of two bands, so it keeps no more than the one that fades more slowly.
  for index, pixel in exposed(Dive { ..dive, depth }, []).pixels {
    above = at_surface[index].subject + at_surface[index].haze
    most = above.blue * max(left.violet, left.blue) * (1 + 1e-9) + F64.smallest_normal()
    expect (pixel.subject + pixel.haze).blue <= most
  }
}

test "open water is followed out of sight, however far away the subject is" {
  scene = Scene(Dive { ..night_dive(), murkiness: 0, daylight: 1000, distance: 990 }, 30)
  ray = scene.camera.ray(0, 0)
  endless = haze.veil(ray, F64.infinity(), scene.daylight, scene.water).to_rgb()
  expect scene.trace(ray, [], 0.5) == Pixel { haze: endless }
}

// If the specks or the sampled places moved from one exposure to the next, this couldn't hold.
test "each pixel under two lamps is the sum of that pixel under each" {
  left = Lamp { at: [-0.5, 0, 0], lumens: 1000 }
  above = Lamp { at: [0, 0.3, 0], lumens: 3000, beam: 50 }
  (first, second) = (exposed(night_dive(), [left]), exposed(night_dive(), [above]))
  for index, both in exposed(night_dive(), [left, above]).pixels {
    sum = first.pixels[index] + second.pixels[index]
    expect both.haze.green.is_near(sum.haze.green, 1e-9)
    expect both.subject.green.is_near(sum.subject.green, 1e-9)
  }
}

test "other specks change the haze, and leave the subject's light alone" {
  lamps: List<Lamp> = [Lamp { at: [0.3, 0, 0], lumens: 1000 }]
  first = exposed(night_dive(), lamps).pixels
  second = exposed(Dive { ..night_dive(), seed: 1 }, lamps).pixels
  expect first.map(pixel => pixel.haze) != second.map(pixel => pixel.haze)
  expect first.map(pixel => pixel.subject) == second.map(pixel => pixel.subject)
}

expect exposed(night_dive(), [Lamp { at: [0, 0, 1.5], lumens: 1 }]) fails Problem {
  message: `lamps[0] of "Trial" is aimed at itself`,
}

fn in_meters(millimeters: Int) -> F64 { F64(millimeters) / 1000 }

// Whole millimeters add up exactly, as the decimals in a plan do for the person who writes them.
test "a dive is accepted right up to each limit on its shape, and not a millimeter beyond" (
  at: Millimeters,
  radius: Millimeters,
) {
  (too_near, off_tip) = (each(0, 1), each(0, 1))
  blob = Blob { ..ball(in_meters(radius)), at: [in_meters(at), 0, in_meters(-at)] }
  glow = Glow { at: [in_meters(at + radius + off_tip), 0], radius: 1, color: white, nits: 1 }
  distance = in_meters(at + radius + 10 - too_near)
  dive = Dive { ..night_dive(), distance, blobs: [blob], glows: [glow] }
  if too_near + off_tip == 0 {
    expect Scene(dive, 12) succeeds
  } else {
    expect Scene(dive, 12) fails Problem { .. }
  }
}

// How many separate runs of true there are.
fn runs_in(line: [Bool]) -> Int { line.chunks_by(it => it).count(run => run[0]) }

test "one glow on a blob that's off center is one spot, in its light and in its true color" {
  (distance, at, radii, glow_at) = each<(Length, [Offset; 3], [Length; 3], [Offset; 2])>(
    (1, [0.3, 0, 0], [0.05, 0.05, 0.3], [0.26, 0]),
    (0.3, [0.3, 0, 0], [0.1, 0.1, 0.1], [0.21, 0]),
    (0.6, [0, -0.15, 0], [0.04, 0.04, 0.25], [0, -0.12]),
  )

  blobs: List<Blob> = [Blob { at, radii, color: colors.rgb(0, 0, 0) }]
  glows: List<Glow> = [Glow { at: glow_at, radius: 0.008, color: white, nits: 60 }]
  scene = Scene(Dive { ..night_dive(), distance, blobs, glows }, 12)

  // This line runs from the middle of the frame to its edge, through the blob.
  line = List.filled_by(500, step => {
    along = 0.5 + F64(step) / 1000
    ray = if at[0] > 0 { scene.camera.ray(along, 0.5) } else { scene.camera.ray(0.5, along) }
    scene.trace(ray, [], 0.5)
  })

  expect runs_in(line.map(pixel => pixel.subject.green > 0)) == 1
  expect runs_in(line.map(pixel => pixel.true_color.green > 0)) == 1
}
