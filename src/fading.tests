import colors
import ./helpers { Meters, ball, is_close, night_dive, paint_of }
import ./plan { Arrangement, Blob, Glow, Intensity }
import ./spectrum { dark }
import ./subject { Subject }
import ./water { Murkiness }

// How much red there is beside green, in the middle of a picture of a white ball.
fn redness(frame: Frame) -> F64 {
  middle =
    frame.picture.pixels[frame.picture.width * frame.picture.height / 2 + frame.picture.width / 2]
  F64(middle.red()) / F64(middle.green())
}

test "a white ball is truly white, and loses its red with depth, even for a night dive" {
  frames = with_depth(Dive { ..night_dive(), murkiness: 0, depth: 12 }, 30)
  expect frames.map(frame => frame.title)
    == ["True colors", "0 m deep", "5 m deep", "12 m deep (this dive)", "30 m deep", "60 m deep"]
  expect redness(frames[0]) == 1
  for next in 1..5 { expect redness(frames[next]) < redness(frames[next - 1]) }
  expect redness(frames[5]) == 0
}

test "a lamp brings back less red from farther away" {
  frames = with_distance(Dive { ..night_dive(), murkiness: 0 }, 30)
  expect frames[0].title == "1.5 m away (this dive)" and frames[5].title == "10.5 m away"
  for next in 1..6 {
    expect redness(frames[next]) < redness(frames[next - 1])
    expect frames[next].left.red < frames[next - 1].left.red
  }
}

test "the depths are in order, and have the dive's" (own: Depth) {
  depths = depths_to_show(own)
  expect depths.has(own)
  for next in 1..5 { expect depths[next - 1] < depths[next] }
}

test "by day, the light that's left has come down to the subject and on to the camera" (
  murkiness: Murkiness,
  distance: Meters,
) {
  frames = with_depth(Dive { ..night_dive(), murkiness, distance, depth: 12 }, 12)
  expect frames[0].left == Spectrum.flat(1)

  // On the way down, only 8% of what's scattered is lost. On the way to the camera, all of it is.
  water = Water(murkiness)
  for index, depth in [0.0, 5.0, 12.0, 30.0, 60.0] {
    expected = water.absorption.map(absorbed => {
      (-absorbed * (depth + distance) - water.scattering * (0.08 * depth + distance)).exp()
    })

    expect is_close(frames[index + 1].left, expected)
  }
}

test "under the lamp, the light that's left has made both trips" (
  murkiness: Murkiness,
  distance: Meters,
) {
  frames = with_distance(Dive { ..night_dive(), murkiness, distance }, 12)
  expect frames.size == 6
  for index, extra in [0.0, 1.0, 2.0, 4.0, 6.0, 9.0] {
    // The lamp is half of the distance to the camera's left, and 0.4 of it above.
    back = distance + extra
    out = back * (1 + 0.5 * 0.5 + 0.4 * 0.4).sqrt()
    expected = Water(murkiness).fade_rate().map(rate => (-rate * (out + back)).exp())
    expect is_close(frames[index].left, expected)
  }
}

// So close up, in clear water, there's too little haze to tint the ball.
test "a white ball's picture has the cast of the light that's said to be left" {
  dive = Dive { ..night_dive(), murkiness: 0, depth: 5, distance: 0.5, blobs: [ball(0.01)] }
  for frame in with_depth(dive, 30)[..3] + with_distance(dive, 30)[..3] {
    shown = Spectrum.of(frame.picture.pixels[10 * 30 + 15]).to_rgb()
    left = frame.left.to_rgb()
    expect (shown.red / shown.green).is_near(left.red / left.green, 0.02)
  }
}

test "the strips use their own lighting, whatever the dive's daylight is" (daylight: Intensity) {
  dive = Dive { ..night_dive(), murkiness: 0 }
  expect with_depth(Dive { ..dive, daylight }, 12) == with_depth(dive, 12)
  expect with_distance(Dive { ..dive, daylight }, 12) == with_distance(dive, 12)
}

test "distances over 1000 m are left out" {
  frames = with_distance(Dive { ..night_dive(), distance: 998 }, 12)
  expect frames.map(frame => frame.title) == ["998 m away (this dive)", "999 m away", "1000 m away"]
}

// The dive as an arrangement with these lamps would show it.
fn photograph(dive: Dive, lamps: List<Lamp>) -> Picture {
  scene = Scene(dive, 12)
  Picture.develop(scene.expose(scene.beams_of(Arrangement { name: "Trial", lamps })))
}

test "each depth is pictured in the dive's own water, under 20000 lux" {
  dive = Dive { ..night_dive(), murkiness: 4, depth: 120, seed: 3 }
  frames = with_depth(dive, 12)
  for index, depth in [0.0, 5.0, 15.0, 30.0, 120.0] {
    expect frames[index + 1].picture == photograph(Dive { ..dive, depth, daylight: 20_000 }, [])
  }
}

test "each distance is pictured in the dive's own water, with the lamp turned up to match" {
  dive = Dive { ..night_dive(), murkiness: 4, distance: 1, seed: 3 }
  frames = with_distance(dive, 12)
  for index, distance in [1.0, 2.0, 3.0, 5.0, 7.0, 10.0] {
    lumens = 4000 * distance * distance
    lamp = Lamp { at: [-0.5 * distance, 0.4 * distance, 0], lumens, beam: 60 }
    expect frames[index].picture == photograph(Dive { ..dive, distance }, [lamp])
  }
}

test "no water and no speck has any part in the true colors" {
  true_colors = with_depth(night_dive(), 12)[0].picture
  other_sea = Dive { ..night_dive(), murkiness: 9, depth: 300, seed: 5 }
  expect with_depth(other_sea, 12)[0].picture == true_colors
  expect "{true_colors.pixels[0]}" == "#000000"
}

test "a small orange spot on a dark subject, painted or glowing, is orange in the true colors" {
  orange = colors.rgb(255, 128, 32)
  var dive = Dive { ..night_dive(), blobs: [Blob { ..ball(0.2), color: colors.rgb(0, 0, 0) }] }
  if each(true, false) {
    dive.blobs.push(Blob { ..ball(0.04), at: [0, 0, -0.2], color: orange })
  } else {
    dive.glows.push(Glow { at: [0, 0], radius: 0.04, color: orange, nits: 300 })
  }

  // At this width, the whole pixel is inside the part of the glow that's at full strength.
  expect "{with_depth(dive, 60)[0].picture.pixels[20 * 60 + 30]}" == "#ff8020"
}

test "a depth with many decimals is given to the millimeter, so that its title fits its card" {
  frames = with_depth(Dive { ..night_dive(), depth: 18.288000000000004 }, 12)
  expect frames[3].title == "18.288 m deep (this dive)"
}

test "a near-black, a brown and an orange fish each have their own true color" {
  color = each(colors.rgb(0x20, 0x24, 0x28), colors.rgb(0x80, 0x40, 0x20), colors.rgb(255, 128, 64))
  blobs: List<Blob> = [Blob { at: [0, 0, 0], radii: [0.2, 0.1, 0.06], color }]
  picture = with_depth(Dive { ..night_dive(), distance: 1, blobs }, 30)[0].picture
  expect "{picture.pixels[10 * 30 + 15]}" == "{color}"
}

fn channels(color: colors.Color) -> [Int; 3] { [color.red(), color.green(), color.blue()] }

test "in the true colors, a spot that faces the camera has its own, and no spot is lighter" (
  body: [u8; 3],
  fin: [u8; 3],
  glow: [u8; 3],
  nits: Intensity,
  distance: Meters,
) {
  blobs: List<Blob> = [
    Blob { at: [-0.1, 0, 0], radii: [0.2, 0.2, 0.05], color: paint_of(body) },
    Blob { at: [0.2, 0.05, 0], radii: [0.1, 0.1, 0.05], color: paint_of(fin) },
  ]

  glows: List<Glow> = [Glow { at: [-0.15, 0], radius: 0.1, color: paint_of(glow), nits }]
  dive = Dive { ..night_dive(), murkiness: 0, distance, blobs, glows }
  (subject, camera) = (Subject(blobs, glows), Scene(dive, 24).camera)
  var facing = 0
  for index, shown in with_depth(dive, 24)[0].picture.pixels {
    // A pixel holds many spots, which are tried on a grid. The background is black.
    var seen = List<[Int; 3]>(), faces_camera = false
    for spot in 0..81 {
      (across, down) = (index % 24 * 8 + spot % 9, index / 24 * 8 + spot / 9)
      ray = camera.ray(F64(across) / (24 * 8), F64(down) / (16 * 8))
      hit = subject.first_hit(ray)
      seen.push(channels((hit?.true_color else dark).to_rgb().to_color()))
      if hit is some(surface) and surface.normal.dot(ray.direction) < -0.99 { faces_camera = true }
    }

    for channel, level in channels(shown) {
      expect seen.any(color => level <= color[channel])
      if faces_camera { expect seen.any(color => level >= color[channel] - 2) }
    }

    facing += Int(faces_camera)
  }

  expect facing > 0
}
