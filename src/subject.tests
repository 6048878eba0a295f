import colors
import ./helpers { ball, bands, paint_of, white }
import ./plan { Intensity, Length, Offset, Tilt }

// A blob that's small enough, and near enough to the others, for a ray to meet several.
type Near = F64 where -0.5 <= it <= 0.5
type Small = F64 where 0.05 <= it <= 0.6
data Part { at: [Near; 3], radii: [Small; 3], tilt: Tilt, red: u8 }

fn Part.blob(self) -> Blob {
  Blob {
    at: [@at[0], @at[1], @at[2]],
    radii: [@radii[0], @radii[1], @radii[2]],
    tilt: @tilt,
    color: colors.rgb(@red, 0, 0),
  }
}

fn from_front(x: F64, y: F64) -> Ray { Ray { from: point(x, y, -5), direction: point(0, 0, 1) } }

fn hit_at(subject: Subject, x: F64, y: F64) -> Hit {
  subject.first_hit(from_front(x, y)) else panic("the ray should hit")
}

test "a ray meets the nearest blob, whichever is listed first" {
  near = Blob { ..ball(0.5), at: [0, 0, -1], color: colors.rgb(255, 0, 0) }
  blobs = if each(true, false) { [near, ball(1)] } else { [ball(1), near] }
  hit = hit_at(Subject(blobs, []), 0, 0)
  expect hit.distance == 3.5 and hit.normal == point(0, 0, -1)
  expect hit.reflectance.to_rgb().to_color() == near.color
}

test "a subject of many blobs is hit, and blocks light, just as the nearest one would alone" (
  first: Part,
  others: List<Part>,
  through: [Near; 2],
) {
  blobs = [first.blob()] + others.map(part => part.blob())
  ray = from_front(through[0], through[1])
  nearest = blobs.filter_map(blob => Subject([blob], []).first_hit(ray)).min_by(hit => hit.distance)
  subject = Subject(blobs, [])
  expect subject.first_hit(ray) == nearest
  for meters in [4.0, 4.5, 5.0, 9.0] {
    expect subject.blocks(ray, meters) == (nearest is some(hit) and hit.distance < meters)
  }
}

test "a tilt turns a blob counterclockwise" {
  subject = Subject([Blob { ..ball(1), radii: [1, 0.1, 0.1], tilt: 45 }], [])
  expect subject.first_hit(from_front(0.6, 0.6)) is not none
  expect subject.first_hit(from_front(0.6, -0.6)) is none
  expect subject.first_hit(from_front(0.75, 0.75)) is none
}

test "a normal is square to a stretched surface" {
  // On x²/4 + z² = 1, the normal runs along (x/4, 0, z).
  hit = hit_at(Subject([Blob { ..ball(1), radii: [2, 1, 1] }], []), 1.2, 0)
  expect hit.place.z.is_near(-0.8, 1e-12)
  expect (hit.normal - point(0.3, 0, -0.8).normalize_or_zero()).length() < 1e-12
}

test "a ray through any blob's center hits it" (at: [Offset; 3], radii: [Length; 3], tilt: Tilt) {
  ray = Ray { from: point(at[0], at[1], -5000), direction: point(0, 0, 1) }
  expect Subject([Blob { at, radii, tilt, color: white }], []).first_hit(ray) is not none
}

test "a blob blocks only the rays that get as far as it" {
  subject = Subject([ball(1)], [])
  expect subject.blocks(from_front(0, 0), 4.1)
  expect not subject.blocks(from_front(0, 0), 3.9)
  expect not subject.blocks(Ray { from: point(0, 0, -1), direction: point(0, 0, -1) }, 9)
  expect subject.blocks(Ray { from: point(0, 0, -1), direction: point(0, 0, 1) }, 9)
}

test "a patch glows within its radius" {
  subject = Subject([ball(1)], [Glow { at: [0.5, 0], radius: 0.2, color: white, nits: 8 }])
  expect hit_at(subject, 0.5, 0.05).glow == Spectrum.flat(8)
  expect 0 < hit_at(subject, 0.5, 0.15).glow.red < 8
  expect hit_at(subject, 0.5, 0.21).glow == dark
}

test "every patch glows in its own color, on whichever blob it's on, and overlaps add up" {
  blobs = [ball(1), Blob { ..ball(0.5), at: [3, 0, 0] }]
  red = Glow { at: [3, 0], radius: 0.2, color: colors.rgb(255, 0, 0), nits: 8 }
  subject = Subject(blobs, [red, Glow { ..red, color: white }, Glow { ..red, at: [0, 0.5] }])
  expect hit_at(subject, 3, 0).glow == Spectrum { ..Spectrum.flat(8), orange: 16, red: 16 }
  expect hit_at(subject, 0, 0.5).glow == Spectrum { ..dark, orange: 8, red: 8 }
  expect Subject(blobs, [red, Glow { ..red, at: [0, 3] }]) fails Problem {
    message: "the center of glows[1] isn't on any blob",
  }
}

test "a subject with nothing to see, or a patch that misses it, is refused" {
  expect Subject([], []) fails Problem { message: "the subject needs at least one blob" }
  expect Subject(
    [ball(1)],
    [Glow { at: [0.8, 0.8], radius: 0.1, color: white, nits: 8 }],
  ) fails Problem { message: "the center of glows[0] isn't on any blob" }
}

fn from_camera(toward: Vec3) -> Ray {
  camera = point(0, 0, -1.2)
  Ray { from: camera, direction: (toward - camera).normalize_or_zero() }
}

test "a glow on a lure doesn't show again on the body behind it" {
  lure = Blob { ..ball(0.015), at: [0.12, 0, -0.4] }
  glow = Glow { at: [0.12, 0], radius: 0.014, color: white, nits: 8 }
  subject = Subject([ball(0.2), lure], [glow])
  expect subject.first_hit(from_camera(point(0.12, 0, -0.415)))?.glow == Spectrum.flat(8)
  expect subject.first_hit(from_camera(point(0.12, 0, -0.16)))?.glow == dark
}

test "from any angle, a glow is seen on just the near half of the blob that's in front there" (
  parts: [Part; 3],
) {
  // Each blob has a color of its own to tell it by, and the glow is wider than them all.
  blobs = List.filled_by(3, n => Part { ..parts[n], red: u8(n) }.blob())
  glow = Glow { at: [blobs[0].at[0], blobs[0].at[1]], radius: 9, color: white, nits: 8 }
  subject = Subject(blobs, [glow])
  for across in -10..=10 {
    for up in -10..=10 {
      seen = subject.first_hit(from_camera(point(F64(across), F64(up), 0) / 9.7)) else continue
      own = blobs.filter(blob => Spectrum.of(blob.color) == seen.reflectance)
      alone = Subject(own, []).first_hit(from_front(seen.place.x, seen.place.y)) else continue
      is_in_front = alone.distance - hit_at(subject, seen.place.x, seen.place.y).distance <= skin
      is_painted = is_in_front and seen.place.z <= own[0].at[2]
      expect seen.glow == if is_painted { Spectrum.flat(8) } else { dark }
      expect seen.true_color == if is_painted { Spectrum.flat(1) } else { seen.reflectance }
    }
  }
}

test "two blobs that share a surface don't hide each other's glow" {
  glow = Glow { at: [0, 0], radius: 9, color: white, nits: 8 }
  subject = Subject([ball(0.5), Blob { ..ball(0.5), tilt: -176 }], [glow])
  for across in -40..=40 {
    expect subject.first_hit(from_camera(point(F64(across) / 100, 0.1, 0)))?.glow
      == Spectrum.flat(8)
  }
}

test "a glow may be centered on the very tip of a tail" {
  tail = Blob { ..ball(0.08), at: [0.24, 0, 0] }
  expect Subject([tail], [Glow { at: [0.32, 0], radius: 0.05, color: white, nits: 8 }]) succeeds
}

test "a glow's color takes the place of its blob's, and they mix as light" {
  blob = Blob { ..ball(1), color: colors.rgb(255, 0, 0) }
  nits = each(1e-300, 8.0, 1e9)
  green = Glow { at: [0, 0], radius: 0.5, color: colors.rgb(0, 255, 0), nits }
  subject = Subject([blob], [green])
  expect hit_at(subject, 0, 0).true_color == Spectrum.of(green.color)
  expect hit_at(subject, 0.375, 0).true_color.to_rgb().to_color() == colors.rgb(188, 188, 0)
  expect hit_at(subject, 0.5, 0).true_color == Spectrum.of(blob.color)

  // Two at full strength count for half each, however much brighter one is.
  both = Subject([blob], [green, Glow { ..green, color: colors.rgb(0, 0, 255), nits: 3 }])
  expect hit_at(both, 0, 0).true_color.to_rgb().to_color() == colors.rgb(0, 188, 188)
}

test "a glow that gives no light counts as if it were left out" {
  blob = Blob { ..ball(1), color: colors.rgb(255, 0, 0) }
  lit = Glow { at: [0, 0], radius: 0.5, color: colors.rgb(0, 255, 0), nits: 8 }
  unlit = each(Glow { ..lit, color: white, nits: 0 }, Glow { ..lit, color: colors.rgb(0, 0, 0) })
  x = each(0.0, 0.375)
  expect hit_at(Subject([blob], [unlit]), x, 0) == hit_at(Subject([blob], []), x, 0)
  expect hit_at(Subject([blob], [unlit, lit]), x, 0) == hit_at(Subject([blob], [lit]), x, 0)
}

data Spot { at: [Near; 2], radius: Small, color: [u8; 3], nits: Intensity }

fn Spot.glow(self) -> Glow {
  Glow { at: [@at[0], @at[1]], radius: @radius, color: paint_of(@color), nits: @nits }
}

// Each glow's strength is read off the light that it gives alone, as a white glow of 1 nit.
test "the true color is the glows' and the blob's by strength, and the light is unchanged" (
  spots: List<Spot>,
  paint: [u8; 3],
  through: [Near; 2],
) {
  blob = Blob { ..ball(1), color: paint_of(paint) }
  glows = spots.map(spot => spot.glow())
  shining = glows.filter(glow => glow.nits != 0 and glow.color != colors.rgb(0, 0, 0))
  strengths = shining.map(glow => {
    alone = Subject([blob], [Glow { ..glow, color: white, nits: 1 }])
    hit_at(alone, through[0], through[1]).glow.red
  })

  var total = 0.0, left = 1.0, color = dark, light = dark
  for strength in strengths { total += strength }
  for index, glow in shining {
    share = strengths[index] / max(total, 1)
    color += Spectrum.of(glow.color) * share
    left -= share
    light += Spectrum.of(glow.color) * glow.nits * strengths[index]
  }

  hit = hit_at(Subject([blob], glows), through[0], through[1])
  expect hit.glow == light and hit.reflectance == Spectrum.of(blob.color)
  for band, wanted in bands(color + hit.reflectance * left) {
    actual = bands(hit.true_color)[band]
    expect actual >= 0 and actual.is_near(wanted, 1e-12)
  }
}
