// The creature: where a ray meets it, and what color and glow it has there.
import ./plan { Blob, Glow, Problem, rounding_slack }
import ./space { Ray, Vec3, ease, point }
import ./spectrum { Spectrum, dark }

// A ray that leaves a surface ignores what's nearer than this, so that it can't hit its own start.
const skin = 1e-6

// The outer part of a patch's radius, over which its glow dies away.
const glow_edge = 0.5

pub type Subject {
  shapes: List<Shape>,
  patches: List<Patch>,
  radius: F64,
  pub readonly bounds: List<Bounds>,  // one for each blob
}

// The smallest upright box around a blob. `half_size` is from its center to its corner.
pub data Bounds { center: Vec3, half_size: Vec3 }

// The axes are each divided by their radius, so they take the ellipsoid to a sphere of radius 1.
data Shape { center: Vec3, axes: [Vec3; 3], reflectance: Spectrum }
data Patch { x: F64, y: F64, radius: F64, color: Spectrum, nits: F64 }

// What the patches add up to at one spot. Each one's light and color count by its strength there.
data Glowing { light: Spectrum = dark, color: Spectrum = dark, strength: F64 = 0 }

pub data Hit {
  distance: F64,
  place: Vec3,
  normal: Vec3,
  reflectance: Spectrum,
  glow: Spectrum,
  true_color: Spectrum,  // what Color kept is measured against
}

pub fn Subject.new(blobs: [Blob], glows: [Glow]) -> Subject {
  if blobs.is_empty() {
    fail Problem { message: "the subject needs at least one blob" }
  }

  shapes = blobs.map(blob => Shape(blob))
  for index, glow in glows {
    if not shapes.any(shape => shape.covers(glow.at[0], glow.at[1])) {
      fail Problem { message: "the center of glows[{index}] isn't on any blob" }
    }
  }

  bounds = blobs.map(blob => Bounds(blob))
  var radius = 0.0
  for box in bounds {
    radius = max(radius, (box.center.abs() + box.half_size).length())
  }

  // A glow that gives no light mustn't take the place of its blob's color.
  patches = glows.map(glow => Patch(glow)).filter(patch => patch.nits > 0 and patch.color != dark)
  Subject { shapes, patches, radius, bounds }
}

pub fn Subject.first_hit(self, ray: Ray) -> Hit? {
  // The distance that light is faded over on its way back is the one to the place that's hit.
  claim if result is some(hit) {
    identical(hit.place, ray.from + ray.direction * hit.distance)
  }

  // Farther back than its center, the blob that's hit has no glow, in its light or its true color.
  claim if result is some(hit) {
    any shape in @shapes {
      shape.distance_along(ray) == hit.distance
        and identical(hit.reflectance, shape.reflectance)
        and if hit.place.z > shape.center.z {
          hit.glow == dark and identical(hit.true_color, Glowing {}.color_over(shape.reflectance))
        }
    }
  }

  if not @meets_bounding_sphere(ray) { return none }
  var nearest: Shape? = none, distance = F64.infinity()
  for shape in @shapes {
    invariant if nearest is some(found) {
      found.distance_along(ray) == distance and any one in @shapes { identical(one, found) }
    }

    if shape.distance_along(ray) is some(meters) and meters < distance {
      nearest = shape
      distance = meters
    }
  }

  shape = try nearest
  place = ray.at(distance)
  glowing = @glowing_at(place, shape)
  Hit {
    distance,
    place,
    normal: shape.normal_at(place),
    reflectance: shape.reflectance,
    glow: glowing.light,
    true_color: glowing.color_over(shape.reflectance),
  }
}

// Patches are painted from the front, so they don't get to a shape's far half, or to where it's
// behind another.
fn Subject.glowing_at(self, place: Vec3, shape: Shape) -> Glowing {
  if place.z > shape.center.z { return Glowing {} }

  var glowing = Glowing {}
  for patch in @patches {
    strength = patch.strength_at(place)
    if strength == 0 { continue }

    glowing.light += patch.color * patch.nits * strength
    glowing.color += patch.color * strength
    glowing.strength += strength
  }

  if glowing.strength == 0 { return glowing }

  // At the shape's very rim, rounding can make this ray miss it.
  brush = Ray { from: point(place.x, place.y, -2 * @radius), direction: point(0, 0, 1) }
  meters = shape.distance_along(brush) else (place.z - brush.from.z)
  if @blocks(brush, meters - skin) { Glowing {} } else { glowing }
}

// The blob's color fills what the strengths leave of 1. If they come to more, they're scaled to 1.
fn Glowing.color_over(self, blob: Spectrum) -> Spectrum {
  if @strength > 1 { @color / @strength } else { @color + blob * (1 - @strength) }
}

// Whether the subject is in the way of the first `meters` of a ray.
pub fn Subject.blocks(self, ray: Ray, meters: F64) -> Bool {
  @meets_bounding_sphere(ray)
    and @shapes.any(shape => shape.distance_along(ray) is some(hit) and hit < meters)
}

// Most rays pass outside the sphere that holds all the shapes, which is quick to find out.
fn Subject.meets_bounding_sphere(self, ray: Ray) -> Bool {
  closest = ray.at(max(-ray.from.dot(ray.direction), 0))
  closest.length_squared() <= (@radius + skin) * (@radius + skin)
}

fn Bounds.new(blob: Blob) -> Bounds {
  (sin, cos) = (blob.tilt.to_radians().sin(), blob.tilt.to_radians().cos())
  [long, tall, deep] = blob.radii
  Bounds {
    center: point(blob.at[0], blob.at[1], blob.at[2]),
    half_size: point((long * cos).hypot(tall * sin), (long * sin).hypot(tall * cos), deep),
  }
}

fn Shape.new(blob: Blob) -> Shape {
  (sin, cos) = (blob.tilt.to_radians().sin(), blob.tilt.to_radians().cos())
  Shape {
    center: point(blob.at[0], blob.at[1], blob.at[2]),
    axes: [
      point(cos, sin, 0) / blob.radii[0],
      point(-sin, cos, 0) / blob.radii[1],
      point(0, 0, 1) / blob.radii[2],
    ],
    reflectance: Spectrum.of(blob.color),
  }
}

fn Shape.on_sphere(self, offset: Vec3) -> Vec3 {
  point(@axes[0].dot(offset), @axes[1].dot(offset), @axes[2].dot(offset))
}

// Whether this spot is on the shape, as seen from the front.
fn Shape.covers(self, x: F64, y: F64) -> Bool {
  @on_sphere(point(x, y, @center.z) - @center).length() <= 1 + rounding_slack
}

// Where the ray first crosses the surface, going in or coming out.
fn Shape.distance_along(self, ray: Ray) -> F64? {
  from = @on_sphere(ray.from - @center)
  step = @on_sphere(ray.direction)
  middle = -from.dot(step) / step.length_squared()
  room = 1 - (from + step * middle).length_squared()
  if room < 0 { return none }

  half = (room / step.length_squared()).sqrt()
  if middle - half > skin { return middle - half }
  if middle + half > skin { middle + half } else { none }
}

fn Shape.normal_at(self, place: Vec3) -> Vec3 {
  local = @on_sphere(place - @center)
  (@axes[0] * local.x + @axes[1] * local.y + @axes[2] * local.z).normalize_or_zero()
}

fn Patch.new(glow: Glow) -> Patch {
  color = Spectrum.of(glow.color)
  Patch { x: glow.at[0], y: glow.at[1], radius: glow.radius, color, nits: glow.nits }
}

// The share of its nits that the patch gives: 1 in its middle, dying away to 0 at its rim.
fn Patch.strength_at(self, place: Vec3) -> F64 {
  // Most places are far from any one patch, which is quick to find out.
  (across, up) = (place.x - @x, place.y - @y)
  if max(across.abs(), up.abs()) >= @radius { return 0 }

  ease((1 - across.hypot(up) / @radius) / glow_edge)
}
