// Points and rays. The subject's center is the origin, x is right, y is up, and z is away from the
// camera.
import vectors

pub type Vec3 = vectors.Vec3<F64>

// `direction` has a length of 1, so a distance along a ray is in meters.
pub data Ray { from: Vec3, direction: Vec3 }

pub fn point(x: F64, y: F64, z: F64) -> Vec3 { vectors.vec3(x, y, z) }

pub fn Ray.at(self, meters: F64) -> Vec3 { @from + @direction * meters }

// Rises smoothly from 0 to 1 as `position` does, and is level on either side.
pub fn ease(position: F64) -> F64 {
  part = position.clamp(0, 1)
  part * part * (3 - 2 * part)
}
