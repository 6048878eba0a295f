// The camera, which looks at the subject's center and zooms to fit it.
import ./plan { Length, Problem, rounding_slack }
import ./space { Ray, Vec3, point }
import ./subject { Subject }

// A picture is one and a half times as wide as it's high.
const aspect = 1.5

// The frame is this many times the subject's size, to leave some water around it.
const margin = 1.3

// The nearest that any blob may be to the lens, in meters.
const closest_focus = 0.01

pub const min_width = 12
pub type Width = Int where min_width <= it <= 2400

pub type Camera {
  pub readonly place: Vec3,
  pub readonly width: Width,
  half_view: F64,  // how far the frame's edge is to the right, a meter ahead
}

pub fn Camera.new(subject: Subject, distance: Length, width: Width) -> Camera {
  var half_view = 0.0
  for index, box in subject.bounds {
    nearest = distance + box.center.z - box.half_size.z
    if nearest < closest_focus - rounding_slack {
      fail Problem { message: "blobs[{index}] has to be at least 1 cm in front of the camera" }
    }

    corner = box.center.abs() + box.half_size
    half_view = max(half_view, margin * max(corner.x, aspect * corner.y) / nearest)
  }

  Camera { place: point(0, 0, -distance), width, half_view }
}

pub fn Camera.height(self) -> Int { @width * 2 / 3 }

// Half the width and half the height of the rectangle that it sees this far ahead.
pub fn Camera.half_frame_at(self, ahead: F64) -> (F64, F64) {
  (@half_view * ahead, @half_view * ahead / aspect)
}

// `across` runs from 0 at the frame's left to 1 at its right, and `down` from its top to its foot.
pub fn Camera.ray(self, across: F64, down: F64) -> Ray {
  toward = point((2 * across - 1) * @half_view, (1 - 2 * down) * @half_view / aspect, 1)
  Ray { from: @place, direction: toward / toward.length() }
}
