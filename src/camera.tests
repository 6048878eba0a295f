import ./helpers { ball, white }
import ./plan { Blob, Offset, Tilt }

test "the subject never touches the edge of the frame" (
  at: [Offset; 3],
  radii: [Length; 3],
  tilt: Tilt,
  distance: Length,
) {
  subject = Subject([Blob { at, radii, tilt, color: white }], [])
  camera = Camera(subject, distance, 60) catch _ {
    expect distance + at[2] - radii[2] < 0.01
    return
  }

  for step in 0..=40 {
    along = F64(step) / 40
    for (across, down) in [(along, 0.0), (along, 1.0), (0.0, along), (1.0, along)] {
      expect subject.first_hit(camera.ray(across, down)) is none
    }
  }
}

test "the frame fits the widest blob, wherever it's listed" {
  var blobs = List.filled(3, ball(0.1))
  blobs[each(0..3)] = ball(0.5)
  expect Camera(Subject(blobs, []), 2, 60) == Camera(Subject([ball(0.5)], []), 2, 60)
}

test "the subject fills most of the frame's height, with up at the top" {
  subject = Subject([ball(0.2)], [])
  camera = Camera(subject, each(2.0, 50.0), 60)
  expect subject.first_hit(camera.ray(0.5, 0.2)) is some(hit) and hit.place.y > 0
  expect subject.first_hit(camera.ray(0.7, 0.5)) is some(hit) and hit.place.x > 0
}

test "the rays at the frame's corners pass through its rectangle's, at any width" (width: Width) {
  subject = Subject([ball(0.2)], [])
  ray = Camera(subject, 1.5, width).ray(each(0.0, 1.0), each(0.0, 1.0))
  corner = ray.direction * each(0.01, 1.0, 500.0)
  (side, top) = Camera(subject, 1.5, 60).half_frame_at(corner.z)
  expect corner.x.abs().is_near(side, 1e-12) and corner.y.abs().is_near(top, 1e-12)
}

expect Camera(Subject([ball(1)], []), 1, 60) fails Problem {
  message: "blobs[0] has to be at least 1 cm in front of the camera",
}

test "every blob has to be a centimeter in front of the camera" {
  subject = Subject([ball(0.1), ball(1)], [])
  expect Camera(subject, 1.011, 60) succeeds
  expect Camera(subject, 1.009, 60) fails Problem {
    message: "blobs[1] has to be at least 1 cm in front of the camera",
  }
}

expect Camera(Subject([ball(0.1)], []), 0.11, 60) succeeds
