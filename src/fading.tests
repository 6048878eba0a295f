import ./helpers { night_dive }

// How much red there is beside green, in the middle of a picture of a white ball.
fn redness(frame: Frame) -> F64 {
  middle =
    frame.picture.pixels[frame.picture.width * frame.picture.height / 2 + frame.picture.width / 2]
  F64(middle.red()) / F64(middle.green())
}

test "a white ball is white in air, and loses its red with depth, even for a night dive" {
  frames = with_depth(Dive { ..night_dive(), murkiness: 0, depth: 12 }, 30)
  expect frames.map(frame => frame.title)
    == ["True colors", "0 m deep", "5 m deep", "12 m deep (this dive)", "30 m deep", "60 m deep"]
  expect redness(frames[0]) == 1
  for next in 1..5 { expect redness(frames[next]) < redness(frames[next - 1]) }
  expect redness(frames[5]) == 0
}

test "a lamp brings back less red from farther away" {
  frames = with_distance(Dive { ..night_dive(), murkiness: 0 }, 30)
  expect frames[0].title == "1.5 m away (this dive)" and frames[5].title == "10.5 m away"
  for next in 1..6 {
    expect redness(frames[next]) < redness(frames[next - 1])
    expect frames[next].left.red < frames[next - 1].left.red
  }
}

test "the depths are in order, and have the dive's" (own: Depth) {
  depths = depths_to_show(own)
  expect depths.has(own)
  for next in 1..5 { expect depths[next - 1] < depths[next] }
}
