import ./helpers { bands, is_close }

test "ten meters of the clearest water leave these shares" {
  left = Water(0).left_after(10)
  expected = Spectrum {
    violet: 0.7047,
    blue: 0.6637,
    green: 0.4916,
    yellow: 0.3985,
    orange: 0.08046,
    red: 0.02472,
  }

  expect is_close(left, expected, 1e-3)
}

test "more water never leaves more of a band" (murkiness: Murkiness, near: Depth, far: Depth) {
  water = Water(murkiness)
  (less, more) = (min(near, far), max(near, far))
  for band in 0..6 {
    expect 0 <= bands(water.left_after(more))[band] <= bands(water.left_after(less))[band] <= 1
    deeper = bands(water.daylight_left_at(more))[band]
    expect 0 <= deeper <= bands(water.daylight_left_at(less))[band] <= 1
  }
}

test "murkier water never leaves more of a band" (first: Murkiness, second: Murkiness) {
  clearer = Water(min(first, second)).left_after(3)
  murkier = Water(max(first, second)).left_after(3)
  expect bands(clearer - murkier).all(gap => gap >= 0)
}

test "red goes first, and leaves clear water blue and murky water green" {
  clear = Water(0).daylight_left_at(20).to_rgb()
  expect clear.blue > clear.green and clear.green > 20 * clear.red

  murky = Water(6).daylight_left_at(20).to_rgb()
  expect murky.green > murky.blue and murky.blue > murky.red
}
