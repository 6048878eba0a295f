// The lemmas behind the claims on the scores.
part of scores

// A true color that's infinite makes the sum NaN, which `percent` never turns into a score.
proof fn unlit_adds_no_color(pixels: [Pixel]) {
  spec kept = pixels.map(pixel => total(pixel.true_color) * hue_kept(pixel))

  claim if pixels.all(pixel => is_unlit(pixel)) { is_nothing(added_up(kept)) }

  if pixels.all(pixel => is_unlit(pixel)) {
    prove every i in 0..pixels.size { is_nothing(kept[i]) } by { unlit_keeps_no_hue(pixels[i]) }
    nothing_adds_up(kept)
  }
}

spec fn is_nothing(value: F64) -> Bool { value == 0 or value.is_nan() }

proof fn unlit_keeps_no_hue(pixel: Pixel) {
  require is_unlit(pixel)

  claim is_nothing(total(pixel.true_color) * hue_kept(pixel))
}

proof fn nothing_adds_up(values: [F64]) {
  require every value in values { is_nothing(value) }
  decreases values.size

  claim is_nothing(added_up(values))

  if values.size > 0 { nothing_adds_up(values[..values.size - 1]) }
}

proof fn nothing_is_no_percent(value: F64, whole: F64) {
  claim if is_nothing(value) {
    if percent(value, whole) returns score { score == 0 }
  }
}

// The rest say why more haze never earns a score. Haze is only ever divided by, and rounding keeps
// numbers in order, so each step of a score keeps that order too. The bounds rule out an overflow.

spec fn mean_of(values: [F64]) -> F64 { added_up(values) / F64(values.size) }

spec fn noise_in(pixels: [Pixel]) -> F64 {
  require pixels.size <= max_pixels

  mean_of(pixels.map(pixel => pixel.haze.brightness())) + sensor_noise
}

proof fn noise_rises(hazy: [Pixel], clear: [Pixel]) {
  require is_hazier(hazy, clear)
  claim 0 <= noise_in(clear) <= noise_in(hazy) <= 1e41

  thin = clear.map(pixel => pixel.haze.brightness())
  thick = hazy.map(pixel => pixel.haze.brightness())
  prove every i in 0..clear.size { 0 <= thin[i] <= thick[i] <= 1e32 } by {
    brightness_rises(hazy[i], clear[i])
  }

  means_keep_order(thin, thick)
}

proof fn contrast_falls(hazy: [Pixel], clear: [Pixel], more: F64, noise: F64) {
  require is_hazier(hazy, clear), 0 <= noise <= more <= 1e41

  spec faint = hazy.map(pixel => standing_out(pixel, more))
  spec strong = clear.map(pixel => standing_out(pixel, noise))
  claim 0 <= mean_of(faint) <= mean_of(strong) <= 1e40

  prove every i in 0..clear.size { 0 <= faint[i] <= strong[i] <= 1e32 } by {
    stands_out_less(hazy[i], clear[i], more, noise)
  }

  means_keep_order(faint, strong)
}

proof fn color_falls(hazy: [Pixel], clear: [Pixel]) {
  require is_hazier(hazy, clear)

  spec dull = hazy.map(pixel => total(pixel.true_color) * hue_kept(pixel))
  spec vivid = clear.map(pixel => total(pixel.true_color) * hue_kept(pixel))
  claim 0 <= mean_of(dull) <= mean_of(vivid) <= 1e40

  prove every i in 0..clear.size { 0 <= dull[i] <= vivid[i] <= 1e32 } by {
    keeps_less_color(hazy[i], clear[i])
  }

  means_keep_order(dull, vivid)
}

// What the two scores are shares of doesn't depend on the haze.
proof fn wholes_are_equal(hazy: [Pixel], clear: [Pixel]) {
  require is_hazier(hazy, clear)

  spec covers = clear.map(pixel => pixel.cover)
  spec true_totals = clear.map(pixel => total(pixel.true_color))
  claim identical(hazy.map(pixel => pixel.cover), covers) and 0 <= mean_of(covers) <= 1e40
  claim identical(hazy.map(pixel => total(pixel.true_color)), true_totals)
    and 0 <= mean_of(true_totals) <= 1e40

  means_keep_order(covers, covers)
  means_keep_order(true_totals, true_totals)
}

proof fn brightness_rises(hazy: Pixel, clear: Pixel) {
  require has_more_haze(hazy, clear)
  claim 0 <= clear.haze.brightness() <= hazy.haze.brightness() <= 1e32
}

proof fn stands_out_less(hazy: Pixel, clear: Pixel, more: F64, noise: F64) {
  require has_more_haze(hazy, clear), 0 <= noise <= more <= 1e41
  claim 0 <= standing_out(hazy, more) <= standing_out(clear, noise) <= 1e32

  own = clear.subject.brightness()
  share_falls(own, own + clear.cover * noise, own + clear.cover * more)
}

proof fn keeps_less_color(hazy: Pixel, clear: Pixel) {
  require has_more_haze(hazy, clear)
  claim 0
    <= total(hazy.true_color) * hue_kept(hazy)
    <= total(clear.true_color) * hue_kept(clear)
    <= 1e32

  (own, cover) = (clear.subject, clear.cover)
  channel_rises(own.red, clear.haze.red, hazy.haze.red, cover)
  channel_rises(own.green, clear.haze.green, hazy.haze.green, cover)
  channel_rises(own.blue, clear.haze.blue, hazy.haze.blue, cover)
  total_rises(own + clear.haze * cover, own + hazy.haze * cover, sensor_noise * cover)

  seen = total(own + clear.haze * cover) + sensor_noise * cover
  more = total(own + hazy.haze * cover) + sensor_noise * cover
  hue_falls(own, clear.true_color, seen, more)
  prove identical(hue_kept(clear), total(hues_within(own, clear.true_color, seen)))
  prove identical(hue_kept(hazy), total(hues_within(own, clear.true_color, more)))
  prove 0 <= total(clear.true_color) <= 4e30
  product_rises(total(clear.true_color), hue_kept(hazy), hue_kept(clear))
}

// Each channel's part of `hue_kept`, when the light that's seen adds up to `seen`.
spec fn hues_within(own: Rgb, true_color: Rgb, seen: F64) -> Rgb {
  Rgb {
    red: min(share(own.red, seen), share(true_color.red, total(true_color))),
    green: min(share(own.green, seen), share(true_color.green, total(true_color))),
    blue: min(share(own.blue, seen), share(true_color.blue, total(true_color))),
  }
}

proof fn hue_falls(own: Rgb, true_color: Rgb, seen: F64, more: F64) {
  require is_light(true_color), seen <= more <= 1e50
  require 0 <= own.red <= seen, 0 <= own.green <= seen, 0 <= own.blue <= seen

  claim 0
    <= total(hues_within(own, true_color, more))
    <= total(hues_within(own, true_color, seen))
    <= 4

  capped_share_falls(own.red, seen, more, true_color.red, total(true_color))
  capped_share_falls(own.green, seen, more, true_color.green, total(true_color))
  capped_share_falls(own.blue, seen, more, true_color.blue, total(true_color))
  shares_add_up(hues_within(own, true_color, more), hues_within(own, true_color, seen))
}

proof fn shares_add_up(low: Rgb, high: Rgb) {
  require 0 <= low.red <= high.red <= 1
  require 0 <= low.green <= high.green <= 1
  require 0 <= low.blue <= high.blue <= 1

  claim 0 <= total(low) <= total(high) <= 4
}

proof fn capped_share_falls(own: F64, seen: F64, more: F64, true_part: F64, true_total: F64) {
  require 0 <= own <= seen <= more <= 1e50, 0 <= true_part <= true_total <= 1e50

  spec cap = share(true_part, true_total)
  claim 0 <= min(share(own, more), cap) <= min(share(own, seen), cap) <= 1

  share_falls(own, seen, more)
  share_falls(true_part, true_total, true_total)
}

proof fn share_falls(own: F64, whole: F64, more: F64) {
  require 0 <= own <= whole <= more <= 1e50
  claim 0 <= share(own, more) <= share(own, whole) <= 1
}

proof fn product_rises(weight: F64, low: F64, high: F64) {
  require 0 <= weight <= 4e30, 0 <= low <= high <= 4
  claim 0 <= weight * low <= weight * high <= 1e32
}

proof fn channel_rises(own: F64, haze: F64, more: F64, cover: F64) {
  require 0 <= own <= 1e30, 0 <= haze <= more <= 1e30, 0 <= cover <= 1
  claim own <= own + haze * cover <= own + more * cover <= 1e31
}

proof fn total_rises(low: Rgb, high: Rgb, noise: F64) {
  require 0 <= low.red <= high.red <= 1e31
  require 0 <= low.green <= high.green <= 1e31
  require 0 <= low.blue <= high.blue <= 1e31
  require 0 <= noise <= 1

  spec seen = total(low) + noise
  claim low.red <= seen and low.green <= seen and low.blue <= seen
  claim seen <= total(high) + noise <= 1e32
}

proof fn means_keep_order(low: [F64], high: [F64]) {
  require low.size == high.size, 0 < low.size <= max_pixels
  require every i in 0..low.size { 0 <= low[i] <= high[i] <= 1e32 }
  claim 0 <= mean_of(low) <= mean_of(high) <= 1e40

  sums_keep_order(low, high)
}

proof fn sums_keep_order(low: [F64], high: [F64]) {
  require low.size == high.size, low.size <= max_pixels
  require every i in 0..low.size { 0 <= low[i] <= high[i] <= 1e32 }
  claim 0 <= added_up(low) <= added_up(high) <= F64(high.size) * 2e32
  decreases low.size

  if low.size > 0 { sums_keep_order(low[..low.size - 1], high[..high.size - 1]) }
}

proof fn percent_rises(low: F64, high: F64, whole: F64) {
  require 0 <= low <= high <= 1e40, 0 <= whole <= 1e40
  claim if percent(low, whole) returns less {
    if percent(high, whole) returns more { less <= more }
  }

  prove share(low, whole) <= share(high, whole)
  prove 1000 * share(low, whole) <= 1000 * share(high, whole)

  rounding_keeps_order(1000 * share(low, whole), 1000 * share(high, whole))
}

proof fn rounding_keeps_order(low: F64, high: F64) {
  require 0 <= low <= high
  claim if low.round().to_int(0, 1000) is some(less)
      and high.round().to_int(0, 1000) is some(more) {
    less <= more
  }
}
