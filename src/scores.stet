// What an exposure is worth to the photographer, and which of several is best.
part proofs/scores

import ./exposure { Exposure, Pixel, added_up }
import ./spectrum { Rgb }

// Light this dim, in nits, is lost in the sensor's noise, even in water with no haze at all.
pub const sensor_noise = 0.01

// A score is rounded once, here, so the number that's compared is the number that's printed.
pub type Percent = Decimal(1) where 0 <= it <= 100

pub data Scores {
  contrast: Percent,  // how well the subject's own light stands out from the frame's haze
  color: Percent,     // how much of its true hues its own light shows through the haze
  haze: Percent,      // how much of the light that seems to come from it is really haze
}

// Returns none if the subject isn't in any pixel.
pub fn Scores.of(exposure: Exposure) -> Scores? {
  // However bright the haze, a subject that sends no light of its own keeps none of its color.
  claim if result is some(scores) and exposure.pixels.all(pixel => is_unlit(pixel)) {
    scores.color == 0
  }

  cover = exposure.mean(pixel => pixel.cover)
  if cover == 0 { return none }

  // Each part of the subject counts alike, so one hot spot can't make up for a dark remainder.
  noise = exposure.mean(pixel => pixel.haze.brightness()) + sensor_noise
  contrast = exposure.mean(pixel => standing_out(pixel, noise))

  true_total = exposure.mean(pixel => total(pixel.true_color))
  color = exposure.mean(pixel => total(pixel.true_color) * hue_kept(pixel))
  prove if exposure.pixels.all(pixel => is_unlit(pixel)) { is_nothing(color) } by {
    unlit_adds_no_color(exposure.pixels)
  }

  proof nothing_is_no_percent(color, true_total)

  veil = exposure.mean(pixel => pixel.cover * pixel.haze.brightness())
  own = exposure.mean(pixel => pixel.subject.brightness())
  Scores {
    contrast: percent(contrast, cover),
    color: percent(color, true_total),
    haze: percent(veil, veil + own),
  }
}

// The subject sends no light here. It may have any true color, none of which is negative.
spec fn is_unlit(pixel: Pixel) -> Bool {
  pixel.subject == Rgb { red: 0, green: 0, blue: 0 }
    and pixel.true_color.red >= 0
    and pixel.true_color.green >= 0
    and pixel.true_color.blue >= 0
}

// With the subject's own light unchanged, more haze, of any color and in any pixels, never raises
// Contrast or Color kept.
pub proof fn haze_never_earns_a_score(hazy: Exposure, clear: Exposure) {
  require is_hazier(hazy.pixels, clear.pixels)

  claim if Scores.of(hazy) returns some(worse) {
    if Scores.of(clear) returns some(better) {
      worse.contrast <= better.contrast and worse.color <= better.color
    }
  }

  (thick, thin) = (hazy.pixels, clear.pixels)
  wholes_are_equal(thick, thin)
  noise_rises(thick, thin)
  contrast_falls(thick, thin, noise_in(thick), noise_in(thin))
  percent_rises(
    mean_of(thick.map(pixel => standing_out(pixel, noise_in(thick)))),
    mean_of(thin.map(pixel => standing_out(pixel, noise_in(thin)))),
    mean_of(thin.map(pixel => pixel.cover)),
  )

  color_falls(thick, thin)
  percent_rises(
    mean_of(thick.map(pixel => total(pixel.true_color) * hue_kept(pixel))),
    mean_of(thin.map(pixel => total(pixel.true_color) * hue_kept(pixel))),
    mean_of(thin.map(pixel => total(pixel.true_color))),
  )
}

// This is more than the widest picture has.
const max_pixels = 10_000_000

spec fn is_hazier(hazy: [Pixel], clear: [Pixel]) -> Bool {
  0 < clear.size <= max_pixels
    and hazy.size == clear.size
    and every index, pixel in clear { has_more_haze(hazy[index], pixel) }
}

// The two differ only in their haze, and the first has at least as much in each channel.
spec fn has_more_haze(hazy: Pixel, clear: Pixel) -> Bool {
  opaque

  identical(hazy, Pixel { ..clear, haze: hazy.haze })
    and hazy.haze.red >= clear.haze.red
    and hazy.haze.green >= clear.haze.green
    and hazy.haze.blue >= clear.haze.blue
    and is_light(clear.subject)
    and is_light(clear.haze)
    and is_light(hazy.haze)
    and is_light(clear.true_color)
    and 0 <= clear.cover <= 1
}

// The limit is far beyond the light of any lamp that a plan may have.
spec fn is_light(light: Rgb) -> Bool {
  0 <= light.red <= 1e30 and 0 <= light.green <= 1e30 and 0 <= light.blue <= 1e30
}

// The position of the highest score, or of the first of them in a tie.
pub fn first_best(scores: [Percent]) -> Int {
  require not scores.is_empty()

  claim 0 <= result < scores.size
  claim every score in scores { score <= scores[result] }
  claim every earlier in 0..result { scores[earlier] < scores[result] }

  var best = 0
  for index, score in scores {
    if score > scores[best] { best = index }
  }

  best
}

// What a pixel adds to the contrast, from 0 up to its cover.
fn standing_out(pixel: Pixel, noise: F64) -> F64 {
  own = pixel.subject.brightness()
  pixel.cover * share(own, own + pixel.cover * noise)
}

// How much of the true mix of red, green and blue the subject's own light supplies, from 0 to 1.
// Each channel is a share of all the light that's seen, so haze can only dilute it.
fn hue_kept(pixel: Pixel) -> F64 {
  own = pixel.subject
  seen_total = total(own + pixel.haze * pixel.cover) + sensor_noise * pixel.cover
  true_total = total(pixel.true_color)
  red = min(share(own.red, seen_total), share(pixel.true_color.red, true_total))
  green = min(share(own.green, seen_total), share(pixel.true_color.green, true_total))
  blue = min(share(own.blue, seen_total), share(pixel.true_color.blue, true_total))
  red + green + blue
}

fn total(light: Rgb) -> F64 { light.red + light.green + light.blue }

// A share of nothing is 0.
fn share(part: F64, whole: F64) -> F64 {
  if whole == 0 { 0 } else { part / whole }
}

fn percent(part: F64, whole: F64) -> Percent {
  tenths = (1000 * share(part, whole)).round().to_int(0, 1000) else panic("a share is 0 to 1")
  Percent.units(tenths)
}
