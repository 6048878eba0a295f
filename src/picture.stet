// Developing an exposure into a picture, as a camera on automatic would, with no white balance.
import colors { Color }
import ./exposure { Exposure }
import ./scores { sensor_noise }
import ./spectrum { Rgb }

// The camera can't turn light that's dimmer than this, in nits, all the way up to white.
const dimmest_white = 20 * sensor_noise

// Above this level, highlights are squeezed so that they don't clip harshly.
const shoulder = 0.7

// The pixels run in rows from the top left.
pub data Picture { width: Int, height: Int, pixels: List<Color> }

pub fn Picture.develop(exposure: Exposure) -> Picture {
  claim result.width == exposure.width and result.height == exposure.height
  claim result.pixels.size == exposure.pixels.size

  white = white_level(exposure)
  pixels = exposure.pixels.map(pixel => squeeze((pixel.subject + pixel.haze) / white).to_color())
  Picture { width: exposure.width, height: exposure.height, pixels }
}

// The true colors that Color kept is measured against, on black. No light or metering enters.
pub fn Picture.of_true_colors(exposure: Exposure) -> Picture {
  pixels = exposure.pixels.map(pixel => pixel.true_color.to_color())
  Picture { width: exposure.width, height: exposure.height, pixels }
}

// Meters for all but the brightest tenth of the subject, unless that would wash out the water.
fn white_level(exposure: Exposure) -> F64 {
  var levels =
    exposure.pixels.filter(pixel => pixel.cover > 0).map(pixel => peak(pixel.subject + pixel.haze))
  levels.sort_by(level => level)
  subject = if levels.is_empty() { 0.0 } else { levels[levels.size * 9 / 10] / shoulder }
  max(max(subject, 2 * exposure.mean(pixel => peak(pixel.haze))), dimmest_white)
}

fn peak(light: Rgb) -> F64 { max(light.red, max(light.green, light.blue)) }

// The three channels are dimmed together, so that a highlight keeps its color.
fn squeeze(light: Rgb) -> Rgb {
  level = peak(light)
  if level <= shoulder { return light }
  squeezed = shoulder + (1 - shoulder) * ((level - shoulder) / (1 - shoulder)).tanh()
  light * (squeezed / level)
}
