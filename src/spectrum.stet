// Light as six bands of the spectrum, and how a camera turns those into red, green and blue.
import colors { Color }

// An amount of light in each band, or the share of each band that something lets through. The bands
// are centered on 430, 475, 520, 560, 600 and 650 nm.
pub data Spectrum { violet: F64, blue: F64, green: F64, yellow: F64, orange: F64, red: F64 }
pub Spectrum is vector

// Linear light in a camera's three channels.
pub data Rgb { red: F64, green: F64, blue: F64 }
pub Rgb is vector

pub const dark = Spectrum.flat(0)

pub fn Spectrum.flat(level: F64) -> Spectrum {
  Spectrum { violet: level, blue: level, green: level, yellow: level, orange: level, red: level }
}

// Spreads each channel over the two bands that a camera reads it from, so that a color under white
// light, with no water in the way, is photographed as itself.
pub fn Spectrum.of(color: Color) -> Spectrum {
  red = to_linear(color.red())
  green = to_linear(color.green())
  blue = to_linear(color.blue())
  Spectrum { violet: blue, blue, green, yellow: green, orange: red, red }
}

pub fn Spectrum.times(self, other: Spectrum) -> Spectrum {
  Spectrum {
    violet: @violet * other.violet,
    blue: @blue * other.blue,
    green: @green * other.green,
    yellow: @yellow * other.yellow,
    orange: @orange * other.orange,
    red: @red * other.red,
  }
}

pub fn Spectrum.map(self, f: fn(F64) -> F64) -> Spectrum {
  Spectrum {
    violet: f(@violet),
    blue: f(@blue),
    green: f(@green),
    yellow: f(@yellow),
    orange: f(@orange),
    red: f(@red),
  }
}

pub fn Spectrum.to_rgb(self) -> Rgb {
  Rgb { red: (@orange + @red) / 2, green: (@green + @yellow) / 2, blue: (@violet + @blue) / 2 }
}

// How bright this looks to a person. White of level 1 has a brightness of 1.
pub fn Rgb.brightness(self) -> F64 { 0.2126 * @red + 0.7152 * @green + 0.0722 * @blue }

// A channel above 1 is clipped, as on a screen.
pub fn Rgb.to_color(self) -> Color { colors.rgb(to_byte(@red), to_byte(@green), to_byte(@blue)) }

fn to_linear(byte: u8) -> F64 { colors.srgb_to_linear(F64(byte) / 255) }

fn to_byte(light: F64) -> u8 {
  u8((colors.linear_to_srgb(light) * 255).round().to_int_clamped(0, 255))
}

test "with no water in the way, a color is photographed as itself" (red: u8, green: u8, blue: u8) {
  color = colors.rgb(red, green, blue)
  expect Spectrum.of(color).to_rgb().to_color() == color
}

expect Spectrum.flat(1).to_rgb().brightness().is_near(1, 1e-12)
