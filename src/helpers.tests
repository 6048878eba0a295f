// Helpers that several modules' tests share.
import colors
import ./lighting { Beam }
import ./plan { Blob, Dive, Lamp, Length, Paint, Problem }
import ./space { Vec3 }
import ./spectrum { Rgb, Spectrum }

// Ranges for generated values.
pub type Meters = F64 where 0.5 <= it <= 20
pub type Nits = F64 where 0 <= it <= 1e6

pub const white = colors.rgb(255, 255, 255)

pub fn paint_of(bytes: [u8; 3]) -> Paint { colors.rgb(bytes[0], bytes[1], bytes[2]) }

pub fn rgb(levels: [F64]) -> Rgb { Rgb { red: levels[0], green: levels[1], blue: levels[2] } }

pub fn ball(radius: Length) -> Blob {
  Blob { at: [0, 0, 0], radii: [radius, radius, radius], color: white }
}

pub fn night_dive() -> Dive {
  Dive { depth: 10, murkiness: 3, distance: 1.5, daylight: 0, blobs: [ball(0.2)] }
}

pub fn beam_of(lamp: Lamp, camera: Vec3) -> Beam {
  Beam.of(lamp, camera) else panic("the lamp is aimed away from itself")
}

// The message that an attempt is refused with, or none if it isn't refused.
pub fn problem_with<T>(attempt: fn() -> T fails Problem) -> Text? {
  _ = attempt() catch problem { return problem.message }
  none
}

// The refusal of an arrangement that has a reach, when the subject doesn't show at width 60.
pub fn cannot_tune(name: Str) -> Text {
  "\"{name}\" has a reach, but tuning needs the subject to show at width 60, and it doesn't. It can be scored without the reach"
}

pub fn bands(light: Spectrum) -> [F64; 6] {
  [light.violet, light.blue, light.green, light.yellow, light.orange, light.red]
}

// Whether each band is within `share` of what's expected. A NaN is never close.
pub fn is_close(actual: Spectrum, expected: Spectrum, share: F64 = 1e-9) -> Bool {
  for band, wanted in bands(expected) {
    if not bands(actual)[band].is_near(wanted, wanted.abs() * share) { return false }
  }

  true
}
