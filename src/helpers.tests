// Helpers that several modules' tests share.
import colors
import ./plan { Blob, Dive, Length }
import ./spectrum { Spectrum }

pub const white = colors.rgb(255, 255, 255)

pub fn ball(radius: Length) -> Blob {
  Blob { at: [0, 0, 0], radii: [radius, radius, radius], color: white }
}

pub fn night_dive() -> Dive {
  Dive { depth: 10, murkiness: 3, distance: 1.5, daylight: 0, blobs: [ball(0.2)] }
}

pub fn bands(light: Spectrum) -> [F64; 6] {
  [light.violet, light.blue, light.green, light.yellow, light.orange, light.red]
}

// Whether each band is within `share` of what's expected. A NaN is never close.
pub fn is_close(actual: Spectrum, expected: Spectrum, share: F64 = 1e-9) -> Bool {
  for band, wanted in bands(expected) {
    if not bands(actual)[band].is_near(wanted, wanted.abs() * share) { return false }
  }

  true
}
