// What sea water does to light. Lengths are in meters, and rates are per meter.
import ./spectrum { Spectrum }

pub type Depth = F64 where 0 <= it <= 11_000, "must be 0 to 11000 meters"
pub type Murkiness = F64 where 0 <= it <= 10, "must be 0 to 10"

// Pure water, after Pope and Fry (1997). It swallows red some thirty times as fast as blue.
const pure_absorption = Spectrum {
  violet: 0.005,
  blue: 0.011,
  green: 0.041,
  yellow: 0.062,
  orange: 0.222,
  red: 0.34,
}

// What each point of murkiness adds. Plankton and silt take the blues, so murky water is green.
const murk_absorption = Spectrum {
  violet: 0.04,
  blue: 0.022,
  green: 0.008,
  yellow: 0.004,
  orange: 0.003,
  red: 0.003,
}

const clear_scattering = 0.03
const murk_scattering = 0.1

// Most daylight that's scattered carries on downward. Only this share of it is lost.
const daylight_scattering_loss = 0.08

pub data Water {
  absorption: Spectrum,
  scattering: F64,  // the rate at which specks, large and small, knock light out of a ray
}

pub fn Water.new(murkiness: Murkiness) -> Water {
  Water {
    absorption: pure_absorption + murk_absorption * murkiness,
    scattering: clear_scattering + murk_scattering * murkiness,
  }
}

// The rate at which a ray loses each band.
pub fn Water.fade_rate(self) -> Spectrum { @absorption + Spectrum.flat(@scattering) }

// The share of each band that's still in a ray after it has gone this far.
pub fn Water.left_after(self, meters: F64) -> Spectrum {
  // Each band fades at its own rate.
  claim identical(result, Spectrum {
    violet: @share_left(@absorption.violet, meters),
    blue: @share_left(@absorption.blue, meters),
    green: @share_left(@absorption.green, meters),
    yellow: @share_left(@absorption.yellow, meters),
    orange: @share_left(@absorption.orange, meters),
    red: @share_left(@absorption.red, meters),
  })

  @fade_rate().map(rate => (-rate * meters).exp())
}

// The Beer-Lambert law, for a band that's absorbed at this rate.
spec fn Water.share_left(self, absorption: F64, meters: F64) -> F64 {
  (-(absorption + @scattering) * meters).exp()
}

// The share of each band of daylight that gets down this far.
pub fn Water.daylight_left_at(self, depth: Depth) -> Spectrum {
  @absorption.map(rate => (-(rate + daylight_scattering_loss * @scattering) * depth).exp())
}
