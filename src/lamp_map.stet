// A small map of an arrangement from above, with the camera at the foot and the subject over it.
import markup
import ./plan { Arrangement, Lamp }
import ./twins { with_twins }

pub const width = 150
pub const height = 96

const padding = 10

// Places in meters from the camera are drawn at `scale` pixels a meter, with `middle` in the
// middle.
pub type LampMap { distance: F64, middle: F64, scale: F64 }

// One scale that fits every arrangement, so that their maps can be compared.
pub fn LampMap.new(distance: F64, arrangements: [Arrangement]) -> LampMap {
  var side = 0.0, near = 0.0, far = distance
  for arrangement in arrangements {
    for shining in with_twins(arrangement.lamps) {
      [right, _, away] = shining.lamp.at
      side = max(side, right.abs())
      near = min(near, away)
      far = max(far, away)
    }
  }

  across = F64(width - 2 * padding)
  down = F64(height - 2 * padding)
  meters_per_pixel = max(2 * side / across, (far - near) / down)
  LampMap { distance, middle: (near + far) / 2, scale: 1 / meters_per_pixel }
}

pub fn LampMap.draw(self, lamps: [Lamp]) -> Html {
  (x, camera_y) = @place(0, 0)
  (_, subject_y) = @place(0, @distance)
  marks = with_twins(lamps).map(shining => @draw_lamp(shining.lamp))
  """
    <svg width="{width}" height="{height}">
    <rect x="{x - 6}" y="{camera_y - 3}" width="12" height="8" rx="2" fill="#93a7b3"/>
    <ellipse cx="{x}" cy="{subject_y}" rx="9" ry="4" fill="#ff7a59"/>
    {marks}</svg>
    """
}

fn LampMap.place(self, right: F64, away: F64) -> (F64, F64) {
  x = F64(width) / 2 + right * @scale
  y = F64(height) / 2 - (away - @middle) * @scale
  (x.round_to(1), y.round_to(1))
}

fn LampMap.draw_lamp(self, lamp: Lamp) -> Html {
  (x, y) = @place(lamp.at[0], lamp.at[2])
  bulb: Html = "<circle cx='{x}' cy='{y}' r='3' fill='#ffe9a8'/>"
  (right, away) = (lamp.aim[0] - lamp.at[0], @distance + lamp.aim[2] - lamp.at[2])
  rise = lamp.aim[1] - lamp.at[1]
  half = (lamp.beam / 2).to_radians()

  // A beam that takes in straight up or straight down spreads all around its lamp on the map.
  if right.hypot(away).atan2(rise.abs()) <= half {
    return "<circle cx='{x}' cy='{y}' r='14' fill='#ffe9a8' opacity='0.2'/>{bulb}"
  }

  heading = right.atan2(away).to_degrees().round_to(1)
  length = (right.hypot(away) * @scale).round_to(1)
  (side, ahead) = ((length * half.sin()).round_to(1), (length * half.cos()).round_to(1))
  wedge = "M0 0L{-side} {-ahead}A{length} {length} 0 0 1 {side} {-ahead}Z"
  "<path transform='translate({x} {y}) rotate({heading})' d='{wedge}' fill='#ffe9a8' opacity='0.2'/>{bulb}"
}
