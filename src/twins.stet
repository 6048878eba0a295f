// Mirrored lamps, each of which has a twin on the other side of the camera.
import ./plan { Lamp, Offset }

// A lamp that was written, or its twin. `index` is the written one's position in its arrangement.
pub data Shining { lamp: Lamp, index: Int, is_twin: Bool }

// What a message calls it.
pub fn Shining.label(self) -> Text {
  if @is_twin { "the twin of lamps[{@index}]" } else { "lamps[{@index}]" }
}

// All the lamps that shine, with each mirrored one written out as itself and then its twin.
// A twin keeps its lamp's reach, since the same places are allowed to it.
pub fn with_twins(lamps: [Lamp]) -> List<Shining> {
  claim identical(lamps_of(result), written_out(lamps))

  var all = List<Shining>()
  for index, lamp in lamps {
    single = Lamp { ..lamp, mirror: false }
    all.push(Shining { lamp: single, index, is_twin: false })
    if lamp.mirror {
      twin = Lamp { ..single, at: flipped(lamp.at), aim: flipped(lamp.aim) }
      all.push(Shining { lamp: twin, index, is_twin: true })
    }
  }

  all
}

pub spec fn lamps_of(all: [Shining]) -> [Lamp] { all.map(shining => shining.lamp) }

// The lamps as their owner would type them if there were no `mirror`.
pub spec fn written_out(lamps: [Lamp]) -> [Lamp] {
  // Every lamp is there, and a twin is no higher than the lamp that was written.
  claim every lamp in lamps {
    any one in result { identical(one, Lamp { ..lamp, mirror: false }) }
  }

  claim every one in result {
    not one.mirror and any lamp in lamps { one.at[1] == lamp.at[1] }
  }

  last = lamps.last() else return []
  earlier = written_out(lamps[..lamps.size - 1])
  if not last.mirror { return earlier + [last] }
  earlier + [Lamp { ..last, mirror: false }, twin_of(last)]
}

pub spec fn twin_of(lamp: Lamp) -> Lamp {
  // Only left and right are swapped, and nothing is lost to rounding.
  claim result.at == [-lamp.at[0], lamp.at[1], lamp.at[2]]
  claim result.aim == [-lamp.aim[0], lamp.aim[1], lamp.aim[2]]

  Lamp {
    ..lamp,
    at: [0 - lamp.at[0], lamp.at[1], lamp.at[2]],
    aim: [0 - lamp.aim[0], lamp.aim[1], lamp.aim[2]],
    mirror: false,
  }
}

// A lamp is written out in the same way wherever it's listed.
pub proof fn written_out_joins(first: [Lamp], second: [Lamp]) {
  claim identical(written_out(first + second), written_out(first) + written_out(second))

  if second.size > 0 { written_out_joins(first, second[..second.size - 1]) }
}

// Subtracting leaves a 0 as it would be typed, where negating would make it -0.
fn flipped(point: [Offset; 3]) -> [Offset; 3] { [0 - point[0], point[1], point[2]] }
