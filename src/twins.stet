// Mirrored lamps, each of which has a twin on the other side of the camera.
import ./plan { Arrangement, Lamp, Offset }

// All the lamps that shine, with each mirrored one written out as itself and then its twin.
// A twin keeps its lamp's reach, since the same places are allowed to it.
pub fn with_twins(lamps: [Lamp]) -> List<Lamp> {
  claim identical(result, written_out(lamps))

  var all = List<Lamp>()
  for lamp in lamps {
    single = Lamp { ..lamp, mirror: false }
    all.push(single)
    if lamp.mirror {
      all.push(Lamp { ..single, at: flipped(lamp.at), aim: flipped(lamp.aim) })
    }
  }

  all
}

// The lamps as their owner would type them if there were no `mirror`.
pub spec fn written_out(lamps: [Lamp]) -> [Lamp] {
  // Every lamp is there, and a twin is no higher than the lamp that was written.
  claim every lamp in lamps {
    any one in result { identical(one, Lamp { ..lamp, mirror: false }) }
  }

  claim every one in result {
    not one.mirror and any lamp in lamps { one.at[1] == lamp.at[1] }
  }

  last = lamps.last() else return []
  earlier = written_out(lamps[..lamps.size - 1])
  if not last.mirror { return earlier + [last] }
  earlier + [Lamp { ..last, mirror: false }, twin_of(last)]
}

pub spec fn twin_of(lamp: Lamp) -> Lamp {
  // Only left and right are swapped, and nothing is lost to rounding.
  claim result.at == [-lamp.at[0], lamp.at[1], lamp.at[2]]
  claim result.aim == [-lamp.aim[0], lamp.aim[1], lamp.aim[2]]

  Lamp {
    ..lamp,
    at: [0 - lamp.at[0], lamp.at[1], lamp.at[2]],
    aim: [0 - lamp.aim[0], lamp.aim[1], lamp.aim[2]],
    mirror: false,
  }
}

// A lamp is written out in the same way wherever it's listed.
pub proof fn written_out_joins(first: [Lamp], second: [Lamp]) {
  claim identical(written_out(first + second), written_out(first) + written_out(second))

  if second.size > 0 { written_out_joins(first, second[..second.size - 1]) }
}

// Subtracting leaves a 0 as it would be typed, where negating would make it -0.
fn flipped(point: [Offset; 3]) -> [Offset; 3] { [0 - point[0], point[1], point[2]] }

// What a message calls the lamp at this position in `with_twins`. Only written lamps are numbered.
pub fn label_of(arrangement: Arrangement, position: Int) -> Text {
  var labels = List<Text>()
  for index, lamp in arrangement.lamps {
    labels.push("lamps[{index}]")
    if lamp.mirror { labels.push("the twin of lamps[{index}]") }
  }

  labels[position]
}
