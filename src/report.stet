// The table of scores that the command prints, the places that tuning found, and any warnings.
import unicode
import ./plan { Offset }
import ./study { Shot, Study }

pub fn of(study: Study) -> Text {
  claim result.ends_with("\n{recommendation(study)}\n")

  var rows: List<List<Text>> = [["Arrangement", "Contrast", "Color kept", "Haze"]]
  for shot in study.shots {
    scores = shot.scores
    rows.push([shot.arrangement.name, "{scores.contrast}", "{scores.color}%", "{scores.haze}%"])
  }

  var text = unicode.format_table(rows, [:left, :right, :right, :right])
  for shot in study.shots {
    if not shot.is_tuned { continue }
    text.add("\n{shot.arrangement.name}:\n")
    for (at, aim) in figures(shot) { text.add("  {at} {aim}\n") }
  }

  warnings = study.shots.flat_map(shot => warnings_for(shot))
  if not warnings.is_empty() { text.add("\n{warnings.join("\n")}\n") }

  "{text}\n{recommendation(study)}\n"
}

fn warnings_for(shot: Shot) -> List<Text> {
  shot.lamps_in_picture.map(index => {
    "Warning: lamps[{index}] of \"{shot.arrangement.name}\" would be in the picture."
  })
}

// A tuned shot's line for each movable lamp, in two halves, since a card is too narrow for it.
pub fn figures(shot: Shot) -> List<(Text, Text)> {
  if not shot.is_tuned { return [] }
  var lines = List<(Text, Text)>()
  for index, lamp in shot.arrangement.lamps {
    if not lamp.is_movable() { continue }
    lines.push(("lamps[{index}]: \"at\": {as_typed(lamp.at)},", "\"aim\": {as_typed(lamp.aim)}"))
  }

  lines
}

// A plan may have -0, and adding 0 drops its sign.
fn as_typed(point: [Offset; 3]) -> Text {
  "[{point.map(offset => (offset + 0).to_fixed(2)).join(", ")}]"
}

pub fn recommendation(study: Study) -> Text {
  // It names the shot that Study's claims are about.
  spec shot = study.shots[study.recommended]
  claim result == "Recommended: {shot.arrangement.name} (contrast {shot.scores.contrast})"

  "Recommended: {study.best().arrangement.name} (contrast {study.best().scores.contrast})"
}
