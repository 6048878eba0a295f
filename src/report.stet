// The table of scores that the command prints.
import unicode
import ./study { Study }

pub fn of(study: Study) -> Text {
  claim result.ends_with("\n{recommendation(study)}\n")

  var rows: List<List<Text>> = [["Arrangement", "Contrast", "Color kept", "Haze"]]
  for shot in study.shots {
    scores = shot.scores
    rows.push([shot.arrangement.name, "{scores.contrast}", "{scores.color}%", "{scores.haze}%"])
  }

  "{unicode.format_table(rows, [:left, :right, :right, :right])}\n{recommendation(study)}\n"
}

pub fn recommendation(study: Study) -> Text {
  // It names the shot that Study's claims are about.
  spec shot = study.shots[study.recommended]
  claim result == "Recommended: {shot.arrangement.name} (contrast {shot.scores.contrast})"

  "Recommended: {study.best().arrangement.name} (contrast {study.best().scores.contrast})"
}
