// The contact sheet, as an SVG file. Each part is drawn from its own top left corner.
import codec
import markup
import unicode
import ./picture { Picture }
import ./plan { Dive }
import ./png
import ./report
import ./study { Shot, Study }

const margin = 30
const gap = 18
const columns = 3
const shot_width = 480
const shot_height = 320
const caption_height = 96
const heading_height = 110
const sheet_width = 2 * margin + columns * shot_width + (columns - 1) * gap

const ink = "#e9f1f5"
const faint_ink = "#93a7b3"
const gold = "#ffcf5a"
const card = "#15232d"

pub fn of(dive: Dive, study: Study) -> Text {
  row_height = shot_height + caption_height + gap
  var parts: List<Html> = [moved(margin, margin, heading(dive, study))]
  for index, shot in study.shots {
    x = margin + index % columns * (shot_width + gap)
    y = margin + heading_height + index / columns * row_height
    parts.push(moved(x, y, shot_card(shot, index == study.recommended)))
  }

  height = 2 * margin + heading_height + study.shots.size.ceil_div(columns) * row_height
  sheet: Html = """
    <svg xmlns="http://www.w3.org/2000/svg" width="{sheet_width}" height="{height}" viewBox="0 0 {sheet_width} {height}" font-family="Helvetica, Arial, sans-serif">
    <rect width="100%" height="100%" fill="#0a131a"/>
    {parts}</svg>

    """

  sheet.xml()
}

fn heading(dive: Dive, study: Study) -> Html {
  water =
    "{dive.depth} m deep · {dive.distance} m from the camera · murkiness {dive.murkiness} of 10"
  Html.join([
    label(0, 26, 30, ink, "Color at Depth"),
    label(0, 56, 16, faint_ink, "{water} · {dive.daylight} lux of daylight at the surface"),
    label(0, 90, 20, gold, report.recommendation(study)),
  ])
}

fn shot_card(shot: Shot, is_recommended: Bool) -> Html {
  height = shot_height + caption_height
  scores = shot.scores
  color = if is_recommended { gold } else { ink }
  var parts: List<Html> = [
    "<rect width='{shot_width}' height='{height}' fill='{card}'/>",
    image(shot.picture, shot_width, shot_height),
    label(14, shot_height + 28, 18, color, unicode.truncate(shot.arrangement.name, 32)),
    label(14, shot_height + 57, 22, color, "Contrast {scores.contrast}"),
    label(14, shot_height + 82, 15, faint_ink, "Color kept {scores.color}% · Haze {scores.haze}%"),
  ]

  if is_recommended {
    parts.push("""
      <rect width="{shot_width}" height="{height}" fill="none" stroke="{gold}" stroke-width="4"/>
      <rect width="142" height="28" fill="{gold}"/>
      """)
    parts.push(label(10, 19, 14, card, "RECOMMENDED"))
  }

  Html.join(parts)
}

fn image(picture: Picture, width: Int, height: Int) -> Html {
  address = Url.picture("data:image/png;base64,{codec.base64(png.encode(picture))}")
    else panic("a PNG's data is a picture's address")
  "<image width='{width}' height='{height}' preserveAspectRatio='none' href='{address}'/>\n"
}

fn label(x: Int, y: Int, size: Int, color: Str, text: Str) -> Html {
  "<text x='{x}' y='{y}' font-size='{size}' fill='{color}'>{text}</text>\n"
}

fn moved(x: Int, y: Int, part: Html) -> Html { "<g transform='translate({x} {y})'>\n{part}</g>\n" }
