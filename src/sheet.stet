// The contact sheet, as an SVG file. Each part is drawn from its own top left corner.
import codec
import markup
import ./fading { Frame }
import ./lamp_map { LampMap }
import ./lines
import ./picture { Picture }
import ./plan { Dive }
import ./png
import ./report
import ./spectrum { Spectrum }
import ./study { Shot, Study }

const margin = 30
const gap = 18
const columns = 3
const shot_width = 480
const shot_height = 320
const caption_height = lamp_map.height
const heading_height = 110
const frame_width = 231
const frame_height = 154
const strip_height = 272
const sheet_width = 2 * margin + columns * shot_width + (columns - 1) * gap

// The caption and the heading have room for one line of a name, and grow for each further one.
const name_size = 18
const name_spacing = 23
const name_width = shot_width - lamp_map.width - 20  // with some room on either side
const recommendation_size = 20
const recommendation_spacing = 26

// Under its scores and its map, a card has any warning, and then two lines for each tuned lamp.
const warning_size = 15
const warning_height = 28
const figure_size = 15
const figure_spacing = 20
const figures_height = 2 * figure_spacing + 8
const aim_indent = 70

const ink = "#e9f1f5"
const faint_ink = "#93a7b3"
const gold = "#ffcf5a"
const coral = "#ff8f7a"
pub const card = "#15232d"

const footnote = "Each picture but the true colors is exposed for its own subject, with no white balance. The maps show the lamps from above. The bars compare what's left of each band of the spectrum, from violet to red."

pub fn of(dive: Dive, study: Study, by_depth: [Frame], by_distance: [Frame]) -> Text {
  map = LampMap(dive.distance, study.shots.map(shot => shot.arrangement))
  recommendation =
    lines.wrap(report.recommendation(study), recommendation_size, sheet_width - 2 * margin)
  var parts: List<Html> = [moved(margin, margin, heading(dive, recommendation))]
  var top = margin + heading_height + (recommendation.size - 1) * recommendation_spacing
  for first in 0..study.shots.size by columns {
    row = study.shots[first..].first_items(columns)
    names = row.map(shot => lines.wrap(shot.arrangement.name, name_size, name_width))

    // The cards in a row all have room for its longest name, so that their scores line up.
    most_lines = names.map(name => name.size).max() else panic("a row has a shot")
    most_notes = row.map(shot => notes_height(shot)).max() else panic("a row has a shot")
    caption_end = shot_height + caption_height + (most_lines - 1) * name_spacing
    card_height = caption_end + most_notes
    for column, shot in row {
      is_recommended = first + column == study.recommended
      drawn = shot_card(shot, names[column], caption_end, card_height, map, is_recommended)
      parts.push(moved(margin + column * (shot_width + gap), top, drawn))
    }

    top += card_height + gap
  }

  parts.push(moved(margin, top, strip("With depth, by daylight alone", by_depth)))
  distance_strip = strip("With distance, at night under one white lamp", by_distance)
  parts.push(moved(margin, top + strip_height, distance_strip))

  height = top + 2 * strip_height + 2 * margin
  parts.push(label(margin, height - margin, 14, faint_ink, footnote))
  sheet: Html = """
    <svg xmlns="http://www.w3.org/2000/svg" width="{sheet_width}" height="{height}" viewBox="0 0 {sheet_width} {height}" font-family="Helvetica, Arial, sans-serif">
    <rect width="100%" height="100%" fill="#0a131a"/>
    {parts}</svg>

    """

  sheet.xml()
}

fn heading(dive: Dive, recommendation: [Text]) -> Html {
  water =
    "{dive.depth} m deep · {dive.distance} m from the camera · murkiness {dive.murkiness} of 10"
  Html.join([
    label(0, 26, 30, ink, "Color at Depth"),
    label(0, 56, 16, faint_ink, "{water} · {dive.daylight} lux of daylight at the surface"),
    labels(0, 90, recommendation_size, recommendation_spacing, gold, recommendation),
  ])
}

fn shot_card(
  shot: Shot,
  name: [Text],
  caption_end: Int,
  height: Int,
  map: LampMap,
  is_recommended: Bool,
) -> Html {
  scores = shot.scores
  color = if is_recommended { gold } else { ink }
  var parts: List<Html> = [
    "<rect width='{shot_width}' height='{height}' fill='{card}'/>",
    image(shot.picture, shot_width, shot_height),
    labels(14, shot_height + 28, name_size, name_spacing, color, name),
    label(14, caption_end - 39, 22, color, "Contrast {scores.contrast}"),
    label(14, caption_end - 14, 15, faint_ink, "Color kept {scores.color}% · Haze {scores.haze}%"),
    moved(
      shot_width - lamp_map.width,
      caption_end - lamp_map.height,
      map.draw(shot.arrangement.lamps),
    ),
  ]

  var figures_top = caption_end
  if not shot.lamps_in_picture.is_empty() {
    warning = "A lamp would be in the picture"
    parts.push(label(14, caption_end + warning_size, warning_size, coral, warning))
    figures_top += warning_height
  }

  for index, (at, aim) in report.figures(shot) {
    y = figures_top + index * figures_height + figure_size
    parts.push(label(14, y, figure_size, ink, at))
    parts.push(label(14 + aim_indent, y + figure_spacing, figure_size, ink, aim))
  }

  if is_recommended {
    parts.push("""
      <rect width="{shot_width}" height="{height}" fill="none" stroke="{gold}" stroke-width="4"/>
      <rect width="142" height="28" fill="{gold}"/>
      """)
    parts.push(label(10, 19, 14, card, "RECOMMENDED"))
  }

  Html.join(parts)
}

// The room that a card needs under its scores and its map.
fn notes_height(shot: Shot) -> Int {
  figures = report.figures(shot).size * figures_height
  if shot.lamps_in_picture.is_empty() { figures } else { warning_height + figures }
}

fn strip(title: Str, frames: [Frame]) -> Html {
  var parts: List<Html> = [label(0, 32, 20, ink, title)]
  for index, frame in frames {
    parts.push(moved(index * (frame_width + gap), 46, frame_card(frame)))
  }

  Html.join(parts)
}

fn frame_card(frame: Frame) -> Html {
  percent = 100 * frame.left.to_rgb().brightness()
  amount = if percent < 0.1 { "Under 0.1" } else { percent.to_fixed(1) }
  Html.join([
    "<rect width='{frame_width}' height='{frame_height + 60}' fill='{card}'/>",
    image(frame.picture, frame_width, frame_height),
    label(10, frame_height + 23, 15, ink, frame.title),
    label(10, frame_height + 48, 13, faint_ink, "{amount}% of light left"),
    moved(frame_width - 64, frame_height + 50, band_bars(frame.left)),
  ])
}

// The bars stand on y = 0, and the strongest band's is full height.
fn band_bars(left: Spectrum) -> Html {
  bands = [
    (left.violet, "#8f6bff"),
    (left.blue, "#3d9bff"),
    (left.green, "#35d07f"),
    (left.yellow, "#d9e04a"),
    (left.orange, "#ff9a3d"),
    (left.red, "#ff4d4d"),
  ]

  var strongest = F64.smallest_normal(), bars = List<Html>()
  for (share, _) in bands { strongest = max(strongest, share) }
  for index, (share, color) in bands {
    height = 1 + (21 * share / strongest).round()
    bars.push("<rect x='{9 * index}' y='{-height}' width='7' height='{height}' fill='{color}'/>")
  }

  Html.join(bars)
}

fn image(picture: Picture, width: Int, height: Int) -> Html {
  address = Url.picture("data:image/png;base64,{codec.base64(png.encode(picture))}")
    else panic("a PNG's data is a picture's address")
  "<image width='{width}' height='{height}' preserveAspectRatio='none' href='{address}'/>\n"
}

fn label(x: Int, y: Int, size: Int, color: Str, text: Str) -> Html {
  "<text x='{x}' y='{y}' font-size='{size}' fill='{color}'>{text}</text>\n"
}

// Lines of text, one under another. The first stands on `y`.
fn labels(x: Int, y: Int, size: Int, spacing: Int, color: Str, texts: [Text]) -> Html {
  Html.join(List.filled_by(texts.size, n => label(x, y + n * spacing, size, color, texts[n])))
}

fn moved(x: Int, y: Int, part: Html) -> Html { "<g transform='translate({x} {y})'>\n{part}</g>\n" }
