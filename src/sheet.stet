// The contact sheet, as an SVG file. Each part is drawn from its own top left corner.
import markup
import ./drawing { card_color, faint_ink, gold, image, ink, label, labels, moved }
import ./fading { Frame }
import ./lamp_map { LampMap }
import ./lines
import ./plan { Dive }
import ./report
import ./shot_card { ShotCard }
import ./spectrum { Spectrum }
import ./study { Study }

const margin = 30
const gap = 18
const columns = 3
const heading_height = 110
const frame_width = 231
const frame_height = 154
const strip_height = 272
const sheet_width = 2 * margin + columns * shot_card.width + (columns - 1) * gap

// The heading has room for one line of the recommendation, and grows for each further one.
const recommendation_size = 20
const recommendation_spacing = 26

const footnote = "Each picture but the true colors is exposed for its own subject, with no white balance. The maps show the lamps from above. The bars compare what's left of each band of the spectrum, from violet to red."

pub fn of(dive: Dive, study: Study, by_depth: [Frame], by_distance: [Frame]) -> Text {
  recommendation =
    lines.wrap(report.recommendation(study), recommendation_size, sheet_width - 2 * margin)
  var parts: List<Html> = [moved(margin, margin, heading(dive, recommendation))]
  var top = margin + heading_height + (recommendation.size - 1) * recommendation_spacing

  map = LampMap(dive.distance, study.shots.map(shot => shot.arrangement))
  cards =
    List.filled_by(study.shots.size, n => ShotCard(study.shots[n], map, n == study.recommended))
  for row in cards.chunks(columns) {
    layout = shot_card.layout_of(row)
    for column, card in row {
      parts.push(moved(margin + column * (shot_card.width + gap), top, card.draw(layout)))
    }

    top += layout.height + gap
  }

  parts.push(moved(margin, top, strip("With depth, by daylight alone", by_depth)))
  distance_strip = strip("With distance, at night under one white lamp", by_distance)
  parts.push(moved(margin, top + strip_height, distance_strip))

  height = top + 2 * strip_height + 2 * margin
  parts.push(label(margin, height - margin, 14, faint_ink, footnote))
  sheet: Html = """
    <svg xmlns="http://www.w3.org/2000/svg" width="{sheet_width}" height="{height}" viewBox="0 0 {sheet_width} {height}" font-family="Helvetica, Arial, sans-serif">
    <rect width="100%" height="100%" fill="#0a131a"/>
    {parts}</svg>

    """

  sheet.xml()
}

fn heading(dive: Dive, recommendation: [Text]) -> Html {
  water =
    "{dive.depth} m deep · {dive.distance} m from the camera · murkiness {dive.murkiness} of 10"
  Html.join([
    label(0, 26, 30, ink, "Color at Depth"),
    label(0, 56, 16, faint_ink, "{water} · {dive.daylight} lux of daylight at the surface"),
    labels(0, 90, recommendation_size, recommendation_spacing, gold, recommendation),
  ])
}

fn strip(title: Str, frames: [Frame]) -> Html {
  var parts: List<Html> = [label(0, 32, 20, ink, title)]
  for index, frame in frames {
    parts.push(moved(index * (frame_width + gap), 46, frame_card(frame)))
  }

  Html.join(parts)
}

fn frame_card(frame: Frame) -> Html {
  percent = 100 * frame.left.to_rgb().brightness()
  amount = if percent < 0.1 { "Under 0.1" } else { percent.to_fixed(1) }
  Html.join([
    "<rect width='{frame_width}' height='{frame_height + 60}' fill='{card_color}'/>",
    image(frame.picture, frame_width, frame_height),
    label(10, frame_height + 23, 15, ink, frame.title),
    label(10, frame_height + 48, 13, faint_ink, "{amount}% of light left"),
    moved(frame_width - 64, frame_height + 50, band_bars(frame.left)),
  ])
}

// The bars stand on y = 0, and the strongest band's is full height.
fn band_bars(left: Spectrum) -> Html {
  bands = [
    (left.violet, "#8f6bff"),
    (left.blue, "#3d9bff"),
    (left.green, "#35d07f"),
    (left.yellow, "#d9e04a"),
    (left.orange, "#ff9a3d"),
    (left.red, "#ff4d4d"),
  ]

  var strongest = F64.smallest_normal(), bars = List<Html>()
  for (share, _) in bands { strongest = max(strongest, share) }
  for index, (share, color) in bands {
    height = 1 + (21 * share / strongest).round()
    bars.push("<rect x='{9 * index}' y='{-height}' width='7' height='{height}' fill='{color}'/>")
  }

  Html.join(bars)
}
