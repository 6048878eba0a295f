// The contact sheet, as an SVG file. Each part is drawn from its own top left corner. Lengths are
// in pixels, and text is placed by its baseline.
import markup
import ./drawing { card_color, faint_ink, gold, image, ink, label, labels, moved }
import ./fading { Frame }
import ./lamp_map { LampMap }
import ./lines
import ./plan { Dive }
import ./report
import ./shot_card { ShotCard }
import ./spectrum { Spectrum }
import ./study { Study }

const margin = 30
const gap = 18
const columns = 3
const sheet_width = 2 * margin + columns * shot_card.width + (columns - 1) * gap

// The heading has room for one line of the recommendation, and grows for each further one.
const heading_height = 110
const title_size = 30
const title_baseline = 26
const dive_size = 16
const dive_baseline = 56
const recommendation_size = 20
const recommendation_baseline = 90
const recommendation_spacing = 26

// A strip has a title, and then a row of frames, two to each column of cards.
const strip_title_size = 20
const strip_title_baseline = 32
const strip_title_height = 46
const strip_gap = 12
const strip_height = strip_title_height + frame_height + strip_gap

// A frame has a picture and a caption. The baselines are from the caption's top.
const frame_width = (shot_card.width - gap) / 2
const frame_picture_height = frame_width * 2 / 3
const frame_caption_height = 60
const frame_height = frame_picture_height + frame_caption_height
const frame_padding = 10
const frame_title_size = 15
const frame_title_baseline = 23
const light_left_size = 13
const light_left_baseline = 48

// The bars for the six bands stand in the caption's bottom right corner.
const bar_width = 7
const bar_spacing = 9
const bars_width = 6 * bar_spacing
const shortest_bar = 1.0  // so that a band with no light still shows
const tallest_bar = 22.0

const footnote_size = 14
const footnote = "Each picture but the true colors is exposed for its own subject, with no white balance. The maps show the lamps from above. The bars compare what's left of each band of the spectrum, from violet to red."

pub fn of(dive: Dive, study: Study, by_depth: [Frame], by_distance: [Frame]) -> Text {
  recommendation =
    lines.wrap(report.recommendation(study), recommendation_size, sheet_width - 2 * margin)
  var parts: List<Html> = [moved(margin, margin, heading(dive, recommendation))]
  var top = margin + heading_height + (recommendation.size - 1) * recommendation_spacing

  map = LampMap(dive.distance, study.shots.map(shot => shot.arrangement))
  cards =
    List.filled_by(study.shots.size, n => ShotCard(study.shots[n], map, n == study.recommended))
  for row in cards.chunks(columns) {
    layout = shot_card.layout_of(row)
    for column, card in row {
      parts.push(moved(margin + column * (shot_card.width + gap), top, card.draw(layout)))
    }

    top += layout.height + gap
  }

  parts.push(moved(margin, top, strip("With depth, by daylight alone", by_depth)))
  distance_strip = strip("With distance, at night under one white lamp", by_distance)
  parts.push(moved(margin, top + strip_height, distance_strip))

  height = top + 2 * strip_height + 2 * margin
  parts.push(label(margin, height - margin, footnote_size, faint_ink, footnote))
  sheet: Html = """
    <svg xmlns="http://www.w3.org/2000/svg" width="{sheet_width}" height="{height}" viewBox="0 0 {sheet_width} {height}" font-family="Helvetica, Arial, sans-serif">
    <rect width="100%" height="100%" fill="#0a131a"/>
    {parts}</svg>

    """

  sheet.xml()
}

fn heading(dive: Dive, recommendation: [Text]) -> Html {
  water =
    "{dive.depth} m deep · {dive.distance} m from the camera · murkiness {dive.murkiness} of 10"
  daylight = "{dive.daylight} lux of daylight at the surface"
  Html.join([
    label(0, title_baseline, title_size, ink, "Color at Depth"),
    label(0, dive_baseline, dive_size, faint_ink, "{water} · {daylight}"),
    labels(
      0,
      recommendation_baseline,
      recommendation_size,
      recommendation_spacing,
      gold,
      recommendation,
    ),
  ])
}

fn strip(title: Str, frames: [Frame]) -> Html {
  var parts: List<Html> = [label(0, strip_title_baseline, strip_title_size, ink, title)]
  for index, frame in frames {
    parts.push(moved(index * (frame_width + gap), strip_title_height, frame_card(frame)))
  }

  Html.join(parts)
}

fn frame_card(frame: Frame) -> Html {
  percent = 100 * frame.left.to_rgb().brightness()
  amount = if percent < 0.1 { "Under 0.1" } else { percent.to_fixed(1) }
  caption_top = frame_picture_height
  light_left = "{amount}% of light left"
  Html.join([
    "<rect width='{frame_width}' height='{frame_height}' fill='{card_color}'/>",
    image(frame.picture, frame_width, frame_picture_height),
    label(frame_padding, caption_top + frame_title_baseline, frame_title_size, ink, frame.title),
    label(frame_padding, caption_top + light_left_baseline, light_left_size, faint_ink, light_left),
    moved(
      frame_width - frame_padding - bars_width,
      frame_height - frame_padding,
      band_bars(frame.left),
    ),
  ])
}

// The bars stand on y = 0, and the strongest band's is full height.
fn band_bars(left: Spectrum) -> Html {
  bands = [
    (left.violet, "#8f6bff"),
    (left.blue, "#3d9bff"),
    (left.green, "#35d07f"),
    (left.yellow, "#d9e04a"),
    (left.orange, "#ff9a3d"),
    (left.red, "#ff4d4d"),
  ]

  var strongest = F64.smallest_normal(), bars = List<Html>()
  for (share, _) in bands { strongest = max(strongest, share) }
  for index, (share, color) in bands {
    height = shortest_bar + ((tallest_bar - shortest_bar) * share / strongest).round()
    x = index * bar_spacing
    bars.push("<rect x='{x}' y='{-height}' width='{bar_width}' height='{height}' fill='{color}'/>")
  }

  Html.join(bars)
}
