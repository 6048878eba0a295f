// A shot's card on the sheet. From the top, it has the picture, a caption with the name, the scores
// and the map, and then any notes. Lengths are in pixels, and text is placed by its baseline.
import markup
import ./drawing { card_color, coral, faint_ink, gold, image, ink, label, labels, moved }
import ./lamp_map { LampMap }
import ./lines
import ./report
import ./study { Shot }

pub const width = 480
const picture_height = width * 2 / 3

// Between the text and the card's left edge, or the caption's foot.
const padding = 14

// The name hangs from the caption's top, and stops short of the map.
const name_size = 18
const name_baseline = 28
const name_spacing = 23
const name_to_map = 6
const name_width = width - padding - name_to_map - lamp_map.width

// The two lines of scores stand on the caption's foot, so that they line up across a row.
const contrast_size = 22
const other_scores_size = 15
const score_spacing = 25

// A note is the warning, or a tuned lamp's two lines.
const note_size = 15
const note_spacing = 20
const note_gap = 8
const aim_indent = 70  // This puts "aim" about under "at".

// The recommended card has a border, and a badge in its top left corner.
const border_width = 4
const badge_width = 142
const badge_height = 28
const badge_size = 14
const badge_padding = 10
const badge_baseline = 19

pub type ShotCard {
  shot: read Shot,
  map: LampMap,
  is_recommended: Bool,
  name: List<Text>,  // broken into lines
  notes: List<NoteLine>,
}

// `height` is how far down the next line starts.
data NoteLine { text: Text, color: Text = ink, indent: Int = 0, height: Int = note_spacing }

// What the cards in a row have in common.
pub data Layout { caption_foot: Int, height: Int }

pub fn ShotCard.new(shot: Shot, map: LampMap, is_recommended: Bool) -> ShotCard {
  name = lines.wrap(shot.arrangement.name, name_size, name_width)
  ShotCard { shot, map, is_recommended, name, notes: notes_for(shot) }
}

// A card is both sized and drawn from this list, so a new note is added only here.
fn notes_for(shot: Shot) -> List<NoteLine> {
  with_gap = note_spacing + note_gap
  var notes = List<NoteLine>()
  if not shot.lamps_in_picture.is_empty() {
    notes.push(NoteLine { text: "A lamp would be in the picture", color: coral, height: with_gap })
  }

  for (at, aim) in report.figures(shot) {
    notes.push(NoteLine { text: at })
    notes.push(NoteLine { text: aim, indent: aim_indent, height: with_gap })
  }

  notes
}

// Each card has room for the row's longest name and its longest notes. With a name of one line,
// the caption is as high as the map.
pub fn layout_of(row: [ShotCard]) -> Layout {
  name_lines = row.map(card => card.name.size).max() else panic("a row has a card")
  notes_height =
    row.map(card => card.notes.sum(line => line.height)).max() else panic("a row has a card")
  caption_foot = picture_height + lamp_map.height + (name_lines - 1) * name_spacing
  Layout { caption_foot, height: caption_foot + notes_height }
}

pub fn ShotCard.draw(self, layout: Layout) -> Html {
  var parts: List<Html> = [
    "<rect width='{width}' height='{layout.height}' fill='{card_color}'/>",
    image(@shot.picture, width, picture_height),
    @caption(layout.caption_foot),
  ]

  var top = layout.caption_foot
  for line in @notes {
    parts.push(label(padding + line.indent, top + note_size, note_size, line.color, line.text))
    top += line.height
  }

  if @is_recommended { parts.push(recommended_mark(layout.height)) }
  Html.join(parts)
}

fn ShotCard.caption(self, foot: Int) -> Html {
  scores = @shot.scores
  color = if @is_recommended { gold } else { ink }
  other_scores = "Color kept {scores.color}% · Haze {scores.haze}%"
  last_baseline = foot - padding
  Html.join([
    labels(padding, picture_height + name_baseline, name_size, name_spacing, color, @name),
    label(
      padding,
      last_baseline - score_spacing,
      contrast_size,
      color,
      "Contrast {scores.contrast}",
    ),
    label(padding, last_baseline, other_scores_size, faint_ink, other_scores),
    moved(width - lamp_map.width, foot - lamp_map.height, @map.draw(@shot.arrangement.lamps)),
  ])
}

fn recommended_mark(height: Int) -> Html {
  border_and_badge: Html = """
    <rect width="{width}" height="{height}" fill="none" stroke="{gold}" stroke-width="{border_width}"/>
    <rect width="{badge_width}" height="{badge_height}" fill="{gold}"/>
    """

  text = label(badge_padding, badge_baseline, badge_size, card_color, "RECOMMENDED")
  Html.join([border_and_badge, text])
}
