// Reads a sheet back as a viewer would, by where each thing ends up on the page.
import codec
import ./drawing { card_color }
import ./picture { Picture }
import ./png

// An element, with the text that follows it, at its place on the whole sheet.
pub data Mark { tag: Text, text: Text, x: F64, y: F64 }

// A card, with all that's drawn over it.
pub data Card { x: F64, y: F64, width: F64, height: F64, marks: List<Mark> }

pub fn Mark.is_a(self, name: Str) -> Bool { @tag.starts_with("{name} ") }

pub fn Mark.value(self, name: Str) -> Text? {
  rest = try @tag.cut_text(" {name}='").1
  "{rest.cut('\'').0}"
}

pub fn Mark.number(self, name: Str) -> F64? { (try @value(name)).to_float() }

pub fn Mark.size(self) -> F64 { @number("font-size") else panic("a text has a size") }

pub fn marks_of(svg: Str) -> List<Mark> {
  var marks = List<Mark>(), origins: List<(F64, F64)> = [(0, 0)]
  for piece in svg.split('<') {
    (tag, some(text)) = piece.cut('>') else continue
    (left, top) = origins.last() else panic("no group is closed twice")
    mark = Mark { tag: tag.replace(`"`, "'"), text: text.replace("&quot;", `"`), x: left, y: top }
    if tag == "/g" {
      _ = origins.pop()
    } else if mark.is_a("g") {
      shift = tag.split_in(ascii_set("( )")).filter_map(word => word.to_float())
      origins.push((left + shift[0], top + shift[1]))
    } else if not tag.starts_with("/") {
      // A coordinate that's left out is 0.
      x = left + (mark.number("x") else mark.number("cx") else 0)
      y = top + (mark.number("y") else mark.number("cy") else 0)
      marks.push(Mark { ..mark, x, y })
    }
  }

  marks
}

// The cards in reading order.
pub fn cards_of(svg: Str) -> List<Card> {
  marks = marks_of(svg)
  var cards = List<Card>()
  for back in marks.filter(mark => mark.is_a("rect") and mark.value("fill") == card_color) {
    width = back.number("width") else panic("a card has a width")
    height = back.number("height") else panic("a card has a height")
    over = marks.filter(mark => 0 <= mark.x - back.x < width and 0 <= mark.y - back.y < height)
    cards.push(Card { x: back.x, y: back.y, width, height, marks: over })
  }

  cards.sorted_by(it => (it.y, it.x))
}

pub fn Card.all(self, name: Str) -> List<Mark> { @marks.filter(mark => mark.is_a(name)) }

pub fn Card.texts(self) -> List<Text> { @all("text").map(mark => mark.text) }

pub fn Card.picture_foot(self) -> F64 {
  [shown] = @all("image") else panic("a card has one picture")
  shown.y + (shown.number("height") else panic("a picture has a height"))
}

// The lines of the card's name, which come before its scores.
pub fn Card.name_lines(self) -> List<Mark> {
  texts = @all("text")
  scores = texts.find_last_where(mark => mark.text.starts_with("Contrast "))
  texts[..scores else panic("a card has scores")]
}

// The card has just this picture, right across it and not stretched.
pub fn Card.expect_picture(self, picture: Picture) {
  [shown] = @all("image") else panic("a card has one picture")
  expect shown.value("href") == "data:image/png;base64,{codec.base64(png.encode(picture))}"
  expect shown.x == @x and shown.y == @y and shown.number("width") == @width
  expect shown.number("height") == @width * F64(picture.height) / F64(picture.width)
}

// The lines stand one under another between these heights, with their accents and their tails.
pub fn expect_stacked(lines: [Mark], top: F64, bottom: F64) {
  var above = top
  for line in lines {
    expect line.y - 0.92 * line.size() >= above
    above = line.y + 0.22 * line.size()
  }

  expect above <= bottom
}
