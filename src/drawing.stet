// The colors and the SVG elements that the sheet and its cards are drawn with.
import codec
import markup
import ./picture { Picture }
import ./png

pub const ink = "#e9f1f5"
pub const faint_ink = "#93a7b3"
pub const gold = "#ffcf5a"
pub const coral = "#ff8f7a"
pub const card_color = "#15232d"

pub fn image(picture: Picture, width: Int, height: Int) -> Html {
  address = Url.picture("data:image/png;base64,{codec.base64(png.encode(picture))}")
    else panic("a PNG's data is a picture's address")
  "<image width='{width}' height='{height}' preserveAspectRatio='none' href='{address}'/>\n"
}

pub fn label(x: Int, y: Int, size: Int, color: Str, text: Str) -> Html {
  "<text x='{x}' y='{y}' font-size='{size}' fill='{color}'>{text}</text>\n"
}

// Lines of text, one under another. The first stands on `y`.
pub fn labels(x: Int, y: Int, size: Int, spacing: Int, color: Str, texts: [Text]) -> Html {
  Html.join(List.filled_by(texts.size, n => label(x, y + n * spacing, size, color, texts[n])))
}

pub fn moved(x: Int, y: Int, part: Html) -> Html {
  "<g transform='translate({x} {y})'>\n{part}</g>\n"
}
