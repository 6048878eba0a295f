// Breaking text into lines, which SVG doesn't do by itself.
import unicode

// The lines for a column that's `pixels` wide, in a font of this size. They break at spaces, and
// inside a word only if it's too long for a line of its own.
pub fn wrap(text: Str, font_size: Int, pixels: Int) -> List<Text> {
  // Nothing is lost, added or moved.
  claim result.join("") == text

  var lines = List<Text>(), rest = text
  while not rest.is_empty() {
    end = first_line_end(rest, 100 * pixels / font_size)
    lines.push(rest[..end])
    rest = rest[end..]
  }

  lines
}

// `room` is in hundredths of the font's size.
fn first_line_end(text: Str, room: Int) -> Int {
  var used = 0, after_space = 0
  for (at, char) in unicode.char_indices(text) {
    used += most_width(char)

    // A plain space isn't drawn at the end of a line, so it always fits there.
    if used > room and char != ' ' and at > 0 {
      if char.is_space() { return at }
      if after_space > 0 { return after_space }

      // A letter keeps its accents, unless they fill a whole line. The rest of the text is left
      // out, or a long run of accents would be scanned again for each line.
      start = unicode.grapheme_start(text[..at + char.utf8_size()], at)
      return if start > 0 { start } else { at }
    }

    if char.is_space() { after_space = at + char.utf8_size() }
  }

  text.size
}

// The most room that a character takes, in hundredths of the font's size. The viewer picks the
// font, so these allow for Helvetica, Arial and the wider DejaVu Sans, and are loose for the rest.
fn most_width(char: Char) -> Int {
  if unicode.is_default_ignorable(char) and unicode.char_width(char) == 0 { return 0 }

  match char {
    ' ' | ',' | '.' | '-' | '(' | ')' | 'I' | 'f' | 'i' | 'j' | 'l' | 'r' | 't' => 45
    '%' | '@' | 'M' | 'W' | 'm' | 'ж' | 'ф' | 'ш' | 'щ' => 105
    'w' => 85
    '0'..='9' | 'a'..='z' => 65
    '!'..='~' | 'α'..='ω' | 'а'..='я' => 85

    // The rest of Europe's usual letters, and then those of China, Japan and Korea.
    '\u{a0}'..='\u{17f}' | '\u{300}'..='\u{45f}' => 110
    '\u{3040}'..='\u{9fff}' | '\u{ac00}'..='\u{d7a3}' => 110

    // Hebrew, Arabic and Devanagari.
    '\u{5d0}'..='\u{64a}' | '\u{900}'..='\u{97f}' => 125

    // Long dashes, Javanese flourishes, Arabic phrases in one character, and cuneiform.
    '\u{2e3a}' | '\u{2e3b}' | '\u{a9c1}'..='\u{a9c5}' => 400
    '\u{fdf0}'..='\u{fdfd}' | '\u{12000}'..='\u{1254f}' => 1200
    else => 175
  }
}
