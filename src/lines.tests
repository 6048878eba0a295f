// At a font size of 100, an "n" is taken to be 65 pixels wide, and a space 45.
fn lines_of(text: Str, pixels: Int) -> List<Text> { wrap(text, 100, pixels) }

test "a line takes as many whole words as fit" {
  expect lines_of("nn nn nn", 305) == ["nn nn ", "nn"]
  expect lines_of("nn nn nn", 304) == ["nn ", "nn ", "nn"]
  expect lines_of("nn      nn  ", 130) == ["nn      ", "nn  "]
}

test "a line breaks at a space of any kind" {
  expect lines_of("nn\u{a0}nnn", 320) == ["nn\u{a0}", "nnn"]
  expect lines_of("n nnn\u{a0}n", 320) == ["n nnn", "\u{a0}n"]
}

test "a word that's too long for a line starts on its own, and is broken between letters" {
  expect lines_of("n nnnnnnnnn n", 260) == ["n ", "nnnn", "nnnn", "n n"]
  expect lines_of("nnne\u{301}", 260) == ["nnn", "e\u{301}"]
  expect lines_of("e\u{301}\u{301}\u{301}", 260) == ["e\u{301}", "\u{301}\u{301}"]
}

expect lines_of("n\u{200b}\u{200b}n", 130) == ["n\u{200b}\u{200b}n"]
expect lines_of("WW", 1) == ["W", "W"]

test "words that each fit on a line are never broken" (words: List<Text>, spare: u8) {
  text = words.join(" ")
  widest = unicode.words(text).map(word => word.char_list().sum(char => most_width(char))).max()

  // A space that isn't a plain one may start a line, and needs room there.
  lines = lines_of(text, (widest else 0) + 175 + Int(spare))
  expect lines.flat_map(line => unicode.words(line)) == unicode.words(text)
}

test "a huge run of accents is wrapped in good time" {
  expect lines_of("\u{301}".repeat(1_000_000), 1100).size == 100_000
}
