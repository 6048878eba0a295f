// What may be an arrangement's name, and when two names read the same.
import unicode

pub type Name = Text where is_name(it), "must be one line of text, and not blank"

fn is_name(text: Str) -> Bool {
  chars = text.char_list()
  is_blank = chars.all(char => char.is_space() or unicode.is_default_ignorable(char))
  not is_blank and not chars.any(char => char.is_unsafe_to_print())
}

// The first name that reads the same as an earlier one.
pub fn first_repeat(names: [Name]) -> Name? {
  var seen = Set<Text>()
  for name in names {
    if not seen.add(name_key(name)) { return name }
  }

  none
}

// What a reader sees of a name. Invisible characters go first, since they can split a run of
// spaces.
fn name_key(name: Str) -> Text {
  visible = unicode.split_where(name, char => unicode.is_default_ignorable(char)).join("")
  unicode.name_key(unicode.words(visible).join(" "))
}
