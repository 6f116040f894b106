import unicode

// The name of a sail, a planet or any other body. It's kept in lower case, so that a segment for
// "Sail" overrides one for "sail".
pub type Body { pub readonly name: Text } where is_name(name)

fn is_name(text: Str) -> Bool {
  0 < text.size <= u32.max_value()  // The file has 32 bits for a name's size.
    and text == text.trim()
    and text == text.lower_ascii()
    and not text.chars.any(char => char.is_unsafe_to_print())
}

// With such a character, a name can look just like another body's, and yet not override it.
pub fn hides_character(name: Str) -> Bool {
  name.chars.any(char => unicode.is_default_ignorable(char) or (char.is_space() and char != ' '))
}

// The name for a new segment, as it was typed. A Body may hide characters, since files may already
// have such names. They're looked for in the lower case that's saved, and before any other fault,
// so that a tab or a direction mark gets their message too.
pub type NewName = Text
  where not hides_character(it.lower_ascii()),
    "the name has an invisible character or an unusual space",
    Body.read(it) is not none,
    "must be a name, with no control characters and no spaces at its ends"

pub fn Body.named(name: NewName) -> Body { Body.read(name) else panic("a new name is a name") }

pub Body is Shown {
  fn text(self) -> Text { @name }
}

pub Body is FromText {
  misfit = "must be a name, with no control characters and no spaces at its ends"

  fn read(text: Str) -> Body? {
    name = text.lower_ascii()
    if is_name(name) { Body { name } } else { none }
  }
}

expect Body.read("Solar Cruiser") == Body { name: "solar cruiser" }
expect Body.read("Šteins") == Body { name: "Šteins" }

test "a name can't be empty, be padded or have a control character" {
  expect Body.read(each("", " sail", "sail ", "a\nb", "a\tb", "a\u{1b}[2J")) is none
}
