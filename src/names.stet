// The names of variable stars, charts and comparison stars.

import unicode

// Names are compared exactly, since "u Her" and "U Her" are different stars.
pub type Name = Text
  where is_name(it), "must be 1 to 64 bytes of printable text, with no slash or outer spaces"

// A name has to work as one segment of a URL's path.
fn is_name(text: Str) -> Bool {
  1 <= text.size <= 64
    and text == unicode.trim(text)
    and text != "."
    and text != ".."
    and text.chars.all(char => char != '/' and not char.is_unsafe_to_print())
}

expect ["SS Cyg", "δ Cep", "BD+40 4220", "a".repeat(64)].all(text => is_name(text))
expect not ["", " A", "A ", "A/B", ".", "..", "A\nB", "a".repeat(65)].any(text => is_name(text))
