// The names of variable stars, charts and comparison stars, as any saved data may have them. The
// stricter rules for a new one are in new_names.stet.

import unicode

// Names are compared exactly, since "u Her" and "U Her" are different stars.
pub type Name = Text
  where is_name(it), "must be 1 to 64 bytes of printable text, with no slash or outer spaces"

fn is_name(text: Str) -> Bool {
  1 <= text.size <= 64
    and text == unicode.trim(text)
    and text != "."
    and text != ".."
    and text.chars.all(char => char != '/' and not char.is_unsafe_to_print())
}

expect ["SS Cyg", "δ Cep", "BD+40 4220", "a".repeat(64)].all(text => is_name(text))
expect not ["", " A", "A ", "A/B", ".", "..", "A\nB", "a".repeat(65)].any(text => is_name(text))

// Two names have the same plain form if they differ only in how their characters are encoded, or in
// repeated spaces. The spaces go second, since NFKC turns some other characters into spaces.
pub fn plain_form(name: Str) -> Text {
  var plain = ""
  for char in unicode.nfkc(name).chars {
    if char != ' ' or not plain.ends_with(" ") { plain.push_char(char) }
  }

  plain
}

expect plain_form("\u{b5}   Cep") == "\u{3bc} Cep" and plain_form("SS \u{a0}Cyg") == "SS Cyg"
expect plain_form("e\u{301}") == "\u{e9}" and plain_form("RR Lyr") == "RR Lyr"
