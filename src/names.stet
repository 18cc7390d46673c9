// The names of variable stars, charts and comparison stars.

import unicode

// Names are compared exactly, since "u Her" and "U Her" are different stars.
pub type Name = Text
  where is_name(it), "must be 1 to 64 bytes of printable text, with no slash or outer spaces"

fn is_name(text: Str) -> Bool {
  1 <= text.size <= 64
    and text == unicode.trim(text)
    and text != "."
    and text != ".."
    and text.chars.all(char => char != '/' and not char.is_unsafe_to_print())
}

expect ["SS Cyg", "δ Cep", "BD+40 4220", "a".repeat(64)].all(text => is_name(text))
expect not ["", " A", "A ", "A/B", ".", "..", "A\nB", "a".repeat(65)].any(text => is_name(text))

// Two names have the same plain form if they differ only in how their characters are encoded, or in
// repeated spaces. The spaces go second, since NFKC turns some other characters into spaces.
pub fn plain_form(name: Str) -> Text {
  var plain = ""
  for char in unicode.nfkc(name).chars {
    if char != ' ' or not plain.ends_with(" ") { plain.push_char(char) }
  }

  plain
}

expect plain_form("\u{b5}   Cep") == "\u{3bc} Cep" and plain_form("SS \u{a0}Cyg") == "SS Cyg"
expect plain_form("e\u{301}") == "\u{e9}" and plain_form("RR Lyr") == "RR Lyr"

// The rules below are for new names. They aren't part of Name, since a chart that was saved before
// them still has to load.

// A no-break or zero-width space would make a second name that looks just like the first.
pub fn is_visible(text: Str) -> Bool {
  text.chars.all(char => {
    unicode.is_printable(char) and not unicode.is_default_ignorable(char) and not is_blank(char)
  })
}

// Unicode counts these as printable, but they're drawn as nothing: the empty Braille pattern, two
// hieroglyphic blanks, the Khitan filler and the null notehead.
fn is_blank(char: Char) -> Bool {
  char is '\u{2800}' | '\u{13441}' | '\u{13442}' | '\u{16fe4}' | '\u{1d159}'
}

// A new chart's name and its star's also have to work as one segment of a URL's path.
pub type PathName = Name
  where is_visible(it), "can't have an invisible character or an unusual space",
    not has_dot_part(it), "can't have . or .. by itself beside a semicolon or a backslash"

const part_separators = ascii_set(";\\")

// The HTTP library refuses such a path, even if it's escaped, as a proxy might take it for "../".
fn has_dot_part(text: Str) -> Bool {
  text.split_in(part_separators).any(part => part == "." or part == "..")
}

expect ["..;", ".;x", "a;..", `a\..\b`, `a\.`].all(text => has_dot_part(text))
expect not ["...", "a;b", `a\b`, "a..;..b", ";"].any(text => has_dot_part(text))
