// The rules for a new name. They aren't part of Name, since a chart that was saved before them
// still has to load.
import unicode
import ./charts { Comparisons }
import ./names { Name }
import ./state { State }

// ## Every new name

// A no-break or zero-width space would make a second name that looks just like the first.
pub fn is_visible(text: Str) -> Bool {
  text.chars.all(char => {
    unicode.is_printable(char) and not unicode.is_default_ignorable(char) and not is_blank(char)
  })
}

// Unicode counts these as printable, but they're drawn as nothing: the empty Braille pattern, two
// hieroglyphic blanks, the Khitan filler and the null notehead.
fn is_blank(char: Char) -> Bool {
  char is '\u{2800}' | '\u{13441}' | '\u{13442}' | '\u{16fe4}' | '\u{1d159}'
}

// ## A new chart's name and star

// A new chart's name, or its star's. It's visible, and works as one segment of a URL's path.
pub type NewChartName = Name
  where is_visible(it), "can't have an invisible character or an unusual space",
    not has_dot_part(it), "can't have . or .. by itself beside a semicolon or a backslash"

const part_separators = ascii_set(";\\")

// The HTTP library refuses such a path, even if it's escaped, as a proxy might take it for "../".
fn has_dot_part(text: Str) -> Bool {
  text.split_in(part_separators).any(part => part == "." or part == "..")
}

expect ["..;", ".;x", "a;..", `a\..\b`, `a\.`].all(text => has_dot_part(text))
expect not ["...", "a;b", `a\b`, "a..;..b", ";"].any(text => has_dot_part(text))

// The star has no chart, and one whose name has the same plain form does.
pub spec fn is_respelling(state: State, star: Str) -> Bool {
  (every name: Text { state.charts.row(name)?.star != star }) and any name: Text {
    state.charts.row(name) is some(chart) and names.plain_form(chart.star) == names.plain_form(star)
  }
}

// The existing star that a first chart of this one would split in two.
pub fn similar_star(state: State, star: Str) -> Text? {
  claim (result is not none) == is_respelling(state, star)
  claim if result is none and state.charts.count_by(it => it.star, star) == 0 {
    state.charts.count_by(it => it.plain_star, names.plain_form(star)) == 0
  }

  plain = names.plain_form(star)
  if state.has_chart_of(star) { return none }
  if state.charts.count_by(it => it.plain_star, plain) == 0 { return none }
  for row in state.charts.all_with_key(it => it.plain_star, plain) {
    return row.read(chart => chart.star)
  }

  panic("those charts were just counted")
}

// ## Labels

// A new chart's comparison stars.
pub type NewComparisons = Comparisons
  where it.all((label, _) => is_visible(label)),
    "can't have a label with an invisible character or an unusual space"

// A revision or a rename may also use any label that its chart has had, or the estimates of an
// older label would be orphaned for good.
pub fn may_use_label(state: State, name: Str, label: Str) -> Bool {
  is_visible(label) or has_had_label(state, name, label)
}

pub spec fn is_on_some_revision(state: State, name: Str, label: Str) -> Bool {
  (state.charts.row(name) is some(latest) and latest.comparisons.has(label)) or any revision: Int {
    state.superseded.row((name, revision)) is some(earlier) and earlier.comparisons.has(label)
  }
}

fn has_had_label(state: State, name: Str, label: Str) -> Bool {
  claim result == is_on_some_revision(state, name, label)

  if state.charts.read(name, chart => chart.comparisons.has(label)) == true { return true }
  for row in state.superseded.all().under(name) {
    // No revision that has the label has been passed over.
    invariant every revision: Int {
      if state.superseded.row((name, revision)) is some(earlier)
          and earlier.comparisons.has(label) {
        _rest.rows_left().has((name, revision))
      }
    }

    if row.read(chart => chart.comparisons.has(label)) { return true }
  }

  false
}
