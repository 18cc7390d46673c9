// Which comparison star each label means, now that a rename can move a star to another label.
//
// Each label of a chart has a line of stars, and means the one at the front, its *holder*. A rename
// moves a holder to the front of another line. Behind it there wait any stars that were dropped
// under that label, and then those that the chart has yet to have. Only a rename saves anything
// here, and a lookup doesn't go through the renames, however many there have been.
import server/store
import ./charts { Comparisons }
import ./magnitudes { Magnitude }

// One comparison star of a chart, whatever it's called. `number` counts, from 0, the stars that
// came onto the chart under that label.
pub data Identity { first_label: Text, number: Int }

// Where a star is: its label, and the star behind it in that label's line.
pub data Place { label: Text, next: Identity }

pub type Labels {
  // By the chart's name and the label.
  pub readonly holders: store.Table<(Text, Text), Identity> = store.Table(),

  // By the chart's name and the identity of a star that has been renamed.
  pub readonly places: store.Table<(Text, Text, Int), Place> = store.Table(),
}

pub Labels is store.Tables

pub fn Labels.new() -> Labels { Labels {} }

// The star that a label means until a rename takes or frees that label.
pub fn first_holder(label: Str) -> Identity { Identity { first_label: label, number: 0 } }

pub fn Labels.holder(self, chart: Str, label: Str) -> Identity {
  @holders.get((chart, label)) else first_holder(label)
}

fn Labels.place(self, chart: Str, star: Identity) -> Place {
  @places.get((chart, star.first_label, star.number))
    else Place { label: star.first_label, next: Identity { ..star, number: star.number + 1 } }
}

// `latest` is the chart's latest revision. The result is none if that has dropped the star, even if
// another star has its label.
pub fn Labels.magnitude_of(self, chart: Str, latest: Comparisons, star: Identity) -> Magnitude? {
  label = @place(chart, star).label
  if @holder(chart, label) == star { latest.get(label) } else { none }
}

pub fn Labels.rename(edit self, chart: Str, from: Str, to: Str) {
  require from != to

  star = @holder(chart, from)
  @holders.put((chart, from), @place(chart, star).next)
  place = Place { label: to, next: @holder(chart, to) }
  @places.put((chart, star.first_label, star.number), place)
  @holders.put((chart, to), star)
}
