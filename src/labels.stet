// Which comparison star each label means, now that a rename can move a star to another label.
//
// Each label of a chart has a line of stars, and means the one at the front, its *holder*. A rename
// moves a holder to the front of another line. Behind it there wait any stars that were dropped
// under that label, and then those that the chart has yet to have. Only a rename saves anything
// here, and a lookup doesn't go through the renames, however many there have been.
import server/store
import ./charts { Comparisons, Rename }
import ./magnitudes { Magnitude }

// One comparison star of a chart, whatever it's called. `number` counts, from 0, the stars that
// came onto the chart under that label.
pub data Identity { first_label: Text, number: Int } where number >= 0

// Where a star is: its label, and the star behind it in that label's line.
pub data Place { label: Text, next: Identity }

pub type Labels {
  // By the chart's name and the label.
  pub readonly holders: store.Table<(Text, Text), Identity> = store.Table(),

  // By the chart's name and the identity of a star that has been renamed.
  pub readonly places: store.Table<(Text, Text, Int), Place> = store.Table(),
}

pub Labels is store.Tables

pub fn Labels.new() -> Labels { Labels {} }

// The star that a label means until a rename takes or frees that label.
pub fn first_holder(label: Str) -> Identity { Identity { first_label: label, number: 0 } }

pub fn Labels.holder(self, chart: Str, label: Str) -> Identity {
  @holders.get((chart, label)) else first_holder(label)
}

fn Labels.place(self, chart: Str, star: Identity) -> Place {
  @places.get((chart, star.first_label, star.number))
    else Place { label: star.first_label, next: Identity { ..star, number: star.number + 1 } }
}

// `latest` is the chart's latest revision. The result is none if that has dropped the star, even if
// another star has its label.
pub fn Labels.magnitude_of(self, chart: Str, latest: Comparisons, star: Identity) -> Magnitude? {
  claim result == @magnitude_on(chart, latest, star)

  label = @place(chart, star).label
  if @holder(chart, label) == star { latest.get(label) } else { none }
}

pub fn Labels.rename(edit self, chart: Str, from: Str, to: Str) {
  require from != to
  claim if (old self).is_valid() { @is_valid() }

  // The star takes the new label, and no other star moves.
  spec moved = (old @holder(chart, from))
  claim @holder(chart, to) == moved
  claim every name: Text {
    every other: Identity {
      @label_of(name, other)
        == if name == chart and other == moved { to } else { (old self).label_of(name, other) }
    }
  }

  star = @holder(chart, from)
  @holders.put((chart, from), @place(chart, star).next)
  place = Place { label: to, next: @holder(chart, to) }
  @places.put((chart, star.first_label, star.number), place)
  @holders.put((chart, to), star)
}

// One chart's lines as they were before its latest renames. A star is known here by its label on
// the latest revision, or as none if that lacks it. The front of a line is its last item.
pub type EarlierLines { lines: Map<Text, List<Text?>> }

pub fn EarlierLines.new(latest: Comparisons) -> EarlierLines {
  var lines = Map<Text, List<Text?>>()
  for label, _ in latest { lines[label] = [label] }
  EarlierLines { lines }
}

// Goes back past one more rename, and returns the star that it moved.
pub fn EarlierLines.undo(edit self, rename: Rename) -> Text? {
  star = @lines.get_or_insert(rename.to, []).pop() else none
  @lines.get_or_insert(rename.from, []).push(star)
  star
}

pub spec fn Labels.label_of(self, chart: Str, star: Identity) -> Str {
  if @places.row((chart, star.first_label, star.number)) is some(place) {
    place.label
  } else {
    star.first_label
  }
}

pub spec fn Labels.means(self, chart: Str, label: Str, star: Identity) -> Bool {
  if @holders.row((chart, label)) is some(holder) {
    holder == star
  } else {
    star.first_label == label and star.number == 0
  }
}

pub spec fn Labels.magnitude_on(
  self,
  chart: Str,
  latest: Comparisons,
  star: Identity,
) -> Magnitude? {
  label = @label_of(chart, star)
  if @means(chart, label, star) { latest.get(label) } else { none }
}

spec fn Labels.is_next(self, chart: Str, star: Identity, next: Identity) -> Bool {
  if @places.row((chart, star.first_label, star.number)) is some(place) {
    place.next == next
  } else {
    next.first_label == star.first_label and next.number == star.number + 1
  }
}

// Each line has only stars with its label, and none of them twice.
pub spec fn Labels.is_valid(self) -> Bool {
  @has_right_holders() and @has_right_lines() and @has_no_star_twice()
}

spec fn Labels.has_right_holders(self) -> Bool {
  every chart: Text {
    every label: Text {
      every star: Identity {
        if @means(chart, label, star) { @label_of(chart, star) == label }
      }
    }
  }
}

spec fn Labels.has_right_lines(self) -> Bool {
  every chart: Text {
    every star: Identity {
      every next: Identity {
        if @is_next(chart, star, next) {
          @label_of(chart, next) == @label_of(chart, star)
            and not @means(chart, @label_of(chart, star), next)
        }
      }
    }
  }
}

spec fn Labels.has_no_star_twice(self) -> Bool {
  every chart: Text {
    every star: Identity {
      every other: Identity {
        every next: Identity {
          if @is_next(chart, star, next) and @is_next(chart, other, next) { star == other }
        }
      }
    }
  }
}

// No star of that chart has moved, so each label means its first holder.
pub spec fn Labels.is_untouched(self, chart: Str) -> Bool {
  every label: Text {
    @holders.row((chart, label)) is none
      and every number: Int { @places.row((chart, label, number)) is none }
  }
}
