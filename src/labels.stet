// Which comparison star each label means, now that a rename can move a star to another label.
//
// A *label* is what a chart calls a comparison star, and an *identity* is the star itself. Each
// label of a chart has a *line* of identities, and means the one at the front, its *holder*. Behind
// that there wait any stars that were dropped under the label, and then those that the chart has
// yet to have. A rename moves the front of one line to the front of another, and nothing else moves
// a star.
//
// `Labels` is the lines as they are now, and `EarlierLines` takes renames back to find how they
// were.
import server/store
import ./charts { Comparisons, Rename }
import ./magnitudes { Magnitude }

// One comparison star of a chart, whatever it's called. `number` counts, from 0, the stars that
// came onto the chart under that label.
pub data Identity { first_label: Text, number: Int } where number >= 0

// Where a star is: its label, and the star behind it in that label's line.
pub data Place { label: Text, next: Identity }

// ## The lines as they are now

// Only a rename saves anything here, and a lookup doesn't go through the renames, however many
// there have been.
pub type Labels {
  // By the chart's name and the label.
  pub readonly holders: store.Table<(Text, Text), Identity> = store.Table(),

  // By the chart's name and the identity of a star that has been renamed.
  pub readonly places: store.Table<(Text, Text, Int), Place> = store.Table(),
}

pub Labels is store.Tables

pub fn Labels.new() -> Labels { Labels {} }

// The star that a label means until a rename takes or frees that label.
pub fn first_holder(label: Str) -> Identity { Identity { first_label: label, number: 0 } }

pub fn Labels.holder(self, chart: Str, label: Str) -> Identity {
  @holders.get((chart, label)) else first_holder(label)
}

fn Labels.place(self, chart: Str, identity: Identity) -> Place {
  Identity { first_label, number } = identity
  @places.get((chart, first_label, number))
    else Place { label: first_label, next: Identity { first_label, number: number + 1 } }
}

// `latest` is the chart's latest revision. The result is none if that has dropped the star, even if
// another star has its label.
pub fn Labels.magnitude_of(
  self,
  chart: Str,
  latest: Comparisons,
  identity: Identity,
) -> Magnitude? {
  claim result == @magnitude_on(chart, latest, identity)

  label = @place(chart, identity).label
  if @holder(chart, label) == identity { latest.get(label) } else { none }
}

pub fn Labels.rename(edit self, chart: Str, from: Str, to: Str) {
  require from != to
  claim if (old self).is_valid() { @is_valid() }

  // The star takes the new label, and no other star moves.
  spec moved = (old @holder(chart, from))
  claim @holder(chart, to) == moved
  claim every name: Text {
    every other: Identity {
      @label_of(name, other)
        == if name == chart and other == moved { to } else { (old self).label_of(name, other) }
    }
  }

  identity = @holder(chart, from)
  @holders.put((chart, from), @place(chart, identity).next)
  place = Place { label: to, next: @holder(chart, to) }
  @places.put((chart, identity.first_label, identity.number), place)
  @holders.put((chart, to), identity)
}

// ## The lines as they were

// One chart's lines, in memory, since writing to `Labels` for each of many renames would be slow.
// They follow only some of the stars, and any other is none.
pub type EarlierLines { lines: Map<Text, Deque<Identity?>> }

// Begins with the lines as they are now, and follows the holders of those labels.
pub fn Labels.trace_back(self, chart: Str, followed: Set<Text>) -> EarlierLines {
  var lines = Map<Text, Deque<Identity?>>()
  for label in followed {
    lines.get_or_insert(label, Deque()).push_front(@holder(chart, label))
  }

  EarlierLines { lines }
}

// Takes back the latest rename that's left, and returns the star that it moved.
pub fn EarlierLines.undo(edit self, rename: Rename) -> Identity? {
  moved = @lines.get_or_insert(rename.to, Deque()).pop_front() else none
  @lines.get_or_insert(rename.from, Deque()).push_front(moved)
  moved
}

// ## What the claims say of the lines

pub spec fn Labels.label_of(self, chart: Str, identity: Identity) -> Str {
  if @places.row((chart, identity.first_label, identity.number)) is some(place) {
    place.label
  } else {
    identity.first_label
  }
}

pub spec fn Labels.means(self, chart: Str, label: Str, identity: Identity) -> Bool {
  if @holders.row((chart, label)) is some(holder) {
    holder == identity
  } else {
    identity.first_label == label and identity.number == 0
  }
}

pub spec fn Labels.magnitude_on(
  self,
  chart: Str,
  latest: Comparisons,
  identity: Identity,
) -> Magnitude? {
  label = @label_of(chart, identity)
  if @means(chart, label, identity) { latest.get(label) } else { none }
}

spec fn Labels.is_next(self, chart: Str, identity: Identity, next: Identity) -> Bool {
  if @places.row((chart, identity.first_label, identity.number)) is some(place) {
    place.next == next
  } else {
    next.first_label == identity.first_label and next.number == identity.number + 1
  }
}

// Each line has only stars with its label, and none of them twice.
pub spec fn Labels.is_valid(self) -> Bool {
  @has_right_holders() and @has_right_lines() and @has_no_star_twice()
}

spec fn Labels.has_right_holders(self) -> Bool {
  every chart: Text {
    every label: Text {
      every identity: Identity {
        if @means(chart, label, identity) { @label_of(chart, identity) == label }
      }
    }
  }
}

spec fn Labels.has_right_lines(self) -> Bool {
  every chart: Text {
    every identity: Identity {
      every next: Identity {
        if @is_next(chart, identity, next) {
          @label_of(chart, next) == @label_of(chart, identity)
            and not @means(chart, @label_of(chart, identity), next)
        }
      }
    }
  }
}

spec fn Labels.has_no_star_twice(self) -> Bool {
  every chart: Text {
    every identity: Identity {
      every other: Identity {
        every next: Identity {
          if @is_next(chart, identity, next) and @is_next(chart, other, next) { identity == other }
        }
      }
    }
  }
}

// No star of that chart has moved, so each label means its first holder.
pub spec fn Labels.is_untouched(self, chart: Str) -> Bool {
  every label: Text {
    @holders.row((chart, label)) is none
      and every number: Int { @places.row((chart, label, number)) is none }
  }
}
