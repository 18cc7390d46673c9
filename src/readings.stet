// What an observer saw, and the brightness that it comes to on a chart.
import json { Json }
import ./charts { Comparisons }
import ./magnitudes { Fraction, Magnitude, interpolate }
import ./names { Name }

// Either star may be the brighter one, since a revision can reverse their order.
pub data Between { from: Name, to: Name, fraction: Fraction }
  where from != to, "needs two different comparison stars"

pub data FainterThan { comparison: Name }

// A reading names comparison stars, and not their magnitudes, so it can be worked out again.
pub type Reading = between(Between) | fainter_than(FainterThan)
pub Reading is Json { tag = :member("kind") }

pub fn Reading.labels(self) -> List<Name> {
  match self {
    :between(seen) => [seen.from, seen.to]
    :fainter_than(unseen) => [unseen.comparison]
  }
}

// A `limit` only says that the star was fainter than that. A reading is `orphaned` on a chart that
// lacks one of its comparison stars.
pub type Brightness = measured(Magnitude) | limit(Magnitude) | orphaned

pub fn Reading.brightness(self, comparisons: Comparisons) -> Brightness {
  claim match self {
    :between(seen) => if comparisons.has(seen.from) and comparisons.has(seen.to) {
      result == :measured(interpolate(comparisons[seen.from], comparisons[seen.to], seen.fraction))
    } else {
      result is :orphaned
    }
    :fainter_than(unseen) => if comparisons.has(unseen.comparison) {
      result == :limit(comparisons[unseen.comparison])
    } else {
      result is :orphaned
    }
  }

  // A star that nobody saw is never given a magnitude.
  claim if result is :measured(_) { self is not :fainter_than(_) }

  @brightness_by(label => comparisons.get(label))
}

// `magnitude_of` is given each of the reading's labels, and returns none for a missing star.
pub fn Reading.brightness_by(self, magnitude_of: fn(Str) -> Magnitude?) -> Brightness {
  match self {
    :between(seen) => {
      from = magnitude_of(seen.from) else return :orphaned
      to = magnitude_of(seen.to) else return :orphaned
      :measured(interpolate(from, to, seen.fraction))
    }
    :fainter_than(unseen) => :limit(magnitude_of(unseen.comparison) else return :orphaned)
  }
}
