// A chart gives the magnitudes of the steady stars around one variable star.
import json { Json }
import server/store
import ./magnitudes { Magnitude }
import ./names { Name }

// Each comparison star's magnitude, by its label on the chart.
pub type Comparisons = Map<Name, Magnitude> where it.size <= 500, "can have at most 500 stars"

pub fn labels_only_in(these: Comparisons, others: Comparisons) -> Set<Text> {
  claim every label: Text {
    result.has(label) == (these.has(label) and not others.has(label))
  }

  var labels = Set<Text>()
  for label, _ in these {
    if not others.has(label) { labels.add(label) }
  }

  labels
}

pub type Revision = Int where it >= 1

// A change to one comparison star's label.
pub data Rename is Json { from: Name, to: Name }

pub spec fn Rename.turns(self, before: Comparisons, after: Comparisons) -> Bool {
  after.get(@to) == before.get(@from) and not after.has(@from) and every label: Text {
    if label != @from and label != @to { after.get(label) == before.get(label) }
  }
}

// The star keeps its place in the chart's order.
pub fn Rename.applied_to(self, comparisons: Comparisons) -> Comparisons {
  require comparisons.has(@from) and not comparisons.has(@to)
  claim @turns(comparisons, result)

  var renamed = Map<Name, Magnitude>()
  for label, magnitude in comparisons {
    renamed[if label == @from { @to } else { label }] = magnitude
  }

  renamed
}

// One revision of a chart.
pub data Chart {
  star: Name,
  revision: Revision,
  comparisons: Comparisons,
  reviewer: Text,
  published_at: Moment,
  renamed: Rename? = none,
  has_renames: Bool = false,  // whether this revision or any before it was a rename
}

// Stars that were saved by an earlier build may share a plain form.
pub data ChartIndexes { star: store.Index<Text>, plain_star: store.Index<Text> }

pub ChartIndexes is store.Indexes<Text, Chart> {
  fn add_keys(edit self, _name: Text, chart: Chart) {
    @star.add(chart.star)
    @plain_star.add(names.plain_form(chart.star))
  }
}
