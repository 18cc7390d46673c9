// Renames, and which comparison star each label of a chart or a report means.
part of state

// ## The rules that every change follows

fn keep_label_rules(before: State, after: State, edit tx: Tx) {
  labels = after.labels

  by_rename = labels.holders.all_changes(before.labels.holders, (key, _, _) => {
    (name, label) = key
    new_rename(before, after, name) is some(rename) and (label == rename.from or label == rename.to)
  })
    and labels.places.all_changes(before.labels.places, (key, _, _) => {
      new_rename(before, after, key.0) is not none
    })

  kept_by_rename = tx.keeps_rule("only a rename changes what a label means", by_rename)
  proved require kept_by_rename
}

// The rename that a change published on that chart, if there's one.
fn new_rename(before: State, after: State, name: Str) -> Rename? {
  chart = try after.charts.get(name)
  if before.charts.get(name)?.revision == chart.revision { none } else { chart.renamed }
}

// ## What stays true of the rows

// This is why `current` may go by the labels alone on a chart that has had no rename.
spec fn State.has_plain_labels_until_renamed(self) -> Bool {
  (every name: Text {
    @charts.row(name)?.has_renames == true or @labels.is_untouched(name)
  })
    and every id: Text {
      if @estimates.row(id) is some(estimate) {
        @charts.row(estimate.report.chart)?.has_renames == true or estimate.identities.is_empty()
      }
    }
}

// ## A report's stars

fn State.identities_for(self, report: Report) -> List<(Text, Identity)> {
  var identities = List<(Text, Identity)>()
  for label in report.reading.labels() {
    holder = @labels.holder(report.chart, label)
    if holder != first_holder(label) { identities.push((label, holder)) }
  }

  identities
}

// What a saved estimate comes to on the latest revision of its chart, whatever its comparison stars
// are called there.
pub fn State.current(self, estimate: Estimate) -> Computed {
  claim @charts.row(estimate.report.chart)?.revision == result.revision
    and result.brightness == @latest_brightness(estimate)

  report = estimate.report
  @charts.read(report.chart, chart => {
    brightness = report.reading.brightness_by(label => {
      // Until a chart's first rename, each label means the star that it always did, so the lines
      // needn't be read. That's quicker, and `has_plain_labels_until_renamed` says why it's right.
      if not chart.has_renames { return chart.comparisons.get(label) }
      @labels.magnitude_of(report.chart, chart.comparisons, estimate.identity_of(label))
    })

    Computed { revision: chart.revision, brightness }
  }) else panic("the rules keep every estimate's chart")
}

// The magnitude that the star behind one of the estimate's labels has now.
spec fn State.latest_magnitude(self, estimate: Estimate, label: Str) -> Magnitude? {
  chart = try @charts.row(estimate.report.chart)
  if not chart.has_renames { return chart.comparisons.get(label) }
  @labels.magnitude_on(estimate.report.chart, chart.comparisons, estimate.identity_of(label))
}

pub spec fn State.latest_brightness(self, estimate: Estimate) -> Brightness {
  match estimate.report.reading {
    :between(seen) => {
      from = @latest_magnitude(estimate, seen.from) else return :orphaned
      to = @latest_magnitude(estimate, seen.to) else return :orphaned
      :measured(interpolate(from, to, seen.fraction))
    }
    :fainter_than(unseen) => {
      limit = @latest_magnitude(estimate, unseen.comparison) else return :orphaned
      :limit(limit)
    }
  }
}

// ## Renaming

// Publishes a revision in which one comparison star has a new label.
pub fn State.rename_comparison(
  edit self,
  tx: Tx,
  name: Str,
  based_on: Int,
  rename: Rename,
) -> Chart {
  claim succeeds
    == (tx.role >= access.reviewer_role
      and (old @charts).row(name) is some(was)
      and was.revision == based_on
      and was.comparisons.has(rename.from)
      and not was.comparisons.has(rename.to)
      and (new_names.is_visible(rename.to)
        or new_names.is_on_some_revision(old self, name, rename.to)))

  claim if fails { identical(self, old self) }
  claim identical(@estimates, old @estimates)
  claim if succeeds {
    @charts.row(name) == result
      and result.renamed == rename
      and (old @charts).row(name) is some(was)
      and rename.turns(was.comparisons, result.comparisons)
  }

  // Nobody's result moves, on any chart, and no orphan is given another star's magnitude.
  claim if (old self).is_valid() {
    every id: Text {
      if @estimates.row(id) is some(estimate) {
        @latest_brightness(estimate) == (old self).latest_brightness(estimate)
      }
    }
  }

  // Until the next rename, the star has whatever a revision gives its new label, or lacks it.
  claim if succeeds {
    every identity: Identity {
      every later: Comparisons {
        if (old @labels).means(name, rename.from, identity) {
          @labels.magnitude_on(name, later, identity) == later.get(rename.to)
        }
      }
    }
  }

  latest = @chart_to_revise(tx, name, based_on)
  if not new_names.may_use_label(self, name, rename.to) { fail refusals.invisible_label() }
  if not latest.comparisons.has(rename.from) { fail refusals.unknown_comparison() }
  if latest.comparisons.has(rename.to) { fail refusals.label_in_use() }

  @labels.rename(name, rename.from, rename.to)
  chart = @publish_after(tx, name, latest, rename.applied_to(latest.comparisons), rename)

  // Each star has the magnitude that it had, or still lacks one.
  prove if (old @labels).is_valid() {
    every identity: Identity {
      @labels.magnitude_on(name, chart.comparisons, identity)
        == (old @labels).magnitude_on(name, latest.comparisons, identity)
    }
  }

  prove if (old self).is_valid() {
    every id: Text {
      every label: Text {
        if @estimates.row(id) is some(estimate) {
          @latest_magnitude(estimate, label) == (old self).latest_magnitude(estimate, label)
        }
      }
    }
  }

  chart
}

// Finds a label that `next` drops, and one that it adds and that the same star had earlier. This
// follows the dropped stars back through the revisions, since nothing else keeps their earlier
// labels.
fn State.traded_label(self, name: Str, latest: Chart, next: Comparisons) -> (Text, Text)? {
  claim if result is some((dropped, earlier)) {
    latest.has_renames
      and latest.comparisons.has(dropped)
      and not next.has(dropped)
      and next.has(earlier)
      and not latest.comparisons.has(earlier)
  }

  dropped = charts.labels_only_in(latest.comparisons, next)
  added = charts.labels_only_in(next, latest.comparisons)
  if not latest.has_renames or dropped.is_empty() or added.is_empty() { return none }

  var lines = @labels.trace_back(name, dropped)
  var earlier_revisions = @superseded.all().under(name).reversed()
  for revision in reverse 1..=latest.revision {
    renamed = if revision == latest.revision {
      latest.renamed
    } else {
      row = earlier_revisions.next() else panic("the rules keep every revision")
      row.read(chart => chart.renamed)
    }

    rename = renamed else continue
    if lines.undo(rename) is some(identity) and added.has(rename.from) {
      for label in dropped {
        if @labels.holder(name, label) == identity { return (label, rename.from) }
      }
    }
  }

  none
}
