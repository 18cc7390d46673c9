// Charts and their revisions.
part of state

// ## The rules that every change follows

fn keep_chart_rules(before: State, after: State, edit tx: Tx) {
  State { charts, superseded, .. } = after

  by_reviewer = charts.all_changes(before.charts, (_, _, _) => tx.role >= access.reviewer_role)
  kept_by_reviewer = tx.keeps_rule("only a reviewer changes a chart", by_reviewer)
  proved require kept_by_reviewer

  starts_at_one = charts.all_changes(before.charts, (_, old_chart, new_chart) => {
    old_chart is not none or new_chart?.revision == 1
  })

  kept_starts_at_one = tx.keeps_rule("a new chart starts at revision 1", starts_at_one)
  proved require kept_starts_at_one

  is_distinct = charts.all_changes(before.charts, (_, _, new_chart) => {
    chart = new_chart else return true
    before.charts.count_by(it => it.star, chart.star) > 0
      or charts.count_by(it => it.plain_star, names.plain_form(chart.star))
        == charts.count_by(it => it.star, chart.star)
  })

  kept_distinct = tx.keeps_rule("a new star isn't another's name respelled", is_distinct)
  proved require kept_distinct

  follows_on = charts.all_changes(before.charts, (name, old_chart, new_chart) => {
    was = old_chart else return true
    new_chart is some(chart)
      and chart.star == was.star
      and chart.revision - 1 == was.revision
      and superseded.get((name, was.revision)) == was
  })

  kept_follows_on = tx.keeps_rule("a chart only changes by its next revision", follows_on)
  proved require kept_follows_on

  is_signed = charts.all_changes(before.charts, (_, _, new_chart) => {
    chart = new_chart else return true
    chart.reviewer == tx.user_id and chart.published_at == tx.now
  })

  kept_signed = tx.keeps_rule("a revision says who published it, and when", is_signed)
  proved require kept_signed

  history_is_fixed = superseded.all_old_rows(before.superseded, _ => false)
  kept_history = tx.keeps_rule("a superseded revision never changes", history_is_fixed)
  proved require kept_history

  was_replaced = superseded.all_changes(before.superseded, (key, _, new_chart) => {
    (name, revision) = key
    chart = new_chart else return true
    before.charts.get(name) == chart
      and chart.revision == revision
      and charts.get(name)?.revision != revision
  })

  kept_was_replaced = tx.keeps_rule("only a replaced revision is superseded", was_replaced)
  proved require kept_was_replaced
}

// ## What stays true of the rows

// The superseded revisions are just those before the latest, each under its own number.
spec fn State.has_whole_history(self) -> Bool {
  every name: Text {
    every revision: Int {
      if @superseded.row((name, revision)) is some(earlier) {
        earlier.revision == revision
          and @charts.row(name) is some(latest)
          and revision < latest.revision
          and earlier.star == latest.star
      } else {
        not (@charts.row(name) is some(latest) and 1 <= revision < latest.revision)
      }
    }
  }
}

// ## Publishing

pub fn State.add_chart(
  edit self,
  tx: Tx,
  name: Name,
  star: Name,
  comparisons: Comparisons,
) -> Chart {
  claim succeeds
    == (tx.role >= access.reviewer_role
      and (old @charts).row(name) is none
      and not new_names.is_respelling(old self, star))

  claim if fails { identical(self, old self) }
  claim if succeeds { @charts.row(name) == result }
  claim if succeeds { result.star == star and result.comparisons == comparisons }
  claim if succeeds { result.renamed is none }

  // A star's first chart is the only one with its plain form.
  claim if succeeds and (old @charts).count_by(it => it.star, star) == 0 {
    @charts.count_by(it => it.star, star) == 1
      and @charts.count_by(it => it.plain_star, names.plain_form(star)) == 1
  }

  check_is_reviewer(tx)
  if @charts.has(name) { fail refusals.chart_exists() }
  if new_names.similar_star(self, star) is some(existing) { fail refusals.similar_star(existing) }

  chart = Chart { star, revision: 1, comparisons, reviewer: tx.user_id, published_at: tx.now }
  @charts.insert(name, chart)
  chart
}

// A revision replaces all of a chart's comparison stars. It has to be based on the latest one, or a
// reviewer could undo another's work without having seen it.
pub fn State.revise_chart(
  edit self,
  tx: Tx,
  name: Str,
  based_on: Int,
  comparisons: Comparisons,
) -> Chart {
  claim succeeds
    == (tx.role >= access.reviewer_role
      and (old @charts).row(name) is some(was)
      and was.revision == based_on
      and every label, _ in comparisons {
        new_names.is_visible(label) or new_names.is_on_some_revision(old self, name, label)
      }
      and (old self).traded_label(name, was, comparisons) is none)

  claim if fails { identical(self, old self) }
  claim if succeeds {
    @charts.row(name) == result and result.comparisons == comparisons
  }

  claim if succeeds { result.renamed is none }

  latest = @chart_to_revise(tx, name, based_on)
  if not comparisons.all((label, _) => new_names.may_use_label(self, name, label)) {
    fail refusals.invisible_label()
  }

  if @traded_label(name, latest, comparisons) is some((dropped, earlier)) {
    fail refusals.undoes_rename(dropped, earlier)
  }

  @publish_after(tx, name, latest, comparisons, renamed: none)
}

// Fails unless the caller may publish the revision after `based_on`.
fn State.chart_to_revise(self, tx: Tx, name: Str, based_on: Int) -> Chart {
  check_is_reviewer(tx)
  latest = error.found(@charts.get(name))
  if latest.revision != based_on { fail refusals.stale_revision() }
  latest
}

fn State.publish_after(
  edit self,
  tx: Tx,
  name: Str,
  latest: Chart,
  comparisons: Comparisons,
  renamed: Rename?,
) -> Chart {
  revision = latest.revision + 1
  chart = Chart {
    star: latest.star,
    revision,
    comparisons,
    reviewer: tx.user_id,
    published_at: tx.now,
    renamed,
    has_renames: latest.has_renames or renamed is not none,
  }

  @superseded.insert((name, latest.revision), latest)
  @charts.put(name, chart)
  chart
}

// ## Reading

pub fn State.chart_at(self, name: Str, revision: Int) -> Chart? {
  claim if result is some(chart) {
    @charts.row(name) == chart or @superseded.row((name, revision)) == chart
  }

  // It's the revision that was asked for, and every one that was ever published can be found.
  claim if @is_valid() and result is some(chart) { chart.revision == revision }
  claim if @is_valid() {
    (result is not none) == (@charts.row(name) is some(latest) and 1 <= revision <= latest.revision)
  }

  latest = try @charts.get(name)
  if latest.revision == revision { latest } else { @superseded.get((name, revision)) }
}

pub fn State.has_chart_of(self, star: Str) -> Bool {
  claim result == any name: Text { @charts.row(name)?.star == star }

  @charts.count_by(it => it.star, star) > 0
}

// A star without a chart gets 404, so that a misspelled name doesn't look like an unobserved star.
pub fn State.check_star_exists(self, star: Str) {
  if not @has_chart_of(star) { fail error.not_found() }
}
