// The stored data, and the rules that every change to it follows.
import error
import server/saved_state { Tx }
import server/store
import ./access
import ./charts { Chart, Comparisons }
import ./names { Name }

pub type State {
  // The latest revision of each chart, by the chart's name.
  pub readonly charts: store.Table<Text, Chart> = store.Table(),

  // The revisions that those have replaced, by the chart's name and the revision's number.
  pub readonly superseded: store.Table<(Text, Int), Chart> = store.Table(),
}

pub State is store.Tables

pub const database = saved_state.Database<State>.new()

pub State is saved_state.Stored {
  fn rules(before: State, after: State, edit tx: Tx) {
    State { charts, superseded } = after  // A new table won't compile until it's listed here.

    by_reviewer = charts.all_changes(before.charts, (_, _, _) => tx.role >= access.reviewer_role)
    tx.guard_rule("only a reviewer changes a chart", by_reviewer)

    follows_on = charts.all_changes(before.charts, (name, old_chart, new_chart) => {
      was = old_chart else return true
      new_chart is some(chart)
        and chart.star == was.star
        and chart.revision - 1 == was.revision
        and superseded.get((name, was.revision)) == was
    })

    kept_follows_on = tx.keeps_rule("a chart only changes by its next revision", follows_on)
    proved require kept_follows_on

    history_is_fixed = superseded.all_old_rows(before.superseded, _ => false)
    kept_history = tx.keeps_rule("a superseded revision never changes", history_is_fixed)
    proved require kept_history
  }
}

pub fn State.add_chart(
  edit self,
  tx: Tx,
  name: Name,
  star: Name,
  comparisons: Comparisons,
) -> Chart {
  if @charts.has(name) {
    fail error.conflict("A chart already has that name.", code: "chart_exists")
  }

  chart = Chart { star, revision: 1, comparisons, reviewer: tx.user_id, published_at: tx.now }
  @charts.insert(name, chart)
  chart
}

// A revision replaces all of a chart's comparison stars. It has to be based on the latest one, or a
// reviewer could undo another's work without having seen it.
pub fn State.revise_chart(
  edit self,
  tx: Tx,
  name: Str,
  based_on: Int,
  comparisons: Comparisons,
) -> Chart {
  claim if succeeds { (old @charts).row(name)?.revision == based_on }
  claim if succeeds { @charts.row(name)?.comparisons == comparisons }

  latest = error.found(@charts.get(name))
  if latest.revision != based_on {
    fail error.conflict("That isn't the chart's latest revision.", code: "stale_revision")
  }

  revision = latest.revision + 1
  chart = Chart {
    star: latest.star,
    revision,
    comparisons,
    reviewer: tx.user_id,
    published_at: tx.now,
  }

  @superseded.insert((name, latest.revision), latest)
  @charts.put(name, chart)
  chart
}

pub fn State.chart_at(self, name: Str, revision: Int) -> Chart? {
  latest = try @charts.get(name)
  if latest.revision == revision { latest } else { @superseded.get((name, revision)) }
}
