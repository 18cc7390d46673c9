// The stored data, and the rules that every change to it follows.
import error
import server/saved_state { Tx }
import server/store
import ./access
import ./charts { Chart, Comparisons }
import ./names { Name }

pub type State {
  // The latest revision of each chart, by the chart's name.
  pub readonly charts: store.Table<Text, Chart> = store.Table(),
}

pub State is store.Tables

pub const database = saved_state.Database<State>.new()

pub State is saved_state.Stored {
  fn rules(before: State, after: State, edit tx: Tx) {
    State { charts } = after  // A new table won't compile until it's listed here.

    by_reviewer = charts.all_changes(before.charts, (_, _, _) => tx.role >= access.reviewer_role)
    tx.guard_rule("only a reviewer changes a chart", by_reviewer)
  }
}

pub fn State.add_chart(
  edit self,
  tx: Tx,
  name: Name,
  star: Name,
  comparisons: Comparisons,
) -> Chart {
  if @charts.has(name) {
    fail error.conflict("A chart already has that name.", code: "chart_exists")
  }

  chart = Chart { star, revision: 1, comparisons, reviewer: tx.user_id, published_at: tx.now }
  @charts.insert(name, chart)
  chart
}
