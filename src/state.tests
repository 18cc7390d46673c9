// These tests break each rule in `State.rules` on purpose. The routes never do, so nothing else
// would notice if a rule were weakened or removed.
import ./magnitudes { Magnitude }

fn chart_at(revision: Int) -> Chart {
  comparisons = Map<Name, Magnitude>.of_pairs([("A", 8), ("B", 9)])
  Chart { star: "SS Cyg", revision, comparisons, reviewer: "rita", published_at: Moment.epoch() }
}

// Returns the rule that this edit breaks, starting from a State that has the chart X1.
fn broken_rule(user: Str, role: Int, make_edit: fn(edit State)) -> Text? {
  var before = State {}
  before.charts.insert("X1", chart_at(1))
  var after = copy before, tx = saved_state.fake_tx(user, Moment.epoch(), role)
  make_edit(edit after)
  saved_state.run_rules(before, after, edit tx)
  tx.broken_rule.map(rule => "{rule.text()}")
}

test "only a reviewer changes a chart" {
  expect broken_rule("rita", 1, state => state.charts.insert("X2", chart_at(1))) is none
  expect broken_rule("ann", 0, state => state.charts.insert("X2", chart_at(1)))
    == "only a reviewer changes a chart"
}
