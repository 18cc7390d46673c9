// These tests break each rule in `State.rules` on purpose. The routes never do, so nothing else
// would notice if a rule were weakened or removed.
import ./magnitudes { Magnitude }

fn sample_chart(revision: Int) -> Chart {
  comparisons = Map<Name, Magnitude>.of_pairs([("A", 8), ("B", 9)])
  Chart { star: "SS Cyg", revision, comparisons, reviewer: "rita", published_at: Moment.epoch() }
}

// Returns the rule that this edit breaks, starting from a State in which X1 has been revised once.
fn broken_rule(user: Str, role: Int, make_edit: fn(edit State)) -> Text? {
  var before = State {}
  before.superseded.insert(("X1", 1), sample_chart(1))
  before.charts.insert("X1", sample_chart(2))
  var after = copy before, tx = saved_state.fake_tx(user, Moment.epoch(), role)
  make_edit(edit after)
  saved_state.run_rules(before, after, edit tx)
  tx.broken_rule.map(rule => "{rule.text()}")
}

test "only a reviewer changes a chart" {
  expect broken_rule("rita", 1, state => state.charts.insert("X2", sample_chart(1))) is none
  expect broken_rule("ann", 0, state => state.charts.insert("X2", sample_chart(1)))
    == "only a reviewer changes a chart"
}

fn supersede(edit state: State, take next: Chart) {
  state.superseded.insert(("X1", 2), sample_chart(2))
  state.charts.put("X1", next)
}

test "a chart only changes by its next revision" {
  rule = "a chart only changes by its next revision"
  other_star = Chart { ..sample_chart(3), star: "Mira" }
  expect broken_rule("rita", 1, state => supersede(edit state, sample_chart(3))) is none
  expect broken_rule("rita", 1, state => supersede(edit state, sample_chart(4))) == rule
  expect broken_rule("rita", 1, state => supersede(edit state, other_star)) == rule
  expect broken_rule("rita", 1, state => state.charts.put("X1", sample_chart(3))) == rule
  expect broken_rule("rita", 1, state => state.charts.remove("X1")) == rule
}

test "a superseded revision never changes" {
  rule = "a superseded revision never changes"
  expect broken_rule("rita", 1, state => state.superseded.remove(("X1", 1))) == rule
  expect broken_rule("rita", 1, state => state.superseded.put(("X1", 1), sample_chart(2))) == rule
}
