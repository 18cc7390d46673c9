// A sample State, and helpers for the tests in state/. Those break each rule in `State.rules` on
// purpose. The routes never do, so nothing else would notice if a rule were weakened or removed.
import ./magnitudes { Magnitude }
import ./readings { FainterThan }

fn sample_chart(revision: Int) -> Chart {
  comparisons = Map<Name, Magnitude>.of_pairs([("A", 8), ("B", 9)])
  Chart { star: "SS Cyg", revision, comparisons, reviewer: "rita", published_at: Moment.epoch() }
}

// Ann's estimate on revision 2 of X1.
fn sample_estimate() -> Estimate {
  reading = FainterThan { comparison: "B" }
  report = Report { chart: "X1", observed_at: Moment.epoch(), reading: :fainter_than(reading) }
  first = Computed { revision: 2, brightness: :limit(9) }
  Estimate { star: "SS Cyg", observer: "ann", logged_at: Moment.epoch(), report, first }
}

fn a_to_84() -> Rename { Rename { from: "A", to: "84" } }

// X1 has been revised once, and has one estimate.
fn sample_state() -> State {
  var state = State {}
  state.superseded.insert(("X1", 1), sample_chart(1))
  state.charts.insert("X1", sample_chart(2))
  state.estimates.insert("e1", sample_estimate())
  state
}

// Returns the rule that this edit to the sample State breaks.
fn broken_rule(user: Str, role: Int, make_edit: fn(edit State)) -> Text? {
  broken_rule_from(sample_state(), user, role, make_edit)
}

fn broken_rule_from(before: State, user: Str, role: Int, make_edit: fn(edit State)) -> Text? {
  var after = copy before, tx = saved_state.fake_tx(user, Moment.epoch(), role)
  make_edit(edit after)
  saved_state.run_rules(before, after, edit tx)
  tx.broken_rule.map(rule => "{rule.text()}")
}

fn supersede(edit state: State, take next: Chart) {
  state.superseded.insert(("X1", 2), sample_chart(2))
  state.charts.put("X1", next)
}

// Takes the action without asking whether it's allowed.
fn after_action(take estimate: Estimate, action: Action, by: Str) -> Estimate {
  estimate.standing = action.leads_to
  estimate.history.push(Event { action, by, at: Moment.epoch(), reason: "doubtful" })
  estimate
}

test "an observer is refused, even by a route that lets them in" {
  var state = sample_state()
  (ann, comparisons) = (saved_state.fake_tx("ann", Moment.epoch()), sample_chart(1).comparisons)
  expect state.add_chart(ann, "X2", "Mira", comparisons) fails error.Error { status: 403, .. }
  expect state.revise_chart(ann, "X1", 2, comparisons) fails error.Error { status: 403, .. }
  expect state.rename_comparison(ann, "X1", 2, a_to_84()) fails error.Error { status: 403, .. }
  expect state.act_on(ann, "e1", each(:flag, :unflag), "why") fails error.Error { status: 403, .. }
}
