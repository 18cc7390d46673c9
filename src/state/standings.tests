// Returns the rule that's broken if e1 changes from one value to another.
fn rule_against(user: Str, role: Int, was: Estimate, estimate: Estimate) -> Text? {
  var before = sample_state()
  before.estimates.put("e1", was)
  broken_rule_from(before, user, role, state => state.estimates.put("e1", estimate))
}

test "a new estimate is active, with no history" {
  var estimate = after_action(sample_estimate(), :withdraw, "ann")
  if each(true, false) { estimate.standing = :active } else { estimate.history.clear() }
  expect broken_rule("ann", 0, state => state.estimates.insert("e2", estimate))
    == "a new estimate is active, with no history"
}

test "an observer's action is final" {
  was = after_action(sample_estimate(), each(:withdraw, :correct), "ann")
  expect rule_against("ann", 0, was, after_action(was, each(Action.all), "ann"))
    == "an observer's action is final"
}

test "each action is added to its estimate's history" {
  was = after_action(sample_estimate(), :flag, "rita")
  var estimate = after_action(was, :withdraw, "ann")
  expect rule_against("ann", 0, was, estimate) is none

  last = was.history.size
  match each(0..7) {
    0 => estimate.history.truncate(last)
    1 => estimate.history[last].by = "dee"
    2 => estimate.history[last].at -= 1h
    3 => estimate.history[last].action = :unflag
    4 => estimate.history[0].reason = "rewritten"
    5 => _ = estimate.history.remove(0)
    else => estimate = after_action(estimate, :withdraw, "ann")
  }

  expect rule_against("ann", 0, was, estimate) == "each action is added to its estimate's history"
}

test "only the right user changes a standing" {
  (rule, active) = ("only the right user changes a standing", sample_estimate())
  expect rule_against("rita", 1, active, after_action(active, :withdraw, "rita")) == rule
  expect rule_against("ann", 0, active, after_action(active, :flag, "ann")) == rule

  flagged = after_action(active, :flag, "rita")
  expect rule_against("rita", 1, active, flagged) is none
  expect rule_against("ann", 0, flagged, after_action(flagged, :unflag, "ann")) == rule
}

fn mark_corrected(edit state: State, action: Action, corrected_by: Str?) {
  state.estimates.put("e1", Estimate {
    ..after_action(sample_estimate(), action, "ann"),
    corrected_by,
  })
}

fn add_replacement(edit state: State, id: Str) {
  state.estimates.insert(id, Estimate { ..sample_estimate(), corrects: "e1" })
}

test "a corrected estimate has a new replacement" {
  rule = "a corrected estimate has a new replacement"
  expect broken_rule("ann", 0, state => mark_corrected(edit state, :correct, none)) == rule
  expect broken_rule("ann", 0, state => mark_corrected(edit state, :correct, "e2")) == rule
  expect broken_rule("ann", 0, state => {
    mark_corrected(edit state, :correct, "e2")
    state.estimates.insert("e2", sample_estimate())
  }) == rule

  expect broken_rule("ann", 0, state => {
    mark_corrected(edit state, :withdraw, "e2")
    add_replacement(edit state, "e2")
  }) == rule
}

test "a correction is its estimate's one replacement" {
  rule = "a correction is its estimate's one replacement"
  expect broken_rule("ann", 0, state => add_replacement(edit state, "e2")) == rule
  expect broken_rule("ann", 0, state => {
    mark_corrected(edit state, :correct, "e2")
    for id in ["e2", "e3"] { add_replacement(edit state, id) }
  }) == rule
}
