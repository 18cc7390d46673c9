// ## Each rule, broken on purpose

test "what was logged never changes" {
  rule = "what was logged never changes"
  expect broken_rule("ann", 0, state => state.estimates.remove("e1")) == rule

  var moved = sample_estimate()
  moved.report.observed_at -= 1h
  expect broken_rule("ann", 0, state => state.estimates.put("e1", moved)) == rule

  // Nor can it change along with its standing.
  var withdrawn = after_action(sample_estimate(), :withdraw, "ann")
  withdrawn.first.revision = 1
  expect broken_rule("ann", 0, state => state.estimates.put("e1", withdrawn)) == rule
}

test "an estimate names whoever logged it" {
  expect broken_rule("ann", 0, state => state.estimates.insert("e2", sample_estimate())) is none
  expect broken_rule("dee", 0, state => state.estimates.insert("e2", sample_estimate()))
    == "an estimate names whoever logged it"
}

test "an estimate's first result is from its chart" {
  var estimate = sample_estimate()
  match each(0..5) {
    0 => estimate.star = "Mira"
    1 => estimate.report.chart = "X2"
    2 => estimate.first.revision = 1
    3 => estimate.first.brightness = :measured(9)
    else => {
      estimate.report.reading = :fainter_than(readings.FainterThan { comparison: "Z" })
      estimate.first.brightness = :orphaned
    }
  }

  expect broken_rule("ann", 0, state => state.estimates.insert("e2", estimate))
    == "an estimate's first result is from its chart"
}

test "an estimate is of the stars that had its labels" {
  var estimate = sample_estimate()
  estimate.identities.push(("B", first_holder("A")))
  expect broken_rule("ann", 0, state => state.estimates.insert("e2", estimate))
    == "an estimate is of the stars that had its labels"
}

// ## The quota

test "each observer has a quota of their own" {
  var state = sample_state()
  report = sample_estimate().report
  (ann, dee) =
    (saved_state.fake_tx("ann", Moment.epoch()), saved_state.fake_tx("dee", Moment.epoch()))
  _ = state.log_estimate(ann, "e2", report, quota: 2)
  expect state.log_estimate(ann, "e3", report, quota: 2) fails error.Error { status: 409, .. }
  expect state.log_estimate(dee, "e3", report, quota: 2).observer == "dee"
}

test "no action frees quota, and only a correction needs any" {
  var state = sample_state()
  (ann, report) = (saved_state.fake_tx("ann", Moment.epoch(), 1), sample_estimate().report)
  replacement = state.correct(ann, "e1", "why", "e2", report, quota: 2)
  expect state.correct(ann, "e2", "why", "e3", report, quota: 2) fails error.Error {
    status: 409,
    ..,
  }

  expect state.estimates.get("e2") == replacement and not state.estimates.has("e3")

  for action in [Action.flag, :unflag, :withdraw] { _ = state.act_on(ann, "e2", action, "why") }
  expect state.log_estimate(ann, "e3", report, quota: 2) fails error.Error { status: 409, .. }
}
