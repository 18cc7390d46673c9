import tasks

// A request has 256 MiB, which a few observers' quotas could outgrow. This is that case in small.
test "a crowded night is averaged in little memory" {
  var state = sample_state()
  estimate = sample_estimate()
  for id in 0..20_000 { state.estimates.insert("{id}", estimate) }

  night = nights.night_of(estimate.report.observed_at)
  limits = tasks.Limits { memory: 256 << 10 }
  expect tasks.isolated(limits, () => state.summary_of("SS Cyg", night)).limits == 20_001
}
