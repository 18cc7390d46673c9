test "only a rename changes what a label means" {
  rule = "only a rename changes what a label means"
  renamed = Chart { ..sample_chart(3), renamed: a_to_84() }
  expect broken_rule("ann", 0, state => state.labels.rename("X1", "A", "84")) == rule
  for (next, to) in [(sample_chart(3), "84"), (renamed, "85")] {
    expect broken_rule("rita", 1, state => {
      supersede(edit state, next)
      state.labels.rename("X1", "A", to)
    }) == rule
  }
}
