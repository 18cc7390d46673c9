// ## Each rule, broken on purpose

test "only a reviewer changes a chart" {
  expect broken_rule("rita", 1, state => state.charts.insert("X2", sample_chart(1))) is none
  expect broken_rule("ann", 0, state => state.charts.insert("X2", sample_chart(1)))
    == "only a reviewer changes a chart"
  expect broken_rule("rita", 0, state => supersede(edit state, sample_chart(3)))
    == "only a reviewer changes a chart"
}

test "a new chart starts at revision 1" {
  expect broken_rule("rita", 1, state => state.charts.insert("X2", sample_chart(2)))
    == "a new chart starts at revision 1"
}

fn chart_of(star: Name) -> Chart { Chart { ..sample_chart(1), star } }

test "a new star isn't another's name respelled" {
  rule = "a new star isn't another's name respelled"
  expect broken_rule("rita", 1, state => state.charts.insert("X2", chart_of("ss Cyg"))) is none
  expect broken_rule("rita", 1, state => state.charts.insert("X2", chart_of("SS  Cyg"))) == rule
  expect broken_rule("rita", 1, state => {
    for star in ["U Her", "U  Her"] { state.charts.insert(star, chart_of(star)) }
  }) == rule
}

test "a chart only changes by its next revision" {
  rule = "a chart only changes by its next revision"
  other_star = Chart { ..sample_chart(3), star: "Mira" }
  expect broken_rule("rita", 1, state => supersede(edit state, sample_chart(3))) is none
  expect broken_rule("rita", 1, state => supersede(edit state, sample_chart(4))) == rule
  expect broken_rule("rita", 1, state => supersede(edit state, other_star)) == rule
  expect broken_rule("rita", 1, state => state.charts.put("X1", sample_chart(3))) == rule
  expect broken_rule("rita", 1, state => state.charts.remove("X1")) == rule
}

test "a revision says who published it, and when" {
  rule = "a revision says who published it, and when"
  expect broken_rule("rex", 1, state => state.charts.insert("X2", sample_chart(1))) == rule
  expect broken_rule("rex", 1, state => supersede(edit state, sample_chart(3))) == rule

  backdated = Chart { ..sample_chart(3), published_at: Moment.epoch() - 1h }
  expect broken_rule("rita", 1, state => supersede(edit state, backdated)) == rule
}

test "only a replaced revision is superseded" {
  rule = "only a replaced revision is superseded"
  (name, revision) = each(("X1", 2), ("X1", 3), ("X2", 1))
  expect broken_rule("ann", 0, state => {
    state.superseded.insert((name, revision), sample_chart(revision))
  }) == rule

  // Nor can a real revision slip in a second copy under another number.
  expect broken_rule("rita", 1, state => {
    supersede(edit state, sample_chart(3))
    state.superseded.insert(("X1", 7), sample_chart(2))
  }) == rule
}

test "a superseded revision never changes" {
  rule = "a superseded revision never changes"
  expect broken_rule("rita", 1, state => state.superseded.remove(("X1", 1))) == rule
  expect broken_rule("rita", 1, state => state.superseded.put(("X1", 1), sample_chart(2))) == rule
}

// ## Names that an earlier build saved

test "look-alike stars that were already saved stay apart, and each may get more charts" {
  var before = State {}
  (rita, stars) = (saved_state.fake_tx("rita", Moment.epoch(), 1), ["\u{3bc} Cep", "\u{b5} Cep"])
  for star in stars { before.charts.insert(star, chart_of(star)) }

  comparisons = sample_chart(1).comparisons
  var after = copy before
  for index, star in stars {
    expect after.add_chart(rita, "M{index}", star, comparisons).star == star
  }

  expect after.add_chart(rita, "M2", "\u{3bc}  Cep", comparisons) fails e
    and e.client_code() == "similar_star"
  expect broken_rule_from(before, "rita", 1, state => {
    for star in stars { state.charts.insert("next of {star}", chart_of(star)) }
  }) is none
}

test "a chart may keep, drop and restore an older label that a new chart couldn't have" {
  var state = sample_state()
  rita = saved_state.fake_tx("rita", Moment.epoch(), 1)
  label = each<Name>("B\u{200b}", "B\u{2800}")
  (older, plain) = (Map<Name, Magnitude>.of_pairs([(label, 9)]), sample_chart(1).comparisons)
  state.charts.insert("X10", Chart { ..sample_chart(1), comparisons: older })
  for index, comparisons in [older, plain, older] {
    expect state.revise_chart(rita, "X10", index + 1, comparisons).comparisons == comparisons
  }

  expect state.revise_chart(rita, "X1", 2, older) fails error.Error { status: 400, .. }
}

test "a star with such an older label can be renamed, and renamed back" {
  var state = State {}
  (rita, older) = (saved_state.fake_tx("rita", Moment.epoch(), 1), each("B\u{200b}", "B\u{2800}"))
  comparisons = Map<Name, Magnitude>.of_pairs([(older, 9)])
  state.charts.insert("X1", Chart { ..sample_chart(1), comparisons })
  _ = state.rename_comparison(rita, "X1", 1, Rename { from: older, to: "B" })
  restored = state.rename_comparison(rita, "X1", 2, Rename { from: "B", to: older })
  expect restored.comparisons == comparisons
}
