test "only a reviewer changes a chart" {
  expect broken_rule("rita", 1, state => state.charts.insert("X2", sample_chart(1))) is none
  expect broken_rule("ann", 0, state => state.charts.insert("X2", sample_chart(1)))
    == "only a reviewer changes a chart"
  expect broken_rule("rita", 0, state => supersede(edit state, sample_chart(3)))
    == "only a reviewer changes a chart"
}

test "a new chart starts at revision 1" {
  expect broken_rule("rita", 1, state => state.charts.insert("X2", sample_chart(2)))
    == "a new chart starts at revision 1"
}

fn chart_of(star: Name) -> Chart { Chart { ..sample_chart(1), star } }

test "a new star isn't another's name respelled" {
  rule = "a new star isn't another's name respelled"
  expect broken_rule("rita", 1, state => state.charts.insert("X2", chart_of("ss Cyg"))) is none
  expect broken_rule("rita", 1, state => state.charts.insert("X2", chart_of("SS  Cyg"))) == rule
  expect broken_rule("rita", 1, state => {
    for star in ["U Her", "U  Her"] { state.charts.insert(star, chart_of(star)) }
  }) == rule
}

test "look-alike stars that were already saved may each get more charts" {
  var before = State {}
  stars = ["\u{3bc} Cep", "\u{b5} Cep"]
  for star in stars { before.charts.insert(star, chart_of(star)) }
  expect broken_rule_from(before, "rita", 1, state => {
    for star in stars { state.charts.insert("next of {star}", chart_of(star)) }
  }) is none
}

test "a chart only changes by its next revision" {
  rule = "a chart only changes by its next revision"
  other_star = Chart { ..sample_chart(3), star: "Mira" }
  expect broken_rule("rita", 1, state => supersede(edit state, sample_chart(3))) is none
  expect broken_rule("rita", 1, state => supersede(edit state, sample_chart(4))) == rule
  expect broken_rule("rita", 1, state => supersede(edit state, other_star)) == rule
  expect broken_rule("rita", 1, state => state.charts.put("X1", sample_chart(3))) == rule
  expect broken_rule("rita", 1, state => state.charts.remove("X1")) == rule
}

test "a revision says who published it, and when" {
  rule = "a revision says who published it, and when"
  expect broken_rule("rex", 1, state => state.charts.insert("X2", sample_chart(1))) == rule
  expect broken_rule("rex", 1, state => supersede(edit state, sample_chart(3))) == rule

  backdated = Chart { ..sample_chart(3), published_at: Moment.epoch() - 1h }
  expect broken_rule("rita", 1, state => supersede(edit state, backdated)) == rule
}

test "only a replaced revision is superseded" {
  rule = "only a replaced revision is superseded"
  (name, revision) = each(("X1", 2), ("X1", 3), ("X2", 1))
  expect broken_rule("ann", 0, state => {
    state.superseded.insert((name, revision), sample_chart(revision))
  }) == rule

  // Nor can a real revision slip in a second copy under another number.
  expect broken_rule("rita", 1, state => {
    supersede(edit state, sample_chart(3))
    state.superseded.insert(("X1", 7), sample_chart(2))
  }) == rule
}

test "a superseded revision never changes" {
  rule = "a superseded revision never changes"
  expect broken_rule("rita", 1, state => state.superseded.remove(("X1", 1))) == rule
  expect broken_rule("rita", 1, state => state.superseded.put(("X1", 1), sample_chart(2))) == rule
}
