const between: Reading = :between(Between { from: "A", to: "B", fraction: 0.25 })
const fainter_than: Reading = :fainter_than(FainterThan { comparison: "B" })

fn on_chart(reading: Reading, comparisons: Str) -> Brightness {
  reading.brightness(json.decode<Comparisons>(comparisons))
}

test "a reading takes its magnitudes from the chart" {
  expect on_chart(between, `{"A":8,"B":10}`) == :measured(8.5)
  expect on_chart(between, `{"A":10,"B":8}`) == :measured(9.5)
  expect on_chart(fainter_than, `{"B":10}`) == :limit(10)
}

test "a reading is orphaned if the chart lacks any of its stars" {
  expect on_chart(between, each(`{"A":8}`, `{"B":10}`, `{"a":8,"b":10}`, `{}`)) == :orphaned
  expect on_chart(fainter_than, `{"A":8}`) == :orphaned
}

test "a reading that makes no sense can't be read" {
  expect json.decode_strict<Reading>(`{"kind":"between","from":"A","to":"B","fraction":0.25}`)
    == between
  for text in [
    `{"kind":"between","from":"A","to":"A","fraction":0.5}`,
    `{"kind":"between","from":"A","to":"B","fraction":1.001}`,
    `{"kind":"between","from":"A","to":"B","fraction":-0.001}`,
    `{"kind":"between","from":"A","to":"B"}`,
    `{"kind":"fainter_than","comparison":"B","fraction":0.5}`,
  ] {
    expect json.decode_strict<Reading>(text) fails json.Error { .. }
  }
}
