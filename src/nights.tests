fn night_at(text: Str) -> Text {
  at = time.parse(text) else panic("that's a time")
  "{night_of(at)}"
}

test "a night runs from noon UTC until the next" {
  expect night_at("2027-01-05T11:59:59.999999Z") == "2027-01-04"
  expect night_at("2027-01-05T12:00:00Z") == "2027-01-05"
  expect night_at("2027-01-06T00:00:00Z") == "2027-01-05"
  expect night_at("2027-01-06T05:00:00-08:00") == "2027-01-06"
}

test "nights are right before 1970, on a leap day and at the calendar's ends" {
  expect night_at("1896-12-11T11:59:59.5Z") == "1896-12-10"
  expect night_at("2024-03-01T03:00:00Z") == "2024-02-29"
  expect night_at("0001-01-01T00:00:00Z") == "0000-12-31"
  expect night_at("9999-12-31T23:59:59Z") == "9999-12-31"
}

fn summarize(active: [Brightness], excluded: Int = 0) -> Summary {
  var tally = Tally {}
  for brightness in active { tally.add(:active(brightness)) }
  for _ in 0..excluded { tally.add(:excluded) }
  tally.summary()
}

test "only measured estimates are averaged" {
  expect summarize([:measured(8), :limit(12), :measured(9), :orphaned, :limit(1)], excluded: 1)
    == Summary { average: 8.5, measured: 2, limits: 2, orphaned: 1, excluded: 1 }
  expect summarize([:limit(12), :orphaned]).average is none
  expect summarize([]).average is none
}

test "an average of zero is still an average" {
  expect summarize([:measured(-1), :measured(1)]).average == 0
}

test "an average's tie is rounded to the fainter magnitude" {
  expect summarize([:measured(8), :measured(8.001)]).average == 8.001
  expect summarize([:measured(-1), :measured(-1.001)]).average == -1
  expect summarize([:measured(8), :measured(8), :measured(8.001)]).average == 8
}
