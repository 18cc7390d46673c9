// Compares the server with a plain model, which is written from the spec and calls none of the
// server's code. Unlike the server, it rewrites each estimate when its chart is revised.
import server/scenarios { kill, start }
import ./scenes {
  between, client, fainter_than, post_chart, post_report, post_revision, with_server,
}

// There are three charts, each with up to three comparison stars. Magnitudes and fractions are in
// thousandths.
type OneOfThree = Int where 0 <= it <= 2
type Milli = Int where -30_000 <= it <= 40_000
type Share = Int where 0 <= it <= 1_000
type Hour = Int where 0 <= it < 60  // since midnight at the start of 2027-02-01
type Stars = [Milli?; 3]
type PageSize = Int where 1 <= it <= 3

const star_of_chart: [Str] = ["Mira", "Mira", "Algol"]

data Sighting { chart: OneOfThree, hour: Hour, from: OneOfThree, share: Share, was_seen: Bool }
type Step = log(Sighting) | revise(OneOfThree, Stars) | crash

// `first` and `current` are a magnitude if the star was seen, and otherwise a limit.
data Entry { id: Text, sighting: Sighting, first: Int, current: Int? }
data Published { chart: Int, revision: Int, stars: Stars }

data Model {
  charts: List<Stars> = [],
  revisions: List<Int> = [],
  history: List<Published> = [],
  entries: List<Entry> = [],
}

fn Sighting.to(self) -> Int { (@from + 1) % 3 }

fn nearest(numerator: Int, denominator: Int) -> Int {
  below = numerator.floor_div(denominator)
  if numerator - below * denominator < (below + 1) * denominator - numerator {
    below
  } else {
    below + 1
  }
}

fn Sighting.value_on(self, stars: Stars) -> Int? {
  from = try stars[@from]
  if not @was_seen { return from }
  to = try stars[@to()]
  nearest(from * (1000 - @share) + to * @share, 1000)
}

fn decimal(thousandths: Int?) -> Text {
  n = thousandths else return "null"
  "{if n < 0 { "-" } else { "" }}{n.abs() / 1000}.{(n.abs() % 1000).zero_pad(3)}"
}

fn stars_json(stars: Stars) -> Text {
  var members = List<Text>()
  for label, magnitude in stars {
    if magnitude is some(known) { members.push("\"{label}\":{decimal(known)}") }
  }

  "\{{members.join(",")}}"
}

fn Model.log(edit self, sighting: Sighting) {
  Sighting { chart, hour, from, share, was_seen } = sighting
  reading = if was_seen {
    between("{from}", "{sighting.to()}", decimal(share))
  } else {
    fainter_than("{from}")
  }

  reply = post_report(
    "ann",
    reading,
    "2027-02-0{1 + hour / 24}T{(hour % 24).zero_pad(2)}:00:00Z",
    "{chart}",
  )
  if sighting.value_on(@charts[chart]) is some(first) {
    @entries.push(Entry { id: reply.text_at("id"), sighting, first, current: first })
  } else {
    expect reply.status() == 422
  }
}

fn Model.revise(edit self, chart: Int, stars: Stars) {
  expect post_revision("rita", "{chart}", @revisions[chart], stars_json(stars)).status() == 201
  @revisions[chart] += 1
  @charts[chart] = stars
  @history.push(Published { chart, revision: @revisions[chart], stars })
  for edit entry in @entries {
    if entry.sighting.chart == chart { entry.current = entry.sighting.value_on(stars) }
  }
}

fn Model.check_estimates(self) {
  for entry in @entries {
    shown = client("bo").get("/estimates/{entry.id}")
    field = if entry.sighting.was_seen { "magnitude" } else { "fainter_than" }
    expect shown.json_at("first.{field}") == decimal(entry.first)
    expect shown.json_at("current.{field}") == decimal(entry.current)
  }
}

fn Model.check_nights(self, star: Str) {
  page = client("bo").get("/stars/{star}/nights")
  var listed = 0
  for (night, noon) in [("2027-01-31", -12), ("2027-02-01", 12), ("2027-02-02", 36)] {
    entries = @entries.filter(entry => {
      star_of_chart[entry.sighting.chart] == star and noon <= entry.sighting.hour < noon + 24
    })

    if entries.is_empty() { continue }
    seen = entries.filter(entry => entry.sighting.was_seen).filter_map(entry => entry.current)
    average = if seen.is_empty() { "null" } else { decimal(nearest(seen.sum(), seen.size)) }
    orphaned = entries.count(entry => entry.current is none)
    expect page.text_at("nights.{listed}.night") == night
    expect page.json_at("nights.{listed}.average") == average
    expect page.int_at("nights.{listed}.measured") == seen.size
    expect page.int_at("nights.{listed}.orphaned") == orphaned
    expect page.int_at("nights.{listed}.limits") == entries.size - seen.size - orphaned
    listed += 1
  }

  expect page.int_at("nights.size") == listed
}

fn Model.check_history(self) {
  for published in @history {
    shown = client("bo").get("/charts/{published.chart}/revisions/{published.revision}")
    expect shown.int_at("revision") == published.revision
    expect shown.json_at("comparisons") == stars_json(published.stars)
  }
}

// One field of each item in a list, from all of its pages. `path` has a query already.
fn across_pages(path: Str, list: Str, field: Str, limit: Int) -> List<Text> {
  var found = List<Text>(), cursor = ""
  loop {
    page = client("bo").get("{path}&limit={limit}&cursor={cursor}")
    size = page.int_at("{list}.size")
    for i in 0..size { found.push(page.text_at("{list}.{i}.{field}")) }
    if page.json_at("next") == "null" {
      expect size <= limit
      return found
    }

    expect size == limit and found.size <= 24  // There are no more steps than that.
    cursor = page.text_at("next")
  }
}

const nights: [Str] = ["2027-01-31", "2027-02-01", "2027-02-02"]

fn Sighting.night(self) -> Int { (@hour + 12) / 24 }

fn Model.check_pages(self, star: Str, from: Int, to: Int, limit: Int) {
  // The sort is stable, so estimates with the same time are in the order they were logged.
  entries = @entries
    .filter(entry => star_of_chart[entry.sighting.chart] == star)
    .filter(entry => from <= entry.sighting.night() <= to)
    .sorted_by(entry => entry.sighting.hour)

  var observed = entries.map(entry => "{nights[entry.sighting.night()]}")
  observed.dedup()

  range = "from={nights[from]}&to={nights[to]}"
  expect across_pages("/stars/{star}/nights?{range}", "nights", "night", limit) == observed
  expect across_pages("/stars/{star}/estimates?{range}", "estimates", "id", limit)
    == entries.map(entry => entry.id)
}

test "the server agrees with the model after any reports, revisions and crashes" (
  steps: [Step; 24],
  from: OneOfThree,
  to: OneOfThree,
  limit: PageSize,
) with scenarios {
  with_server(() => {
    var model = Model {}
    for chart, star in star_of_chart {
      stars: Stars = [-500, 7_250, 9_001 + chart]
      expect post_chart("rita", "{chart}", star, stars_json(stars)).status() == 201
      model.charts.push(stars)
      model.revisions.push(1)
      model.history.push(Published { chart, revision: 1, stars })
    }

    for step in steps {
      match step {
        :log(sighting) => model.log(sighting)
        :revise(chart, stars) => model.revise(chart, stars)
        :crash => {
          kill()
          start([])
        }
      }
    }

    model.check_estimates()
    model.check_history()
    for star in ["Mira", "Algol"] {
      model.check_nights(star)
      model.check_pages(star, 0, 2, limit)
      model.check_pages(star, from, to, limit)
    }
  })
}
