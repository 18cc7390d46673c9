// Compares the server with a plain model, which is written from the spec and calls none of the
// server's code. Unlike the server, it rewrites each estimate when its chart is revised.
import json
import server/scenarios { Reply }
import ./scenes {
  between, client, crash_and_restart, fainter_than, post_action, post_chart, post_correction,
  post_rename, post_revision, report_json, with_server,
}

// There are three charts, each with up to three comparison stars. Magnitudes and fractions are in
// thousandths.
type OneOfThree = Int where 0 <= it <= 2
type Milli = Int where -30_000 <= it <= 40_000
type Share = Int where 0 <= it <= 1_000
type Hour = Int where 0 <= it < 60  // since midnight at the start of 2027-02-01
type Stars = [Milli?; 3]
type Serials = [Int?; 3]  // Each comparison star gets a serial number, which it keeps.
type PageSize = Int where 1 <= it <= 3

const star_of_chart: [Str] = ["Mira", "Mira", "Algol"]

data Sighting { chart: OneOfThree, hour: Hour, from: OneOfThree, share: Share, was_seen: Bool }

type Person = dee | rita           // Both observe, and rita is also a reviewer.
type Pick = Int where 0 <= it < 6  // Actions go to the first few estimates, so that they pile up.

table Verb | standing: Str {
  withdraw | "withdrawn"
  flag     | "flagged"
  unflag   | "active"
}

type Step =
  | log(Person, Sighting)
  | act(Person, Pick, Verb)
  | correct(Person, Pick, Sighting)
  | revise(OneOfThree, Stars)
  | rename(OneOfThree, OneOfThree, OneOfThree)
  | crash

// `first` and `current` are a magnitude if the star was seen, and otherwise a limit.
data Entry {
  id: Text,
  observer: Text,
  sighting: Sighting,
  made_with: Serials,
  first: Int,
  current: Int?,
  standing: Text = "active",
  actions: List<Text> = [],
  corrects: Text?,
  corrected_by: Text? = none,
}

data Published { chart: Int, revision: Int, comparisons: Text, renamed: Text = "null" }
data Labeled { chart: Int, label: Int, serial: Int }

data Model {
  charts: List<Stars> = [],
  serials: List<Serials> = [],
  last_serial: Int = 2,
  dropped: List<Labeled> = [],
  renamed_from: List<Labeled> = [],
  revisions: List<Int> = [],
  history: List<Published> = [],
  entries: List<Entry> = [],
}

fn Sighting.to(self) -> Int { (@from + 1) % 3 }

fn nearest(numerator: Int, denominator: Int) -> Int {
  below = numerator.floor_div(denominator)
  if numerator - below * denominator < (below + 1) * denominator - numerator {
    below
  } else {
    below + 1
  }
}

fn Sighting.value_on(self, stars: Stars) -> Int? {
  from = try stars[@from]
  if not @was_seen { return from }
  to = try stars[@to()]
  nearest(from * (1000 - @share) + to * @share, 1000)
}

fn decimal(thousandths: Int?) -> Text {
  n = thousandths else return "null"
  "{if n < 0 { "-" } else { "" }}{n.abs() / 1000}.{(n.abs() % 1000).zero_pad(3)}"
}

fn stars_json(stars: Stars) -> Text {
  var members = List<Text>()
  for label, magnitude in stars {
    if magnitude is some(known) { members.push("\"{label}\":{decimal(known)}") }
  }

  "\{{members.join(",")}}"
}

fn Sighting.json(self) -> Text {
  Sighting { chart, hour, from, share, was_seen } = self
  reading = if was_seen {
    between("{from}", "{@to()}", decimal(share))
  } else {
    fainter_than("{from}")
  }

  report_json(reading, "2027-02-0{1 + hour / 24}T{(hour % 24).zero_pad(2)}:00:00Z", "{chart}")
}

// Checks the reply to a report. If it has to be accepted, this adds its entry and returns its id.
fn Model.receive(
  edit self,
  reply: Reply,
  observer: Str,
  sighting: Sighting,
  corrects: Text?,
) -> Text? {
  first = sighting.value_on(@charts[sighting.chart]) else {
    expect reply.status() == 422
    return none
  }

  expect reply.status() == 201
  id = reply.text_at("id")
  made_with = @serials[sighting.chart]
  @entries.push(Entry { id, observer, sighting, made_with, first, current: first, corrects })
  id
}

fn Model.log(edit self, by: Str, sighting: Sighting) {
  _ = @receive(client(by).post("/estimates", sighting.json()), by, sighting, none)
}

// The status that refuses an action, if it's refused.
fn Entry.refusal(self, by: Str, action: Str) -> Int? {
  (may, from) = match action {
    "flag" => (by == "rita", @standing == "active")
    "unflag" => (by == "rita", @standing == "flagged")
    else => (by == @observer, @standing is "active" | "flagged")
  }

  is_eleventh = action == "flag" and @actions.count(done => done.starts_with("flag ")) == 10
  if not may { 403 } else if not from or is_eleventh { 409 } else { none }
}

fn Model.act(edit self, by: Str, pick: Int, verb: Verb) {
  edit entry = @entries[pick % @entries.size]
  refusal = entry.refusal(by, verb.name)
  expect post_action(by, entry.id, verb.name).status() == (refusal else 200)
  if refusal is not none { return }

  entry.standing = verb.standing
  entry.actions.push("{verb.name} by {by}")
}

fn Model.correct(edit self, by: Str, pick: Int, sighting: Sighting) {
  at = pick % @entries.size
  reply = post_correction(by, @entries[at].id, sighting.json())
  if @entries[at].refusal(by, "correct") is some(status) {
    expect reply.status() == status
  } else if @receive(reply, by, sighting, @entries[at].id) is some(id) {
    @entries[at].standing = "corrected"
    @entries[at].corrected_by = id
    @entries[at].actions.push("correct by {by}")
  }
}

// Each label that the revision drops, with each that it adds and that the same star had earlier.
fn Model.trades(self, chart: Int, stars: Stars) -> List<(Int, Int)> {
  @renamed_from.filter_map(earlier => {
    now = try @serials[chart].find(earlier.serial)
    is_added = stars[earlier.label] is not none and @charts[chart][earlier.label] is none
    if earlier.chart == chart and stars[now] is none and is_added {
      (now, earlier.label)
    } else {
      none
    }
  })
}

fn Model.revise(edit self, chart: Int, stars: Stars) {
  reply = post_revision("rita", "{chart}", @revisions[chart], stars_json(stars))
  trades = @trades(chart, stars)
  if not trades.is_empty() {
    expect reply.status() == 409 and reply.text_at("error") == "undoes_rename"
    message = reply.text_at("message")
    expect trades.any(
      ((now, earlier)) => message.contains("\"{now}\"") and message.contains("\"{earlier}\"")
    )
    return
  }

  expect reply.status() == 201
  for label, magnitude in stars {
    match (@serials[chart][label], magnitude) {
      (some(serial), none) => {
        @dropped.push(Labeled { chart, label, serial })
        @serials[chart][label] = none
      }
      (none, some(_)) => @serials[chart][label] = @arrival(chart, label)
      else => {}
    }
  }

  @publish(chart, stars, stars_json(stars), "null")
}

// The star that a revision adds is the last that was dropped under its label, or else a new one.
fn Model.arrival(edit self, chart: Int, label: Int) -> Int {
  if @dropped.find_last_where(star => star.chart == chart and star.label == label) is some(at) {
    return @dropped.remove(at).serial
  }

  @last_serial += 1
  @last_serial
}

fn Model.rename(edit self, chart: Int, from: Int, to: Int) {
  var stars = copy @charts[chart]
  status = if stars[from] is none { 422 } else if stars[to] is not none { 409 } else { 201 }
  expect post_rename("rita", "{chart}", @revisions[chart], "{from}", "{to}").status() == status
  if status != 201 { return }

  serial = @serials[chart][from] else panic("that star is on the chart")
  @renamed_from.push(Labeled { chart, label: from, serial })
  stars.swap(from, to)
  @serials[chart].swap(from, to)
  latest = @history.last_where(published => published.chart == chart) else panic("it was added")
  comparisons = latest.comparisons.replace("\"{from}\"", "\"{to}\"")
  @publish(chart, stars, comparisons, "\{\"from\":\"{from}\",\"to\":\"{to}\"}")
}

fn Model.publish(edit self, chart: Int, stars: Stars, comparisons: Str, renamed: Str) {
  @revisions[chart] += 1
  @charts[chart] = stars
  @history.push(Published { chart, revision: @revisions[chart], comparisons, renamed })
  serials = @serials[chart]
  for edit entry in @entries {
    if entry.sighting.chart != chart { continue }
    var as_reported: Stars = [none; 3]
    for label, serial in entry.made_with {
      if serials.find(serial) is some(now) { as_reported[label] = stars[now] }
    }

    entry.current = entry.sighting.value_on(as_reported)
  }
}

fn Model.check_estimates(self) {
  for entry in @entries {
    shown = client("dee").get("/estimates/{entry.id}")
    field = if entry.sighting.was_seen { "magnitude" } else { "fainter_than" }
    expect shown.json_at("first.{field}") == decimal(entry.first)
    expect shown.json_at("current.{field}") == decimal(entry.current)
    expect shown.text_at("standing") == entry.standing
    expect shown.json_at("corrects") == json.encode(entry.corrects)
    expect shown.json_at("corrected_by") == json.encode(entry.corrected_by)
    expect entry.actions == List.filled_by(shown.int_at("history.size"), i => {
      "{shown.text_at("history.{i}.action")} by {shown.text_at("history.{i}.by")}"
    })
  }
}

fn Model.check_nights(self, star: Str) {
  page = client("dee").get("/stars/{star}/nights")
  var listed = 0
  for (night, noon) in [("2027-01-31", -12), ("2027-02-01", 12), ("2027-02-02", 36)] {
    entries = @entries.filter(entry => {
      star_of_chart[entry.sighting.chart] == star and noon <= entry.sighting.hour < noon + 24
    })

    if entries.is_empty() { continue }
    active = entries.filter(entry => entry.standing == "active")
    seen = active.filter(entry => entry.sighting.was_seen).filter_map(entry => entry.current)
    average = if seen.is_empty() { "null" } else { decimal(nearest(seen.sum(), seen.size)) }
    orphaned = active.count(entry => entry.current is none)
    expect page.text_at("nights.{listed}.night") == night
    expect page.json_at("nights.{listed}.average") == average
    expect page.int_at("nights.{listed}.measured") == seen.size
    expect page.int_at("nights.{listed}.orphaned") == orphaned
    expect page.int_at("nights.{listed}.limits") == active.size - seen.size - orphaned
    expect page.int_at("nights.{listed}.excluded") == entries.size - active.size
    listed += 1
  }

  expect page.int_at("nights.size") == listed
}

fn Model.check_history(self) {
  for published in @history {
    shown = client("dee").get("/charts/{published.chart}/revisions/{published.revision}")
    expect shown.int_at("revision") == published.revision
    expect shown.json_at("comparisons") == published.comparisons
    expect shown.json_at("renamed") == published.renamed
  }
}

// One field of each item in a list, from all of its pages. `path` has a query already.
fn across_pages(path: Str, list: Str, field: Str, limit: Int) -> List<Text> {
  var found = List<Text>(), cursor = ""
  loop {
    page = client("dee").get("{path}&limit={limit}&cursor={cursor}")
    size = page.int_at("{list}.size")
    for i in 0..size { found.push(page.text_at("{list}.{i}.{field}")) }
    if page.json_at("next") == "null" {
      expect size <= limit
      return found
    }

    expect size == limit and found.size <= 40  // There are no more steps than that.
    cursor = page.text_at("next")
  }
}

const nights: [Str] = ["2027-01-31", "2027-02-01", "2027-02-02"]

fn Sighting.night(self) -> Int { (@hour + 12) / 24 }

fn Model.observed_in(self, from: Int, to: Int) -> List<Entry> {
  // The sort is stable, so estimates with the same time are in the order they were logged.
  @entries
    .filter(entry => from <= entry.sighting.night() <= to)
    .sorted_by(entry => entry.sighting.hour)
}

fn check_list(path: Str, entries: [Entry], limit: Int) {
  expect across_pages(path, "estimates", "id", limit) == entries.map(entry => entry.id)
  for standing in ["active", "flagged", "withdrawn", "corrected"] {
    expect across_pages("{path}&standing={standing}", "estimates", "id", limit)
      == entries.filter(entry => entry.standing == standing).map(entry => entry.id)
  }
}

fn Model.check_pages(self, from: Int, to: Int, limit: Int) {
  range = "from={nights[from]}&to={nights[to]}"
  for star in ["Mira", "Algol"] {
    entries = @observed_in(from, to).filter(entry => star_of_chart[entry.sighting.chart] == star)
    var observed = entries.map(entry => "{nights[entry.sighting.night()]}")
    observed.dedup()

    expect across_pages("/stars/{star}/nights?{range}", "nights", "night", limit) == observed
    check_list("/stars/{star}/estimates?{range}", entries, limit)
  }

  mine = @observed_in(from, to).filter(entry => entry.observer == "dee")
  check_list("/my/estimates?{range}", mine, limit)
}

fn add_charts() -> Model {
  var model = Model {}
  for chart, star in star_of_chart {
    stars: Stars = [-500, 7_250, 9_001 + chart]
    expect post_chart("rita", "{chart}", star, stars_json(stars)).status() == 201
    model.charts.push(stars)
    model.serials.push([0, 1, 2])
    model.revisions.push(1)
    model.history.push(Published { chart, revision: 1, comparisons: stars_json(stars) })
  }

  model
}

test "the server agrees with the model after any reports, actions, revisions and crashes" (
  opening: Sighting,
  steps: [Step; 40],
  from: OneOfThree,
  to: OneOfThree,
  limit: PageSize,
) with scenarios {
  with_server(() => {
    var model = add_charts()
    model.log("dee", opening)  // so that there's always an estimate to act on
    for step in steps {
      match step {
        :log(by, sighting) => model.log(by.name, sighting)
        :act(by, pick, verb) => model.act(by.name, pick, verb)
        :correct(by, pick, sighting) => model.correct(by.name, pick, sighting)
        :revise(chart, stars) => model.revise(chart, stars)
        :rename(chart, label, new_label) => model.rename(chart, label, new_label)
        :crash => crash_and_restart()
      }
    }

    model.check_estimates()
    model.check_history()
    for star in ["Mira", "Algol"] { model.check_nights(star) }
    model.check_pages(0, 2, limit)
    model.check_pages(from, to, limit)
  })
}

// The test above seldom gives a label to a second star. In this one, each step takes one chart's
// label and drops it, adds it or renames it, and then logs a report.
test "the server agrees with the model as labels pass from star to star" (
  steps: [(OneOfThree, OneOfThree, Sighting); 30],
) with scenarios {
  with_server(() => {
    var model = add_charts()
    for step, (label, other, sighting) in steps {
      var stars = copy model.charts[0]
      if stars[label] is not none and stars[other] is none {
        model.rename(0, label, other)
      } else {
        stars[label] = if stars[label] is none { step * 1_000 } else { none }
        model.revise(0, stars)
      }

      model.log("dee", Sighting { ..sighting, chart: 0 })
      model.check_nights("Mira")
    }

    model.check_estimates()
    model.check_history()
  })
}

// The test above never drops one label and adds another in the same revision. In this one, each
// step renames a star if it can, and then moves one to a free label by a revision, or adds one.
test "the server agrees with the model as revisions trade renamed stars' labels" (
  steps: [(OneOfThree, OneOfThree, Sighting); 20],
) with scenarios {
  with_server(() => {
    var model = add_charts()
    for step, (renamed, traded, sighting) in steps {
      if model.charts[0].find(none) is some(free) { model.rename(0, renamed, free) }
      model.log("dee", Sighting { ..sighting, chart: 0 })

      var stars = copy model.charts[0]
      if stars.find(none) is some(free) { stars[free] = step * 1_000 }
      if model.charts[0][traded] is not none { stars[traded] = none }
      model.revise(0, stars)
      model.check_nights("Mira")
    }

    model.check_estimates()
    model.check_history()
  })
}
