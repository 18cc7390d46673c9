// Tries the built server on real sockets and files, with the largest chart, one crowded night, the
// longest history, a rename of every comparison star and a revision that would undo the first.
//
// It runs in an empty folder, with the program's path in PROGRAM, a free port in PORT, and its
// address in URL. Set ESTIMATES to log more, up to 999999, which with one correction is a whole
// quota.
import exec
import io
import json { Json }
import settings
import tasks
import web

type Magnitude = Decimal(3)

data Published is Json { revision: Int }
data Logged is Json { id: Text }
data Estimates is Json { estimates: List<Logged> }
data Night is Json { night: Text, average: Magnitude?, measured: Int, excluded: Int }
data Nights is Json { nights: List<Night> }

data NewChart is Json { name: Text, star: Text, comparisons: Map<Text, Magnitude> }
data NewRevision is Json { based_on: Int, comparisons: Map<Text, Magnitude> }
data NewLabel is Json { based_on: Int, from: Text, to: Text }
data Reading is Json { kind: Text, from: Text, to: Text, fraction: Magnitude }
data Report is Json { chart: Text, observed_at: Text, reading: Reading }
data Grounds is Json { reason: Text }
data Correction is Json { reason: Text, report: Report }

const token = "a-token-for-this-test-only"

// Starts the server, and waits until it says that it's ready.
fn start() -> exec.Child {
  program = settings.program("PROGRAM") else panic("PROGRAM isn't set")
  options = exec.Start { output: :pipe, overrides: exec.any_environment() }
  :started(server) = exec.start(program, options) else panic("the server didn't start")
  if Exec.stream(server, :output)?.next() is none { panic("the server didn't start") }
  server
}

fn longest_label(number: Int) -> Text { number.zero_pad(64) }

fn largest_chart(magnitude: Magnitude) -> Map<Text, Magnitude> {
  Map.of_pairs(List.filled_by(500, number => (longest_label(number), magnitude)))
}

fn largest_report() -> Report {
  reading = Reading {
    kind: "between",
    from: longest_label(0),
    to: longest_label(499),
    fraction: 0.5,
  }

  Report { chart: "X1", observed_at: "2020-01-01T22:00:00Z", reading }
}

fn log_estimates(api: web.Client, count: Int) {
  report = largest_report()
  callers = 50
  _ = tasks.map_index(callers, caller => {
    for _ in caller..count by callers {
      _ = api.post_json<Logged>("/estimates", json.encode(report))
    }
  })
}

fn give_longest_history(api: web.Client, id: Str) {
  reason = "r".repeat(200)
  for _ in 0..10 {
    _ = api.post_json<Logged>("/estimates/{id}/flag", json.encode(Grounds { reason }))
    _ = api.post_json<Logged>("/estimates/{id}/unflag", json.encode(Grounds { reason }))
  }

  correction = Correction { reason, report: largest_report() }
  _ = api.post_json<Logged>("/estimates/{id}/correct", json.encode(correction))
}

// Each star takes the label that the next one has just given up.
fn rename_every_star(api: web.Client, latest: Int) {
  var based_on = latest
  for number in reverse 0..500 {
    new = NewLabel { based_on, from: longest_label(number), to: longest_label(number + 1) }
    based_on = api.post_json<Published>("/charts/X1/rename", json.encode(new)).revision
  }
}

// The first star to be renamed went from 499 to 500. Its old label has to be freed before a
// revision can add it, and the trade is then found behind all of the other renames.
fn try_to_undo_first_rename(api: web.Client) {
  latest = api.get_json<Published>("/charts/X1").revision
  freed = NewLabel { based_on: latest, from: longest_label(499), to: longest_label(0) }
  based_on = api.post_json<Published>("/charts/X1/rename", json.encode(freed)).revision

  revision = NewRevision { based_on, comparisons: largest_chart(0) }
  request = web.Request { method: "POST", body: :json(json.encode(revision)) }
  :response(reply) = api.send("/charts/X1/revisions", request) else panic("there was no reply")
  if not reply.text().contains("undoes_rename") { panic("the revision wasn't refused") }
}

fn check_night(api: web.Client, average: Magnitude, measured: Int, excluded: Int) {
  began = Clock.monotonic()
  nights = api.get_json<Nights>("/stars/Mira/nights").nights
  Console.print("averaged {measured} estimates in {Clock.monotonic() - began}")
  if nights != [Night { night: "2020-01-01", average, measured, excluded }] {
    panic("the average is wrong")
  }
}

fn main() {
  url = settings.url("URL") else panic("URL isn't set")
  count = settings.int("ESTIMATES", 1_000, 999_999) else 10_000
  io.save("tokens.txt", "rita 1 {token}\n")
  api = web.Client { site: web.site(url), auth: web.bearer_from_secret(token, url) }
  var server = start()

  chart = NewChart { name: "X1", star: "Mira", comparisons: largest_chart(-29.999) }
  _ = api.post_json<Published>("/charts", json.encode(chart))
  log_estimates(api, count)
  check_night(api, -29.999, count, excluded: 0)

  mistakes = api.get_json<Estimates>("/my/estimates?limit=1").estimates
  give_longest_history(api, mistakes[0].id)

  revision = NewRevision { based_on: 1, comparisons: largest_chart(39.999) }
  revised = api.post_json<Published>("/charts/X1/revisions", json.encode(revision))
  rename_every_star(api, revised.revision)

  // All of that is really on the disk.
  _ = exec.stop(server, :kill, 0s)
  server = start()
  try_to_undo_first_rename(api)
  check_night(api, 39.999, count, excluded: 1)
  page = api.get_json<Estimates>("/stars/Mira/estimates?limit=1000")
  if page.estimates.size != 1_000 { panic("the largest page is short") }

  corrected = api.get_json<Estimates>("/my/estimates?standing=corrected").estimates
  if corrected != mistakes { panic("the corrected estimate isn't listed") }

  if exec.stop(server, :term, 10s) is not :exited(0) { panic("the server didn't stop cleanly") }
}
