// Tries the built server on real sockets and files, with the largest chart and one crowded night.
//
// It runs in an empty folder, with the program's path in PROGRAM, a free port in PORT, and its
// address in URL. Set ESTIMATES to log more, up to an observer's quota of 1000000.
import exec
import io
import json { Json }
import settings
import tasks
import web

type Magnitude = Decimal(3)

data Published is Json { revision: Int }
data Logged is Json { id: Text }
data Estimates is Json { estimates: List<Logged> }
data Night is Json { night: Text, average: Magnitude?, measured: Int }
data Nights is Json { nights: List<Night> }

data NewChart is Json { name: Text, star: Text, comparisons: Map<Text, Magnitude> }
data NewRevision is Json { based_on: Int, comparisons: Map<Text, Magnitude> }
data Reading is Json { kind: Text, from: Text, to: Text, fraction: Magnitude }
data Report is Json { chart: Text, observed_at: Text, reading: Reading }

const token = "a-token-for-this-test-only"

// Starts the server, and waits until it says that it's ready.
fn start() -> exec.Child {
  program = settings.program("PROGRAM") else panic("PROGRAM isn't set")
  options = exec.Start { output: :pipe, overrides: exec.any_environment() }
  :started(server) = exec.start(program, options) else panic("the server didn't start")
  if Exec.stream(server, :output)?.next() is none { panic("the server didn't start") }
  server
}

fn longest_label(number: Int) -> Text { number.zero_pad(64) }

fn largest_chart(magnitude: Magnitude) -> Map<Text, Magnitude> {
  Map.of_pairs(List.filled_by(500, number => (longest_label(number), magnitude)))
}

fn log_estimates(api: web.Client, count: Int) {
  reading = Reading {
    kind: "between",
    from: longest_label(0),
    to: longest_label(499),
    fraction: 0.5,
  }

  report = Report { chart: "X1", observed_at: "2020-01-01T22:00:00Z", reading }
  callers = 50
  _ = tasks.map_index(callers, caller => {
    for _ in caller..count by callers {
      _ = api.post_json<Logged>("/estimates", json.encode(report))
    }
  })
}

fn check_night(api: web.Client, average: Magnitude, measured: Int) {
  began = Clock.monotonic()
  nights = api.get_json<Nights>("/stars/Mira/nights").nights
  Console.print("averaged {measured} estimates in {Clock.monotonic() - began}")
  if nights != [Night { night: "2020-01-01", average, measured }] { panic("the average is wrong") }
}

fn main() {
  url = settings.url("URL") else panic("URL isn't set")
  count = settings.int("ESTIMATES", 1_000, 1_000_000) else 10_000
  io.save("tokens.txt", "rita 1 {token}\n")
  api = web.Client { site: web.site(url), auth: web.bearer_from_secret(token, url) }
  var server = start()

  chart = NewChart { name: "X1", star: "Mira", comparisons: largest_chart(-29.999) }
  _ = api.post_json<Published>("/charts", json.encode(chart))
  log_estimates(api, count)
  check_night(api, -29.999, count)

  revision = NewRevision { based_on: 1, comparisons: largest_chart(39.999) }
  _ = api.post_json<Published>("/charts/X1/revisions", json.encode(revision))

  // All of that is really on the disk.
  _ = exec.stop(server, :kill, 0s)
  server = start()
  check_night(api, 39.999, count)
  page = api.get_json<Estimates>("/stars/Mira/estimates?limit=1000")
  if page.estimates.size != 1_000 { panic("the largest page is short") }

  if exec.stop(server, :term, 10s) is not :exited(0) { panic("the server didn't stop cleanly") }
}
