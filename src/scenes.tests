// Helpers for tests that run the real server on a simulated network, disk and clock. A scene begins
// on 2027-03-01, just after 09:00 UTC.
import json
import server/scenarios { Reply, TestClient, as_user, kill, start }
import ./main

// Ann, bob and cy log most of the estimates, and dee reads them. Anna is for the test of a name
// that begins with another. The access test needs people of its own for each of its two customers.
const observers: [Str] = ["ann", "anna", "bob", "cy", "dee", "avocet-observer", "bittern-observer"]
const reviewers: [Str] = ["rita", "rex", "avocet-reviewer", "bittern-reviewer"]

fn token_lines(names: [Str], role: Int) -> Text {
  names.map(name => "{name} {role} [REDACTED]{name}\n").join("")
}

pub fn tokens() -> Text {
  token_lines(observers, 0) + token_lines(reviewers, 1) + token_lines(["chief"], 2)
}

pub fn with_server(scene: fn()) {
  scenarios.run(main.main, files: [("tokens.txt", tokens())], scene)
}

pub fn crash_and_restart() {
  kill()
  start([])
}

pub fn client(name: Str) -> TestClient {
  as_user(name).with_header("authorization", "Bearer [REDACTED]{name}")
}

pub fn refusal(reply: Reply) -> Text { "{reply.status()} {reply.text_at("error")}" }

pub fn post_chart(by: Str, name: Str, star: Str, comparisons: Str) -> Reply {
  client(by)
    .post("/charts", "\{\"name\":\"{name}\",\"star\":\"{star}\",\"comparisons\":{comparisons}}")
}

pub fn post_empty_chart(name: Str, star: Str) -> Reply {
  chart = json.object().put("name", name).put("star", star).object("comparisons", json.object())
  client("rita").post("/charts", chart.finish())
}

// Adds X1, the chart of SS Cyg that most scenes use.
pub fn add_usual_chart() {
  expect post_chart("rita", "X1", "SS Cyg", `{"A":8,"B":9,"C":11.5}`).status() == 201
}

pub fn post_revision(by: Str, chart: Str, based_on: Int, comparisons: Str) -> Reply {
  body = "\{\"based_on\":{based_on},\"comparisons\":{comparisons}}"
  client(by).post("/charts/{chart}/revisions", body)
}

pub fn rename_json(based_on: Int, from: Str, to: Str) -> Text {
  json.object().put("based_on", based_on).put("from", from).put("to", to).finish()
}

pub fn post_rename(by: Str, chart: Str, based_on: Int, from: Str, to: Str) -> Reply {
  client(by).post("/charts/{chart}/rename", rename_json(based_on, from, to))
}

pub fn between(from: Str, to: Str, fraction: Str) -> Text {
  "\{\"kind\":\"between\",\"from\":\"{from}\",\"to\":\"{to}\",\"fraction\":{fraction}}"
}

pub fn fainter_than(comparison: Str) -> Text {
  json.object().put("kind", "fainter_than").put("comparison", comparison).finish()
}

pub const last_evening = "2027-02-28T21:00:00.000Z"

pub fn report_json(reading: Str, at: Str = last_evening, chart: Str = "X1") -> Text {
  "\{\"chart\":\"{chart}\",\"observed_at\":\"{at}\",\"reading\":{reading}}"
}

pub fn post_report(by: Str, reading: Str, at: Str = last_evening, chart: Str = "X1") -> Reply {
  client(by).post("/estimates", report_json(reading, at, chart))
}

// Logs a report that has to be accepted, and returns its estimate's id.
pub fn log_report(by: Str, reading: Str, at: Str = last_evening, chart: Str = "X1") -> Text {
  reply = post_report(by, reading, at, chart)
  expect reply.status() == 201
  reply.text_at("id")
}

// Adds X1 and ann's estimate of 8.600 in the night of 2026-12-01, and returns its id.
pub fn add_one_estimate() -> Text {
  expect post_chart("rita", "X1", "SS Cyg", `{"A":8.4,"B":8.9,"C":11.9}`).status() == 201
  log_report("ann", between("A", "B", "0.4"), at: "2026-12-01T21:00:00Z")
}

// Adds X1 and four estimates of one night, and returns their ids. They're 8.600 by ann, 8.650 by
// bob and 8.700 by cy, and then cy's mistaken 12.100.
pub fn add_night_with_mistake() -> [Text; 4] {
  expect post_chart("rita", "X1", "SS Cyg", `{"A":8.4,"B":8.9,"C":11.9,"D":12.3}`).status() == 201
  [
    log_report("ann", between("A", "B", "0.4"), at: "2026-12-01T21:00:00Z"),
    log_report("bob", between("A", "B", "0.5"), at: "2026-12-01T21:01:00Z"),
    log_report("cy", between("A", "B", "0.6"), at: "2026-12-01T21:02:00Z"),
    log_report("cy", between("C", "D", "0.5"), at: "2026-12-01T21:03:00Z"),
  ]
}

pub fn post_action(by: Str, id: Str, action: Str, reason: Str = "wrong labels") -> Reply {
  client(by).post("/estimates/{id}/{action}", json.object().put("reason", reason).finish())
}

pub fn correction_json(report: Str) -> Text { "\{\"reason\":\"wrong labels\",\"report\":{report}}" }

pub fn post_correction(by: Str, id: Str, report: Str) -> Reply {
  client(by).post("/estimates/{id}/correct", correction_json(report))
}

pub fn shown(id: Str) -> Reply { client("dee").get("/estimates/{id}") }

pub fn nights_page(query: Str = "") -> Reply { client("dee").get("/stars/SS%20Cyg/nights{query}") }

// The `average`, `measured`, `limits`, `orphaned` and `excluded` of one of SS Cyg's nights.
pub fn night(date: Str = "2026-12-01") -> Text {
  page = nights_page("?from={date}&to={date}")
  fields = ["average", "measured", "limits", "orphaned", "excluded"]
  fields.map(field => page.json_at("nights.0.{field}")).join(" ")
}
