// Tests of the whole server: who may call it, and what holds through races and failures.
import tasks
import server/access_test { Customer }
import server/request_search
import server/scenarios { Reply, anonymous }
import ./scenes {
  add_one_estimate, add_usual_chart, between, client, crash_and_restart, fainter_than, log_report,
  night, nights_page, post_action, post_chart, post_correction, post_rename, post_revision, refusal,
  report_json, shown, with_server,
}

with scenarios

test "every route but the health check needs a token" {
  with_server(() => {
    add_usual_chart()
    id = log_report("ann", fainter_than("A"))
    for caller in [anonymous(), client("stranger")] {
      for path in [
        "/charts",
        "/charts/X1",
        "/charts/X1/revisions/1",
        "/estimates/{id}",
        "/my/estimates",
        "/stars/SS%20Cyg/estimates",
        "/stars/SS%20Cyg/nights",
      ] {
        expect client("dee").get(path).status() == 200 and caller.get(path).status() == 401
      }

      for path in ["/charts", "/charts/X1/revisions", "/charts/X1/rename", "/estimates"] {
        expect caller.post(path, `{}`).status() == 401
      }

      for action in ["withdraw", "correct", "flag", "unflag"] {
        expect caller.post("/estimates/{id}/{action}", `{}`).status() == 401
      }
    }

    expect anonymous().get("/healthz").status() == 200
  })
}

test "a report can't name its own observer" {
  with_server(() => {
    add_usual_chart()
    forged = report_json(fainter_than("A")).replace(`{"chart"`, `{"observer":"dee","chart"`)
    expect client("ann").post("/estimates", forged).status() == 400
  })
}

test "reports and reads that race with a revision each see one revision whole" {
  with_server(() => {
    add_usual_chart()
    reading = between("A", "B", "0.5")
    _ = log_report("ann", reading)
    (ids, revised, during) = simulate(
      only: [],
      () => tasks.all(
        () => tasks.map_index(2, i => log_report(["ann", "dee"][i], reading)),
        () => post_revision("rita", "X1", 1, `{"A":10,"B":11}`),
        () => nights_page(),
      ),
    )

    expect revised.status() == 201
    expect during.json_at("nights.0.average") is "8.500" | "10.500"
    for id in ids {
      shown = client("ann").get("/estimates/{id}")
      first = if shown.int_at("first.revision") == 1 { "8.500" } else { "10.500" }
      expect shown.json_at("first.magnitude") == first
      expect shown.json_at("current.magnitude") == "10.500"
    }

    expect nights_page().json_at("nights.0.average") == "10.500"
    expect nights_page().int_at("nights.0.measured") == 3
  })
}

fn send_keyed_report(number: Int) -> Reply {
  client("ann")
    .with_header("idempotency-key", "key-{number}")
    .post("/estimates", report_json(between("A", "B", "0.5")))
}

test "another observer's idempotency key doesn't swallow my report" {
  with_server(() => {
    add_usual_chart()
    first = send_keyed_report(1)
    second = client("dee")
      .with_header("idempotency-key", "key-1")
      .post("/estimates", report_json(between("A", "B", "0.5")))

    expect first.text_at("observer") == "ann" and second.text_at("observer") == "dee"
    expect send_keyed_report(1).body == first.body
    expect nights_page().int_at("nights.0.measured") == 2
  })
}

test "a key is for one report, whose first reply outlasts a revision and a restart" {
  with_server(() => {
    _ = add_one_estimate()
    bob = client("bob").with_header("idempotency-key", "k1")
    report = report_json(between("A", "B", "0.8"), at: "2026-12-01T22:00:00Z")
    first = bob.post("/estimates", report)
    expect first.status() == 201 and first.json_at("current.magnitude") == "8.800"
    expect refusal(bob.post("/estimates", report.replace("0.8", "0.5"))) == "409 key_reused"

    expect post_revision("rita", "X1", 1, `{"A":8.5,"B":8.9,"C":11.9}`).status() == 201
    crash_and_restart()
    again = bob.post("/estimates", report)
    expect again.status() == 201 and again.body == first.body
    expect again.int_at("current.revision") == 1
    expect shown(first.text_at("id")).json_at("current.magnitude") == "8.820"
    expect night() == "8.740 2 0 0 0"
  })
}

// This runs many times, each with a different crash, power loss, full disk or failed sync.
test "whatever fails, an acknowledged report is kept and a retry doesn't count it twice" {
  with_server(() => {
    add_usual_chart()
    replies = simulate(() => tasks.map_index(3, i => send_keyed_report(i)))
    for reply in replies {
      if reply.end is :status(201) {
        expect client("dee").get("/estimates/{reply.text_at("id")}").body == reply.body
      }
    }

    expect tasks.map_index(3, i => send_keyed_report(i)).all(reply => reply.status() == 201)
    expect nights_page().int_at("nights.0.measured") == 3
  })
}

test "whatever fails, a revision moves the chart, its estimates and their average, or none of them" {
  with_server(() => {
    add_usual_chart()
    id = log_report("ann", between("A", "B", "0.5"))
    reply = simulate(() => post_revision("rita", "X1", 1, `{"A":10,"B":11}`))

    revision = client("dee").get("/charts/X1").int_at("revision")
    if reply.end is :status(201) { expect revision == 2 }

    expected = if revision == 1 { "8.500" } else { "10.500" }
    shown = client("dee").get("/estimates/{id}")
    expect shown.json_at("current.magnitude") == expected
      and shown.json_at("first.magnitude") == "8.500"
    expect nights_page().json_at("nights.0.average") == expected
    expect client("dee").get("/charts/X1/revisions/1").json_at("comparisons.A") == "8.000"
  })
}

// Everyone shares one logbook, so each "customer" is just a chart with the people who use it.
fn set_up_chart(name: Str) -> Customer {
  (reviewer, observer) = ("{name}-reviewer", "{name}-observer")

  // The chart is named after its star, as users' will be. Don't give it the customer's bare name.
  // The access test would then repeat the revision below on this very chart, where its `based_on`
  // is stale, and spend many minutes guessing at the other fields while it gets 409.
  chart = "{name}-cyg"
  expect post_chart(reviewer, chart, chart, `{"A":8,"B":9}`).status() == 201
  for reading in [between("A", "B", "0.5"), fainter_than("B")] {
    _ = log_report(observer, reading, chart: chart)
  }

  mistake = log_report(observer, between("A", "B", "0.9"), chart: chart)
  mended = post_correction(observer, mistake, report_json(fainter_than("A"), chart: chart))
  for (by, action) in [(reviewer, "flag"), (reviewer, "unflag"), (observer, "withdraw")] {
    expect post_action(by, mended.text_at("id"), action).status() == 200
  }

  expect post_revision(reviewer, chart, 1, `{"A":8,"B":10}`).status() == 201
  expect post_rename(reviewer, chart, 2, "B", "100").status() == 201
  expect post_rename(reviewer, chart, 3, "100", "B").status() == 201  // so the reports still fit
  Customer {
    people: [client(reviewer), client(observer)],
    refused: [
      (client(observer), "POST PUT PATCH DELETE /charts/*"),
      (client(observer), "POST /estimates/:id/flag"),
      (client(observer), "POST /estimates/:id/unflag"),
    ],
  }
}

// This and the next test find every route by themselves, including any that's added later.
test "no route lets a stranger in, or lets an observer change a chart" {
  set_time_limit(2m)
  access_test.run(with_server, set_up_chart, [:shared("/*")])
}

test "no sequence of requests breaks a rule, panics or gets a 500" (seed: request_search.Seed) {
  request_search.run(with_server, seed, set_up_chart)
}
