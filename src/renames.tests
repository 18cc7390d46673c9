// Tests of renaming a comparison star, through the server.
import tasks
import server/scenarios { Reply }
import ./scenes {
  add_one_estimate, between, client, crash_and_restart, fainter_than, log_report, night,
  post_action, post_chart, post_correction, post_rename, post_report, post_revision, refusal,
  rename_json, report_json, shown, with_server,
}

with scenarios

const evening = "2026-12-01T21:00:00Z"

// Adds X1 and three estimates, and returns their ids. They're 8.600, 8.650 and fainter than 11.900.
fn add_night() -> [Text; 3] {
  [
    add_one_estimate(),
    log_report("bob", between("B", "A", "0.5"), evening),
    log_report("cy", fainter_than("C"), evening),
  ]
}

fn chart() -> Reply { client("dee").get("/charts/X1") }
fn magnitude(id: Str) -> Text { shown(id).json_at("current.magnitude") }
fn limit(id: Str) -> Text { shown(id).json_at("current.fainter_than") }

fn rename(from: Str, to: Str, by: Str = "rita") {
  expect post_rename(by, "X1", chart().int_at("revision"), from, to).status() == 201
}

fn revise(comparisons: Str) {
  expect post_revision("rita", "X1", chart().int_at("revision"), comparisons).status() == 201
}

test "a rename publishes a revision, and moves no magnitude, even after a restart" {
  with_server(() => {
    [e1, _, _] = add_night()
    logged = shown(e1)
    reply = post_rename("rita", "X1", 1, "A", "84")
    expect reply.status() == 201 and reply.int_at("revision") == 2
    expect reply.json_at("comparisons") == `{"84":8.400,"B":8.900,"C":11.900}`
    expect reply.json_at("renamed") == `{"from":"A","to":"84"}`
    if each(false, true) { crash_and_restart() }

    expect chart().body == reply.body
    expect client("dee").get("/charts").json_at("charts.0") == reply.body
    expect magnitude(e1) == "8.600" and shown(e1).int_at("current.revision") == 2
    for field in ["report", "first"] { expect shown(e1).json_at(field) == logged.json_at(field) }
    expect night() == "8.625 2 1 0 0"
  })
}

test "estimates follow a renamed star's later magnitudes" {
  with_server(() => {
    [e1, e2, _] = add_night()
    rename("A", "84")
    revise(`{"84":8.5,"B":8.9,"C":11.9}`)
    expect chart().int_at("revision") == 3
    expect [1, 2, 3].map(n => client("dee").get("/charts/X1/revisions/{n}").json_at("renamed"))
      == ["null", `{"from":"A","to":"84"}`, "null"]
    expect magnitude(e1) == "8.660" and magnitude(e2) == "8.700"
    expect night() == "8.680 2 1 0 0"
  })
}

test "a new report has to use the new label" {
  with_server(() => {
    _ = add_night()
    rename("A", "84")
    expect refusal(post_report("cy", between("A", "B", "0.8"), evening)) == "422 unknown_comparison"
    reply = post_report("cy", between("84", "B", "0.8"), evening)
    expect reply.status() == 201 and reply.json_at("first.magnitude") == "8.800"
    expect night() == "8.683 3 1 0 0"
  })
}

test "estimates and limits follow one rename after another" {
  with_server(() => {
    [e1, _, e3] = add_night()
    rename("A", "84")
    rename("84", "85", by: "rex")
    rename("C", "119")
    revise(`{"85":8.5,"B":8.9,"119":12}`)
    expect chart().int_at("revision") == 5
    expect magnitude(e1) == "8.660" and limit(e3) == "12.000"
    expect night() == "8.680 2 1 0 0"
  })
}

test "a renamed star's estimates are orphaned if it's dropped, and return if it does" {
  with_server(() => {
    _ = add_night()
    rename("A", "84")
    revise(`{"B":8.9,"C":11.9}`)
    expect night() == "null 0 1 2 0"
    revise(`{"84":8.4,"B":8.9,"C":11.9}`)
    expect night() == "8.625 2 1 0 0"
  })
}

test "a flagged estimate follows a rename too" {
  with_server(() => {
    [_, e2, _] = add_night()
    expect post_action("rita", e2, "flag").status() == 200
    rename("A", "84")
    revise(`{"84":8.5,"B":8.9,"C":11.9}`)
    expect shown(e2).text_at("standing") == "flagged" and magnitude(e2) == "8.700"
    expect night() == "8.660 1 1 0 1"
    expect post_action("rex", e2, "unflag").status() == 200
    expect night() == "8.680 2 1 0 0"
  })
}

test "a refused rename changes nothing" {
  with_server(() => {
    _ = add_night()
    before = chart().body
    expect post_rename("ann", "X1", 1, "A", "84").status() == 403
    expect post_rename("rita", "X9", 1, "A", "84").status() == 404
    expect refusal(post_rename("rita", "X1", 2, "A", "84")) == "409 stale_revision"
    expect post_rename("rita", "X1", 1, "A", "a/b").status() == 400
    expect refusal(post_rename("rita", "X1", 1, "Z", "B")) == "422 unknown_comparison"
    for to in ["B", "A"] {
      expect refusal(post_rename("rita", "X1", 1, "A", to)) == "409 label_in_use"
    }

    expect chart().body == before and night() == "8.625 2 1 0 0"
  })
}

fn send_keyed_rename() -> Reply {
  client("rita")
    .with_header("idempotency-key", "key-1")
    .post("/charts/X1/rename", rename_json(1, "A", "84"))
}

test "a rename that's repeated with its key happens once" {
  with_server(() => {
    _ = add_night()
    for reply in [send_keyed_rename(), send_keyed_rename()] {
      expect reply.status() == 201 and reply.int_at("revision") == 2 and reply.body == chart().body
    }
  })
}

test "a rename gets a revision's checks before its own" {
  with_server(() => {
    _ = add_night()
    unseen = "8\u{200b}4"
    expect post_rename("ann", "X9", 2, "Z", "a/b").status() == 403
    expect post_rename("rita", "X9", 2, "Z", "a/b").status() == 400
    expect post_rename("rita", "X9", 2, "a/b", "84").status() == 400
    expect post_rename("rita", "X9", 0, "Z", "84").status() == 400
    expect post_rename("rita", "X9", 2, "Z", unseen).status() == 404
    expect refusal(post_rename("rita", "X1", 2, "Z", unseen)) == "409 stale_revision"
    expect post_rename("rita", "X1", 1, "Z", unseen).status() == 400
  })
}

test "a rename leaves the star's other charts alone" {
  with_server(() => {
    _ = add_night()
    expect post_chart("rita", "X2", "SS Cyg", `{"A":5,"84":6}`).status() == 201
    other = log_report("ann", fainter_than("A"), chart: "X2")
    rename("A", "84")
    expect limit(other) == "5.000"
  })
}

test "a new star that takes the old label doesn't take the old star's estimates" {
  with_server(() => {
    [e1, _, _] = add_night()
    rename("A", "84")
    revise(`{"84":8.4,"A":5,"B":8.9}`)
    later = log_report("ann", fainter_than("A"))
    expect magnitude(e1) == "8.600" and limit(later) == "5.000"
    revise(`{"A":6,"B":8.9}`)
    expect magnitude(e1) == "null" and limit(later) == "6.000"
  })
}

test "when two stars swap labels, earlier estimates and later corrections each keep their own" {
  with_server(() => {
    [e1, e2, _] = add_night()
    for (from, to) in [("A", "spare"), ("B", "A"), ("spare", "B")] { rename(from, to) }
    mended = post_correction("bob", e2, report_json(between("A", "B", "0.4"))).text_at("id")
    expect magnitude(e1) == "8.600" and magnitude(mended) == "8.700"
    revise(`{"A":9,"B":8}`)
    expect magnitude(e1) == "8.400" and magnitude(mended) == "8.600"
  })
}

test "a star that's renamed to a dropped star's label doesn't adopt its orphans" {
  with_server(() => {
    [e1, _, e3] = add_night()
    revise(`{"A":8.4,"B":8.9}`)
    rename("A", "C")
    expect night() == "8.625 2 0 1 0"

    // The label brings back the star that had it last.
    revise(`{"B":8.9}`)
    revise(`{"B":8.9,"C":8.4}`)
    expect night() == "8.625 2 0 1 0"

    rename("C", "84")
    revise(`{"84":8.4,"A":5,"B":8.9}`)
    expect limit(e3) == "null"
    revise(`{"84":8.4,"B":8.9,"C":12}`)
    expect magnitude(e1) == "8.600" and limit(e3) == "12.000"
  })
}

fn try_revision(comparisons: Str) -> Reply {
  post_revision("rita", "X1", chart().int_at("revision"), comparisons)
}

test "a revision can't undo a rename, but another rename can" {
  with_server(() => {
    [e1, _, _] = add_night()
    as_at_first = `{"A":8.4,"B":8.9,"C":11.9}`
    rename("A", "84")
    expect refusal(try_revision(as_at_first)) == "409 undoes_rename"
    expect refusal(post_revision("rita", "X1", 1, as_at_first)) == "409 stale_revision"
    expect try_revision("\{\"A\":8.4,\"B\u{200b}\":8.9}").status() == 400

    rename("84", "85")
    if each(false, true) { crash_and_restart() }

    for label in [`"A"`, `"84"`] {
      reply = try_revision(as_at_first.replace(`"A"`, label))
      expect refusal(reply) == "409 undoes_rename"
      expect [`"85"`, label].all(named => reply.text_at("message").contains(named))
    }

    expect chart().int_at("revision") == 3 and night() == "8.625 2 1 0 0"
    rename("85", "A")
    revise(`{"A":8.5,"B":8.9,"C":11.9}`)
    expect magnitude(e1) == "8.660"
  })
}

test "a revision that would undo two renames is told of the later one" {
  with_server(() => {
    _ = add_one_estimate()
    (earlier, (from, to)) = each((("B", "89"), ("A", "84")), (("A", "84"), ("B", "89")))
    rename(earlier.0, earlier.1)
    rename(from, to)

    reply = try_revision(`{"A":8.4,"B":8.9,"C":11.9}`)
    expect refusal(reply) == "409 undoes_rename"
    expect reply.text_at("message").contains("\"{to}\" used to be \"{from}\"")
  })
}

test "a renamed star's old label may go to another star, before or after it's dropped" {
  with_server(() => {
    [e1, _, _] = add_night()
    rename("A", "84")
    if each(true, false) {
      revise(`{"84":8.4,"A":10,"B":8.9,"C":11.9}`)
      expect magnitude(e1) == "8.600"
      revise(`{"A":10,"B":8.9,"C":11.9}`)
    } else {
      revise(`{"B":8.9,"C":11.9}`)
      revise(`{"A":8.4,"B":8.9,"C":11.9}`)
    }

    expect shown(e1).text_at("current.status") == "orphaned"
  })
}

test "a star's earlier labels stay its own while it's dropped and another has its label" {
  with_server(() => {
    _ = add_night()
    rename("A", "84")
    revise(`{"B":8.9,"C":11.9}`)
    rename("C", "84")
    expect refusal(try_revision(`{"B":8.9,"C":11.9}`)) == "409 undoes_rename"

    // That star never had A, so it may be dropped as A is added.
    revise(`{"A":5,"B":8.9}`)
    revise(`{"B":8.9,"84":11.9}`)
    rename("84", "119")

    // The first star returns, and it never had C.
    revise(`{"B":8.9,"84":8.4,"119":11.9}`)
    expect refusal(try_revision(`{"A":8.4,"B":8.9,"119":11.9}`)) == "409 undoes_rename"
    revise(`{"B":8.9,"C":5,"119":11.9}`)
  })
}

test "of two renames at once only one wins, and a report that races with them isn't orphaned" {
  with_server(() => {
    _ = add_night()
    (replies, report, during) = simulate(
      only: [],
      () => tasks.all(
        () => tasks.map_index(2, i => post_rename(["rita", "rex"][i], "X1", 1, "A", "8{i}")),
        () => post_report("cy", between("A", "B", "0.8"), evening),
        () => night(),
      ),
    )

    expect replies.map(reply => reply.status()).sorted() == [201, 409]
    expect replies.first_where(reply => reply.status() == 201)?.body == chart().body
    expect during is "8.625 2 1 0 0" | "8.683 3 1 0 0"
    expect (report.status(), night()) is (422, "8.625 2 1 0 0") | (201, "8.683 3 1 0 0")
  })
}

test "whatever fails, a rename moves the label and its estimates together, and once" {
  with_server(() => {
    _ = add_night()
    reply = simulate(() => send_keyed_rename())
    if reply.end is :status(201) { expect chart().body == reply.body }
    expect night() == "8.625 2 1 0 0"

    expect send_keyed_rename().body == chart().body and chart().int_at("revision") == 2
    expect night() == "8.625 2 1 0 0"
  })
}
