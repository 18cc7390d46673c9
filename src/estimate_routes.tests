import server/scenarios
import ./scenes {
  add_night_with_mistake, add_usual_chart, between, client, crash_and_restart, fainter_than,
  log_report, post_action, post_chart, post_correction, post_report, post_revision, report_json,
  with_server,
}

with scenarios

test "an estimate is interpolated, and anyone who is signed in can read it" {
  with_server(() => {
    add_usual_chart()
    reply = post_report("ann", between("B", "C", "0.125"))
    expect reply.status() == 201
    expect reply.text_at("star") == "SS Cyg" and reply.text_at("observer") == "ann"
    expect reply.json_at("report") == report_json(between("B", "C", "0.125"))
    expect reply.json_at("first")
      == `{"revision":1,"status":"measured","magnitude":9.313,"fainter_than":null}`
    expect reply.json_at("current") == reply.json_at("first")

    expect client("dee").get("/estimates/{reply.text_at("id")}").body == reply.body
    expect client("dee").get("/estimates/other").status() == 404
  })
}

test "a fainter-than report has a limit that follows the chart, and no magnitude" {
  with_server(() => {
    add_usual_chart()
    id = log_report("ann", fainter_than("C"))
    expect post_revision("rita", "X1", 1, `{"C":12}`).status() == 201

    shown = client("ann").get("/estimates/{id}")
    expect shown.json_at("first")
      == `{"revision":1,"status":"limit","magnitude":null,"fainter_than":11.500}`
    expect shown.json_at("current")
      == `{"revision":2,"status":"limit","magnitude":null,"fainter_than":12.000}`
  })
}

test "revisions move, orphan and restore an estimate, and leave its original alone" {
  with_server(() => {
    add_usual_chart()
    original = post_report("ann", between("A", "B", "0.5"))
    for index, (comparisons, expected) in [
      (
        `{"A":8.2,"B":9.4}`,
        `{"revision":2,"status":"measured","magnitude":8.800,"fainter_than":null}`,
      ),
      (`{"A":8.2}`, `{"revision":3,"status":"orphaned","magnitude":null,"fainter_than":null}`),
      (
        `{"A":8.2,"B":8}`,
        `{"revision":4,"status":"measured","magnitude":8.100,"fainter_than":null}`,
      ),
    ] {
      expect post_revision("rita", "X1", index + 1, comparisons).status() == 201
      shown = client("ann").get("/estimates/{original.text_at("id")}")
      expect shown.json_at("current") == expected
      for field in ["report", "first", "observer", "logged_at"] {
        expect shown.json_at(field) == original.json_at(field)
      }
    }
  })
}

test "a report has to fit the latest revision of a chart" {
  with_server(() => {
    add_usual_chart()
    expect post_revision("rita", "X1", 1, `{"A":8,"B":9}`).status() == 201
    expect post_report("ann", fainter_than("A"), chart: "X2").text_at("error") == "unknown_chart"
    for reading in [between("A", "C", "0"), between("C", "A", "1"), fainter_than("C")] {
      expect post_report("ann", reading).text_at("error") == "unknown_comparison"
    }

    expect post_report("ann", between("A", "A", "0.5")).status() == 400
    expect post_report("ann", between("A", "B", "1.5")).status() == 400
    expect post_report("ann", between("A", "B", "0.5001")).status() == 400
  })
}

test "a report's time keeps its instant, and can't be in the future" {
  with_server(() => {
    add_usual_chart()
    reading = fainter_than("A")
    expect post_report("ann", reading, at: "2027-02-28T23:30:00.123456-05:00")
        .text_at("report.observed_at")
      == "2027-03-01T04:30:00.123456Z"
    expect post_report("ann", reading, at: "2027-03-01T09:04:00Z").status() == 201
    expect post_report("ann", reading, at: "2027-03-01T09:06:00Z").text_at("error")
      == "in_the_future"
    expect post_report("ann", reading, at: "2027-02-28T21:00:00").status() == 400
    expect post_report("ann", reading, at: "0000-01-01T00:00:00Z").status() == 400
  })
}

fn listed_ids(reply: scenarios.Reply) -> List<Text> {
  List.filled_by(reply.int_at("estimates.size"), i => reply.text_at("estimates.{i}.id"))
}

test "a star's estimates are listed in the order they were observed, by night and in pages" {
  with_server(() => {
    add_usual_chart()
    expect post_chart("rita", "X2", "SS Cyg 2", `{"A":3}`).status() == 201
    reading = fainter_than("A")
    _ = log_report("ann", reading, chart: "X2")
    late = log_report("ann", reading, at: "2027-02-02T12:00:00Z")
    early = log_report("dee", reading, at: "1896-12-11T20:00:00Z")
    middle = log_report("ann", reading, at: "2027-02-02T11:59:59Z")

    (ann, path) = (client("ann"), "/stars/SS%20Cyg/estimates")
    expect listed_ids(ann.get(path)) == [early, middle, late]
    expect ann.get(path).text_at("estimates.1.night") == "2027-02-01"
    expect listed_ids(ann.get("{path}?from=2027-02-01&to=2027-02-01")) == [middle]
    expect listed_ids(ann.get("{path}?from=2027-02-02&to=2027-02-01")).is_empty()
    expect ann.get("{path}?from=2027-02-30").status() == 400
    expect ann.get("/stars/ss%20cyg/estimates").status() == 404

    first = ann.get("{path}?limit=2")
    second = ann.get("{path}?limit=2&cursor={first.text_at("next")}")
    expect listed_ids(first) == [early, middle] and listed_ids(second) == [late]
    expect second.json_at("next") == "null"
  })
}

test "a page may end between two estimates that have the same time" {
  with_server(() => {
    add_usual_chart()
    ids = List.filled_by(2, _ => log_report("ann", fainter_than("A")))
    first = client("ann").get("/stars/SS%20Cyg/estimates?limit=1")
    second = client("ann").get("/stars/SS%20Cyg/estimates?cursor={first.text_at("next")}")
    expect (listed_ids(first) + listed_ids(second)).sorted() == ids.sorted()
  })
}

test "I can list my estimates of all stars, and either list takes a standing" {
  with_server(() => {
    [e1, e2, e3, e4] = add_night_with_mistake()
    expect post_action("rita", e4, "flag").status() == 200

    (cy, of_star) = (client("cy"), "/stars/SS%20Cyg/estimates")
    expect listed_ids(cy.get("/my/estimates")) == [e3, e4]
    expect client("rita").get("/my/estimates").body == `{"estimates":[],"next":null}`
    expect listed_ids(cy.get("{of_star}?standing=active")) == [e1, e2, e3]
    for path in ["/my/estimates", of_star] {
      expect listed_ids(cy.get("{path}?standing=flagged&limit=1")) == [e4]
      expect listed_ids(cy.get("{path}?standing=withdrawn")).is_empty()
      expect cy.get("{path}?standing=gone").status() == 400
      expect cy.get("{path}?standing=").body == cy.get(path).body
    }

    expect post_chart("rita", "U1", "U Gem", `{"A":14}`).status() == 201
    report = report_json(fainter_than("A"), at: "2026-11-30T21:00:00Z", chart: "U1")
    e5 = post_correction("cy", e4, report).text_at("id")
    expect listed_ids(cy.get("/stars/U%20Gem/estimates?standing=active")) == [e5]
    expect listed_ids(cy.get(of_star)) == [e1, e2, e3, e4]
    expect listed_ids(cy.get("/my/estimates")) == [e5, e3, e4]
    expect listed_ids(cy.get("/my/estimates?from=2026-12-01")) == [e3, e4]
    expect listed_ids(cy.get("/my/estimates?to=2026-11-30")) == [e5]
  })
}

test "another observer's cursor doesn't put their estimates in my list" {
  with_server(() => {
    [_, _, e3, e4] = add_night_with_mistake()
    _ = log_report("ann", fainter_than("A"))
    cursor = client("ann").get("/my/estimates?limit=1").text_at("next")
    expect listed_ids(client("cy").get("/my/estimates?cursor={cursor}")) == [e3, e4]
  })
}

test "another star's or observer's cursor gives the first page, and still works on its own list" {
  with_server(() => {
    add_usual_chart()
    expect post_chart("rita", "M1", "Mira", `{"A":8.4,"B":8.9}`).status() == 201
    reading = between("A", "B", "0.4")
    e1 = log_report("ann", reading, at: "2026-12-01T21:00:00Z")
    bobs = List.filled_by(2, _ => log_report("bob", reading))
    cys = List.filled_by(2, _ => log_report("cy", reading, chart: "M1"))

    (ann, bob) = (client("ann"), client("bob"))
    of_star = ann.get("/stars/SS%20Cyg/estimates?limit=1").text_at("next")
    of_bob = bob.get("/my/estimates?limit=1").text_at("next")
    if each(false, true) { crash_and_restart() }

    of_mira = ann.get("/stars/Mira/estimates?cursor={of_star}")
    expect listed_ids(of_mira) == cys and of_mira.json_at("next") == "null"
    expect listed_ids(ann.get("/my/estimates?cursor={of_bob}")) == [e1]
    expect listed_ids(ann.get("/stars/SS%20Cyg/estimates?cursor={of_star}")) == bobs
    expect listed_ids(bob.get("/my/estimates?cursor={of_bob}")) == [bobs[1]]
  })
}

test "no list's cursor makes another list skip an estimate" {
  with_server(() => {
    // One name begins with the other, and each is both a star's and an observer's.
    names = ["ann", "anna"]
    for name in names {
      expect post_chart("rita", name, name, `{"A":8}`).status() == 201
    }

    standing = each("", "active", "flagged")
    for by in names {
      for chart in names {
        id = log_report(by, fainter_than("A"), chart: chart)
        if standing == "flagged" { expect post_action("rita", id, "flag").status() == 200 }
      }
    }

    lists = names.map(name => (name, "/my/estimates?standing={standing}"))
      + names.map(name => ("dee", "/stars/{name}/estimates?standing={standing}"))

    for at, (by, path) in lists {
      whole = listed_ids(client(by).get(path))
      for other_at, (other_by, other_path) in lists + [("ann", "/charts?cursor=")] {
        cursor = client(other_by).get("{other_path}&limit=1").text_at("next")
        page = listed_ids(client(by).get("{path}&cursor={cursor}"))
        expect whole.size == 2 and page == if other_at == at { whole[1..] } else { whole[..] }
      }
    }
  })
}
