// Tests of the lists, through the server: what's on their pages, their cursors and their queries.
import server/scenarios { Reply, anonymous }
import ./scenes {
  add_night_with_mistake, add_one_estimate, add_usual_chart, between, client, crash_and_restart,
  fainter_than, log_report, nights_page, post_action, post_chart, post_correction, refusal,
  report_json, with_server,
}

with scenarios

fn listed_ids(reply: Reply) -> List<Text> {
  List.filled_by(reply.int_at("estimates.size"), i => reply.text_at("estimates.{i}.id"))
}

fn listed_nights(page: Reply) -> List<Text> {
  List.filled_by(page.int_at("nights.size"), i => page.text_at("nights.{i}.night"))
}

// ## Pages

test "a page has from 1 to 1,000 items" {
  with_server(() => {
    add_usual_chart()
    for path in [
      "/charts", "/my/estimates", "/stars/SS%20Cyg/estimates", "/stars/SS%20Cyg/nights",
    ] {
      for (limit, status) in [(0, 400), (1, 200), (1_000, 200), (1_001, 400)] {
        expect client("dee").get("{path}?limit={limit}").status() == status
      }
    }
  })
}

test "charts are listed by name, in pages" {
  with_server(() => {
    for name in ["c", "a", "δ b"] {
      expect post_chart("rita", name, "Mira", `{}`).status() == 201
    }

    ann = client("ann")
    first = ann.get("/charts?limit=2")
    expect first.text_at("charts.0.name") == "a" and first.text_at("charts.1.name") == "c"

    second = ann.get("/charts?limit=2&cursor={first.text_at("next")}")
    expect second.int_at("charts.size") == 1 and second.json_at("next") == "null"
    expect second.json_at("charts.0") == ann.get("/charts/%CE%B4%20b").body
  })
}

test "a star's estimates are listed in the order they were observed, by night and in pages" {
  with_server(() => {
    add_usual_chart()
    expect post_chart("rita", "X2", "SS Cyg 2", `{"A":3}`).status() == 201
    reading = fainter_than("A")
    _ = log_report("ann", reading, chart: "X2")
    late = log_report("ann", reading, at: "2027-02-02T12:00:00Z")
    early = log_report("dee", reading, at: "1896-12-11T20:00:00Z")
    middle = log_report("ann", reading, at: "2027-02-02T11:59:59Z")

    (ann, path) = (client("ann"), "/stars/SS%20Cyg/estimates")
    expect listed_ids(ann.get(path)) == [early, middle, late]
    expect ann.get(path).text_at("estimates.1.night") == "2027-02-01"
    expect listed_ids(ann.get("{path}?from=2027-02-01&to=2027-02-01")) == [middle]
    expect listed_ids(ann.get("{path}?from=2027-02-02&to=2027-02-01")).is_empty()
    expect ann.get("{path}?from=2027-02-30").status() == 400
    expect ann.get("/stars/ss%20cyg/estimates").status() == 404

    first = ann.get("{path}?limit=2")
    second = ann.get("{path}?limit=2&cursor={first.text_at("next")}")
    expect listed_ids(first) == [early, middle] and listed_ids(second) == [late]
    expect second.json_at("next") == "null"
  })
}

test "a page may end between two estimates that have the same time" {
  with_server(() => {
    add_usual_chart()
    ids = List.filled_by(2, _ => log_report("ann", fainter_than("A")))
    first = client("ann").get("/stars/SS%20Cyg/estimates?limit=1")
    second = client("ann").get("/stars/SS%20Cyg/estimates?cursor={first.text_at("next")}")
    expect (listed_ids(first) + listed_ids(second)).sorted() == ids.sorted()
  })
}

test "I can list my estimates of all stars, and either list takes a standing" {
  with_server(() => {
    [e1, e2, e3, e4] = add_night_with_mistake()
    expect post_action("rita", e4, "flag").status() == 200

    (cy, of_star) = (client("cy"), "/stars/SS%20Cyg/estimates")
    expect listed_ids(cy.get("/my/estimates")) == [e3, e4]
    expect client("rita").get("/my/estimates").body == `{"estimates":[],"next":null}`
    expect listed_ids(cy.get("{of_star}?standing=active")) == [e1, e2, e3]
    for path in ["/my/estimates", of_star] {
      expect listed_ids(cy.get("{path}?standing=flagged&limit=1")) == [e4]
      expect listed_ids(cy.get("{path}?standing=withdrawn")).is_empty()
      expect cy.get("{path}?standing=gone").status() == 400
      expect cy.get("{path}?standing=").body == cy.get(path).body
    }

    expect post_chart("rita", "U1", "U Gem", `{"A":14}`).status() == 201
    report = report_json(fainter_than("A"), at: "2026-11-30T21:00:00Z", chart: "U1")
    e5 = post_correction("cy", e4, report).text_at("id")
    expect listed_ids(cy.get("/stars/U%20Gem/estimates?standing=active")) == [e5]
    expect listed_ids(cy.get(of_star)) == [e1, e2, e3, e4]
    expect listed_ids(cy.get("/my/estimates")) == [e5, e3, e4]
    expect listed_ids(cy.get("/my/estimates?from=2026-12-01")) == [e3, e4]
    expect listed_ids(cy.get("/my/estimates?to=2026-11-30")) == [e5]
  })
}

test "observed nights are listed in order, by range and in pages" {
  with_server(() => {
    add_usual_chart()
    for at in ["2027-02-02T12:00:00Z", "0001-01-01T00:00:00Z", "2027-02-02T11:59:59Z"] {
      _ = log_report("ann", fainter_than("A"), at)
    }

    expect listed_nights(nights_page()) == ["0000-12-31", "2027-02-01", "2027-02-02"]
    expect listed_nights(nights_page("?from=2027-02-01&to=2027-02-01")) == ["2027-02-01"]
    expect listed_nights(nights_page("?from=2027-02-02&to=2027-02-01")).is_empty()

    first = nights_page("?limit=2&cursor=")
    second = nights_page("?limit=1&cursor={first.text_at("next")}")
    expect listed_nights(first) == ["0000-12-31", "2027-02-01"]
    expect listed_nights(second) == ["2027-02-02"] and second.json_at("next") == "null"
  })
}

// ## Cursors

test "another star's or observer's cursor gives the first page, and still works on its own list" {
  with_server(() => {
    add_usual_chart()
    expect post_chart("rita", "M1", "Mira", `{"A":8.4,"B":8.9}`).status() == 201
    reading = between("A", "B", "0.4")
    e1 = log_report("ann", reading, at: "2026-12-01T21:00:00Z")
    bobs = List.filled_by(2, _ => log_report("bob", reading))
    cys = List.filled_by(2, _ => log_report("cy", reading, chart: "M1"))

    (ann, bob) = (client("ann"), client("bob"))
    of_star = ann.get("/stars/SS%20Cyg/estimates?limit=1").text_at("next")
    of_bob = bob.get("/my/estimates?limit=1").text_at("next")
    if each(false, true) { crash_and_restart() }

    of_mira = ann.get("/stars/Mira/estimates?cursor={of_star}")
    expect listed_ids(of_mira) == cys and of_mira.json_at("next") == "null"
    expect listed_ids(ann.get("/my/estimates?cursor={of_bob}")) == [e1]
    expect listed_ids(ann.get("/stars/SS%20Cyg/estimates?cursor={of_star}")) == bobs
    expect listed_ids(bob.get("/my/estimates?cursor={of_bob}")) == [bobs[1]]
  })
}

test "no list's cursor makes another list skip an estimate" {
  with_server(() => {
    // One name begins with the other, and each is both a star's and an observer's.
    names = ["ann", "anna"]
    for name in names {
      expect post_chart("rita", name, name, `{"A":8}`).status() == 201
    }

    standing = each("", "active", "flagged")
    for by in names {
      for chart in names {
        id = log_report(by, fainter_than("A"), chart: chart)
        if standing == "flagged" { expect post_action("rita", id, "flag").status() == 200 }
      }
    }

    lists = names.map(name => (name, "/my/estimates?standing={standing}"))
      + names.map(name => ("dee", "/stars/{name}/estimates?standing={standing}"))

    for at, (by, path) in lists {
      whole = listed_ids(client(by).get(path))
      for other_at, (other_by, other_path) in lists + [("ann", "/charts?cursor=")] {
        cursor = client(other_by).get("{other_path}&limit=1").text_at("next")
        page = listed_ids(client(by).get("{path}&cursor={cursor}"))
        expect whole.size == 2 and page == if other_at == at { whole[1..] } else { whole[..] }
      }
    }
  })
}

test "a cursor of nights is a date, and only that list refuses a malformed one" {
  with_server(() => {
    _ = add_one_estimate()
    _ = log_report("ann", between("A", "B", "0.8"), at: "2026-12-03T21:00:00Z")
    for query in ["?cursor=2026-12-02", "?from=2026-12-03&cursor=2026-12-01"] {
      page = nights_page(query)
      expect listed_nights(page) == ["2026-12-03"] and page.json_at("nights.0.average") == "8.800"
    }

    expect nights_page("?to=2026-12-01&cursor=2026-12-03").body == `{"nights":[],"next":null}`
    expect nights_page("?cursor=junk").status() == 400
    for path in ["/stars/SS%20Cyg/estimates", "/my/estimates", "/charts"] {
      page = client("ann").get("{path}?cursor=junk")
      expect page.status() == 200 and page.body == client("ann").get(path).body
    }
  })
}

// ## Queries

test "a list refuses a filter that it doesn't take, and names it" {
  with_server(() => {
    [e1, _, _, _] = add_night_with_mistake()
    for (path, field) in [
      ("/stars/SS%20Cyg/estimates?status=active", "status"),
      ("/stars/SS%20Cyg/nights?from=2026-12-01&standing=active", "standing"),
      ("/my/estimates?form=", "form"),
      ("/charts?star=Mira", "star"),
    ] {
      reply = client("ann").get(path)
      expect refusal(reply) == "400 unknown_name" and reply.text_at("field") == field
      expect anonymous().get(path).status() == 401
    }

    query = "from=2026-12-01&to=2026-12-01&standing=&cursor=&limit=5"
    expect client("ann").get("/stars/SS%20Cyg/estimates?{query}").text_at("estimates.0.id") == e1
  })
}

table Listing | path: Str                   | takes: Str {
  charts      | "/charts"                   | "cursor limit"
  nights      | "/stars/SS%20Cyg/nights"    | "cursor limit from to"
  of_star     | "/stars/SS%20Cyg/estimates" | "cursor limit from to standing"
  mine        | "/my/estimates"             | "cursor limit from to standing"
}

// Each name that some list takes, with a value that fits it.
const filters: [(Str, Str)] = [
  ("cursor", ""),
  ("limit", "5"),
  ("from", "2026-12-01"),
  ("to", "2026-12-01"),
  ("standing", "active"),
]

fn slips_for(name: Str) -> List<Text> {
  [name[1..], name.upper_ascii(), "{name}s", "{name}[]", "{name}.x", " {name}", "{name}\u{200b}"]
}

test "each list takes its own names, and refuses any other however it's sent" {
  with_server(() => {
    _ = add_night_with_mistake()
    list = each(Listing.all)
    for (name, value) in filters {
      is_taken = list.takes.words().has(name)
      escaped = "%{Int(name[0]).hex(2)}{name[1..]}"
      for query in ["{name}={value}", "&{escaped}={value}&"] {
        expect client("ann").get("{list.path}?{query}").status() == if is_taken { 200 } else { 400 }
      }

      for other in slips_for(name) + if is_taken { [] } else { [name] } {
        sent = other.percent_encode()
        for query in [sent, "{sent}=", "{sent}={value}&limit=1", "limit=1&{sent}={value}"] {
          reply = client("ann").get("{list.path}?{query}")
          expect reply.status() == 400 and reply.text_at("field") == other
        }
      }
    }

    for query in ["=active", "%zz=1", "%ff=1", "?limit=1"] {
      expect client("ann").get("{list.path}?{query}").status() == 400
    }
  })
}

test "a list judges its query's values, then its names, and then its star" {
  with_server(() => {
    for path in ["/stars/Algol/estimates", "/stars/Algol/nights"] {
      bad_value = client("ann").get("{path}?form=&limit=0")
      expect bad_value.status() == 400 and bad_value.text_at("field") == "limit"

      bad_names = client("ann").get("{path}?form=&x=1")
      expect refusal(bad_names) == "400 unknown_name" and bad_names.text_at("field") == "form"
      expect client("ann").get(path).status() == 404
    }
  })
}

test "a filter can't be sent twice, and a night or a limit can't be empty" {
  with_server(() => {
    for (query, field) in [
      ("standing=active&standing=flagged", "standing"),
      ("from=", "from"),
      ("limit=", "limit"),
    ] {
      reply = client("ann").get("/my/estimates?{query}")
      expect refusal(reply) == "400 bad_request" and reply.text_at("field") == field
    }
  })
}

test "a route that isn't a list ignores a query" {
  with_server(() => {
    e1 = add_one_estimate()
    for path in ["/charts/X1", "/estimates/{e1}"] {
      expect client("ann").get("{path}?form=").status() == 200
    }
  })
}
