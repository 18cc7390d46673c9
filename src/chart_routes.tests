import codec
import json
import tasks
import unicode
import server/scenarios { anonymous }
import ./scenes {
  add_usual_chart, client, crash_and_restart, post_chart, post_empty_chart, post_rename,
  post_revision, with_server,
}

with scenarios

test "a reviewer publishes a chart" {
  with_server(() => {
    reply = post_chart("rita", "X1", "SS Cyg", `{"A":-1.46,"B":9}`)
    expect reply.status() == 201
    expect reply.json_at("comparisons") == `{"A":-1.460,"B":9.000}`
    expect reply.int_at("revision") == 1 and reply.text_at("reviewer") == "rita"
  })
}

test "a higher role is a reviewer's too" {
  with_server(() => {
    expect post_chart("chief", "X1", "SS Cyg", `{"A":8}`).status() == 201
    expect post_revision("chief", "X1", 1, `{"A":9}`).status() == 201
  })
}

test "nobody else can publish a chart" {
  with_server(() => {
    expect post_chart("ann", "X1", "SS Cyg", `{"A":8}`).status() == 403
    expect post_chart("stranger", "X1", "SS Cyg", `{"A":8}`).status() == 401
    expect anonymous().post("/charts", `{}`).status() == 401
  })
}

test "a chart's name is still taken after a crash" {
  with_server(() => {
    add_usual_chart()
    crash_and_restart()
    reply = post_chart("rex", "X1", "Mira", `{"A":3}`)
    expect reply.status() == 409 and reply.text_at("error") == "chart_exists"
  })
}

test "a chart with a bad comparison star is refused" {
  with_server(() => {
    for comparisons in [
      `{"A":40.001}`,
      `{"A":-30.001}`,
      `{"A":8.0001}`,
      `{"A":null}`,
      `{"":8}`,
      `{"A":8,"A":9}`,
      `null`,
    ] {
      expect post_chart("rita", "X1", "SS Cyg", comparisons).status() == 400
    }
  })
}

fn many_stars(count: Int) -> Text {
  "\{{List.filled_by(count, label => "\"{label}\":8").join(",")}}"
}

test "a chart may have 500 comparison stars, and a request 64 KiB" {
  with_server(() => {
    expect post_chart("rita", "X1", "Mira", many_stars(501)).status() == 400
    expect post_chart("rita", "X1", "Mira", many_stars(500)).status() == 201
    expect post_revision("rita", "X1", 1, many_stars(501)).status() == 400

    body = `{"based_on":1,"comparisons":{}}`
    expect client("rita").post("/charts/X1/revisions", body.pad_end(65_537)).status() == 413
    expect client("rita").post("/charts/X1/revisions", body.pad_end(65_536)).status() == 201
  })
}

test "a revision replaces the comparison stars, and the earlier one can still be read" {
  with_server(() => {
    add_usual_chart()
    ann = client("ann")
    first = ann.get("/charts/X1").body
    second = post_revision("rex", "X1", 1, `{"A":8.2,"D":10}`)
    expect second.status() == 201
    expect second.json_at("comparisons") == `{"A":8.200,"D":10.000}`
    expect second.int_at("revision") == 2 and second.text_at("reviewer") == "rex"

    expect ann.get("/charts/X1").body == second.body
    expect ann.get("/charts/X1/revisions/1").body == first
    expect ann.get("/charts/X1/revisions/2").body == second.body
    for path in ["/charts/X1/revisions/0", "/charts/X1/revisions/3", "/charts/X2"] {
      expect ann.get(path).status() == 404
    }
  })
}

test "a revision needs a reviewer, a chart and that chart's latest revision" {
  with_server(() => {
    add_usual_chart()
    expect post_revision("ann", "X1", 1, `{"A":1}`).status() == 403
    expect post_revision("rita", "X2", 1, `{"A":1}`).status() == 404
    expect post_revision("rita", "X1", 2, `{"A":1}`).text_at("error") == "stale_revision"
    expect client("ann").get("/charts/X1").int_at("revision") == 1
  })
}

test "when two reviewers revise a chart at once, one of them is refused" {
  with_server(() => {
    add_usual_chart()
    replies = simulate(only: [], () => {
      tasks.map_index(2, i => post_revision(["rita", "rex"][i], "X1", 1, "\{\"A\":{i}}"))
    })

    expect replies.map(reply => reply.status()).sorted() == [201, 409]
    expect replies.first_where(reply => reply.status() == 201)?.body
      == client("ann").get("/charts/X1").body
  })
}

test "a chart or a star can't have a name that no path could reach" {
  with_server(() => {
    for name in ["..;", ".;x", "a;..", `a\..\b`] {
      expect post_empty_chart(name, "Mira").status() == 400
      expect post_empty_chart("X1", name).status() == 400
    }
  })
}

test "a name is accepted just if it can be used in a path" {
  with_server(() => {
    var names = Set<Text>()
    for byte in 33..127 {
      char = Char(u8(byte))
      names.extend(["{char}", "a{char}b", "..{char}", "{char}..", "a{char}.{char}b"])
    }

    for name in names {
      (dee, segment) = (client("dee"), name.percent_encode())
      if name.contains("/") or dee.get("/charts/{segment}").status() == 400 {
        expect post_empty_chart(name, name).status() == 400
      } else {
        expect post_empty_chart(name, name).status() == 201
        expect dee.get("/charts/{segment}").text_at("name") == name
        expect dee.get("/stars/{segment}/nights").status() == 200
      }
    }
  })
}

test "a pasted name can't hide a character that makes it another name" {
  with_server(() => {
    add_usual_chart()
    expect post_chart("rita", "X2", "SS\u{a0}Cyg", `{"A":8}`).status() == 400
    expect post_chart("rita", "\u{feff}X1", "SS Cyg", `{"A":8}`).status() == 400
    expect post_revision("rita", "X1", 1, "\{\"A\":8,\"B\u{200b}\":9}").status() == 400
  })
}

// No Unicode property covers these.
const blanks: [Str] = ["\u{2800}", "\u{13441}", "\u{13442}", "\u{16fe4}", "\u{1d159}"]

test "a new name can't have a blank in place of a space" {
  with_server(() => {
    add_usual_chart()
    blank = each(blanks)
    expect post_chart("rita", "X2", "SS{blank}Cyg", `{"A":8}`).status() == 400
    expect post_chart("rita", "X1{blank}", "SS Cyg", `{"A":8}`).status() == 400
    expect post_revision("rita", "X1", 1, "\{\"A\":8,\"B{blank}\":9}").status() == 400
    expect post_rename("rita", "X1", 1, "A", blank).status() == 400

    charts = client("dee").get("/charts")
    expect charts.int_at("charts.size") == 1 and charts.int_at("charts.0.revision") == 1
  })
}

// The first and last characters of some of the ranges that have this Unicode property.
fn samples_of(property: Str) -> List<Char> {
  ends = unicode.property_ranges(property) else panic("Unicode has that property")
  ends.first_items(30).filter_map(code => Char.of(u32(code)))
}

// The statuses for a text as a new chart's name, its star and its label, as a revision's label, and
// as a rename's.
fn statuses_as_new_name(text: Str) -> List<Int> {
  comparisons = json.object().put(text, 8).finish()
  revision = client("dee").get("/charts/X1").int_at("revision")
  to_rename = "rename-{codec.hex(text)}"
  expect post_chart("rita", to_rename, "Mira", `{"A":8}`).status() == 201
  [
    post_empty_chart(text, "Mira").status(),
    post_empty_chart("star {text.percent_encode()}", text).status(),
    post_chart("rita", "label {text.percent_encode()}", "Mira", comparisons).status(),
    post_revision("rita", "X1", revision, comparisons).status(),
    post_rename("rita", to_rename, 1, "A", text).status(),
  ]
}

test "no new name has a character that a reader can't see" {
  with_server(() => {
    add_usual_chart()
    property = each("Control", "Format", "Private_Use", "Unassigned", "Separator", "DI")
    for char in Set.of(samples_of(property).filter(char => char != ' ')) {
      expect statuses_as_new_name("a{char}b") == [400, 400, 400, 400, 400]
    }
  })
}

test "no new name has a blank anywhere, but it may have the signs that are drawn beside them" {
  with_server(() => {
    add_usual_chart()
    for blank in blanks {
      for text in ["{blank}", "{blank}a", "a{blank}", "a {blank} b"] {
        expect statuses_as_new_name(text) == [400, 400, 400, 400, 400]
      }
    }

    for sign in ["\u{2801}", "\u{13443}", "\u{16fe3}", "\u{1d158}"] {
      expect statuses_as_new_name("a{sign}") == [201, 201, 201, 201, 201]
    }
  })
}

test "a new name may have any script's letters, digits and signs" {
  with_server(() => {
    add_usual_chart()
    property = each("Greek", "Han", "Arabic", "Spacing_Mark", "Number", "Math_Symbol")
    for char in Set.of(samples_of(property)) {
      if unicode.category(char) is :format { continue }  // Arabic has some that can't be seen.

      // The number keeps apart the stars whose characters have the same plain form.
      expect statuses_as_new_name("a{char} b{Int(char)}") == [201, 201, 201, 201, 201]
    }
  })
}
