// Tests of which names a chart, its star and its comparison stars may be given, through the server.
import codec
import json
import unicode
import server/scenarios
import ./scenes {
  add_usual_chart, between, client, log_report, post_chart, post_empty_chart, post_rename,
  post_revision, with_server,
}

with scenarios

test "one name can be a chart's, its star's and a comparison star's" {
  with_server(() => {
    name = each("avocet", "ann", "revisions", "1", "δ Cep", "BD+40 4220", "a%2Fb", "a?b#c", "...")
    segment = name.percent_encode()
    expect post_chart("rita", name, name, "\{\"{name}\":8,\"B\":9}").status() == 201
    id = log_report("ann", between(name, "B", "0.5"), chart: name)
    expect post_revision("rita", segment, 1, "\{\"{name}\":10,\"B\":9}").status() == 201

    dee = client("dee")
    expect dee.get("/charts/{segment}").text_at("star") == name
    expect dee.get("/charts/{segment}/revisions/1").int_at("revision") == 1
    expect dee.get("/stars/{segment}/estimates").text_at("estimates.0.id") == id
    expect dee.get("/stars/{segment}/nights").json_at("nights.0.average") == "9.500"
  })
}

test "a chart or a star can't have a name that no path could reach" {
  with_server(() => {
    for name in ["..;", ".;x", "a;..", `a\..\b`] {
      expect post_empty_chart(name, "Mira").status() == 400
      expect post_empty_chart("X1", name).status() == 400
    }
  })
}

test "a name is accepted just if it can be used in a path" {
  with_server(() => {
    var names = Set<Text>()
    for byte in 33..127 {
      char = Char(u8(byte))
      names.extend(["{char}", "a{char}b", "..{char}", "{char}..", "a{char}.{char}b"])
    }

    for name in names {
      (dee, segment) = (client("dee"), name.percent_encode())
      if name.contains("/") or dee.get("/charts/{segment}").status() == 400 {
        expect post_empty_chart(name, name).status() == 400
      } else {
        expect post_empty_chart(name, name).status() == 201
        expect dee.get("/charts/{segment}").text_at("name") == name
        expect dee.get("/stars/{segment}/nights").status() == 200
      }
    }
  })
}

test "a pasted name can't hide a character that makes it another name" {
  with_server(() => {
    add_usual_chart()
    expect post_chart("rita", "X2", "SS\u{a0}Cyg", `{"A":8}`).status() == 400
    expect post_chart("rita", "\u{feff}X1", "SS Cyg", `{"A":8}`).status() == 400
    expect post_revision("rita", "X1", 1, "\{\"A\":8,\"B\u{200b}\":9}").status() == 400
  })
}

// The first and last characters of some of the ranges that have this Unicode property.
fn samples_of(property: Str) -> List<Char> {
  ends = unicode.property_ranges(property) else panic("Unicode has that property")
  ends.first_items(30).filter_map(code => Char.of(u32(code)))
}

// The statuses for a text as a new chart's name, its star and its label, as a revision's label, and
// as a rename's.
fn statuses_as_new_name(text: Str) -> List<Int> {
  comparisons = json.object().put(text, 8).finish()
  revision = client("dee").get("/charts/X1").int_at("revision")
  to_rename = "rename-{codec.hex(text)}"
  expect post_chart("rita", to_rename, "Mira", `{"A":8}`).status() == 201
  [
    post_empty_chart(text, "Mira").status(),
    post_empty_chart("star {text.percent_encode()}", text).status(),
    post_chart("rita", "label {text.percent_encode()}", "Mira", comparisons).status(),
    post_revision("rita", "X1", revision, comparisons).status(),
    post_rename("rita", to_rename, 1, "A", text).status(),
  ]
}

test "no new name has a character that a reader can't see" {
  with_server(() => {
    add_usual_chart()
    property = each("Control", "Format", "Private_Use", "Unassigned", "Separator", "DI")
    for char in Set.of(samples_of(property).filter(char => char != ' ')) {
      expect statuses_as_new_name("a{char}b") == [400, 400, 400, 400, 400]
    }
  })
}

// No Unicode property covers these.
const blanks: [Str] = ["\u{2800}", "\u{13441}", "\u{13442}", "\u{16fe4}", "\u{1d159}"]

test "no new name has a blank anywhere, but it may have the signs that are drawn beside them" {
  with_server(() => {
    add_usual_chart()
    for blank in blanks {
      for text in ["{blank}", "{blank}a", "a{blank}", "a{blank}b", "a {blank} b"] {
        expect statuses_as_new_name(text) == [400, 400, 400, 400, 400]
      }
    }

    // Nothing was saved but X1 and the 25 charts that were there to be renamed.
    charts = client("dee").get("/charts")
    expect charts.int_at("charts.size") == 26
    for i in 0..26 { expect charts.int_at("charts.{i}.revision") == 1 }

    for sign in ["\u{2801}", "\u{13443}", "\u{16fe3}", "\u{1d158}"] {
      expect statuses_as_new_name("a{sign}") == [201, 201, 201, 201, 201]
    }
  })
}

test "a new name may have any script's letters, digits and signs" {
  with_server(() => {
    add_usual_chart()
    property = each("Greek", "Han", "Arabic", "Spacing_Mark", "Number", "Math_Symbol")
    for char in Set.of(samples_of(property)) {
      if unicode.category(char) is :format { continue }  // Arabic has some that can't be seen.

      // The number keeps apart the stars whose characters have the same plain form.
      expect statuses_as_new_name("a{char} b{Int(char)}") == [201, 201, 201, 201, 201]
    }
  })
}
