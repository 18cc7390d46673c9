// Tests of what all of the lists do with their queries, through the server.
import server/scenarios { anonymous }
import ./scenes { add_night_with_mistake, client, refusal, with_server }

with scenarios

test "a list refuses a filter that it doesn't take, and names it" {
  with_server(() => {
    [e1, _, _, _] = add_night_with_mistake()
    for (path, field) in [
      ("/stars/SS%20Cyg/estimates?status=active", "status"),
      ("/stars/SS%20Cyg/nights?from=2026-12-01&standing=active", "standing"),
      ("/my/estimates?form=", "form"),
      ("/charts?star=Mira", "star"),
    ] {
      reply = client("ann").get(path)
      expect refusal(reply) == "400 unknown_name" and reply.text_at("field") == field
      expect anonymous().get(path).status() == 401
    }

    query = "from=2026-12-01&to=2026-12-01&standing=&cursor=&limit=5"
    expect client("ann").get("/stars/SS%20Cyg/estimates?{query}").text_at("estimates.0.id") == e1
  })
}

table Listing | path: Str                   | takes: Str {
  charts      | "/charts"                   | "cursor limit"
  nights      | "/stars/SS%20Cyg/nights"    | "cursor limit from to"
  of_star     | "/stars/SS%20Cyg/estimates" | "cursor limit from to standing"
  mine        | "/my/estimates"             | "cursor limit from to standing"
}

// Each name that some list takes, with a value that fits it.
const filters: [(Str, Str)] = [
  ("cursor", ""),
  ("limit", "5"),
  ("from", "2026-12-01"),
  ("to", "2026-12-01"),
  ("standing", "active"),
]

fn slips_for(name: Str) -> List<Text> {
  [name[1..], name.upper_ascii(), "{name}s", "{name}[]", "{name}.x", " {name}", "{name}\u{200b}"]
}

test "each list takes its own names, and refuses any other however it's sent" {
  with_server(() => {
    _ = add_night_with_mistake()
    list = each(Listing.all)
    for (name, value) in filters {
      is_taken = list.takes.words().has(name)
      escaped = "%{Int(name[0]).hex(2)}{name[1..]}"
      for query in ["{name}={value}", "&{escaped}={value}&"] {
        expect client("ann").get("{list.path}?{query}").status() == if is_taken { 200 } else { 400 }
      }

      for other in slips_for(name) + if is_taken { [] } else { [name] } {
        sent = other.percent_encode()
        for query in [sent, "{sent}=", "{sent}={value}&limit=1", "limit=1&{sent}={value}"] {
          reply = client("ann").get("{list.path}?{query}")
          expect reply.status() == 400 and reply.text_at("field") == other
        }
      }
    }

    for query in ["=active", "%zz=1", "%ff=1", "?limit=1"] {
      expect client("ann").get("{list.path}?{query}").status() == 400
    }
  })
}
