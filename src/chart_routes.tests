import tasks
import server/scenarios { anonymous }
import ./scenes {
  add_one_estimate, add_usual_chart, between, client, crash_and_restart, night, post_chart,
  post_rename, post_report, post_revision, refusal, shown, with_server,
}

with scenarios

test "a reviewer publishes a chart" {
  with_server(() => {
    reply = post_chart("rita", "X1", "SS Cyg", `{"A":-1.46,"B":9}`)
    expect reply.status() == 201
    expect reply.json_at("comparisons") == `{"A":-1.460,"B":9.000}`
    expect reply.int_at("revision") == 1 and reply.text_at("reviewer") == "rita"
  })
}

test "a higher role is a reviewer's too" {
  with_server(() => {
    expect post_chart("chief", "X1", "SS Cyg", `{"A":8}`).status() == 201
    expect post_revision("chief", "X1", 1, `{"A":9}`).status() == 201
  })
}

test "nobody else can publish a chart" {
  with_server(() => {
    expect post_chart("ann", "X1", "SS Cyg", `{"A":8}`).status() == 403
    expect post_chart("stranger", "X1", "SS Cyg", `{"A":8}`).status() == 401
    expect anonymous().post("/charts", `{}`).status() == 401
  })
}

test "a chart's name is still taken after a crash" {
  with_server(() => {
    add_usual_chart()
    crash_and_restart()
    reply = post_chart("rex", "X1", "Mira", `{"A":3}`)
    expect reply.status() == 409 and reply.text_at("error") == "chart_exists"
  })
}

test "a chart with a bad comparison star is refused" {
  with_server(() => {
    for comparisons in [
      `{"A":40.001}`,
      `{"A":-30.001}`,
      `{"A":8.0001}`,
      `{"A":null}`,
      `{"":8}`,
      `{"A":8,"A":9}`,
      `null`,
    ] {
      expect post_chart("rita", "X1", "SS Cyg", comparisons).status() == 400
    }
  })
}

fn many_stars(count: Int) -> Text {
  "\{{List.filled_by(count, label => "\"{label}\":8").join(",")}}"
}

test "a chart may have 500 comparison stars, and a request 64 KiB" {
  with_server(() => {
    expect post_chart("rita", "X1", "Mira", many_stars(501)).status() == 400
    expect post_chart("rita", "X1", "Mira", many_stars(500)).status() == 201
    expect post_revision("rita", "X1", 1, many_stars(501)).status() == 400

    body = `{"based_on":1,"comparisons":{}}`
    expect client("rita").post("/charts/X1/revisions", body.pad_end(65_537)).status() == 413
    expect client("rita").post("/charts/X1/revisions", body.pad_end(65_536)).status() == 201
  })
}

test "a revision replaces the comparison stars, and the earlier one can still be read" {
  with_server(() => {
    add_usual_chart()
    ann = client("ann")
    first = ann.get("/charts/X1").body
    second = post_revision("rex", "X1", 1, `{"A":8.2,"D":10}`)
    expect second.status() == 201
    expect second.json_at("comparisons") == `{"A":8.200,"D":10.000}`
    expect second.int_at("revision") == 2 and second.text_at("reviewer") == "rex"

    expect ann.get("/charts/X1").body == second.body
    expect ann.get("/charts/X1/revisions/1").body == first
    expect ann.get("/charts/X1/revisions/2").body == second.body
    for path in ["/charts/X1/revisions/0", "/charts/X1/revisions/3", "/charts/X2"] {
      expect ann.get(path).status() == 404
    }
  })
}

test "a revision with no comparison stars withdraws its chart until the next" {
  with_server(() => {
    e1 = add_one_estimate()
    expect post_revision("rita", "X1", 1, `{}`).status() == 201
    expect client("dee").get("/charts").text_at("charts.0.name") == "X1"
    expect shown(e1).text_at("current.status") == "orphaned" and night() == "null 0 0 1 0"
    expect refusal(post_report("ann", between("A", "B", "0.4"))) == "422 unknown_comparison"
    expect refusal(post_rename("rita", "X1", 2, "A", "84")) == "422 unknown_comparison"

    expect post_revision("rita", "X1", 2, `{"A":8.5,"B":8.5}`).status() == 201
    expect shown(e1).json_at("current.magnitude") == "8.500" and night() == "8.500 1 0 0 0"
    expect shown(e1).json_at("first.magnitude") == "8.600"
  })
}

test "a revision needs a reviewer, a chart and that chart's latest revision" {
  with_server(() => {
    add_usual_chart()
    expect post_revision("ann", "X1", 1, `{"A":1}`).status() == 403
    expect post_revision("rita", "X2", 1, `{"A":1}`).status() == 404
    expect post_revision("rita", "X1", 2, `{"A":1}`).text_at("error") == "stale_revision"
    expect client("ann").get("/charts/X1").int_at("revision") == 1
  })
}

test "when two reviewers revise a chart at once, one of them is refused" {
  with_server(() => {
    add_usual_chart()
    replies = simulate(only: [], () => {
      tasks.map_index(2, i => post_revision(["rita", "rex"][i], "X1", 1, "\{\"A\":{i}}"))
    })

    expect replies.map(reply => reply.status()).sorted() == [201, 409]
    expect replies.first_where(reply => reply.status() == 201)?.body
      == client("ann").get("/charts/X1").body
  })
}
