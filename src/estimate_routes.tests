import server/scenarios
import ./scenes {
  add_usual_chart, between, client, fainter_than, log_report, post_report, post_revision,
  report_json, with_server,
}

with scenarios

test "an estimate is interpolated, and anyone who is signed in can read it" {
  with_server(() => {
    add_usual_chart()
    reply = post_report("ann", between("B", "C", "0.125"))
    expect reply.status() == 201
    expect reply.text_at("star") == "SS Cyg" and reply.text_at("observer") == "ann"
    expect reply.json_at("report") == report_json(between("B", "C", "0.125"))
    expect reply.json_at("first")
      == `{"revision":1,"status":"measured","magnitude":9.313,"fainter_than":null}`
    expect reply.json_at("current") == reply.json_at("first")

    expect client("dee").get("/estimates/{reply.text_at("id")}").body == reply.body
    expect client("dee").get("/estimates/other").status() == 404
  })
}

test "a fainter-than report has a limit that follows the chart, and no magnitude" {
  with_server(() => {
    add_usual_chart()
    id = log_report("ann", fainter_than("C"))
    expect post_revision("rita", "X1", 1, `{"C":12}`).status() == 201

    shown = client("ann").get("/estimates/{id}")
    expect shown.json_at("first")
      == `{"revision":1,"status":"limit","magnitude":null,"fainter_than":11.500}`
    expect shown.json_at("current")
      == `{"revision":2,"status":"limit","magnitude":null,"fainter_than":12.000}`
  })
}

test "revisions move, orphan and restore an estimate, and leave its original alone" {
  with_server(() => {
    add_usual_chart()
    original = post_report("ann", between("A", "B", "0.5"))
    for index, (comparisons, expected) in [
      (
        `{"A":8.2,"B":9.4}`,
        `{"revision":2,"status":"measured","magnitude":8.800,"fainter_than":null}`,
      ),
      (`{"A":8.2}`, `{"revision":3,"status":"orphaned","magnitude":null,"fainter_than":null}`),
      (
        `{"A":8.2,"B":8}`,
        `{"revision":4,"status":"measured","magnitude":8.100,"fainter_than":null}`,
      ),
    ] {
      expect post_revision("rita", "X1", index + 1, comparisons).status() == 201
      shown = client("ann").get("/estimates/{original.text_at("id")}")
      expect shown.json_at("current") == expected
      for field in ["report", "first", "observer", "logged_at"] {
        expect shown.json_at(field) == original.json_at(field)
      }
    }
  })
}

test "a report has to fit the latest revision of a chart" {
  with_server(() => {
    add_usual_chart()
    expect post_revision("rita", "X1", 1, `{"A":8,"B":9}`).status() == 201
    expect post_report("ann", fainter_than("A"), chart: "X2").text_at("error") == "unknown_chart"
    for reading in [between("A", "C", "0"), between("C", "A", "1"), fainter_than("C")] {
      expect post_report("ann", reading).text_at("error") == "unknown_comparison"
    }

    expect post_report("ann", between("A", "A", "0.5")).status() == 400
    expect post_report("ann", between("A", "B", "1.5")).status() == 400
    expect post_report("ann", between("A", "B", "0.5001")).status() == 400
  })
}

test "a report's time keeps its instant, and can't be in the future" {
  with_server(() => {
    add_usual_chart()
    reading = fainter_than("A")
    expect post_report("ann", reading, at: "2027-02-28T23:30:00.123456-05:00")
        .text_at("report.observed_at")
      == "2027-03-01T04:30:00.123456Z"
    expect post_report("ann", reading, at: "2027-03-01T09:04:00Z").status() == 201
    expect post_report("ann", reading, at: "2027-03-01T09:06:00Z").text_at("error")
      == "in_the_future"
    expect post_report("ann", reading, at: "2027-02-28T21:00:00").status() == 400
    expect post_report("ann", reading, at: "0000-01-01T00:00:00Z").status() == 400
  })
}
