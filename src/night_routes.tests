import server/scenarios
import ./scenes {
  add_usual_chart, between, client, fainter_than, log_report, nights_page, post_chart,
  post_revision, with_server,
}

with scenarios

test "a night's average takes in every observer and chart of its star, and no limits" {
  with_server(() => {
    add_usual_chart()
    expect post_chart("rita", "X2", "SS Cyg", `{"A":9,"B":10}`).status() == 201
    expect post_chart("rita", "M1", "Mira", `{"A":3,"B":4}`).status() == 201
    expect nights_page().body == `{"nights":[],"next":null}`

    _ = log_report("ann", between("A", "B", "0.2"), at: "2027-02-01T12:00:00Z")
    _ = log_report("dee", between("A", "B", "0.4"), at: "2027-02-02T11:59:59.999999Z", chart: "X2")
    _ = log_report("dee", fainter_than("C"), at: "2027-02-01T22:00:00Z")
    _ = log_report("dee", between("A", "B", "0.5"), at: "2027-02-01T22:00:00Z", chart: "M1")
    expect nights_page().json_at("nights")
      == `[{"night":"2027-02-01","average":8.800,"measured":2,"limits":1,"orphaned":0,"excluded":0}]`
    expect client("dee").get("/stars/Algol/nights").status() == 404
  })
}

test "a night with only fainter-than reports has no average" {
  with_server(() => {
    add_usual_chart()
    for star in ["B", "C"] { _ = log_report("ann", fainter_than(star)) }
    expect nights_page().json_at("nights")
      == `[{"night":"2027-02-28","average":null,"measured":0,"limits":2,"orphaned":0,"excluded":0}]`
  })
}

test "an average follows its chart's revisions, and leaves out orphaned estimates" {
  with_server(() => {
    add_usual_chart()
    _ = log_report("ann", between("A", "B", "0.5"))
    _ = log_report("dee", between("A", "C", "0.2"))
    expect nights_page().json_at("nights.0.average") == "8.600"

    for index, (comparisons, average, orphaned) in [
      (`{"A":8.2,"B":9,"C":12.2}`, "8.800", 0),
      (`{"A":8.2,"C":12.2}`, "9.000", 1),
      (`{"B":9,"C":12.2}`, "null", 2),
      (`{"A":8,"B":9,"C":11.5}`, "8.600", 0),
    ] {
      expect post_revision("rita", "X1", index + 1, comparisons).status() == 201
      page = nights_page()
      expect page.json_at("nights.0.average") == average
        and page.int_at("nights.0.orphaned") == orphaned
    }
  })
}
