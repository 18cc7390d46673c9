// Helpers for tests that run the real server on a simulated network, disk and clock. A scene begins
// on 2027-03-01, just after 09:00 UTC.
import server/scenarios { Reply, TestClient, as_user }
import ./main

const tokens = """
  ann 0 [REDACTED]ann
  bo 0 [REDACTED]bo
  rita 1 [REDACTED]rita
  rex 1 [REDACTED]rex

  """

pub fn with_server(scene: fn()) {
  scenarios.run(main.main, files: [("tokens.txt", tokens)], scene)
}

// Ann and Bo are observers, and Rita and Rex are reviewers.
pub fn client(name: Str) -> TestClient {
  as_user(name).with_header("authorization", "Bearer [REDACTED]{name}")
}

pub fn post_chart(by: Str, name: Str, star: Str, comparisons: Str) -> Reply {
  client(by)
    .post("/charts", "\{\"name\":\"{name}\",\"star\":\"{star}\",\"comparisons\":{comparisons}}")
}

// Adds X1, the chart of SS Cyg that most scenes use.
pub fn add_usual_chart() {
  expect post_chart("rita", "X1", "SS Cyg", `{"A":8,"B":9,"C":11.5}`).status() == 201
}

pub fn post_revision(by: Str, chart: Str, based_on: Int, comparisons: Str) -> Reply {
  body = "\{\"based_on\":{based_on},\"comparisons\":{comparisons}}"
  client(by).post("/charts/{chart}/revisions", body)
}
