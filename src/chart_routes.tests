import server/scenarios { anonymous, kill, start }
import ./scenes { add_usual_chart, client, post_chart, with_server }

with scenarios

test "a reviewer publishes a chart" {
  with_server(() => {
    reply = post_chart("rita", "X1", "SS Cyg", `{"A":-1.46,"B":9}`)
    expect reply.status() == 201
    expect reply.json_at("comparisons") == `{"A":-1.460,"B":9.000}`
    expect reply.int_at("revision") == 1 and reply.text_at("reviewer") == "rita"
  })
}

test "nobody else can publish a chart" {
  with_server(() => {
    expect post_chart("ann", "X1", "SS Cyg", `{"A":8}`).status() == 403
    expect post_chart("stranger", "X1", "SS Cyg", `{"A":8}`).status() == 401
    expect anonymous().post("/charts", `{}`).status() == 401
  })
}

test "a chart's name is still taken after a crash" {
  with_server(() => {
    add_usual_chart()
    kill()
    start([])
    reply = post_chart("rex", "X1", "Mira", `{"A":3}`)
    expect reply.status() == 409 and reply.text_at("error") == "chart_exists"
  })
}

test "a chart with a bad comparison star is refused" {
  with_server(() => {
    for comparisons in [
      `{"A":40.001}`,
      `{"A":-30.001}`,
      `{"A":8.0001}`,
      `{"A":null}`,
      `{"":8}`,
      `{"A":8,"A":9}`,
      `null`,
    ] {
      expect post_chart("rita", "X1", "SS Cyg", comparisons).status() == 400
    }
  })
}
