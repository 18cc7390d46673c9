// Tests of a new chart whose star is spelled like another, through the server.
import tasks
import server/scenarios { Reply }
import ./scenes {
  add_usual_chart, between, client, crash_and_restart, log_report, post_chart, post_empty_chart,
  refusal, with_server,
}

with scenarios

const with_mu = "\u{3bc} Cep"
const with_micro = "\u{b5} Cep"

fn publish(name: Str, star: Str) -> Reply { post_chart("rita", name, star, `{"A":8.4,"B":8.9}`) }

test "another encoding of a star's name is refused, so its night has one average" {
  with_server(() => {
    expect publish("M1", with_mu).status() == 201
    if each(false, true) { crash_and_restart() }

    reply = publish("M2", with_micro)
    expect refusal(reply) == "409 similar_star" and reply.text_at("message").contains(with_mu)
    expect client("dee").get("/charts/M2").status() == 404

    expect publish("M2", with_mu).status() == 201
    _ = log_report("ann", between("A", "B", "0.4"), chart: "M1")
    _ = log_report("bob", between("A", "B", "0.8"), chart: "M2")
    nights = client("dee").get("/stars/{with_mu.percent_encode()}/nights")
    expect nights.json_at("nights.0.average") == "8.700"
  })
}

test "repeated spaces don't make another star, and the other checks come first" {
  with_server(() => {
    add_usual_chart()
    expect refusal(publish("X2", "SS  Cyg")) == "409 similar_star"
    expect refusal(publish("X1", "SS  Cyg")) == "409 chart_exists"
    expect post_chart("rita", "X2", "SS  Cyg", `{"A":99}`).status() == 400
    expect post_chart("ann", "X2", "SS  Cyg", `{"A":8}`).status() == 403
  })
}

test "case and digits still tell stars apart, but raising a digit doesn't" {
  with_server(() => {
    for index, star in ["U Her", "u Her", "\u{3c0}\u{b9} Gru", "\u{3c0}\u{b2} Gru"] {
      expect publish("{index}", star).status() == 201
    }

    expect refusal(publish("P1", "\u{3c0}1 Gru")) == "409 similar_star"
  })
}

test "charts' names, labels and paths are compared exactly" {
  with_server(() => {
    for name in [with_mu, with_micro] {
      expect post_chart("rita", name, with_mu, `{"A 1":8,"A  1":9}`).status() == 201
    }

    expect client("dee").get("/stars/{with_micro.percent_encode()}/nights").status() == 404
  })
}

test "of two spellings that are published at once, one is refused" {
  with_server(() => {
    replies = simulate(only: [], () => {
      tasks.map_index(2, i => publish("M{i}", [with_mu, with_micro][i]))
    })

    expect replies.map(reply => reply.status()).sorted() == [201, 409]
    expect client("dee").get("/charts").int_at("charts.size") == 1
  })
}

// Each row has the ways to write one part of a name.
const spellings: [[Str; 3]] = [
  ["\u{3bc}", "\u{b5}", "\u{1d6cd}"],
  ["\u{c5}", "A\u{30a}", "\u{212b}"],
  ["\u{e5}", "a\u{30a}", "\u{ff41}\u{30a}"],
  ["II", "\u{2161}", "I\u{2160}"],
  [`"\`, "\u{ff02}\\", "\"\u{ff3c}"],
]

const gaps: [Str] = [" ", "  ", "     "]

type Part = Int where 0 <= it < 5
type Way = Int where 0 <= it < 3

test "however they're spelled, each star is published under its first spelling alone" (
  drawn: [(Part, Way, Way); 12],
) {
  with_server(() => {
    var first_spellings = Map<Int, Text>()
    for index, (part, way, gap) in drawn {
      star = "{spellings[part][way]}{gaps[gap]}Cep"
      first = first_spellings.get_or_insert(part, star)
      reply = post_empty_chart("{index}", star)
      if star == first {
        expect reply.status() == 201
      } else {
        expect refusal(reply) == "409 similar_star" and reply.text_at("message").contains(first)
        expect client("dee").get("/charts/{index}").status() == 404
      }
    }
  })
}
