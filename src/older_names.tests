// Tests of names that an earlier build saved, and that today's wouldn't take as new ones.
import json
import server/rules
import server/saved_state { Tx }
import server/scenarios { Reply, run_command, start }
import server/store
import ./charts { Chart, Comparisons }
import ./main
import ./scenes {
  add_usual_chart, between, client, post_chart, post_rename, post_report, post_revision, refusal,
}

with scenarios

// Each chart's name, its star and its second label, in the order they were saved.
const older_charts: [(Str, Str, Str)] = [
  ("M2", "\u{3bc} Cep", "B"),
  ("M1", "\u{b5} Cep", "B"),
  ("L1", "R\u{2800}Leo", "B"),
  ("U1", "U\u{a0}Gem", "B"),
  ("X10", "SS Cyg", "B\u{200b}"),
  ("X11", "SS Cyg", "B\u{2800}"),
]

fn comparisons_with(label: Str) -> Text { "\{\"A\":8.400,\"{label}\":8.900}" }

// The logbook as a build without today's rules keeps it.
type EarlierState { charts: store.Table<Text, Chart> = store.Table() }

EarlierState is store.Tables

EarlierState is saved_state.Stored {
  fn rules(_before: EarlierState, _after: EarlierState, edit _tx: Tx) {}
}

fn save_older_charts() {
  database = saved_state.Database<EarlierState>.new()
  with saved_state.Store = database.open() {
    database.change(rules.no_caller(), (state, tx) => {
      for (name, star, label) in older_charts {
        comparisons = json.decode<Comparisons>(comparisons_with(label))
        chart = Chart { star, revision: 1, comparisons, reviewer: "rita", published_at: tx.now }
        state.charts.insert(name, chart)
      }
    })

    database.close()
  }
}

fn either_build() -> u8 {
  if Env.get("BUILD") != "earlier" { return main.main() }
  save_older_charts() catch e { panic("the charts weren't saved: {e}") }
  0
}

// Runs the earlier build once, and then starts the real server on the data that it left.
fn with_older_charts(scene: fn()) {
  settings = ["DATA=data", "BUILD=earlier"]
  files: [(Str, [u8])] = [("tokens.txt", scenes.tokens())]
  scenarios.run(either_build, autostart: false, settings: settings, files: files, () => {
    expect run_command("").exit_code == 0
    start(["BUILD=today"])
    scene()
  })
}

fn publish(name: Str, star: Str) -> Reply { post_chart("rita", name, star, comparisons_with("B")) }

test "look-alike stars that were already saved stay apart, and each may get more charts" {
  with_older_charts(() => {
    for index, star in ["\u{3bc} Cep", "\u{b5} Cep"] {
      expect publish("N{index}", star).text_at("star") == star
    }

    expect refusal(publish("N2", "\u{3bc}  Cep")) == "409 similar_star"
  })
}

test "of several saved stars that look like a new one, the first chart's spelling is given" {
  with_older_charts(() => {
    reply = publish("M3", "\u{3bc}  Cep")
    expect refusal(reply) == "409 similar_star" and reply.text_at("message").contains("\u{b5} Cep")
  })
}

test "a saved star with a blank gets no further chart, and its clean spelling is another star" {
  with_older_charts(() => {
    expect publish("L2", "R\u{2800}Leo").status() == 400
    expect post_revision("rita", "L1", 1, `{"A":8.5,"B":8.9}`).status() == 201
    report = post_report("ann", between("A", "B", "0.4"), chart: "L1")
    expect report.json_at("first.magnitude") == "8.660"

    expect publish("L2", "R Leo").status() == 201
    expect client("dee").get("/stars/R%20Leo/nights").body == `{"nights":[],"next":null}`
  })
}

test "a saved star with a no-break space gets no further chart in either spelling" {
  with_older_charts(() => {
    expect publish("U2", "U\u{a0}Gem").status() == 400
    expect refusal(publish("U2", "U Gem")) == "409 similar_star"
  })
}

const older_labels: [(Str, Str)] = [("X10", "B\u{200b}"), ("X11", "B\u{2800}")]

fn has_comparisons(reply: Reply, comparisons: Str) -> Bool {
  json.decode<Comparisons>(reply.json_at("comparisons")) == json.decode<Comparisons>(comparisons)
}

test "a chart may keep, drop and restore an older label that no other chart could have" {
  with_older_charts(() => {
    (chart, label) = each(older_labels)
    (older, plain) = (comparisons_with(label), comparisons_with("B"))
    for index, comparisons in [older, plain, older] {
      expect has_comparisons(post_revision("rita", chart, index + 1, comparisons), comparisons)
    }

    add_usual_chart()
    expect post_revision("rita", "X1", 1, older).status() == 400
  })
}

test "a star with an older label can be renamed, and renamed back" {
  with_older_charts(() => {
    (chart, label) = each(older_labels)
    expect post_rename("rita", chart, 1, label, "B").status() == 201
    expect has_comparisons(post_rename("rita", chart, 2, "B", label), comparisons_with(label))
  })
}
