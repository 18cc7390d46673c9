// Tests of the actions on an estimate, through the server.
import tasks
import server/scenarios { Reply }
import ./scenes {
  add_night_with_mistake, between, client, correction_json, crash_and_restart, fainter_than, night,
  post_action, post_correction, post_revision, refusal, report_json, shown, with_server,
}

with scenarios

fn history_of(id: Str) -> List<Text> {
  events = json.decode<List<Event>>(shown(id).json_at("history"))
  events.map(event => "{event.action.name} by {event.by}: {event.reason}")
}

fn mended_report() -> Text {
  report_json(between("A", "B", "0.8"), at: "2026-12-01T21:03:00Z")
}

test "a withdrawn estimate keeps its results, and leaves its night's average" {
  with_server(() => {
    [e1, e2, e3, e4] = add_night_with_mistake()
    expect night() == "9.513 4 0 0 0"
    expect shown(e4).text_at("standing") == "active" and history_of(e4).is_empty()

    reply = post_action("cy", e4, "withdraw")
    expect reply.status() == 200 and reply.body == shown(e4).body
    expect reply.text_at("standing") == "withdrawn"
    expect reply.json_at("first.magnitude") == "12.100"
    expect reply.json_at("current.magnitude") == "12.100"
    expect history_of(e4) == ["withdraw by cy: wrong labels"]
    expect reply.text_at("history.0.at").starts_with("2027-03-01T09:")
    expect night() == "8.650 3 0 0 1"

    for (by, id) in [("ann", e1), ("bob", e2), ("cy", e3)] {
      expect post_action(by, id, "withdraw").status() == 200
    }

    expect night() == "null 0 0 0 4"
    expect client("dee").get("/stars/SS%20Cyg/estimates").json_at("estimates.3") == reply.body
  })
}

test "nothing follows an observer's action" {
  with_server(() => {
    [_, _, _, e4] = add_night_with_mistake()
    if each(true, false) {
      expect post_action("cy", e4, "withdraw").status() == 200
    } else {
      expect post_correction("cy", e4, mended_report()).status() == 201
    }

    before = shown(e4).body
    expect refusal(post_correction("cy", e4, mended_report())) == "409 wrong_standing"
    expect refusal(post_action("cy", e4, "withdraw")) == "409 wrong_standing"
    expect post_action("ann", e4, "withdraw").status() == 403
    for action in ["flag", "unflag"] {
      expect refusal(post_action("rita", e4, action)) == "409 wrong_standing"
      expect post_action("cy", e4, action).status() == 403
    }

    expect shown(e4).body == before
  })
}

test "a withdrawn orphan is only excluded, and stays so when its star returns" {
  with_server(() => {
    [_, _, _, e4] = add_night_with_mistake()
    expect post_revision("rita", "X1", 1, `{"A":8.4,"B":8.9,"C":11.9}`).status() == 201
    expect night() == "8.650 3 0 1 0"
    expect post_action("cy", e4, "withdraw").status() == 200
    expect night() == "8.650 3 0 0 1"

    expect post_revision("rita", "X1", 2, `{"A":8.4,"B":8.9,"C":11.9,"D":12.3}`).status() == 201
    expect shown(e4).json_at("current.magnitude") == "12.100"
    expect night() == "8.650 3 0 0 1"
  })
}

test "an action needs an estimate, and the right caller" {
  with_server(() => {
    [_, _, _, e4] = add_night_with_mistake()
    before = shown(e4).body
    for by in ["ann", "rita"] {
      expect post_action(by, e4, "withdraw").status() == 403
      expect post_correction(by, e4, mended_report()).status() == 403
    }

    for action in ["flag", "unflag"] {
      expect post_action("cy", e4, action).status() == 403
      expect post_action("cy", "other", action, reason: "").status() == 403
      expect post_action("rita", "other", action).status() == 404
    }

    expect post_action("cy", "other", "withdraw").status() == 404
    expect shown(e4).body == before
  })
}

test "a reason is 1 to 200 bytes, with no control characters" {
  with_server(() => {
    [_, _, _, e4] = add_night_with_mistake()
    expect client("cy").post("/estimates/{e4}/withdraw", `{}`).status() == 400
    for reason in [
      "",
      "a".repeat(201),
      "é".repeat(101),
      "a\nb",
      "\t",
      "\u{0}",
      "\u{7f}",
      "\u{9f}",
    ] {
      for (by, action) in [("cy", "withdraw"), ("rita", "flag"), ("rita", "unflag")] {
        expect post_action(by, e4, action, reason).status() == 400
      }
    }

    allowed = each<Text>("é".repeat(100), " ", "A/B\u{a0}\u{200f}")
    expect post_action("cy", e4, "withdraw", allowed).text_at("history.0.reason") == allowed
  })
}

test "a flagged estimate follows revisions, and counts again once it's unflagged" {
  with_server(() => {
    [_, _, _, e4] = add_night_with_mistake()
    expect refusal(post_action("rex", e4, "unflag")) == "409 wrong_standing"
    expect post_action("rita", e4, "flag", "too faint").status() == 200
    expect refusal(post_action("rex", e4, "flag")) == "409 wrong_standing"
    expect night() == "8.650 3 0 0 1"

    expect post_revision("rita", "X1", 1, `{"A":8.4,"B":8.9,"C":8.5,"D":9.1}`).status() == 201
    expect shown(e4).text_at("standing") == "flagged"
    expect shown(e4).json_at("first.magnitude") == "12.100"
    expect shown(e4).json_at("current.magnitude") == "8.800"
    expect night() == "8.650 3 0 0 1"

    expect post_action("rex", e4, "unflag", "bad chart").text_at("standing") == "active"
    expect night() == "8.688 4 0 0 0"
    expect history_of(e4) == ["flag by rita: too faint", "unflag by rex: bad chart"]
  })
}

test "an estimate can be flagged ten times, and then still be withdrawn" {
  with_server(() => {
    [_, _, _, e4] = add_night_with_mistake()
    for _ in 0..10 {
      expect post_action("rita", e4, "flag").status() == 200
      expect refusal(post_action("rita", e4, "flag")) == "409 wrong_standing"
      expect post_action("rita", e4, "unflag").status() == 200
    }

    for by in ["rita", "rex"] {
      expect refusal(post_action(by, e4, "flag")) == "409 too_many_flags"
    }

    expect post_action("cy", e4, "withdraw").int_at("history.size") == 21
  })
}

test "a repeated flag gets its first reply, and doesn't undo an unflag" {
  with_server(() => {
    [_, _, _, e4] = add_night_with_mistake()
    rita = client("rita").with_header("idempotency-key", "key")
    first = rita.post("/estimates/{e4}/flag", `{"reason":"too faint"}`)
    expect post_action("rex", e4, "unflag").status() == 200
    expect rita.post("/estimates/{e4}/flag", `{"reason":"too faint"}`).body == first.body
    expect shown(e4).text_at("standing") == "active" and history_of(e4).size == 2
  })
}

test "a correction replaces its estimate, and can itself be corrected" {
  with_server(() => {
    [_, _, _, e4] = add_night_with_mistake()
    original = shown(e4)
    reply = post_correction("cy", e4, mended_report())
    e5 = reply.text_at("id")
    expect reply.status() == 201 and reply.json_at("first.magnitude") == "8.800"
    expect reply.text_at("standing") == "active" and reply.json_at("history") == "[]"
    expect reply.text_at("corrects") == e4 and reply.json_at("corrected_by") == "null"

    mistaken = shown(e4)
    expect mistaken.text_at("standing") == "corrected"
    expect mistaken.text_at("corrected_by") == e5 and mistaken.json_at("corrects") == "null"
    expect mistaken.json_at("report") == original.json_at("report")
    expect history_of(e4) == ["correct by cy: wrong labels"]
    expect night() == "8.688 4 0 0 1"

    crash_and_restart()
    expect shown(e4).body == mistaken.body and shown(e5).body == reply.body
    expect night() == "8.688 4 0 0 1"

    e6 = post_correction("cy", e5, mended_report()).text_at("id")
    expect shown(e5).text_at("corrects") == e4 and shown(e5).text_at("corrected_by") == e6
    expect night() == "8.688 4 0 0 2"
  })
}

test "a correction's report is judged last, as a new one is, and may be of another night" {
  with_server(() => {
    [e1, _, _, e4] = add_night_with_mistake()
    before = shown(e4).body
    bad_reports = [
      (report_json(fainter_than("Z")), "422 unknown_comparison"),
      (report_json(fainter_than("A"), chart: "X2"), "422 unknown_chart"),
      (report_json(fainter_than("A"), at: "2027-03-01T09:06:00Z"), "422 in_the_future"),
      (report_json(between("A", "A", "0.5")), "400 bad_request"),
      (report_json(between("A", "B", "1.5")), "400 bad_request"),
      (mended_report().replace(`{"chart"`, `{"observer":"dee","chart"`), "400 unknown_name"),
    ]

    for (report, expected) in bad_reports {
      expect refusal(post_correction("cy", e4, report)) == expected
    }

    expect shown(e4).body == before and night() == "9.513 4 0 0 0"

    next_night = report_json(fainter_than("C"), at: "2026-12-02T21:00:00Z")
    expect post_correction("cy", e4, next_night).status() == 201
    expect night() == "8.650 3 0 0 1" and night("2026-12-02") == "null 0 1 0 0"

    for (id, status) in [("other", 404), (e1[..], 403), (e4[..], 409)] {
      for (report, _) in bad_reports { expect post_correction("cy", id, report).status() == status }

      no_reason = correction_json(next_night).replace("wrong labels", "")
      expect client("cy").post("/estimates/{id}/correct", no_reason).status() == 400
    }
  })
}

test "a field that's sent twice makes a bad body, even in a correction's report" {
  with_server(() => {
    [e1, _, _, e4] = add_night_with_mistake()
    report = mended_report().replace(`{"chart"`, `{"chart":"X1","chart"`)
    for id in ["other", e1[..], e4[..]] { expect post_correction("cy", id, report).status() == 400 }
    expect night() == "9.513 4 0 0 0"
  })
}

fn send_keyed_correction(id: Str, number: Int) -> Reply {
  client("cy")
    .with_header("idempotency-key", "key-{number}")
    .post("/estimates/{id}/correct", correction_json(mended_report()))
}

test "of two corrections at once, one is refused, and the other can be sent again" {
  with_server(() => {
    [_, _, _, e4] = add_night_with_mistake()
    replies = simulate(only: [], () => tasks.map_index(2, i => send_keyed_correction(e4, i)))
    winner = if replies[0].status() == 201 { 0 } else { 1 }
    expect refusal(replies[1 - winner]) == "409 wrong_standing"

    again = send_keyed_correction(e4, winner)
    expect again.status() == 201 and again.text_at("id") == replies[winner].text_at("id")
    expect client("dee").get("/stars/SS%20Cyg/estimates").int_at("estimates.size") == 5
  })
}

test "whatever fails, a correction that races with a flag happens wholly or not at all" {
  with_server(() => {
    [_, _, _, e4] = add_night_with_mistake()
    (reply, _) = simulate(() => {
      tasks.all(() => send_keyed_correction(e4, 0), () => post_action("rita", e4, "flag"))
    })

    if reply.end is :status(201) {
      expect shown(e4).text_at("corrected_by") == reply.text_at("id")
    }

    expect night() == match shown(e4).text_at("standing") {
      "corrected" => "8.688 4 0 0 1"
      "flagged" => "8.650 3 0 0 1"
      else => "9.513 4 0 0 0"
    }

    e5 = send_keyed_correction(e4, 0).text_at("id")
    expect shown(e4).text_at("corrected_by") == e5 and night() == "8.688 4 0 0 1"
  })
}
