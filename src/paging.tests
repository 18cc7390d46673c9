// Tests of what all of the lists do with their queries, through the server.
import server/scenarios { anonymous }
import ./scenes { add_night_with_mistake, client, refusal, with_server }

with scenarios

test "a list refuses a filter that it doesn't take, and names it" {
  with_server(() => {
    [e1, _, _, _] = add_night_with_mistake()
    for (path, field) in [
      ("/stars/SS%20Cyg/estimates?status=active", "status"),
      ("/stars/SS%20Cyg/nights?from=2026-12-01&standing=active", "standing"),
      ("/my/estimates?form=", "form"),
      ("/charts?star=Mira", "star"),
    ] {
      reply = client("ann").get(path)
      expect refusal(reply) == "400 unknown_name" and reply.text_at("field") == field
      expect anonymous().get(path).status() == 401
    }

    query = "from=2026-12-01&to=2026-12-01&standing=&cursor=&limit=5"
    expect client("ann").get("/stars/SS%20Cyg/estimates?{query}").text_at("estimates.0.id") == e1
  })
}
