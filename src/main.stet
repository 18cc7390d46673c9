// A logbook for estimates of variable stars' brightness. NOTES.md lists the rules that must always
// hold, and README.md says what's proved and what's only tested.

import cores
import settings
import system
import server/auth
import server/config
import server/http
import server/saved_state
import server/store { Iter, Table }
import ./access
import ./chart_routes
import ./estimate_routes
import ./night_routes
import ./refusals
import ./state { database, State }

fn add_routes(edit router: http.Router<Text>) {
  claim before http.Router.adds(_, route, _) {
    route.entry is :credential | :staff or route.text == "GET /healthz"
  }

  // Observers decide how many rows a range has, so no route collects a whole one. It takes a page,
  // or loops over the rows. `first_estimate_id` collects just one.
  claim never uses Iter.keys except [State.first_estimate_id]
  claim never uses Iter.values
  claim never uses Iter.to_list
  claim never uses Iter.to_map
  claim never uses Iter.map
  claim never uses Table.keys_in
  claim never uses Table.keys_in_by

  chart_routes.add_routes(edit router)
  estimate_routes.add_routes(edit router)
  night_routes.add_routes(edit router)
  router.health("/healthz", () => true)
}

fn main() {
  system.private_file_modes()  // so that this machine's other users can't read what it saves
  host = settings.host("HOST") else "127.0.0.1"
  port = settings.port("PORT") else 8080
  tokens = config.tokens_from_file(settings.path("TOKENS_FILE") else "tokens.txt")
  http_config = http.Config { max_body: 65_536, staff_role: access.reviewer_role }

  // Check the settings first, since opening the data may upgrade it, and that can't be undone.
  http_config.validate(host)
  with saved_state.Store = database.open() {
    cores.each(config.core_count(port), _ => {
      http.serve(
        host,
        port,
        http_config,
        request => auth.by_token(request.bearer(), tokens),
        refusals.respond,
        add_routes,
        store: database.upkeep(),
      )
    })
  }
}
