// The routes that log and show estimates.
import error
import json { Json }
import server/http { Created, Reply, Request, Response }
import server/verbs { Verbs }
import ./access { Observer }
import ./estimates { Computed, Estimate, Report }
import ./magnitudes { Magnitude }
import ./state { database, State }

pub fn add_routes(edit router: http.Router<Text>) {
  router.write("POST /estimates", create)
  router.read("GET /estimates/:id", show)
}

type Status = measured | limit | orphaned

// A limit has a field of its own, so that a client can't take it for a magnitude.
data ComputedView {
  revision: Int,
  status: Status,
  magnitude: Magnitude? = none,
  fainter_than: Magnitude? = none,
}

ComputedView is Json { writes_null = true }

fn computed_view(computed: Computed) -> ComputedView {
  revision = computed.revision
  match computed.brightness {
    :measured(magnitude) => ComputedView { revision, status: :measured, magnitude }
    :limit(fainter_than) => ComputedView { revision, status: :limit, fainter_than }
    :orphaned => ComputedView { revision, status: :orphaned }
  }
}

data EstimateView is Json {
  id: Text,
  star: Text,
  observer: Text,
  logged_at: Moment,
  report: Report,
  first: ComputedView,
  current: ComputedView,
}

fn view(state: State, id: Str, estimate: Estimate) -> EstimateView {
  Estimate { star, observer, logged_at, report, first } = estimate
  current = computed_view(state.current(report))
  EstimateView { id, star, observer, logged_at, report, first: computed_view(first), current }
}

fn create(caller: Observer, request: Request, report: Report) -> Response {
  database.write(request, caller, (state, tx) => {
    id = tx.new_id()
    estimate = state.log_estimate(tx, id, report)
    Created(view(state, id, estimate)).respond()
  })
}

fn show(_: Observer, request: Request, id: Str) -> EstimateView {
  database.read(request, state => view(state, id, error.found(state.estimates.get(id))))
}
