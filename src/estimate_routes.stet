// The routes that log and show estimates.
import error
import json { Json }
import time { Date }
import server/http { Created, Reply, Request, Response }
import server/verbs { Verbs }
import ./access { Observer }
import ./estimates { Computed, Estimate, Report }
import ./magnitudes { Magnitude }
import ./nights
import ./paging { PageSize }
import ./state { database, State }

pub fn add_routes(edit router: http.Router<Text>) {
  router.write("POST /estimates", create)
  router.read("GET /estimates/:id", show)
  router.read("GET /stars/:star/estimates", list)
}

type Status = measured | limit | orphaned

// A limit has a field of its own, so that a client can't take it for a magnitude.
data ComputedView {
  revision: Int,
  status: Status,
  magnitude: Magnitude? = none,
  fainter_than: Magnitude? = none,
}

ComputedView is Json { writes_null = true }

fn computed_view(computed: Computed) -> ComputedView {
  revision = computed.revision
  match computed.brightness {
    :measured(magnitude) => ComputedView { revision, status: :measured, magnitude }
    :limit(fainter_than) => ComputedView { revision, status: :limit, fainter_than }
    :orphaned => ComputedView { revision, status: :orphaned }
  }
}

data EstimateView is Json {
  id: Text,
  star: Text,
  observer: Text,
  logged_at: Moment,
  night: Date,
  report: Report,
  first: ComputedView,
  current: ComputedView,
}

fn view(state: State, id: Str, estimate: Estimate) -> EstimateView {
  Estimate { star, observer, logged_at, report, first } = estimate
  EstimateView {
    id,
    star,
    observer,
    logged_at,
    night: nights.night_of(report.observed_at),
    report,
    first: computed_view(first),
    current: computed_view(state.current(report)),
  }
}

fn create(caller: Observer, request: Request, report: Report) -> Response {
  database.write(request, caller, (state, tx) => {
    id = tx.new_id()
    estimate = state.log_estimate(tx, id, report)
    Created(view(state, id, estimate)).respond()
  })
}

fn show(_: Observer, request: Request, id: Str) -> EstimateView {
  database.read(request, state => view(state, id, error.found(state.estimates.get(id))))
}

// `from` and `to` are nights, and both are included.
data WantedEstimates is http.Query {
  from: Date = nights.earliest,
  to: Date = nights.latest,
  cursor: Text = "",
  limit: PageSize = paging.usual_size,
}

data EstimatesPage { estimates: List<EstimateView>, next: Text? }
EstimatesPage is Json { writes_null = true }

fn list(_: Observer, request: Request, star: Str, wanted: WantedEstimates) -> EstimatesPage {
  database.read(request, state => {
    state.check_star_exists(star)
    page = state.estimates_of(star, wanted.from, wanted.to)
      .page(wanted.cursor, wanted.limit, (id, estimate) => view(state, id, estimate))

    EstimatesPage { estimates: page.items, next: page.next }
  })
}
