// The routes that log and show estimates, and change their standings.
//
// A handler's claim can't see the State inside `database.write` or `database.read`. So it says just
// what the handler passes on, and the function that's called in there, such as `log_and_view`,
// claims that its view shows what's saved.
import error
import json { Json }
import time { Date }
import server/http { Created, Reply, Request, Response }
import server/saved_state { Author, Tx }
import server/verbs { Verbs }
import ./access { Observer, Reviewer }
import ./estimates { Computed, Estimate, Report }
import ./magnitudes { Magnitude }
import ./nights
import ./paging { PageSize }
import ./standings { Action, Event, Reason, Standing }
import ./state { database, Scope, State }

pub fn add_routes(edit router: http.Router<Text>) {
  router.write("POST /estimates", create)
  router.read("GET /estimates/:id", show)
  router.write("POST /estimates/:id/withdraw", withdraw)
  router.write("POST /estimates/:id/correct", correct)
  router.write("POST /estimates/:id/flag", flag)
  router.write("POST /estimates/:id/unflag", unflag)
  router.read("GET /stars/:star/estimates", list)
  router.read("GET /my/estimates", list_mine)
}

// ## How an estimate is shown

type Status = measured | limit | orphaned

// A limit has a field of its own, so that a client can't take it for a magnitude.
data ComputedView {
  revision: Int,
  status: Status,
  magnitude: Magnitude? = none,
  fainter_than: Magnitude? = none,
}

ComputedView is Json { writes_null = true }

spec fn ComputedView.shows(self, computed: Computed) -> Bool {
  @revision == computed.revision and match (@status, @magnitude, @fainter_than) {
    (:measured, some(magnitude), none) => computed.brightness == :measured(magnitude)
    (:limit, none, some(limit)) => computed.brightness == :limit(limit)
    (:orphaned, none, none) => computed.brightness is :orphaned
    else => false
  }
}

fn computed_view(computed: Computed) -> ComputedView {
  claim result.shows(computed)

  revision = computed.revision
  match computed.brightness {
    :measured(magnitude) => ComputedView { revision, status: :measured, magnitude }
    :limit(fainter_than) => ComputedView { revision, status: :limit, fainter_than }
    :orphaned => ComputedView { revision, status: :orphaned }
  }
}

data EstimateView {
  id: Text,
  star: Text,
  observer: Text,
  logged_at: Moment,
  night: Date,
  report: Report,
  first: ComputedView,
  current: ComputedView,
  standing: Standing,
  corrects: Text?,
  corrected_by: Text?,
  history: List<Event>,
}

EstimateView is Json { writes_null = true }

// All but `current` is as it was saved, and that is from the chart's latest revision.
spec fn EstimateView.shows(self, state: State, saved: Estimate) -> Bool {
  @report == saved.report
    and @first.shows(saved.first)
    and @star == saved.star
    and @observer == saved.observer
    and @logged_at == saved.logged_at
    and @standing == saved.standing
    and @corrects == saved.corrects
    and @corrected_by == saved.corrected_by
    and @history == saved.history
    and nights.start_of(@night) <= saved.report.observed_at < nights.end_of(@night)
    and state.charts.row(saved.report.chart) is some(chart)
    and @current.shows(Computed {
      revision: chart.revision,
      brightness: state.latest_brightness(saved),
    })
}

spec fn EstimateView.is_of_its_row(self, state: State) -> Bool {
  state.estimates.row(@id) is some(saved) and @shows(state, saved)
}

fn view(state: State, id: Str, estimate: Estimate) -> EstimateView {
  claim result.id == id and result.shows(state, estimate)

  Estimate {
    star,
    observer,
    logged_at,
    report,
    first,
    standing,
    history,
    corrects,
    corrected_by,
    identities: _,
  } = estimate

  EstimateView {
    id,
    star,
    observer,
    logged_at,
    night: nights.night_of(report.observed_at),
    report,
    first: computed_view(first),
    current: computed_view(state.current(estimate)),
    standing,
    corrects,
    corrected_by,
    history,
  }
}

// ## Logging and showing

// Tests may pass the State a smaller quota, so the claims say that the routes use the real one.
// This repeats README.md's number, so that a slip in `estimates_per_observer` can't change them
// too.
const promised_quota = 1_000_000

fn create(caller: Observer, request: Request, report: Report) -> Response {
  claim before State.log_estimate(_, _, _, logged, quota, corrects) {
    logged == report and quota == promised_quota and corrects is none
  }

  database.write(request, caller, (state, tx) => {
    id = tx.new_id()
    Created(log_and_view(edit state, tx, id, report)).respond()
  })
}

fn log_and_view(edit state: State, tx: Tx, id: Str, report: Report) -> EstimateView {
  claim if succeeds { result.report == report and result.is_of_its_row(state) }

  estimate = state.log_estimate(tx, id, report)
  view(state, id, estimate)
}

fn show(_: Observer, request: Request, id: Str) -> EstimateView {
  claim if succeeds {
    any find(_, asked) returned found { asked == id and found == result }
  }

  database.read(request, state => find(state, id))
}

fn find(state: State, id: Str) -> EstimateView {
  claim succeeds == (state.estimates.row(id) is not none)
  claim if succeeds { result.id == id and result.is_of_its_row(state) }

  view(state, id, error.found(state.estimates.get(id)))
}

// ## Actions

data Grounds is Json { reason: Reason }

// Each action has a handler of its own, to say who may call it and to claim which action it takes.
fn withdraw(caller: Observer, request: Request, id: Str, grounds: Grounds) -> Response {
  claim before State.act_on(_, _, its_id, action, reason) {
    its_id == id and action is :withdraw and reason == grounds.reason
  }

  act(caller, request, id, :withdraw, grounds.reason)
}

fn flag(caller: Reviewer, request: Request, id: Str, grounds: Grounds) -> Response {
  claim before State.act_on(_, _, its_id, action, reason) {
    its_id == id and action is :flag and reason == grounds.reason
  }

  act(caller, request, id, :flag, grounds.reason)
}

fn unflag(caller: Reviewer, request: Request, id: Str, grounds: Grounds) -> Response {
  claim before State.act_on(_, _, its_id, action, reason) {
    its_id == id and action is :unflag and reason == grounds.reason
  }

  act(caller, request, id, :unflag, grounds.reason)
}

fn act(caller: any Author, request: Request, id: Str, action: Action, reason: Reason) -> Response {
  database.write(request, caller, (state, tx) => {
    http.json_of(200, act_and_view(edit state, tx, id, action, reason))
  })
}

fn act_and_view(
  edit state: State,
  tx: Tx,
  id: Str,
  action: Action,
  reason: Reason,
) -> EstimateView {
  claim if succeeds { result.id == id and result.is_of_its_row(state) }

  estimate = state.act_on(tx, id, action, reason)
  view(state, id, estimate)
}

data Correction is Json { reason: Reason, report: Report }
data UncheckedCorrection is Json { reason: Reason, report: json.RawJson }

// The body is read twice, since a bad reason is refused before the action's other checks, and a bad
// report only after them.
fn correct(
  caller: Observer,
  request: Request,
  id: Str,
  _: UncheckedCorrection,
  body: http.Later<Correction>,
) -> Response {
  claim before State.correct(_, _, its_id, _, _, _, quota) {
    its_id == id and quota == promised_quota
  }

  database.write(request, caller, (state, tx) => {
    _ = state.estimate_to_act_on(tx, id, :correct)
    new_id = tx.new_id()
    Created(correct_and_view(edit state, tx, id, new_id, body.read())).respond()
  })
}

fn correct_and_view(
  edit state: State,
  tx: Tx,
  id: Str,
  new_id: Str,
  correction: Correction,
) -> EstimateView {
  claim if succeeds {
    result.report == correction.report and result.is_of_its_row(state)
  }

  replacement = state.correct(tx, id, correction.reason, new_id, correction.report)
  view(state, new_id, replacement)
}

// ## Lists

// `from` and `to` are nights, and both are included.
data WantedEstimates is http.Query {
  from: Date = nights.earliest,
  to: Date = nights.latest,
  standing: Standing? = none,
  cursor: Text = "",
  limit: PageSize = paging.usual_size,
}

data EstimatesPage { estimates: List<EstimateView>, next: Text? }
EstimatesPage is Json { writes_null = true }

fn list(_: Observer, request: Request, star: Str, wanted: WantedEstimates) -> EstimatesPage {
  claim if succeeds {
    any page_of(_, scope, its_wanted) returned page {
      scope == :star(star) and its_wanted == wanted and page == result
    }
  }

  paging.check_query_names<WantedEstimates>(request)
  database.read(request, state => page_of(state, :star(star), wanted))
}

fn list_mine(caller: Observer, request: Request, wanted: WantedEstimates) -> EstimatesPage {
  claim if succeeds {
    any page_of(_, scope, its_wanted) returned page {
      scope == :observer(caller.id) and its_wanted == wanted and page == result
    }
  }

  paging.check_query_names<WantedEstimates>(request)
  database.read(request, state => page_of(state, :observer(caller.id), wanted))
}

fn page_of(state: State, scope: Scope, wanted: WantedEstimates) -> EstimatesPage {
  // A proof doesn't know which rows are on which page, so that's only tested.
  claim if succeeds {
    every shown in result.estimates { shown.is_of_its_row(state) }
  }

  claim if succeeds and wanted.standing is some(standing) {
    every shown in result.estimates { shown.standing == standing }
  }

  if scope is :star(star) { state.check_star_exists(star) }
  WantedEstimates { from, to, standing, cursor, limit } = wanted
  page = state.page_of_estimates(scope, from, to, standing, cursor, limit)
  estimates = page.items.map(((id, estimate)) => view(state, id, estimate))
  EstimatesPage { estimates, next: page.next }
}
