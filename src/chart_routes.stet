// The routes that publish and show charts.
import error
import json { Json }
import server/http { Created, Reply, Request, Response }
import server/verbs { Verbs }
import ./access { Observer, Reviewer }
import ./charts { Chart, Comparisons, Rename, Revision }
import ./names { Name }
import ./new_names { NewChartName, NewComparisons }
import ./paging { PageSize }
import ./state { database, State }

pub fn add_routes(edit router: http.Router<Text>) {
  router.write("POST /charts", create)
  router.read("GET /charts", list)
  router.read("GET /charts/:name", show)
  router.write("POST /charts/:name/revisions", revise)
  router.write("POST /charts/:name/rename", rename)
  router.read("GET /charts/:name/revisions/:revision", show_revision)
}

data ChartView {
  name: Text,
  star: Text,
  revision: Int,
  comparisons: Comparisons,
  reviewer: Text,
  published_at: Moment,
  renamed: Rename?,
}

ChartView is Json { writes_null = true }

fn view(name: Str, chart: Chart) -> ChartView {
  claim result.name == name
    and result.star == chart.star
    and result.revision == chart.revision
    and result.comparisons == chart.comparisons
    and result.reviewer == chart.reviewer
    and result.published_at == chart.published_at
    and result.renamed == chart.renamed

  Chart { star, revision, comparisons, reviewer, published_at, renamed, has_renames: _ } = chart
  ChartView { name, star, revision, comparisons, reviewer, published_at, renamed }
}

data NewChart is Json { name: NewChartName, star: NewChartName, comparisons: NewComparisons }

fn create(caller: Reviewer, request: Request, new: NewChart) -> Response {
  claim before State.add_chart(_, _, name, star, comparisons) {
    name == new.name and star == new.star and comparisons == new.comparisons
  }

  database.write(request, caller, (state, tx) => {
    chart = state.add_chart(tx, new.name, new.star, new.comparisons)
    Created(view(new.name, chart)).respond()
  })
}

data NewRevision is Json { based_on: Revision, comparisons: Comparisons }

fn revise(caller: Reviewer, request: Request, name: Str, new: NewRevision) -> Response {
  claim before State.revise_chart(_, _, its_name, based_on, comparisons) {
    its_name == name and based_on == new.based_on and comparisons == new.comparisons
  }

  database.write(request, caller, (state, tx) => {
    chart = state.revise_chart(tx, name, new.based_on, new.comparisons)
    Created(view(name, chart)).respond()
  })
}

data NewLabel is Json { based_on: Revision, from: Name, to: Name }

fn rename(caller: Reviewer, request: Request, name: Str, new: NewLabel) -> Response {
  claim before State.rename_comparison(_, _, its_name, based_on, asked) {
    its_name == name and based_on == new.based_on and asked.from == new.from and asked.to == new.to
  }

  database.write(request, caller, (state, tx) => {
    chart = state.rename_comparison(tx, name, new.based_on, Rename { from: new.from, to: new.to })
    Created(view(name, chart)).respond()
  })
}

fn show(_: Observer, request: Request, name: Str) -> ChartView {
  database.read(request, state => view(name, error.found(state.charts.get(name))))
}

fn show_revision(_: Observer, request: Request, name: Str, revision: Int) -> ChartView {
  claim if succeeds {
    any State.chart_at(_, its_name, its_revision) returned found {
      its_name == name
        and its_revision == revision
        and found is some(chart)
        and result == view(name, chart)
    }
  }

  database.read(request, state => view(name, error.found(state.chart_at(name, revision))))
}

data WantedCharts is http.Query { cursor: Text = "", limit: PageSize = paging.usual_size }
data ChartsPage { charts: List<ChartView>, next: Text? }
ChartsPage is Json { writes_null = true }

fn list(_: Observer, request: Request, wanted: WantedCharts) -> ChartsPage {
  paging.check_query_names<WantedCharts>(request)
  database.read(request, state => {
    page = state.charts.all().page(wanted.cursor, wanted.limit, (name, chart) => view(name, chart))
    ChartsPage { charts: page.items, next: page.next }
  })
}
