// The routes that publish and show charts.
import json { Json }
import server/http { Created, Reply, Request, Response }
import server/verbs { Verbs }
import ./access { Reviewer }
import ./charts { Chart, Comparisons }
import ./names { Name }
import ./state { database }

pub fn add_routes(edit router: http.Router<Text>) { router.write("POST /charts", create) }

data ChartView is Json {
  name: Text,
  star: Text,
  revision: Int,
  comparisons: Comparisons,
  reviewer: Text,
  published_at: Moment,
}

fn view(name: Str, chart: Chart) -> ChartView {
  Chart { star, revision, comparisons, reviewer, published_at } = chart
  ChartView { name, star, revision, comparisons, reviewer, published_at }
}

data NewChart is Json { name: Name, star: Name, comparisons: Comparisons }

fn create(caller: Reviewer, request: Request, new: NewChart) -> Response {
  database.write(request, caller, (state, tx) => {
    chart = state.add_chart(tx, new.name, new.star, new.comparisons)
    Created(view(new.name, chart)).respond()
  })
}
