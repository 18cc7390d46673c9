// The route that shows a star's nightly averages.
import json { Json }
import time { Date }
import server/http { Request }
import server/verbs { Verbs }
import ./access { Observer }
import ./magnitudes { Magnitude }
import ./nights { Summary }
import ./paging { PageSize }
import ./state { database }

pub fn add_routes(edit router: http.Router<Text>) { router.read("GET /stars/:star/nights", list) }

data NightView { night: Date, average: Magnitude?, measured: Int, limits: Int, orphaned: Int }
NightView is Json { writes_null = true }

fn view(night: Date, summary: Summary) -> NightView {
  Summary { average, measured, limits, orphaned } = summary
  NightView { night, average, measured, limits, orphaned }
}

// `from` and `to` are both included. A cursor is the night that its page begins with.
data WantedNights is http.Query {
  from: Date = nights.earliest,
  to: Date = nights.latest,
  cursor: Date? = none,
  limit: PageSize = paging.usual_size,
}

data NightsPage { nights: List<NightView>, next: Date? }
NightsPage is Json { writes_null = true }

fn list(_: Observer, request: Request, star: Str, wanted: WantedNights) -> NightsPage {
  database.read(request, state => {
    state.check_star_exists(star)
    start = if wanted.cursor is some(cursor) and cursor > wanted.from {
      cursor
    } else {
      wanted.from
    }

    var found = List<NightView>(), next = state.first_observed_night(star, start, wanted.to)
    while found.size < wanted.limit {
      night = next else break
      found.push(view(night, state.summary_of(star, night)))
      following = night.plus_days(1) else panic("no observation is on the calendar's last night")
      next = state.first_observed_night(star, following, wanted.to)
    }

    NightsPage { nights: found, next }
  })
}
