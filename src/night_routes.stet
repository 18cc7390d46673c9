// The route that shows a star's nightly averages.
import json { Json }
import time { Date }
import server/http { Request }
import server/verbs { Verbs }
import ./access { Observer }
import ./magnitudes { Magnitude }
import ./nights { Contribution, Summary }
import ./paging { PageSize }
import ./state { database, State }

pub fn add_routes(edit router: http.Router<Text>) { router.read("GET /stars/:star/nights", list) }

data NightView {
  night: Date,
  average: Magnitude?,
  measured: Int,
  limits: Int,
  orphaned: Int,
  excluded: Int,
}

NightView is Json { writes_null = true }

fn view(night: Date, summary: Summary) -> NightView {
  Summary { average, measured, limits, orphaned, excluded } = summary
  NightView { night, average, measured, limits, orphaned, excluded }
}

// `from` and `to` are both included. A cursor is the night that its page begins with.
data WantedNights is http.Query {
  from: Date = nights.earliest,
  to: Date = nights.latest,
  cursor: Date? = none,
  limit: PageSize = paging.usual_size,
}

data NightsPage { nights: List<NightView>, next: Date? }
NightsPage is Json { writes_null = true }

fn list(_: Observer, request: Request, star: Str, wanted: WantedNights) -> NightsPage {
  claim if succeeds {
    any page_of(_, its_star, its_wanted) returned page {
      its_star == star and its_wanted == wanted and page == result
    }
  }

  paging.check_query_names<WantedNights>(request)
  database.read(request, state => page_of(state, star, wanted))
}

spec fn WantedNights.includes(self, night: Date) -> Bool {
  @from <= night <= @to and not (@cursor is some(cursor) and night < cursor)
}

spec fn comes_before(night: Date, next: Date?) -> Bool { not (next is some(end) and end <= night) }

spec fn lists(views: [NightView], night: Date) -> Bool {
  any shown in views { shown.night == night }
}

spec fn is_in_order(views: [NightView]) -> Bool {
  every j in 0..views.size {
    every i in 0..j { views[i].night < views[j].night }
  }
}

spec fn NightView.describes(self, contributions: [Contribution]) -> Bool {
  Summary {
    average: @average,
    measured: @measured,
    limits: @limits,
    orphaned: @orphaned,
    excluded: @excluded,
  }.describes(contributions)
}

fn page_of(state: State, star: Str, wanted: WantedNights) -> NightsPage {
  claim succeeds == any name: Text { state.charts.row(name)?.star == star }

  // It has just the observed nights that were asked for, up to `next`, in order and once each.
  claim if succeeds {
    every night: Date {
      lists(result.nights, night)
        == (wanted.includes(night)
          and state.is_observed(star, night)
          and comes_before(night, result.next))
    }
  }

  claim if succeeds {
    is_in_order(result.nights) and result.nights.size <= wanted.limit
  }

  // It only stops when it's full, and then the next page has something to show.
  claim if succeeds and result.next is some(next) {
    result.nights.size == wanted.limit and wanted.includes(next) and state.is_observed(star, next)
  }

  claim if succeeds {
    every shown in result.nights { shown.describes(state.contributions_in(star, shown.night)) }
  }

  state.check_star_exists(star)
  start = if wanted.cursor is some(cursor) and cursor > wanted.from { cursor } else { wanted.from }
  var found = List<NightView>(), next = state.first_observed_night(star, start, wanted.to)
  while found.size < wanted.limit {
    invariant if next is some(night) { wanted.includes(night) and state.is_observed(star, night) }
    invariant every shown in found {
      wanted.includes(shown.night)
        and state.is_observed(star, shown.night)
        and comes_before(shown.night, next)
    }

    // No observed night has been passed over.
    invariant every night: Date {
      if wanted.includes(night) and state.is_observed(star, night) and comes_before(night, next) {
        lists(found, night)
      }
    }

    night = next else break
    found.push(view(night, state.summary_of(star, night)))
    following = night.plus_days(1) else panic("no observation is on the calendar's last night")
    next = state.first_observed_night(star, following, wanted.to)
  }

  NightsPage { nights: found, next }
}

// A client who follows `next` is shown each night on this page or asks for it on a later one, and
// never both.
pub proof fn pages_meet(state: State, star: Str, wanted: WantedNights, night: Date) {
  require wanted.includes(night) and state.is_observed(star, night)
  claim if page_of(state, star, wanted) returns page {
    lists(page.nights, night)
      != (page.next is not none and WantedNights { ..wanted, cursor: page.next }.includes(night))
  }
}
