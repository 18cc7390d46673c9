// Logging estimates, and listing them.
part of state

// ## The rules that every change follows

fn keep_estimate_rules(before: State, after: State, edit tx: Tx) {
  State { charts, estimates, labels, .. } = after

  reports_are_fixed = estimates.all_changes(before.estimates, (_, old_estimate, new_estimate) => {
    was = old_estimate else return true
    estimate = new_estimate else return false
    was == Estimate {
      ..estimate,
      standing: was.standing,
      history: was.history,
      corrected_by: was.corrected_by,
    }
  })

  kept_reports = tx.keeps_rule("what was logged never changes", reports_are_fixed)
  proved require kept_reports

  by_observer =
    estimates.all_new_values(before.estimates, row => row.observer, id => id == tx.user_id)
  kept_by_observer = tx.keeps_rule("an estimate names whoever logged it", by_observer)
  proved require kept_by_observer

  fits_chart = estimates.all_changes(before.estimates, (_, old_estimate, new_estimate) => {
    if old_estimate is not none { return true }  // Its chart may have been revised since.
    estimate = new_estimate else return true
    charts.get(estimate.report.chart) is some(chart)
      and estimate.star == chart.star
      and estimate.first == estimate.report.first_result_on(chart)
      and estimate.first.brightness is not :orphaned
  })

  kept_fits_chart = tx.keeps_rule("an estimate's first result is from its chart", fits_chart)
  proved require kept_fits_chart

  has_its_stars = estimates.all_changes(before.estimates, (_, old_estimate, new_estimate) => {
    if old_estimate is not none { return true }  // Its stars may have been renamed since.
    estimate = new_estimate else return true
    estimate.is_of_holders(labels)
  })

  kept_its_stars = tx.keeps_rule("an estimate is of the stars that had its labels", has_its_stars)
  proved require kept_its_stars
}

// ## What stays true of the rows

// An estimate is of its chart's star, and the revision behind its first result is still there.
spec fn State.has_each_estimates_chart(self) -> Bool {
  every id: Text {
    if @estimates.row(id) is some(estimate) {
      @charts.row(estimate.report.chart) is some(latest)
        and latest.star == estimate.star
        and estimate.first.revision <= latest.revision
    }
  }
}

// ## Logging

// An observer's clock may be this far ahead of the server's.
const clock_allowance = 5m

// This is twice what the most prolific visual observers have logged in a lifetime.
const estimates_per_observer = 1_000_000

// A report is accepted just if it isn't from the future, fits its chart and is within the quota.
spec fn State.accepts(self, tx: Tx, report: Report, quota: Int) -> Bool {
  report.observed_at <= tx.now + 5m
    and @charts.row(report.chart) is some(chart)
    and report.reading.brightness(chart.comparisons) is not :orphaned
    and @estimates.count_by(it => it.observer, tx.user_id) < quota
}

pub fn State.log_estimate(
  edit self,
  tx: Tx,
  id: Str,
  report: Report,
  quota: Int = estimates_per_observer,
  corrects: Str? = none,
) -> Estimate {
  claim if succeeds { @estimates.row(id) == result and result.report == report }
  claim if succeeds { result.logged_at == tx.now }
  claim if succeeds { result.is_of_holders(@labels) }
  claim if succeeds and @labels.is_untouched(report.chart) { result.identities.is_empty() }
  claim if succeeds and (old self).is_valid() {
    @latest_brightness(result) == result.first.brightness
  }

  claim succeeds == (old self).accepts(tx, report, quota)

  if report.observed_at > tx.now + clock_allowance { fail refusals.in_the_future() }
  chart = @charts.get(report.chart) else fail refusals.unknown_chart()
  first = report.first_result_on(chart)
  if first.brightness is :orphaned { fail refusals.unknown_comparison() }
  if @estimates.count_by(it => it.observer, tx.user_id) >= quota { fail refusals.over_quota() }

  estimate = Estimate {
    star: chart.star,
    observer: tx.user_id,
    logged_at: tx.now,
    report,
    first,
    corrects,
    identities: @identities_for(report),
  }

  @estimates.insert(id, estimate)
  estimate
}

// ## Listing

// Whose estimates a list has.
pub type Scope = star(Text) | observer(Text)

// A page of the estimates from the first night through the last, with their ids, in the order they
// were observed. If there's a `standing`, it has only that one.
pub fn State.page_of_estimates(
  self,
  scope: Scope,
  first: Date,
  last: Date,
  standing: Standing?,
  cursor: Str,
  limit: Int,
) -> store.Page<(Text, Estimate)> {
  // The excluded estimates have indexes of their own, so a list of those needn't read the rest.
  only_excluded = standing is some(:flagged | :withdrawn | :corrected)
  index = match (scope, only_excluded) {
    (:star(_), false) => @estimates.all_by(it => it.star_and_time)
    (:star(_), true) => @estimates.all_by(it => it.excluded_by_star)
    (:observer(_), false) => @estimates.all_by(it => it.observer_and_time)
    (:observer(_), true) => @estimates.all_by(it => it.excluded_by_observer)
  }

  // The range alone gives the same rows, but `under` is what ties a page's cursor to this name.
  :star(name) | :observer(name) = scope
  walk = index.under(name).from((name, nights.start_of(first))).before((name, nights.end_of(last)))

  // Every index has several standings.
  walk.page<(Text, Estimate)>(cursor, limit, (id, estimate) => {
    if standing is none or standing == estimate.standing { (id, estimate) } else { none }
  })
}
