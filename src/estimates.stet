// An estimate is an observer's report, as the logbook saves it.
import json { Json }
import time { Date }
import server/store
import ./charts { Chart, Revision }
import ./labels { Identity, Labels, first_holder }
import ./names { Name }
import ./nights
import ./readings { Brightness, Reading }
import ./standings { Action, Event, Standing }

// The bounds are in seconds, and keep every observation's night within the calendar.
pub type ObservedAt = Moment
  where -62_135_596_800 <= it.seconds() < 253_402_300_800, "must be in the years 1 to 9999"

pub data Report is Json { chart: Name, observed_at: ObservedAt, reading: Reading }

// What a report comes to on one revision of its chart.
pub data Computed { revision: Revision, brightness: Brightness }

// What a report comes to as it's logged, when its labels mean the stars that have them on `chart`.
// A rename can change that, so a saved estimate's result has to come from `State.current`.
pub fn Report.first_result_on(self, chart: Chart) -> Computed {
  Computed { revision: chart.revision, brightness: @reading.brightness(chart.comparisons) }
}

// Only the first result is saved. The current one is computed from the chart whenever it's read, so
// a revision takes effect on all of its estimates at once, however many there are.
pub data Estimate {
  star: Name,
  observer: Text,
  logged_at: Moment,
  report: Report,
  first: Computed,

  // An estimate that was saved before these fields existed is read with their defaults.
  standing: Standing = :active,
  history: List<Event> = [],

  // The ids of the estimate that this one replaced, and of the one that replaced it.
  corrects: Text? = none,
  corrected_by: Text? = none,

  // The stars that the report's labels meant when it was logged. To save memory, this leaves out a
  // label that meant its first holder, as they all do on a chart that has had no rename. It isn't a
  // Map, since even an empty one doubles the memory that the store takes for a row.
  identities: List<(Text, Identity)> = [],
}

// The comparison star that one of the report's labels meant.
pub fn Estimate.identity_of(self, label: Str) -> Identity {
  for (its_label, identity) in @identities {
    if its_label == label { return identity }
  }

  first_holder(label)
}

// Whether each of the report's labels means the same star now, as it does when it's logged.
pub fn Estimate.is_of_holders(self, labels: Labels) -> Bool {
  @report.reading.labels().all(label => @identity_of(label) == labels.holder(@report.chart, label))
}

// Whether that's the last action in its history, and it stands as that action leaves it.
pub spec fn Estimate.ends_with(self, action: Action, reason: Str) -> Bool {
  @history.last() is some(event)
    and event.action == action
    and event.reason == reason
    and (action, @standing) is (:withdraw, :withdrawn)
      | (:correct, :corrected)
      | (:flag, :flagged)
      | (:unflag, :active)
}

pub fn Estimate.record(edit self, take event: Event) {
  @standing = event.action.leads_to
  @history.push(event)
}

pub data EstimateIndexes {
  observer: store.Index<Text>,
  star_and_time: store.Index<(Text, Moment)>,

  // An average uses this index, and not a range of times. A walk by one key reads the rows in the
  // order that they're kept, which is faster, and a proof knows that it gives none of them twice.
  star_and_night: store.Index<(Text, Date)>,
  observer_and_time: store.Index<(Text, Moment)>,

  // These have only the estimates that aren't active, so that a list of those needn't read the
  // rest.
  excluded_by_star: store.Index<(Text, Moment)>,
  excluded_by_observer: store.Index<(Text, Moment)>,
}

pub EstimateIndexes is store.Indexes<Text, Estimate> {
  fn add_keys(edit self, _id: Text, estimate: Estimate) {
    @observer.add(estimate.observer)
    @star_and_time.add((estimate.star, estimate.report.observed_at))
    @star_and_night.add((estimate.star, nights.night_of(estimate.report.observed_at)))
    @observer_and_time.add((estimate.observer, estimate.report.observed_at))
    if estimate.standing is not :active {
      @excluded_by_star.add((estimate.star, estimate.report.observed_at))
      @excluded_by_observer.add((estimate.observer, estimate.report.observed_at))
    }
  }
}
