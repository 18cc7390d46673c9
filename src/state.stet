// The stored data, and the rules that every change to it follows.
part state/charts, state/labels, state/estimates

import error
import time { Date }
import server/saved_state { Tx }
import server/store
import ./access
import ./charts { Chart, ChartIndexes, Comparisons, Rename }
import ./estimates { Computed, Estimate, EstimateIndexes, Report }
import ./labels { EarlierLines, Identity, Labels, first_holder }
import ./magnitudes { Magnitude, interpolate }
import ./names { Name }
import ./new_names
import ./nights { Summary, Tally }
import ./readings { Brightness }
import ./refusals
import ./standings { Action, Event, Reason }

pub type State {
  // The latest revision of each chart, by the chart's name.
  pub readonly charts: store.Table<Text, Chart, store.InMemory, ChartIndexes> = store.Table(),

  // The revisions that those have replaced, by the chart's name and the revision's number.
  pub readonly superseded: store.Table<(Text, Int), Chart> = store.Table(),

  // By the estimate's id.
  pub readonly estimates: store.Table<Text, Estimate, store.InMemory, EstimateIndexes> =
    store.Table(),

  // Which comparison star each chart's labels mean.
  pub readonly labels: Labels = Labels(),
}

pub State is store.Tables

pub const database = saved_state.Database<State>.new()

pub State is saved_state.Stored {
  fn rules(before: State, after: State, edit tx: Tx) {
    // A new table won't compile until it's listed here.
    State { charts: _, superseded: _, estimates, labels: _ } = after

    keep_chart_rules(before, after, edit tx)
    keep_label_rules(before, after, edit tx)
    keep_estimate_rules(before, after, edit tx)

    starts_active = estimates.all_changes(before.estimates, (_, old_estimate, new_estimate) => {
      estimate = new_estimate else return true
      old_estimate is not none or (estimate.standing is :active and estimate.history.is_empty())
    })

    kept_starts_active = tx.keeps_rule("a new estimate is active, with no history", starts_active)
    proved require kept_starts_active

    is_final =
      estimates.all_old_rows(before.estimates, was => was.standing is not :withdrawn | :corrected)
    kept_final = tx.keeps_rule("an observer's action is final", is_final)
    proved require kept_final

    is_recorded = estimates.all_changes(before.estimates, (_, old_estimate, new_estimate) => {
      was = old_estimate else return true
      estimate = new_estimate else return true
      estimate.history.last() is some(event)
        and estimate.history[..estimate.history.size - 1] == was.history
        and event.action.leads_to == estimate.standing
        and event.by == tx.user_id
        and event.at == tx.now
    })

    kept_recorded = tx.keeps_rule("each action is added to its estimate's history", is_recorded)
    proved require kept_recorded

    by_right_user = estimates.all_changes(before.estimates, (_, old_estimate, new_estimate) => {
      was = old_estimate else return true
      estimate = new_estimate else return true
      match estimate.standing {
        :withdrawn | :corrected => tx.user_id == was.observer
        :flagged | :active => tx.role >= access.reviewer_role
      }
    })

    kept_by_right_user = tx.keeps_rule("only the right user changes a standing", by_right_user)
    proved require kept_by_right_user

    is_replaced = estimates.all_changes(before.estimates, (id, old_estimate, new_estimate) => {
      estimate = new_estimate else return true
      if estimate.standing is not :corrected {
        return estimate.corrected_by == old_estimate?.corrected_by
      }

      estimate.corrected_by is some(new_id)
        and not before.estimates.has(new_id)
        and estimates.get(new_id) is some(replacement)
        and replacement.corrects == id
    })

    kept_replaced = tx.keeps_rule("a corrected estimate has a new replacement", is_replaced)
    proved require kept_replaced

    replaces = estimates.all_changes(before.estimates, (id, old_estimate, new_estimate) => {
      if old_estimate is not none { return true }  // Neither link changes once it's set.
      estimate = new_estimate else return true
      old_id = estimate.corrects else return true
      estimates.get(old_id) is some(mistaken) and mistaken.corrected_by == id
    })

    kept_replaces = tx.keeps_rule("a correction is its estimate's one replacement", replaces)
    proved require kept_replaces

    // Only the tests that break a rule on purpose skip the proof.
    if not tx.skips_proof {
      proved require if before.is_valid() { after.is_valid() }
    }
  }
}

// What's true of all of the rows together. It's proved of a new store and kept by every change, and
// nothing checks it as the server runs.
pub spec fn State.is_valid(self) -> Bool {
  @has_whole_history()
    and @has_each_estimates_chart()
    and @has_whole_corrections()
    and @labels.is_valid()
    and @has_plain_labels_until_renamed()
}

// A corrected estimate and its replacement name each other, and no other estimate has either link.
spec fn State.has_whole_corrections(self) -> Bool {
  every id: Text {
    if @estimates.row(id) is some(estimate) {
      (estimate.standing is :corrected) == (estimate.corrected_by is not none)
        and (if estimate.corrected_by is some(new_id) {
          @estimates.row(new_id) is some(later) and later.corrects == id
        })
        and (if estimate.corrects is some(old_id) {
          @estimates.row(old_id) is some(earlier) and earlier.corrected_by == id
        })
    }
  }
}

pub proof fn new_state_is_valid() { claim State {}.is_valid() }

// Correcting an observation never makes it count twice.
pub proof fn a_replacement_counts_alone(state: State, id: Text, one: Text, other: Text) {
  require state.is_valid() and state.estimates.row(one) is some(first) and first.corrects == id
  claim state.estimates.row(id) is some(mistaken) and state.counted_brightness(mistaken) is none
  claim if state.estimates.row(other) is some(second) and second.corrects == id { other == one }
}

// A route's `Reviewer` has turned observers away already, but a proof can't tie that to `tx.role`.
fn check_is_reviewer(tx: Tx) {
  if tx.role < access.reviewer_role { fail error.forbidden() }
}

// ## Standings

// This says again who may do what, so that the claims share no table or limit with the code.
spec fn is_callers_action(estimate: Estimate, tx: Tx, action: Action) -> Bool {
  if action is :flag | :unflag { tx.role >= 1 } else { tx.user_id == estimate.observer }
}

spec fn is_open_to(estimate: Estimate, action: Action) -> Bool {
  match action {
    :withdraw | :correct => estimate.standing is :active | :flagged
    :flag =>
      estimate.standing is :active and estimate.history.count(event => event.action is :flag) < 10
    :unflag => estimate.standing is :flagged
  }
}

spec fn State.allows(self, tx: Tx, id: Str, action: Action) -> Bool {
  @estimates.row(id) is some(estimate)
    and is_callers_action(estimate, tx, action)
    and is_open_to(estimate, action)
}

// Fails unless the caller may take that action on the estimate as it stands.
pub fn State.estimate_to_act_on(self, tx: Tx, id: Str, action: Action) -> Estimate {
  claim succeeds == @allows(tx, id, action)
  claim if succeeds { @estimates.row(id) == result }

  estimate = error.found(@estimates.get(id))
  match action {
    :withdraw | :correct => if estimate.observer != tx.user_id { fail error.forbidden() }
    :flag | :unflag => check_is_reviewer(tx)
  }

  if not standings.can_follow(action, estimate.standing) { fail refusals.wrong_standing() }

  flags = estimate.history.count(event => event.action is :flag)
  if action is :flag and flags >= standings.flags_per_estimate { fail refusals.too_many_flags() }

  estimate
}

pub fn State.act_on(edit self, tx: Tx, id: Str, action: Action, reason: Reason) -> Estimate {
  require action is not :correct
  claim succeeds == (old self).allows(tx, id, action)
  claim if fails { identical(self, old self) }
  claim if succeeds {
    @estimates.row(id) == result and result.ends_with(action, reason)
  }

  claim @estimates.differs_only_at(old @estimates, id)

  var estimate = @estimate_to_act_on(tx, id, action)
  estimate.record(Event { action, by: tx.user_id, at: tx.now, reason })
  @estimates.put(id, estimate)
  estimate
}

// Returns the new estimate.
pub fn State.correct(
  edit self,
  tx: Tx,
  id: Str,
  reason: Reason,
  new_id: Str,
  report: Report,
  quota: Int = estimates_per_observer,
) -> Estimate {
  claim succeeds == ((old self).allows(tx, id, :correct) and (old self).accepts(tx, report, quota))
  claim if fails { identical(self, old self) }
  claim if succeeds {
    @estimates.row(new_id) == result and result.report == report and result.corrects == id
  }

  claim if succeeds {
    @estimates.row(id) is some(earlier) and earlier.ends_with(:correct, reason)
  }

  claim if succeeds { result.is_of_holders(@labels) }
  claim if (old self).is_valid() { @is_valid() }

  var mistaken = @estimate_to_act_on(tx, id, :correct)
  replacement = @log_estimate(tx, new_id, report, quota, corrects: id)
  mistaken.record(Event { action: :correct, by: tx.user_id, at: tx.now, reason })
  mistaken.corrected_by = new_id
  @estimates.put(id, mistaken)
  replacement
}

// ## Nights

// Whether the star has an estimate of any kind in that night.
pub spec fn State.is_observed(self, star: Str, night: Date) -> Bool {
  any id: Text {
    @estimates.row(id) is some(estimate) and is_in(estimate, star, night)
  }
}

// The earliest night from `first` through `last` on which the star was observed.
pub fn State.first_observed_night(self, star: Str, first: Date, last: Date) -> Date? {
  claim if result is some(found) { first <= found <= last and @is_observed(star, found) }
  claim every night: Date {
    if first <= night <= last and @is_observed(star, night) {
      result is some(found) and found <= night
    }
  }

  id = try @first_estimate_id(star, nights.start_of(first), nights.end_of(last))
  @estimates.read(id, estimate => nights.night_of(estimate.report.observed_at))
    else panic("that id was just listed")
}

spec fn is_during(estimate: Estimate, star: Str, start: Moment, end: Moment) -> Bool {
  estimate.star == star and start <= estimate.report.observed_at < end
}

// The star's earliest estimate from `start` until just before `end`.
fn State.first_estimate_id(self, star: Str, start: Moment, end: Moment) -> Text? {
  claim if result is some(id) {
    @estimates.row(id) is some(found) and is_during(found, star, start, end)
  }

  claim every id: Text {
    if @estimates.row(id) is some(other) and is_during(other, star, start, end) {
      result is some(earliest)
        and @estimates.row(earliest) is some(found)
        and found.report.observed_at <= other.report.observed_at
    }
  }

  walk = @estimates.all_by(it => it.star_and_time).from((star, start)).before((star, end))

  // The prover only finds that the walk begins with the earliest once it's told which rows it has.
  spec rows = walk.plan.rows
  prove every id: Text {
    if @estimates.row(id) is some(other) and is_during(other, star, start, end) {
      rows.get(id) is not none
    }
  }

  ids = walk.limit(1).keys()
  prove if ids.size > 0 {
    @estimates.row(ids[0]) is some(found) and is_during(found, star, start, end)
  }

  prove every id: Text {
    if @estimates.row(id) is some(other) and is_during(other, star, start, end) { ids.size == 1 }
  }

  ids.first()
}

spec fn is_in(estimate: Estimate, star: Str, night: Date) -> Bool {
  is_during(estimate, star, nights.start_of(night), nights.end_of(night))
}

// Each of the star's estimates in that night, once. This looks at every row, and uses no index.
spec fn State.rows_in(self, star: Str, night: Date) -> [(Text, Estimate)] {
  @estimates.entries().filter(row => is_in(row.1, star, night))
}

spec fn State.counted_brightness(self, estimate: Estimate) -> Brightness? {
  if estimate.standing is :active { @latest_brightness(estimate) } else { none }
}

// One for each of the night's estimates, which is none unless that estimate is active.
pub spec fn State.brightnesses_in(self, star: Str, night: Date) -> [Brightness?] {
  @rows_in(star, night).map(row => @counted_brightness(row.1))
}

pub fn State.summary_of(self, star: Str, night: Date) -> Summary {
  claim result.describes(@brightnesses_in(star, night))

  // A night has no average unless somebody saw this star in it, and their estimate is active.
  claim if result.average is not none {
    any row in @rows_in(star, night) {
      row.1.standing is :active and row.1.report.reading is :between(_)
    }
  }

  spec rows = @rows_in(star, night)
  spec brightnesses = @brightnesses_in(star, night)
  spec var done = 0
  var tally = Tally {}
  for row in @estimates.all_with_key(it => it.star_and_night, (star, night)) {
    // The walk goes in the order of the ids, as `rows` does.
    invariant 0 <= done <= rows.size
    invariant every i in done..rows.size { _rest.rows_left().has(rows[i].0) }
    invariant every id: Text {
      if _rest.rows_left().has(id) {
        any i in done..rows.size { rows[i].0 == id }
      }
    }

    invariant tally.counts(brightnesses[..done])

    prove done < rows.size and row.key() == rows[done].0
    estimate = row.value()
    brightness: Brightness? = if estimate.standing is :active {
      @current(estimate).brightness
    } else {
      none
    }

    prove brightness == brightnesses[done]
    tally.add(brightness)
    spec done += 1
  }

  prove done == rows.size
  prove brightnesses[..done] == brightnesses
  tally.summary()
}
