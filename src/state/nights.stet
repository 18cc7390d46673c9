// Finding a star's observed nights, and summing up each one.
part of state

// ## Observed nights

// Whether the star has an estimate of any kind in that night.
pub spec fn State.is_observed(self, star: Str, night: Date) -> Bool {
  any id: Text {
    @estimates.row(id) is some(estimate) and is_in(estimate, star, night)
  }
}

// The earliest night from `first` through `last` on which the star was observed.
pub fn State.first_observed_night(self, star: Str, first: Date, last: Date) -> Date? {
  claim if result is some(found) { first <= found <= last and @is_observed(star, found) }
  claim every night: Date {
    if first <= night <= last and @is_observed(star, night) {
      result is some(found) and found <= night
    }
  }

  id = try @first_estimate_id(star, nights.start_of(first), nights.end_of(last))
  @estimates.read(id, estimate => nights.night_of(estimate.report.observed_at))
    else panic("that id was just listed")
}

spec fn is_during(estimate: Estimate, star: Str, start: Moment, end: Moment) -> Bool {
  estimate.star == star and start <= estimate.report.observed_at < end
}

// The star's earliest estimate from `start` until just before `end`.
fn State.first_estimate_id(self, star: Str, start: Moment, end: Moment) -> Text? {
  claim if result is some(id) {
    @estimates.row(id) is some(found) and is_during(found, star, start, end)
  }

  claim every id: Text {
    if @estimates.row(id) is some(other) and is_during(other, star, start, end) {
      result is some(earliest)
        and @estimates.row(earliest) is some(found)
        and found.report.observed_at <= other.report.observed_at
    }
  }

  walk = @estimates.all_by(it => it.star_and_time).from((star, start)).before((star, end))

  // The prover only finds that the walk begins with the earliest once it's told which rows it has.
  spec rows = walk.plan.rows
  prove every id: Text {
    if @estimates.row(id) is some(other) and is_during(other, star, start, end) {
      rows.get(id) is not none
    }
  }

  ids = walk.limit(1).keys()
  prove if ids.size > 0 {
    @estimates.row(ids[0]) is some(found) and is_during(found, star, start, end)
  }

  prove every id: Text {
    if @estimates.row(id) is some(other) and is_during(other, star, start, end) { ids.size == 1 }
  }

  ids.first()
}

// ## A night's summary

spec fn is_in(estimate: Estimate, star: Str, night: Date) -> Bool {
  is_during(estimate, star, nights.start_of(night), nights.end_of(night))
}

// Each of the star's estimates in that night, once. This looks at every row, and uses no index.
spec fn State.rows_in(self, star: Str, night: Date) -> [(Text, Estimate)] {
  @estimates.entries().filter(row => is_in(row.1, star, night))
}

spec fn State.contribution_of(self, estimate: Estimate) -> Contribution {
  if estimate.standing is :active { :active(@latest_brightness(estimate)) } else { :excluded }
}

// One for each of the night's estimates.
pub spec fn State.contributions_in(self, star: Str, night: Date) -> [Contribution] {
  @rows_in(star, night).map(row => @contribution_of(row.1))
}

pub fn State.summary_of(self, star: Str, night: Date) -> Summary {
  claim result.describes(@contributions_in(star, night))

  // A night has no average unless somebody saw this star in it, and their estimate is active.
  claim if result.average is not none {
    any row in @rows_in(star, night) {
      row.1.standing is :active and row.1.report.reading is :between(_)
    }
  }

  spec rows = @rows_in(star, night)
  spec contributions = @contributions_in(star, night)
  spec var done = 0
  var tally = Tally {}
  for row in @estimates.all_with_key(it => it.star_and_night, (star, night)) {
    // The walk goes in the order of the ids, as `rows` does.
    invariant 0 <= done <= rows.size
    invariant every i in done..rows.size { _rest.rows_left().has(rows[i].0) }
    invariant every id: Text {
      if _rest.rows_left().has(id) {
        any i in done..rows.size { rows[i].0 == id }
      }
    }

    invariant tally.counts(contributions[..done])

    prove done < rows.size and row.key() == rows[done].0
    estimate = row.value()
    contribution: Contribution = if estimate.standing is :active {
      :active(@current(estimate).brightness)
    } else {
      :excluded
    }

    prove contribution == contributions[done]
    tally.add(contribution)
    spec done += 1
  }

  prove done == rows.size
  prove contributions[..done] == contributions
  tally.summary()
}
