// Which night an observation belongs to, and what a night's estimates add up to.
import time { Date }
import ./estimates { ObservedAt }
import ./magnitudes { Magnitude, Thousandths }
import ./readings { Brightness }

// A night runs from noon UTC to the next, as a Julian day does, and is named by its first date.
pub fn start_of(night: Date) -> Moment {
  claim result - night.start_of_day() == 12h

  night.start_of_day() + 12h
}

// This moment is the first that's in the next night.
pub fn end_of(night: Date) -> Moment { start_of(night) + 24h }

// The calendar's ends, for a range of nights that's left open.
pub const earliest = Date { year: 0, month: 1, day: 1 }
pub const latest = Date { year: 9999, month: 12, day: 31 }

pub fn night_of(at: ObservedAt) -> Date {
  claim start_of(result) <= at < end_of(result)

  Date.from_day_number((at - 12h).seconds().floor_div(24h.seconds()))
}

pub proof fn an_open_range_has_every_night(at: ObservedAt) {
  claim earliest <= night_of(at) <= latest
}

pub proof fn nights_do_not_overlap(at: ObservedAt, night: Date) {
  require start_of(night) <= at < end_of(night)
  claim night_of(at) == night
}

// What one estimate adds to its night. A flagged, withdrawn or corrected one is excluded, whatever
// its brightness.
pub type Contribution = active(Brightness) | excluded

// `measured`, `limits` and `orphaned` count the night's active estimates of each kind.
pub data Summary { average: Magnitude?, measured: Int, limits: Int, orphaned: Int, excluded: Int }

spec fn measured_total(contributions: [Contribution]) -> Int {
  contributions.sum(each => if each is :active(:measured(magnitude)) { magnitude.units } else { 0 })
}

// The average is rounded to the nearest thousandth, and a tie to the fainter one.
pub spec fn Summary.describes(self, contributions: [Contribution]) -> Bool {
  @measured == contributions.count(each => each is :active(:measured(_)))
    and @limits == contributions.count(each => each is :active(:limit(_)))
    and @orphaned == contributions.count(each => each is :active(:orphaned))
    and @excluded == contributions.count(each => each is :excluded)
    and match @average {
      some(average) =>
        -@measured < 2 * (average.units * @measured - measured_total(contributions)) <= @measured
      none => @measured == 0
    }
}

// A running total of a night's estimates, so that no list of them is needed. `total` is in
// thousandths.
pub data Tally {
  total: Int = 0,
  measured: Int = 0,
  limits: Int = 0,
  orphaned: Int = 0,
  excluded: Int = 0,
}

pub spec fn Tally.counts(self, contributions: [Contribution]) -> Bool {
  @total == measured_total(contributions)
    and @measured == contributions.count(each => each is :active(:measured(_)))
    and @limits == contributions.count(each => each is :active(:limit(_)))
    and @orphaned == contributions.count(each => each is :active(:orphaned))
    and @excluded == contributions.count(each => each is :excluded)
}

pub fn Tally.add(edit self, contribution: Contribution) {
  claim every earlier: [Contribution] {
    if (old self).counts(earlier) { @counts(earlier + [contribution]) }
  }

  match contribution {
    :active(:measured(magnitude)) => {
      @total += magnitude.units
      @measured += 1
    }
    :active(:limit(_)) => @limits += 1
    :active(:orphaned) => @orphaned += 1
    :excluded => @excluded += 1
  }
}

pub fn Tally.summary(self) -> Summary {
  claim every contributions: [Contribution] {
    if @counts(contributions) { result.describes(contributions) }
  }

  claim (result.average is none) == (result.measured == 0)

  Tally { total, measured, limits, orphaned, excluded } = self
  if measured == 0 {
    return Summary { average: none, measured, limits, orphaned, excluded }
  }

  average = Thousandths.units((2 * total + measured).floor_div(2 * measured))
  Summary { average, measured, limits, orphaned, excluded }
}

// An average is never brighter or fainter than everyone saw the star.
pub proof fn average_is_among_magnitudes(summary: Summary, contributions: [Contribution]) {
  require summary.describes(contributions)
  claim if summary.average is some(average) {
    contributions.any(each => each is :active(:measured(magnitude)) and magnitude <= average)
      and contributions.any(each => each is :active(:measured(magnitude)) and magnitude >= average)
  }

  if summary.average is some(average) { total_is_bounded(contributions, average.units) }
}

proof fn total_is_bounded(contributions: [Contribution], units: Int) {
  spec count = contributions.count(each => each is :active(:measured(_)))
  claim contributions.any(
    each => each is :active(:measured(magnitude)) and magnitude.units <= units
  ) or measured_total(contributions) >= (units + 1) * count
  claim contributions.any(
    each => each is :active(:measured(magnitude)) and magnitude.units >= units
  ) or measured_total(contributions) <= (units - 1) * count
}

// A limit, an orphan or an excluded estimate can't move a night's average, or give it one.
pub proof fn the_unmeasured_leave_the_average_alone(
  contributions: [Contribution],
  at: Size,
  with_it: Summary,
  without_it: Summary,
) {
  require at < contributions.size
    and contributions[at] is :active(:limit(_) | :orphaned) | :excluded
  require with_it.describes(contributions)
  require without_it.describes(contributions[..at] + contributions[at + 1..])
  claim with_it.average == without_it.average
}

pub proof fn each_estimate_is_in_one_count(summary: Summary, contributions: [Contribution]) {
  require summary.describes(contributions)
  claim summary.measured + summary.limits + summary.orphaned + summary.excluded
    == contributions.size
}
