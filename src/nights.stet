// Which night an observation belongs to, and what a night's estimates add up to.
import time { Date }
import ./estimates { ObservedAt }
import ./magnitudes { Magnitude, Thousandths }
import ./readings { Brightness }

// A night runs from noon UTC to the next, as a Julian day does, and is named by its first date.
pub fn start_of(night: Date) -> Moment {
  claim result - night.start_of_day() == 12h

  night.start_of_day() + 12h
}

// This moment is the first that's in the next night.
pub fn end_of(night: Date) -> Moment { start_of(night) + 24h }

// The calendar's ends, for a range of nights that's left open.
pub const earliest = Date { year: 0, month: 1, day: 1 }
pub const latest = Date { year: 9999, month: 12, day: 31 }

pub fn night_of(at: ObservedAt) -> Date {
  claim start_of(result) <= at < end_of(result)

  Date.from_day_number((at - 12h).seconds().floor_div(24h.seconds()))
}

pub proof fn an_open_range_has_every_night(at: ObservedAt) {
  claim earliest <= night_of(at) <= latest
}

pub proof fn nights_do_not_overlap(at: ObservedAt, night: Date) {
  require start_of(night) <= at < end_of(night)
  claim night_of(at) == night
}

// `excluded` counts the night's estimates that aren't active, and the others count the active ones
// of each kind. Below, an estimate is given as its brightness, or as none if it's excluded.
pub data Summary { average: Magnitude?, measured: Int, limits: Int, orphaned: Int, excluded: Int }

spec fn measured_total(estimates: [Brightness?]) -> Int {
  estimates.sum(each => if each is some(:measured(magnitude)) { magnitude.units } else { 0 })
}

// The average is rounded to the nearest thousandth, and a tie to the fainter one.
pub spec fn Summary.describes(self, estimates: [Brightness?]) -> Bool {
  @measured == estimates.count(each => each is some(:measured(_)))
    and @limits == estimates.count(each => each is some(:limit(_)))
    and @orphaned == estimates.count(each => each is some(:orphaned))
    and @excluded == estimates.count(each => each is none)
    and match @average {
      some(average) =>
        -@measured < 2 * (average.units * @measured - measured_total(estimates)) <= @measured
      none => @measured == 0
    }
}

// A running total of a night's estimates, so that no list of them is needed. `total` is in
// thousandths.
pub data Tally {
  total: Int = 0,
  measured: Int = 0,
  limits: Int = 0,
  orphaned: Int = 0,
  excluded: Int = 0,
}

pub spec fn Tally.counts(self, estimates: [Brightness?]) -> Bool {
  @total == measured_total(estimates)
    and @measured == estimates.count(each => each is some(:measured(_)))
    and @limits == estimates.count(each => each is some(:limit(_)))
    and @orphaned == estimates.count(each => each is some(:orphaned))
    and @excluded == estimates.count(each => each is none)
}

pub fn Tally.add(edit self, estimate: Brightness?) {
  claim every earlier: [Brightness?] {
    if (old self).counts(earlier) { @counts(earlier + [estimate]) }
  }

  match estimate {
    some(:measured(magnitude)) => {
      @total += magnitude.units
      @measured += 1
    }
    some(:limit(_)) => @limits += 1
    some(:orphaned) => @orphaned += 1
    none => @excluded += 1
  }
}

pub fn Tally.summary(self) -> Summary {
  claim every estimates: [Brightness?] {
    if @counts(estimates) { result.describes(estimates) }
  }

  claim (result.average is none) == (result.measured == 0)

  Tally { total, measured, limits, orphaned, excluded } = self
  if measured == 0 {
    return Summary { average: none, measured, limits, orphaned, excluded }
  }

  average = Thousandths.units((2 * total + measured).floor_div(2 * measured))
  Summary { average, measured, limits, orphaned, excluded }
}

// An average is never brighter or fainter than everyone saw the star.
pub proof fn average_is_among_magnitudes(summary: Summary, estimates: [Brightness?]) {
  require summary.describes(estimates)
  claim if summary.average is some(average) {
    estimates.any(each => each is some(:measured(magnitude)) and magnitude <= average)
      and estimates.any(each => each is some(:measured(magnitude)) and magnitude >= average)
  }

  if summary.average is some(average) { total_is_bounded(estimates, average.units) }
}

proof fn total_is_bounded(estimates: [Brightness?], units: Int) {
  spec count = estimates.count(each => each is some(:measured(_)))
  claim estimates.any(each => each is some(:measured(magnitude)) and magnitude.units <= units)
    or measured_total(estimates) >= (units + 1) * count
  claim estimates.any(each => each is some(:measured(magnitude)) and magnitude.units >= units)
    or measured_total(estimates) <= (units - 1) * count
}

// Nobody's failure to see a star can move its average, or give it one.
pub proof fn limits_leave_the_average_alone(
  estimates: [Brightness?],
  at: Size,
  with_it: Summary,
  without_it: Summary,
) {
  require at < estimates.size and estimates[at] is some(:limit(_))
  require with_it.describes(estimates)
  require without_it.describes(estimates[..at] + estimates[at + 1..])
  claim with_it.average == without_it.average
}

// Nor can an estimate that isn't active.
pub proof fn excluded_leave_the_average_alone(
  estimates: [Brightness?],
  at: Size,
  with_it: Summary,
  without_it: Summary,
) {
  require at < estimates.size and estimates[at] is none
  require with_it.describes(estimates)
  require without_it.describes(estimates[..at] + estimates[at + 1..])
  claim with_it.average == without_it.average
}

pub proof fn each_estimate_is_in_one_count(summary: Summary, estimates: [Brightness?]) {
  require summary.describes(estimates)
  claim summary.measured + summary.limits + summary.orphaned + summary.excluded == estimates.size
}
