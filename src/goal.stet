// How good a reader needs one series' curve to be, and whether it is.
import ./curve { Curve, History, Point, hides_outage, is_settled }
import ./range { Range, all_time }

// In millionths of the series' unit.
pub type MaxError = Int where it >= 0

// `max_error` is none if the request had none, for any series.
pub data Goal { range: Range? = none, max_error: MaxError? = none }

pub fn Goal.is_given(self) -> Bool { @range is not none or @max_error is not none }

// A reader who doesn't say needs all of the curve, and needs it exact.
pub fn Goal.span(self) -> Range { @range else all_time }
pub fn Goal.tolerance(self) -> MaxError { @max_error else 0 }

// Whether every reading in the range is as near to the curve as the reader asked, and no outage
// there is hidden. This looks at the readings, and not at the links or the error.
pub spec fn is_enough(history: History, points: [Point], goal: Goal) -> Bool {
  opaque
  range = goal.range else all_time
  range.is_close(history, points, goal.max_error else 0) and every k in 1..points.size {
    (a, b) = (points[k - 1], points[k])
    b.at <= range.from or range.to <= a.at or not hides_outage(history, a, b)
  }
}

// The same, for the curve through the readings at the positions in `chosen`.
pub spec fn are_enough(history: History, chosen: [Size], goal: Goal) -> Bool {
  every k in 1..chosen.size { needs_no_point(history, chosen[k - 1], chosen[k], goal) }
}

pub spec fn needs_no_point(history: History, from: Int, to: Int, goal: Goal) -> Bool {
  0 <= from < to < history.readings.size
    and if goal.span().overlaps(history.readings[from].at, history.readings[to].at) {
      is_settled(history, from, to, goal.tolerance())
    }
}

// `range_error` is none if the goal has no range.
pub fn Goal.is_met_by(self, curve: Curve, range_error: Int?) -> Bool {
  if (range_error else curve.error) > @tolerance() { return false }
  for k in 1..curve.points.size {
    (a, b) = (curve.points[k - 1], curve.points[k])
    if a.link is :patchy and @span().overlaps(a.at, b.at) { return false }
  }

  true
}
