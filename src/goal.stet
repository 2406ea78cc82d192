// How good a reader needs one series' curve to be, and whether it is.
import ./curve { Curve, History, Point, are_at, hides_outage, is_faithful, is_settled }
import ./range { Range, all_time, close_from_least }

// In millionths of the series' unit.
pub type MaxError = Int where it >= 0

// `max_error` is none if the request had none, for any series.
pub data Goal { range: Range? = none, max_error: MaxError? = none }

pub fn Goal.is_given(self) -> Bool { @range is not none or @max_error is not none }

// A reader who doesn't say needs all of the curve, and needs it exact.
pub fn Goal.span(self) -> Range { @range else all_time }
pub fn Goal.tolerance(self) -> MaxError { @max_error else 0 }

// Whether every reading in the range is as near to the curve as the reader asked, and no outage
// there is hidden. This looks at the readings, and not at the links or the error.
pub spec fn is_enough(history: History, points: [Point], goal: Goal) -> Bool {
  opaque
  range = goal.range else all_time
  range.is_close(history, points, goal.max_error else 0) and every k in 1..points.size {
    (a, b) = (points[k - 1], points[k])
    b.at <= range.from or range.to <= a.at or not hides_outage(history, a, b)
  }
}

// The same, for the curve through the readings at the positions in `chosen`.
pub spec fn are_enough(history: History, chosen: [Size], goal: Goal) -> Bool {
  every k in 1..chosen.size { needs_no_point(history, chosen[k - 1], chosen[k], goal) }
}

pub spec fn needs_no_point(history: History, from: Int, to: Int, goal: Goal) -> Bool {
  0 <= from < to < history.readings.size
    and if goal.span().overlaps(history.readings[from].at, history.readings[to].at) {
      is_settled(history, from, to, goal.tolerance())
    }
}

// `range_error` is none if the goal has no range.
pub fn Goal.is_met_by(self, curve: Curve, range_error: Int?) -> Bool {
  claim result
    == ((range_error else curve.error) <= @tolerance() and has_no_patch(curve.points, @span()))

  if (range_error else curve.error) > @tolerance() { return false }
  for k in 1..curve.points.size {
    (a, b) = (curve.points[k - 1], curve.points[k])
    if a.link is :patchy and @span().overlaps(a.at, b.at) { return false }
  }

  true
}

spec fn has_no_patch(points: [Point], range: Range) -> Bool {
  every k in 1..points.size {
    points[k - 1].link is not :patchy or not range.overlaps(points[k - 1].at, points[k].at)
  }
}

// Whether `stated` is the least error that's true of the goal's range, or none if it has no range.
pub spec fn is_range_error(stated: Int?, history: History, points: [Point], goal: Goal) -> Bool {
  range = goal.range else return stated is none
  stated is some(error) and range.is_least_error(history, points, error)
}

pub proof fn met_is_enough(goal: Goal, history: History, curve: Curve, range_error: Int?) {
  require is_faithful(history, curve), is_range_error(range_error, history, curve.points, goal)
  claim goal.is_met_by(curve, range_error) == is_enough(history, curve.points, goal)
  claim goal.is_given() or goal.is_met_by(curve, range_error) == curve.is_exact()

  Curve { points, error } = curve
  close_from_least(goal.span(), history, points, range_error else error, goal.tolerance())
}

pub proof fn chosen_are_enough(goal: Goal, history: History, chosen: [Size], points: [Point]) {
  require are_at(points, history, chosen)
  claim if are_enough(history, chosen, goal) { is_enough(history, points, goal) }

  if are_enough(history, chosen, goal) {
    prove every k in 1..points.size { link_will_do(history, points[k - 1], points[k], goal) } by {
      settled_will_do(goal, history, chosen[k - 1], chosen[k], points[k - 1], points[k])
    }
  }
}

spec fn link_will_do(history: History, a: Point, b: Point, goal: Goal) -> Bool {
  goal.span().is_within(history, a, b, goal.tolerance())
    and not (goal.span().overlaps(a.at, b.at) and hides_outage(history, a, b))
}

proof fn settled_will_do(goal: Goal, history: History, from: Size, to: Size, a: Point, b: Point) {
  require needs_no_point(history, from, to, goal)
  require a.reading() == history.readings[from], b.reading() == history.readings[to]
  claim link_will_do(history, a, b, goal)
}
