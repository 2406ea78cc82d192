// How good a reader needs one series' curve to be, and whether it is.
import ./curve { Curve, History, Point, hides_outage, is_close, is_faithful }

// In millionths of the series' unit.
pub type MaxError = Int where it >= 0

// `max_error` is none if the request had none, for any series.
pub data Goal { max_error: MaxError? = none }

pub fn Goal.is_given(self) -> Bool { @max_error is not none }

// A reader who doesn't say needs the exact curve.
pub fn Goal.tolerance(self) -> MaxError { @max_error else 0 }

// Whether every reading is as near to the curve as the reader asked, and no outage is hidden. This
// looks at the readings, and not at the links or the error.
pub spec fn is_enough(history: History, points: [Point], goal: Goal) -> Bool {
  opaque
  is_close(history, points, goal.max_error else 0)
    and every k in 1..points.size { not hides_outage(history, points[k - 1], points[k]) }
}

pub fn Goal.is_met_by(self, curve: Curve) -> Bool {
  curve.error <= @tolerance() and curve.points.all(point => point.link is not :patchy)
}
