// A curve through some of a series' readings, and what can honestly be said about it. Nothing here
// chooses the readings, so the claims hold whichever ones are chosen.
import ./reading { Reading, Time, Value }

// One series' readings in the window that a reader asked for.
pub type History { pub readonly readings: List<Reading>, pub readonly max_gap_ms: Int }
  claim every i in 0..@readings.size {
    every j in i + 1..@readings.size { @readings[i].at < @readings[j].at }
  }

pub fn History.new(max_gap_ms: Int) -> History { History { readings: [], max_gap_ms } }

pub fn History.push(edit self, reading: Reading) {
  require @readings.is_empty() or @readings[@readings.size - 1].at < reading.at
  claim @readings == old @readings + [reading] and @max_gap_ms == old @max_gap_ms

  @readings.push(reading)
}

pub fn History.shrink_to_fit(edit self) {
  claim identical(self, old self)

  @readings.shrink_to_fit()
}

// What lies between one point of a curve and the next:
// - `line`: readings with no outage among them
// - `outage`: one outage, and no readings
// - `patchy`: both outages and readings, which more points would tell apart
pub type Link = line | outage | patchy

// The last point's link is always `line`, and leads nowhere.
pub data Point { at: Time, value: Value, link: Link }
pub data Curve { points: List<Point>, error: Int }

// Whether `reading` is within `error` of the straight line from `a` to `b`, at the reading's time.
// Both sides are multiplied by the line's duration, so that nothing is rounded.
pub spec fn is_near(reading: Reading, a: Reading, b: Reading, error: Int) -> Bool {
  opaque
  duration = b.at - a.at
  height = a.value * duration + (b.value - a.value) * (reading.at - a.at)
  height - error * duration <= reading.value * duration <= height + error * duration
}

spec fn is_outage_after(history: History, i: Int) -> Bool {
  0 <= i < history.readings.size - 1
    and history.readings[i + 1].at - history.readings[i].at > history.max_gap_ms
}

// How far `reading` is from the line from `a` to `b`, times the line's duration.
pub fn scaled_distance(reading: Reading, a: Reading, b: Reading) -> i128 {
  across = i128(reading.value - a.value) * (b.at - a.at)
  along = i128(b.value - a.value) * (reading.at - a.at)
  max(across - along, along - across)
}

// The worst error of a straight line between two readings, rounded up to a millionth.
pub fn History.error_between(self, from: Size, to: Size) -> Int {
  require from < to < @readings.size
  claim result >= 0
  claim every i in from..=to {
    is_near(@readings[i], @readings[from], @readings[to], result)
  }

  // It's no larger than it has to be.
  claim result == 0 or any i in from..=to {
    not is_near(@readings[i], @readings[from], @readings[to], result - 1)
  }

  (a, b) = (@readings[from], @readings[to])
  var worst: i128 = 0
  for i in from + 1..to { worst = max(worst, scaled_distance(@readings[i], a, b)) }

  duration = b.at - a.at
  Int((worst + duration - 1) / duration)
}

// The time from one reading to the next.
pub fn History.gap_after(self, i: Size) -> Int { @readings[i + 1].at - @readings[i].at }

pub fn History.link_between(self, from: Size, to: Size) -> Link {
  require from < to < @readings.size
  claim (result is :line) == every i in from..to { not is_outage_after(self, i) }
  claim (result is :outage) == (to == from + 1 and is_outage_after(self, from))

  for i in from..to {
    if @gap_after(i) > @max_gap_ms {
      return if to == from + 1 { :outage } else { :patchy }
    }
  }

  :line
}

pub spec fn Point.reading(self) -> Reading { Reading { at: @at, value: @value } }

spec fn has_outage_between(history: History, a: Point, b: Point) -> Bool {
  any i, reading in history.readings { a.at <= reading.at < b.at and is_outage_after(history, i) }
}

spec fn has_reading_between(history: History, a: Point, b: Point) -> Bool {
  any reading in history.readings { a.at < reading.at < b.at }
}

// Whether there's an outage between `a` and `b` that more points would place more exactly.
pub spec fn hides_outage(history: History, a: Point, b: Point) -> Bool {
  has_outage_between(history, a, b) and has_reading_between(history, a, b)
}

// Whether every reading from `a` to `b` is within `error` of the straight line between them.
pub spec fn is_within(history: History, a: Point, b: Point, error: Int) -> Bool {
  opaque
  every reading in history.readings {
    if a.at <= reading.at <= b.at { is_near(reading, a.reading(), b.reading(), error) }
  }
}

// Whether `a` has the one link that describes what lies between it and `b`.
spec fn has_true_link(history: History, a: Point, b: Point) -> Bool {
  opaque
  match a.link {
    :line => not has_outage_between(history, a, b)
    :outage => has_outage_between(history, a, b) and not has_reading_between(history, a, b)
    :patchy => has_outage_between(history, a, b) and has_reading_between(history, a, b)
  }
}

// Whether no reading is farther than `error` from the curve through `points`.
pub spec fn is_close(history: History, points: [Point], error: Int) -> Bool {
  every k in 1..points.size { is_within(history, points[k - 1], points[k], error) }
}

pub spec fn is_in_order(points: [Point]) -> Bool {
  every j in 0..points.size {
    every i in 0..j { points[i].at < points[j].at }
  }
}

// What a reader relies on. The points are real readings in order of time, and they span all of the
// readings. Each link is the true one, and the error is the least that no reading is beyond.
pub spec fn is_faithful(history: History, curve: Curve) -> Bool {
  opaque
  Curve { points, error } = curve
  (every point in points { history.readings.has(point.reading()) })
    and is_in_order(points)
    and (every reading in history.readings {
      points.size > 0 and points[0].at <= reading.at <= points[points.size - 1].at
    })
    and (every k in 1..points.size { has_true_link(history, points[k - 1], points[k]) })
    and (points.size == 0 or points[points.size - 1].link is :line)
    and error >= 0
    and is_close(history, points, error)
    and (error == 0 or not is_close(history, points, error - 1))
}

// Whether more points would tell a reader nothing: every reading lies on the curve, and no stretch
// has both an outage and a reading. This looks at the readings, and not at the links or the error.
pub spec fn leaves_nothing_out(history: History, points: [Point]) -> Bool {
  opaque
  is_close(history, points, 0)
    and every k in 1..points.size { not hides_outage(history, points[k - 1], points[k]) }
}

pub fn Curve.is_exact(self) -> Bool {
  @error == 0 and @points.all(point => point.link is not :patchy)
}

// Whether these positions rise from the first of `count` readings to the last.
pub spec fn spans(chosen: [Size], count: Int) -> Bool {
  if chosen.size == 0 { return count == 0 }
  chosen[0] == 0
    and chosen[chosen.size - 1] == count - 1
    and (every k in 0..chosen.size { chosen[k] < count })
    and every k in 1..chosen.size { chosen[k - 1] < chosen[k] }
}

// Whether two readings say all there is to say about those between them, to within `error`.
pub spec fn is_settled(history: History, from: Int, to: Int, error: Int) -> Bool {
  opaque
  readings = history.readings
  0 <= from < to < readings.size
    and (every i in from..=to { is_near(readings[i], readings[from], readings[to], error) })
    and (to == from + 1 or every i in from..to { not is_outage_after(history, i) })
}

spec fn are_settled(history: History, chosen: [Size]) -> Bool {
  every k in 1..chosen.size { is_settled(history, chosen[k - 1], chosen[k], 0) }
}

// Whether `points` are the readings at the positions in `chosen`, which span the history.
pub spec fn are_at(points: [Point], history: History, chosen: [Size]) -> Bool {
  spans(chosen, history.readings.size)
    and points.size == chosen.size
    and every k in 0..chosen.size { points[k].reading() == history.readings[chosen[k]] }
}

// The curve through the readings at the positions in `chosen`.
pub fn History.curve(self, chosen: [Size]) -> Curve {
  proved require spans(chosen, @readings.size)
  claim is_faithful(self, result)
  claim if are_settled(self, chosen) { result.is_exact() }
  claim result.points.size == chosen.size
  claim every k in 0..chosen.size { result.points[k].reading() == @readings[chosen[k]] }
  claim result.is_exact() == leaves_nothing_out(self, result.points) by {
    exact_leaves_nothing_out(self, result)
  }

  var error = 0
  for k in 1..chosen.size {
    invariant every j in 1..k { @error_between(chosen[j - 1], chosen[j]) <= error }
    invariant error == 0 or any j in 1..k { @error_between(chosen[j - 1], chosen[j]) == error }

    error = max(error, @error_between(chosen[k - 1], chosen[k]))
  }

  var points = List<Point>()
  points.reserve(chosen.size)
  for k, from in chosen {
    invariant points.size == k
    invariant every j in 0..k { points[j].reading() == @readings[chosen[j]] }

    // The last point's link leads nowhere.
    invariant k == 0 or k < chosen.size or points[k - 1].link is :line

    link = if chosen.get(k + 1) is some(to) { @link_between(from, to) } else { :line }
    points.push(Point { at: @readings[from].at, value: @readings[from].value, link })
  }

  prove every k in 1..points.size { has_true_link(self, points[k - 1], points[k]) }

  prove is_close(self, points, error) by {
    prove every k in 1..points.size { is_within(self, points[k - 1], points[k], error) } by {
      error_is_least(self, chosen[k - 1], chosen[k], points[k - 1], points[k], error)
    }
  }

  prove every k in 1..points.size {
    if error > 0 and @error_between(chosen[k - 1], chosen[k]) == error {
      not is_within(self, points[k - 1], points[k], error - 1)
    }
  }

  Curve { points, error }
}

pub proof fn error_is_least(
  history: History,
  from: Size,
  to: Size,
  a: Point,
  b: Point,
  error: Int,
) {
  require from < to < history.readings.size, error >= 0
  require a.reading() == history.readings[from], b.reading() == history.readings[to]
  claim is_within(history, a, b, error) == (history.error_between(from, to) <= error)

  (readings, least) = (history.readings, history.error_between(from, to))
  if least <= error {
    prove every i in from..=to { is_near(readings[i], a.reading(), b.reading(), error) }
  }
}

pub proof fn exact_leaves_nothing_out(history: History, curve: Curve) {
  require is_faithful(history, curve)
  claim curve.is_exact() == leaves_nothing_out(history, curve.points)

  Curve { points, error } = curve
  if error > 0 and is_close(history, points, 0) {
    prove every k in 1..points.size { is_within(history, points[k - 1], points[k], error - 1) } by {
      still_within(history, points[k - 1], points[k], 0, error - 1)
    }
  }
}

proof fn still_within(history: History, a: Point, b: Point, error: Int, larger: Int) {
  require a.at < b.at, error <= larger, is_within(history, a, b, error)
  claim is_within(history, a, b, larger)
}
