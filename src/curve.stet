// A curve through some of a series' readings, and what can honestly be said about it. Nothing here
// chooses the readings, so the claims hold whichever ones are chosen.
import ./reading { Reading, Time, Value }

// One series' readings in the window that a reader asked for.
pub type History { pub readonly readings: List<Reading>, pub readonly max_gap_ms: Int }
  claim every i in 0..@readings.size {
    every j in i + 1..@readings.size { @readings[i].at < @readings[j].at }
  }

pub fn History.new(max_gap_ms: Int) -> History { History { readings: [], max_gap_ms } }

pub fn History.push(edit self, reading: Reading) {
  require @readings.is_empty() or @readings[@readings.size - 1].at < reading.at

  @readings.push(reading)
}

// What lies between one point of a curve and the next:
// - `line`: readings with no outage among them
// - `outage`: one outage, and no readings
// - `patchy`: both outages and readings, which more points would tell apart
pub type Link = line | outage | patchy

// The last point's link is always `line`, and leads nowhere.
pub data Point { at: Time, value: Value, link: Link }
pub data Curve { points: List<Point>, error: Int }

// Whether `reading` is within `error` of the straight line from `a` to `b`, at the reading's time.
// Both sides are multiplied by the line's duration, so that nothing is rounded.
spec fn is_near(reading: Reading, a: Reading, b: Reading, error: Int) -> Bool {
  opaque
  duration = b.at - a.at
  height = a.value * duration + (b.value - a.value) * (reading.at - a.at)
  height - error * duration <= reading.value * duration <= height + error * duration
}

spec fn is_outage_after(history: History, i: Int) -> Bool {
  0 <= i < history.readings.size - 1
    and history.readings[i + 1].at - history.readings[i].at > history.max_gap_ms
}

// How far `reading` is from the line from `a` to `b`, times the line's duration.
pub fn scaled_distance(reading: Reading, a: Reading, b: Reading) -> i128 {
  across = i128(reading.value - a.value) * (b.at - a.at)
  along = i128(b.value - a.value) * (reading.at - a.at)
  max(across - along, along - across)
}

// The worst error of a straight line between two readings, rounded up to a millionth.
pub fn History.error_between(self, from: Size, to: Size) -> Int {
  require from < to < @readings.size
  claim result >= 0
  claim every i in from..=to {
    is_near(@readings[i], @readings[from], @readings[to], result)
  }

  // It's no larger than it has to be.
  claim result == 0 or any i in from..=to {
    not is_near(@readings[i], @readings[from], @readings[to], result - 1)
  }

  (a, b) = (@readings[from], @readings[to])
  var worst: i128 = 0
  for i in from + 1..to { worst = max(worst, scaled_distance(@readings[i], a, b)) }

  duration = b.at - a.at
  Int((worst + duration - 1) / duration)
}

// The time from one reading to the next.
pub fn History.gap_after(self, i: Size) -> Int { @readings[i + 1].at - @readings[i].at }

pub fn History.link_between(self, from: Size, to: Size) -> Link {
  require from < to < @readings.size
  claim (result is :line) == every i in from..to { not is_outage_after(self, i) }
  claim (result is :outage) == (to == from + 1 and is_outage_after(self, from))

  for i in from..to {
    if @gap_after(i) > @max_gap_ms {
      return if to == from + 1 { :outage } else { :patchy }
    }
  }

  :line
}

spec fn Point.reading(self) -> Reading { Reading { at: @at, value: @value } }

// Whether the stretch of a curve from `a` to `b` tells the truth about the readings under it.
spec fn is_true_stretch(history: History, a: Point, b: Point, error: Int) -> Bool {
  opaque
  a.at < b.at and every i, reading in history.readings {
    if a.at <= reading.at <= b.at { is_near(reading, a.reading(), b.reading(), error) }
      and if a.at <= reading.at < b.at and is_outage_after(history, i) { a.link is not :line }
      and if a.at < reading.at < b.at { a.link is not :outage }
  }
}

// What a reader relies on. The points are real readings, and they span all of the readings. None of
// those is farther from the curve than its error, no line crosses an outage, and no reading is
// hidden in what's shown as an outage.
pub spec fn is_faithful(history: History, curve: Curve) -> Bool {
  opaque
  points = curve.points
  (every point in points { history.readings.has(point.reading()) })
    and (every reading in history.readings {
      points.size > 0 and points[0].at <= reading.at <= points[points.size - 1].at
    })
    and every k in 1..points.size {
      is_true_stretch(history, points[k - 1], points[k], curve.error)
    }
}

// Whether these positions rise from the first of `count` readings to the last.
fn spans(chosen: [Size], count: Size) -> Bool {
  if chosen.is_empty() { return count == 0 }
  chosen[0] == 0
    and chosen[chosen.size - 1] == count - 1
    and (every k in 0..chosen.size { chosen[k] < count })
    and every k in 1..chosen.size { chosen[k - 1] < chosen[k] }
}

// The curve through the readings at the positions in `chosen`.
pub fn History.curve(self, chosen: [Size]) -> Curve {
  require spans(chosen, @readings.size)
  claim is_faithful(self, result)

  var error = 0
  for k in 1..chosen.size {
    invariant every j in 1..k { @error_between(chosen[j - 1], chosen[j]) <= error }

    error = max(error, @error_between(chosen[k - 1], chosen[k]))
  }

  var points = List<Point>()
  for k, from in chosen {
    invariant points.size == k
    invariant every j in 0..k { points[j].reading() == @readings[chosen[j]] }
    invariant every j in 1..min(k + 1, chosen.size) {
      points[j - 1].link == @link_between(chosen[j - 1], chosen[j])
    }

    link = if chosen.get(k + 1) is some(to) { @link_between(from, to) } else { :line }
    points.push(Point { at: @readings[from].at, value: @readings[from].value, link })
  }

  prove every k in 1..points.size { is_true_stretch(self, points[k - 1], points[k], error) } by {
    stretch_is_true(self, chosen[k - 1], chosen[k], points[k - 1], points[k], error)
  }

  Curve { points, error }
}

proof fn stretch_is_true(history: History, from: Size, to: Size, a: Point, b: Point, error: Int) {
  require from < to < history.readings.size
  require a.reading() == history.readings[from], b.reading() == history.readings[to]
  require a.link == history.link_between(from, to), history.error_between(from, to) <= error
  claim is_true_stretch(history, a, b, error)

  readings = history.readings
  prove every i in from..=to { is_near(readings[i], a.reading(), b.reading(), error) } by {
    still_near(readings[i], a.reading(), b.reading(), history.error_between(from, to), error)
  }
}

proof fn still_near(reading: Reading, a: Reading, b: Reading, error: Int, larger: Int) {
  require a.at < b.at, error <= larger, is_near(reading, a, b, error)
  claim is_near(reading, a, b, larger)
}
