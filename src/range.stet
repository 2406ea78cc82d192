// The part of a window that a reader zooms in on.
import ./curve { History, Point, are_at, error_is_least, is_in_order, is_near, is_within }
import ./reading { Time, first_time, last_time }

// `from` and `to` are both included.
pub data Range { from: Time, to: Time } where from <= to

pub const all_time = Range { from: first_time, to: last_time }

// The positions of the edge readings: the last at or before the range, and the first at or after
// it. Where there's none, the history's end stands in.
pub fn Range.edges(self, history: History) -> (Size, Size) {
  require not history.readings.is_empty()
  claim result.0 < history.readings.size and result.1 < history.readings.size
  claim if history.readings[0].at <= @from {
    @is_edge(history, result.0) and history.readings[result.0].at <= @from
  } else {
    result.0 == 0
  }

  claim if history.readings[history.readings.size - 1].at >= @to {
    @is_edge(history, result.1) and history.readings[result.1].at >= @to
  } else {
    result.1 == history.readings.size - 1
  }

  claim every i in 0..history.readings.size {
    if @is_edge(history, i) { i == result.0 or i == result.1 }
  }

  through_from = history.readings.partition_point(reading => reading.at <= @from)
  before_to = history.readings.partition_point(reading => reading.at < @to)
  (max(through_from - 1, 0), min(before_to, history.readings.size - 1))
}

pub spec fn Range.is_edge(self, history: History, i: Int) -> Bool {
  readings = history.readings
  0 <= i < readings.size
    and ((readings[i].at <= @from and (i == readings.size - 1 or readings[i + 1].at > @from))
      or (readings[i].at >= @to and (i == 0 or readings[i - 1].at < @to)))
}

pub spec fn Range.has_edges_in(self, history: History, chosen: [Size]) -> Bool {
  every i in 0..history.readings.size {
    if @is_edge(history, i) { chosen.has(i) }
  }
}

pub spec fn Range.has_edges_on(self, history: History, points: [Point]) -> Bool {
  every i, reading in history.readings {
    if @is_edge(history, i) {
      any point in points { point.at == reading.at }
    }
  }
}

// On a curve that has the edge readings, whether the link from `start` to `end` lies between them.
pub fn Range.overlaps(self, start: Time, end: Time) -> Bool { start < @to and @from < end }

// Whether no reading in the range is farther than `error` from the curve through `points`.
pub spec fn Range.is_close(self, history: History, points: [Point], error: Int) -> Bool {
  every k in 1..points.size { @is_within(history, points[k - 1], points[k], error) }
}

pub spec fn Range.is_least_error(self, history: History, points: [Point], error: Int) -> Bool {
  error >= 0
    and @is_close(history, points, error)
    and (error == 0 or not @is_close(history, points, error - 1))
}

pub spec fn Range.is_within(self, history: History, a: Point, b: Point, error: Int) -> Bool {
  opaque
  every reading in history.readings {
    if a.at <= reading.at <= b.at and @from <= reading.at <= @to {
      is_near(reading, a.reading(), b.reading(), error)
    }
  }
}

// The worst error in the range, of the curve through `points`, whose positions are `chosen`.
pub fn Range.error(self, history: History, chosen: [Size], points: [Point]) -> Int {
  proved require are_at(points, history, chosen) and @has_edges_in(history, chosen)
  claim @is_least_error(history, points, result)

  var error = 0
  for k in 1..chosen.size {
    invariant every j in 1..k { @link_error(history, chosen[j - 1], chosen[j]) <= error }
    invariant error == 0
      or any j in 1..k { @link_error(history, chosen[j - 1], chosen[j]) == error }

    error = max(error, @link_error(history, chosen[k - 1], chosen[k]))
  }

  prove every k in 1..chosen.size { @is_within(history, points[k - 1], points[k], error) } by {
    link_error_is_least(self, history, chosen, points, k, error)
  }

  prove every k in 1..chosen.size {
    if error > 0 and @link_error(history, chosen[k - 1], chosen[k]) == error {
      not @is_within(history, points[k - 1], points[k], error - 1)
    }
  } by {
    link_error_is_least(self, history, chosen, points, k, max(error - 1, 0))
  }

  error
}

fn Range.link_error(self, history: History, from: Size, to: Size) -> Int {
  require from < to < history.readings.size

  if not @overlaps(history.readings[from].at, history.readings[to].at) { return 0 }
  history.error_between(from, to)
}

// Since the edge readings are on the curve, the readings that a link leaves out are all in the
// range if it overlaps that, and otherwise none of them is.
proof fn link_error_is_least(
  range: Range,
  history: History,
  chosen: [Size],
  points: [Point],
  k: Int,
  error: Int,
) {
  require are_at(points, history, chosen), range.has_edges_in(history, chosen)
  require 1 <= k < chosen.size, error >= 0
  claim range.is_within(history, points[k - 1], points[k], error)
    == (range.link_error(history, chosen[k - 1], chosen[k]) <= error)

  (from, to, a, b) = (chosen[k - 1], chosen[k], points[k - 1], points[k])
  if range.overlaps(a.at, b.at) {
    stays_inside(range, history, from, to)
    error_is_least(history, from, to, a, b, error)
  }
}

proof fn stays_inside(range: Range, history: History, from: Size, to: Size) {
  require from < to < history.readings.size
  require range.overlaps(history.readings[from].at, history.readings[to].at)
  require every i in from + 1..to { not range.is_edge(history, i) }
  claim every i in from + 1..to { range.from < history.readings[i].at < range.to }

  // A reading outside the range would put one of these inside the link.
  _ = range.edges(history)
}

pub proof fn close_from_least(
  range: Range,
  history: History,
  points: [Point],
  least: Int,
  error: Int,
) {
  require is_in_order(points), range.is_least_error(history, points, least), error >= 0
  claim range.is_close(history, points, error) == (least <= error)
}
