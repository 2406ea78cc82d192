// The part of a window that a reader zooms in on.
import ./curve { History, Point, is_near, spans }
import ./reading { Time, first_time, last_time }

// `from` and `to` are both included.
pub data Range { from: Time, to: Time } where from <= to

pub const all_time = Range { from: first_time, to: last_time }

// The positions of the edge readings: the last at or before the range, and the first at or after
// it. Where there's none, the history's end stands in.
pub fn Range.edges(self, history: History) -> (Size, Size) {
  require not history.readings.is_empty()
  claim result.0 < history.readings.size and result.1 < history.readings.size
  claim every i in 0..history.readings.size {
    if @is_edge(history, i) { i == result.0 or i == result.1 }
  }

  through_from = history.readings.partition_point(reading => reading.at <= @from)
  before_to = history.readings.partition_point(reading => reading.at < @to)
  (max(through_from - 1, 0), min(before_to, history.readings.size - 1))
}

pub spec fn Range.is_edge(self, history: History, i: Int) -> Bool {
  readings = history.readings
  0 <= i < readings.size
    and ((readings[i].at <= @from and (i == readings.size - 1 or readings[i + 1].at > @from))
      or (readings[i].at >= @to and (i == 0 or readings[i - 1].at < @to)))
}

pub spec fn Range.has_edges_in(self, history: History, chosen: [Size]) -> Bool {
  every i in 0..history.readings.size {
    if @is_edge(history, i) { chosen.has(i) }
  }
}

// On a curve that has the edge readings, whether the link from `start` to `end` lies between them.
pub fn Range.overlaps(self, start: Time, end: Time) -> Bool { start < @to and @from < end }

// Whether no reading in the range is farther than `error` from the curve through `points`.
pub spec fn Range.is_close(self, history: History, points: [Point], error: Int) -> Bool {
  every k in 1..points.size { @is_within(history, points[k - 1], points[k], error) }
}

pub spec fn Range.is_least_error(self, history: History, points: [Point], error: Int) -> Bool {
  error >= 0
    and @is_close(history, points, error)
    and (error == 0 or not @is_close(history, points, error - 1))
}

spec fn Range.is_within(self, history: History, a: Point, b: Point, error: Int) -> Bool {
  opaque
  every reading in history.readings {
    if a.at <= reading.at <= b.at and @from <= reading.at <= @to {
      is_near(reading, a.reading(), b.reading(), error)
    }
  }
}

// The worst error in the range, of the curve through the readings at the positions in `chosen`.
pub fn Range.error(self, history: History, chosen: [Size]) -> Int {
  proved require spans(chosen, history.readings.size) and @has_edges_in(history, chosen)

  var error = 0
  for k in 1..chosen.size {
    (from, to) = (chosen[k - 1], chosen[k])
    if @overlaps(history.readings[from].at, history.readings[to].at) {
      error = max(error, history.error_between(from, to))
    }
  }

  error
}
