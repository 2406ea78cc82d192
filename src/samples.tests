// Histories for tests, and a plain check of a curve that's written from SPEC.md's words.
import json
import random
import ./curve { History, Link, Point }
import ./reading { Reading }
import ./update { Held }

pub fn history_of(readings: [(Int, Int)], max_gap_ms: Int = 10) -> History {
  var history = History.new(max_gap_ms)
  for (at, value) in readings { history.push(Reading { at, value }) }
  history
}

// A generated reading, by how long it comes after the one before. Over 10 ms is an outage.
type Pause = Int where 1 <= it <= 13
pub data Step { pause: Pause, value: i16 }

pub fn history_from(steps: [Step], max_gap_ms: Int = 10) -> History {
  var history = History.new(max_gap_ms), at = -20
  for step in steps {
    at += step.pause
    history.push(Reading { at, value: step.value })
  }

  history
}

pub fn expect_faithful(history: History, points: [Point], error: Int) {
  readings = history.readings
  expect points.first()?.at == readings.first()?.at and points.last()?.at == readings.last()?.at
  for point in points {
    expect readings.has(Reading { at: point.at, value: point.value })
  }

  var worst = 0.0
  for k in 1..points.size {
    (a, b) = (points[k - 1], points[k])
    inside = readings.filter(reading => a.at <= reading.at <= b.at)
    var outages = 0
    for i, reading in inside {
      drawn = F64(a.value) + F64(b.value - a.value) * F64(reading.at - a.at) / F64(b.at - a.at)
      worst = max(worst, (F64(reading.value) - drawn).abs())
      if i > 0 and reading.at - inside[i - 1].at > history.max_gap_ms { outages += 1 }
    }

    expect a.link == if outages == 0 { :line } else if inside.size == 2 { :outage } else { :patchy }
  }

  // The error is the true one, rounded up. The margin is for this check's floats.
  expect worst - 1e-6 <= F64(error) < worst + 1.0 + 1e-6
}

// Reads a list as README.md tells a reader to.
pub fn unpack(packed: [Int]) -> List<Int> {
  var numbers = List<Int>(), total = 0
  for step in packed[1..] {
    total += step
    numbers.push(total * packed[0])
  }

  numbers
}

// A random walk, with a reading every 5 ms and an outage after every `run` of them.
pub fn wandering(size: Size, seed: Int, run: Int = 1_000_000) -> History {
  var history = History.new(10), rng = random.new(seed), value = 0
  for i in 0..size {
    value += rng.below(201) - 100
    history.push(Reading { at: i * 5 + i / run * 100, value })
  }

  history
}

// What a reader knows of one series, kept as README.md tells them to.
pub data Drawing { points: Map<Int, Point> = Map(), error: Int = 0, is_done: Bool = false }

pub fn Drawing.apply(edit self, part: json.Node) {
  (times, values) = (unpacked(part, "times"), unpacked(part, "values"))
  expect times.size == values.size
  for i, at in times {
    expect not @points.has(at)
    @points[at] = Point { at, value: values[i], link: :line }
  }

  for link in Link.all {
    for at in unpacked(part, link.name) { @points[at].link = link }
  }

  @error = part.at("error").int()
  @is_done = part.at("done").bool()
}

pub fn Drawing.held(self) -> Held {
  Map.of(@points.values(), point => (Int(point.at), point.link))
}

pub fn unpacked(part: json.Node, name: Str) -> List<Int> {
  if part.at(name).has_value() { unpack(part.at(name).decode<List<Int>>()) } else { [] }
}

pub fn Drawing.expect_faithful_to(self, history: History) {
  expect_faithful(history, @points.values().sorted_by(point => point.at), @error)
  expect @is_done == (@error == 0 and @points.all((_, point) => point.link is not :patchy))
}

// A reading every minute, with values that jump about so that nearly every one is needed.
pub fn squares(size: Size) -> History {
  readings = List.filled_by(size, i => (1_798_761_600_000 + 60_000 * i, i * i % 4_001 * 100_000))
  history_of(readings, max_gap_ms: 90_000)
}
