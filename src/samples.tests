// Histories for tests, and a plain check of a curve that's written from SPEC.md's words.
import json
import random
import server/scenarios
import ./curve { History, Link, Point }
import ./goal { Goal }
import ./holding { Holding }
import ./ledger { Ledger }
import ./part { Source }
import ./reading { Reading }
import ./reply { Reply }
import ./state { Served }

pub fn history_of(readings: [(Int, Int)], max_gap_ms: Int = 10) -> History {
  var history = History.new(max_gap_ms)
  for (at, value) in readings { history.push(Reading { at, value }) }
  history
}

// A generated reading, by how long it comes after the one before. Over 10 ms is an outage.
type Pause = Int where 1 <= it <= 13
pub data Step { pause: Pause, value: i16 }

pub fn history_from(steps: [Step], max_gap_ms: Int = 10) -> History {
  var history = History.new(max_gap_ms), at = -20
  for step in steps {
    at += step.pause
    history.push(Reading { at, value: step.value })
  }

  history
}

pub fn expect_faithful(history: History, points: [Point], error: Int) {
  readings = history.readings
  expect points.first()?.at == readings.first()?.at and points.last()?.at == readings.last()?.at
  for point in points {
    expect readings.has(Reading { at: point.at, value: point.value })
  }

  var worst = 0.0
  for k in 1..points.size {
    (a, b) = (points[k - 1], points[k])
    inside = readings.filter(reading => a.at <= reading.at <= b.at)
    var outages = 0
    for i, reading in inside {
      drawn = F64(a.value) + F64(b.value - a.value) * F64(reading.at - a.at) / F64(b.at - a.at)
      worst = max(worst, (F64(reading.value) - drawn).abs())
      if i > 0 and reading.at - inside[i - 1].at > history.max_gap_ms { outages += 1 }
    }

    expect a.link == if outages == 0 { :line } else if inside.size == 2 { :outage } else { :patchy }
  }

  // The error is the true one, rounded up. The margin is for this check's floats.
  expect worst - 1e-6 <= F64(error) < worst + 1.0 + 1e-6
}

// Reads a list as README.md tells a reader to.
pub fn unpack(packed: [Int]) -> List<Int> {
  var numbers = List<Int>(), total = 0
  for step in packed[1..] {
    total += step
    numbers.push(total * packed[0])
  }

  numbers
}

// A random walk, with a reading every 5 ms and an outage after every `run` of them.
pub fn wandering(size: Size, seed: Int, run: Int = 1_000_000) -> History {
  var history = History.new(10), rng = random.new(seed), value = 0
  for i in 0..size {
    value += rng.below(201) - 100
    history.push(Reading { at: i * 5 + i / run * 100, value })
  }

  history
}

// What a reader knows of one series, kept as README.md tells them to.
pub data Drawing { points: Map<Int, Point> = Map(), error: Int = 0, is_done: Bool = false }

pub fn Drawing.apply(edit self, part: json.Node) {
  (times, values) = (unpacked(part, "times"), unpacked(part, "values"))
  expect times.size == values.size
  for i, at in times {
    expect not @points.has(at)
    @points[at] = Point { at, value: values[i], link: :line }
  }

  for link in Link.all {
    for at in unpacked(part, link.name) { @points[at].link = link }
  }

  @error = part.at("error").int()
  @is_done = part.at("done").bool()
}

pub fn Drawing.read(edit self, reply: scenarios.Reply, position: Int = 0) {
  @apply(json.parse(reply.body).at("series").item(position))
}

pub fn Drawing.holding(self) -> Holding {
  Holding { points: Map.of(@points.values(), point => (Int(point.at), point.link)) }
}

pub fn unpacked(part: json.Node, name: Str) -> List<Int> {
  if part.at(name).has_value() { unpack(part.at(name).decode<List<Int>>()) } else { [] }
}

pub fn Drawing.expect_faithful_to(self, history: History) {
  expect_faithful(history, @points.values().sorted_by(point => point.at), @error)
  expect @is_done == (@error == 0 and @points.all((_, point) => point.link is not :patchy))
}

// Takes a part that was asked for with this goal, and checks it by README.md's words on zooming.
// Returns whether the series has enough.
pub fn Drawing.zoom(edit self, part: json.Node, history: History, goal: Goal) -> Bool {
  times = history.readings.map(reading => Int(reading.at))
  (first, last) = (times.first() else 0, times.last() else 0)
  (from, to) = (Int(goal.range?.from else first), Int(goal.range?.to else last))
  low = times.filter(at => at <= from).last() else first
  high = times.filter(at => at >= to).first() else last
  required = times.filter(at => @points.has(at) or [first, low, high, last].has(at))

  @apply(part)
  @expect_faithful_to(history)
  expect required.all(at => @points.has(at))
  picked = @points.keys().filter(at => not required.has(at))
  expect picked.all(at => low < at < high)

  zoomed = Zoomed { from, to, low, high, max_error: goal.max_error else 0 }
  drawn = @points.keys().sorted()
  has_enough = zoomed.has_enough(history, drawn)
  expect part.at("range_error").opt_int() == goal.range.map(_ => zoomed.error(history, drawn))
  expect part.at("enough").opt_bool() == if goal == Goal {} { none } else { some(has_enough) }

  // It didn't have enough before its picks, nor before whichever of them was the last.
  expect picked.is_empty()
    or (not zoomed.has_enough(history, required) and picked.any(pick => {
      not zoomed.has_enough(history, drawn.filter(at => at != pick))
    }))

  has_enough
}

// `low` and `high` are the times of the edge readings.
data Zoomed { from: Int, to: Int, low: Int, high: Int, max_error: Int }

// The worst error in the range, of the curve through the readings at the times in `drawn`.
fn Zoomed.error(self, history: History, drawn: [Int]) -> Int {
  points = history.readings.filter(reading => drawn.has(reading.at))
  var worst = 0
  for k in 1..points.size {
    (a, b) = (points[k - 1], points[k])
    for reading in history.readings.filter(it => max(a.at, @from) <= it.at <= min(b.at, @to)) {
      off = a.value * (b.at - reading.at)
        + b.value * (reading.at - a.at)
        - reading.value * (b.at - a.at)
      worst = max(worst, off.abs().ceil_div(b.at - a.at))
    }
  }

  worst
}

// An outage is hidden unless the readings on both sides of it are drawn.
fn Zoomed.has_enough(self, history: History, drawn: [Int]) -> Bool {
  times = history.readings.map(reading => Int(reading.at)).filter(at => @low <= at <= @high)
  for i in 1..times.size {
    is_shown = drawn.has(times[i - 1]) and drawn.has(times[i])
    if times[i] - times[i - 1] > history.max_gap_ms and not is_shown { return false }
  }

  @error(history, drawn) <= @max_error
}

// The start of 2027.
pub const new_year = 1_798_761_600_000

// A reading every minute, with values that jump about so that nearly every one is needed.
pub fn squares(size: Size, first_at: Int = new_year) -> History {
  readings = List.filled_by(size, i => (first_at + 60_000 * i, i * i % 4_001 * 100_000))
  history_of(readings, max_gap_ms: 90_000)
}

// The ledger of these replies, which are oldest first.
pub fn ledger_of(series_count: Size, past: [List<Served?>]) -> Ledger {
  var ledger = Ledger.new(series_count)
  for reply in past { ledger.record(reply) }
  ledger
}

// A reply with the cursor "c", where no series is owed anything.
pub fn reply_of(sources: [Source], max_size: Int) -> Reply {
  Reply.new(sources, "c", max_size, Ledger.new(sources.size))
}
