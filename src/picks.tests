import ./curve { Link }
import ./samples { Step, history_from, history_of }

fn flat_with(spikes: [(Int, Int)], size: Int) -> History {
  heights = Map.of_pairs(spikes)
  history_of(List.filled_by(size, at => (at, heights.get(at) else 0)))
}

test "a straight line needs only its ends" {
  picks = Picks.new(history_of([(0, 0), (1, 2), (4, 8), (5, 10)]), Map(), 9)
  expect picks.is_complete and picks.count() == 0 and picks.chosen(0) == [0, 3]
}

test "no readings need no points, and one needs one" {
  expect Picks.new(history_of([]), Map(), 9).chosen(0).is_empty()
  expect Picks.new(history_of([(5, 5)]), Map(), 9).chosen(0) == [0]
}

test "the tallest spike goes first, and a flat run isn't sent" {
  picks = Picks.new(flat_with([(20, 5), (70, -900)], 100), Map(), 99)
  expect picks.order[0] == 70
  expect picks.chosen(picks.count()) == [0, 19, 20, 21, 69, 70, 71, 99]
}

test "the longest outage is shown first" {
  times = [0, 1, 2, 30, 31, 32, 90, 91, 92]
  picks = Picks.new(history_of(times.map(at => (at, 7))), Map(), 99)
  expect picks.order == [5, 6, 2, 3] and picks.is_complete
}

test "many outages don't keep a spike waiting" {
  readings = List.filled_by(200, i => (i * 10 + i / 2 * 5, if i == 150 { 999 } else { 0 }))
  expect Picks.new(history_of(readings), Map(), 2).order.has(150)
}

test "a reply doesn't end on a point that made the curve worse" {
  order: List<Size> = [1, 2, 3, 4, 5, 6, 7, 8]
  picks = Picks { required: [], order, errors: [1, 9, 8, 7, 6, 5, 4, 4, 8], is_complete: false }
  expect picks.best_stop(8) == 7
  expect picks.best_stop(1) == 1  // It always gets somewhere.
}

test "a growing wave doesn't take quadratic time" {
  set_time_limit(60s)
  size = 100_000
  history = history_of(List.filled_by(size, at => (at, if at % 2 == 0 { at } else { -at })))
  expect Picks.new(history, Map(), size).count() == size - 2
}

test "picks are new, their errors are the curve's, and they end exact" (
  marked: List<(Step, Bool)>,
) {
  history = history_from(marked.map(((step, _)) => step))
  var held: Held = Map()
  for i, (_, is_held) in marked {
    if is_held { held[history.readings[i].at] = :line }
  }

  picks = Picks.new(history, held, marked.size)
  for count in 0..=picks.count() {
    curve = history.curve(picks.chosen(count))
    expect Set.of(picks.chosen(count)).size == picks.chosen(0).size + count
    expect curve.error == picks.errors[count]
    expect held.all((at, _) => curve.points.any(point => point.at == at))
    is_exact = curve.error == 0 and curve.points.all(point => point.link is not :patchy)
    expect is_exact == (count == picks.count())
  }
}

// How far the reading at `i` is from the curve through `chosen`, rounded up, and how long an outage
// that the curve hides on either side of it is.
fn needs_at(history: History, chosen: [Size], i: Size) -> (Int, Int) {
  readings = history.readings
  a = readings[chosen.filter(k => k < i).max() else panic("it's inside the curve")]
  b = readings[chosen.filter(k => k > i).min() else panic("it's inside the curve")]
  off = (readings[i].value - a.value) * (b.at - a.at)
    - (b.value - a.value) * (readings[i].at - a.at)
  silence = max(readings[i].at - readings[i - 1].at, readings[i + 1].at - readings[i].at)
  (off.abs().ceil_div(b.at - a.at), if silence > history.max_gap_ms { silence } else { 0 })
}

type FewSteps = List<Step> where it.size <= short_stretch
type Batch = Int where 1 <= it <= 4

test "however picks are split among replies, they alternate between outage and error" (
  steps: FewSteps,
  batches: [Batch; 3],
) {
  history = history_from(steps)
  var chosen = Picks.new(history, Map(), 0).chosen(0), turn = 0
  for reply in 0..steps.size {
    held: Held = Map.of(chosen, i => (Int(history.readings[i].at), Link.line))
    for pick in Picks.new(history, held, batches[reply % 3], earlier: turn).order {
      left = List.filled_by(steps.size, i => i).filter(i => not chosen.has(i))
      worst = left.map(i => needs_at(history, chosen, i).0).max() else 0
      longest = left.map(i => needs_at(history, chosen, i).1).max() else 0
      (distance, outage) = needs_at(history, chosen, pick)
      is_outages_turn = longest > 0 and (turn % 2 == 0 or worst == 0)
      expect if is_outages_turn { outage == longest } else { distance == worst }
      chosen.push(pick)
      turn += 1
    }
  }
}

type RunSize = Int where 1 <= it <= 40
type RunCount = Int where 20 <= it <= 60
type Growth = Int where -1 <= it <= 1

// Runs of readings with outages between them, which each outlast the last by `growth`. `steady`
// readings come before and after those, with no outage.
data Flaky { run_size: RunSize, run_count: RunCount, growth: Growth, steady: [u8; 2], noise: u8 }

fn Flaky.history(self) -> History {
  var readings = List<(Int, Int)>(), at = 0
  flaky_size = @run_size * @run_count
  for i in -Int(@steady[0])..flaky_size + @steady[1] {
    at += if 0 < i < flaky_size and i % @run_size == 0 { 100 + @growth * i / @run_size } else { 1 }
    readings.push((at, i * i % 4_001 % (Int(@noise) + 1)))
  }

  history_of(readings)
}

test "however long a series is, its picks go to outages within `max_error`, and in their turn" (
  flaky: Flaky,
  max_error: u8,
) {
  set_time_limit(120s)
  history = flaky.history()
  picks = Picks.new(history, Map(), history.readings.size, goal: Goal { max_error: Int(max_error) })
  expect picks.is_complete

  var hidden = Set<Int>()
  for i in 1..history.readings.size {
    if history.readings[i].at - history.readings[i - 1].at > 10 { hidden.extend([i - 1, i]) }
  }

  for end in picks.required { hidden.swap_remove(end) }
  for turn, pick in picks.order[..min(picks.count(), 300)] {
    is_within = history.curve(picks.chosen(turn)).error <= max_error
    if is_within or (turn % 2 == 0 and not hidden.is_empty()) { expect hidden.has(pick) }
    hidden.swap_remove(pick)
  }
}

test "many outages don't take quadratic time, whether they're equal, growing or all near one end" {
  set_time_limit(60s)
  (size, growth, flaky_size) = (200_000, each(0, 1), each(200_000, 40_000))
  var readings = List<(Int, Int)>(), at = 0
  for i in 0..size {
    at += if i < flaky_size and i % 2 == 1 { 20 + growth * i } else { 1 }
    readings.push((at, 7))
  }

  expect Picks.new(history_of(readings), Map(), size).is_complete
}
