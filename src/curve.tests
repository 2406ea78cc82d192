import ./reading { first_time, last_time }
import ./samples { Step, expect_faithful, history_from, history_of }

test "the error is measured at each reading's own time, and rounded up" {
  expect history_of([(0, 0), (1, 5), (10, 10)]).curve([0, 2]).error == 4
  expect history_of([(0, 0), (1, 0), (3, 1)]).curve([0, 2]).error == 1
  expect history_of([(0, 0), (1, 2), (3, 6)]).curve([0, 2]).error == 0
}

test "the largest times and values don't overflow" {
  top = 1_000_000_000_000_000
  history = history_of([(first_time, -top), (first_time + 1, top), (last_time, -top)])
  expect history.curve([0, 2]).error == 2 * top
}

test "a silence is an outage only if it's longer than the gap" {
  history = history_of([(0, 0), (10, 0), (21, 0), (22, 0), (40, 0)])
  expect history.curve([0, 1, 2, 4]).points.map(point => point.link)
    == [:line, :outage, :patchy, :line]
}

test "a curve through any readings is described faithfully" (marked: List<(Step, Bool)>) {
  history = history_from(marked.map(((step, _)) => step))
  var chosen = List<Size>()
  for i, (_, is_chosen) in marked {
    if is_chosen or i == 0 or i == marked.size - 1 { chosen.push(i) }
  }

  curve = history.curve(chosen)
  expect_faithful(history, curve.points, curve.error)
}
