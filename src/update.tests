import ./samples { history_of }

test "a first update has every point, and the links that aren't lines" {
  curve = history_of([(0, 5), (1, 6), (30, 7), (31, 8), (60, 9)]).curve([0, 1, 2, 4])
  expect Update.new(Map(), curve)
    == Update { times: [0, 1, 30, 60], values: [5, 6, 7, 9], line: [], outage: [1], patchy: [30] }
}

test "a later update has only the new points, and the links that changed" {
  curve = history_of([(0, 5), (1, 6), (30, 7), (60, 9)]).curve([0, 1, 2, 3])
  held: Held = Map.of_pairs([(0, :patchy), (30, :outage), (60, :line)])
  expect Update.new(held, curve)
    == Update { times: [1], values: [6], line: [0], outage: [1], patchy: [] }
}

test "an update is recorded as its reader takes it" {
  var held: Held = Map.of_pairs([(0, :patchy), (30, :outage), (60, :line)])
  Update { times: [1, 2], values: [6, 7], line: [0], outage: [2], patchy: [] }.apply_to(edit held)
  expect held == Map.of_pairs([(0, :line), (1, :line), (2, :outage), (30, :outage), (60, :line)])
}
