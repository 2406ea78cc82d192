import ./state { Series }

test "a window has both of its ends, only its own series, and a limit on its readings" {
  var state = State {}
  for name in ["a", "a.b", "b"] {
    state.series.put(name, Series { unit: "C", instrument: "mast", max_gap_ms: 9, priority: 1 })
    for at in -3..3 { state.readings.put((name, at), at) }
  }

  window = Window { series: ["b", "a"], from: -2, to: 1 }
  held = List.filled(2, Holding {})
  found = sources(state, window, Focus.new(window), held, limit: 8)
  expect found.map(source => source.name) == ["b", "a"]
  expect found[1].history.readings.map(reading => Int(reading.at)) == [-2, -1, 0, 1]
  expect sources(state, window, Focus.new(window), held, limit: 7) fails error.Error {
    status: 422,
    ..,
  }
}
