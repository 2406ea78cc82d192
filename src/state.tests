// These tests break each rule in `State.rules` on purpose, since the routes never do.

const air = Series { unit: "C", instrument: "mast", max_gap_ms: 60_000, priority: 1 }

const receipt = Receipt {
  reader: "ann",
  window: Window { series: ["air"], from: 0, to: 9 },
  earlier: none,
  updates: [],
  size: 100,
  expires: Moment.epoch() + 1h,
}

// Returns whether the rules let this caller make the edit, in a State that has one reading of
// "air", and none of "snow".
fn is_allowed(user: Str, role: Int, make_edit: fn(edit State)) -> Bool {
  var before = State {}
  for name in ["air", "snow"] { before.series.put(name, air) }
  before.readings.put(("air", 0), 5)
  before.receipts.put("first", receipt)
  var after = copy before, tx = saved_state.fake_tx(user, Moment.epoch(), role)
  make_edit(edit after)
  saved_state.run_rules(before, after, edit tx)
  tx.broken_rule is none
}

test "only a manager sets up a series" {
  urgent = Series { ..air, priority: 9 }
  name = each("air", "wind")
  expect is_allowed("boss", access.manager_role, state => state.series.put(name, urgent))
  expect not is_allowed("mast", 0, state => state.series.put(name, urgent))
}

test "only a series' instrument posts its readings" {
  expect is_allowed("mast", 0, state => state.readings.put(("air", 1), 5))
  expect not is_allowed("buoy", 0, state => state.readings.put(("air", 1), 5))
  expect not is_allowed("mast", 0, state => state.readings.put(("wind", 1), 5))
}

test "a reading is never changed or removed" {
  expect not is_allowed("mast", 0, state => state.readings.put(("air", 0), 6))
  expect not is_allowed("mast", 0, state => state.readings.remove(("air", 0)))
}

test "a reading's unit never changes" {
  (role, relabeled) = (access.manager_role, Series { ..air, unit: each("F", "c") })
  expect not is_allowed("boss", role, state => state.series.put("air", relabeled))
  expect not is_allowed("boss", role, state => state.series.remove("air"))
  expect is_allowed("boss", role, state => state.series.put("snow", relabeled))
}

test "a receipt stays as it is until it expires" {
  expect not is_allowed("", 0, state => state.receipts.remove("first"))
  expect is_allowed("ann", 0, state => state.receipts.put("second", receipt))
  expect not is_allowed("ann", 0, state => {
    state.receipts.put("first", Receipt { ..receipt, earlier: "second" })
  })
}
