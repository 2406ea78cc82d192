// These tests break each rule in `State.rules` on purpose, since the routes never do.

const air = Series { unit: "C", instrument: "mast", max_gap_ms: 60_000, priority: 1 }

// Returns whether the rules let this caller make the edit, in a State that has the series "air".
fn is_allowed(user: Str, role: Int, make_edit: fn(edit State)) -> Bool {
  var before = State {}
  before.series.put("air", air)
  var after = copy before, tx = saved_state.fake_tx(user, Moment.epoch(), role)
  make_edit(edit after)
  saved_state.run_rules(before, after, edit tx)
  tx.broken_rule is none
}

test "only a manager sets up a series" {
  urgent = Series { ..air, priority: 9 }
  name = each("air", "wind")
  expect is_allowed("boss", access.manager_role, state => state.series.put(name, urgent))
  expect not is_allowed("mast", 0, state => state.series.put(name, urgent))
}
