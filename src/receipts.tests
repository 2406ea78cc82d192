import ./curve { History }
import ./part { Source }
import ./samples { reply_of }

pub const window = Window { series: ["air"], from: 0, to: 9 }
const wide = Window { ..window, series: List.filled_by(64, i => "{i}".pad_end(64, '_')) }

pub fn add_at(edit state: State, reader: Str, cursor: Str, earlier: Text?, after: Duration) {
  tx = saved_state.fake_tx(reader, Moment.epoch() + after)
  add(edit state, tx, cursor, window, earlier, Reply { parts: [], body: "", served: [] })
}

test "an expired cursor is refused even if its receipt hasn't been removed yet" {
  var state = State {}
  add_at(edit state, "ann", "a", none, 0s)
  add_at(edit state, "ann", "b", "a", 719h)
  expect add_at(edit state, "ann", "c", "b", 720h) fails error.Error { status: 404, .. }
}

test "one reader's quota doesn't affect another" {
  var state = State {}
  add_at(edit state, "ann", "a", none, 0s)
  expect state.receipts.update("a", receipt => { receipt.size = quota })
  expect add_at(edit state, "ann", "b", none, 0s) fails error.Error { status: 507, .. }
  add_at(edit state, "bo", "c", none, 0s)
}

test "a reply that lists one series counts all of its chain's names toward the quota" {
  var state = State {}
  one = Source { name: wide.series[5], priority: 1, history: History.new(10) }
  reply = reply_of([one], 512)
  add(edit state, saved_state.fake_tx("ann", Moment.epoch()), "a", wide, none, reply)
  expect quota_used(state, "ann") >= reply.body.size + 64 * 64
}

test "a brief reply counts the series that it skips toward the quota" {
  var state = State {}
  sources = wide.series.map(name => {
    Source { name, priority: 1, history: History.new(10), is_brief: true }
  })

  reply = reply_of(sources, 512)
  add(edit state, saved_state.fake_tx("ann", Moment.epoch()), "a", wide, none, reply)
  expect reply.body == `{"cursor":"c","series":[]}` and quota_used(state, "ann") >= 64 * 64
}
