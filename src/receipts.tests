import ./curve { History }
import ./goal { Goal }
import ./part { Part, Source }
import ./samples { history_of }

const window = Window { series: ["air"], from: 0, to: 9 }
const wide = Window { ..window, series: List.filled_by(64, i => "{i}".pad_end(64, '_')) }

fn add_at(edit state: State, reader: Str, cursor: Str, earlier: Text?, after: Duration) {
  tx = saved_state.fake_tx(reader, Moment.epoch() + after)
  add(edit state, tx, cursor, window, earlier, Reply { parts: [], body: "", served: [] })
}

test "an expired cursor is refused even if its receipt hasn't been removed yet" {
  var state = State {}
  add_at(edit state, "ann", "a", none, 0s)
  add_at(edit state, "ann", "b", "a", 719h)
  expect add_at(edit state, "ann", "c", "b", 720h) fails error.Error { status: 404, .. }
}

test "one reader's quota doesn't affect another" {
  var state = State {}
  add_at(edit state, "ann", "a", none, 0s)
  expect state.receipts.update("a", receipt => { receipt.size = quota })
  expect add_at(edit state, "ann", "b", none, 0s) fails error.Error { status: 507, .. }
  add_at(edit state, "bo", "c", none, 0s)
}

test "a chain goes on from receipts that have no record of what each series had" {
  var state = State {}
  add_at(edit state, "ann", "a", none, 0s)
  expect chain_to(state, "ann", "a", [0], []).holdings == [Holding {}]

  served: List<Served> = [Served { priority: 2, size: 50, is_done: false, picks: 3, error: 7 }]
  air = Source { name: "air", priority: 2, history: History.new(10) }
  reply = Reply { parts: [Part.new(air, [])], body: "", served }
  add(edit state, saved_state.fake_tx("ann", Moment.epoch()), "b", window, "a", reply)
  expect chain_to(state, "ann", "b", [0], []).holdings == [Holding { error: 7, picks: 3 }]
}

test "a reply that lists one series counts all of its chain's names toward the quota" {
  var state = State {}
  one = Source { name: wide.series[5], priority: 1, history: History.new(10) }
  reply = Reply.new([one], "a", 512)
  add(edit state, saved_state.fake_tx("ann", Moment.epoch()), "a", wide, none, reply)
  expect quota_used(state, "ann") >= reply.body.size + 64 * 64
}

test "a brief reply counts the series that it skips toward the quota" {
  var state = State {}
  sources = wide.series.map(name => {
    Source { name, priority: 1, history: History.new(10), is_brief: true }
  })

  reply = Reply.new(sources, "a", 512)
  add(edit state, saved_state.fake_tx("ann", Moment.epoch()), "a", wide, none, reply)
  expect reply.body == `{"cursor":"a","series":[]}` and quota_used(state, "ann") >= 64 * 64
}

// A series whose reply has just its two ends, and so an error of `height`.
fn spike(name: Str, height: Int) -> Source {
  history = history_of([(0, 0), (1, height), (2, 0)])
  Source { name, priority: 1, history, goal: Goal { max_error: height } }
}

test "a chain remembers each series' error from the last reply that had it" {
  var state = State {}
  both = Window { ..window, series: ["air", "wind"] }
  tx = saved_state.fake_tx("ann", Moment.epoch())
  add(edit state, tx, "a", both, none, Reply.new([spike("air", 5), spike("wind", 7)], "a", 512))
  add(edit state, tx, "b", both, "a", Reply.new([spike("wind", 9)], "b", 512))
  expect chain_to(state, "ann", "b", [1, 0], []).holdings.map(holding => holding.error) == [9, 5]
}
