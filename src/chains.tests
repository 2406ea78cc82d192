import server/saved_state
import ./curve { History }
import ./goal { Goal }
import ./part { Part, Source }
import ./receipts { add, add_at, window }
import ./reply { Reply }
import ./samples { history_of, reply_of }
import ./state { Window }

test "a chain goes on from receipts that have no record of what each series had" {
  var state = State {}
  add_at(edit state, "ann", "a", none, 0s)
  expect chain_to(state, "ann", "a", [0], []).holdings == [Holding {}]

  served: List<Served> = [Served { priority: 2, size: 50, has_enough: false, picks: 3, error: 7 }]
  air = Source { name: "air", priority: 2, history: History.new(10) }
  reply = Reply { parts: [Part.new(air, [])], body: "", served }
  add(edit state, saved_state.fake_tx("ann", Moment.epoch()), "b", window, "a", reply)
  expect chain_to(state, "ann", "b", [0], []).holdings == [Holding { error: 7, picks: 3 }]
}

// A series whose reply has just its two ends, and so an error of `height`.
fn spike(name: Str, height: Int) -> Source {
  history = history_of([(0, 0), (1, height), (2, 0)])
  Source { name, priority: 1, history, goal: Goal { max_error: height } }
}

test "a chain remembers each series' error from the last reply that had it" {
  var state = State {}
  both = Window { ..window, series: ["air", "wind"] }
  tx = saved_state.fake_tx("ann", Moment.epoch())
  add(edit state, tx, "a", both, none, reply_of([spike("air", 5), spike("wind", 7)], 512))
  add(edit state, tx, "b", both, "a", reply_of([spike("wind", 9)], 512))
  expect chain_to(state, "ann", "b", [1, 0], []).holdings.map(holding => holding.error) == [9, 5]
}
