// Drawn chains, with a plain model of what the base has stored.
import server/scenarios { Reply }
import ../curve { History }
import ../samples { Drawing, history_of }
import ./client {
  Body, add_series, ask_with, follow, follow_with, insist, post_history, restart, set_up,
}

pub type Which = air | wind
pub type Tick = Int where 0 <= it <= 60
pub type ShortGap = Int where 1 <= it <= 12
pub type Extra = Int where 0 <= it <= 60

// `lose` is a follow-up whose reply doesn't arrive.
pub type Action = measure(Which, Tick) | set_gap(Which, ShortGap) | refine(Extra) | lose | crash

pub type Actions = List<Action> where it.size <= 12

// What the base has stored of one series.
pub data Model { times: Set<Int>, max_gap_ms: Int = 10 }

// These take many digits, so that the smallest budget holds only a point or two.
fn value_at(at: Int) -> Int { at * at % 23 * 9_999_999_999_977 }

pub fn Model.history(self, from: Int = 0, to: Int = 60) -> History {
  times = @times.keys().filter(at => from <= at <= to).sorted()
  history_of(times.map(at => (at, value_at(at))), @max_gap_ms)
}

// Each series starts with those of these times that aren't after its item of `stored_until`.
pub const first_times: List<Int> = [3, 8, 9, 24, 25, 30, 47, 52]

// A chain of two series: what the base has of each, what the reader has, and their last reply.
pub data Trial { names: List<Text>, models: List<Model>, drawings: List<Drawing>, reply: Reply }

// Sets up the series, and reads the first reply. Long names leave little of a budget for points.
pub fn Trial.begin(name_size: Int, first: Body, stored_until: [Tick; 2] = [60, 60]) -> Trial {
  names = Which.all.map(which => which.name.pad_end(name_size, '_'))
  models = stored_until.map(until => Model { times: Set.of(first_times.filter(at => at <= until)) })
  for i, name in names { add_series(name, models[i].history()) }

  reply = insist(512, budget => ask_with(Body { ..first, series: names, budget })).1
  var drawings = List.filled(2, Drawing {})
  for i, edit drawing in drawings { drawing.read(reply, i) }
  Trial { names, models, drawings, reply }
}

// Does any action but `refine`, which is left to the caller.
pub fn Trial.disturb(edit self, action: Action) {
  match action {
    :measure(which, at) => {
      @models[Int(which)].times.add(at)
      post_history(@names[Int(which)], @models[Int(which)].history(at, at))
    }
    :set_gap(which, max_gap_ms) => {
      @models[Int(which)].max_gap_ms = max_gap_ms
      _ = set_up(@names[Int(which)], max_gap_ms: max_gap_ms)
    }
    :refine(_) => {}
    :lose => expect follow(@reply, 700).status() == 200
    :crash => restart()
  }
}

// Gets the next reply, which is left to the caller to read. Returns the budget that it took.
pub fn Trial.follow(edit self, asked: Body, extra: Extra) -> Int {
  (paid, next) = insist(512 + extra, budget => follow_with(@reply, Body { ..asked, budget }))
  @reply = next
  paid
}

pub fn positions_of(listed: (Which, Which)?) -> List<Int> {
  listed.map(((a, b)) => Set.of([Int(a), Int(b)]).keys()) else [0, 1]
}
