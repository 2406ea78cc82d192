// Which readings a chain covers, and what becomes of those that are posted after it began.
import tasks
import server/scenarios { Reply }
import ../main { with_server }
import ../samples { Drawing, history_of, new_year, squares }
import ./client {
  Body, add_series, ask, ask_with, brings_a_point, expect_exact, follow, post, post_history,
  restart, set_up, times_in, user,
}
import ./fixtures { begin_squares, last_square, weather }
import ./trial { Action, Actions, Tick, Trial, Which, first_times }

with scenarios

test "a window has just the readings from its start to its end, and may have none" {
  with_server(() => {
    add_series("air", history_of([(0, 1), (5, 2), (10, 7), (15, 4)]))
    add_series("wind", history_of([(20, 1)]))
    reply = user("bo").post("/curves", `{"series":["air","wind"],"from":5,"to":10,"budget":512}`)
    expect reply.json_at("series.0")
      == `{"name":"air","error":0,"done":true,"times":[5,1,1],"values":[1,2,5]}`
    expect reply.json_at("series.1") == `{"name":"wind","error":0,"done":true}`
  })
}

test "a follow-up accounts for readings that came late, and for a shorter gap" {
  with_server(() => {
    add_series("air", history_of([(10, 0), (20, 0), (50, 0), (60, 0)]))
    var drawing = Drawing {}, reply = ask_with(Body { series: ["air"], to: 1_000, budget: 512 })
    drawing.read(reply)
    expect drawing.is_done and drawing.points[20].link is :outage

    all = [(0, 1), (10, 0), (15, 99), (20, 0), (30, 0), (40, 0), (50, 0), (60, 0), (90, 4)]
    for max_gap_ms in [10, 5] {
      add_series("air", history_of(all, max_gap_ms))
      reply = follow(reply, 512)
      drawing.read(reply)
      drawing.expect_faithful_to(history_of(all, max_gap_ms))
    }
  })
}

test "a follow-up at the same time as a batch is true of all of that batch or of none" {
  set_time_limit(120s)
  with_server(() => {
    early = [(10, 0), (20, 5), (50, 0)]
    (before, after) = (history_of(early), history_of([(0, 7)] + early + [(55, 9), (70, 1)]))
    add_series("air", before)
    first = ask_with(Body { series: ["air"], to: 1_000, budget: 512 })
    replies = simulate(only: [], () => tasks.map_index(3, i => {
      if i == 1 {
        post("air", [(70, "1e-6"), (0, "7e-6"), (55, "9e-6")])
      } else {
        follow(first, 512)
      }
    }))

    expect replies[1].status() == 200
    for second in [replies[0], replies[2]] {
      var drawing = Drawing {}
      for reply in [first, second] { drawing.read(reply) }
      drawing.expect_faithful_to(if drawing.points.size == 3 { before } else { after })
      drawing.read(follow(second, 512))
      drawing.expect_faithful_to(after)
    }
  })
}

test "a reading that's posted during a first request is in that reply or outside the window" {
  set_time_limit(120s)
  with_server(() => {
    add_series("air", history_of([(0, 1), (5, 2)]))
    replies = simulate(only: [], () => tasks.map_index(3, i => {
      if i == 1 { post("air", [(9, "7")]) } else { ask(["air"], 512) }
    }))

    expect replies[1].status() == 200
    for first in [replies[0], replies[2]] {
      expect follow(first, 512).json_at("series") == `[{"name":"air","error":0,"done":true}]`
    }
  })
}

// After the first reply, air posts a late reading, wind catches up with it, and both go on.
fn follow_after_catching_up(to: Int?) -> Reply {
  for name in ["air", "wind"] { _ = set_up(name, max_gap_ms: 90_000) }
  _ = post("air", [(0, "1"), (60_000, "1"), (120_000, "1"), (180_000, "1")])
  _ = post("wind", [(0, "2"), (60_000, "2")])
  first = ask_with(Body { series: ["air", "wind"], to })
  expect_exact(first, 2)

  _ = post("air", [(30_000, "4"), (240_000, "7")])
  _ = post("wind", [(120_000, "5"), (180_000, "2"), (240_000, "9")])
  restart()
  follow(first, 2_000)
}

test "with no `to`, every series' window ends at the first reply's last point" {
  with_server(() => {
    second = follow_after_catching_up(to: none)
    expect times_in(second, 0) == [30_000, 60_000] and times_in(second, 1) == [120_000, 180_000]
    expect_exact(second, 2)

    anew = ask(["air", "wind"], 2_000)
    for i in 0..2 { expect times_in(anew, i).last() == 240_000 }
  })
}

test "a `to` in the future is kept, even if it's the last time there is" {
  to = each(1_000_000, 253_402_300_799_999)
  with_server(() => {
    second = follow_after_catching_up(to)
    expect times_in(second, 0) == [30_000, 60_000, 240_000]
    expect times_in(second, 1) == [120_000, 180_000, 240_000]
    expect_exact(second, 2)
  })
}

test "a reading that's dated in the future ends the window of each chain with no `to` that has it" {
  with_server(() => {
    (names, in_2100) = (copy weather[..2], 4_102_444_800_000)
    for name in names { _ = set_up(name, max_gap_ms: 90_000) }
    _ = post("air", [(new_year, "1")])
    _ = post("wind", [(new_year, "2"), (in_2100, "2")])
    both = ask(names, 2_000)
    others = [ask_with(Body { series: names, to: new_year }), ask(["air"], 2_000)]

    _ = post("air", [(new_year + 60_000, "3"), (in_2100 + 1, "4")])
    second = follow(both, 2_000)
    expect times_in(second, 0) == [new_year + 60_000] and times_in(second, 1).is_empty()
    for first in others {
      reply = follow(first, 2_000)
      expect reply.status() == 200 and not brings_a_point(reply)
    }
  })
}

test "a window stays open if its first reply has no points" {
  with_server(() => {
    _ = set_up("air", max_gap_ms: 90_000)
    var reply = ask(["air"], 512)
    expect reply.json_at("series.0") == `{"name":"air","error":0,"done":true}`
    for (at, value) in [(0, "1"), (60_000, "2")] {
      _ = post("air", [(at, value)])
      reply = follow(reply, 512)
      expect times_in(reply, 0) == [at]
    }
  })
}

// Follows up 30 times on four series of 4,000 squares, of which air has the top priority. Before
// each, those in `live` post their next reading. Returns the replies, starting with the first.
fn follow_while_posting(live: [Str], to: Int?, budget: Int) -> List<Reply> {
  names: List<Text> = ["air", "wind", "snow", "ozone"]
  var replies: List<Reply> = [begin_squares(names, 1_000, priorities: [1_000], to: to)]
  for turn, next in squares(4_030).readings[4_000..] {
    for name in live { post_history(name, history_of([(next.at, next.value)])) }
    reply = follow(replies[turn], budget)
    expect reply.status() == 200
    replies.push(reply)
  }

  replies
}

test "with no `to`, series that are still posting don't crowd out a higher priority" {
  set_time_limit(120s)
  var chains = List<List<Text>>()
  for to in [none, some(last_square)] {
    with_server(() => {
      replies = follow_while_posting(["wind", "snow", "ozone"], to, 640)
      expect replies[1..].sum(reply => Int(times_in(reply, 0).size)) >= 300
      for reply in replies {
        for i in 0..4 { expect times_in(reply, i).all(at => at <= last_square) }
      }

      chains.push(replies.map(reply => reply.json_at("series")))
    })
  }

  expect chains[0] == chains[1]
}

test "with no `to`, new readings don't raise the budget that a follow-up needs" {
  set_time_limit(120s)
  with_server(() => {
    replies = follow_while_posting(["air", "wind", "snow", "ozone"], none, 600)
    expect replies.all(reply => not times_in(reply, 0).is_empty())
  })
}

// Where a chain's window should end, worked out from what's stored and not from a reply.
fn end_of_window(stored_until: [Tick; 2], from: Tick, to: Tick?) -> Int {
  newest = first_times.filter(at => from <= at <= max(stored_until[0], stored_until[1])).max()
  if to is some(given) { given } else { newest else 60 }
}

// Returns each follow-up's budget and curves.
fn expect_curves_follow(
  actions: [Action],
  from: Tick,
  to: Tick?,
  stored_until: [Tick; 2] = [60, 60],
) -> List<(Int, Text)> {
  end = end_of_window(stored_until, from, to)
  var follow_ups = List<(Int, Text)>()
  with_server(() => {
    var trial = Trial.begin(40, Body { from: Int(from), to: to.map(at => Int(at)) }, stored_until)
    for action in actions + [Action.refine(0)] {
      trial.disturb(action)
      :refine(extra) = action else continue
      paid = trial.follow(Body {}, extra)
      follow_ups.push((paid, trial.reply.json_at("series")))
      for i, edit drawing in trial.drawings {
        drawing.read(trial.reply, i)
        drawing.expect_faithful_to(trial.models[i].history(from, end))
      }

      expect brings_a_point(trial.reply) or trial.drawings.all(drawing => drawing.is_done)
    }
  })

  follow_ups
}

test "whatever happens between follow-ups, each is true of the window's readings by then" (
  actions: Actions,
  ends: (Tick, Tick),
  is_whole: Bool,
) {
  set_time_limit(120s)
  (from, to) = if is_whole { (0, 60) } else { (min(ends.0, ends.1), max(ends.0, ends.1)) }
  _ = expect_curves_follow(actions, from, to)
}

test "with no `to`, late readings count, and newer ones change no follow-up" (
  actions: Actions,
  from: Tick,
  lags: [Tick; 2],
  live: Which,
) {
  set_time_limit(120s)
  stored_until: [Tick; 2] = [60 - lags[0], 60 - lags[1]]
  end = end_of_window(stored_until, from, to: none)

  // Few draws would have a newer reading by chance, so each begins with one.
  with_newer = [Action.measure(live, 60)] + actions
  without_newer = with_newer.filter(action => not (action is :measure(_, at) and at > end))
  expect expect_curves_follow(with_newer, from, to: none, stored_until)
    == expect_curves_follow(without_newer, from, to: Tick(end), stored_until)
}
