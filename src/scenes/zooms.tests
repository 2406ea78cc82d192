// Follow-ups that ask for some of the series, a range or a `max_error`.
import json
import tasks
import server/scenarios { Reply }
import ../curve { Link }
import ../goal { Goal }
import ../main { with_server }
import ../range { Range }
import ../samples { Drawing, history_of, new_year, unpacked }
import ./client {
  Body, Stated, add_series, ask, ask_with, brings_a_point, expect_exact, follow, follow_with,
  names_in, post, refusal_of, restart, set_up, stated_in, times_in,
}
import ./fixtures { air_within, each_minute, minute, minutes, storm }
import ./trial { Action, Extra, Tick, Trial, Which, positions_of }

with scenarios

test "a follow-up lists just the series that it names, and the others' late readings wait" {
  with_server(() => {
    names: List<Text> = ["air", "wind", "snow"]
    for name in names { add_series(name, each_minute([1, 1])) }
    first = ask(names, 2_000)
    for name in ["air", "wind"] { _ = post(name, [(30_000, "5")]) }

    second = follow_with(first, Body { series: ["snow", "air"] })
    expect names_in(second) == ["snow", "air"]
    expect times_in(second, 0).is_empty() and times_in(second, 1) == [30_000]
    expect not second.body.contains(`"range_error"`) and not second.body.contains(`"enough"`)

    third = follow(second, 2_000)
    expect names_in(third) == names and times_in(third, 1) == [30_000]
    expect times_in(third, 0).is_empty() and times_in(third, 2).is_empty()
    expect_exact(third, 3)
  })
}

test "a follow-up that's malformed or outside its chain is refused, and its cursor stays good" {
  with_server(() => {
    for name in ["air", "wind"] { add_series(name, each_minute(storm)) }
    first = ask_with(Body { series: ["air"], from: minute })
    outside = [
      `"series":["wind"]`,
      `"series":["air","never"]`,
      `"from":59999`,
      `"to":59999`,
      `"from":600001`,
      `"to":600001`,
    ]
    for fields in outside {
      refusal = refusal_of(first, fields)
      expect refusal.status() == 422 and refusal.text_at("error") == "outside_chain"
    }

    malformed = [
      `"series":[]`,
      `"series":["air","air"]`,
      `"series":null`,
      `"from":300000,"to":240000`,
      `"to":null`,
      `"max_error":{"air":-1}`,
      `"max_error":{"air":0.5}`,
      `"max_error":{"wind":0}`,
      `"max_error":null`,
    ]
    for fields in malformed { expect refusal_of(first, fields).status() == 400 }

    expect follow_with(first, Body { from: minute, to: 10 * minute }).status() == 200
  })
}

// Expects the first series to have points at just these minutes.
fn expect_brings(reply: Reply, at_minutes: [Int], stated: Stated) {
  expect times_in(reply, 0) == at_minutes.map(at => at * minute)
  expect stated_in(reply, 0) == stated
}

fn begin_storm() -> Reply {
  add_series("air", each_minute(storm))
  ask_with(Body { series: ["air"], max_error: air_within(8_000_000) })
}

test "points stop at the first that gives a series enough" {
  with_server(() => {
    first = begin_storm()
    expect_brings(first, [0, 10], Stated { error: 8_000_000, enough: true })
    second = follow_with(first, Body { max_error: air_within(8_000_000) })
    expect_brings(second, [], Stated { error: 8_000_000, enough: true })
    third = follow_with(second, Body { max_error: air_within(7_999_999) })
    expect_brings(third, [2], Stated { error: 7_000_000, enough: true })
  })
}

test "a series that `max_error` doesn't name has 0, and one that it names has to be listed" {
  with_server(() => {
    for name in ["air", "wind"] { add_series(name, each_minute(storm)) }
    for max_error in [air_within(Int.max_value()), Map()] {
      reply = ask_with(Body { series: ["air", "wind"], max_error })
      expect stated_in(reply, 1) == Stated { error: 0, done: true, enough: true }
    }

    expect ask_with(Body { series: ["wind"], max_error: air_within(0) }).status() == 400
  })
}

// The first reply is one line, in which the manager's new gap then makes two outages.
fn begin_with_hidden_outages() -> Reply {
  readings = [0, 1, 2, 3, 10, 11, 12, 13, 20, 21].map(at => (at * minute, 1_000_000))
  add_series("air", history_of(readings, max_gap_ms: 600_000))
  first = ask(["air"], 2_000)
  expect_brings(first, [0, 21], Stated { error: 0, done: true })
  _ = set_up("air", max_gap_ms: 90_000)
  first
}

test "a series doesn't have enough while an outage is hidden" {
  with_server(() => {
    reply = follow_with(begin_with_hidden_outages(), Body { max_error: air_within(9_000_000) })
    expect_brings(reply, [3, 10, 13, 20], Stated { error: 0, done: true, enough: true })
    expect unpacked(json.parse(reply.body).at("series").item(0), "outage")
      == [3 * minute, 13 * minute]
  })
}

test "a series that's within its `max_error` brings just the readings beside its outages" {
  set_time_limit(120s)
  is_flat = each(true, false)
  with_server(() => {
    times = List.filled_by(30 * 600, i => new_year + (i / 600 * 1_440 + i % 600) * minute)
    readings = List.filled_by(times.size, i => {
      (times[i], if is_flat { 1_000_000 } else { i * i % 4_001 % 10 * 100_000 })
    })

    for some_readings in readings.chunks(10_000) {
      add_series("air", history_of(some_readings, 90_000))
    }

    asked = Body { series: ["air"], max_error: air_within(5_000_000), budget: 100_000 }
    reply = ask_with(asked)
    expect times_in(reply, 0) == List.filled_by(60, k => times[k / 2 * 600 + k % 2 * 599])
    expect stated_in(reply, 0).enough == true
  })
}

test "a reader zooms in until it's good enough, then until it's exact, and then zooms out" {
  with_server(() => {
    stated = Stated { error: 8_000_000, enough: true }
    rough = follow_with(begin_storm(), Body { ..minutes(5, 9), max_error: air_within(1_000_000) })
    expect_brings(rough, [5, 7, 9], Stated { ..stated, range_error: 1_000_000 })
    restart()

    exact = follow_with(rough, minutes(5, 9))
    expect_brings(exact, [6, 8], Stated { ..stated, range_error: 0 })
    expect_brings(follow(exact, 2_000), [1, 2, 3], Stated { error: 0, done: true })
  })
}

test "an end of a range that's left out is the window's" {
  with_server(() => {
    (first, stated) = (begin_storm(), Stated { error: 8_000_000, range_error: 0, enough: true })
    expect_brings(follow_with(first, Body { from: 7 * minute }), [7, 8, 9], Stated {
      ..stated,
      error: 6_857_143,
    })

    expect_brings(follow_with(first, Body { to: 3 * minute }), [1, 2, 3], Stated {
      ..stated,
      error: 4_000_000,
    })
  })
}

test "a zoom can raise the whole window's error" {
  with_server(() => {
    add_series("air", each_minute([0, -5, 5, 0, 0]))
    first = ask_with(Body { series: ["air"], max_error: air_within(5_000_000) })
    expect_brings(first, [0, 4], Stated { error: 5_000_000, enough: true })
    second = follow_with(first, minutes(2, 2))
    expect_brings(second, [2], Stated { error: 7_500_000, range_error: 0, enough: true })
  })
}

fn links_at(replies: [Reply], at_minutes: [Int]) -> List<Link> {
  var drawing = Drawing {}
  for reply in replies { drawing.read(reply) }
  at_minutes.map(at => drawing.points[at * minute].link)
}

test "a range has enough though outages are hidden outside it, and may lie inside one" {
  with_server(() => {
    first = begin_with_hidden_outages()
    stated = Stated { error: 0, range_error: 0, enough: true }
    silent = follow_with(first, minutes(5, 6))
    expect_brings(silent, [3, 10], stated)
    expect links_at([first, silent], [0, 3, 10]) == [:line, :outage, :patchy]

    between = follow_with(first, minutes(11, 12))
    expect_brings(between, [11, 12], stated)
    expect links_at([first, between], [0, 11, 12]) == [:patchy, :line, :patchy]
  })
}

test "two zooms on one cursor at the same time each go on from their own points" {
  with_server(() => {
    first = begin_storm()
    seconds = simulate(
      only: [],
      () => tasks.map_index(2, i => follow_with(first, minutes(5 * i, 5 * i + 4))),
    )
    for second in seconds {
      var drawing = Drawing {}
      for reply in [first, second, follow(second, 2_000)] { drawing.read(reply) }
      drawing.expect_faithful_to(each_minute(storm))
      expect drawing.is_done
    }
  })
}

// In steps of about the least difference between two of `value_at`'s values.
type Coarseness = Int where 0 <= it <= 23

// A follow-up, and what happens before it. It lists the series in `listed`, without any repeat.
data Turn {
  before: [Action; 2],
  listed: (Which, Which)?,
  from: Tick?,
  to: Tick?,
  coarseness: Coarseness?,
  extra: Extra,
}

type Turns = List<Turn> where 1 <= it.size <= 8

test "however a reader zooms in and out, no point comes twice and each listed curve is true" (
  turns: Turns,
) {
  set_time_limit(120s)
  with_server(() => {
    var trial = Trial.begin(20, Body { to: 60 })
    for turn in turns {
      for action in turn.before { trial.disturb(action) }

      listed = positions_of(turn.listed)
      from = turn.from.map(at => Int(min(at, turn.to else 60)))
      max_error = turn.coarseness.map(steps => steps * 10_000_000_000_000)
      asked = Body {
        series: turn.listed.map(_ => listed.map(i => trial.names[i])),
        from,
        to: turn.to.map(at => Int(at)),
        max_error: max_error.map(given => Map.of_pairs([(trial.names[listed[0]], given)])),
      }

      _ = trial.follow(asked, turn.extra)
      expect names_in(trial.reply) == listed.map(i => trial.names[i])

      range = (from else asked.to).map(_ => Range { from: from else 0, to: turn.to else 60 })
      for place, i in listed {
        goal = Goal { range, max_error: max_error.map(given => if place == 0 { given } else { 0 }) }
        has_enough = trial.drawings[i].zoom(
          json.parse(trial.reply.body).at("series").item(place),
          trial.models[i].history(),
          goal,
        )
        expect has_enough or brings_a_point(trial.reply)
      }
    }
  })
}
