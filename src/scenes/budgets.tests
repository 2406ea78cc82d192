// A reply or a refusal fits its budget, and a follow-up brings a point or names a budget that will.
import json
import server/scenarios { anonymous }
import ../main { with_server }
import ../samples { Drawing, history_of }
import ./client {
  Body, add_series, ask, ask_with, brings_a_point, follow, follow_with, insist, named_budget,
  set_up, times_in, user, wire_size,
}
import ./fixtures { begin_costly_air, begin_squares, minute, minutes, weather }

with scenarios

test "a request that can't be met is refused, within the smallest budget" {
  with_server(() => {
    names = List.filled_by(12, i => "series-{i}")
    for name in names { add_series(name, history_of([(0, 1), (5, 2)])) }

    refusals = [
      (422, ask(names, 512)),
      (400, ask(names, 511)),
      (400, ask([], 512)),
      (400, ask(["series-1", "series-1"], 512)),
      (400, ask(List.filled_by(64, i => "Bad name {i}"), 512)),
      (404, ask(["series-1", "other"], 512)),
      (400, ask_with(Body { series: ["series-1"], from: 2, to: 1, budget: 512 })),
      (400, user("ann").post("/curves", `{"series":["series-1"],"to":null,"budget":512}`)),
      (400, user("ann").post("/curves", json.object().put(`"`.repeat(900), 1).finish())),
      (404, user("ann").post("/curves/nothing", `{"budget":512}`)),
      (401, anonymous().post("/curves", `{"series":["series-1"],"budget":512}`)),
    ]

    for (status, reply) in refusals { expect reply.status() == status and wire_size(reply) <= 512 }

    expect ask(names, named_budget(refusals[0].1)).status() == 200
  })
}

test "a refusal says what's wrong, unless it would have to quote too much of the request" {
  with_server(() => {
    _ = set_up("air", max_gap_ms: 90_000)
    unknown = ask(["air", "never"], 512)
    long_field = `{"series":["air"],"budget":512,"` + "x".repeat(300) + `":1}`
    wordy = user("ann").post("/curves", long_field)
    backward = ask_with(Body { series: ["air"], from: 2, to: 1, budget: 512 })
    refusals = [
      (unknown, 404, "unknown_series", "There's no series with the name at 1."),
      (wordy, 400, "invalid", "Something in this request isn't valid."),
      (backward, 400, "bad_request", "`from` is after `to`."),
    ]

    for (reply, status, code, message) in refusals {
      expect reply.status() == status and wire_size(reply) <= 512
      expect reply.text_at("error") == code and reply.text_at("message") == message
    }
  })
}

test "a follow-up with no room for a point is refused, and names a budget that brings one" {
  set_time_limit(120s)
  with_server(() => {
    first = begin_squares(weather[..4], 1_000)
    expect brings_a_point(follow(first, named_budget(follow(first, 512))))
  })
}

test "follow-ups at the budgets that their refusals name each bring a point" {
  set_time_limit(120s)
  with_server(() => {
    var reply = begin_squares(weather, 1_000)
    for _ in 0..30 {
      budget = named_budget(follow(reply, 512))
      reply = follow(reply, budget)
      expect brings_a_point(reply) and wire_size(reply) <= budget
    }
  })
}

test "the smallest follow-ups each bring a point until the curves are exact, and then bring none" {
  set_time_limit(120s)
  with_server(() => {
    var reply = begin_squares(weather[..2], 600, priorities: [1_000, 1], size: 200)
    var drawings = List.filled(2, Drawing {})
    loop {
      expect brings_a_point(reply)
      for i in 0..2 { drawings[i].read(reply, i) }
      reply = follow(reply, 512)
      if drawings.all(drawing => drawing.is_done) { break }
    }

    expect drawings.all(drawing => drawing.points.size == 200)
    expect reply.json_at("series")
      == `[{"name":"air","error":0,"done":true},{"name":"wind","error":0,"done":true}]`
  })
}

test "a follow-up has to hold the next point of each series that it asks about" {
  set_time_limit(120s)
  with_server(() => {
    first = begin_costly_air(priority: 1_000)
    (paid, second) = insist(512, budget => follow(first, budget))
    expect paid > 512 and not times_in(second, 0).is_empty()
    expect follow_with(first, Body { series: ["wind", "snow"], budget: 512 }).status() == 200
  })
}

test "a zoom with no room for its edge readings names the least budget that has" {
  set_time_limit(120s)
  with_server(() => {
    first = begin_squares(weather[..3], 1_000, priorities: [3], first_at: 0)
    (paid, second) =
      insist(512, budget => follow_with(first, Body { ..minutes(1_000, 2_999), budget }))
    expect paid > 512
    for i in 0..3 {
      times = times_in(first, i) + times_in(second, i)
      expect times.has(1_000 * minute) and times.has(2_999 * minute)
    }
  })
}

test "a follow-up whose corrections fit in no budget is told to start again" {
  set_time_limit(120s)
  with_server(() => {
    // These times take 11 bytes each, so listing them all as outages takes over 1,000,000.
    readings = List.filled_by(100_000, i => (i * 2_000_000_000 + i % 2, i % 2))
    for some_readings in readings.chunks(10_000) {
      add_series("air", history_of(some_readings, max_gap_ms: 3_000_000_000))
    }

    whole = follow(ask(["air"], 1_000_000), 1_000_000)
    expect whole.json_at("series.0.done") == "true"

    _ = set_up("air", max_gap_ms: 1)
    refusal = follow(whole, 512)
    expect refusal.text_at("error") == "too_many_corrections"
    expect refusal.status() == 422 and wire_size(refusal) <= 512
    expect brings_a_point(ask(["air"], 512))
  })
}
