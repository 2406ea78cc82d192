// Each series gets its priority's share of a chain's bytes.
import json
import server/scenarios { Reply }
import ../main { with_server }
import ../samples { wandering }
import ../state { Priority }
import ../tally { Tally }
import ./client {
  Body, add_series, ask, brings_a_point, follow, follow_briefly, follow_with, insist, restart,
  set_up, times_in, wire_size,
}
import ./fixtures {
  air_within, all_priorities, begin_costly_air, begin_squares, minute, minutes, numbered_names,
  weather,
}

with scenarios

// The bytes of a series' lists, each with its name and the comma before it.
fn list_bytes_of(part: json.Node) -> Int {
  ["times", "values", "line", "outage", "patchy"]
    .filter(name => part.at(name).has_value())
    .sum(name => ",\"{name}\":{part.at(name).json()}".size)
}

// The same for each of these series, or 0 for one that the reply doesn't list.
fn list_bytes(reply: Reply, names: [Text]) -> List<Int> {
  var bytes = List.filled(names.size, 0)
  for part in json.parse(reply.body).at("series").items() {
    i = names.find(part.at("name").text()) else panic("the reply lists no other series")
    bytes[i] = list_bytes_of(part)
  }

  bytes
}

fn tally_of(replies: [Reply], names: [Text], priorities: [Int] = []) -> Tally {
  var tally = Tally.new(names.size)
  for reply in replies {
    tally.add(list_bytes(reply, names), all_priorities(priorities, names.size))
  }

  tally
}

// Follows up 30 times on the first few of `weather`, and expects each series' list bytes to be
// within a fifth of its share.
fn expect_fair(edit reply: Reply, priorities: [Int], follow_up: fn(Reply, Int) -> Reply) {
  var tally = Tally.new(priorities.size)
  for turn in 0..30 {
    reply = follow_up(reply, turn)
    tally.add(list_bytes(reply, weather[..priorities.size]), priorities)
  }

  for i, sent in tally.sent {
    due = tally.due[i].floor()
    expect 0.0 < due * 4.0 <= F64(sent * 5) <= due * 6.0
  }
}

test "a follow-up is shared by the priorities that the manager has set by then" {
  with_server(() => {
    add_series("air", wandering(1_000, seed: 1), priority: 4)
    add_series("wind", wandering(1_000, seed: 1))
    first = ask(["air", "wind"], 2_000)
    expect first.int_at("series.0.times.size") > 3 * first.int_at("series.1.times.size")

    _ = set_up("wind", priority: 16, max_gap_ms: 10)
    second = follow(first, 2_000)
    expect second.int_at("series.1.times.size") > 3 * second.int_at("series.0.times.size")
  })
}

test "small follow-ups are fair to a low priority, and then by the priorities that replace it" {
  set_time_limit(120s)
  with_server(() => {
    var reply = begin_squares(weather[..2], 800, priorities: [10, 1])
    expect_fair(edit reply, [10, 1], (last, _) => follow(last, 800))

    _ = set_up("air", priority: 1, max_gap_ms: 90_000)
    expect_fair(edit reply, [1, 1], (last, _) => follow(last, 800))
  })
}

test "small follow-ups are fair to three priorities, even with lost replies and a restart" {
  set_time_limit(120s)
  has_trouble = each(false, true)
  with_server(() => {
    var reply = begin_squares(weather[..3], 700, priorities: [3, 2, 1])
    expect_fair(edit reply, [3, 2, 1], (last, turn) => {
      if has_trouble and turn == 15 { restart() }

      if has_trouble { _ = follow(last, 700) }
      follow(last, 700)
    })
  })
}

test "small follow-ups are fair to four equal priorities" {
  set_time_limit(120s)
  with_server(() => {
    var reply = begin_squares(weather[..4], 1_000)
    expect_fair(edit reply, [1, 1, 1, 1], (last, _) => follow(last, 600))
  })
}

data Plan { priority: Priority, later_priority: Priority, is_flaky: Bool }
type Plans = List<Plan> where 2 <= it.size <= 4

// The most that a follow-up has for its lists. Even the least holds any one point of these series.
const max_room = 200
type Room = Int where 120 <= it <= max_room

// Each reply's list bytes are due to the series by the priorities of that moment. No series may
// ever be more than one reply ahead of its due, so none is ever more than a few behind.
fn expect_shares_kept(plans: Plans, rooms: [Room; 3]) {
  with_server(() => {
    names = List.filled_by(plans.size, i => "s{i}")
    for i, plan in plans {
      history = wandering(1_500, seed: i, run: if plan.is_flaky { 9 } else { 1_500 })
      add_series(names[i], history, plan.priority)
    }

    var priorities = plans.map(plan => Int(plan.priority)), tally = Tally.new(plans.size)
    var reply = ask(names, 400 + 140 * plans.size)
    for turn in 0..40 {
      tally.add(list_bytes(reply, names), priorities)
      expect tally.leads().all(lead => lead <= F64(max_room))

      if turn == 20 {
        priorities = plans.map(plan => Int(plan.later_priority))
        for i, name in names { _ = set_up(name, priorities[i], max_gap_ms: 10) }
      }

      reply = follow(reply, max(512, 299 + 38 * plans.size + rooms[turn % 3]))
    }
  })
}

test "however long a chain is, no series gets far from its share" (plans: Plans, rooms: [Room; 3]) {
  set_time_limit(120s)
  expect_shares_kept(plans, rooms)
}

test "a series with outages to list gets no more and no less than its equal" {
  set_time_limit(120s)
  steady = Plan { priority: 1, later_priority: 1, is_flaky: false }
  expect_shares_kept([Plan { ..steady, is_flaky: true }, steady], [120, 120, 120])
}

test "at the budgets that refusals name, a series whose points cost more gets its share" {
  set_time_limit(120s)
  priority = each(1_000, 1)
  with_server(() => {
    var replies: List<Reply> = [begin_costly_air(priority)]
    for turn in 0..100 {
      replies.push(insist(512, budget => follow(replies[turn], budget)).1)
    }

    expect replies.all(reply => brings_a_point(reply))

    shares = tally_of(replies[1..], weather[..3], [priority]).percentages()
    expect if priority == 1 {
      shares.all(share => 28.0 <= share <= 39.0)
    } else {
      shares[0] >= 90.0
    }
  })
}

test "a series that has enough leaves its space to the others, and builds up no claim" {
  set_time_limit(120s)
  with_server(() => {
    var reply = begin_squares(weather[..2], 800)
    for _ in 0..20 {
      reply = follow_with(reply, Body { max_error: air_within(500_000_000), budget: 800 })
      sent = list_bytes(reply, weather[..2])
      expect sent[0] == 0 and sent[1] >= 270
    }

    expect_fair(edit reply, [1, 1], (last, _) => follow(last, 800))
  })
}

test "zooms are shared among the series that they list, and leave the others' claims alone" {
  set_time_limit(120s)
  with_server(() => {
    var replies: List<Reply> = [begin_squares(weather[..3], 1_000, priorities: [3], first_at: 0)]
    asked = Body { ..minutes(1_000, 2_999), series: ["air", "wind"], budget: 700 }
    for turn in 0..30 {
      reply = follow_with(replies[turn], asked)
      times = times_in(reply, 0) + times_in(reply, 1)
      expect not times.is_empty() and times.all(at => 1_000 * minute <= at <= 2_999 * minute)
      replies.push(reply)
    }

    expect 70.0 <= tally_of(replies[1..], weather[..2], [3]).percentages()[0] <= 80.0

    for turn in 30..50 { replies.push(follow(replies[turn], 1_000)) }
    shares = tally_of(replies[31..], weather[..3], [3]).percentages()
    expect 55.0 <= shares[0] <= 65.0 and shares[1..].all(share => 15.0 <= share <= 25.0)
  })
}

const twelve = numbered_names(12)

test "series that are often skipped still get their shares" {
  set_time_limit(120s)
  with_server(() => {
    var replies: List<Reply> = [begin_squares(twelve, 4_000, priorities: [9], first_at: 0)]
    for turn in 0..100 {
      reply = follow_briefly(replies[turn], 600)
      expect brings_a_point(reply) and wire_size(reply) <= 600
      for place in 0..reply.int_at("series.size") { expect not times_in(reply, place).is_empty() }
      replies.push(reply)
    }

    shares = tally_of(replies, twelve, [9]).percentages()
    expect 40.0 <= shares[0] <= 50.0 and shares[1..].all(share => 3.0 <= share <= 7.0)
  })
}

// Follows up 100 times with `small`, each after the zoom that `zoom_before` gives for its turn, if
// any. The server restarts halfway. Returns the replies to `small`.
fn refine_between_zooms(first: Reply, small: Body, zoom_before: fn(Int) -> Body?) -> List<Reply> {
  var replies = List<Reply>(), last = first
  for turn in 0..100 {
    if turn == 50 { restart() }

    if zoom_before(turn) is some(asked) { last = follow_with(last, asked) }
    last = follow_with(last, small)
    replies.push(last)
  }

  replies
}

const small_and_brief = Body { brief: true, budget: 600 }
const last_ten = Body { from: 3_990 * minute }

test "a zoom before each small follow-up leaves equal series equal shares" {
  set_time_limit(120s)
  small = each(small_and_brief, Body { budget: 1_000 })
  with_server(() => {
    first = begin_squares(twelve, 4_000, first_at: 0)
    replies = refine_between_zooms(first, small, _ => last_ten)
    expect tally_of(replies, twelve).percentages().all(share => 7.0 <= share <= 10.0)
  })
}

test "zooms between small follow-ups leave a high priority its share, and no more" {
  set_time_limit(120s)
  is_moving = each(false, true)
  with_server(() => {
    first = begin_squares(twelve, 4_000, priorities: [9], first_at: 0)
    replies = refine_between_zooms(first, small_and_brief, turn => {
      if not is_moving { return last_ten }
      if turn % 5 == 0 { minutes(100 + 30 * turn, 103 + 30 * turn) } else { none }
    })

    shares = tally_of(replies, twelve, [9]).percentages()
    expect 40.0 <= shares[0] <= 50.0 and shares[1..].all(share => 3.0 <= share <= 7.0)
  })
}

test "follow-ups of overlapping series between small ones leave equal series equal shares" {
  set_time_limit(120s)
  with_server(() => {
    var reply = begin_squares(twelve, 4_000, first_at: 0), tally = Tally.new(12)
    for turn in 0..200 {
      pair = Body { series: [twelve[0], twelve[1 + turn / 2 % 3]], budget: 512 }
      asked = if turn % 2 == 0 { pair } else { small_and_brief }
      reply = follow_with(reply, asked)
      among = asked.series else twelve
      tally.add(list_bytes(reply, twelve), twelve.map(name => if among.has(name) { 1 } else { 0 }))
    }

    // None is as much as one reply's body from its share.
    expect tally.leads().all(lead => lead.abs() <= 340.0)
  })
}

test "follow-ups that bring nothing change none of the others" {
  set_time_limit(120s)
  with_server(() => {
    first = begin_squares(twelve, 4_000, priorities: [9], first_at: 0)
    met = Body { max_error: Map.of(twelve, name => (copy name, 1_000_000_000)) }
    expect not brings_a_point(follow_with(first, met))

    mixed = refine_between_zooms(first, small_and_brief, _ => met)
    alone = refine_between_zooms(first, small_and_brief, _ => none)
    expect mixed.map(reply => reply.json_at("series"))
      == alone.map(reply => reply.json_at("series"))
  })
}
