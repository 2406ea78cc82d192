// How the scenes call the server, and read its replies.
import json
import server/scenarios { Reply, TestClient, as_user, kill, start }
import ../curve { History }
import ../main { token }
import ../samples { unpacked }

// Kills the server, and starts it again on the same data.
pub fn restart() {
  kill()
  start([])
}

pub fn user(name: Str) -> TestClient {
  as_user(name).with_header("authorization", "Bearer {token(name)}")
}

pub fn setup(priority: Int = 1, max_gap_ms: Int = 60_000, unit: Str = "C") -> Text {
  json.object()
    .put("unit", unit)
    .put("instrument", "mast")
    .put("max_gap_ms", max_gap_ms)
    .put("priority", priority)
    .finish()
}

pub fn set_up(name: Str, priority: Int = 1, max_gap_ms: Int = 60_000, unit: Str = "C") -> Reply {
  user("boss").put("/series/{name}", setup(priority, max_gap_ms, unit))
}

// Each reading is a time, and a value as it's written in JSON.
pub fn batch(readings: [(Int, Str)]) -> Text {
  items = readings.map(((at, value)) => "\{\"at\":{at},\"value\":{value}}")
  "\{\"readings\":[{items.join(",")}]}"
}

pub fn post(name: Str, readings: [(Int, Str)]) -> Reply {
  user("mast").post("/series/{name}/readings", batch(readings))
}

pub fn post_history(name: Str, history: History) {
  values = history.readings.map(reading => "{reading.value}e-6")
  readings = List.filled_by(values.size, i => (Int(history.readings[i].at), values[i][..]))
  expect post(name, readings).status() == 200
}

pub fn add_series(name: Str, history: History, priority: Int = 1) {
  _ = set_up(name, priority, history.max_gap_ms)
  post_history(name, history)
}

// The body of a request for curves, whether it's a first one or a follow-up.
pub data Body is json.Json {
  series: List<Text>? = none,
  from: Int? = none,
  to: Int? = none,
  max_error: Map<Text, Int>? = none,
  brief: Bool? = none,
  budget: Int = 2_000,
}

pub fn ask_with(body: Body) -> Reply { user("ann").post("/curves", json.encode(body)) }

pub fn follow_with(reply: Reply, body: Body, reader: Str = "ann") -> Reply {
  user(reader).post("/curves/{reply.text_at("cursor")}", json.encode(body))
}

pub fn ask(names: [Text], budget: Int) -> Reply { ask_with(Body { series: copy names, budget }) }

pub fn follow(reply: Reply, budget: Int, reader: Str = "ann") -> Reply {
  follow_with(reply, Body { budget }, reader)
}

pub fn follow_briefly(reply: Reply, budget: Int = 2_000) -> Reply {
  follow_with(reply, Body { brief: true, budget })
}

// Asks with `budget`, or else with the one that its refusal names, which has to be the least.
// Returns the budget that worked, and its reply.
pub fn insist(budget: Int, send: fn(Int) -> Reply) -> (Int, Reply) {
  var reply = send(budget), paid = budget
  if reply.status() != 200 {
    paid = named_budget(reply)
    expect paid > budget and named_budget(send(paid - 1)) == paid
    reply = send(paid)
  }

  expect reply.status() == 200 and wire_size(reply) <= paid
  (paid, reply)
}

// Follows up with these fields of JSON, and expects the answer to fit in the smallest budget.
pub fn refusal_of(reply: Reply, fields: Str) -> Reply {
  refusal = user("ann").post("/curves/{reply.text_at("cursor")}", "\{{fields},\"budget\":512}")
  expect wire_size(refusal) <= 512
  refusal
}

// `header_text` has neither the status line nor the blank line after the headers.
pub fn wire_size(reply: Reply) -> Int {
  "HTTP/1.1 422 Unprocessable Content\r\n\r\n".size + reply.header_text.size + reply.body.size
}

pub fn named_budget(refusal: Reply) -> Int {
  expect refusal.status() == 422 and refusal.text_at("error") == "budget_too_small"
  refusal.text_at("message").trim_suffix(".").words().last()?.to_int()
    else panic("it names a budget")
}

pub fn brings_a_point(reply: Reply) -> Bool {
  reply.status() == 200 and reply.body.contains(`"times"`)
}

pub fn names_in(reply: Reply) -> List<Text> {
  List.filled_by(reply.int_at("series.size"), i => reply.text_at("series.{i}.name"))
}

pub fn times_in(reply: Reply, position: Int) -> List<Int> {
  unpacked(json.parse(reply.body).at("series").item(position), "times")
}

// What a reply says of a series, apart from its name and its lists.
pub data Stated is json.Json {
  error: Int,
  done: Bool = false,
  range_error: Int? = none,
  enough: Bool? = none,
}

pub fn stated_in(reply: Reply, position: Int) -> Stated {
  json.decode<Stated>(reply.json_at("series.{position}"))
}

pub fn expect_exact(reply: Reply, series_count: Int) {
  for i in 0..series_count {
    expect reply.json_at("series.{i}.done") == "true" and reply.int_at("series.{i}.error") == 0
  }
}
