// These tests run the real server on a simulated network, disk and clock.
import json
import tasks
import server/scenarios { Reply, TestClient, anonymous, as_user, kill, start }

with scenarios

fn token(name: Str) -> Text { "{name}-0123456789abcdef" }

fn with_server(scene: fn()) {
  users = ["mast", "buoy", "ann", "bo"].map(name => "{name}:{token(name)}").join(",")
  scenarios.run(
    main,
    settings: ["MANAGER_TOKENS=boss:{token("boss")}", "USER_TOKENS={users}"],
    scene,
  )
}

fn user(name: Str) -> TestClient {
  as_user(name).with_header("authorization", "Bearer {token(name)}")
}

fn setup(priority: Int = 1, max_gap_ms: Int = 60_000) -> Text {
  json.object()
    .put("unit", "C")
    .put("instrument", "mast")
    .put("max_gap_ms", max_gap_ms)
    .put("priority", priority)
    .finish()
}

fn set_up(name: Str, priority: Int = 1, max_gap_ms: Int = 60_000) -> Reply {
  user("boss").put("/series/{name}", setup(priority, max_gap_ms))
}

test "a series survives a crash, and can be set up again" {
  with_server(() => {
    expect set_up("air").status() == 201
    kill()
    start([])
    expect set_up("air", priority: 5).status() == 200
  })
}

test "only a manager sets priorities" {
  with_server(() => {
    expect anonymous().put("/series/air", setup()).status() == 401
    expect user("stranger").put("/series/air", setup()).status() == 401
    expect user("ann").put("/series/air", setup()).status() == 403
    expect user("mast").put("/series/air", setup()).status() == 403
  })
}

test "a series needs a plain name, a priority and a gap" {
  with_server(() => {
    expect set_up("Air%22").status() == 404
    expect set_up("air", priority: 0).status() == 400
    expect set_up("air", max_gap_ms: 0).status() == 400
  })
}

// Each reading is a time, and a value as it's written in JSON.
fn batch(readings: [(Int, Str)]) -> Text {
  items = readings.map(((at, value)) => "\{\"at\":{at},\"value\":{value}}")
  "\{\"readings\":[{items.join(",")}]}"
}

fn post(name: Str, readings: [(Int, Str)]) -> Reply {
  user("mast").post("/series/{name}/readings", batch(readings))
}

test "readings may come out of order or twice, and the list shows their span" {
  with_server(() => {
    _ = set_up("air")
    _ = set_up("wind")
    expect post("air", [(2000, "-41.25"), (-1000, "3"), (2000, "-41.250")]).int_at("added") == 2
    expect post("air", [(2000, "-41.25"), (0, "1e-6")]).int_at("added") == 1
    listing = user("ann").get("/series")
    expect listing.int_at("series.0.first") == -1000 and listing.int_at("series.0.last") == 2000
    expect listing.json_at("series.1")
      == `{"name":"wind","unit":"C","instrument":"mast","max_gap_ms":60000,"priority":1}`
  })
}

test "a batch that contradicts a reading is refused whole" {
  with_server(() => {
    _ = set_up("air")
    _ = post("air", [(0, "1")])
    expect post("air", [(1, "1"), (0, "2")]).text_at("error") == "reading_differs"
    expect post("air", [(1, "1"), (1, "2")]).status() == 409
    expect post("air", [(1, "3")]).int_at("added") == 1
  })
}

test "a reading that can't be stored exactly is refused" {
  with_server(() => {
    _ = set_up("air")
    for value in ["0.0000001", "1000000000.000001", "-1e30", "null"] {
      expect post("air", [(0, value)]).status() == 400
    }

    expect post("air", [(253_402_300_800_000, "1")]).status() == 400
  })
}

test "only a series' instrument posts to it" {
  with_server(() => {
    _ = set_up("air")
    for name in ["buoy", "ann", "boss"] {
      expect user(name).post("/series/air/readings", batch([(0, "1")])).status() == 403
    }

    expect post("wind", [(0, "1")]).status() == 404
  })
}

test "when two values for one time are posted at once, only one is taken" {
  with_server(() => {
    _ = set_up("air")
    statuses = simulate(only: [], () => tasks.map_index(2, i => post("air", [(0, "{i}")]).status()))
    expect statuses.has(200) and statuses.has(409)
  })
}

test "whatever fails, an acknowledged batch is kept, and no batch is half kept" {
  set_time_limit(120s)
  with_server(() => {
    _ = set_up("air")
    replies = simulate(() => tasks.map_index(2, i => post("air", [(i, "1"), (i + 10, "2")])))
    for i, reply in replies {
      added = post("air", [(i, "1"), (i + 10, "2")]).int_at("added")
      expect added == 0 or (added == 2 and reply.end is not :status(200))
    }
  })
}
