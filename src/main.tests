// These tests run the real server on a simulated network, disk and clock.
import json
import server/scenarios { Reply, TestClient, anonymous, as_user, kill, start }

with scenarios

fn token(name: Str) -> Text { "{name}-0123456789abcdef" }

fn with_server(scene: fn()) {
  users = ["mast", "buoy", "ann", "bo"].map(name => "{name}:{token(name)}").join(",")
  scenarios.run(
    main,
    settings: ["MANAGER_TOKENS=boss:{token("boss")}", "USER_TOKENS={users}"],
    scene,
  )
}

fn user(name: Str) -> TestClient {
  as_user(name).with_header("authorization", "Bearer {token(name)}")
}

fn setup(priority: Int = 1, max_gap_ms: Int = 60_000) -> Text {
  json.object()
    .put("unit", "C")
    .put("instrument", "mast")
    .put("max_gap_ms", max_gap_ms)
    .put("priority", priority)
    .finish()
}

fn set_up(name: Str, priority: Int = 1, max_gap_ms: Int = 60_000) -> Reply {
  user("boss").put("/series/{name}", setup(priority, max_gap_ms))
}

test "a series survives a crash, and can be set up again" {
  with_server(() => {
    expect set_up("air").status() == 201
    kill()
    start([])
    expect set_up("air", priority: 5).status() == 200
  })
}

test "only a manager sets priorities" {
  with_server(() => {
    expect anonymous().put("/series/air", setup()).status() == 401
    expect user("stranger").put("/series/air", setup()).status() == 401
    expect user("ann").put("/series/air", setup()).status() == 403
    expect user("mast").put("/series/air", setup()).status() == 403
  })
}

test "a series needs a plain name, a priority and a gap" {
  with_server(() => {
    expect set_up("Air%22").status() == 404
    expect set_up("air", priority: 0).status() == 400
    expect set_up("air", max_gap_ms: 0).status() == 400
  })
}
