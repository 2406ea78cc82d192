// The scenes here and in scenes/ run the real server on a simulated network, disk and clock.
import io
import server/access_test { Customer }
import server/request_search
import server/scenarios { anonymous, run_command, start }
import ./samples { history_of }
import ./scenes/client { add_series, ask, follow, user }

with scenarios

pub fn token(name: Str) -> Text { "{name}-0123456789abcdef" }

pub fn with_server(scene: fn()) {
  users = ["mast", "buoy", "ann", "bo"].map(name => "{name}:{token(name)}").join(",")
  scenarios.run(
    main,
    settings: ["MANAGER_TOKENS=boss:{token("boss")}", "USER_TOKENS={users}"],
    scene,
  )
}

test "only the health check needs no token" {
  with_server(() => {
    expect anonymous().get("/healthz").status() == 200
    expect anonymous().get("/series").status() == 401
  })
}

test "the server doesn't start if a user has a manager's name or token" {
  users = each("boss:{token("ann")}", "ann:{token("boss")}")
  scenarios.run(main, autostart: false, () => {
    ended = run_command("DATA=new MANAGER_TOKENS=boss:{token("boss")} USER_TOKENS={users}")
    expect ended.exit_code == 2
    expect ended.stderr.contains("shares a name or a token with MANAGER_TOKENS")
    expect not io.exists("new")

    start(["DATA=new", "MANAGER_TOKENS=boss:{token("boss")}", "USER_TOKENS=ann:{token("ann")}"])
    expect io.exists("new")
  })
}

fn set_up_customer(name: Str) -> Customer {
  add_series(name, history_of([(0, 1), (5, 9), (30, 2)]))
  _ = follow(ask([name], 512), 512)
  Customer { people: [user("boss"), user("mast"), user("ann")] }
}

test "no run of requests breaks a rule or gets a 500" (seed: request_search.Seed) {
  set_time_limit(120s)
  request_search.run(with_server, seed, set_up_customer)
}
