// Who can use a cursor, for how long, and through what failures.
import tasks
import server/scenarios { day, set_disk_fault, wait }
import server/two_worlds
import ../main { with_server }
import ../samples { Drawing, history_of, wandering }
import ./client { add_series, ask, follow, restart, user, wire_size }

with scenarios

test "a reader refines two curves until they're exact, through a restart" {
  with_server(() => {
    histories = [wandering(300, seed: 1, run: 70), wandering(200, seed: 2)]
    add_series("air", histories[0])
    add_series("wind", histories[1])
    var drawings = List.filled(2, Drawing {}), reply = ask(["air", "wind"], 700)
    restart()

    for _ in 0..30 {
      expect wire_size(reply) <= 700
      for i, history in histories {
        drawings[i].read(reply, i)
        drawings[i].expect_faithful_to(history)
      }

      reply = follow(reply, 700)
    }

    expect drawings.all(drawing => drawing.is_done)
  })
}

test "a cursor can be used again after a lost reply, even twice at once, but only by its reader" {
  with_server(() => {
    history = wandering(400, seed: 3)
    add_series("air", history)
    first = ask(["air"], 512)
    expect follow(first, 512, reader: "bo").text_at("error") == "unknown_cursor"

    seconds = simulate(only: [], () => tasks.map_index(2, i => follow(first, 512 + 300 * i)))
    for second in seconds {
      var drawing = Drawing {}
      for reply in [first, second, follow(second, 512)] { drawing.read(reply) }
      drawing.expect_faithful_to(history)
    }
  })
}

test "one reader can't tell that another has asked for a curve" {
  set_time_limit(120s)
  two_worlds.run(with_server, worlds => {
    add_series("air", history_of([(0, 1), (5, 1)]))
    outsiders = [user("bo"), user("boss")]
    first = worlds.secretly(owner: user("ann"), outsiders, () => ask(["air"], 512))
    for reader in ["bo", "boss"] { _ = follow(first, 512, reader) }

    // Ann's follow-up takes time to save in just one world, so the clocks are brought level after
    // it.
    level_at = Clock.now() + 1s
    _ = follow(first, 512)
    wait(level_at - Clock.now())
  })
}

test "cursors last for 30 days from the first reply" {
  set_time_limit(120s)
  with_server(() => {
    add_series("air", wandering(400, seed: 4))
    first = ask(["air"], 512)
    wait(29 * day)
    second = follow(first, 512)
    expect second.status() == 200

    wait(day + 1m)
    for reply in [first, second] {
      expect follow(reply, 512).text_at("error") == "unknown_cursor"
    }
  })
}

test "with a full disk, a reader still gets a curve, but no cursor" {
  with_server(() => {
    history = wandering(400, seed: 5)
    add_series("air", history)
    set_disk_fault(:full)
    reply = ask(["air"], 512)
    var drawing = Drawing {}
    drawing.read(reply)
    drawing.expect_faithful_to(history)
    expect reply.text_at("cursor") == ""
  })
}

test "whatever fails, a cursor that was sent can be followed up" {
  set_time_limit(120s)
  with_server(() => {
    history = wandering(100, seed: 6)
    add_series("air", history)
    first = simulate(() => ask(["air"], 512))
    if first.end is :status(200) and first.text_at("cursor") != "" {
      var drawing = Drawing {}
      for reply in [first, follow(first, 512)] { drawing.read(reply) }
      drawing.expect_faithful_to(history)
    }
  })
}
