// Setting up series, and listing them.
import tasks
import server/scenarios { Reply, anonymous }
import ../main { with_server }
import ../samples { history_of }
import ./client { add_series, ask, batch, names_in, post, restart, set_up, setup, user }
import ./fixtures { numbered_names }

with scenarios

test "a series survives a crash, and can be set up again" {
  with_server(() => {
    expect set_up("air").status() == 201
    restart()
    expect set_up("air", priority: 5).status() == 200
  })
}

test "only a manager sets priorities" {
  with_server(() => {
    expect anonymous().put("/series/air", setup()).status() == 401
    expect user("stranger").put("/series/air", setup()).status() == 401
    expect user("ann").put("/series/air", setup()).status() == 403
    expect user("mast").put("/series/air", setup()).status() == 403
  })
}

test "a series needs a plain name, a priority and a gap" {
  with_server(() => {
    expect set_up("Air%22").status() == 404
    expect set_up("air", priority: 0).status() == 400
    expect set_up("air", max_gap_ms: 0).status() == 400
  })
}

test "the series are listed by name, in pages of 50 unless `limit` is given" {
  with_server(() => {
    (ann, names) = (user("ann"), numbered_names(51))
    for name in reverse names { _ = set_up(name, max_gap_ms: 90_000) }

    first = ann.get("/series")
    second = ann.get("/series?from={first.text_at("next")}")
    expect names_in(first) == names[..50]
    expect names_in(second) == ["s50"] and not second.body.contains(`"next"`)

    expect names_in(ann.get("/series?limit=200")) == names
    expect names_in(ann.get("/series?limit=1")) == ["s00"]
    for limit in [0, 201] { expect ann.get("/series?limit={limit}").status() == 400 }
  })
}

test "a series' new instrument takes the old one's place, and can't change its readings" {
  with_server(() => {
    _ = set_up("air", max_gap_ms: 90_000)
    _ = post("air", [(0, "1")])
    moved = `{"unit":"C","instrument":"buoy","max_gap_ms":90000,"priority":1}`
    expect user("boss").put("/series/air", moved).status() == 200
    expect post("air", [(60_000, "2")]).status() == 403

    refusal = user("buoy").post("/series/air/readings", batch([(0, "5")]))
    expect refusal.status() == 409 and refusal.text_at("error") == "reading_differs"
    expect user("buoy").post("/series/air/readings", batch([(60_000, "3")])).int_at("added") == 1
    expect ask(["air"], 512).body.contains(`"times":[60000,0,1],"values":[1000000,1,2]`)
  })
}

fn expect_unit_in_use(refusal: Reply) {
  expect refusal.status() == 409 and refusal.text_at("error") == "unit_in_use"
  expect refusal.text_at("message").contains("Set up a new series")
}

test "a series that has a reading keeps its unit, and the rest of its setup may change" {
  with_server(() => {
    _ = set_up("air")
    _ = post("air", [(0, "-41.2")])
    listed = user("ann").get("/series").body
    for unit in ["F", "c", "C ", "F".repeat(200)] {
      expect_unit_in_use(set_up("air", priority: 5, max_gap_ms: 9, unit))
      expect user("ann").get("/series").body == listed
    }

    expect set_up("air", priority: 5).status() == 200
    expect user("ann").put("/series/air", setup(unit: "F")).status() == 403

    moved = `{"unit":"C","instrument":"buoy","max_gap_ms":9,"priority":2}`
    expect user("boss").put("/series/air", moved).status() == 200
    expect user("ann").get("/series").json_at("series.0")
      == `{"name":"air","unit":"C","instrument":"buoy","max_gap_ms":9,"priority":2,"first":0,"last":0}`
  })
}

test "a unit may change until the series' own first reading is accepted" {
  with_server(() => {
    for other in ["pres", "pressure.2"] { add_series(other, history_of([(0, 1)])) }
    _ = set_up("pressure", unit: "hPA")
    expect post("pressure", [(0, "1"), (0, "2")]).status() == 409
    expect post("pressure", []).int_at("added") == 0
    expect set_up("pressure", unit: "hPa").status() == 200

    expect post("pressure", [(0, "1")]).status() == 200
    expect_unit_in_use(set_up("pressure", unit: "hPA"))
  })
}

test "a new unit at the same time as the first reading never relabels it" {
  with_server(() => {
    _ = set_up("air")
    replies = simulate(only: [], () => tasks.map_index(2, i => {
      if i == 0 { return set_up("air", unit: "F") }
      expect post("air", [(0, "1")]).status() == 200
      user("ann").get("/series")
    }))

    unit = replies[1].text_at("series.0.unit")
    expect user("ann").get("/series").text_at("series.0.unit") == unit
    if unit == "F" { expect replies[0].status() == 200 } else { expect_unit_in_use(replies[0]) }
  })
}
