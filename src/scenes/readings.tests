// Posting readings, which are stored exactly, and never lost or changed.
import tasks
import server/scenarios
import ../main { with_server }
import ./client { batch, post, set_up, user }

with scenarios

test "readings may come out of order or twice, and the list shows their span" {
  with_server(() => {
    _ = set_up("air")
    _ = set_up("wind")
    expect post("air", [(2000, "-41.25"), (-1000, "3"), (2000, "-41.250")]).int_at("added") == 2
    expect post("air", [(2000, "-41.25"), (0, "1e-6")]).int_at("added") == 1
    listing = user("ann").get("/series")
    expect listing.int_at("series.0.first") == -1000 and listing.int_at("series.0.last") == 2000
    expect listing.json_at("series.1")
      == `{"name":"wind","unit":"C","instrument":"mast","max_gap_ms":60000,"priority":1}`
  })
}

test "a batch that contradicts a reading is refused whole" {
  with_server(() => {
    _ = set_up("air")
    _ = post("air", [(0, "1")])
    expect post("air", [(1, "1"), (0, "2")]).text_at("error") == "reading_differs"
    expect post("air", [(1, "1"), (1, "2")]).status() == 409
    expect post("air", [(1, "3")]).int_at("added") == 1
  })
}

test "a batch has at most 10,000 readings" {
  set_time_limit(120s)
  with_server(() => {
    _ = set_up("air")
    expect post("air", List.filled_by(10_001, at => (at, "1"[..]))).status() == 400
    expect post("air", List.filled_by(10_000, at => (at, "1"[..]))).int_at("added") == 10_000
  })
}

test "only a series' instrument posts to it" {
  with_server(() => {
    _ = set_up("air")
    for name in ["buoy", "ann", "boss"] {
      expect user(name).post("/series/air/readings", batch([(0, "1")])).status() == 403
    }

    expect post("wind", [(0, "1")]).status() == 404
  })
}

test "when two values for one time are posted at once, only one is taken" {
  with_server(() => {
    _ = set_up("air")
    statuses = simulate(only: [], () => tasks.map_index(2, i => post("air", [(0, "{i}")]).status()))
    expect statuses.has(200) and statuses.has(409)
  })
}

test "whatever fails, an acknowledged batch is kept, and no batch is half kept" {
  set_time_limit(120s)
  with_server(() => {
    _ = set_up("air")
    replies = simulate(() => tasks.map_index(2, i => post("air", [(i, "1"), (i + 10, "2")])))
    for i, reply in replies {
      added = post("air", [(i, "1"), (i + 10, "2")]).int_at("added")
      expect added == 0 or (added == 2 and reply.end is not :status(200))
    }
  })
}

test "a reading that can't be stored exactly is refused" {
  with_server(() => {
    _ = set_up("air")
    for value in ["0.0000001", "1000000000.000001", "-1e30", "null"] {
      expect post("air", [(0, value)]).status() == 400
    }

    expect post("air", [(253_402_300_800_000, "1")]).status() == 400
  })
}

// Returns the message that refuses a batch whose second value is this one.
fn refusal_of_value(value: Str) -> Text {
  refusal = post("air", [(0, "1"), (1, value)])
  expect refusal.status() == 400 and refusal.text_at("field") == "readings[1].value"
  refusal.text_at("message")
}

const too_many_places = "readings[1].value: must have at most 6 decimal places"
const out_of_range = "readings[1].value: must be -1000000000 to 1000000000"

test "a tiny value is refused for its decimal places, and a huge one for its range" {
  with_server(() => {
    _ = set_up("air")
    for value in ["1.5e-6", "1e-07", "5.551115123125783e-17", "0.0000015"] {
      expect refusal_of_value(value) == too_many_places
    }

    expect refusal_of_value("2e9") == out_of_range
    expect post("air", [(0, "1e-6"), (1, "1.5e3")]).int_at("added") == 2
  })
}

type Digits = Int where -999_999 <= it <= 999_999
type Power = Int where -14 <= it <= 6
type Shift = Int where -400 <= it <= 400

// The number `digits` × 10^`power`, written with an exponent of `exponent`.
data Spelled { digits: Digits, power: Power, exponent: Shift? }

fn Spelled.text(self) -> Text {
  zeros = if @digits == 0 { 0 } else { @power - (@exponent else 0) }
  padded = @digits.abs().zero_pad(1 - min(zeros, 0)) + "0".repeat(max(zeros, 0))
  point = padded.size + min(zeros, 0)
  sign = if @digits < 0 { "-" } else { "" }
  "{sign}{padded[..point]}.{padded[point..]}0" + (@exponent.map(e => "e{e}") else "")
}

test "however a value is written, a refusal gives a limit that it really breaks" (value: Spelled) {
  with_server(() => {
    _ = set_up("air")
    if value.power < -6 and value.digits % 10.pow(-6 - value.power) != 0 {
      expect refusal_of_value(value.text()).contains("at most 6 d")
    } else if value.power > 0 and value.digits.abs() * 10.pow(value.power) > 1_000_000_000 {
      expect refusal_of_value(value.text()) == out_of_range
    } else {
      expect post("air", [(0, value.text())]).status() == 200
    }
  })
}

test "a value's decimal places are named even in quotes, or with an exponent of any length" {
  with_server(() => {
    _ = set_up("air")
    for value in [`"0.0000015"`, `"1.5e-6"`, "-1E-4000", "1e-99999999999999999999999"] {
      expect refusal_of_value(value) == too_many_places
    }

    expect refusal_of_value("1e99999999999999999999999") == "readings[1].value: is out of range"
    expect refusal_of_value("true") == "readings[1].value: must be a number"
  })
}

test "decimal places are named before the range, and zeros at the end or quotes change no value" {
  with_server(() => {
    _ = set_up("air", max_gap_ms: 90_000)
    refusal = post("air", [(0, "2000000000.0000001")])
    expect refusal.status() == 400
    expect refusal.text_at("message") == "readings[0].value: must have at most 6 decimal places"
    expect post("air", [(0, "1.5000000")]).int_at("added") == 1
    expect post("air", [(0, `"1.5"`)]).int_at("added") == 0
  })
}
