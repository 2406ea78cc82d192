// The route that instruments post their readings to.
import decimal
import error
import json { Json }
import server/http { Later, Request, Response, SignedIn }
import server/verbs { Verbs }
import ./reading { Time }
import ./state { database, Name, State }

const max_batch = 10_000

pub fn add_routes(edit router: http.Router<Text>) {
  router.with(http.Options { max_body: 2_000_000, cpu: 2s }, group => {
    group.write("POST /series/:name/readings", post)
  })
}

// A value with more places is refused. Rounding it would store something that wasn't measured.
type Millionths = Decimal(6)
type Measured = Millionths where -1_000_000_000 <= it <= 1_000_000_000

data Posted { at: Time, value: Measured }
type Batch = List<Posted> where it.size <= max_batch, "can have at most 10,000 readings"
data Posting is Json { readings: Batch }
data Stored is Json { added: Int }

// Readings may come late, out of order or twice. The whole batch is saved, or none of it is.
fn post(
  caller: SignedIn<Text>,
  request: Request,
  name: Name,
  written: Later<json.Doc>,
  body: Later<Posting>,
) -> Response {
  posting = body.read() catch refusal { fail with_true_reason(refusal, written) }
  database.write(request, caller, (state, tx) => {
    http.json_of(200, Stored { added: add(edit state, tx.user_id, name, posting.readings) })
  })
}

// The JSON library calls a value with too many places "out of range" if it has an exponent.
fn with_true_reason(refusal: error.Error, written: Later<json.Doc>) -> error.Error {
  field = error.field_of(refusal)
  place = field.trim_prefix("readings[").strip_suffix("].value")?.to_int() else return refusal
  number = written.read().at("readings").item(place).at("value").json()
  if not has_too_many_places(number.trim_chars(`"`)) { return refusal }
  error.with_field(error.bad_request("must have at most 6 decimal places"), field)
}

fn has_too_many_places(number: Str) -> Bool {
  decimal.split(number) is some(parts) and parts.significant().1 < -Millionths.places
}

// Returns how many of the readings are new.
fn add(edit state: State, user: Str, name: Name, batch: [Posted]) -> Int {
  claim if succeeds {
    every posted in batch { state.readings.row((name, posted.at)) == posted.value.units }
  }

  // Readers take whatever is stored for a real reading, so nothing is added that wasn't posted.
  claim every other: Text {
    every at: Time {
      state.readings.row((other, at)) == (old state).readings.row((other, at))
        or (other == name and any posted in batch { posted.at == at })
    }
  }

  // A series' instrument is refused only for contradicting a stored reading, or its own batch.
  claim if (old state).series.row(name)?.instrument == user and agrees(old state, name, batch) {
    succeeds
  }

  series = error.found(state.series.get(name))
  if series.instrument != user { fail error.forbidden() }

  var added = 0
  for posted in batch {
    invariant if agrees(old state, name, batch) { agrees(state, name, batch) }

    if state.readings.get((name, posted.at)) is some(stored) {
      if stored != posted.value.units {
        fail error.conflict("There's another value at {posted.at}.", code: "reading_differs")
      }
    } else {
      state.readings.insert((name, posted.at), posted.value.units)
      added += 1
    }
  }

  added
}

spec fn agrees(state: State, name: Text, batch: [Posted]) -> Bool {
  every posted in batch {
    (state.readings.row((name, posted.at)) else posted.value.units) == posted.value.units
      and every other in batch {
        other.at != posted.at or other.value.units == posted.value.units
      }
  }
}
