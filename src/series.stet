// The routes that set up and list series.
import error
import json { Json }
import server/http { Request, Response, SignedIn, Staff }
import server/verbs { Verbs }
import ./access
import ./state { database, Gap, Label, Name, Priority, Series }

pub fn add_routes(edit router: http.Router<Text>) {
  router.read("GET /series", list)
  router.write("PUT /series/:name", set_up)
}

data Setup is Json { unit: Label, instrument: Label, max_gap_ms: Gap, priority: Priority }

fn set_up(caller: Staff<Text>, request: Request, name: Name, setup: Setup) -> Response {
  Setup { unit, instrument, max_gap_ms, priority } = setup
  database.write(request, caller, (state, tx) => {
    // `Staff` depends on a setting of the server's, which the proof of `State.rules` can't see.
    if tx.role < access.manager_role { fail error.forbidden() }

    stored = state.series.get(name)
    if stored is some(series) and series.unit != unit and state.readings.count_under(name) > 0 {
      fail error.conflict(
        "This series has readings in another unit. Set up a new series for the new unit.",
        code: "unit_in_use",
      )
    }

    status: u16 = if stored is none { 201 } else { 200 }
    state.series.put(name, Series { unit, instrument, max_gap_ms, priority })
    http.json_of(status, setup)
  })
}

type PageSize = Int where 1 <= it <= 200
data Wanted is http.Query { from: Text = "", limit: PageSize = 50 }

// `first` and `last` are the times of the series' oldest and newest readings.
data Listed {
  name: Text,
  unit: Text,
  instrument: Text,
  max_gap_ms: Int,
  priority: Int,
  first: Int?,
  last: Int?,
}

data Listing is Json { series: List<Listed>, next: Text? }

fn list(_: SignedIn<Text>, request: Request, wanted: Wanted) -> Listing {
  database.read(request, state => {
    page = state.series.all().page(wanted.from, wanted.limit, (name, series) => {
      Series { unit, instrument, max_gap_ms, priority } = series
      first = state.readings.all().under(name).first().map(row => row.key().1)
      last = state.readings.all().under(name).reversed().first().map(row => row.key().1)
      Listed { name, unit, instrument, max_gap_ms, priority, first, last }
    })

    Listing { series: page.items, next: page.next }
  })
}
