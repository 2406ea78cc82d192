// The routes that set up series.
import json { Json }
import server/http { Request, Response, Staff }
import server/verbs { Verbs }
import ./state { database, Gap, Label, Name, Priority, Series }

pub fn add_routes(edit router: http.Router<Text>) { router.write("PUT /series/:name", set_up) }

data Setup is Json { unit: Label, instrument: Label, max_gap_ms: Gap, priority: Priority }

fn set_up(caller: Staff<Text>, request: Request, name: Name, setup: Setup) -> Response {
  Setup { unit, instrument, max_gap_ms, priority } = setup
  database.write(request, caller, (state, _) => {
    status: u16 = if state.series.has(name) { 200 } else { 201 }
    state.series.put(name, Series { unit, instrument, max_gap_ms, priority })
    http.json_of(status, setup)
  })
}
