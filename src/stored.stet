// Loads the series that a reply is about, with their stored readings.
import error
import ./curve { History }
import ./focus { Focus }
import ./holding { Holding }
import ./part { Source }
import ./reading { Reading, Time }
import ./state { State, Window }

// Whether `history` has each stored reading of this series in the window, and no others.
spec fn has_stored_readings(history: History, state: State, name: Text, window: Window) -> Bool {
  opaque
  (every reading in history.readings {
    window.from <= reading.at <= window.to
      and state.readings.row((name, reading.at)) == reading.value
  })
    and every at: Time {
      if window.from <= at <= window.to and state.readings.row((name, at)) is some(value) {
        history.readings.has(Reading { at, value })
      }
    }
}

// Whether `source` is the named series as it's stored, with the manager's settings for it.
spec fn is_stored(source: Source, state: State, name: Text, window: Window) -> Bool {
  opaque
  source.name == name
    and has_stored_readings(source.history, state, name, window)
    and state.series.row(name) is some(series)
    and source.priority == series.priority
    and source.history.max_gap_ms == series.max_gap_ms
}

pub spec fn are_stored(
  found: [Source],
  state: State,
  window: Window,
  focus: Focus,
  holdings: [Holding],
) -> Bool {
  every i, source in found {
    i < focus.series.size
      and i < holdings.size
      and is_stored(source, state, focus.series[i], window)
      and source.goal == focus.goal_for(focus.series[i])
      and source.is_brief == focus.is_brief
      and identical(source.holding, holdings[i])
  }
}

// Reads each series as it's stored now, so a follow-up accounts for readings that came since.
pub fn sources(
  state: State,
  window: Window,
  focus: Focus,
  take holdings: List<Holding>,
  limit: Int,
) -> List<Source> {
  require holdings.size == focus.series.size
  claim if succeeds {
    result.size == focus.series.size and are_stored(result, state, window, focus, old holdings)
  }

  var found = List<Source>(), count = 0
  for i, holding in take holdings {
    name = focus.series[i]
    series = state.series.get(name)
      else fail error.new(404, "There's no series with the name at {i}.", code: "unknown_series")

    history = load(state, name, window, series.max_gap_ms, limit - count)
      else fail error.new(422, "This covers over {limit} readings.", code: "too_many_readings")

    count += history.readings.size
    found.push(Source {
      name,
      priority: series.priority,
      history,
      holding,
      goal: focus.goal_for(name),
      is_brief: focus.is_brief,
    })
  }

  found
}

// Returns none if the series has over `limit` readings in the window.
fn load(state: State, name: Text, window: Window, max_gap_ms: Int, limit: Int) -> History? {
  claim if result is some(history) {
    has_stored_readings(history, state, name, window) and history.max_gap_ms == max_gap_ms
  }

  var history = History.new(max_gap_ms)
  for row in state.readings.all().from((name, window.from)).through((name, window.to)) {
    invariant history.max_gap_ms == max_gap_ms
    invariant every reading in history.readings {
      window.from <= reading.at <= window.to
        and state.readings.row((name, reading.at)) == reading.value
    }

    invariant every at: Time {
      if window.from <= at <= window.to and state.readings.row((name, at)) is some(value) {
        history.readings.has(Reading { at, value }) or _rest.rows_left().has((name, at))
      }
    }

    if history.readings.size >= limit { return none }
    history.push(Reading { at: row.key().1, value: row.value() })
  }

  history.shrink_to_fit()
  history
}
