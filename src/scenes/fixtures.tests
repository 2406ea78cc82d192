// The series that several files of scenes set up.
import server/scenarios { Reply }
import ../curve { History }
import ../samples { history_of, new_year, squares }
import ./client { Body, add_series, ask, ask_with }

pub const minute = 60_000

// A reading each minute from 0 on, with these values in whole units.
pub fn each_minute(values: [Int]) -> History {
  history_of(List.filled_by(values.size, i => (i * minute, values[i] * 1_000_000)), 90_000)
}

pub const storm: List<Int> = [0, 0, 8, 0, 0, 0, 1, 4, 1, 0, 0]

pub const weather: List<Text> = ["air", "wind", "snow", "pressure", "ozone", "humidity"]

pub fn numbered_names(count: Size) -> List<Text> { List.filled_by(count, i => "s{i.zero_pad(2)}") }

// The first few of `count` series have these priorities, and the rest have 1.
pub fn all_priorities(priorities: [Int], count: Size) -> List<Int> {
  List.filled_by(count, i => priorities.get(i) else 1)
}

// Sets up series that all have the same readings, and returns the first reply about them.
pub fn begin_squares(
  names: [Text],
  budget: Int,
  priorities: [Int] = [],
  size: Size = 4_000,
  first_at: Int = new_year,
  to: Int? = none,
) -> Reply {
  for i, priority in all_priorities(priorities, names.size) {
    add_series(names[i], squares(size, first_at), priority)
  }

  ask_with(Body { series: copy names, to, budget })
}

pub const last_square = 1_799_001_540_000

// Air's points take more bytes than the others', since it has outages, uneven times and six places.
pub fn begin_costly_air(priority: Int) -> Reply {
  readings = List.filled_by(4_000, i => {
    at = new_year + minute * (i + 20 * (i / 50)) + i * i % 997
    (at, 7_919 * i * i % 40_000_003 - 60_000_000)
  })

  add_series("air", history_of(readings, 90_000), priority)
  for name in ["wind", "snow"] { add_series(name, squares(4_000)) }
  ask(["air", "wind", "snow"], 2_000)
}

pub fn minutes(from: Int, to: Int) -> Body { Body { from: from * minute, to: to * minute } }

pub fn air_within(max_error: Int) -> Map<Text, Int> { Map.of_pairs([("air", max_error)]) }
