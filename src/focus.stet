// What a reader asks of one reply, within the series and the window of its chain.
import error
import ./goal { Goal, MaxError }
import ./range { Range }
import ./reading { Time }
import ./state { Name, Window }

pub type Names = List<Name>
  where 1 <= it.size <= 64 and Set.of(it).size == it.size, "must be 1 to 64 different names"

pub type MaxErrors = Map<Text, MaxError>

// The reply lists `series`, in that order. If it's brief, it skips those that have nothing new.
pub data Focus { series: Names, range: Range?, max_errors: MaxErrors?, is_brief: Bool }

// What the reader left out is none.
pub fn Focus.new(
  window: Window,
  series: Names? = none,
  from: Time? = none,
  to: Time? = none,
  max_errors: MaxErrors? = none,
  is_brief: Bool = false,
) -> Focus {
  claim if succeeds { result.series == (series else window.series) }
  claim if succeeds {
    every name in result.series { window.series.has(name) }
  }

  claim if succeeds and result.is_brief { result.range is none and result.max_errors is none }

  if is_brief and not (from is none and to is none and max_errors is none) {
    fail error.bad_request("`brief` can't be given with `from`, `to` or `max_error`.")
  }

  // A first request's times are the window's, and a follow-up's are a range in it.
  if window.from > window.to or (from is some(start) and to is some(end) and start > end) {
    fail error.bad_request("`from` is after `to`.")
  }

  listed: Names = series else window.series
  if max_errors is some(given) and given.any((name, _) => not listed.any(it => it == name)) {
    fail error.bad_request("`max_error` names a series that isn't listed.")
  }

  if not listed.all(name => window.series.has(name)) {
    fail error.new(422, "A name in `series` isn't in this chain.", code: "outside_chain")
  }

  (first, last) = (from else window.from, to else window.to)
  if not (window.from <= first <= last <= window.to) {
    fail error.new(422, "`from` or `to` is outside this chain's window.", code: "outside_chain")
  }

  range = if from is none and to is none { none } else { some(Range { from: first, to: last }) }
  Focus { series: listed, range, max_errors, is_brief }
}

pub fn Focus.goal_for(self, name: Str) -> Goal {
  claim result.range == @range and (result.max_error is none) == (@max_errors is none)
  claim if @max_errors is some(given) {
    result.max_error == if given.has(name) { given[name] } else { 0 }
  }

  Goal { range: @range, max_error: @max_errors.map(given => given.get(name) else 0) }
}

// Where each listed series is among the chain's.
pub fn Focus.positions_in(self, window: Window) -> List<Size> {
  claim @is_at(result, window)

  @series.map(name => window.series.find(name) else panic("a listed series is in its chain"))
}

// The positions of the chain's series that aren't listed.
pub fn Focus.left_out_of(self, window: Window) -> List<Size> {
  List.filled_by(window.series.size, i => Size(i)).filter(i => not @series.has(window.series[i]))
}

pub spec fn Focus.is_at(self, positions: [Size], window: Window) -> Bool {
  positions.size == @series.size
    and every i, name in @series { window.series.get(positions[i]) == name }
}
