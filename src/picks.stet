// Chooses which readings to send, most useful first. It only proposes: curve.stet works out the
// error and the outages, so a mistake here can make a curve coarser, but not untrue.
import ./curve { History, is_settled, scaled_distance, spans }
import ./goal { Goal, MaxError, are_enough, needs_no_point }
import ./range { Range }
import ./update { Held }

// `required` and `order` are positions in a history's readings. An error that's within the goal
// counts as 0.
pub type Picks {
  pub readonly required: List<Size>,  // the ends, the edge readings, and what the reader holds
  order: List<Size> = [],
  errors: List<Int>,  // the range's error with none of `order`, with one, and so on
  pub readonly is_complete: Bool,  // whether the series has enough with all of `order`
  earlier: Size = 0,  // how many picks the chain had before these
  stretches: Stretches = Stretches {},  // what's left to pick from
}
  claim is_rising(@required) and are_new(@order, @required) and @errors.size == @order.size + 1
  claim @stretches.is_ready() and @stretches.shows(@required) and @stretches.shows(@order)

spec fn is_rising(positions: [Size]) -> Bool {
  every j in 0..positions.size {
    every i in 0..j { positions[i] < positions[j] }
  }
}

spec fn are_new(order: [Size], required: [Size]) -> Bool {
  every j in 0..order.size {
    not required.has(order[j]) and every i in 0..j { order[i] != order[j] }
  }
}

// Whether these positions rise from the first reading to the last, by way of each point in `held`.
pub spec fn can_follow(chosen: [Size], history: History, held: Held) -> Bool {
  opaque
  spans(chosen, history.readings.size) and every at, _ in held {
    any position in chosen { history.readings[position].at == at }
  }
}

// Whether these picks were made for this history, this reader and this range.
pub spec fn Picks.suits(self, history: History, held: Held, range: Range) -> Bool {
  can_follow(@required, history, held)
    and range.has_edges_in(history, @required)
    and @is_for(history)
}

pub spec fn Picks.is_for(self, history: History) -> Bool {
  opaque
  @stretches.is_valid(history.readings.size)
    and every position in @order { position < history.readings.size }
}

pub proof fn chosen_can_follow(
  picks: Picks,
  count: Size,
  history: History,
  held: Held,
  range: Range,
) {
  require picks.suits(history, held, range), count <= picks.count()
  claim can_follow(picks.chosen(count), history, held)
  claim range.has_edges_in(history, picks.chosen(count))
  claim if count > 0 {
    any position in picks.chosen(count) { not held.has(history.readings[position].at) }
  }

  prove if count > 0 {
    picks.chosen(count).has(picks.order[0]) and not held.has(history.readings[picks.order[0]].at)
  }
}

// Starts from the readings at the times in `held`, and picks at most `limit` more. They're in the
// goal's range, and stop at the first that meets it.
//
// Two aims take turns: the reading that's farthest from the curve, and an edge of the longest
// outage that's still hidden. So a flaky instrument's outages can't use up its whole share. The
// turns go on from the `earlier` picks of the chain, or each small reply would start with an
// outage.
pub fn Picks.new(
  history: History,
  held: Held,
  limit: Int,
  earlier: Size = 0,
  goal: Goal = Goal {},
) -> Picks {
  claim result.suits(history, held, goal.span())

  // It has a pick unless the reader needs none.
  claim if limit > 0 and result.count() == 0 { are_enough(history, result.required, goal) }

  required = required_positions(history, held, goal.span())
  var stretches = Stretches { tolerance: goal.tolerance() }
  for k in 1..required.size {
    invariant every stretch in stretches.all {
      not stretch.is_split and stretch.to <= required[k - 1]
    }

    invariant if stretches.has_enough() {
      every j in 1..k { needs_no_point(history, required[j - 1], required[j], goal) }
    }

    (from, to) = (required[k - 1], required[k])
    if goal.span().overlaps(history.readings[from].at, history.readings[to].at) {
      stretches.add(history, from, to, 0)
    }
  }

  var picks = Picks {
    required,
    errors: [stretches.error()],
    is_complete: stretches.has_enough(),
    earlier,
    stretches,
  }

  picks.pick_up_to(history, limit)
  picks
}

// Picks more, up to `limit` in all, and then frees the memory that picking takes.
pub fn Picks.finish(edit self, history: History, limit: Int) {
  proved require @is_for(history)
  claim @is_for(history) and @required == old @required

  @pick_up_to(history, limit)
  @stretches = Stretches {}
}

fn Picks.pick_up_to(edit self, history: History, limit: Int) {
  proved require @is_for(history)
  claim @is_for(history) and @required == old @required
  claim if limit > 0 and @order.size == 0 { (old @stretches).has_enough() }

  while @order.size < limit {
    // A pick comes from inside a stretch, and no stretch hides a chosen point, so each one is new.
    invariant @stretches.shows(@required) and @stretches.shows(@order)
    invariant if @order.size == 0 { @stretches.has_enough() == (old @stretches).has_enough() }

    prefers_outage = (@earlier + @order.size) % 2 == 0
    @order.push(@stretches.split_next(history, prefers_outage) else break)
    @errors.push(@stretches.error())
    @is_complete = @stretches.has_enough()
  }
}

pub fn Picks.count(self) -> Size { @order.size }

// The required positions and the first `count` picks, in order of time.
pub fn Picks.chosen(self, count: Size) -> List<Size> {
  require count <= @order.size
  claim is_rising(result)
  claim if count == 0 { result == @required }
  claim every position: Size {
    result.has(position) == (@required.has(position) or @order[..count].has(position))
  }

  (@required + @order[..count]).sorted()
}

// How many picks to send, if there's room for `room`. One more point can raise the error until the
// next few bring it down, as at a spike, so this stops where it's lowest in the last quarter.
pub fn Picks.best_stop(self, room: Size) -> Size {
  claim room - room / 4 <= result <= room

  var best = room
  for count in reverse room - room / 4..room {
    if @errors[count] < @errors[best] { best = count }
  }

  best
}

fn required_positions(history: History, held: Held, range: Range) -> List<Size> {
  claim can_follow(result, history, held) and range.has_edges_in(history, result)
  claim is_rising(result)

  var positions: List<Size> = held.keys().map(at => position_of(history, at))
  if not history.readings.is_empty() {
    (first, last) = range.edges(history)
    positions.extend([0, first, last, history.readings.size - 1])
  }

  positions.sort()
  positions.dedup()
  positions.shrink_to_fit()
  positions
}

fn position_of(history: History, at: Int) -> Size {
  claim result < history.readings.size and history.readings[result].at == at

  position = history.readings.partition_point(reading => reading.at < at)
  if history.readings.get(position)?.at != at { panic("a reader's points are stored readings") }
  position
}

// The readings between two neighboring points of the curve. `lopsided` counts the splits in a row
// that left it nearly as long as it was.
data Stretch { from: Size, to: Size, lopsided: Int, is_split: Bool = false }

// A stretch that's waiting to be split at `position`. The highest `rank` goes first.
data Candidate { rank: Int, stretch: Size, position: Size }

fn goes_before(a: Candidate, b: Candidate) -> Bool { (a.rank, b.stretch) > (b.rank, a.stretch) }

type Stretches {
  tolerance: MaxError = 0,  // A stretch isn't split for an error of this much or less.
  all: List<Stretch> = [],
  by_error: Heap<Candidate> = Heap(),
  by_outage: Heap<Candidate> = Heap(),
}

// Whether the stretches that haven't been split are apart, and each candidate is inside its own.
spec fn Stretches.is_valid(self, count: Int) -> Bool {
  (every stretch in @all { stretch.from < stretch.to < count })
    and (every j in 0..@all.size {
      every i in 0..j {
        @all[i].is_split
          or @all[j].is_split
          or @all[i].to <= @all[j].from
          or @all[j].to <= @all[i].from
      }
    })
    and are_inside(@by_error, @all)
    and are_inside(@by_outage, @all)
}

spec fn are_inside(candidates: Heap<Candidate>, stretches: [Stretch]) -> Bool {
  every candidate in candidates.items() {
    candidate.stretch < stretches.size
      and stretches[candidate.stretch].from < candidate.position < stretches[candidate.stretch].to
  }
}

// Whether the top of each heap is a stretch that hasn't been split.
spec fn Stretches.is_ready(self) -> Bool {
  has_whole_top(@by_error, @all) and has_whole_top(@by_outage, @all)
}

spec fn has_whole_top(candidates: Heap<Candidate>, stretches: [Stretch]) -> Bool {
  if candidates.peek() is some(top) {
    top.stretch < stretches.size and not stretches[top.stretch].is_split
  }
}

// Whether the reading at this position is still left off the curve.
spec fn Stretches.hides(self, position: Int) -> Bool {
  any stretch in @all {
    not stretch.is_split and stretch.from < position < stretch.to
  }
}

spec fn Stretches.shows(self, positions: [Size]) -> Bool {
  every position in positions { not @hides(position) }
}

fn Stretches.error(self) -> Int { @by_error.peek()?.rank else 0 }
fn Stretches.has_enough(self) -> Bool { @by_error.is_empty() and @by_outage.is_empty() }

fn Stretches.add(edit self, history: History, from: Size, to: Size, lopsided: Int) {
  proved require @is_valid(history.readings.size) and from < to < history.readings.size
  proved require every other in @all { other.is_split or other.to <= from or to <= other.from }
  claim @is_valid(history.readings.size)
  claim @all == if to == from + 1 { old @all } else { old @all + [Stretch { from, to, lopsided }] }
  claim if @has_enough() {
    (old self).has_enough() and is_settled(history, from, to, @tolerance)
  }

  if to == from + 1 { return }
  stretch = @all.size
  @all.push(Stretch { from, to, lopsided })

  error = history.error_between(from, to)
  if error > @tolerance {
    position = farthest(history, from, to, margin: 1)
    @by_error.push(Candidate { rank: error, stretch, position }, goes_before)
  }

  var longest = from
  for i in from + 1..to {
    invariant from <= longest < i
    invariant every j in from..i { history.gap_after(j) <= history.gap_after(longest) }

    if history.gap_after(i) > history.gap_after(longest) { longest = i }
  }

  if history.gap_after(longest) > history.max_gap_ms {
    position = if longest == from { from + 1 } else { longest }
    @by_outage.push(Candidate { rank: history.gap_after(longest), stretch, position }, goes_before)
  }
}

// A growing or fading wave has its farthest reading near one end every time, and so it is with the
// longest of equal or growing outages. Scanning the rest again for each pick would take quadratic
// time, so a long stretch is then split near its middle, at a reading that serves the same aim.
const max_lopsided = 8
const short_stretch = 64

// Returns the position that it split at, or none if the series has enough.
fn Stretches.split_next(edit self, history: History, prefers_outage: Bool) -> Size? {
  proved require @is_valid(history.readings.size) and @is_ready()
  claim @is_valid(history.readings.size) and @is_ready()
  claim if result is some(position) { (old self).hides(position) and not @hides(position) }
  claim (result is none) == (old self).has_enough()
  claim every position: Int { (old self).hides(position) or not @hides(position) }

  (worst, longest) = (@by_error.peek(), @by_outage.peek())
  is_for_outage = longest is not none and (prefers_outage or worst is none)
  next: Candidate = try if is_for_outage { longest } else { worst }
  Stretch { from, to, lopsided, .. } = @all[next.stretch]
  length = to - from
  position = if lopsided < max_lopsided or length <= short_stretch {
    next.position
  } else if is_for_outage {
    central_outage(history, from, to, margin: length / 4)
  } else {
    farthest(history, from, to, margin: length / 4)
  }

  @all[next.stretch].is_split = true
  in_a_row = min(lopsided, max_lopsided) + 1
  @add(history, from, position, if is_most(position - from, length) { in_a_row } else { 0 })
  @add(history, position, to, if is_most(to - position, length) { in_a_row } else { 0 })

  drop_split(edit @by_error, @all)
  drop_split(edit @by_outage, @all)
  position
}

fn is_most(part: Int, whole: Int) -> Bool { part * 8 > whole * 7 }

fn drop_split(edit candidates: Heap<Candidate>, stretches: [Stretch]) {
  proved require are_inside(candidates, stretches)
  claim are_inside(candidates, stretches) and has_whole_top(candidates, stretches)

  while candidates.peek() is some(top) and stretches[top.stretch].is_split {
    candidates.pop(goes_before)
  }
}

// The reading that's farthest from the line between two others, and at least `margin` from both.
fn farthest(history: History, from: Size, to: Size, margin: Size) -> Size {
  proved require from + margin <= to - margin
  claim from + margin <= result <= to - margin

  (a, b) = (history.readings[from], history.readings[to])
  var position = from + margin, worst: i128 = 0
  for i in from + margin..=to - margin {
    distance = scaled_distance(history.readings[i], a, b)
    if distance > worst {
      position = i
      worst = distance
    }
  }

  position
}

// An edge of the longest outage that's at least `margin` readings from both ends of a stretch, or
// else of the one that comes nearest to that. Of equal ones, it's the nearest to the middle.
fn central_outage(history: History, from: Size, to: Size, margin: Size) -> Size {
  proved require from + 1 < to
  claim from < result < to

  var best = from, best_rank = (0, 0, 0)
  for i in from..to {
    gap = history.gap_after(i)
    if gap <= history.max_gap_ms { continue }
    depth = min(i - from, to - i)
    rank = (min(depth, margin), gap, depth)
    if rank > best_rank { (best, best_rank) = (i, rank) }
  }

  max(best, from + 1)
}
