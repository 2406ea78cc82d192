// Chooses which readings to send, most useful first. It only proposes: curve.stet works out the
// error and the outages, so a mistake here can make a curve coarser, but not untrue.
import ./curve { History, scaled_distance }

// All of these are positions in a history's readings.
pub type Picks {
  required: List<Size>,  // the two ends, and what the reader already holds
  order: List<Size>,
  errors: List<Int>,               // the curve's error with none of `order`, with one, and so on
  pub readonly is_complete: Bool,  // whether the curve is exact with all of `order`
}

// Starts from the readings at the times in `held`, and picks at most `limit` more.
//
// Two aims take turns: the reading that's farthest from the curve, and an edge of the longest
// outage that's still hidden. So a flaky instrument's outages can't use up its whole share. The
// turns go on from the `earlier` picks of the chain, or each small reply would start with an
// outage.
pub fn Picks.new(history: History, held: [Int], limit: Int, earlier: Size = 0) -> Picks {
  required = required_positions(history, held)
  var stretches = Stretches {}
  for k in 1..required.size { stretches.add(history, required[k - 1], required[k], 0) }

  var order = List<Size>(), errors: List<Int> = [stretches.error()]
  while order.size < limit {
    prefers_outage = (earlier + order.size) % 2 == 0
    order.push(stretches.split_next(history, prefers_outage) else break)
    errors.push(stretches.error())
  }

  Picks { required, order, errors, is_complete: stretches.is_exact() }
}

pub fn Picks.count(self) -> Size { @order.size }

// The required positions and the first `count` picks, in order of time.
pub fn Picks.chosen(self, count: Size) -> List<Size> { (@required + @order[..count]).sorted() }

// How many picks to send, if there's room for `room`. One more point can raise the error until the
// next few bring it down, as at a spike, so this stops where it's lowest in the last quarter.
pub fn Picks.best_stop(self, room: Size) -> Size {
  var best = room
  for count in reverse room - room / 4..room {
    if @errors[count] < @errors[best] { best = count }
  }

  best
}

fn required_positions(history: History, held: [Int]) -> List<Size> {
  readings = history.readings
  var positions: List<Size> = held.map(at => readings.partition_point(reading => reading.at < at))
  if not readings.is_empty() { positions.extend([0, readings.size - 1]) }
  positions.sort()
  positions.dedup()
  positions
}

// The readings between two neighboring points of the curve. `lopsided` counts the splits in a row
// that left it nearly as long as it was.
data Stretch { from: Size, to: Size, lopsided: Int, is_split: Bool = false }

// A stretch that's waiting to be split at `position`. The highest `rank` goes first.
data Candidate { rank: Int, stretch: Size, position: Size }

fn goes_before(a: Candidate, b: Candidate) -> Bool { (a.rank, b.stretch) > (b.rank, a.stretch) }

// The top of each heap is always a stretch that hasn't been split.
type Stretches {
  all: List<Stretch> = [],
  by_error: Heap<Candidate> = Heap(),
  by_outage: Heap<Candidate> = Heap(),
}

fn Stretches.error(self) -> Int { @by_error.peek()?.rank else 0 }
fn Stretches.is_exact(self) -> Bool { @by_error.is_empty() and @by_outage.is_empty() }

fn Stretches.add(edit self, history: History, from: Size, to: Size, lopsided: Int) {
  if to == from + 1 { return }
  stretch = @all.size
  @all.push(Stretch { from, to, lopsided })

  error = history.error_between(from, to)
  if error > 0 {
    position = farthest(history, from, to, margin: 1)
    @by_error.push(Candidate { rank: error, stretch, position }, goes_before)
  }

  var longest = from
  for i in from + 1..to {
    if history.gap_after(i) > history.gap_after(longest) { longest = i }
  }

  if history.gap_after(longest) > history.max_gap_ms {
    position = if longest == from { from + 1 } else { longest }
    @by_outage.push(Candidate { rank: history.gap_after(longest), stretch, position }, goes_before)
  }
}

// A growing or fading wave has its farthest reading near one end every time, and scanning the rest
// again for each pick would take quadratic time. So a long stretch is then split near its middle.
const max_lopsided = 8
const short_stretch = 64

// Returns the position that it split at, or none if the curve is exact.
fn Stretches.split_next(edit self, history: History, prefers_outage: Bool) -> Size? {
  (worst, longest) = (@by_error.peek(), @by_outage.peek())
  next: Candidate = try if prefers_outage { longest else worst } else { worst else longest }
  Stretch { from, to, lopsided, .. } = @all[next.stretch]
  length = to - from
  position = if lopsided >= max_lopsided and length > short_stretch {
    farthest(history, from, to, margin: length / 4)
  } else {
    next.position
  }

  @all[next.stretch].is_split = true
  for (start, end) in [(from, position), (position, to)] {
    @add(history, start, end, if (end - start) * 8 > length * 7 { lopsided + 1 } else { 0 })
  }

  drop_split(edit @by_error, @all)
  drop_split(edit @by_outage, @all)
  position
}

fn drop_split(edit candidates: Heap<Candidate>, stretches: [Stretch]) {
  while candidates.peek() is some(top) and stretches[top.stretch].is_split {
    candidates.pop(goes_before)
  }
}

// The reading that's farthest from the line between two others, and at least `margin` from both.
fn farthest(history: History, from: Size, to: Size, margin: Size) -> Size {
  (a, b) = (history.readings[from], history.readings[to])
  var position = from + margin, worst: i128 = 0
  for i in from + margin..=to - margin {
    distance = scaled_distance(history.readings[i], a, b)
    if distance > worst {
      position = i
      worst = distance
    }
  }

  position
}
