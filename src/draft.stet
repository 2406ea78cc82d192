// The parts that one series could have in a reply. The smallest two are worked out before the
// reply's size is looked at, so that a size that a refusal names is enough when it's asked for.
import ./part { Part, Source, is_honest }
import ./picks { Picks }

// However small the reply, this many points are picked, so that a refusal knows what would fit.
const min_picks = 64

// `smallest` has just the ends, the edge readings and any corrected links. `next` is the smallest
// part that has a pick too.
pub type Draft { picks: Picks, pub readonly smallest: Part, pub readonly next: Part? }
  // A series that doesn't have enough always has a point to send.
  claim (@next is none) == @smallest.has_enough
  claim if @next is some(part) { part.brings_a_point() }

pub spec fn Draft.is_for(self, source: Source) -> Bool {
  opaque
  @picks.suits(source.history, source.holding.points, source.goal.span())
    and is_honest(@smallest, source)
    and if @next is some(part) { is_honest(part, source) }
}

pub fn Draft.new(source: Source) -> Draft {
  claim result.is_for(source)
  claim never panics except [picks.position_of]

  picks =
    Picks.new(source.history, source.holding.points, min_picks, source.holding.picks, source.goal)
  smallest = Part.of_picks(source, picks, 0)
  if smallest.has_enough { return Draft { picks, smallest, next: none } }

  // The last few points may cost less than one, since they can save links and digits of the error.
  var next = Part.of_picks(source, picks, 1)
  if whole_part(source, picks) is some(whole) and whole.size() <= next.size() { next = whole }
  Draft { picks, smallest, next }
}

// Goes on picking, up to `limit` points in all.
pub fn Draft.finish(edit self, source: Source, limit: Int) {
  proved require @is_for(source)
  claim @is_for(source) and identical(@smallest, old @smallest) and identical(@next, old @next)
  claim never panics

  @picks.finish(source.history, limit)
}

// The bytes beyond the smallest part that bring a pick, or none if the series has enough.
pub fn Draft.cost_of_next(self) -> Size? {
  @next.map(part => max(part.size() - @smallest.size(), 0))
}

// The bytes beyond the smallest part that give the series enough, or none if its picks can't.
pub fn Draft.cost_of_all(self, source: Source) -> Int? {
  proved require @is_for(source)
  claim never panics

  whole_part(source, @picks).map(part => part.size() - @smallest.size())
}

// The best part with a pick that fits in `max_size` bytes. Each one is measured as it would be
// sent, because a point's size depends on its neighbors.
pub fn Draft.largest_part(self, source: Source, max_size: Int) -> Part? {
  proved require @is_for(source)
  claim (result is not none) == (@next is some(part) and part.size() <= max_size)
  claim if result is some(part) {
    part.size() <= max_size and is_honest(part, source) and part.brings_a_point()
  }

  claim never panics

  var best = try @next
  if best.size() > max_size { return none }
  if whole_part(source, @picks) is some(whole) and whole.size() <= max_size { return whole }

  var low = 1, high = @picks.count()
  while low < high {
    invariant 1 <= low and high <= @picks.count() and (low == 1 or low <= high)

    middle = (low + high + 1) / 2
    part = Part.of_picks(source, @picks, middle)
    if part.size() <= max_size { (low, best) = (middle, part) } else { high = middle - 1 }
  }

  // Once in a while fewer points take more bytes, since they may need more links.
  stop = @picks.best_stop(low)
  if stop == low { return best }
  part = Part.of_picks(source, @picks, stop)
  if part.size() <= max_size { part } else { best }
}

// The part that gives the series enough, if that takes some picks and they've all been made.
fn whole_part(source: Source, picks: Picks) -> Part? {
  proved require picks.suits(source.history, source.holding.points, source.goal.span())
  claim if result is some(part) { is_honest(part, source) and part.brings_a_point() }

  if not picks.is_complete or picks.count() == 0 { return none }
  Part.of_picks(source, picks, picks.count())
}
