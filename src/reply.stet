// Fits several series into one reply, sharing its bytes by their priorities.
import ./part { Part, Source, is_honest }
import ./picks { Picks }
import ./shares { Bid, Queue }
import ./state { Served }

pub data Reply { parts: List<Part>, body: Text, served: List<Served> }

// It takes a body of `needed` bytes to keep every curve true and to bring a point, if one is left.
pub data TooSmall { needed: Int }

// A point takes at least a digit and a comma for its time, and the same for its value.
const min_point_size = 4

// However small the reply, this many points are picked, so that a refusal knows what would fit.
const min_picks = 64

// `past` is what the series had in the earlier replies of the same chain, oldest first.
pub fn Reply.new(
  sources: [Source],
  cursor: Str,
  max_size: Int,
  past: [List<Served>] = [],
) -> Reply {
  claim if succeeds { result.body.size <= max_size }
  claim if succeeds { result.body_without_cursor().size <= max_size }
  claim if succeeds { result.body == body_of(cursor, result.parts) }
  claim if succeeds { are_honest(result.parts, sources) }
  claim if succeeds {
    (any part in result.parts { part.sent.times is not none })
      or every part in result.parts { part.sent.done }
  }

  limit = max(max_size / min_point_size, min_picks)
  all_picks = List.filled_by(sources.size, i => {
    earlier = past.sum(reply => Int(reply[i].picks))
    Picks.new(sources[i].history, sources[i].held, limit, earlier)
  })

  var parts = List<Part>()
  for i, source in sources {
    invariant are_honest(parts, sources[..i])

    parts.push(Part.of_picks(source, all_picks[i], 0))
  }

  needs = List.filled_by(sources.size, i => Need.new(sources[i], all_picks[i], parts[i]))
  smallest = body_of(cursor, parts).size
  needed = smallest + if is_worth_sending(parts) { 0 } else { cheapest_point(needs) }
  if needed > max_size { fail TooSmall { needed } }

  // Each series is offered its share of what's spare, and leaves the rest to the others.
  // The last is offered all that's left, so if no other took a point, it has room for one.
  var spare = max_size - smallest
  var queue = Queue.new(bids(sources, needs, spare), past)
  loop {
    invariant are_honest(parts, sources)

    // Every byte is either used or spare, which is why the body fits.
    invariant spare >= 0 and frame_size(cursor, parts.size) + texts_size(parts) + spare == max_size

    (i, offer) = queue.next_offer(spare) else break
    size = parts[i].text.size
    if largest_part(sources[i], all_picks[i], size + offer) is some(part) {
      spare -= part.text.size - size
      parts[i] = part
    }
  }

  if not is_worth_sending(parts) { panic("a reply that has room for a point brings one") }
  served = List.filled_by(parts.size, i => Served {
    priority: sources[i].priority,
    size: parts[i].lists_size(),
    is_done: parts[i].sent.done,
    picks: parts[i].curve.points.size - all_picks[i].chosen(0).size,
  })

  Reply { body: body_of(cursor, parts), parts, served }
}

pub fn Reply.body_without_cursor(self) -> Text { body_of("", @parts) }

pub spec fn are_honest(parts: [Part], sources: [Source]) -> Bool {
  parts.size == sources.size and every i in 0..parts.size { is_honest(parts[i], sources[i]) }
}

fn is_worth_sending(parts: [Part]) -> Bool {
  parts.any(part => part.sent.times is not none) or parts.all(part => part.sent.done)
}

// The bytes that a series needs beyond its smallest part. `for_next` brings its next point, and is
// none if it's done. `for_all` makes it done, and is none if no reply of this size could.
data Need { for_next: Size?, for_all: Int? }

fn Need.new(source: Source, picks: Picks, smallest: Part) -> Need {
  proved require picks.suits(source.history, source.held)

  if smallest.sent.done { return Need { for_next: none, for_all: 0 } }
  for_one = Part.of_picks(source, picks, 1).text.size - smallest.text.size
  for_all = if picks.is_complete {
    Part.of_picks(source, picks, picks.count()).text.size - smallest.text.size
  } else {
    none
  }

  // The last few points may cost less than one, since they can save links and digits of the error.
  Need { for_next: max(min(for_one, for_all else for_one), 0), for_all }
}

fn cheapest_point(needs: [Need]) -> Size {
  needs.filter_map(need => need.for_next).min() else panic("some series isn't done")
}

// The series whose next point fits in `spare` bytes.
fn bids(sources: [Source], needs: [Need], spare: Int) -> List<Bid> {
  var found = List<Bid>()
  for i, need in needs {
    if need.for_next is some(size) and size <= spare {
      found.push(Bid { series: i, priority: sources[i].priority, wanted: need.for_all })
    }
  }

  found
}

// The best part that fits in `max_size` bytes. Each one is measured as it would be sent, because a
// point's size depends on its neighbors.
fn largest_part(source: Source, picks: Picks, max_size: Int) -> Part? {
  proved require picks.suits(source.history, source.held)
  claim if result is some(part) { part.text.size <= max_size and is_honest(part, source) }

  var low = 0, high = picks.count()
  if picks.is_complete and part_within(source, picks, high, max_size) is some(part) { return part }
  while low < high {
    middle = (low + high + 1) / 2
    if part_within(source, picks, middle, max_size) is none {
      high = middle - 1
    } else {
      low = middle
    }
  }

  // Once in a while fewer points take more bytes, since they may need more links.
  part_within(source, picks, picks.best_stop(low), max_size)
    else part_within(source, picks, low, max_size)
}

fn part_within(source: Source, picks: Picks, count: Size, max_size: Int) -> Part? {
  proved require picks.suits(source.history, source.held)

  part = Part.of_picks(source, picks, count)
  if part.text.size <= max_size { part } else { none }
}

fn body_of(cursor: Str, parts: [Part]) -> Text {
  claim result.size == frame_size(cursor, parts.size) + texts_size(parts)

  var body = `{"cursor":"` + cursor + `","series":[`
  for i, part in parts {
    if i > 0 { body.push(',') }
    body.add(part.text)
  }

  body + "]}"
}

// The bytes of a body that aren't in its parts.
spec fn frame_size(cursor: Str, count: Int) -> Int {
  `{"cursor":"","series":[]}`.size + cursor.size + max(count - 1, 0)
}

spec fn texts_size(parts: [Part]) -> Int { parts.sum(part => part.text.size) }
