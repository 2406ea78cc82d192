// Fits several series into one reply, sharing its bytes by their priorities.
import ./draft { Draft }
import ./ledger { Ledger }
import ./part { Part, Source, is_honest }
import ./queue { Queue }
import ./shares { Bid }
import ./state { Served }

pub data Reply { parts: List<Part>, body: Text, served: List<Served> }

// It takes a body of `needed` bytes to keep every curve true and to hold whichever point is next.
pub data TooSmall { needed: Int }

// A point takes at least a digit and a comma for its time, and the same for its value.
const min_point_size = 4

// `ledger` is of the earlier replies of the same chain, and begins with these series.
pub fn Reply.new(sources: [Source], cursor: Str, max_size: Int, ledger: Ledger) -> Reply {
  claim if succeeds { result.body.size <= max_size }
  claim if succeeds { result.body_without_cursor().size <= max_size }
  claim if succeeds { is_body_of(result.body, cursor, result.parts) }
  claim if succeeds { are_honest(result.parts, sources) }
  claim if succeeds { is_worth_sending(result.parts) }

  // Space is shared by what the chain's earlier replies recorded, and this one is recorded truly.
  claim before Queue.new(_, recorded) { identical(recorded, ledger) }
  claim if succeeds {
    result.served.size == sources.size and every i, served in result.served {
      served.priority == sources[i].priority
        and served.has_enough == result.parts[i].has_enough
        and served.size == result.parts[i].lists_size()
        and served.error == result.parts[i].sent.error
    }
  }

  // Only a size that's too small is refused, and the refusal names the least that isn't.
  claim fails == (max_size < least_size(sources, cursor.size))
  claim if fails TooSmall(small) { small.needed == least_size(sources, cursor.size) }

  var drafts = drafts_of(sources)
  needed = size_needed(drafts, cursor.size)
  if needed > max_size { fail TooSmall { needed } }

  for i in 0..drafts.size { drafts[i].finish(sources[i], max_size / min_point_size) }

  parts = fill(sources, drafts, room_for_parts(max_size, cursor.size), ledger)
  served = List.filled_by(parts.size, i => Served {
    priority: sources[i].priority,
    size: parts[i].lists_size(),
    has_enough: parts[i].has_enough,
    picks: parts[i].update.times.size - drafts[i].smallest.update.times.size,
    error: parts[i].sent.error,
  })

  Reply { body: body_of(cursor, parts), parts, served }
}

pub fn Reply.body_without_cursor(self) -> Text {
  claim is_body_of(result, "", @parts)

  body_of("", @parts)
}

pub spec fn are_honest(parts: [Part], sources: [Source]) -> Bool {
  parts.size == sources.size and every i in 0..parts.size { is_honest(parts[i], sources[i]) }
}

// Whether the reply brings a point, or else each of its series has enough.
pub spec fn is_worth_sending(parts: [Part]) -> Bool {
  (any part in parts { part.update.times.size > 0 }) or every part in parts { part.has_enough }
}

// The smallest body that keeps every curve true and has room for any one series' next point. It
// doesn't depend on the size that was asked for, or on which cursor the reply gets, so asking again
// with it works.
pub fn least_size(sources: [Source], cursor_size: Size) -> Int {
  size_needed(drafts_of(sources), cursor_size)
}

fn drafts_of(sources: [Source]) -> List<Draft> {
  claim are_for(result, sources)

  sources.map(source => Draft.new(source))
}

spec fn are_for(drafts: [Draft], sources: [Source]) -> Bool {
  drafts.size == sources.size and every i in 0..drafts.size { drafts[i].is_for(sources[i]) }
}

fn size_needed(drafts: [Draft], cursor_size: Size) -> Int {
  claim every max_size: Int {
    (result <= max_size)
      == (frame_size(cursor_size) <= max_size
        and has_room(drafts, room_for_parts(max_size, cursor_size) - smallest_size(drafts)))
  }

  var size = drafts.sum(draft => draft.smallest.size())
  if not drafts.any(draft => draft.smallest.brings_a_point()) {
    size += drafts.filter_map(draft => draft.cost_of_next()).max() else 0
  }

  // The last part has no comma, and there may be no parts at all.
  frame_size(cursor_size) + max(size - 1, 0)
}

spec fn smallest_size(drafts: [Draft]) -> Int { drafts.sum(draft => draft.smallest.size()) }

// Whether `spare` bytes beyond the smallest parts hold the next point of whichever series' turn it
// is. They needn't if the reply has to bring an end or an edge reading.
spec fn has_room(drafts: [Draft], spare: Int) -> Bool {
  spare >= 0
    and ((any draft in drafts { draft.smallest.brings_a_point() })
      or every draft in drafts { draft.smallest.has_enough or next_fits(draft, spare) })
}

spec fn next_fits(draft: Draft, spare: Int) -> Bool {
  draft.next is some(part) and part.size() <= draft.smallest.size() + spare
}

// Each series is offered its share of what's spare, and leaves the rest to the others. The last is
// offered all that's left, so if no other took a point, it has room for one.
fn fill(sources: [Source], drafts: [Draft], room: Int, ledger: Ledger) -> List<Part> {
  proved require are_for(drafts, sources) and has_room(drafts, room - smallest_size(drafts))
  claim are_honest(result, sources) and is_worth_sending(result)
  claim parts_size(result) <= room

  // Unless an end or an edge reading has to come, no series that needs a point is denied its turn.
  claim before Queue.new(bidding, _) {
    (any draft in drafts { draft.smallest.brings_a_point() }) or every i, draft in drafts {
      draft.smallest.has_enough or any bid in bidding { bid.series == i }
    }
  }

  var parts = drafts.map(draft => draft.smallest)
  var spare = room - parts.sum(part => part.size())
  var queue = Queue.new(bids(sources, drafts, spare), ledger)
  spec first_spare = spare
  loop {
    // Every byte is either used or spare, which is why the body fits.
    invariant spare >= 0 and parts_size(parts) + spare == room

    // Until some series takes a point, one that has room for a point is still waiting.
    invariant every i: Size {
      if queue.has(i) { i < drafts.size and next_fits(drafts[i], first_spare) }
    }

    invariant is_worth_sending(parts)
      or (not queue.is_empty()
        and spare == first_spare
        and every i in 0..parts.size { parts[i].size() == drafts[i].smallest.size() })

    (i, offer) = queue.next_offer(spare) else break
    size = parts[i].size()
    if drafts[i].largest_part(sources[i], size + offer) is some(part) {
      spare -= part.size() - size
      parts[i] = part
    }
  }

  parts
}

// The series whose next point fits in `spare` bytes.
fn bids(sources: [Source], drafts: [Draft], spare: Int) -> List<Bid> {
  proved require are_for(drafts, sources) and spare >= 0
  claim every bid in result {
    bid.series < drafts.size
      and next_fits(drafts[bid.series], spare)
      and bid.priority == sources[bid.series].priority
  }

  claim every i in 0..drafts.size {
    if next_fits(drafts[i], spare) {
      any bid in result { bid.series == i }
    }
  }

  var found = List<Bid>()
  for i, draft in drafts {
    if draft.cost_of_next() is some(size) and size <= spare {
      found.push(Bid {
        series: i,
        priority: sources[i].priority,
        wanted: draft.cost_of_all(sources[i]),
      })
    }
  }

  found
}

// Whether `body` has this cursor, and then the text of each part that isn't skipped, in order, as a
// JSON array.
pub spec fn is_body_of(body: [u8], cursor: Str, parts: [Part]) -> Bool {
  opaque
  body == `{"cursor":"`.bytes + cursor.bytes + `","series":[`.bytes + listed(parts) + "]}".bytes
}

spec fn listed(parts: [Part]) -> [u8] {
  last = parts.last() else return []
  earlier = parts[..parts.size - 1]
  if last.is_skipped { return listed(earlier) }
  if every part in earlier { part.is_skipped } { return last.text.bytes }
  listed(earlier) + [','] + last.text.bytes
}

fn body_of(cursor: Str, parts: [Part]) -> Text {
  claim is_body_of(result, cursor, parts)
  claim result.size == frame_size(cursor.size) + max(parts_size(parts) - 1, 0)

  var body = `{"cursor":"` + cursor + `","series":[`, is_first = true
  for i, part in parts {
    invariant is_first == every earlier in parts[..i] { earlier.is_skipped }

    if part.is_skipped { continue }
    if not is_first { body.push(',') }
    body.add(part.text)
    is_first = false
  }

  body + "]}"
}

// The bytes of a body that aren't in its parts.
fn frame_size(cursor_size: Size) -> Int { `{"cursor":"","series":[]}`.size + cursor_size }

// Each part's size counts a comma, which the last doesn't need.
fn room_for_parts(max_size: Int, cursor_size: Size) -> Int {
  max_size - frame_size(cursor_size) + 1
}

spec fn parts_size(parts: [Part]) -> Int { parts.sum(part => part.size()) }
