// Shares the bytes of a chain of replies among its series, by their priorities. A point can't be
// split, so what a series misses in one reply is owed to it in the next. This settles one reply,
// ledger.stet adds up a chain's, and queue.stet offers the next one's bytes.
import ./state { Priority, Served }

// Debts are in millionths of a byte, since a series' share of a small reply may be under one byte.
pub const one_byte = 1_000_000

// A series that has room for a point in this reply. `series` is its position in the request, and
// `wanted` is the bytes that would give it enough, or none if no reply of this size could.
pub data Bid { series: Size, priority: Priority, wanted: Int? }

// Charges each series for its lists in one reply, and credits it with its share of them all, by the
// priorities that applied then. One that the reply left out has no part in that.
//
// One that has enough is credited with no more than it was sent, and the others get the rest. If it
// were let off being ahead, a zoom or a trickle of late readings could win it a fresh turn each
// time.
pub fn settle(edit owed: List<Int>, reply: [Served?]) {
  proved require owed.size == reply.size
  claim owed.size == reply.size

  // None is ever shortchanged, so a claim is only lost by being paid.
  claim every i in 0..reply.size { owed[i] >= (old owed)[i] + missed_in(reply, i) }

  // One that has enough builds up no claim.
  claim every i, served in reply {
    if has_enough(served) { owed[i] <= (old owed)[i] }
  }

  // A reply that brings nothing changes nobody's share, and nor does one in which all have enough.
  claim if (every served in reply { size_of(served) == 0 }) or all_have_enough(reply) {
    every i in 0..reply.size { owed[i] == (old owed)[i] }
  }

  // One that's left out neither gains nor loses a claim.
  claim every i, served in reply {
    if served is none { owed[i] == (old owed)[i] }
  }

  // While none has enough, none gets more than its share either, apart from rounding.
  claim if none_has_enough(reply) {
    every i in 0..reply.size { owed[i] <= (old owed)[i] + shortfall(reply, i) + reply.size }
  }

  var credit = reply.sum(served => size_of(served)) * one_byte
  if credit == 0 or reply.all(served => served?.has_enough != false) { return }

  var priorities = reply.sum(served => priority_of(served))
  spec (before, all_credit, all_priorities) = (owed, credit, priorities)

  // Those that can take the least go first, so that what they leave is shared among the rest.
  order = List.filled_by(reply.size, i => i).sorted_by(i => {
    served = reply[i] else return (false, 0.0)
    (not served.has_enough, F64(served.size) / F64(served.priority))
  })

  for k, i in order {
    invariant owed.size == reply.size and credit >= 0
    invariant priorities == order[k..].sum(j => priority_of(served_at(reply, j)))

    // What's left always covers the shares of those still to come.
    invariant credit * all_priorities >= all_credit * priorities
    invariant if none_has_enough(reply) {
      credit * all_priorities <= all_credit * priorities + k * all_priorities
    }

    invariant every j in order[k..] { owed[j] == before[j] }

    invariant every j in order[..k] {
      owed[j] >= before[j] + missed_in(reply, j)
        and if has_enough(reply[j]) { owed[j] <= before[j] }
    }

    invariant if none_has_enough(reply) {
      every j in order[..k] { owed[j] <= before[j] + shortfall(reply, j) + reply.size }
    }

    served = reply[i] else continue
    proof splits_fairly(all_credit, all_priorities, credit, priorities, served.priority, k)
    (by_priority, sent) = (credit * served.priority / priorities, served.size * one_byte)
    due = if served.has_enough { min(by_priority, sent) } else { by_priority }
    owed[i] += due - sent
    credit -= due
    priorities -= served.priority
  }
}

fn size_of(served: Served?) -> Int { served?.size else 0 }
fn priority_of(served: Served?) -> Int { served?.priority else 0 }
spec fn has_enough(served: Served?) -> Bool { served?.has_enough == true }

pub spec fn served_at(reply: [Served?], i: Int) -> Served? {
  if 0 <= i < reply.size { reply[i] } else { none }
}

pub spec fn none_has_enough(reply: [Served?]) -> Bool {
  every served in reply { not has_enough(served) }
}

spec fn all_have_enough(reply: [Served?]) -> Bool {
  every served in reply { served is none or has_enough(served) }
}

// One that has enough misses nothing, but may still have had more than its share.
pub spec fn missed_in(reply: [Served?], i: Int) -> Int {
  if has_enough(served_at(reply, i)) { min(shortfall(reply, i), 0) } else { shortfall(reply, i) }
}

// How far the series at `i` fell short of its priority's share of one reply's lists.
spec fn shortfall(reply: [Served?], i: Int) -> Int {
  served = served_at(reply, i) else return 0
  sent = reply.sum(other => size_of(other)) * one_byte
  sent * served.priority / reply.sum(other => priority_of(other)) - served.size * one_byte
}

// If `left` of `whole` is to be shared among `rest` of `all` the priorities, then the next one's
// part is its share of the whole, and leaves the others theirs. Rounding adds under 1 to `extra`.
proof fn splits_fairly(whole: Int, all: Int, left: Int, rest: Int, priority: Int, extra: Int) {
  require whole >= 0, left >= 0, 1 <= priority <= rest, all >= 1, extra >= 0
  require left * all >= whole * rest

  spec part = left * priority / rest
  claim whole * priority / all <= part <= left
  claim (left - part) * all >= whole * (rest - priority)
  claim if left * all <= whole * rest + extra * all {
    part <= whole * priority / all + extra
      and (left - part) * all <= whole * (rest - priority) + (extra + 1) * all
  }

  spec due = whole * priority / all
  prove due * rest * all <= whole * priority * rest <= left * priority * all
}
