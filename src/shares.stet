// Shares the bytes of a chain of replies among its series, by their priorities. A point can't be
// split, so what a series misses in one reply is owed to it in the next.
import ./state { Priority, Served }

// Debts are in millionths of a byte, since a series' share of a small reply may be under one byte.
const one_byte = 1_000_000

// A series that has room for a point in this reply. `series` is its position in the request, and
// `wanted` is the bytes that would give it enough, or none if no reply of this size could.
pub data Bid { series: Size, priority: Priority, wanted: Int? }

// `owed` is how far the series is behind its share, and is negative if it's ahead.
data Account { bid: Bid, owed: Int }

pub type Queue { waiting: List<Account> }

pub spec fn Queue.is_empty(self) -> Bool { @waiting.size == 0 }

pub spec fn Queue.has(self, series: Int) -> Bool {
  any account in @waiting { account.bid.series == series }
}

// What one series leaves goes to those after it, so the one that's furthest behind goes last, and
// scraps don't put the others further ahead. Among equals, those that want the least for their
// priority go first, and then the lower priorities.
pub fn Queue.new(bids: [Bid], ledger: Ledger) -> Queue {
  claim result.is_empty() == bids.is_empty()
  claim every series: Size {
    result.has(series) == any bid in bids { bid.series == series }
  }

  // Each bidder waits with what it's owed from the whole chain.
  claim result.waiting.size == bids.size
  claim every account in result.waiting {
    bids.has(account.bid)
      and if ledger.keeps_priorities(bids) {
        is_owed(account.owed, account.bid.series, ledger.replies, ledger.size())
      }
  }

  owed = ledger.debts(bids)
  var waiting = List.filled_by(bids.size, i => Account { bid: bids[i], owed: owed[i] })
  waiting.sort_by(account => {
    priority = F64(account.bid.priority)
    wanted = account.bid.wanted.map(size => F64(size)) else F64.infinity()
    (F64(account.owed) / priority, wanted / priority, priority)
  })

  Queue { waiting }
}

// What each of a chain's series is owed, and the priority that it last had.
data Books { owed: List<Int>, priorities: List<Priority> }

// What a chain's replies add up to. It covers every series, whichever a reply asks about, since
// books that were kept for different sets of them would undo one another's corrections.
pub type Ledger {
  now: Books,
  before_changes: List<Books> = [],  // as they were before each change of priority
  pub readonly replies: ProofOnly<List<List<Served?>>> = proof_only([]),
}
  claim every i, owed in @now.owed { is_owed(owed, i, @replies, @now.owed.size) }

pub fn Ledger.new(size: Size) -> Ledger {
  claim result.size() == size and result.replies.size == 0

  Ledger { now: Books { owed: List.filled(size, 0), priorities: List.filled(size, 1) } }
}

pub fn Ledger.size(self) -> Size { @now.owed.size }

// `reply` has an item for each series, which is none if it left that one out.
pub fn Ledger.record(edit self, reply: [Served?]) {
  require reply.size == @size()
  claim @replies == old @replies + [copy reply] and @size() == (old self).size()

  priorities = List.filled_by(reply.size, i => reply[i]?.priority else @now.priorities[i])
  if priorities != @now.priorities and @now.owed.any(owed => owed != 0) {
    @before_changes.push(@now)
  }

  @now.priorities = priorities
  settle(edit @now.owed, reply)
  @replies = proof_only(@replies + [copy reply])
}

// The bidders may together owe something to the other series, or be owed by them. Each change of
// priority splits that among them anew, or else it would tilt their own shares.
fn Ledger.debts(self, bids: [Bid]) -> List<Int> {
  claim result.size == bids.size
  claim if @keeps_priorities(bids) {
    every i, bid in bids { result[i] == @now.owed[bid.series] }
  }

  var owed = bids.map(bid => @now.owed[bid.series])
  var after = bids.map(bid => bid.priority)
  for books in reverse @before_changes + [@now] {
    before = bids.map(bid => books.priorities[bid.series])
    if before == after { continue }
    total = bids.sum(bid => books.owed[bid.series])
    (all_before, all_after) = (before.sum(it => Int(it)), after.sum(it => Int(it)))
    for i in 0..bids.size {
      owed[i] += total * after[i] / all_after - total * before[i] / all_before
    }

    after = before
  }

  owed
}

// Whether no priority has changed since any series was first owed something.
spec fn Ledger.keeps_priorities(self, bids: [Bid]) -> Bool {
  @before_changes.size == 0
    and every bid in bids { @now.priorities.get(bid.series) == bid.priority }
}

pub spec fn served_at(reply: [Served?], i: Int) -> Served? {
  if 0 <= i < reply.size { reply[i] } else { none }
}

// Whether `owed` makes up all that the series at `i` has missed while it didn't have enough. If
// none of the `count` ever had, it's no more than that, apart from a few millionths of a byte for
// each reply.
spec fn is_owed(owed: Int, i: Int, past: [List<Served?>], count: Int) -> Bool {
  missed = past.sum(reply => missed_in(reply, i))
  all_were_busy = every reply in past { none_has_enough(reply) }
  owed >= missed and if all_were_busy { owed <= missed + count * past.size }
}

// The next series, and how many of the `spare` bytes it may use. The last may use them all. One
// that can get enough within its share goes early, so that what it doesn't need is shared among the
// rest.
pub fn Queue.next_offer(edit self, spare: Int) -> (Size, Int)? {
  require spare >= 0
  claim if result is some((_, offer)) { 0 <= offer <= spare }
  claim (result is none) == (old self).is_empty()
  claim if result is some((series, offer)) {
    (old self).has(series) and (offer == spare or not @is_empty())
  }

  claim every series: Size { (old self).has(series) or not @has(series) }

  // One series has its turn, and the others go on waiting as they were.
  claim if result is some((series, offer)) {
    any place, account in old @waiting {
      account.bid.series == series
        and @waiting == (old @waiting).without(place)
        and is_fair(offer, account, old @waiting, spare)
    }
  }

  if @waiting.is_empty() { return none }
  place = @waiting.find_where(account => {
    account.bid.wanted is some(size) and size <= share(account, @waiting, spare)
  }) else 0

  offer = share(@waiting[place], @waiting, spare)
  (@waiting.remove(place).bid.series, offer)
}

// Whether `offer` is, to within a byte, what would leave this series level with those that are
// waiting once they've used all of `spare`. It may be 0 or `spare` if that isn't enough to.
spec fn is_fair(offer: Int, account: Account, waiting: [Account], spare: Int) -> Bool {
  opaque
  (priority, all) = (account.bid.priority, waiting.sum(other => Int(other.bid.priority)))
  all_owed = waiting.sum(other => other.owed) - spare * one_byte
  (offer == 0 or (account.owed - (offer - 1) * one_byte) * all > all_owed * priority)
    and (offer == spare or (account.owed - (offer + 1) * one_byte) * all < all_owed * priority)
}

// What a series is owed, and its priority's share of what's left once all the debts are paid.
fn share(account: Account, waiting: [Account], spare: Int) -> Int {
  require spare >= 0
  proved require waiting.has(account)
  claim 0 <= result <= spare
  claim if waiting.size == 1 { result == spare }
  claim is_fair(result, account, waiting, spare)

  // However low its priority, one that's no further ahead than the others gets at least its share.
  spec all = waiting.sum(other => Int(other.bid.priority))
  claim if account.owed * all >= waiting.sum(other => other.owed) * account.bid.priority {
    result >= spare * account.bid.priority / all
  }

  left = spare * one_byte - waiting.sum(other => other.owed)
  due = account.owed + left * account.bid.priority / waiting.sum(other => Int(other.bid.priority))

  // A debt, either way, may take more than one reply to pay.
  (due / one_byte).clamp(0, spare)
}

// Charges each series for its lists in one reply, and credits it with its share of them all, by the
// priorities that applied then. One that the reply left out has no part in that.
//
// One that has enough is credited with no more than it was sent, and the others get the rest. If it
// were let off being ahead, a zoom or a trickle of late readings could win it a fresh turn each
// time.
fn settle(edit owed: List<Int>, reply: [Served?]) {
  proved require owed.size == reply.size
  claim owed.size == reply.size

  // None is ever shortchanged, so a claim is only lost by being paid.
  claim every i in 0..reply.size { owed[i] >= (old owed)[i] + missed_in(reply, i) }

  // One that has enough builds up no claim.
  claim every i, served in reply {
    if has_enough(served) { owed[i] <= (old owed)[i] }
  }

  // A reply that brings nothing changes nobody's share, and nor does one in which all have enough.
  claim if (every served in reply { size_of(served) == 0 }) or all_have_enough(reply) {
    every i in 0..reply.size { owed[i] == (old owed)[i] }
  }

  // One that's left out neither gains nor loses a claim.
  claim every i, served in reply {
    if served is none { owed[i] == (old owed)[i] }
  }

  // While none has enough, none gets more than its share either, apart from rounding.
  claim if none_has_enough(reply) {
    every i in 0..reply.size { owed[i] <= (old owed)[i] + shortfall(reply, i) + reply.size }
  }

  var credit = reply.sum(served => size_of(served)) * one_byte
  if credit == 0 or reply.all(served => served?.has_enough != false) { return }

  var priorities = reply.sum(served => priority_of(served))
  spec (before, all_credit, all_priorities) = (owed, credit, priorities)

  // Those that can take the least go first, so that what they leave is shared among the rest.
  order = List.filled_by(reply.size, i => i).sorted_by(i => {
    served = reply[i] else return (false, 0.0)
    (not served.has_enough, F64(served.size) / F64(served.priority))
  })

  for k, i in order {
    invariant owed.size == reply.size and credit >= 0
    invariant priorities == order[k..].sum(j => priority_of(served_at(reply, j)))

    // What's left always covers the shares of those still to come.
    invariant credit * all_priorities >= all_credit * priorities
    invariant if none_has_enough(reply) {
      credit * all_priorities <= all_credit * priorities + k * all_priorities
    }

    invariant every j in order[k..] { owed[j] == before[j] }

    invariant every j in order[..k] {
      owed[j] >= before[j] + missed_in(reply, j)
        and if has_enough(reply[j]) { owed[j] <= before[j] }
    }

    invariant if none_has_enough(reply) {
      every j in order[..k] { owed[j] <= before[j] + shortfall(reply, j) + reply.size }
    }

    served = reply[i] else continue
    proof splits_fairly(all_credit, all_priorities, credit, priorities, served.priority, k)
    (by_priority, sent) = (credit * served.priority / priorities, served.size * one_byte)
    due = if served.has_enough { min(by_priority, sent) } else { by_priority }
    owed[i] += due - sent
    credit -= due
    priorities -= served.priority
  }
}

fn size_of(served: Served?) -> Int { served?.size else 0 }
fn priority_of(served: Served?) -> Int { served?.priority else 0 }
spec fn has_enough(served: Served?) -> Bool { served?.has_enough == true }

spec fn none_has_enough(reply: [Served?]) -> Bool {
  every served in reply { not has_enough(served) }
}

spec fn all_have_enough(reply: [Served?]) -> Bool {
  every served in reply { served is none or has_enough(served) }
}

// One that has enough misses nothing, but may still have had more than its share.
spec fn missed_in(reply: [Served?], i: Int) -> Int {
  if has_enough(served_at(reply, i)) { min(shortfall(reply, i), 0) } else { shortfall(reply, i) }
}

// How far the series at `i` fell short of its priority's share of one reply's lists.
spec fn shortfall(reply: [Served?], i: Int) -> Int {
  served = served_at(reply, i) else return 0
  sent = reply.sum(other => size_of(other)) * one_byte
  sent * served.priority / reply.sum(other => priority_of(other)) - served.size * one_byte
}

// If `left` of `whole` is to be shared among `rest` of `all` the priorities, then the next one's
// part is its share of the whole, and leaves the others theirs. Rounding adds under 1 to `extra`.
proof fn splits_fairly(whole: Int, all: Int, left: Int, rest: Int, priority: Int, extra: Int) {
  require whole >= 0, left >= 0, 1 <= priority <= rest, all >= 1, extra >= 0
  require left * all >= whole * rest

  spec part = left * priority / rest
  claim whole * priority / all <= part <= left
  claim (left - part) * all >= whole * (rest - priority)
  claim if left * all <= whole * rest + extra * all {
    part <= whole * priority / all + extra
      and (left - part) * all <= whole * (rest - priority) + (extra + 1) * all
  }

  spec due = whole * priority / all
  prove due * rest * all <= whole * priority * rest <= left * priority * all
}
