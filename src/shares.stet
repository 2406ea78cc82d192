// Shares the bytes of a chain of replies among its series, by their priorities. A point can't be
// split, so what a series misses in one reply is owed to it in the next.
import ./state { Priority, Served }

// Debts are in millionths of a byte, since a series' share of a small reply may be under one byte.
const one_byte = 1_000_000

// A series that has room for a point in this reply. `series` is its position in the request, and
// `wanted` is the bytes that would make it done, or none if no reply of this size could.
pub data Bid { series: Size, priority: Priority, wanted: Int? }

// `owed` is how far the series is behind its share, and is negative if it's ahead.
data Account { bid: Bid, owed: Int }

pub type Queue { waiting: List<Account> }

pub spec fn Queue.is_empty(self) -> Bool { @waiting.size == 0 }

pub spec fn Queue.has(self, series: Int) -> Bool {
  any account in @waiting { account.bid.series == series }
}

// What one series leaves goes to those after it, so the one that's furthest behind goes last, and
// scraps don't put the others further ahead. Among equals, those that want the least for their
// priority go first, and then the lower priorities.
//
// Debts are worked out among the bidders alone. Else what they all owe to a series that has no room
// would tilt their own shares, once their priorities had changed.
pub fn Queue.new(bids: [Bid], past: [List<Served>]) -> Queue {
  claim result.is_empty() == bids.is_empty()
  claim every series: Size {
    result.has(series) == any bid in bids { bid.series == series }
  }

  var owed = List.filled(bids.size, 0)
  for reply in past { settle(edit owed, bids.map(bid => reply[bid.series])) }

  var waiting = List.filled_by(bids.size, i => Account { bid: bids[i], owed: owed[i] })
  waiting.sort_by(account => {
    priority = F64(account.bid.priority)
    wanted = account.bid.wanted.map(size => F64(size)) else F64.infinity()
    (F64(account.owed) / priority, wanted / priority, priority)
  })

  Queue { waiting }
}

// The next series, and how many of the `spare` bytes it may use. The last may use them all. One
// that can be done within its share goes early, so that what it doesn't need is shared among the
// rest.
pub fn Queue.next_offer(edit self, spare: Int) -> (Size, Int)? {
  require spare >= 0
  claim if result is some((_, offer)) { 0 <= offer <= spare }
  claim (result is none) == (old self).is_empty()
  claim if result is some((series, offer)) {
    (old self).has(series) and (offer == spare or not @is_empty())
  }

  claim every series: Size { (old self).has(series) or not @has(series) }

  if @waiting.is_empty() { return none }
  place = @waiting.find_where(account => {
    account.bid.wanted is some(size) and size <= share(account, @waiting, spare)
  }) else 0

  offer = share(@waiting[place], @waiting, spare)
  (@waiting.remove(place).bid.series, offer)
}

// What a series is owed, and its priority's share of what's left once all the debts are paid.
fn share(account: Account, waiting: [Account], spare: Int) -> Int {
  require spare >= 0
  claim 0 <= result <= spare
  claim if waiting.size == 1 and waiting[0] == account { result == spare }

  left = spare * one_byte - waiting.sum(other => other.owed)
  due = account.owed + left * account.bid.priority / waiting.sum(other => Int(other.bid.priority))

  // A debt, either way, may take more than one reply to pay.
  (due / one_byte).clamp(0, spare)
}

// Charges each series for its lists in one reply, and credits it with its share of them all, by the
// priorities that applied then.
//
// One that's done is credited only until it's level, and the others get the rest. If it were also
// let off being ahead, a trickle of late readings could win it a fresh turn each time.
fn settle(edit owed: List<Int>, reply: [Served]) {
  for i, served in reply { owed[i] -= served.size * one_byte }
  var credit = reply.sum(served => Int(served.size)) * one_byte
  var priorities = reply.sum(served => Int(served.priority))

  // Those that can take the least go first, so that what they leave is shared among the rest.
  order = List.filled_by(reply.size, i => i).sorted_by(i => {
    (not reply[i].is_done, F64(-owed[i]) / F64(reply[i].priority))
  })

  for i in order {
    by_priority = credit * reply[i].priority / priorities
    due = if reply[i].is_done { min(by_priority, -owed[i]) } else { by_priority }
    owed[i] += due
    credit -= due
    priorities -= reply[i].priority
  }
}
