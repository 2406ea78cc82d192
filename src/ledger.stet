// What each of a chain's series is owed, from all of its replies.
import ./shares { Bid, missed_in, none_has_enough, settle }
import ./state { Priority, Served }

// What each series was owed after a reply, and the priority that it last had by then.
data Books { owed: List<Int>, priorities: List<Priority> }

// A chain that began before shares were recorded may leave a series out of its first recorded
// reply. That one counts as having this priority until it's listed.
const unrecorded_priority = 1

// What a chain's replies add up to. It covers every series, whichever a reply asks about, since
// books that were kept for different sets of them would undo one another's corrections.
//
// A period is a run of replies, which ends when a priority changes while something is owed.
pub type Ledger {
  pub readonly size: Size,    // how many series the chain has
  periods: List<Books> = [],  // the books after each one's last reply, oldest first
  pub readonly replies: ProofOnly<List<List<Served?>>> = proof_only([]),
}
  claim if @periods.last() is some(now) {
    now.owed.size == @size and every i, owed in now.owed { is_owed(owed, i, @replies, @size) }
  } else {
    @replies.size == 0
  }

pub fn Ledger.new(size: Size) -> Ledger {
  claim result.size == size and result.replies.size == 0

  Ledger { size }
}

// `reply` has an item for each series, which is none if it left that one out.
pub fn Ledger.record(edit self, reply: [Served?]) {
  require reply.size == @size
  claim @replies == old @replies + [copy reply] and @size == old @size

  last = @periods.pop()
  now = books_after(last, reply)
  if last is some(was) and was.priorities != now.priorities and was.owed.any(owed => owed != 0) {
    @periods.push(was)
  }

  @periods.push(now)
  @replies = proof_only(@replies + [copy reply])
}

// `last` is none for the first reply.
fn books_after(last: Books?, reply: [Served?]) -> Books {
  var owed = last?.owed else List.filled(reply.size, 0)
  settle(edit owed, reply)
  priorities: List<Priority> = List.filled_by(reply.size, i => {
    reply[i]?.priority else if last is some(was) { was.priorities[i] } else { unrecorded_priority }
  })

  Books { owed, priorities }
}

// What each bidder waits with: what it's owed, adjusted for each change of priority.
//
// The bidders may together be ahead of the other series, or behind them. The queue levels them by
// priority, so each holds its priority's part of that total. When the priorities change, each
// gives up its old part and takes its new one, or the difference would tilt their next shares.
// Say that two bidders of priority 9 and 1 got 900 and 100 bytes ahead of a third series. If both
// then get priority 1, each is counted as 500 ahead, and they share the next reply equally.
pub fn Ledger.debts(self, bids: [Bid]) -> List<Int> {
  claim result.size == bids.size
  claim if @keeps_priorities(bids) {
    every i, bid in bids { is_owed(result[i], bid.series, @replies, @size) }
  }

  now = @periods.last() else return List.filled(bids.size, 0)
  var owed = bids.map(bid => now.owed[bid.series])
  for k, books in @periods {
    before = books.priorities_of(bids)
    after = @periods.get(k + 1)?.priorities_of(bids) else bids.map(bid => bid.priority)
    if before == after { continue }
    split_anew(edit owed, bids.sum(bid => books.owed[bid.series]), before, after)
  }

  owed
}

fn Books.priorities_of(self, bids: [Bid]) -> List<Priority> {
  bids.map(bid => @priorities[bid.series])
}

fn split_anew(edit owed: List<Int>, total: Int, before: [Priority], after: [Priority]) {
  (all_before, all_after) = (before.sum(it => Int(it)), after.sum(it => Int(it)))
  for i in 0..owed.size {
    owed[i] += total * after[i] / all_after - total * before[i] / all_before
  }
}

// Whether no priority has changed since any series was first owed something.
pub spec fn Ledger.keeps_priorities(self, bids: [Bid]) -> Bool {
  every books in @periods {
    every bid in bids { books.priorities.get(bid.series) == bid.priority }
  }
}

// Whether `owed` makes up all that the series at `i` has missed while it didn't have enough. If
// none of the `count` ever had, it's no more than that, apart from a few millionths of a byte for
// each reply.
pub spec fn is_owed(owed: Int, i: Int, past: [List<Served?>], count: Int) -> Bool {
  missed = past.sum(reply => missed_in(reply, i))
  all_were_busy = every reply in past { none_has_enough(reply) }
  owed >= missed and if all_were_busy { owed <= missed + count * past.size }
}
