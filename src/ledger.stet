// What each of a chain's series is owed, from all of its replies.
import ./shares { Bid, missed_in, none_has_enough, settle }
import ./state { Priority, Served }

// What each of a chain's series is owed, and the priority that it last had.
data Books { owed: List<Int>, priorities: List<Priority> }

// What a chain's replies add up to. It covers every series, whichever a reply asks about, since
// books that were kept for different sets of them would undo one another's corrections.
pub type Ledger {
  now: Books,
  before_changes: List<Books> = [],  // as they were before each change of priority
  pub readonly replies: ProofOnly<List<List<Served?>>> = proof_only([]),
}
  claim every i, owed in @now.owed { is_owed(owed, i, @replies, @now.owed.size) }

pub fn Ledger.new(size: Size) -> Ledger {
  claim result.size() == size and result.replies.size == 0

  Ledger { now: Books { owed: List.filled(size, 0), priorities: List.filled(size, 1) } }
}

pub fn Ledger.size(self) -> Size { @now.owed.size }

// `reply` has an item for each series, which is none if it left that one out.
pub fn Ledger.record(edit self, reply: [Served?]) {
  require reply.size == @size()
  claim @replies == old @replies + [copy reply] and @size() == (old self).size()

  priorities = List.filled_by(reply.size, i => reply[i]?.priority else @now.priorities[i])
  if priorities != @now.priorities and @now.owed.any(owed => owed != 0) {
    @before_changes.push(@now)
  }

  @now.priorities = priorities
  settle(edit @now.owed, reply)
  @replies = proof_only(@replies + [copy reply])
}

// The bidders may together owe something to the other series, or be owed by them. Each change of
// priority splits that among them anew, or else it would tilt their own shares.
pub fn Ledger.debts(self, bids: [Bid]) -> List<Int> {
  claim result.size == bids.size
  claim if @keeps_priorities(bids) {
    every i, bid in bids { result[i] == @now.owed[bid.series] }
  }

  var owed = bids.map(bid => @now.owed[bid.series])
  var after = bids.map(bid => bid.priority)
  for books in reverse @before_changes + [@now] {
    before = bids.map(bid => books.priorities[bid.series])
    if before == after { continue }
    total = bids.sum(bid => books.owed[bid.series])
    (all_before, all_after) = (before.sum(it => Int(it)), after.sum(it => Int(it)))
    for i in 0..bids.size {
      owed[i] += total * after[i] / all_after - total * before[i] / all_before
    }

    after = before
  }

  owed
}

// Whether no priority has changed since any series was first owed something.
pub spec fn Ledger.keeps_priorities(self, bids: [Bid]) -> Bool {
  @before_changes.size == 0
    and every bid in bids { @now.priorities.get(bid.series) == bid.priority }
}

// Whether `owed` makes up all that the series at `i` has missed while it didn't have enough. If
// none of the `count` ever had, it's no more than that, apart from a few millionths of a byte for
// each reply.
pub spec fn is_owed(owed: Int, i: Int, past: [List<Served?>], count: Int) -> Bool {
  missed = past.sum(reply => missed_in(reply, i))
  all_were_busy = every reply in past { none_has_enough(reply) }
  owed >= missed and if all_were_busy { owed <= missed + count * past.size }
}
