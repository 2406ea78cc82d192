// What each of a chain's series is owed, from all of its replies.
import ./shares { Bid, missed_in, none_has_enough, served_at, settle }
import ./state { Priority, Served }

// What each series was owed after a reply, and the priority that it last had by then.
data Books { owed: List<Int>, priorities: List<Priority> }

// A chain that began before shares were recorded may leave a series out of its first recorded
// reply. That one counts as having this priority until it's listed.
const unrecorded_priority = 1

// What a chain's replies add up to. It covers every series, whichever a reply asks about, since
// books that were kept for different sets of them would undo one another's corrections.
//
// A period is a run of replies, which ends when a priority changes while something is owed.
pub type Ledger {
  pub readonly size: Size,    // how many series the chain has
  periods: List<Books> = [],  // the books after each one's last reply, oldest first
  pub readonly replies: ProofOnly<List<List<Served?>>> = proof_only([]),
  pages: ProofOnly<List<Books>> = proof_only([]),  // the books after each reply
}
  claim @pages.size == @replies.size
  claim every k, books in @pages { are_books_of(books, @replies[..k + 1], @size) }
  claim every k, books in @pages { adds_no_idle_claim(@pages.get(k - 1), books, @replies[k]) }
  claim @periods == period_ends(@pages)

pub fn Ledger.new(size: Size) -> Ledger {
  claim result.size == size and result.replies.size == 0

  Ledger { size }
}

// `reply` has an item for each series, which is none if it left that one out.
pub fn Ledger.record(edit self, reply: [Served?]) {
  require reply.size == @size
  claim @replies == old @replies + [copy reply] and @size == old @size

  last = @periods.pop()
  now = books_after(last, reply)
  if last is some(was) and was.priorities != now.priorities and was.owed.any(owed => owed != 0) {
    @periods.push(was)
  }

  @pages = proof_only(@pages + [now])
  @periods.push(now)
  @replies = proof_only(@replies + [copy reply])
}

// `last` is none for the first reply.
fn books_after(last: Books?, reply: [Served?]) -> Books {
  proved require if last is some(was) { was.owed.size == reply.size }
  claim adds_no_idle_claim(last, result, reply)

  var owed = last?.owed else List.filled(reply.size, 0)
  settle(edit owed, reply)
  priorities: List<Priority> = List.filled_by(reply.size, i => {
    reply[i]?.priority else if last is some(was) { was.priorities[i] } else { unrecorded_priority }
  })

  Books { owed, priorities }
}

// What each bidder waits with: what it's owed, adjusted for each change of priority.
//
// The bidders may together be ahead of the other series, or behind them. The queue levels them by
// priority, so each holds its priority's part of that total. When the priorities change, each
// gives up its old part and takes its new one, or the difference would tilt their next shares.
// Say that two bidders of priority 9 and 1 got 900 and 100 bytes ahead of a third series. If both
// then get priority 1, each is counted as 500 ahead, and they share the next reply equally.
pub fn Ledger.debts(self, bids: [Bid]) -> List<Int> {
  claim result.size == bids.size
  claim every i, bid in bids { result[i] == @owed_to(bid) + @adjustment(bid, bids) }
  claim every bid in bids { is_owed(@owed_to(bid), bid.series, @replies, @size) }

  now = @periods.last() else return List.filled(bids.size, 0)
  var owed = bids.map(bid => now.owed[bid.series])
  for k, books in @periods {
    invariant owed.size == bids.size and every i, bid in bids {
      owed[i] == @owed_to(bid) + adjustment(bid, bids, @periods, k)
    }

    split_anew(edit owed, bids, books, @periods.get(k + 1))
  }

  owed
}

// Adjusts for the change that ended one period. After the last, the priorities are the bids' own.
fn split_anew(edit owed: List<Int>, bids: [Bid], ended: Books, next: read Books?) {
  proved require owed.size == bids.size
  claim owed.size == bids.size
  claim every i, bid in bids {
    owed[i] == (old owed)[i] + change_in_part(bid, bids, ended, next)
  }

  before = ended.priorities_of(bids)
  after = next?.priorities_of(bids) else bids.map(bid => bid.priority)
  prove before == priorities_in(ended, bids) and after == priorities_in(next, bids)
  if before == after { return }

  total = bids.sum(bid => ended.owed[bid.series])
  prove total == bids.sum(other => owed_in(ended, other))
  (all_before, all_after) = (before.sum(it => Int(it)), after.sum(it => Int(it)))
  for i in 0..owed.size {
    invariant owed.size == bids.size and every j in 0..owed.size {
      owed[j]
        == (old owed)[j]
          + if j < i {
            part_of(total, after[j], after) - part_of(total, before[j], before)
          } else {
            0
          }
    }

    owed[i] += total * after[i] / all_after - total * before[i] / all_before
  }
}

fn Books.priorities_of(self, bids: [Bid]) -> List<Priority> {
  bids.map(bid => @priorities[bid.series])
}

// Whether `books` have what each of `count` series is owed after these replies, and its priority.
spec fn are_books_of(books: Books, past: [List<Served?>], count: Int) -> Bool {
  opaque
  books.owed.size == count and books.priorities.size == count and every i in 0..count {
    is_owed(books.owed[i], i, past, count) and books.priorities[i] == last_priority(i, past)
  }
}

// Whether a series that had enough in this reply is owed no more than before, and one that it left
// out is owed the same. So is every series, if it brought nothing or they all had enough.
spec fn adds_no_idle_claim(last: Books?, books: Books, reply: [Served?]) -> Bool {
  opaque
  is_idle = (every served in reply { (served?.size else 0) == 0 })
    or every served in reply { served?.has_enough != false }
  every i, owed in books.owed {
    before = last?.owed.get(i) else 0
    if served_at(reply, i) is some(had) and not is_idle {
      owed <= before or not had.has_enough
    } else {
      owed == before
    }
  }
}

spec fn last_priority(i: Int, past: [List<Served?>]) -> Int {
  newest = past.last() else return unrecorded_priority
  served_at(newest, i)?.priority else last_priority(i, past[..past.size - 1])
}

// The last of these pages, and each on which something was owed and a priority was about to change.
spec fn period_ends(pages: [Books]) -> [Books] {
  claim result.last() == pages.last()
  claim every books in result { pages.has(books) }

  if pages.size < 2 { return pages }
  (was, now) = (pages[pages.size - 2], pages[pages.size - 1])
  earlier = period_ends(pages[..pages.size - 1])
  is_change = was.priorities != now.priorities and any owed in was.owed { owed != 0 }
  (if is_change { earlier } else { earlier[..earlier.size - 1] }) + [now]
}

pub spec fn Ledger.owed_to(self, bid: Bid) -> Int {
  if @pages.last() is some(books) { owed_in(books, bid) } else { 0 }
}

// What the changes of priority add to one bidder's debt, up to the priorities that are now bid.
pub spec fn Ledger.adjustment(self, bid: Bid, bids: [Bid]) -> Int {
  periods = period_ends(@pages)
  adjustment(bid, bids, periods, periods.size)
}

// The same, for the changes that ended the first `count` periods.
spec fn adjustment(bid: Bid, bids: [Bid], periods: [Books], count: Int) -> Int {
  if not (1 <= count <= periods.size) { return 0 }
  adjustment(bid, bids, periods, count - 1)
    + change_in_part(bid, bids, periods[count - 1], periods.get(count))
}

// A bidder's part of what they were all owed when a period ended: by the new priorities, less by
// the old ones.
spec fn change_in_part(bid: Bid, bids: [Bid], ended: Books, next: Books?) -> Int {
  opaque
  total = bids.sum(other => owed_in(ended, other))
  part_of(total, priority_in(next, bid), priorities_in(next, bids))
    - part_of(total, priority_in(ended, bid), priorities_in(ended, bids))
}

spec fn part_of(total: Int, priority: Int, all: [Priority]) -> Int {
  opaque
  if all.size == 0 { 0 } else { total * priority / all.sum(it => Int(it)) }
}

spec fn owed_in(books: Books, bid: Bid) -> Int { books.owed.get(bid.series) else 0 }

// There are no books yet for the reply that's being bid for.
spec fn priority_in(books: Books?, bid: Bid) -> Priority {
  books?.priorities.get(bid.series) else bid.priority
}

spec fn priorities_in(books: Books?, bids: [Bid]) -> [Priority] {
  bids.map(bid => priority_in(books, bid))
}

// Whether each bidder has had the priority that it now has from the first reply on.
pub spec fn keeps_priorities(bids: [Bid], past: [List<Served?>]) -> Bool {
  every bid in bids { keeps_priority(bid, past) }
}

spec fn keeps_priority(bid: Bid, past: [List<Served?>]) -> Bool {
  every k, reply in past {
    if served_at(reply, bid.series) is some(had) { had.priority == bid.priority } else { k > 0 }
  }
}

// Whether `owed` makes up all that the series at `i` has missed while it didn't have enough. If
// none of the `count` ever had, it's no more than that, apart from a few millionths of a byte for
// each reply.
pub spec fn is_owed(owed: Int, i: Int, past: [List<Served?>], count: Int) -> Bool {
  missed = past.sum(reply => missed_in(reply, i))
  all_were_busy = every reply in past { none_has_enough(reply) }
  owed >= missed and if all_were_busy { owed <= missed + count * past.size }
}

pub proof fn no_change_adjusts_nothing(ledger: Ledger, bid: Bid, bids: [Bid]) {
  require bids.has(bid), keeps_priorities(bids, ledger.replies)
  claim ledger.adjustment(bid, bids) == 0

  prove every k, books in ledger.pages { are_as_bid(books, bids) } by {
    prove every other in bids { priority_in(books, other) == other.priority } by {
      kept_is_last(other, ledger.replies[..k + 1])
    }
  }

  same_adjusts_nothing(bid, bids, ledger.periods, ledger.periods.size)
}

spec fn are_as_bid(books: Books, bids: [Bid]) -> Bool {
  every bid in bids { priority_in(books, bid) == bid.priority }
}

proof fn kept_is_last(bid: Bid, past: [List<Served?>]) {
  require keeps_priority(bid, past), past.size > 0
  claim last_priority(bid.series, past) == bid.priority

  if past.size > 1 { kept_is_last(bid, past[..past.size - 1]) }
}

proof fn same_adjusts_nothing(bid: Bid, bids: [Bid], periods: [Books], count: Int) {
  require bids.has(bid), every books in periods { are_as_bid(books, bids) }
  claim adjustment(bid, bids, periods, count) == 0

  if 1 <= count <= periods.size { same_adjusts_nothing(bid, bids, periods, count - 1) }
}
