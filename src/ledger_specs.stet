// The terms that the ledger's claims use, and their lemmas. None of this runs.
part of ledger

// Whether `books` have what each of `count` series is owed after these replies, and its priority.
spec fn are_books_of(books: Books, past: [List<Served?>], count: Int) -> Bool {
  opaque
  books.owed.size == count and books.priorities.size == count and every i in 0..count {
    is_owed(books.owed[i], i, past, count) and books.priorities[i] == last_priority(i, past)
  }
}

// Whether a series that had enough in this reply is owed no more than before, and one that it left
// out is owed the same. So is every series, if it brought nothing or they all had enough.
spec fn adds_no_idle_claim(last: Books?, books: Books, reply: [Served?]) -> Bool {
  opaque
  is_idle = (every served in reply { (served?.size else 0) == 0 })
    or every served in reply { served?.has_enough != false }
  every i, owed in books.owed {
    before = last?.owed.get(i) else 0
    if served_at(reply, i) is some(had) and not is_idle {
      owed <= before or not had.has_enough
    } else {
      owed == before
    }
  }
}

spec fn last_priority(i: Int, past: [List<Served?>]) -> Int {
  newest = past.last() else return unrecorded_priority
  served_at(newest, i)?.priority else last_priority(i, past[..past.size - 1])
}

// The last of these pages, and each on which something was owed and a priority was about to change.
spec fn period_ends(pages: [Books]) -> [Books] {
  claim result.last() == pages.last()
  claim every books in result { pages.has(books) }

  if pages.size < 2 { return pages }
  (was, now) = (pages[pages.size - 2], pages[pages.size - 1])
  earlier = period_ends(pages[..pages.size - 1])
  is_change = was.priorities != now.priorities and any owed in was.owed { owed != 0 }
  (if is_change { earlier } else { earlier[..earlier.size - 1] }) + [now]
}

pub spec fn Ledger.owed_to(self, bid: Bid) -> Int {
  if @pages.last() is some(books) { owed_in(books, bid) } else { 0 }
}

// What the changes of priority add to one bidder's debt, up to the priorities that are now bid.
pub spec fn Ledger.adjustment(self, bid: Bid, bids: [Bid]) -> Int {
  periods = period_ends(@pages)
  adjustment(bid, bids, periods, periods.size)
}

// The same, for the changes that ended the first `count` periods.
spec fn adjustment(bid: Bid, bids: [Bid], periods: [Books], count: Int) -> Int {
  if not (1 <= count <= periods.size) { return 0 }
  adjustment(bid, bids, periods, count - 1)
    + change_in_part(bid, bids, periods[count - 1], periods.get(count))
}

// A bidder's part of what they were all owed when a period ended: by the new priorities, less by
// the old ones.
spec fn change_in_part(bid: Bid, bids: [Bid], ended: Books, next: Books?) -> Int {
  opaque
  total = bids.sum(other => owed_in(ended, other))
  part_of(total, priority_in(next, bid), priorities_in(next, bids))
    - part_of(total, priority_in(ended, bid), priorities_in(ended, bids))
}

spec fn part_of(total: Int, priority: Int, all: [Priority]) -> Int {
  opaque
  if all.size == 0 { 0 } else { total * priority / all.sum(it => Int(it)) }
}

spec fn owed_in(books: Books, bid: Bid) -> Int { books.owed.get(bid.series) else 0 }

// There are no books yet for the reply that's being bid for.
spec fn priority_in(books: Books?, bid: Bid) -> Priority {
  books?.priorities.get(bid.series) else bid.priority
}

spec fn priorities_in(books: Books?, bids: [Bid]) -> [Priority] {
  bids.map(bid => priority_in(books, bid))
}

// Whether each bidder has had the priority that it now has from the first reply on.
pub spec fn keeps_priorities(bids: [Bid], past: [List<Served?>]) -> Bool {
  every bid in bids { keeps_priority(bid, past) }
}

spec fn keeps_priority(bid: Bid, past: [List<Served?>]) -> Bool {
  every k, reply in past {
    if served_at(reply, bid.series) is some(had) { had.priority == bid.priority } else { k > 0 }
  }
}

// Whether `owed` makes up all that the series at `i` has missed while it didn't have enough. If
// none of the `count` ever had, it's no more than that, apart from a few millionths of a byte for
// each reply.
pub spec fn is_owed(owed: Int, i: Int, past: [List<Served?>], count: Int) -> Bool {
  missed = past.sum(reply => missed_in(reply, i))
  all_were_busy = every reply in past { none_has_enough(reply) }
  owed >= missed and if all_were_busy { owed <= missed + count * past.size }
}

pub proof fn no_change_adjusts_nothing(ledger: Ledger, bid: Bid, bids: [Bid]) {
  require bids.has(bid), keeps_priorities(bids, ledger.replies)
  claim ledger.adjustment(bid, bids) == 0

  prove every k, books in ledger.pages { are_as_bid(books, bids) } by {
    prove every other in bids { priority_in(books, other) == other.priority } by {
      kept_is_last(other, ledger.replies[..k + 1])
    }
  }

  same_adjusts_nothing(bid, bids, ledger.periods, ledger.periods.size)
}

spec fn are_as_bid(books: Books, bids: [Bid]) -> Bool {
  every bid in bids { priority_in(books, bid) == bid.priority }
}

proof fn kept_is_last(bid: Bid, past: [List<Served?>]) {
  require keeps_priority(bid, past), past.size > 0
  claim last_priority(bid.series, past) == bid.priority

  if past.size > 1 { kept_is_last(bid, past[..past.size - 1]) }
}

proof fn same_adjusts_nothing(bid: Bid, bids: [Bid], periods: [Books], count: Int) {
  require bids.has(bid), every books in periods { are_as_bid(books, bids) }
  claim adjustment(bid, bids, periods, count) == 0

  if 1 <= count <= periods.size { same_adjusts_nothing(bid, bids, periods, count - 1) }
}
