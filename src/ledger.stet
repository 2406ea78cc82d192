// What each of a chain's series is owed, from all of its replies.
part ledger_specs

import ./shares { Bid, missed_in, none_has_enough, served_at, settle }
import ./state { Priority, Served }

// What each series was owed after a reply, and the priority that it last had by then.
data Books { owed: List<Int>, priorities: List<Priority> }

// A chain that began before shares were recorded may leave a series out of its first recorded
// reply. That one counts as having this priority until it's listed.
const unrecorded_priority = 1

// What a chain's replies add up to. It covers every series, whichever a reply asks about, since
// books that were kept for different sets of them would undo one another's corrections.
//
// A period is a run of replies, which ends when a priority changes while something is owed.
pub type Ledger {
  pub readonly size: Size,    // how many series the chain has
  periods: List<Books> = [],  // the books after each one's last reply, oldest first
  pub readonly replies: ProofOnly<List<List<Served?>>> = proof_only([]),
  pages: ProofOnly<List<Books>> = proof_only([]),  // the books after each reply
}
  claim @pages.size == @replies.size
  claim every k, books in @pages { are_books_of(books, @replies[..k + 1], @size) }
  claim every k, books in @pages { adds_no_idle_claim(@pages.get(k - 1), books, @replies[k]) }
  claim @periods == period_ends(@pages)

pub fn Ledger.new(size: Size) -> Ledger {
  claim result.size == size and result.replies.size == 0

  Ledger { size }
}

// `reply` has an item for each series, which is none if it left that one out.
pub fn Ledger.record(edit self, reply: [Served?]) {
  require reply.size == @size
  claim @replies == old @replies + [copy reply] and @size == old @size

  last = @periods.pop()
  now = books_after(last, reply)
  if last is some(was) and was.priorities != now.priorities and was.owed.any(owed => owed != 0) {
    @periods.push(was)
  }

  @pages = proof_only(@pages + [now])
  @periods.push(now)
  @replies = proof_only(@replies + [copy reply])
}

// `last` is none for the first reply.
fn books_after(last: Books?, reply: [Served?]) -> Books {
  proved require if last is some(was) { was.owed.size == reply.size }
  claim adds_no_idle_claim(last, result, reply)

  var owed = last?.owed else List.filled(reply.size, 0)
  settle(edit owed, reply)
  priorities: List<Priority> = List.filled_by(reply.size, i => {
    reply[i]?.priority else if last is some(was) { was.priorities[i] } else { unrecorded_priority }
  })

  Books { owed, priorities }
}

// What each bidder waits with: what it's owed, adjusted for each change of priority.
//
// The bidders may together be ahead of the other series, or behind them. The queue levels them by
// priority, so each holds its priority's part of that total. When the priorities change, each
// gives up its old part and takes its new one, or the difference would tilt their next shares.
// Say that two bidders of priority 9 and 1 got 900 and 100 bytes ahead of a third series. If both
// then get priority 1, each is counted as 500 ahead, and they share the next reply equally.
pub fn Ledger.debts(self, bids: [Bid]) -> List<Int> {
  claim result.size == bids.size
  claim every i, bid in bids { result[i] == @owed_to(bid) + @adjustment(bid, bids) }
  claim every bid in bids { is_owed(@owed_to(bid), bid.series, @replies, @size) }

  now = @periods.last() else return List.filled(bids.size, 0)
  var owed = bids.map(bid => now.owed[bid.series])
  for k, books in @periods {
    invariant owed.size == bids.size and every i, bid in bids {
      owed[i] == @owed_to(bid) + adjustment(bid, bids, @periods, k)
    }

    split_anew(edit owed, bids, books, @periods.get(k + 1))
  }

  owed
}

// Adjusts for the change that ended one period. After the last, the priorities are the bids' own.
fn split_anew(edit owed: List<Int>, bids: [Bid], ended: Books, next: read Books?) {
  proved require owed.size == bids.size
  claim owed.size == bids.size
  claim every i, bid in bids {
    owed[i] == (old owed)[i] + change_in_part(bid, bids, ended, next)
  }

  before = ended.priorities_of(bids)
  after = next?.priorities_of(bids) else bids.map(bid => bid.priority)
  prove before == priorities_in(ended, bids) and after == priorities_in(next, bids)
  if before == after { return }

  total = bids.sum(bid => ended.owed[bid.series])
  prove total == bids.sum(other => owed_in(ended, other))
  (all_before, all_after) = (before.sum(it => Int(it)), after.sum(it => Int(it)))
  for i in 0..owed.size {
    invariant owed.size == bids.size and every j in 0..owed.size {
      change = part_of(total, after[j], after) - part_of(total, before[j], before)
      owed[j] == (old owed)[j] + if j < i { change } else { 0 }
    }

    owed[i] += total * after[i] / all_after - total * before[i] / all_before
  }
}

fn Books.priorities_of(self, bids: [Bid]) -> List<Priority> {
  bids.map(bid => @priorities[bid.series])
}
