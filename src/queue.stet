// Offers a reply's spare bytes to each series in turn, by its priority and what it's owed.
import ./ledger { Ledger, is_owed, keeps_priorities, no_change_adjusts_nothing }
import ./shares { Bid, one_byte }

// `owed` is how far the series is behind its share, and is negative if it's ahead.
data Account { bid: Bid, owed: Int }

pub type Queue { waiting: List<Account> }

pub spec fn Queue.is_empty(self) -> Bool { @waiting.size == 0 }

pub spec fn Queue.has(self, series: Int) -> Bool {
  any account in @waiting { account.bid.series == series }
}

// What one series leaves goes to those after it, so the one that's furthest behind goes last, and
// scraps don't put the others further ahead. Among equals, those that want the least for their
// priority go first, and then the lower priorities.
pub fn Queue.new(bids: [Bid], ledger: Ledger) -> Queue {
  claim result.is_empty() == bids.is_empty()
  claim every series: Size {
    result.has(series) == any bid in bids { bid.series == series }
  }

  // Each bidder waits with what it's owed from the whole chain, adjusted for changes of priority.
  claim result.waiting.size == bids.size
  claim every account in result.waiting {
    bids.has(account.bid)
      and account.owed == ledger.owed_to(account.bid) + ledger.adjustment(account.bid, bids)
      and is_owed(ledger.owed_to(account.bid), account.bid.series, ledger.replies, ledger.size)
  }

  // Nothing is adjusted in a first reply, or until one of the bidders' own priorities changes.
  claim if keeps_priorities(bids, ledger.replies) {
    every account in result.waiting { account.owed == ledger.owed_to(account.bid) }
  } by {
    prove every bid in bids { ledger.adjustment(bid, bids) == 0 } by {
      no_change_adjusts_nothing(ledger, bid, bids)
    }
  }

  owed = ledger.debts(bids)
  var waiting = List.filled_by(bids.size, i => Account { bid: bids[i], owed: owed[i] })
  waiting.sort_by(account => {
    priority = F64(account.bid.priority)
    wanted = account.bid.wanted.map(size => F64(size)) else F64.infinity()
    (F64(account.owed) / priority, wanted / priority, priority)
  })

  Queue { waiting }
}

// The next series, and how many of the `spare` bytes it may use. The last may use them all. One
// that can get enough within its share goes early, so that what it doesn't need is shared among the
// rest.
pub fn Queue.next_offer(edit self, spare: Int) -> (Size, Int)? {
  require spare >= 0
  claim if result is some((_, offer)) { 0 <= offer <= spare }
  claim (result is none) == (old self).is_empty()
  claim if result is some((series, offer)) {
    (old self).has(series) and (offer == spare or not @is_empty())
  }

  claim every series: Size { (old self).has(series) or not @has(series) }

  // One series has its turn, and the others go on waiting as they were.
  claim if result is some((series, offer)) {
    any place, account in old @waiting {
      account.bid.series == series
        and @waiting == (old @waiting).without(place)
        and is_fair(offer, account, old @waiting, spare)
    }
  }

  if @waiting.is_empty() { return none }
  place = @waiting.find_where(account => {
    account.bid.wanted is some(size) and size <= share(account, @waiting, spare)
  }) else 0

  offer = share(@waiting[place], @waiting, spare)
  (@waiting.remove(place).bid.series, offer)
}

// Whether `offer` is, to within a byte, what would leave this series level with those that are
// waiting once they've used all of `spare`. It may be 0 or `spare` if that isn't enough to.
spec fn is_fair(offer: Int, account: Account, waiting: [Account], spare: Int) -> Bool {
  opaque
  (priority, all) = (account.bid.priority, waiting.sum(other => Int(other.bid.priority)))
  all_owed = waiting.sum(other => other.owed) - spare * one_byte
  (offer == 0 or (account.owed - (offer - 1) * one_byte) * all > all_owed * priority)
    and (offer == spare or (account.owed - (offer + 1) * one_byte) * all < all_owed * priority)
}

// What a series is owed, and its priority's share of what's left once all the debts are paid.
fn share(account: Account, waiting: [Account], spare: Int) -> Int {
  require spare >= 0
  proved require waiting.has(account)
  claim 0 <= result <= spare
  claim if waiting.size == 1 { result == spare }
  claim is_fair(result, account, waiting, spare)

  // However low its priority, one that's no further ahead than the others gets at least its share.
  spec all = waiting.sum(other => Int(other.bid.priority))
  claim if account.owed * all >= waiting.sum(other => other.owed) * account.bid.priority {
    result >= spare * account.bid.priority / all
  }

  left = spare * one_byte - waiting.sum(other => other.owed)
  due = account.owed + left * account.bid.priority / waiting.sum(other => Int(other.bid.priority))

  // A debt, either way, may take more than one reply to pay.
  (due / one_byte).clamp(0, spare)
}
