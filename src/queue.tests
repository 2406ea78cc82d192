import ./samples { ledger_of }
import ./state { Served }

fn busy(size: Size, priority: Int = 1) -> Served { Served { priority, size, has_enough: false } }
fn sated(size: Size, priority: Int = 1) -> Served { Served { priority, size, has_enough: true } }

// What the first few series are offered of 1,000 bytes, if each uses all of its offer.
fn offers(priorities: [Int], past: [List<Served?>]) -> List<Int> {
  bids =
    List.filled_by(priorities.size, i => Bid { series: i, priority: priorities[i], wanted: none })
  var queue = Queue.new(bids, ledger_of(past[0].size, past)), offered = List.filled(bids.size, 0)
  while queue.next_offer(1_000 - offered.sum()) is some((i, offer)) { offered[i] = offer }
  offered
}

test "what a series missed is made up, over several replies if need be" {
  expect offers([1, 1], [[busy(200), busy(0)]]) == [400, 600]
  expect offers([1, 1], [[busy(1_400), busy(0)]]) == [0, 1_000]
  expect offers([1, 1], [[busy(1_400), busy(0)], [busy(0), busy(1_000)]]) == [300, 700]
}

test "shares of under a byte add up" {
  past: List<List<Served?>> = List.filled(1_000, [busy(100, 999), busy(0)])
  expect offers([1, 1], past) == [400, 600]
}

test "a new priority doesn't weigh again the bytes that were sent" {
  expect offers([1, 1], [[busy(9_000, 9), busy(1_000)]]) == [500, 500]

  // Nor does it when they were sent in place of a third series, which still has no room.
  expect offers([1, 1], [[busy(9_000, 9), busy(1_000), busy(0, 10)]]) == [500, 500]
}

test "what's owed to a finished series tilts no shares, however often the priorities change" {
  var past: List<List<Served?>> = [[busy(9_000, 9), busy(1_000), busy(0, 10)]]
  past.push([busy(100), busy(400, 4), sated(0, 10)])
  expect offers([1, 4], past) == [200, 800] and offers([1, 1], past) == [500, 500]
}

// Only a chain that began before shares were recorded can start like this.
test "a series that the first recorded reply left out counts as priority 1 until it's listed" {
  past: List<List<Served?>> = [[busy(400), none, busy(0)]]
  expect offers([1, 1], past) == [400, 600] and offers([1, 3], past) == [150, 850]
}

test "a priority that changes while nothing is owed counts as part of the change before it" {
  past: List<List<Served?>> = [
    [busy(300), busy(300), busy(0)],
    [busy(0), busy(200, 3), busy(300)],
    [busy(100), busy(100), busy(100)],
  ]

  expect offers([1, 3], past[..2]) == [300, 700] and offers([1, 1], past) == [500, 500]
}

test "a series that has enough keeps what it's still owed, and builds up no more" {
  past: List<List<Served?>> = [[busy(0), busy(500)], [sated(60), busy(0)], [sated(0), busy(5_000)]]
  expect offers([1, 1], past) == [720, 280]
}

test "a series that got ahead to have enough stays ahead until the others have had their turn" {
  expect offers([1, 1], [[sated(200), busy(0)]]) == [400, 600]
  expect offers([1, 1], [[sated(200), busy(0)], [sated(0), busy(5_000)]]) == [400, 600]
}

test "a reply in which every series has enough changes no share" {
  expect offers([1, 1], [[busy(200), busy(0)], [sated(each(0, 70), 9), sated(each(0, 500))]])
    == [400, 600]
}

test "a reply's bytes are shared among just the series that it lists" {
  expect offers([1, 1, 2], [[busy(5_200), busy(5_000), none]]) == [150, 350, 500]
}

test "a reply for one series alone changes no share, even if that series has enough" {
  alone = each(busy(5_000), sated(5_000), sated(0))
  expect offers([1, 1], [[busy(200), busy(0)], [alone, none]]) == [400, 600]
  expect offers([1, 1], [[busy(200), busy(0)], [none, alone]]) == [400, 600]
}
