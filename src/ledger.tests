import ./samples { ledger_of }
import ./shares { Had }

test "a change of priority only moves debt among the bidders, apart from rounding" (
  past: List<[Had?; 4]>,
  priorities: [Priority; 3],
) {
  var replies = List<List<Served?>>(), owed = List.filled(4, 0)
  for k, reply in past {
    replies.push(reply.map(listed => listed.map(had => had.served())))
    settle(edit owed, replies[k])
  }

  bids = List.filled_by(3, i => Bid { series: i, priority: priorities[i], wanted: none })
  expect (ledger_of(4, replies).debts(bids).sum() - owed[..3].sum()).abs() <= 3 * past.size
}
