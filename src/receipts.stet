// Remembers what each reply sent, so that a follow-up needs only a short cursor on the uplink.
import error
import server/jobs
import server/saved_state { Tx }
import ./reply { Reply }
import ./state { database, Receipt, Served, State, Window }
import ./update { Held }

const lifetime = 720h

// How many bytes of one reader's replies are remembered, so that no reader can fill the disk.
const quota = 500_000_000

// Fails with 507, as a full disk does, if the reader has used their quota.
pub fn add(edit state: State, tx: Tx, cursor: Str, window: Window, earlier: Text?, reply: Reply) {
  reader = tx.user_id
  expires = if earlier is some(id) { find(state, reader, id).expires } else { tx.now + lifetime }
  if expires <= tx.now { fail unknown_cursor() }
  if state.receipts.sum_by(it => it.sizes, reader) >= quota {
    fail error.new(507, "A reader has used their quota of receipts.")
  }

  updates = reply.parts.map(part => part.update)
  (size, served) = (reply.body.size, reply.served)
  state.receipts.insert(cursor, Receipt { reader, window, earlier, updates, size, expires, served })
}

// Someone else's cursor gets 404, as if it didn't exist.
pub fn find(state: State, reader: Str, cursor: Str) -> Receipt {
  if state.receipts.get(cursor) is some(receipt) and receipt.reader == reader { return receipt }
  fail unknown_cursor()
}

fn unknown_cursor() -> error.Error {
  error.new(404, "That cursor is unknown or has expired. Start again.", code: "unknown_cursor")
}

// What a chain of replies has brought a reader. `held` has an item for each series, and `served`
// has one for each reply that recorded it, oldest first.
pub data Chain { held: List<Held>, served: List<List<Served>> }

// The chain that ends at the reply with this cursor.
pub fn chain_to(state: State, reader: Str, cursor: Text?, series_count: Size) -> Chain {
  var newest_first = List<Receipt>(), next = copy cursor
  while next is some(id) {
    receipt = find(state, reader, id)
    next = receipt.earlier
    newest_first.push(receipt)
  }

  var chain = Chain { held: List.filled(series_count, Map()), served: [] }
  for receipt in reverse newest_first {
    for i, update in receipt.updates { update.apply_to(edit chain.held[i]) }
    if not receipt.served.is_empty() { chain.served.push(receipt.served) }
  }

  chain
}

pub fn remove_as_they_expire() {
  jobs.when_due(database, state => state.receipts.times(it => it.expiry), remove)
}

fn remove(edit state: State, edit _tx: Tx, cursor: Str) { state.receipts.remove(cursor) }
