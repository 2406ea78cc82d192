// Remembers what each reply sent, so that a follow-up needs only a short cursor on the uplink.
import error
import server/jobs
import server/saved_state { Tx }
import ./curve { Link }
import ./holding { Holding }
import ./reply { Reply }
import ./shares { Ledger, served_at }
import ./state { database, Receipt, Served, State, Window }
import ./update { Held, Update, link_after }

const lifetime = 720h

// How many bytes of one reader's replies are remembered, so that no reader can fill the disk.
const quota = 500_000_000

// Fails with 507, as a full disk does, if the reader has used their quota.
pub fn add(edit state: State, tx: Tx, cursor: Str, window: Window, earlier: Text?, reply: Reply) {
  claim if succeeds {
    state.receipts.row(cursor) is some(receipt)
      and receipt.reader == tx.user_id
      and (receipt.window, receipt.earlier, receipt.served) == (window, earlier, reply.served)
      and receipt.updates == reply.parts.map(part => part.update)
      and (receipt.listed else window.series) == reply.parts.map(part => part.sent.name)
  }

  reader = tx.user_id
  expires = if earlier is some(id) { find(state, reader, id).expires } else { tx.now + lifetime }
  if expires <= tx.now { fail unknown_cursor() }
  if quota_used(state, reader) >= quota {
    fail error.new(507, "A reader has used their quota of receipts.")
  }

  updates = reply.parts.map(part => part.update)
  names = reply.parts.map(part => part.sent.name)
  listed = if names == window.series { none } else { some(names) }

  // A receipt has all of its chain's names, which may be far longer than a reply that lists a few.
  names_size = if listed is none { 0 } else { window.series.sum(name => Int(name.size)) }

  // It also records each series that a brief reply skipped.
  skipped_size = reply.parts.sum(part => if part.is_skipped { Int(part.text.size) } else { 0 })
  (size, served) = (reply.body.size + names_size + skipped_size, reply.served)
  receipt = Receipt { reader, window, earlier, updates, size, expires, served, listed }
  state.receipts.insert(cursor, receipt)
}

pub fn quota_used(state: State, reader: Str) -> Int {
  state.receipts.sum_by(it => it.sizes, reader)
}

// Someone else's cursor gets 404, as if it didn't exist.
pub fn find(state: State, reader: Str, cursor: Str) -> Receipt {
  claim succeeds == (state.receipts.row(cursor)?.reader == reader)
  claim if succeeds { state.receipts.row(cursor) == result }

  if state.receipts.get(cursor) is some(receipt) and receipt.reader == reader { return receipt }
  fail unknown_cursor()
}

type Lookup = found(Receipt) | refused(error.Error)

fn look_up(state: State, reader: Str, cursor: Str) -> Lookup {
  :found(find(state, reader, cursor) catch refusal { return :refused(refusal) })
}

// Removing someone else's receipt makes no difference to what a reader finds, or to their refusal.
// This is only here to be proved.
pub fn hides_others(edit state: State, reader: Str, asked: Str, secret: Str) -> ProofOnly<Bool>
    fails nothing {
  claim result

  receipt = state.receipts.get(secret) else return proof_only(true)
  if receipt.reader == reader { return proof_only(true) }
  before = look_up(state, reader, asked)
  state.receipts.remove(secret)
  after = look_up(state, reader, asked)
  proof_only(identical(before, after))
}

fn unknown_cursor() -> error.Error {
  error.new(404, "That cursor is unknown or has expired. Start again.", code: "unknown_cursor")
}

// What a chain of replies has brought a reader. `holdings` has an item for each series that was
// asked about. Nothing here is kept for each reply, since a chain can have very many.
pub data Chain {
  holdings: List<Holding>,
  ledger: Ledger,
  receipts: ProofOnly<List<Receipt>>,  // newest first
}

// Whether `receipts` are the reader's stored ones, from `cursor` back to the first reply.
spec fn lead_back(state: State, reader: Str, cursor: Text?, receipts: [Receipt]) -> Bool {
  every k in 0..receipts.size {
    cursor_at(cursor, receipts, k) is some(id)
      and state.receipts.row(id) == receipts[k]
      and receipts[k].reader == reader
  }
}

spec fn cursor_at(newest: Text?, receipts: [Receipt], k: Int) -> Text? {
  if receipts.get(k - 1) is some(later) { later.earlier } else { newest }
}

// The link that these replies left a reader with, at a time of the window's series at position `i`.
spec fn link_from(newest_first: [Receipt], i: Size, at: Int) -> Link? {
  newest = try newest_first.first()
  before = link_from(newest_first[1..], i, at)
  if update_in(newest, i) is some(update) { link_after(update, at, before) } else { before }
}

spec fn was_sent(receipt: Receipt, i: Size, at: Int) -> Bool {
  update_in(receipt, i) is some(update) and update.times.has(at)
}

fn update_in(receipt: Receipt, i: Size) -> read Update? {
  receipt.updates.get(try receipt.place_of(i))
}

// Whether `chain` has just what the reader was sent of the window's series at `positions`, in the
// reply with this cursor and all before it. Its ledger has those series, and then the `others`.
pub spec fn is_chain_to(
  state: State,
  reader: Str,
  cursor: Text?,
  positions: [Size],
  others: [Size],
  chain: Chain,
) -> Bool {
  opaque
  lead_back(state, reader, cursor, chain.receipts)
    and cursor_at(cursor, chain.receipts, chain.receipts.size) is none
    and chain.ledger.replies == served_in(chain.receipts, positions + others)
    and chain.holdings.size == positions.size
    and every i, holding in chain.holdings {
      is_held_after(holding.points, chain.receipts, positions[i])
        and is_last_error(holding.error, chain.ledger.replies, i)
    }
}

spec fn served_in(newest_first: [Receipt], positions: [Size]) -> [List<Served?>] {
  newest = newest_first.first() else return []
  served_in(newest_first[1..], positions)
    + if newest.served.size == 0 { [] } else { [served_to(newest, positions)] }
}

fn served_to(receipt: Receipt, positions: [Size]) -> List<Served?> {
  positions.map(i => receipt.served.get(try receipt.place_of(i)))
}

// The chain that ends at the reply with this cursor. Its receipts together can be larger than a
// request's memory, so they're read one at a time: back to find them, and then forward.
pub fn chain_to(
  state: State,
  reader: Str,
  cursor: Text?,
  positions: [Size],
  others: [Size],
) -> Chain {
  claim if succeeds {
    is_chain_to(state, reader, cursor, positions, others, result)
      and result.holdings.size == positions.size
  }

  var cursors = List<Text>(), next = copy cursor, counts = List.filled(positions.size, 0)
  var newest_first: ProofOnly<List<Receipt>> = proof_only([])
  while next is some(id) {
    invariant lead_back(state, reader, cursor, newest_first)
    invariant next == cursor_at(cursor, newest_first, newest_first.size)
    invariant cursors.size == newest_first.size
      and every k in 0..cursors.size { cursors[k] == cursor_at(cursor, newest_first, k) }

    receipt = find(state, reader, id)
    for i, position in positions { counts[i] += update_in(receipt, position)?.times.size else 0 }
    cursors.push(id)
    newest_first = proof_only(newest_first + [receipt])
    next = receipt.earlier
  }

  everyone = positions + others
  var holdings = counts.map(count => Holding { points: with_room_for(count) })
  var ledger = Ledger.new(everyone.size)
  for k, id in reverse cursors {
    invariant ledger.replies == served_in(newest_first[k..], everyone)
    invariant holdings.size == positions.size and every i, holding in holdings {
      is_held_after(holding.points, newest_first[k..], positions[i])
        and is_last_error(holding.error, ledger.replies, i)
    }

    receipt = find(state, reader, id)
    served = served_to(receipt, everyone)
    spec before = holdings
    for i in 0..holdings.size {
      invariant holdings.size == before.size
      invariant every j in 0..holdings.size {
        if j < i {
          is_held_after(holdings[j].points, newest_first[k..], positions[j])
            and holdings[j].error == (served[j]?.error else before[j].error)
        } else {
          identical(holdings[j], before[j])
        }
      }

      holdings[i].add(update_in(receipt, positions[i]), served[i])
    }

    if not receipt.served.is_empty() { ledger.record(served) }
  }

  Chain { holdings, ledger, receipts: newest_first }
}

// A map that grew by itself could have as much again in spare room, which counts as memory too.
fn with_room_for(count: Int) -> Held {
  claim result.size == 0

  var held: Held = Map()
  held.reserve(count)
  held
}

spec fn is_held_after(held: Held, newest_first: [Receipt], i: Size) -> Bool {
  every at: Int {
    held.get(at) == link_from(newest_first, i, at)
      and held.has(at) == any receipt in newest_first { was_sent(receipt, i, at) }
  }
}

spec fn is_last_error(stated: Int, past: [List<Served?>], i: Int) -> Bool {
  opaque
  if every reply in past { served_at(reply, i) is none } { return stated == 0 }
  any k, reply in past {
    served_at(reply, i)?.error == stated
      and every j in k + 1..past.size { served_at(past[j], i) is none }
  }
}

pub fn remove_as_they_expire() {
  jobs.when_due(database, state => state.receipts.times(it => it.expiry), remove)
}

fn remove(edit state: State, edit tx: Tx, cursor: Str) {
  if state.receipts.get(cursor) is some(receipt) and receipt.expires <= tx.now {
    state.receipts.remove(cursor)
  }
}
