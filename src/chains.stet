// Works out what a reader holds, and what each series is owed, from the receipts of their chain.
import ./curve { Link }
import ./holding { Holding }
import ./ledger { Ledger }
import ./receipts { find }
import ./shares { served_at }
import ./state { Receipt, Served, State }
import ./update { Held, Update, link_after }

// What a chain of replies has brought a reader. `holdings` has an item for each series that was
// asked about, and grows with their points. A chain can have very many replies, so those aren't
// kept, but the ledger grows with each one that followed a change of priority.
pub data Chain {
  holdings: List<Holding>,
  ledger: Ledger,
  receipts: ProofOnly<List<Receipt>>,  // newest first
}

// The chain that ends at the reply with this cursor. Its receipts together can be larger than a
// request's memory, so they're read one at a time: back to find them, and then forward.
pub fn chain_to(
  state: State,
  reader: Str,
  cursor: Text?,
  positions: [Size],
  others: [Size],
) -> Chain {
  claim if succeeds {
    is_chain_to(state, reader, cursor, positions, others, result)
      and result.holdings.size == positions.size
  }

  trail = trail_to(state, reader, cursor, positions)
  everyone = positions + others
  var chain = Chain.new(trail.point_counts, everyone.size)
  for k, id in reverse trail.cursors {
    invariant chain.receipts == trail.receipts[k..] and chain.adds_up(everyone)

    chain.add(find(state, reader, id), everyone)
  }

  chain
}

// A chain's cursors, newest first, and how many points they sent of each series that's asked about.
data Trail { cursors: List<Text>, point_counts: List<Int>, receipts: ProofOnly<List<Receipt>> }

fn trail_to(state: State, reader: Str, cursor: Text?, positions: [Size]) -> Trail {
  claim if succeeds {
    Trail { cursors, point_counts, receipts } = result
    lead_back(state, reader, cursor, receipts)
      and cursor_at(cursor, receipts, receipts.size) is none
      and are_cursors_of(cursors, cursor, receipts)
      and point_counts.size == positions.size
  }

  var cursors = List<Text>(), next = copy cursor, counts = List.filled(positions.size, 0)
  var newest_first: ProofOnly<List<Receipt>> = proof_only([])
  while next is some(id) {
    invariant lead_back(state, reader, cursor, newest_first)
    invariant next == cursor_at(cursor, newest_first, newest_first.size)
    invariant are_cursors_of(cursors, cursor, newest_first)

    receipt = find(state, reader, id)
    for i, position in positions { counts[i] += update_in(receipt, position)?.times.size else 0 }
    cursors.push(id)
    newest_first = proof_only(newest_first + [receipt])
    next = receipt.earlier
  }

  Trail { cursors, point_counts: counts, receipts: newest_first }
}

// A chain with no replies yet, whose holdings have room for this many points each.
fn Chain.new(point_counts: [Int], series_count: Size) -> Chain {
  holdings = point_counts.map(count => Holding { points: with_room_for(count) })
  Chain { holdings, ledger: Ledger.new(series_count), receipts: proof_only([]) }
}

// A map that grew by itself could have as much again in spare room, which counts as memory too.
fn with_room_for(count: Int) -> Held {
  claim result.size == 0

  var held: Held = Map()
  held.reserve(count)
  held
}

// Takes in the chain's next reply. `positions` says where each of the ledger's series is in the
// window, and the holdings are of the first few of those.
fn Chain.add(edit self, receipt: Receipt, positions: [Size]) {
  proved require @adds_up(positions)
  claim @adds_up(positions) and @receipts == [receipt] + old @receipts

  served = served_to(receipt, positions)
  @receipts = proof_only([receipt] + @receipts)
  spec before = @holdings
  for i in 0..@holdings.size {
    invariant @holdings.size == before.size
    invariant every j in 0..@holdings.size {
      if j < i {
        is_held_after(@holdings[j].points, @receipts, positions[j])
          and @holdings[j].error == (served[j]?.error else before[j].error)
      } else {
        identical(@holdings[j], before[j])
      }
    }

    @holdings[i].add(update_in(receipt, positions[i]), served[i])
  }

  if not receipt.served.is_empty() { @ledger.record(served) }
}

fn update_in(receipt: Receipt, i: Size) -> read Update? {
  receipt.updates.get(try receipt.place_of(i))
}

fn served_to(receipt: Receipt, positions: [Size]) -> List<Served?> {
  positions.map(i => receipt.served.get(try receipt.place_of(i)))
}

// Whether `chain` has just what the reader was sent of the window's series at `positions`, in the
// reply with this cursor and all before it. Its ledger has those series, and then the `others`.
pub spec fn is_chain_to(
  state: State,
  reader: Str,
  cursor: Text?,
  positions: [Size],
  others: [Size],
  chain: Chain,
) -> Bool {
  opaque
  lead_back(state, reader, cursor, chain.receipts)
    and cursor_at(cursor, chain.receipts, chain.receipts.size) is none
    and chain.holdings.size == positions.size
    and chain.adds_up(positions + others)
}

// Whether the holdings and the ledger are just what the receipts add up to.
spec fn Chain.adds_up(self, positions: [Size]) -> Bool {
  @ledger.replies == served_in(@receipts, positions)
    and @holdings.size <= positions.size
    and every i, holding in @holdings {
      is_held_after(holding.points, @receipts, positions[i])
        and is_last_error(holding.error, @ledger.replies, i)
    }
}

// Whether `receipts` are the reader's stored ones, from `cursor` back to the first reply.
spec fn lead_back(state: State, reader: Str, cursor: Text?, receipts: [Receipt]) -> Bool {
  every k in 0..receipts.size {
    cursor_at(cursor, receipts, k) is some(id)
      and state.receipts.row(id) == receipts[k]
      and receipts[k].reader == reader
  }
}

spec fn cursor_at(newest: Text?, receipts: [Receipt], k: Int) -> Text? {
  if receipts.get(k - 1) is some(later) { later.earlier } else { newest }
}

spec fn are_cursors_of(cursors: [Text], newest: Text?, receipts: [Receipt]) -> Bool {
  cursors.size == receipts.size
    and every k in 0..cursors.size { cursors[k] == cursor_at(newest, receipts, k) }
}

spec fn served_in(newest_first: [Receipt], positions: [Size]) -> [List<Served?>] {
  newest = newest_first.first() else return []
  served_in(newest_first[1..], positions)
    + if newest.served.size == 0 { [] } else { [served_to(newest, positions)] }
}

spec fn is_held_after(held: Held, newest_first: [Receipt], i: Size) -> Bool {
  every at: Int {
    held.get(at) == link_from(newest_first, i, at)
      and held.has(at) == any receipt in newest_first { was_sent(receipt, i, at) }
  }
}

// The link that these replies left a reader with, at a time of the window's series at position `i`.
spec fn link_from(newest_first: [Receipt], i: Size, at: Int) -> Link? {
  newest = try newest_first.first()
  before = link_from(newest_first[1..], i, at)
  if update_in(newest, i) is some(update) { link_after(update, at, before) } else { before }
}

spec fn was_sent(receipt: Receipt, i: Size, at: Int) -> Bool {
  update_in(receipt, i) is some(update) and update.times.has(at)
}

spec fn is_last_error(stated: Int, past: [List<Served?>], i: Int) -> Bool {
  opaque
  if every reply in past { served_at(reply, i) is none } { return stated == 0 }
  any k, reply in past {
    served_at(reply, i)?.error == stated
      and every j in k + 1..past.size { served_at(past[j], i) is none }
  }
}
