// Remembers what each reply sent, so that a follow-up needs only a short cursor on the uplink.
import error
import server/jobs
import server/saved_state { Tx }
import ./reply { Reply }
import ./state { database, Receipt, State, Window }

const lifetime = 720h

// How many bytes of one reader's replies are remembered, so that no reader can fill the disk.
const quota = 500_000_000

// Fails with 507, as a full disk does, if the reader has used their quota.
pub fn add(edit state: State, tx: Tx, cursor: Str, window: Window, earlier: Text?, reply: Reply) {
  claim if succeeds {
    state.receipts.row(cursor) is some(receipt)
      and receipt.reader == tx.user_id
      and (receipt.window, receipt.earlier, receipt.served) == (window, earlier, reply.served)
      and receipt.updates == reply.parts.map(part => part.update)
      and (receipt.listed else window.series) == reply.parts.map(part => part.sent.name)
  }

  reader = tx.user_id
  expires = if earlier is some(id) { find(state, reader, id).expires } else { tx.now + lifetime }
  if expires <= tx.now { fail unknown_cursor() }
  if quota_used(state, reader) >= quota {
    fail error.new(507, "A reader has used their quota of receipts.")
  }

  updates = reply.parts.map(part => part.update)
  names = reply.parts.map(part => part.sent.name)
  listed = if names == window.series { none } else { some(names) }
  (size, served) = (size_for_quota(reply, window, listed), reply.served)
  receipt = Receipt { reader, window, earlier, updates, size, expires, served, listed }
  state.receipts.insert(cursor, receipt)
}

// A receipt counts as its reply's body, and whatever else it stores that the body didn't have.
// That's each part that was skipped, and the chain's names if it has a `listed` as well.
fn size_for_quota(reply: Reply, window: Window, listed: List<Text>?) -> Size {
  skipped = reply.parts.sum(part => if part.is_skipped { Int(part.text.size) } else { 0 })
  names = if listed is none { 0 } else { window.series.sum(name => Int(name.size)) }
  reply.body.size + skipped + names
}

pub fn quota_used(state: State, reader: Str) -> Int {
  state.receipts.sum_by(it => it.sizes, reader)
}

// Someone else's cursor gets 404, as if it didn't exist.
pub fn find(state: State, reader: Str, cursor: Str) -> Receipt {
  claim succeeds == (state.receipts.row(cursor)?.reader == reader)
  claim if succeeds { state.receipts.row(cursor) == result }

  if state.receipts.get(cursor) is some(receipt) and receipt.reader == reader { return receipt }
  fail unknown_cursor()
}

type Lookup = found(Receipt) | refused(error.Error)

fn look_up(state: State, reader: Str, cursor: Str) -> Lookup {
  :found(find(state, reader, cursor) catch refusal { return :refused(refusal) })
}

// Removing someone else's receipt makes no difference to what a reader finds, or to their refusal.
// This is only here to be proved.
pub fn hides_others(edit state: State, reader: Str, asked: Str, secret: Str) -> ProofOnly<Bool>
    fails nothing {
  claim result

  receipt = state.receipts.get(secret) else return proof_only(true)
  if receipt.reader == reader { return proof_only(true) }
  before = look_up(state, reader, asked)
  state.receipts.remove(secret)
  after = look_up(state, reader, asked)
  proof_only(identical(before, after))
}

fn unknown_cursor() -> error.Error {
  error.new(404, "That cursor is unknown or has expired. Start again.", code: "unknown_cursor")
}

pub fn remove_as_they_expire() {
  jobs.when_due(database, state => state.receipts.times(it => it.expiry), remove)
}

fn remove(edit state: State, edit tx: Tx, cursor: Str) {
  if state.receipts.get(cursor) is some(receipt) and receipt.expires <= tx.now {
    state.receipts.remove(cursor)
  }
}
