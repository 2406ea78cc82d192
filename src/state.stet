// The stored data, and the rules that every change to it follows.
import server/saved_state { Tx }
import server/store
import ./access
import ./reading { Time, Value }
import ./update { Update }

const name_chars = ascii_set_where(c => c is 'a'..='z' | '0'..='9' | '_' | '-' | '.')

pub type Name = Text
  where 1 <= it.size <= 64 and it.bytes.all(c => name_chars.has(c)),
    "must be 1 to 64 of a-z, 0-9, _, - and ."

pub type Label = Text where 1 <= it.size <= 200
pub type Gap = Int where it >= 1
pub type Priority = Int where 1 <= it <= 1_000

// `instrument` is the user who may post readings. A silence of over `max_gap_ms` is an outage.
pub data Series { unit: Label, instrument: Label, max_gap_ms: Gap, priority: Priority }

// What a chain of replies covers. `from` and `to` are both included.
pub data Window { series: List<Name>, from: Time, to: Time }

// What one series had in one reply: its priority then, the bytes of its lists, and the error that
// it was left with. `picks` counts its new points apart from the curve's ends and edge readings.
// That and `error` are 0 if an older release wrote it.
pub data Served {
  priority: Priority,
  size: Size,
  has_enough: Bool,
  picks: Size = 0,
  error: Int = 0,
}

Served is store.Row { has_enough as "is_done" }

// What one reply sent, with an update for each series that it listed or skipped. Its key is the
// reply's cursor, and `earlier` is the cursor of the reply that it followed up.
// Receipts that follow one another all expire together, since each needs those before it.
pub data Receipt {
  reader: Text,
  window: Window,
  earlier: Text?,
  updates: List<Update>,
  size: Size,  // what it counts toward its reader's quota, apart from `receipt_overhead`
  expires: Moment,
  served: List<Served> = [],   // for each series, unless an older release wrote the receipt
  listed: List<Text>? = none,  // none if it had all of the window's series, in their order
}

// Where the window's series at `i` is in `updates` and `served`, or none if the reply left it out.
pub fn Receipt.place_of(self, i: Size) -> Size? {
  claim if @window.series.get(i) is some(name) {
    listed = @listed else @window.series
    if result is some(place) { listed.get(place) == name } else { not listed.has(name) }
  }

  if @listed is some(names) { names.find(try @window.series.get(i)) } else { i }
}

pub data ReceiptIndexes { expiry: store.Due, sizes: store.Index<Text> }

// Roughly what a receipt takes to store, apart from its points.
const receipt_overhead = 500

pub ReceiptIndexes is store.Indexes<Text, Receipt> {
  fn add_keys(edit self, _cursor: Text, receipt: Receipt) {
    @expiry.add(receipt.expires)
    @sizes.add_amount(receipt.reader, receipt.size + receipt_overhead)
  }
}

pub type State {
  pub series: store.Table<Text, Series> = store.Table(),
  pub readings: store.Table<(Text, Time), Value, store.OnDisk> = store.Table(),
  pub receipts: store.Table<Text, Receipt, store.OnDisk, ReceiptIndexes> = store.Table(),
}

pub State is store.Tables

pub const database = saved_state.Database<State>.new()

pub State is saved_state.Stored {
  fn rules(before: State, after: State, edit tx: Tx) {
    // A new table won't compile until it's listed here.
    State { series, readings, receipts } = after

    by_manager = series.all_changes(before.series, (_, _, _) => tx.role >= access.manager_role)
    kept_by_manager = tx.keeps_rule("only a manager sets up a series", by_manager)
    proved require kept_by_manager

    by_instrument = readings.all_changes(before.readings, ((name, _), _, _) => {
      series.get(name) is some(posted_to) and posted_to.instrument == tx.user_id
    })

    kept_by_instrument =
      tx.keeps_rule("only a series' instrument posts its readings", by_instrument)
    proved require kept_by_instrument

    // Readers keep the points that they were sent, and follow-ups count on those being here.
    only_added = readings.all_old_rows(before.readings, _ => false)
    kept_only_added = tx.keeps_rule("a reading is never changed or removed", only_added)
    proved require kept_only_added

    // A reading's unit is in its series' row, so that row can't be removed either.
    units_stay = series.all_changes(before.series, (name, was, now) => {
      was is none or now?.unit == was?.unit or before.readings.count_under(name) == 0
    })

    kept_units_stay = tx.keeps_rule("a reading's unit never changes", units_stay)
    proved require kept_units_stay

    receipts_stay = receipts.all_changes(before.receipts, (_, was, now) => {
      if was is some(receipt) { now is none and receipt.expires <= tx.now } else { true }
    })

    kept_receipts_stay = tx.keeps_rule("a receipt stays as it is until it expires", receipts_stay)
    proved require kept_receipts_stay
  }
}
