// What a reader has of one series, from the replies of one chain.
import ./state { Served }
import ./update { Held, Update, link_after }

// `error` is the one that they were last told, or 0 if no reply recorded it. That's safe to compare
// with, since readings are only added: a curve that has no error now never had one. `picks` counts
// the points that didn't come as ends or edge readings.
pub data Holding { points: Held = Map(), error: Int = 0, picks: Size = 0 }

// Takes in one more reply. Both are none if it left the series out.
pub fn Holding.add(edit self, update: read Update?, served: Served?) {
  claim @error == (served?.error else old @error)
  claim every at: Int {
    before = (old @points).get(at)
    @points.get(at) == if update is some(sent) { link_after(sent, at, before) } else { before }
  }

  if update is some(sent) { sent.apply_to(edit @points) }
  if served is some(had) {
    @error = had.error
    @picks += had.picks
  }
}
