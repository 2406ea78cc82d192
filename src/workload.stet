// Has requests for curves take turns, so that together they stay within the server's memory.
import error
import runtime
import system
import server/http { Request }
import server/slots
import ./receipts
import ./state { database, State, Window }

// Roughly the most memory that a request takes for each reading in its window, and for each byte of
// the replies that it follows up.
const memory_per_reading = 200
const memory_per_byte_sent = 5

// This leaves the rest of the route's time limit for the work itself.
const max_wait = 3m

// Runs `work` once there's memory for it. A reader's own requests can't take all there is, so
// another's small one doesn't wait for them.
pub fn in_turn<R>(
  request: Request,
  reader: Str,
  window: Window,
  earlier: Text?,
  work: fn() -> R fails error.Error,
) -> R {
  for_all = (runtime.read(:memory_limit) else system.no_limit) / 2
  for_one = for_all - for_all / 8
  needed = database.read(request, state => memory_for(state, reader, window, earlier))
  slots.run_when_free_by_size("curves", min(needed, for_one), for_all, max_wait, for_one, work)
    else fail error.new(429, "Too many large requests are waiting. Try later.", code: "busy")
}

// It counts the readings without loading them. All of a reader's replies stand in for their chain.
fn memory_for(state: State, reader: Str, window: Window, earlier: Text?) -> Size {
  readings = window.series.sum(name => {
    Int(state.readings.all().from((name, window.from)).through((name, window.to)).count())
  })

  sent = if earlier is none { 0 } else { receipts.quota_used(state, reader) }
  readings * memory_per_reading + sent * memory_per_byte_sent
}
