// Where a chain's window ends.
import ./reading { Time, last_time }
import ./reply { Reply }
import ./state { Window }

// Where the window ends for the follow-ups of a reply. Each of them has to bring every series'
// newest reading in the window, so one that's left open lets live series crowd out the priorities.
pub type Ending = unchanged | at_last_point

// The end comes from the reply and not the store, which may have newer readings by now.
pub fn window_after(reply: Reply, window: Window, ending: Ending) -> Window {
  if ending is :unchanged { return window }
  last = reply.parts.filter_map(part => part.update.times.max()).max() else return window
  Window { ..window, to: last }
}

// Whether `end` is the latest time of any point in the reply, or leaves the window open if it has
// none.
pub spec fn is_newest_or_open(end: Time, reply: Reply) -> Bool {
  if every part in reply.parts { part.update.times.size == 0 } { return end == last_time }
  (any part in reply.parts { part.update.times.has(end) }) and every part in reply.parts {
    every at in part.update.times { at <= end }
  }
}
