# Notes

## Open questions about the spec
- **Should a reading that's dated in the future set a window's end?** Here it does, as the latest
  point of the first reply. So after one reading from an instrument with a wrong clock, a chain with
  no `to` that includes its series acts as if it had a `to` in the future, and live readings come
  before the priorities again. That reading can't be removed, but a reader can give a `to`. The
  alternative is to refuse such readings, which would lose real ones if the base's clock were wrong.

## Rules that must always hold
1. A reply never exceeds my byte budget. That covers HTTP's headers, but not the bytes below HTTP,
   such as TLS and TCP.
2. Every point that I'm sent is a real reading.
3. No stored reading in my window lies farther from my curve than the stated error, however late it
   was posted. That's measured along the value axis at the reading's own time.
4. An outage, which is a silence of over the series' `max_gap_ms`, is never drawn as continuous
   data. If the budget can't list every outage, the stretch is marked `patchy`, and isn't refused.
5. A follow-up never resends a point that I already have.
6. Space is shared by the priorities that the station manager set, and nobody else can set them.
   However small my follow-ups are, over a chain each series gets its share, so long as its points
   fit in them. Rule 3 comes first, so a series' newest reading in my window doesn't wait its turn.
7. A reading that was acknowledged is never lost or changed, even to correct it.
8. Every follow-up that I pay for adds a point, unless my curves are exact, or else I'm told a budget
   that will. In two cases none will, and I have to start again: my corrected links take over
   1,000,000 bytes, or readings that were posted since take my window past 10,000,000.
9. If I give no `to`, readings that are newer than my first reply's last point take none of my
   budget, and change none of my follow-ups.
10. The unit of a reading that was acknowledged never changes.

## Other rules
- A budget covers what this server sends, including any "100 Continue". Headers that a proxy in front
  of it adds aren't counted.
- Each series first gets its two ends and any corrected links, whatever its priority. They count
  toward its share of the chain, as do all of its lists from the first reply on.
- A series is owed the space that its point didn't fit in. Another series gets that space, and it's
  made up once the point fits, so the others may then wait for several replies.
- A few bytes of a reply may go unused, if they'd only put a series further ahead of its share.
- A chain that began before shares were recorded counts them from its next reply.
- Points are picked greedily, and needn't give the least possible error. While a series has hidden
  outages, every other point goes to showing the longest of them, however the points are split among
  replies. A curve's ends don't take a turn.
- A series may leave up to a quarter of its points unsent if they'd raise its error. Even so, a
  follow-up can state a larger error than the reply before it, most often on noise.
- A follow-up keeps its chain's series and window, but uses the readings, priorities and
  `max_gap_ms` that are stored when it's asked. So it brings late readings, and corrects links. If
  those corrections don't fit, it gets `budget_too_small`.
- A chain with no `to` that began before windows ended at the first reply keeps its open window.
- The budget that a follow-up's refusal names is the least that holds some series' next point. It may
  not hold a point of the series whose turn it is.
- Someone else's cursor gets the same 404 as one that never was, even for a manager.
- Cursors last for 30 days from the first reply, and then get 404 `unknown_cursor`.
- If the disk is full, or a reader's unexpired replies add up to about 500 MB, a reply still comes,
  but its cursor is "" and it can't be followed up.
- One request covers at most 10,000,000 readings. More get 422 `too_many_readings`.
- Requests for curves wait their turn if, by an estimate, they'd take over half of the server's memory
  together. One reader can't take every turn. After 3 minutes of waiting, a request gets 429 `busy`.
- A request for curves is dropped once its reader hangs up. Closing just the sending side of the
  connection counts as that, and gets 504.
- A large reply is cut off if its reader takes none of it for 60 seconds, as when the link drops.
- Posting a reading again does nothing. A different value for a stored time gets 409
  `reading_differs`, and none of its batch is saved.
- A value with more than six decimal places is refused, and never rounded.
- A reading's time isn't compared with the base's clock.
- Any user may read any series. A series can't be removed.
