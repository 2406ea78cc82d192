# Notes

## Open questions about the spec
None.

## Rules that must always hold
1. A reply never exceeds my byte budget. That covers all that this server sends, including HTTP's
   headers and any "100 Continue". It doesn't cover the bytes below HTTP, such as TLS and TCP, or
   headers that a proxy adds.
2. Every point that I'm sent is a real reading.
3. No stored reading in my window lies farther from my curve than the stated error, however late it
   was posted and however I zoom. That's measured along the value axis at the reading's own time. If a
   brief reply skips a series, the `error`, `done` and links that I hold of it are still true.
4. An outage, which is a silence of over the series' `max_gap_ms`, is never drawn as continuous
   data. However I zoom, each listed series' links are true for the whole window. If the budget can't
   list every outage, the stretch is marked `patchy`, and isn't refused.
5. No follow-up, of any kind, resends a point that I already have.
6. Space is shared by the priorities that the station manager set, and nobody else can set them.
   However I zoom, however small my follow-ups are, and however often they skip it, each series gets
   its share of those that ask about it and where it doesn't have enough, or I'm told a budget that
   holds its point. One that has enough builds up no claim, and keeps the one that it has. Rules 3 and
   10 come first, so a series' newest reading in my window, edge readings and corrected links don't
   wait their turn, and a reply that has to bring such a reading needn't hold any other point.
7. A reading that was acknowledged is never lost or changed, even to correct it, and nor is its unit.
8. Every follow-up that I pay for adds a point, unless every series that I asked about has enough, or
   else I'm told a budget that will. In a brief one, only a series that's `done` has enough. In two
   cases no budget will, and I have to ask about fewer series or start again: their corrected links
   take over 1,000,000 bytes, or readings that were posted since take them past 10,000,000 in my
   window.
9. If I give no `to`, readings that are newer than my first reply's last point take none of my
   budget, and change none of my follow-ups.
10. No stored reading in my range lies farther from my curve than `range_error`. I'm told `enough`
    just when that's within what I asked for and no outage there is hidden.
11. Every chain within the limits can be finished in the memory that README.md gives.

## Other rules
- A series' two ends, edge readings and corrected links come even if it has enough. They count toward
  its share, as do all of its lists from the first reply on.
- What a series misses in a zoom, in a follow-up of a few series, or where ends or edge readings left
  no room for its point, can be made up in any later reply that asks about it and holds that point.
  The others may then wait for several replies.
- A series that has enough in a reply stays as far behind or ahead as it was, unless it took more than
  its share of that reply.
- A few bytes of a reply may go unused, if they'd only put a series further ahead of its share.
- In a brief reply, a series' point fits only if its name, `error` and `done` do too. As in any reply,
  just its lists count toward its share.
- If a series was last listed before errors were recorded, a brief reply lists it once more, unless its
  `error` is 0.
- A chain that began before shares were recorded counts them from its next reply. A series that's left
  out of that reply counts as having had priority 1 until it's listed.
- Points are picked greedily, and needn't give the least possible error. While a series has hidden
  outages, every other point goes to showing the longest of them, however the points are split among
  replies. A curve's ends and edge readings don't take a turn. While a series is within its
  `max_error`, each point that's picked is a reading just before or after an outage. But if picks keep
  falling near one end of a long stretch, the next comes from its middle, to save time. So a shorter
  outage, or a smaller error, can go out of turn.
- A series may leave up to a quarter of its points unsent if they'd raise its error. Even so, a
  follow-up can state a larger error than the reply before it, most often on noise.
- A chain keeps its series and window, but a follow-up uses the readings, priorities and
  `max_gap_ms` that are stored when it's asked. So it brings late readings, and corrects links. If
  those corrections don't fit, it gets `budget_too_small`.
- An empty `max_error` counts as given, so each series has `enough`. Its numbers are written as a
  budget is, with no point or exponent.
- A follow-up that could get 400 or `outside_chain` gets 400. So does a null, or a name or a time that
  no series or reading could have.
- Toward a reader's quota, a reply that lists other than all of its chain's series, in their order,
  also counts the bytes of the chain's names. A skipped series counts as if it were listed.
- One request covers at most 10,000,000 readings. More get 422 `too_many_readings`. That counts the
  whole window of each series that it lists or skips, whatever its range.
- Requests for curves wait their turn if, by an estimate, they'd take over half of the server's memory
  together. One reader can't take every turn. After 3 minutes of waiting, a request gets 429 `busy`.
- A request for curves is dropped once its reader hangs up. Closing just the sending side of the
  connection counts as that, and gets 504.
- A large reply is cut off if its reader takes none of it for 60 seconds, as when the link drops.
- Posting a reading again does nothing. A different value for a stored time gets 409
  `reading_differs`, and none of its batch is saved.
- A value with more than six decimal places is refused, and never rounded. The message gives that
  limit, however the number is written, and even if it's out of range too.
- A series can't be removed, even if it has no readings.
