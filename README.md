# Thin Link Sensor Curves

An HTTP service for a base at the end of a thin satellite link. Instruments post their full readings
to it. A reader asks for several series and a byte budget, and gets a coarse curve for each, with
its worst error. Each follow-up adds detail and repeats no point. It can zoom in on part of a curve,
stop when that's good enough, or skip the series that have nothing new.

## Running it

    stet build
    MANAGER_TOKENS=boss:[REDACTED] \
    USER_TOKENS=mast:[REDACTED],ann:[REDACTED] tmp/main

Both settings are lists of `name:token`, and real tokens should be random. A user is an instrument
or a reader. It listens on `HOST` and `PORT` (127.0.0.1:8080), and keeps its data in `DATA` (data/).
`STET_MEMORY` limits its memory, and `2G` is enough to finish the largest chains.

The manager sets up a series, its instrument posts readings, and anyone with a token reads them:

    curl -X PUT 127.0.0.1:8080/series/air -H 'Authorization: Bearer [REDACTED]' \
      --json '{"unit":"C","instrument":"mast","max_gap_ms":90000,"priority":3}'

    curl 127.0.0.1:8080/series/air/readings -H 'Authorization: Bearer [REDACTED]' \
      --json '{"readings":[{"at":1798761600000,"value":-41.2},{"at":1798761660000,"value":-41.3},
        {"at":1798761720000,"value":-41.4},{"at":1798765200000,"value":-38}]}'

    curl 127.0.0.1:8080/curves -H 'Authorization: Bearer [REDACTED]' \
      --json '{"series":["air"],"budget":512}'

The reply, on one line, is this. The second reading is left out, since it lies on the line.

    {"cursor":"…","series":[{"name":"air","error":0,"done":true,
      "times":[120000,14989680,1,29],"values":[200000,-206,-1,17],"outage":[1798761720000,1]}]}

## Routes

| Route | Who | Body |
|-|-|-|
| `PUT /series/NAME` | a manager | `unit`, `instrument`, `max_gap_ms`, and a `priority` of 1 to 1,000 |
| `GET /series` | any token | None. It lists the series, each with its `first` and `last` time. Pass `next` as `?from=` for more |
| `POST /series/NAME/readings` | that series' instrument | `readings`: up to 10,000 of `at` and `value`, in any order |
| `POST /curves` | any token | `series`: 1 to 64 names. `budget`: 512 to 1,000,000 bytes. `from` and `to` are optional, and both included. `max_error` is optional |
| `POST /curves/CURSOR` | whoever got that cursor | `budget`, and any of `series`, `from`, `to`, `max_error` and `brief` |

Times are milliseconds since 1970 in UTC. A value is within ±1,000,000,000 and has at most six
decimal places. A name is 1 to 64 of `a-z`, `0-9`, `_`, `-` and `.`. A refusal is JSON with an
`error` and a `message`. If the budget can't hold even the ends of each curve, it's 422
`budget_too_small`, and names a budget that can.

Once a series has a reading, its `unit` is fixed. A setup with another, even `c` for `C`, gets 409
`unit_in_use`, and nothing in it is saved, so set up a new series instead. The instrument,
`max_gap_ms` and priority may change at any time.

## Reading a curve

Each list in a reply is packed: its first number is a unit, and the others are steps in that unit.
An empty list is left out. **Values and the `error` are in millionths** of the series' unit.

```python
from itertools import accumulate

def unpack(packed):
    return [packed[0] * total for total in accumulate(packed[1:])]

# `curve` maps a time to [value, link]. It starts as {}, and takes this series' part of each reply.
def apply(curve, part):
    for at, value in zip(unpack(part.get("times", [])), unpack(part.get("values", []))):
        curve[at] = [value, "line"]
    for link in ("line", "outage", "patchy"):
        for at in unpack(part.get(link, [])):
            curve[at][1] = link
```

Sort the points by time. A point's link says what lies between it and the next:

| Link | It means | Draw |
|-|-|-|
| `line` | No outage. Every reading is within `error` of the straight line | A line |
| `outage` | A silence of over `max_gap_ms`, with no readings | Nothing |
| `patchy` | Both outages and readings, which the budget had no room to tell apart. Every reading is still within `error` of the straight line | A shaded band, and never a line |

For more detail, post a budget to `/curves/CURSOR` with the cursor of the last reply that you got,
until each series is `done`. If a reply is lost, use the same cursor again. A follow-up brings at
least one new point, unless every series that you asked about is `done` or has enough (see below).

**A follow-up's budget has to hold the next point of any one series** that you asked about and that
doesn't have enough, whichever that is. It needn't hold them all together. Otherwise it gets 422
`budget_too_small`, which names the least budget that does, and the cursor stays good. The exception is
a first request, or a follow-up that has to bring a window's end or an edge reading. That's refused only
if it can't hold those readings and its corrected links, so it may have no room for some series' point.

If even 1,000,000 bytes can't hold the links that have to be corrected, as when a manager shortens the
`max_gap_ms` of a series that you hold much of, a follow-up gets 422 `too_many_corrections`, and you have
to start again.

A chain's cursors last for 30 days from its first reply, and then get 404 `unknown_cursor`. Someone
else's cursor gets that same answer, even for a manager, and so does one that never was.

To know what you hold, the server saves each reply until its cursor expires. So that nobody can fill the
disk, each reader has a **quota** of about 500 MB of those replies. If yours is used up, or the disk is
full, a reply still comes, but its cursor is "" and it can't be followed up. Its curves are true, but the
server doesn't know that you have them. So to go on from the cursor before it, go back to the curves that
you had then.

Over a chain of cursors, the bytes of each unfinished series' lists are in proportion to its
priority. What a series misses in one reply is made up in later ones, so a small reply may have
points for just one series. A series that's `done` builds up no claim, but keeps the one that it has,
and what it doesn't need goes to the others. A changed priority applies from the next reply, and a lost
reply counts for nothing. A series' newest reading in the window and its corrected links are sent
whatever its priority.

## Zooming in, and stopping

Say that `wind` has 0, 0, 8, 0, 0, 0, 1, 4, 1, 0, 0 at minutes 0 to 10, and you hold its two ends.
This follow-up asks for minutes 5 to 9, to within 1 of its unit:

    curl 127.0.0.1:8080/curves/CURSOR -H 'Authorization: Bearer [REDACTED]' \
      --json '{"series":["wind"],"from":300000,"to":540000,"max_error":{"wind":1000000},"budget":2000}'

It brings minutes 5, 7 and 9, and leaves the rest of the budget unspent. Apply it to the curve that
you hold, and go on from its cursor, as with any reply.

    {"cursor":"…","series":[{"name":"wind","error":8000000,"done":false,"range_error":1000000,
      "enough":true,"times":[60000,5,2,2],"values":[4000000,0,1,-1]}]}

Each of these fields applies to that reply alone. The chain keeps its series and its window, and
remembers every point.

| Field | It means |
|-|-|
| `series` | One or more different names from the chain. The reply lists just those, in that order. The others' late readings and corrected links wait until they're next listed |
| `from`, `to` | A range in the window, with both included. One that's left out is that end of the window. In a first request they're the window, and not a range |
| `max_error` | Whole millionths, 0 or more, for any of the listed series. One that it doesn't name has 0. A first request may give it too |

A series' **edge readings** are its last at or before `from` and its first at or after `to`, or else
its first and last in the window. They come whatever the priority, as the window's ends and corrected
links do, and every other new point lies between them. With a range, each series has `range_error`,
which is the least true error for the readings in the range, or 0 if there are none.

A series **has enough** when its `range_error` is at most its `max_error`, and no `patchy` link lies
between its edge readings. With no range, that's its `error` and its whole curve. Its points stop at
the first that gives it enough, and its spare space goes to the others. With a range or a `max_error`,
each series has `enough`. Repeat the request with each new cursor until they're all true.

`error`, `done` and the links still describe the whole window. **A zoom can raise that `error`,**
since a new point also moves the lines that lead out of the range. If you hold the ends of 0, -5, 5,
0, 0, the error is 5, and zooming in on the middle reading makes it 7.5.

A reply's bytes count toward the shares of just the series that it lists. One that's left out neither
gains nor loses a claim. One that has enough builds up none, and keeps the one that it has. A follow-up
that brings nothing changes nobody's share.

A name outside the chain, or a time outside its window, gets 422 `outside_chain`. These get 400: an
empty or repeated `series`, a `from` after the `to` that's given with it, and a `max_error` that's
negative, fractional or for an unlisted series. The cursor stays good.

## Skipping the series that have nothing new

Each series takes about 40 bytes of a reply even if it brings nothing, which can be most of a small
budget. Say that `air` has 0, 0, 8, 0, 0, 0, 1, 4, 1, 0, 0 at minutes 0 to 10, you hold its two ends,
and your chain's other series are `done`. This follow-up is brief:

    curl 127.0.0.1:8080/curves/CURSOR -H 'Authorization: Bearer [REDACTED]' \
      --json '{"brief":true,"budget":512}'

Its reply lists only `air`. Another from its cursor would get a cursor and `"series":[]`.

    {"cursor":"…","series":[{"name":"air","error":0,"done":true,
      "times":[60000,1,1,1,2,1,1,1,1],"values":[1000000,0,8,-8,0,1,3,-3,-1]}]}

A series is skipped if it has no new point, no corrected link, and the `error` that you were last told.
Go on with the curve, `error` and `done` that you hold of it, which are all still true. The rest have
their usual fields and order, so **match them by `name`,** and not by position. A late reading can raise
the `error` of a series that's waiting its turn, and then it's listed even with no point. That can raise
the budget that the reply needs.

A skipped series takes none of the budget, but counts as listed for shares, so it builds up its claim
while it waits. A brief reply brings a point unless every series that you asked about is `done`, and
`budget_too_small` names the least budget for that same brief request.

`brief` applies to that reply alone, and `false` is the same as leaving it out. With `series`, only
those are considered. These get 400: any other value, `true` with `from`, `to` or `max_error`, and
`brief` in a first request, even if it's `false`. The cursor stays good.

## Where a window ends

A first request with no `to` means "up to the newest reading so far". The chain's window ends at the
latest time of any point in its first reply, with that time included. That's one end for all of its
series, and it never moves. Later readings aren't sent, and don't count in `error`, `done`, the links
or the limit on readings, so make a new request to get them. A reading that's posted late, with a
time inside the window, does count, as when one series catches up with the others. If the first
reply has no points, the window stays open for the whole chain.

**A reading that's dated in the future is accepted, and sets that end too,** since its time isn't
compared with the base's clock. So after one reading from an instrument with a wrong clock, a chain with
no `to` that includes its series acts as if it had a `to` in the future, at the cost below. That reading
can't be removed, so give a `to` that's before it.

**To follow live readings,** give a `to` in the future, since a `to` is kept as it's given. That has
a cost. To keep the error true, each follow-up brings every series' newest reading before the
priorities get any space. So those readings can fill a small follow-up and leave nothing for even the
highest priority, or raise the budget that it needs. The same goes for a window that stayed open.

## What's proved, and what's tested

The proofs trust the store and the libraries to do what they say. They cover the way from the stored
readings to the body that's handed to HTTP. They say that an answer is right, but not that you'll get
one: a request can still run out of time or memory.

**Proved of each reply with curves:**
- Its body leaves at least 260 bytes of your budget for HTTP's headers.
- It lists the series that you asked for, in your order, apart from any that a brief reply skips.
- It's worked out from all of their stored readings in the window, with their stored `max_gap_ms` and
  priority.
- Every point is one of those readings, and the curve runs from the first of them to the last.
- No reading is farther from the curve than `error`, and no smaller `error` would be true.
- Each link means what the table above says. A series is `done` just when every reading lies on its
  curve and no outage is hidden.
- Applying it to the curve that you hold gives you exactly the curve that it describes.
- No point is sent twice, in one reply or in a chain of cursors.
- It brings a new point, unless every series that you asked about is `done` or has enough.
- It has a cursor only once the server has saved what it sent. A follow-up assumes that you hold just
  what you were sent in that chain, up to that cursor.

**Proved of zooming and stopping:**
- All of the above holds for any `series`, range and `max_error`.
- With a range, each curve has its edge readings. No reading in the range is farther from the curve
  than `range_error`, and no smaller one would be true.
- `enough` is true just when every reading in the range is within your `max_error`, and no outage
  there is hidden.
- `range_error` and `enough` are there just when your request calls for them.

That the other new points lie between the edge readings, and stop once you have enough, is only tested.

**Proved of skipping:**
- Only a brief follow-up skips a series.
- It skips one just when it has no new point or corrected link for you, and its `error` is the last one
  that was saved for your chain. So the curve, `error` and `done` that you hold are still true.
- A skipped series counts toward shares as a listed one does.

That the space which this saves goes to more points is only tested.

**Proved of a window:**
- A first reply covers the series, `from` and `to` that you asked for.
- With no `to`, the window then ends at that reply's latest point, or stays open if it has none.
- Every follow-up keeps that window.

That readings after its end make no difference to a follow-up's bytes is only tested.

**Proved of a budget that's too small:**
- The budget that a refusal names is the least that the server would accept for that request, while
  the stored data stays the same. It's always one that you can ask for.
- A follow-up that's accepted has room for the next point of any one series that doesn't have enough,
  unless it has to bring a window's end or an edge reading.
- You're told to start again only if the server would accept no budget.

That the server asks for no more than a point needs is only tested. Its reply can turn out to be a few
dozen bytes smaller.

**Proved of shares.** Only the arithmetic is proved. That each series really gets its share of the bytes
is only tested, and only with no new readings in its window.
- Each series that doesn't have enough gets a turn, unless the reply has to bring a window's end or an
  edge reading. Then only those whose next point fits do.
- A series is owed all that it has missed of its priority's share, in the replies where it didn't have
  enough, less what it got beyond its share in any reply. Until one of them first has enough, it's owed
  no more than that, apart from rounding.
- A series builds up no claim in a reply where it's `done` or has enough.
- A reply that brings nothing, or in which every series has enough, doesn't change what any is owed.
- A reply whose `series` leaves one out doesn't change what that one is owed.
- Until a priority changes, each takes its turn with just what it's owed, whichever series you ask about.
  That a change then tilts nobody's share is only tested.
- Each in turn is offered the space that would bring it level with those still waiting, to within a
  byte and so far as there's room. One that isn't ahead of them is offered at least its priority's
  share, and the last is offered all that's left.

**Proved of the stored data:**
- A reading is never changed or removed, and only its series' instrument can add one.
- An accepted batch has all of its readings stored, and adds no others.
- A well-formed batch from that instrument passes the check against stored readings, unless it gives a
  time two different values.
- A series that has a reading keeps its unit, and is never removed.
- Only a manager's token can set up or change a series, and so its priority.
- What's saved for a cursor never changes, and isn't removed before it expires.
- Someone else's cursor gets the same refusal as one that never was.

**Checked on every call,** and the request fails if it's false:
- Each point that you were sent before is a stored reading, and each link is on such a point.
- A reply's series are different names from its chain.
- The store gives a series' readings in order of time.
- The counts of bytes, points and shares don't overflow.

**Only tested,** as well as what's marked above:
- HTTP's status line and headers fit in those 260 bytes, and a refusal fits in 512. test/headers.py
  tries that with each mix of the request headers that could add to them.
- Reading the settings and a request, passing on its batch, cursor and budget, and sending the finished
  reply.
- Which requests get 400 or `outside_chain`, and the wording of each refusal.
- A reply has a cursor unless the disk or your quota is full, and that cursor works until it expires.
- A setup that would change a unit in use gets `unit_in_use`, and any other valid one is accepted.
- The points are well chosen, they take turns between showing outages and lowering the error, and
  follow-ups end with a curve that's `done`.
- No route tells one reader of another's replies.
- Acknowledged readings and cursors survive crashes, power failures and disk faults.
- Requests that each fit in memory are all answered when they come together (test/crowd.py),
  and work stops when its reader hangs up (test/hang_up.py).
- The largest chains can be finished with `2G` (test/memory.py, and at full size slow/whole_chain.sh).

test/link.py counts the built server's bytes on a real socket. slow/largest.sh does the same with
10,000,000 readings in one request, where a reply took 4 to 10 seconds and the server under 300 MB.
A zoom reads the whole window of each series that it lists, so it takes about as long. A brief
follow-up reads the series that it skips too.

slow/whole_chain.sh refines 10,000,000 readings until they're `done`, with the largest budget. Over 64
series, a reply took up to 13 seconds and the server 820 MB. As one series, it was 33 seconds and 900 MB.
With a quota's worth of corrected links, a reply took up to 18 seconds.
