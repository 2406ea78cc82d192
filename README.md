# Thin Link Sensor Curves

An HTTP service for a base at the end of a thin satellite link. Instruments post their full readings
to it. A reader asks for several series and a byte budget, and gets a coarse curve for each, with
its worst error. Each follow-up adds detail and repeats no point.

## Running it

    stet build
    MANAGER_TOKENS=boss:[REDACTED] \
    USER_TOKENS=mast:[REDACTED],ann:[REDACTED] tmp/main

Both settings are lists of `name:token`, and real tokens should be random. A user is an instrument
or a reader. It listens on `HOST` and `PORT` (127.0.0.1:8080), and keeps its data in `DATA` (data/).

The manager sets up a series, its instrument posts readings, and anyone with a token reads them:

    curl -X PUT 127.0.0.1:8080/series/air -H 'Authorization: Bearer [REDACTED]' \
      --json '{"unit":"C","instrument":"mast","max_gap_ms":90000,"priority":3}'

    curl 127.0.0.1:8080/series/air/readings -H 'Authorization: Bearer [REDACTED]' \
      --json '{"readings":[{"at":1798761600000,"value":-41.2},{"at":1798761660000,"value":-41.3},
        {"at":1798761720000,"value":-41.4},{"at":1798765200000,"value":-38}]}'

    curl 127.0.0.1:8080/curves -H 'Authorization: Bearer [REDACTED]' \
      --json '{"series":["air"],"budget":512}'

The reply, on one line, is this. The second reading is left out, since it lies on the line.

    {"cursor":"…","series":[{"name":"air","error":0,"done":true,
      "times":[120000,14989680,1,29],"values":[200000,-206,-1,17],"outage":[1798761720000,1]}]}

## Routes

| Route | Who | Body |
|-|-|-|
| `PUT /series/NAME` | a manager | `unit`, `instrument`, `max_gap_ms`, and a `priority` of 1 to 1,000 |
| `GET /series` | any token | None. It lists the series, each with its `first` and `last` time. Pass `next` as `?from=` for more |
| `POST /series/NAME/readings` | that series' instrument | `readings`: up to 10,000 of `at` and `value`, in any order |
| `POST /curves` | any token | `series`: 1 to 64 names. `budget`: 512 to 1,000,000 bytes. `from` and `to` are optional, and both included |
| `POST /curves/CURSOR` | whoever got that cursor | `budget` |

Times are milliseconds since 1970 in UTC. A value is within ±1,000,000,000 and has at most six
decimal places. A name is 1 to 64 of `a-z`, `0-9`, `_`, `-` and `.`. A refusal is JSON with an
`error` and a `message`. If the budget can't hold even the ends of each curve, it's 422
`budget_too_small`, and names a budget that can.

## Reading a curve

Each list in a reply is packed: its first number is a unit, and the others are steps in that unit.
An empty list is left out. **Values and the `error` are in millionths** of the series' unit.

```python
from itertools import accumulate

def unpack(packed):
    return [packed[0] * total for total in accumulate(packed[1:])]

# `curve` maps a time to [value, link]. It starts as {}, and takes this series' part of each reply.
def apply(curve, part):
    for at, value in zip(unpack(part.get("times", [])), unpack(part.get("values", []))):
        curve[at] = [value, "line"]
    for link in ("line", "outage", "patchy"):
        for at in unpack(part.get(link, [])):
            curve[at][1] = link
```

Sort the points by time. A point's link says what lies between it and the next:

| Link | It means | Draw |
|-|-|-|
| `line` | No outage. Every reading is within `error` of the straight line | A line |
| `outage` | A silence of over `max_gap_ms`, with no readings | Nothing |
| `patchy` | Both outages and readings, which the budget had no room to tell apart. Every reading is still within `error` of the straight line | A shaded band, and never a line |

For more detail, post a budget to `/curves/CURSOR` with the cursor of the last reply that you got,
until each series is `done`. If a reply is lost, use the same cursor again. A follow-up brings at
least one new point, unless every series is `done`. If its budget can't hold one, it gets 422
`budget_too_small`, which names a budget that can, and the cursor stays good.

Over a chain of cursors, the bytes of each unfinished series' lists are in proportion to its
priority. What a series misses in one reply is made up in later ones, so a small reply may have
points for just one series. If it can't hold a point of the series whose turn it is, another gets
the space. A series that's `done` builds up no claim, and what it doesn't need goes to the others. A
changed priority applies from the next reply, and a lost reply counts for nothing.

## What's proved, and what's tested

Proved, for the readings that were loaded and the points that the reader is recorded to hold:
- The body of a reply with curves is at least 256 bytes under its budget.
- Every point is one of those readings, and the curve runs from the first of them to the last.
- None of them is farther from the curve than the stated error.
- No `line` crosses an outage, and no `outage` hides a reading.
- No held point is sent again, and each series' packed JSON takes the reader to exactly that curve.

It's also proved that no route changes or removes a reading, or adds one for anyone but the series'
instrument.

Checked on every call:
- The chosen points are in order, and include both ends and all that the reader holds. The proofs
  above rest on this, and a request fails if it's false.
- A reply brings a new point, unless every series in it is `done`.
- Only a manager changes a series, and the record of a reply stays as it is until it expires.

Only tested:
- HTTP's status line and headers fit in those 256 bytes, and a refusal fits in 512.
- Loading a window's readings, working out from a cursor what the reader holds, and the JSON around
  the series.
- Choosing good points, and that follow-ups end with an exact curve that's `done`.
- Sharing space by priority, in one reply and over a chain.
- Only a budget that's too small is refused, and the one that's named brings a point.
- Acknowledged readings and cursors survive crashes, power failures and disk faults.

test/link.py counts the built server's bytes on a real socket. slow/largest.sh does the same with
10,000,000 readings in one request, where a reply took 4 to 10 seconds and the server under 300 MB.
That grows with the points that a reader holds, to about a minute and 1.4 GB if it's nearly all of
them.
