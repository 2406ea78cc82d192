# Thin Link Sensor Curves

This HTTP service runs at an Antarctic base, and sends its instruments' histories home over a very thin
satellite link. Instruments post their full readings to it. A reader asks for several series, and gives
a budget, which is the most bytes that the reply may take. The service picks the readings that best
preserve each curve, shares the space by the priorities that the station manager has set, and states
each curve's worst remaining error.

A follow-up adds detail, and repeats no point. It can also zoom in on part of a curve, stop when that's
good enough, or skip the series that have nothing new. A first request and its follow-ups are called a
chain. The last sections say [what's proved](#whats-proved) and [what's only tested](#whats-only-tested).

## From an empty server to a refined curve

Build the server, and start it with one manager, one instrument and one reader:

```sh
stet build
MANAGER_TOKENS=boss:[REDACTED] \
USER_TOKENS=mast:[REDACTED],ann:[REDACTED] tmp/main
```

Run the rest in a second terminal. It needs curl and Python 3. First, the manager sets up two series. A
silence of over `max_gap_ms` counts as an outage.

```sh
curl -s -X PUT 127.0.0.1:8080/series/air -H 'Authorization: Bearer [REDACTED]' \
  --json '{"unit":"C","instrument":"mast","max_gap_ms":90000,"priority":3}'
curl -s -X PUT 127.0.0.1:8080/series/wind -H 'Authorization: Bearer [REDACTED]' \
  --json '{"unit":"m/s","instrument":"mast","max_gap_ms":90000,"priority":1}'
```

The instrument posts a day of temperatures, one for each minute. It also posts four wind speeds, with an
outage before the last.

```sh
python3 -c 'import json, math
day = [{"at": i * 60000, "value": round(5 * math.sin(i / 200) - 40, 1)} for i in range(1440)]
print(json.dumps({"readings": day}))' |
  curl -s 127.0.0.1:8080/series/air/readings -H 'Authorization: Bearer [REDACTED]' --json @-
curl -s 127.0.0.1:8080/series/wind/readings -H 'Authorization: Bearer [REDACTED]' \
  --json '{"readings":[{"at":0,"value":3},{"at":60000,"value":4},{"at":120000,"value":5},
    {"at":3600000,"value":9}]}'
```

The reader asks for both in 600 bytes, which includes HTTP's headers:

```sh
reply=$(curl -s 127.0.0.1:8080/curves -H 'Authorization: Bearer [REDACTED]' \
  --json '{"series":["air","wind"],"budget":600}')
echo "$reply"
```

    {"cursor":"…","series":[{"name":"air","error":117778,"done":false,
      "times":[60000,0,98,98,90,77,62,67,69,152,85,81,36,55,67,78,91,144,89],
      "values":[100000,-400,24,18,8,-1,-6,-11,-15,-38,-17,-10,-2,0,5,12,20,36,17]},
      {"name":"wind","error":0,"done":true,"times":[120000,0,1,29],"values":[1000000,3,2,4],
      "outage":[120000,1]}]}

Each reply is really one line, and has a random cursor. This one brings 18 of the 1,440 temperatures, and
none of the others is more than 0.117778 °C from the curve through those. `wind` is already exact, so it's
`done`. Its second reading is left out, since it lies on the line. To refine `air`, the reader posts another
budget to the cursor:

```sh
cursor=$(echo "$reply" | cut -d '"' -f 4)
curl -s "127.0.0.1:8080/curves/$cursor" -H 'Authorization: Bearer [REDACTED]' \
  --json '{"budget":600}'
```

    {"cursor":"…","series":[{"name":"air","error":83721,"done":false,
      "times":[60000,147,81,1,…],"values":[100000,-366,11,1,…]},{"name":"wind","error":0,"done":true}]}

That brings 36 more points, whose lists are cut short here, and lowers the error to 0.083721 °C.
[Reading a curve](#reading-a-curve) says how to turn these lists into points.

## Settings

| Variable | It sets |
|-|-|
| `MANAGER_TOKENS`, `USER_TOKENS` | Who may call, as lists of `name:token`. A user is an instrument or a reader. Real tokens should be random. The server doesn't start if the two lists share a name or a token |
| `HOST`, `PORT` | Where it listens, which is 127.0.0.1:8080 by default |
| `DATA` | The folder for its data, which is data/ by default |
| `STET_MEMORY` | A limit on its memory. `2G` is enough to finish the largest chains |

## Routes

| Route | Who | What it takes |
|-|-|-|
| `PUT /series/NAME` | a manager | `unit`, `instrument`, `max_gap_ms`, and a `priority` of 1 to 1,000 |
| `GET /series` | any token | `?limit=` and `?from=`, which are both optional |
| `POST /series/NAME/readings` | that series' instrument | `readings`: up to 10,000 of `at` and `value`, in any order |
| `POST /curves` | any token | `series`: 1 to 64 names. `budget`: 512 to 1,000,000 bytes. `from` and `to` are optional, and both included. `max_error` is optional |
| `POST /curves/CURSOR` | whoever got that cursor | `budget`, and any of `series`, `from`, `to`, `max_error` and `brief` |
| `GET /healthz` | anyone, with no token | Nothing. It answers 200 while the server is up |

`GET /series` lists the series by name, each with its setup and the times of its `first` and `last`
readings. A page has up to `limit` of them, which is 1 to 200, or 50 if it isn't given. If there are
more, pass the page's `next` as `?from=`. Anyone with a token may read any series.

Times are milliseconds since 1970 in UTC. A value is within ±1,000,000,000 and has at most six
decimal places. A name is 1 to 64 of `a-z`, `0-9`, `_`, `-` and `.`. A refusal is JSON with an
`error` and a `message`. If the budget can't hold even the ends of each curve, it's 422
`budget_too_small`, and names a budget that can.

Once a series has a reading, its `unit` is fixed. A setup with another, even `c` for `C`, gets 409
`unit_in_use`, and nothing in it is saved, so set up a new series instead. The instrument,
`max_gap_ms` and priority may change at any time.

## Reading a curve

Each list in a reply is packed: its first number is a unit, and the others are steps in that unit.
An empty list is left out. **Values and the `error` are in millionths** of the series' unit.

```python
from itertools import accumulate

def unpack(packed):
    return [packed[0] * total for total in accumulate(packed[1:])]

# `curve` maps a time to [value, link]. It starts as {}, and takes this series' part of each reply.
def apply(curve, part):
    for at, value in zip(unpack(part.get("times", [])), unpack(part.get("values", []))):
        curve[at] = [value, "line"]
    for link in ("line", "outage", "patchy"):
        for at in unpack(part.get(link, [])):
            curve[at][1] = link
```

Sort the points by time. A point's link says what lies between it and the next:

| Link | It means | Draw |
|-|-|-|
| `line` | No outage. Every reading is within `error` of the straight line | A line |
| `outage` | A silence of over `max_gap_ms`, with no readings | Nothing |
| `patchy` | Both outages and readings, which the budget had no room to tell apart. Every reading is still within `error` of the straight line | A shaded band, and never a line |

For more detail, post a budget to `/curves/CURSOR` with the cursor of the last reply that you got,
until each series is `done`. If a reply is lost, use the same cursor again. A follow-up brings at
least one new point, unless every series that you asked about is `done` or has enough (see below).

**A follow-up's budget has to hold the next point of any one series** that you asked about and that
doesn't have enough, whichever that is. It needn't hold them all together. Otherwise it gets 422
`budget_too_small`, which names the least budget that does, and the cursor stays good. The exception is
a first request, or a follow-up that has to bring a window's end or an edge reading. That's refused only
if it can't hold those readings and its corrected links, so it may have no room for some series' point.

If even 1,000,000 bytes can't hold the links that have to be corrected, as when a manager shortens the
`max_gap_ms` of a series that you hold much of, a follow-up gets 422 `too_many_corrections`, and you have
to start again.

A chain's cursors last for 30 days from its first reply, and then get 404 `unknown_cursor`. Someone
else's cursor gets that same answer, even for a manager, and so does one that never was.

To know what you hold, the server saves each reply until its cursor expires. So that nobody can fill the
disk, each reader has a **quota** of about 500 MB of those replies. If yours is used up, or the disk is
full, a reply still comes, but its cursor is "" and it can't be followed up. Its curves are true, but the
server doesn't know that you have them. So to go on from the cursor before it, go back to the curves that
you had then.

Over a chain of cursors, the bytes of each unfinished series' lists are in proportion to its
priority. What a series misses in one reply is made up in later ones, so a small reply may have
points for just one series. A series that's `done` builds up no claim, but keeps the one that it has,
and what it doesn't need goes to the others. A changed priority applies from the next reply, and a lost
reply counts for nothing. A series' newest reading in the window and its corrected links are sent
whatever its priority.

## Zooming in, and stopping

This follow-up goes on from the example's first reply. It asks for minutes 240 to 360 of `air`, to within
0.1 °C:

```sh
curl -s "127.0.0.1:8080/curves/$cursor" -H 'Authorization: Bearer [REDACTED]' \
  --json '{"series":["air"],"from":14400000,"to":21600000,"max_error":{"air":100000},"budget":2000}'
```

    {"cursor":"…","series":[{"name":"air","error":100000,"done":false,"range_error":93479,
      "enough":true,"times":[7200000,2,1],"values":[100000,-353,2]}]}

It brings just minutes 240 and 360, and leaves the rest of the budget unspent. Apply it to the curve
that you held at that cursor, and go on from the new cursor, as with any reply.

Each of these fields applies to that reply alone. The chain keeps its series and its window, and
remembers every point.

| Field | It means |
|-|-|
| `series` | One or more different names from the chain. The reply lists just those, in that order. The others' late readings and corrected links wait until they're next listed |
| `from`, `to` | A range in the window, with both included. One that's left out is that end of the window. In a first request they're the window, and not a range |
| `max_error` | Whole millionths, 0 or more, for any of the listed series. One that it doesn't name has 0. A first request may give it too |

A series' **edge readings** are its last at or before `from` and its first at or after `to`, or else
its first and last in the window. They come whatever the priority, as the window's ends and corrected
links do, and every other new point lies between them. With a range, each series has `range_error`,
which is the least true error for the readings in the range, or 0 if there are none.

A series **has enough** when its `range_error` is at most its `max_error`, and no `patchy` link lies
between its edge readings. With no range, that's its `error` and its whole curve. Its points stop at
the first that gives it enough, and its spare space goes to the others. With a range or a `max_error`,
each series has `enough`. Repeat the request with each new cursor until they're all true.

`error`, `done` and the links still describe the whole window. **A zoom can raise that `error`,**
since a new point also moves the lines that lead out of the range. If you hold the ends of 0, -5, 5,
0, 0, the error is 5, and zooming in on the middle reading makes it 7.5.

A reply's bytes count toward the shares of just the series that it lists. One that's left out neither
gains nor loses a claim. One that has enough builds up none, and keeps the one that it has. A follow-up
that brings nothing changes nobody's share.

A name outside the chain, or a time outside its window, gets 422 `outside_chain`. These get 400: an
empty or repeated `series`, a `from` after the `to` that's given with it, and a `max_error` that's
negative, fractional or for an unlisted series. The cursor stays good.

## Skipping the series that have nothing new

Each series takes about 40 bytes of a reply even if it brings nothing, which can be most of a small
budget. In the example, `wind` was `done` in the first reply, so a brief follow-up of that reply lists
only `air`, and has room for more of its points:

```sh
curl -s "127.0.0.1:8080/curves/$cursor" -H 'Authorization: Bearer [REDACTED]' \
  --json '{"brief":true,"budget":600}'
```

    {"cursor":"…","series":[{"name":"air","error":83583,"done":false,
      "times":[60000,107,5,35,…],"values":[100000,-375,2,7,…]}]}

A series is skipped if it has no new point, no corrected link, and the `error` that you were last told.
Go on with the curve, `error` and `done` that you hold of it, which are all still true. The rest have
their usual fields and order, so **match them by `name`,** and not by position. A late reading can raise
the `error` of a series that's waiting its turn, and then it's listed even with no point. That can raise
the budget that the reply needs. If every series is skipped, the reply has a cursor and `"series":[]`.

A skipped series takes none of the budget, but counts as listed for shares, so it builds up its claim
while it waits. A brief reply brings a point unless every series that you asked about is `done`, and
`budget_too_small` names the least budget for that same brief request.

`brief` applies to that reply alone, and `false` is the same as leaving it out. With `series`, only
those are considered. These get 400: any other value, `true` with `from`, `to` or `max_error`, and
`brief` in a first request, even if it's `false`. The cursor stays good.

## Where a window ends

A first request with no `to` means "up to the newest reading so far". The chain's window ends at the
latest time of any point in its first reply, with that time included. That's one end for all of its
series, and it never moves. Later readings aren't sent, and don't count in `error`, `done`, the links
or the limit on readings, so make a new request to get them. A reading that's posted late, with a
time inside the window, does count, as when one series catches up with the others. If the first
reply has no points, the window stays open for the whole chain.

**A reading that's dated in the future is accepted, and sets that end too,** since its time isn't
compared with the base's clock. So after one reading from an instrument with a wrong clock, a chain with
no `to` that includes its series acts as if it had a `to` in the future, at the cost below. That reading
can't be removed, so give a `to` that's before it.

**To follow live readings,** give a `to` in the future, since a `to` is kept as it's given. That has
a cost. To keep the error true, each follow-up brings every series' newest reading before the
priorities get any space. So those readings can fill a small follow-up and leave nothing for even the
highest priority, or raise the budget that it needs. The same goes for a window that stayed open.

## What's proved

`stet prove` proves the four promises of [SPEC.md](SPEC.md), for all readings and every kind of request:

1. **A reply keeps to its budget.** Its body leaves at least 260 bytes of the budget for HTTP's headers.
2. **Every point is a real reading.** It's one that's stored for that series, in your window.
3. **No stored reading in your window is farther from the curve than `error`.** No smaller `error` would
   be true.
4. **An outage is never drawn as continuous data.** Each link means what the table of links says.

It also proves that **a follow-up adds detail, and resends no point.** Each reply brings a new point
unless every series that you asked about is `done` or has enough, and no point comes twice in a chain.

The proofs trust the store and the libraries to do what they say. They cover the way from the stored
readings to the body that's handed to HTTP. They say that an answer is right, but not that you'll get
one, since a request can still run out of time or memory. The rest of this section is proved too.

**Replies.** A reply lists the series that you asked for, in your order, apart from any that it skips.
It's worked out from all of their stored readings in the window, with their stored `max_gap_ms` and
priority, and each curve runs from the first of those readings to the last. Applying it to the curve
that you hold gives you exactly the curve that it describes. A series is `done` just when every reading
lies on its curve and no outage is hidden.

**Cursors and windows.** A reply has a cursor only once the server has saved what it sent, and a
follow-up assumes that you hold just what you were sent up to that cursor. What's saved for a cursor
never changes, and isn't removed before it expires. Someone else's cursor gets the same refusal as one
that never was. A first reply covers the series, `from` and `to` that you asked for. With no `to`, the
window then ends at that reply's latest point, or stays open if it has none. Every follow-up keeps that
window.

**Zooming.** With a range, each curve has its edge readings, and `range_error` is the least error that's
true of the readings in the range. `enough` is true just when all of those are within your `max_error`,
and no outage there is hidden. Both fields are there just when your request calls for them.

**Skipping.** Only a brief follow-up skips a series. It does so just when the series has no new point or
corrected link for you, and its `error` is the last one that was saved for your chain. So the curve,
`error` and `done` that you hold are still true. A skipped series counts toward shares as a listed one
does.

**Small budgets.** A refusal names the least budget that the server would accept for that request, while
the stored data stays the same, and it's always one that you can ask for. You're told to start again only
if there's none. A follow-up that's accepted has room for the next point of any one series that doesn't
have enough, and each of those gets a turn. The exception is a reply that has to bring a window's end or
an edge reading, where only those whose next point fits get one.

**What a series is owed.** It's owed at least what it has missed of its priority's share, in the replies
where it didn't have enough, less what it got beyond its share in any reply. Until some series first has
enough, it's owed no more than that, apart from rounding. It builds up no claim in a reply where it has
enough. What it's owed isn't changed by a reply that leaves it out, that brings nothing, or in which every
series has enough.

**Taking turns.** In every reply, each series waits for its turn with exactly what it's owed, plus an
adjustment for each change of priority. The adjustment takes what the waiting series were owed together at
that change, and splits it by their new priorities in place of their old ones. It's 0 in a first reply,
and for as long as those series keep the priorities that their chain's first reply recorded. Each in turn
is then offered the space that would bring it level with those still waiting, to within a byte and so far
as there's room. One that isn't ahead of them is offered at least its priority's share, and the last is
offered all that's left.

**Stored data.** A reading is never changed or removed, and only its series' instrument can add one. An
accepted batch has all of its readings stored, and adds no others. A well-formed batch from that
instrument passes the check against stored readings, unless it gives a time two different values. A
series that has a reading keeps its unit, and is never removed. Only a manager's token can set up or
change a series, and so its priority.

## What's checked on every call

These aren't proved, but a request fails if one is false:
- Each point that you were sent before is a stored reading, and each link is on such a point.
- A reply's series are different names from its chain.
- The store gives a series' readings in order of time.
- The counts of bytes, points and shares don't overflow.

## What's only tested

- HTTP's status line and headers fit in their 260 bytes, and a refusal fits in 512. test/headers.py
  tries that with each mix of the request headers that could add to them.
- Each series really gets its share of the bytes, since only the arithmetic of shares is proved. That's
  tested only with no new readings in its window.
- The adjustment for a change of priority tilts nobody's share, and only moves debt among the series
  that are waiting.
- The points are well chosen, they take turns between showing outages and lowering the error, and
  follow-ups end with a curve that's `done`.
- A zoom's other new points lie between its edge readings, and stop once you have enough.
- The space that a brief reply saves goes to more points.
- Readings after a window's end make no difference to a follow-up's bytes.
- A refusal asks for no more than a point needs. The reply can turn out to be a few dozen bytes smaller.
- The server reads its settings and each request rightly, passes on the batch, cursor and budget, and
  sends the finished reply. `GET /series` and `GET /healthz` answer as described.
- The right requests get 400 or `outside_chain`, and each refusal has the right wording.
- A reply has a cursor unless the disk or your quota is full, and that cursor works until it expires.
- A setup that would change a unit in use gets `unit_in_use`, and any other valid one is accepted.
- No route tells one reader of another's replies.
- Acknowledged readings and cursors survive crashes, power failures and disk faults.
- Requests that each fit in memory are all answered when they come together (test/crowd.py),
  and work stops when its reader hangs up (test/hang_up.py).
- The largest chains can be finished with `2G` (test/memory.py, and at full size slow/whole_chain.sh).

`stet test --thorough --scripts` runs all of the tests but those in slow/. Each module's tests lie beside
it, and src/scenes/ has those that run the whole server, with a file for each topic.

test/link.py counts the built server's bytes on a real socket. slow/largest.sh does the same with
10,000,000 readings in one request, where a reply took 4 to 10 seconds and the server under 300 MB.
A zoom reads the whole window of each series that it lists, so it takes about as long. A brief
follow-up reads the series that it skips too.

slow/whole_chain.sh refines 10,000,000 readings until they're `done`, with the largest budget. Over 64
series, a reply took up to 13 seconds and the server 820 MB. As one series, it was 33 seconds and 900 MB.
With a quota's worth of corrected links, a reply took up to 18 seconds.
