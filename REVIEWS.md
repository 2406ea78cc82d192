# Reviews

## 2027-01-07, of 2b3a7f8

### Bug: with `STET_MEMORY=2G`, the largest chain gets 500 before it's done
- **Input.** Start with `STET_MEMORY=2G`. Set up `s00` to `s63`, with priority 1 and a `max_gap_ms` of
  90,000. Give each the value (i × i mod 4,001) mod 10 at each minute i from 0 to 156,249, counted from
  1798761600000. That's 10,000,000 readings. Ask for all 64 with a budget of 1,000,000, and follow up
  with that budget until they're `done`.
- **Right answer.** 200 each time. README.md gives `2G` as what the largest requests need, and about
  1.4 GB for a reader who holds nearly every point. Rule 8 of NOTES.md says that each follow-up adds a
  point or names a budget that will, and neither of its exceptions applies.
- **What it did.** The 44th request, with 8,481,940 points held, got 500 `unsure`: "this needs more than
  a request's memory limit of 1610612736 bytes: it may have been done, so check before you try again".
  That cursor got the same on a retry, with a budget of 20,000, with a brief one of 512, and after a
  restart. With random digits, mixed priorities and brief follow-ups, it failed after 46 large replies.
- Nothing was lost. The cursor still worked for one series, and the chain finished with `8G`. One
  series of 10,000,000 readings finished with `2G`.

### For the owner to decide
README.md or NOTES.md names each of these, so they aren't bugs, but each could hurt a user.
1. **The highest priority can get nothing, with no warning.** `air` (priority 1,000) had outages, uneven
   times and six decimal places. `wind` and `snow` (priority 1) were regular. In 100 plain follow-ups of
   512, each got 200, `air` got no points, and the others got 155 each, since `air`'s next point never
   fit. Brief follow-ups of 512 did the same to such a series with a 64-character name, though 513
   would have held its point. Always asking with the budget that a refusal names also left some series
   with under a fifth of their share. Should a reply say so?
2. **One reading from a wrong clock lasts for good.** Twelve series each got one live reading after a
   first reply with no `to`. A brief follow-up of 600 got 200. With one reading dated ten years ahead in
   one of them, it was refused, and needed 1,268. Nobody can remove that reading, or correct a wrong
   value (409). Should a manager be able to withdraw one?
3. **Late readings can block a small brief follow-up** (the open question in NOTES.md). One late spike
   in each of eleven waiting series took the budget that it needed from 512 to 831.
4. **A reader who uses up their quota can't refine anything.** After 500 replies of 1,000,000 bytes, each
   reply had the cursor "", even in an older, small chain. It doesn't say why, and by NOTES.md it lasts
   until those replies expire, in up to 30 days. Another reader wasn't affected.
5. **Over 10,000,000 readings have no overview.** They get 422 `too_many_readings`, whatever the budget.
   One series at a reading a second gets there in 116 days.

### Tried, and found right
- About 224,000 replies and 48,000 refusals of small budgets, in random chains, against a separate exact
  model. They mixed brief follow-ups, zooms, subsets, late readings, changed gaps and priorities, old
  cursors, extreme times and values, and restarts. Each budget that a refusal named worked, and a byte
  less didn't. The reply could then be up to 40 bytes smaller than the budget allowed.
- Shares, in 24 drawn chains of 400 follow-ups, apart from the first item above. In 3,000 brief follow-ups
  of 600 over a month of twelve series, priority 9 got 45% and the rest 5% each, at about 0.1 s a request.
- Square, sawtooth, stepped, growing and all-outage series of 2,000,000 readings, alone and with four
  requests for all five at once, while an instrument went on posting.
- Strangers, wrong roles, another's cursor, repeats, odd JSON, and four posts at once for the same time.
- Twelve kills during posts and reads, which lost no acknowledged reading or cursor. `DATA` through a
  link, and used by a second server. Each of its files cut short or removed: the server either had every
  reading or refused to start. `DATA` replaced while in use: posts got 503 until a restart.
- A shortened `max_gap_ms` gave `too_many_corrections`, and the cursor worked once it was put back.
- Not tried: a full disk, and cursors that reach 30 days.

## 2027-01-08, of 7ac8ee5

The code is the same as in the review above, so its bug is still open. This one looked elsewhere.

### Bug 1: a zoom between small follow-ups can leave most series with no share
- **Input.** Set up `s00` to `s11`, with priority 1 and a `max_gap_ms` of 90,000. Give each the value
  (i × i mod 4,001) / 10 at 60,000 × i ms, for i from 0 to 3,999. Ask for all twelve with a budget of
  4,000. Then send these two follow-ups in turn, 100 times, each from the newest cursor:
  1. `{"from":239400000,"budget":2000}`, a look at the last ten readings. These bring 108 points in
     all, and once those have come, every series has enough and they bring nothing.
  2. `{"brief":true,"budget":600}`.
- **Right answer.** Each series gets about a twelfth of the brief replies. Without the zooms, each got 50
  to 59 points. Rule 6 of NOTES.md gives each series its share of the follow-ups that ask about it, "so
  long as its points fit in them and it doesn't have enough". In every brief one, its points fit and it
  doesn't have enough. TICKET.md says "However often a series is skipped, it still gets its share".
- **What it did.** Each got 200, with no warning. The brief replies brought `s00` to `s11` these points:
  0, 0, 0, 0, 8, 8, 0, 0, 0, 196, 203 and 248. The 48 brief follow-ups that came next, with no zooms,
  were shared evenly, and made none of it up.
- It also happens in these cases:
  - With `s00` at priority 9, it got 2,804 points, and the other eleven got one between them. Case 5 of
    TICKET.md, which has no zooms, gives each of them 3% to 7%.
  - With plain follow-ups of 1,000 in place of the brief ones, seven series got nothing.
  - With a `max_error` that every series already meets in place of the zoom, so that it never brings a
    point, nine series got nothing.
  - With `s00` at priority 9, and a new range of four readings before only every fifth brief follow-up,
    two series got 1% each, and one got 10%, where each was due 5%.
- It doesn't happen if the zoom's `series` names just one.
- README.md and NOTES.md say that a series that has enough builds up no claim. Neither says that it
  loses one that it has, though the proof of shares stops there, and an earlier open question in NOTES.md
  said so of one that's `done`. If the owner wants this, rule 6 has to say so.

### Bug 2 (minor): a few points go to neither an outage nor the error
- **Input.** `air` has a `max_gap_ms` of 90,000, and the value 1 at minutes 0 to 599 of each of 30 days,
  counted from 1798761600000. So it has 29 equal outages. Ask for it with a budget of 100,000 and a
  `max_error` of `{"air":5000000}`.
- **Right answer.** 60 points, the first and last reading of each day. NOTES.md says "Once a series is
  within its `max_error`, all of its points go to outages", and its error is 0 from the start.
- **What it did.** It sent 61. The extra one is minute 299 of the eleventh day, in the middle of a flat
  line. With the value (i × i mod 4,001 mod 10) / 10 for reading i, it sent three extra. The curves were
  true, so this only costs a few bytes.

### Tried, and found right
- **A full disk,** by failing the built server's writes past a set size. It was filled by its own posts
  and replies, and then all at once, with a restart each way. Posts got 507, readers got curves with the
  cursor "", no acknowledged reading or cursor was lost, and it went on by itself once there was room.
- **30 days,** by shifting the date that the server reads. A cursor worked 15 minutes before, and got 404
  15 minutes after. The space of 147 large replies came back within two minutes.
- **Upgrades.** One data folder went from 8cfd067 to 9694701 to this build. Chains from each went on, with
  late readings, zooms and brief follow-ups, and all 268 replies matched an exact model.
- **A slow link.** Readers who took 300 or 1,200 bytes a second, for up to seven minutes, got the whole of
  replies of up to 1,000,000 bytes.
- **The largest chains, with `STET_MEMORY=16G`.** 10,000,000 readings with an outage after each, as 1, 38
  and 64 series, were refined until `done`. The server took under 1.3 GB.
- **Crowds, with `200M`.** Up to 32 requests at once of the largest budget were all answered. While one
  reader kept 30 large requests waiting, another's took under a second.
- About 50 odd, huge or malformed requests and headers, with and without a proxy. Each answer fit in 512
  bytes. Also exponents and overlong numbers as values and times, idempotency keys, and paging through
  457 series.
- Two quibbles. `.` and `..` fit the rule for names, but get 400. `GET /series` with a `from` that it never
  gave out, such as a series' name, returns the first page and no error.
