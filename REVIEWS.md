# Reviews

## 2027-01-07, of 2b3a7f8

### Bug: with `STET_MEMORY=2G`, the largest chain gets 500 before it's done
- **Input.** Start with `STET_MEMORY=2G`. Set up `s00` to `s63`, with priority 1 and a `max_gap_ms` of
  90,000. Give each the value (i × i mod 4,001) mod 10 at each minute i from 0 to 156,249, counted from
  1798761600000. That's 10,000,000 readings. Ask for all 64 with a budget of 1,000,000, and follow up
  with that budget until they're `done`.
- **Right answer.** 200 each time. README.md gives `2G` as what the largest requests need, and about
  1.4 GB for a reader who holds nearly every point. Rule 8 of NOTES.md says that each follow-up adds a
  point or names a budget that will, and neither of its exceptions applies.
- **What it did.** The 44th request, with 8,481,940 points held, got 500 `unsure`: "this needs more than
  a request's memory limit of 1610612736 bytes: it may have been done, so check before you try again".
  That cursor got the same on a retry, with a budget of 20,000, with a brief one of 512, and after a
  restart. With random digits, mixed priorities and brief follow-ups, it failed after 46 large replies.
- Nothing was lost. The cursor still worked for one series, and the chain finished with `8G`. One
  series of 10,000,000 readings finished with `2G`.

### For the owner to decide
README.md or NOTES.md names each of these, so they aren't bugs, but each could hurt a user.
1. **The highest priority can get nothing, with no warning.** `air` (priority 1,000) had outages, uneven
   times and six decimal places. `wind` and `snow` (priority 1) were regular. In 100 plain follow-ups of
   512, each got 200, `air` got no points, and the others got 155 each, since `air`'s next point never
   fit. Brief follow-ups of 512 did the same to such a series with a 64-character name, though 513
   would have held its point. Always asking with the budget that a refusal names also left some series
   with under a fifth of their share. Should a reply say so?
2. **One reading from a wrong clock lasts for good.** Twelve series each got one live reading after a
   first reply with no `to`. A brief follow-up of 600 got 200. With one reading dated ten years ahead in
   one of them, it was refused, and needed 1,268. Nobody can remove that reading, or correct a wrong
   value (409). Should a manager be able to withdraw one?
3. **Late readings can block a small brief follow-up** (the open question in NOTES.md). One late spike
   in each of eleven waiting series took the budget that it needed from 512 to 831.
4. **A reader who uses up their quota can't refine anything.** After 500 replies of 1,000,000 bytes, each
   reply had the cursor "", even in an older, small chain. It doesn't say why, and by NOTES.md it lasts
   until those replies expire, in up to 30 days. Another reader wasn't affected.
5. **Over 10,000,000 readings have no overview.** They get 422 `too_many_readings`, whatever the budget.
   One series at a reading a second gets there in 116 days.

### Tried, and found right
- About 224,000 replies and 48,000 refusals of small budgets, in random chains, against a separate exact
  model. They mixed brief follow-ups, zooms, subsets, late readings, changed gaps and priorities, old
  cursors, extreme times and values, and restarts. Each budget that a refusal named worked, and a byte
  less didn't. The reply could then be up to 40 bytes smaller than the budget allowed.
- Shares, in 24 drawn chains of 400 follow-ups, apart from the first item above. In 3,000 brief follow-ups
  of 600 over a month of twelve series, priority 9 got 45% and the rest 5% each, at about 0.1 s a request.
- Square, sawtooth, stepped, growing and all-outage series of 2,000,000 readings, alone and with four
  requests for all five at once, while an instrument went on posting.
- Strangers, wrong roles, another's cursor, repeats, odd JSON, and four posts at once for the same time.
- Twelve kills during posts and reads, which lost no acknowledged reading or cursor. `DATA` through a
  link, and used by a second server. Each of its files cut short or removed: the server either had every
  reading or refused to start. `DATA` replaced while in use: posts got 503 until a restart.
- A shortened `max_gap_ms` gave `too_many_corrections`, and the cursor worked once it was put back.
- Not tried: a full disk, and cursors that reach 30 days.
