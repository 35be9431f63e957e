# Reviews
The owner has since decided each question in the two reviews of 2027-01-06. README.md and NOTES.md
say what holds now.

## 2027-01-06, after boat corrections (21b8143)
**No bug found.**

### What was tried
On the built program:
- 500 random plans with many ties, each compared with the best of every possible way.
- 10,000 bookings, corrections, cancellations, remeasurings, releases and take-backs from 16 callers
  at once, with ten kills. No acknowledged booking was lost, no night was shared, every confirmed
  boat fitted, and the paged lists of stays, nights and movements agreed.
- Odd names, numbers, dates, time zones and bodies, the edge of the length clearance, strangers,
  withdrawn tokens, reused idempotency keys, other lists' cursors, and a second server on the same
  data. A refused correction didn't make the date final.
- A three-year plan took 0.4 s at 1,000 berths, and 1.3 s at 3,000. A visitor with 10,000 stays
  could still correct and cancel.

In a simulation: a clock that's a year ahead, and a stay that goes back and forth between two
berths, corrected on different days and then canceled on the day of a move.

### For the owner to decide
Each of these was seen. README.md or NOTES.md names all but the last, but they could hurt someone.
1. **Any visitor can make a wrong date final.** With the clock a year ahead, a visitor resent the
   boat on a far-off stay. With the clock put right, and after a restart, the date stayed a year
   ahead: next week couldn't be booked, and tomorrow's stay couldn't be canceled. A wrong time zone
   does the same for a day. Tonight then couldn't be booked or taken back, and a berth with a boat
   booked for tonight could be handed over. Should the harbormaster be able to undo that?
2. **A refused correction leaves the wrong boat confirmed.** The harbormaster corrected a draft to
   2.6 m in a berth with 2.5 m of water, and got 409 `does_not_fit`. The stay remained `confirmed`
   with 1.8 m, and nothing on it warns whoever meets the boat. This is NOTES.md's first question.
3. **One visitor can hold the whole marina.** One booked 50 berths for three years with one boat.
   Holders then get `would_evict`, even after the visitor's token is withdrawn, until the
   harbormaster cancels the stays one by one.
4. **A visitor can rewrite which boat was there.** Late in a stay, a correction changed the boat in
   the past arrival, to one too deep for that berth, and the earlier boat can't be looked up. The
   ticket asks for past movements to change, but it would matter in a dispute over damage or fees.
5. **A late retry undoes a later correction.** A visitor sent Petrel with an idempotency key, and
   then Puffin. Retrying the first three days later put Petrel back, since a key lasts a day.
6. **A new holder sees when the last one was away,** by asking for the berth's nights with a past
   `?from=`.
7. **A cursor isn't always tied to its filter.** README.md says that another list's cursor gets the
   first page. A visitor who passes one from `/stays` to `/stays?berth=B` carries on from that
   place instead, and saw one of their two stays there. The harbormaster gets the first page. A
   berth's nights also carry on when `?from=` changes. This isn't counted as a bug, since it can
   fairly be called the same list, and a client that keeps its query the same misses nothing.

## 2027-01-06, a second look at the same code (12ffc0a)
**No bug found.** This review looked where the last one didn't. Its seven questions still stand.

### What was tried
On the built program:
- **Upgrades.** Two releases from before legs (ed833c0 and 090d5a7) each saved 260 stays, and were
  stopped or killed. This release kept the stays, nights, tokens, idempotency keys and a cursor, and
  listed every movement. The old releases then refused the data, and left it whole.
- **Damaged or replaced data.** Each file was removed, emptied, cut short or had a bit flipped. The
  server had every stay or refused to start, except in item 1 below. With the folder moved, removed
  or overwritten while in use, writes got 503 at once, or after two more for a move. Reaching the
  folder through a link didn't let a second server in.
- **Long histories and heavy callers.** With 96,000 canceled stays in one berth, remeasuring it took
  0.2 s and a restart 1 s. One visitor sent 300 three-year plans or searches at once, at 1,000
  berths. Some of those timed out, and another visitor was still answered in 20 ms.
- **Retries and tokens.** One key from two visitors, a retry after a token was replaced or a berth
  was handed over, and a new harbormaster's token. No token appeared in the log.
- README.md's example as written, repeated fields, berth names that begin alike, the years 0000 and
  9999, and today's date in 598 time zones.

Through a caller of `calendar.day_at`: each midnight of 2027, 2028 and 2038 in 12 zones, some of
which change their clocks at midnight. Ten agreed with Python. Havana and Casablanca differed by an
hour for part of the time. The likely cause is that the program's zone data (2026f) is newer than
Python's (2025b), but that wasn't confirmed.

Not tried: the toolchain's backup and restore, whose guide this copy of Stet leaves out.

### For the owner to decide
Each of these was seen, and neither README.md nor NOTES.md names it. None is counted as a bug, since
each is how the server library stores data, reads requests or holds off callers.
1. **A copy of the data that's cut short can lose stays almost silently.** After 50 bookings and a
   kill, the journal was cut to three quarters. The server started with 24 stays, and logged only
   that it had removed 165 incomplete bytes. After a clean stop, it refuses the same cut and says
   what's missing. README.md relies on backups twice, and doesn't say how to take one.
2. **A cancellation ignores its body.** A visitor with January 7 to 14 sent `{"from": "2027-01-11"}`
   to `/stays/:id/cancel`, as if to leave early. The whole stay was canceled, and another visitor
   then booked its first nights. A correction with that extra field gets 400. Should this too?
3. **A misspelled query is ignored.** `/movements?day=` with tomorrow's date gave today's empty
   list, though a boat arrived tomorrow. The reply doesn't say which date it's for.
4. **`/healthz` says `ok` while nothing can be saved.** It did so while every booking got 503
   because the data folder had gone. A restart then opened an empty marina, with only a warning in
   the log. Setting `DATA_THERE=1` is the library's way to refuse that, and README.md omits it.
5. **Corrections can fill a small machine's memory,** since they have no limit and each reply is
   kept for retries. With `STET_MEMORY=256M`, one visitor sent 100,000 with new idempotency keys in
   a minute, and then got 429. After a second visitor sent 4,000 more, others' bookings and releases
   got 507. Cancellations and take-backs still worked, and so did the rest 20 s after both tokens
   were withdrawn.
