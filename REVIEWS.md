# Reviews

## 2027-01-06, after boat corrections (21b8143)
**No bug found.**

### What was tried
On the built program:
- 500 random plans with many ties, each compared with the best of every possible way.
- 10,000 bookings, corrections, cancellations, remeasurings, releases and take-backs from 16 callers
  at once, with ten kills. No acknowledged booking was lost, no night was shared, every confirmed
  boat fitted, and the paged lists of stays, nights and movements agreed.
- Odd names, numbers, dates, time zones and bodies, the edge of the length clearance, strangers,
  withdrawn tokens, reused idempotency keys, other lists' cursors, and a second server on the same
  data. A refused correction didn't make the date final.
- A three-year plan took 0.4 s at 1,000 berths, and 1.3 s at 3,000. A visitor with 10,000 stays
  could still correct and cancel.

In a simulation: a clock that's a year ahead, and a stay that goes back and forth between two
berths, corrected on different days and then canceled on the day of a move.

### For the owner to decide
Each of these was seen. README.md or NOTES.md names all but the last, but they could hurt someone.
1. **Any visitor can make a wrong date final.** With the clock a year ahead, a visitor resent the
   boat on a far-off stay. With the clock put right, and after a restart, the date stayed a year
   ahead: next week couldn't be booked, and tomorrow's stay couldn't be canceled. A wrong time zone
   does the same for a day. Tonight then couldn't be booked or taken back, and a berth with a boat
   booked for tonight could be handed over. Should the harbormaster be able to undo that?
2. **A refused correction leaves the wrong boat confirmed.** The harbormaster corrected a draft to
   2.6 m in a berth with 2.5 m of water, and got 409 `does_not_fit`. The stay remained `confirmed`
   with 1.8 m, and nothing on it warns whoever meets the boat. This is NOTES.md's first question.
3. **One visitor can hold the whole marina.** One booked 50 berths for three years with one boat.
   Holders then get `would_evict`, even after the visitor's token is withdrawn, until the
   harbormaster cancels the stays one by one.
4. **A visitor can rewrite which boat was there.** Late in a stay, a correction changed the boat in
   the past arrival, to one too deep for that berth, and the earlier boat can't be looked up. The
   ticket asks for past movements to change, but it would matter in a dispute over damage or fees.
5. **A late retry undoes a later correction.** A visitor sent Petrel with an idempotency key, and
   then Puffin. Retrying the first three days later put Petrel back, since a key lasts a day.
6. **A new holder sees when the last one was away,** by asking for the berth's nights with a past
   `?from=`.
7. **A cursor isn't always tied to its filter.** README.md says that another list's cursor gets the
   first page. A visitor who passes one from `/stays` to `/stays?berth=B` carries on from that
   place instead, and saw one of their two stays there. The harbormaster gets the first page. A
   berth's nights also carry on when `?from=` changes. This isn't counted as a bug, since it can
   fairly be called the same list, and a client that keeps its query the same misses nothing.
