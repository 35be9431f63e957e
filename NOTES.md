# Notes

## Open questions for the owner
- **Should `/healthz` also fail when the disk is full or hangs?** Writes then get 507 or 504. It's
  only asked to fail after a 503, so for now it passes, and README.md says to watch for those too.

## Rules that must always hold
1. My boat is only confirmed in a berth that it fits, in length, beam and draft.
2. Nobody is booked into my berth on a night that I haven't released.
3. Two boats never hold the same berth on the same night, though one may arrive the day another
   leaves.
4. Once my stay is confirmed, no holder can put me out of any leg. Only I or the harbormaster can
   cancel it.
5. Only I manage my berth's nights, and only the harbormaster changes its measurements.
6. No other visitor, and no holder, sees my stays.
7. A release, a booking or a correction that I was told succeeded is still there after a restart.
8. A night that was past when a berth was remeasured or handed over, or a stay whose first
   night had passed was canceled or its boat corrected, never comes back, whatever happens to the
   time zone or the clock.
9. I can take back any night of my berth that's still to come and isn't booked, even in the middle
   of a stay that has other nights there.
10. A confirmed stay gives my boat exactly one berth, which it fits, on each of its nights. I never
    get part of what I booked.
11. A plan can be booked as offered at that moment, my limit of stays aside. I'm offered one
    whenever any legs could be booked.
12. Only the harbormaster sees the day's movements.
13. Correcting my boat never costs me a night, or moves me to another berth.
14. Only I or the harbormaster can change the boat on my stay.
15. My confirmed boat fits its berth on every night to come, whatever happens to the time zone or
    the clock.
16. Canceling or correcting a stay whose first night hasn't passed never keeps a wrong date from
    being put right.
17. If I send a field that the desk doesn't understand, I'm told so, and nothing changes.

## Other rules
- Only the harbormaster registers people, so a stranger can't book. The harbormaster can issue a
  token for anyone, and so act as them.
- A person has one role, which never changes. A holder who also wants to visit needs a second
  account.
- A berth's name is 1 to 32 capital letters, digits or hyphens. Berths are never renamed or removed,
  and nor are people or stays.
- A measurement is from 0.01 to 1,000 meters. One with a fraction of a centimeter is refused, and
  not rounded.
- A boat's measurements are the skipper's word. Boats aren't registered, so one visitor may hold
  several berths on the same night.
- A stay has 1 to 8 legs. Each begins on the day that the one before ends, in a different berth. To
  change its dates or its berths, cancel and book again, or book the nights next to it.
- A body that can't be read, such as one with a bad date or berth name in any leg, gets 400 before
  any leg is judged. A leg that doesn't end after it begins gets `no_nights` in its turn.
- A field that a route doesn't take gets its 400 after 401, and after the 403 of a route that's only
  for the harbormaster. It comes before `wrong_role`, and before anything is looked up.
- A berth is tied only by the nights that a boat has in it, from tonight on. Until the harbormaster
  cancels that stay, the berth can't be handed over, or remeasured so that the boat wouldn't fit.
- A stay's boat can be corrected until the day before its departure, unless it's canceled or cut
  short. The new boat has to fit each berth in which the stay has a night from tonight on, even if
  the harbormaster sends it. It needn't fit a berth that the stay has left, so a past leg or
  movement can show a boat that's too large for its berth.
- A correction's refusals come in this order: 400, 404, `already_canceled`, `stay_over`,
  `does_not_fit`.
- Once a stay's first night has passed, every correction that succeeds makes that day's date final,
  even one that sends the same boat.
- `canceled_on` is the marina's date at the time, even if that date was wrong and is put right.
- No record is kept of a stay's earlier boats, or of who corrected it.
- Movements go by stays, so a boat with two stays in a row is listed as leaving and as arriving.
- There's no limit on the nights or the berths that one visitor holds at once.
- A holder sees which of their nights are booked, and not by whom. That includes the nights from
  before the berth was theirs.
- Nobody can take back a date that has been made final, not even the harbormaster.
- Tonight becomes the past at midnight, so a boat that arrives after that can't book the night
  that's under way.
- Releasing a night twice, or taking back one that isn't released, succeeds and changes nothing.
- The harbormaster can't release, take back or book nights.
- A visitor isn't told whose berth it is, or whether a night that isn't free is booked or
  unreleased.
- Withdrawing someone's token leaves their releases and stays in force. A write of theirs that's
  still waiting gets 401 `token_withdrawn`, as it does if the token is replaced.
- A visitor's 10,000 stays include those that are canceled or over.
