# Notes

## Open questions for the owner
- **Should a correction be refused if the new boat doesn't fit?** The ticket lists no such refusal,
  but rules 1 and 10 need one, and rule 13 forbids moving or canceling the stay. So it gets 409
  `does_not_fit`, even from the harbormaster. A skipper whose real boat is too large still has to
  cancel and book again.
- **Should the new boat also have to fit the berths that the stay has left?** For now it needn't, as
  with remeasuring: rules 1 and 10 go by the nights from tonight on. So a past leg or movement can
  show a boat that's too large for its berth.

## Rules that must always hold
1. My boat is only confirmed in a berth that it fits, in length, beam and draft.
2. Nobody is booked into my berth on a night that I haven't released.
3. Two boats never hold the same berth on the same night, though one may arrive the day another
   leaves.
4. Once my stay is confirmed, no holder can put me out of any leg. Only I or the harbormaster can
   cancel it.
5. Only I manage my berth's nights, and only the harbormaster changes its measurements.
6. No other visitor, and no holder, sees my stays.
7. A release, a booking or a correction that I was told succeeded is still there after a restart.
8. A night that was past when a berth was remeasured or handed over, or a stay was canceled or
   its boat corrected, never comes back, whatever happens to the time zone or the clock.
9. I can take back any night of my berth that's still to come and isn't booked, even in the middle
   of a stay that has other nights there.
10. A confirmed stay gives my boat exactly one berth, which it fits, on each of its nights. I never
    get part of what I booked.
11. A plan can be booked as offered at that moment, my limit of stays aside. I'm offered one
    whenever any legs could be booked.
12. Only the harbormaster sees the day's movements.
13. Correcting my boat never costs me a night, or moves me to another berth.
14. Only I or the harbormaster can change the boat on my stay.

## Other rules
- Only the harbormaster registers people, so a stranger can't book. The harbormaster can issue a
  token for anyone, and so act as them.
- A person has one role, which never changes. A holder who also wants to visit needs a second
  account.
- A berth's name is 1 to 32 capital letters, digits or hyphens. Berths are never renamed or removed,
  and nor are people or stays.
- A measurement is from 0.01 to 1,000 meters. One with a fraction of a centimeter is refused, and
  not rounded.
- A boat's measurements are the skipper's word. Boats aren't registered, so one visitor may hold
  several berths on the same night.
- A stay has 1 to 8 legs. Each begins on the day that the one before ends, in a different berth. To
  change its dates or its berths, cancel and book again, or book the nights next to it.
- A body that can't be read, such as one with a bad date or berth name in any leg, gets 400 before
  any leg is judged. A leg that doesn't end after it begins gets `no_nights` in its turn.
- A berth is tied only by the nights that a boat has in it, from tonight on. Until the harbormaster
  cancels that stay, the berth can't be handed over, or remeasured so that the boat wouldn't fit.
- A stay's boat can be corrected until the day before its departure, unless it's canceled or cut
  short. The new boat has to fit each berth in which the stay has a night from tonight on.
- A correction's refusals come in this order: 400, 404, `already_canceled`, `stay_over`,
  `does_not_fit`.
- Every correction that succeeds makes that day's date final, even one that sends the same boat.
- No record is kept of a stay's earlier boats, or of who corrected it.
- Movements go by stays, so a boat with two stays in a row is listed as leaving and as arriving.
- There's no limit on the nights or the berths that one visitor holds at once.
- A holder sees which of their nights are booked, and not by whom. That includes the nights from
  before the berth was theirs.
- Nobody can take back a date that has been made final, not even the harbormaster.
- Tonight becomes the past at midnight, so a boat that arrives after that can't book the night
  that's under way.
- Releasing a night twice, or taking back one that isn't released, succeeds and changes nothing.
- The harbormaster can't release, take back or book nights.
- A visitor isn't told whose berth it is, or whether a night that isn't free is booked or
  unreleased.
- Withdrawing someone's token leaves their releases and stays in force. A write of theirs that's
  still waiting gets 401 `token_withdrawn`, as it does if the token is replaced.
- A visitor's 10,000 stays include those that are canceled or over.
