# Notes

## Rules that must always hold
1. My boat is only confirmed in berths that it fits, in length, beam and draft. It fits its berth on
   every night to come, whatever happens to the time zone or the clock.
2. Nobody is booked into my berth on a night that I haven't released.
3. Two boats never hold the same berth on the same night, though one may arrive the day another
   leaves.
4. A confirmed stay gives my boat exactly one berth on each of its nights. I never get part of what
   I booked.
5. Once my stay is confirmed, no holder can put me out of any leg. Only I or the harbormaster can
   cancel it or correct its boat, and a correction never costs me a night or moves me.
6. Only I manage my berth's nights, and only the harbormaster changes its measurements.
7. I can take back any night of my berth that's still to come and isn't booked, even in the middle
   of a stay that has other nights there.
8. No other visitor, and no holder, sees my stays. Only the harbormaster sees the day's movements.
9. A release, a booking or a correction that I was told succeeded is still there after a restart.
10. Remeasuring a berth or handing it over makes the date final, and so does canceling or correcting
    a stay whose first night has passed. No earlier night then comes back, whatever happens to the
    time zone or the clock. Canceling or correcting any other stay never keeps a wrong date from
    being put right.
11. A plan can be booked as offered at that moment, my limit of stays aside. I'm offered one
    whenever any legs could be booked.
12. If I send a field that the desk doesn't understand, I'm told so, and nothing changes.

## Other rules
People:
- The harbormaster can issue a token for anyone, and so act as them.
- A person has one role, which never changes. A holder who also wants to visit needs a second
  account.
- Withdrawing someone's token leaves their releases and stays in force. A write of theirs that's
  still waiting gets 401 `token_withdrawn`, as it does if the token is replaced.

Names and measurements:
- A berth's name is 1 to 32 capital letters, digits or hyphens. Berths are never renamed or removed,
  and nor are people or stays.
- A person's or a boat's name can't be blank, and has at most 320 bytes.
- A measurement is from 0.01 to 1,000 meters. One with a fraction of a centimeter is refused, and
  not rounded.

Nights:
- Tonight becomes the past at midnight, so a boat that arrives after that can't book the night
  that's under way.
- Releasing a night twice, or taking back one that isn't released, succeeds and changes nothing.
- A holder's list of nights includes those from before the berth was theirs.
- A visitor isn't told whose berth it is, or whether a night that isn't free is booked or
  unreleased.

Stays:
- A boat's measurements are the skipper's word. Boats aren't registered, so one visitor may hold any
  number of berths on the same night.
- To change a stay's dates or its berths, cancel and book again, or book the nights next to it.
- A correction leaves no record of the earlier boat, or of who made it. So a past leg or movement
  can show a boat that's too large for its berth.
- `canceled_on` is the marina's date at the time, even if that date was wrong and is put right.
- Movements go by stays, so a boat with two stays in a row is listed as leaving and as arriving.
- A visitor's 10,000 stays include those that are canceled or over.

The order of refusals:
- A field that a route doesn't take gets its 400 after 401, and after the 403 of a route that's only
  for the harbormaster. It comes before `wrong_role`, and before anything is looked up.
- Dates that have no night between them get 400 `no_nights`, also before `wrong_role`. In a booking
  that goes for the first leg, and a later leg gets it in its turn.
- A body that can't be read, such as one with a bad date or berth name in any leg, gets 400 before
  any leg is judged.
- A correction's refusals come in this order: 400, 404, `already_canceled`, `stay_over`,
  `does_not_fit`.
- `does_not_fit` is about the first leg that the boat doesn't fit. Its message names the first of
  the length, the beam and the draft that's too great there.
