# Notes

## Open questions for the owner
- **Who creates accounts?** The spec only says that everyone signs in by token. Here the harbormaster
  registers each holder and visitor and hands over their token, so a stranger can't book. It also
  means that the harbormaster can issue a token for anyone, and so act as them.
- **What if a berth turns out to be too small for a boat that's already confirmed?** Here the new
  measurements are refused until the harbormaster has canceled that stay, so that nobody keeps a
  confirmation for a berth that their boat doesn't fit.
- **May a holder know who is in their berth?** Here they only see which nights are booked.
- **Should the harbormaster be able to put a wrong date right?** If the machine's clock is a year
  ahead, one remeasuring, one handover or any visitor's cancellation makes that date final. Nobody
  can then book, cancel or take back a night of the coming year, even once the clock is right. Here
  it takes restoring a backup, which loses what was saved since. A route could reopen the past
  instead, but it would give up rule 8, and would have to cancel the stays and take back the nights
  that then broke rules 1 and 2.
- **Should there be a limit on what one visitor holds at once?** Here one visitor can book every
  released night of every berth, which stops each holder from coming home early. The harbormaster
  has to cancel those stays one by one. A limit would also refuse a club or a charter fleet.
- **May a new holder see a berth's nights from before it was theirs?** Here `?from=` shows them, and
  so when the last holder was away. The list could start at the handover instead.

## Rules that must always hold
1. My boat is only confirmed in a berth that it fits, in length, beam and draft.
2. Nobody is booked into my berth on a night that I haven't released.
3. Two boats never hold the same berth on the same night, though one may arrive the day another
   leaves.
4. Once my stay is confirmed, the holder can't put me out. Only I or the harbormaster can cancel it.
5. Only I manage my berth's nights, and only the harbormaster changes its measurements.
6. No other visitor, and no holder, sees my stays.
7. A release or a booking that I was told succeeded is still there after a restart.
8. A night that was past when a berth was remeasured or handed over, or a stay was canceled, never
   comes back, whatever happens to the time zone or the clock.
9. I can take back any night of my berth that's still to come and isn't booked.

## Other rules
- A person has one role, which never changes. A holder who also wants to visit needs a second
  account.
- A berth's name is 1 to 32 capital letters, digits or hyphens. Berths are never renamed or removed,
  and nor are people or stays.
- A measurement is from 0.01 to 1,000 meters. One with a fraction of a centimeter is refused, and
  not rounded.
- A boat's measurements are the skipper's word. Boats aren't registered, so one visitor may hold
  several berths on the same night.
- A stay is in one berth. To change its dates, cancel and book again, or book the nights next to it.
- Tonight becomes the past at midnight, so a boat that arrives after that can't book the night that's
  under way.
- Releasing a night twice, or taking back one that isn't released, succeeds and changes nothing.
- The harbormaster can't release, take back or book nights.
- A visitor isn't told whose berth it is, or whether a night that isn't free is booked or unreleased.
- Withdrawing someone's token leaves their releases and stays in force. A write of theirs that's
  still waiting gets 401 `token_withdrawn`, as it does if the token is replaced.
- A visitor's 10,000 stays include those that are canceled or over.
