# Notes

## Open questions for the owner
- **Who creates accounts?** The spec only says that everyone signs in by token. Here the harbormaster
  registers each holder and visitor and hands over their token, so a stranger can't book. It also
  means that the harbormaster can issue a token for anyone, and so act as them.
- **What if a berth turns out to be too small for a boat that's already confirmed?** Here the new
  measurements are refused until the harbormaster has canceled that stay, so that nobody keeps a
  confirmation for a berth that their boat doesn't fit.
- **May a holder know who is in their berth?** Here they only see which nights are booked.
- **What if the machine's clock was far ahead?** If a berth was remeasured or handed over meanwhile,
  or a stay canceled, the marina keeps that wrong date even once the clock is right, since going
  back could break rules 1 and 2. No route overrides that, so it takes restoring a backup.

## Rules that must always hold
1. My boat is only confirmed in a berth that it fits, in length, beam and draft.
2. Nobody is booked into my berth on a night that I haven't released.
3. Two boats never hold the same berth on the same night, though one may arrive the day another
   leaves.
4. Once my stay is confirmed, the holder can't put me out. Only I or the harbormaster can cancel it.
5. Only I manage my berth's nights, and only the harbormaster changes its measurements.
6. No other visitor, and no holder, sees my stays.
7. A release or a booking that I was told succeeded is still there after a restart.
8. A night that was past when a berth was remeasured or handed over, or a stay was canceled, never
   comes back, whatever happens to the time zone or the clock.

## Other rules
- A person has one role, which never changes. A holder who also wants to visit needs a second
  account.
- A berth's name is 1 to 32 capital letters, digits or hyphens. Berths are never renamed or removed,
  and nor are people or stays.
- A measurement is from 0.01 to 1,000 meters. One with a fraction of a centimeter is refused, and
  not rounded.
- A boat's measurements are the skipper's word. Boats aren't registered, so one visitor may hold
  several berths on the same night.
- A stay is in one berth. To change its dates, cancel and book again, or book the nights next to it.
- Tonight becomes the past at midnight, so a boat that arrives after that can't book the night that's
  under way.
- Releasing a night twice, or taking back one that isn't released, succeeds and changes nothing.
- The harbormaster can't release, take back or book nights.
- A visitor isn't told whose berth it is, or whether a night that isn't free is booked or unreleased.
- Withdrawing someone's token leaves their releases and stays in force. A write of theirs that's
  still waiting gets 401 `token_withdrawn`, as it does if the token is replaced.
- A visitor's 10,000 stays include those that are canceled or over.
