# Notes

## Open questions for the owner
- **Who creates accounts?** The spec only says that everyone signs in by token. Here the harbormaster
  registers each holder and visitor and hands over their token, so a stranger can't book. It also
  means that the harbormaster can issue a token for anyone, and so act as them.
- **What if a berth turns out to be too small for a boat that's already confirmed?** Here the new
  measurements are refused until the harbormaster has canceled that stay, so that nobody keeps a
  confirmation for a berth that their boat doesn't fit.
- **May a holder know who is in their berth?** Here they only see which nights are booked.

## Rules that must always hold
1. My boat is only confirmed in a berth that it fits, in length, beam and draft.
2. Nobody is booked into my berth on a night that I haven't released.
3. Two boats never hold the same berth on the same night, though one may arrive the day another
   leaves.
4. Once my stay is confirmed, the holder can't put me out. Only I or the harbormaster can cancel it.
5. Only I manage my berth's nights, and only the harbormaster changes its measurements.
6. No other visitor, and no holder, sees my stays.
7. A release or a booking that I was told succeeded is still there after a restart.
