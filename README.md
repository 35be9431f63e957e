# Absent Berth Sublet Desk

A marina's berth sits empty while its holder is away cruising. This HTTP service lets the holder
release those nights, and lets a visiting skipper book them for a boat that fits.

Three kinds of people use it, and each signs in with a token:
- **The harbormaster** registers people and berths, keeps the measurements, and sees everything.
- **A holder** releases the nights of their own berths, and can take back those that aren't booked.
- **A visitor** finds a berth, books a stay, and sees only their own stays.

## Trying it
Build the desk with `stet build`. Then paste these commands into one Bash shell, starting with no
data/ folder. The lines that begin with `#` are the replies, each with its status at the end. They
show `…` for an id or a token, and your own dates will be in next year's July.

Start the desk with a new token for the harbormaster, and wait until it's ready. `call` sends a
request with someone's token, and `field` picks a value out of a reply.

    export HARBORMASTER_TOKEN=$(od -An -N24 -tx1 /dev/urandom | tr -dc 0-9a-f)
    tmp/main > desk.log 2>&1 & desk=$!
    url=http://127.0.0.1:${PORT:-8080}
    curl -fs --retry 30 --retry-delay 1 --retry-all-errors -o /dev/null $url/healthz

    call() { curl -sS -w ' %{http_code}\n' "$url$2" -H "Authorization: Bearer $1" ${3:+--json "$3"}; }
    field() { sed "s/.*\"$1\":\"\([^\"]*\)\".*/\1/"; }
    july=$(($(date +%Y) + 1))-07

The harbormaster registers a holder and a visitor, and gives the holder two berths.

    hal=$(call $HARBORMASTER_TOKEN /people '{"name": "Hal", "role": "holder"}'); echo "$hal"
    # {"id":"…","name":"Hal","role":"holder","has_token":true,"token":"…"} 201
    hal_id=$(echo "$hal" | field id)
    holder=$(echo "$hal" | field token)
    visitor=$(call $HARBORMASTER_TOKEN /people '{"name": "Vic", "role": "visitor"}' | field token)

    call $HARBORMASTER_TOKEN /berths '{"name": "A1", "holder": "'$hal_id'",
      "length_m": 12, "width_m": 4, "depth_m": 2.5}'
    # {"name":"A1","holder":"…","length_m":12.00,"width_m":4.00,"depth_m":2.50} 201
    call $HARBORMASTER_TOKEN /berths '{"name": "B2", "holder": "'$hal_id'",
      "length_m": 14, "width_m": 4, "depth_m": 2.5}'
    # {"name":"B2","holder":"…","length_m":14.00,"width_m":4.00,"depth_m":2.50} 201

Hal releases A1 from July 1 until the morning of July 8, and B2 from July 6 until July 15.

    call $holder /berths/A1/release '{"from": "'$july-01'", "until": "'$july-08'"}'
    # 204
    call $holder /berths/B2/release '{"from": "'$july-06'", "until": "'$july-15'"}'
    # 204

Vic looks for a berth for July 1 to 3 that fits his boat, Tern, and books it.

    size='length_m=10&beam_m=3.4&draft_m=1.8'
    boat='{"name": "Tern", "length_m": 10, "beam_m": 3.4, "draft_m": 1.8}'
    call $visitor "/vacancies?arrival=$july-01&departure=$july-03&$size"
    # {"items":[{"berth":"A1","length_m":12.00,"width_m":4.00,"depth_m":2.50}]} 200
    call $visitor /stays '{"boat": '"$boat"',
      "berth": "A1", "arrival": "'$july-01'", "departure": "'$july-03'"}'
    # {"id":"…","visitor":"…","berth":"A1",
    #  "boat":{"name":"Tern","length_m":10.00,"beam_m":3.40,"draft_m":1.80},
    #  "arrival":"2028-07-01","departure":"2028-07-03",
    #  "legs":[{"berth":"A1","arrival":"2028-07-01","departure":"2028-07-03"}],
    #  "status":"confirmed"} 201

He also wants July 5 to 10, but no one berth is free for all of it. So he asks for a plan, which
splits the stay into *legs*. A leg is a run of nights in one berth.

    call $visitor "/vacancies?arrival=$july-05&departure=$july-10&$size"
    # {"items":[]} 200
    call $visitor "/plan?arrival=$july-05&departure=$july-10&$size"
    # {"legs":[{"berth":"A1","arrival":"2028-07-05","departure":"2028-07-08"},
    #  {"berth":"B2","arrival":"2028-07-08","departure":"2028-07-10"}],
    #  "nights_without_berth":[]} 200

He books both legs as one stay.

    call $visitor /stays '{"boat": '"$boat"', "legs": [
      {"berth": "A1", "arrival": "'$july-05'", "departure": "'$july-08'"},
      {"berth": "B2", "arrival": "'$july-08'", "departure": "'$july-10'"}]}'
    # {"id":"…","visitor":"…","berth":"A1",
    #  "boat":{"name":"Tern","length_m":10.00,"beam_m":3.40,"draft_m":1.80},
    #  "arrival":"2028-07-05","departure":"2028-07-10",
    #  "legs":[{"berth":"A1","arrival":"2028-07-05","departure":"2028-07-08"},
    #  {"berth":"B2","arrival":"2028-07-08","departure":"2028-07-10"}],"status":"confirmed"} 201

Hal wants to come home early. He can't have B2 back on the 9th, since that would put Vic out, but he
can on the 10th.

    call $holder /berths/B2/take-back '{"from": "'$july-09'", "until": "'$july-15'"}'
    # {"error":"would_evict","message":"A visitor is confirmed for some of those nights."} 409
    call $holder /berths/B2/take-back '{"from": "'$july-10'", "until": "'$july-15'"}'
    # 204

When you've finished, stop the desk with `kill "$desk"`.

## How the desk works
- **Nights.** A night goes by the date on which it begins, and a period doesn't include the night of
  its last date. So one boat may arrive on the day that another leaves. Nights can be released
  and booked from tonight to three years (1,096 nights) ahead, by the date in the marina's time
  zone. That's UTC until the harbormaster sets it.
- **Final dates.** Once a date is *final*, the marina's date never goes back before it, and not even
  the harbormaster can undo that. If a new time zone or the machine's clock gives an earlier date,
  the marina keeps its own until the clocks catch up. Remeasuring a berth or handing it over makes
  that day's date final. So does canceling a stay or correcting its boat, even to the same boat, but
  only if its first night has passed.
- **Fit.** A berth must be 0.50 m longer than the boat, 0.40 m wider than its beam, and 0.30 m
  deeper than its draft at the lowest tide. Measurements are in meters, with up to two decimals.
- **Ranking.** The shortest suitable berth comes first, then the narrowest, then the shallowest,
  which leaves large berths for the boats that need them. Ties go by name.
- **Legs.** A stay has 1 to 8 legs, each a `berth`, an `arrival` and a `departure`. Each begins on
  the day that the one before ends, in a different berth, or the booking gets 400 `bad_legs`. If a
  leg would be refused alone, the booking gets the first such refusal, and nothing is booked. A stay
  always shows its `legs` as they were booked. Its `berth` is the first leg's, and its `arrival` and
  `departure` span them all. A berth is tied only by the nights that the boat has in it.
- **Plans.** Of all the ways to spend each night in a free berth that the boat fits, a plan is the
  one with the fewest legs. Ties go to the smallest sum of the berth's length over the nights, and
  then to the berth that ranks first on the first night where they differ. `legs` is empty if
  there's no way within 8 legs. `nights_without_berth` lists the nights on which no fitting berth is
  free. A plan reserves nothing.
- **Early returns.** A holder takes back all the nights that they ask for, or none if one is booked.
  They may ask for any nights from tonight on, however far ahead.
- **Cancellations.** The visitor or the harbormaster may cancel a stay until the day before its
  departure. Its nights from tonight on are then free for others, in every berth. Its `status` goes
  from `confirmed` to `canceled`, or to `cut_short` if its first night has passed.
- **Corrections.** The visitor or the harbormaster may correct a stay's boat any number of times
  until the day before its departure, unless the stay is canceled or cut short. The new boat has to
  fit each berth in which the stay has a night from tonight on, or it gets 409 `does_not_fit` and
  the stay is left as it was. Nothing else about the stay changes. It then shows the new boat
  everywhere, even in past movements.
- **Movements.** A stay moves on a date if its berth that night differs from the night before.
  `from` is null for an arrival, and `to` for a departure. Nights given up by canceling don't count.

## Routes
Send `Authorization: Bearer TOKEN`, and JSON bodies.

| Route | Who | What it takes or shows |
|-|-|-|
| `GET /marina` | Anyone signed in | `time_zone`, `today` |
| `PUT /marina` | Harbormaster | `time_zone`, such as Europe/Athens |
| `POST /people` | Harbormaster | `name`, `role` (`holder` or `visitor`). The reply has their `token`, which is never shown again |
| `GET /people` | Harbormaster | Everyone who is registered |
| `POST /people/:id/token` | Harbormaster | Replaces their token |
| `DELETE /people/:id/token` | Harbormaster | Withdraws their token |
| `POST /berths` | Harbormaster | `name`, `holder` (an id), `length_m`, `width_m`, `depth_m` |
| `PUT /berths/:name/measurements` | Harbormaster | `length_m`, `width_m`, `depth_m`. Refused if a boat with a night to come there would no longer fit |
| `PUT /berths/:name/holder` | Harbormaster | `holder`. Refused while a night to come is booked. Takes back the free ones |
| `GET /berths`, `GET /berths/:name` | Its holder, harbormaster | Berths and their measurements |
| `POST /berths/:name/release` | Its holder | `from`, `until` |
| `POST /berths/:name/take-back` | Its holder | `from`, `until` |
| `GET /berths/:name/nights` | Its holder, harbormaster | Each released night from today or `?from=`, as `free` or `booked` |
| `GET /vacancies` | Visitor, harbormaster | `?arrival=`, `departure`, `length_m`, `beam_m`, `draft_m`. All the suitable berths, ranked |
| `GET /plan` | Visitor, harbormaster | The same query. The best `legs`, and the `nights_without_berth` |
| `POST /stays` | Visitor | A `boat` with `name`, `length_m`, `beam_m`, `draft_m`, and either `legs` or a `berth`, `arrival` and `departure` |
| `GET /stays`, `GET /stays/:id` | Its visitor, harbormaster | Stays, latest booking first. `?berth=` keeps those with a leg there |
| `PUT /stays/:id/boat` | Its visitor, harbormaster | The whole boat: `name`, `length_m`, `beam_m`, `draft_m`. The reply is the stay as it now is |
| `POST /stays/:id/cancel` | Its visitor, harbormaster | The stay as it now is |
| `GET /movements` | Harbormaster | The movements of today or `?date=`, latest booking first, each with `stay`, `boat`, `from`, `to` |
| `GET /healthz` | Anyone | 200 if the server is ready, and 503 if it isn't or its data can't be saved |

A field that a route doesn't take, in its query or its body, gets 400 `unknown_name`, and `field`
names it. A route that takes no body, such as a cancellation or any GET, accepts only none, an empty
one or `{}`. An empty query field gets 400 too, except `cursor`, where it means the first page.
`/healthz` ignores whatever it's sent.

A list is `{"items": […], "next": …}`. Pass `next` as `?cursor=` for the following page, and set
its size with `?limit=` (100, at most 500). Vacancies come in one page.

A cursor only marks a place, and doesn't remember the rest of its query. So one from a berth's
nights carries on from that place even if you now send an earlier `from`. A cursor from another
berth's nights gets the first page, and so does text that isn't a cursor.

To retry a write safely, send the same `Idempotency-Key` header each time, within a day of the first
try. After that it's a new request. A retry gets the first reply, even if the stay has since been
canceled. A token is never shown twice, so a retry that would show one gets 409 `already_done`.

A refusal is `{"error": CODE, "message": …}`. Someone else's berth or stay gets 404, and the
marina's rules give 409 with `does_not_fit`, `not_free`, `would_evict`, `would_not_fit`,
`already_canceled`, `stay_over` or `name_taken`. A visitor who already has 10,000 stays gets 409
`conflict`. Any visitor may try to book any berth, so a booking's refusal shows whether the berth
exists and whether their boat fits it.

## Running it for a marina
`HARBORMASTER_TOKEN` is what the harbormaster signs in with, and needs at least 16 characters. The
desk listens on `HOST` and `PORT` (127.0.0.1 and 8080), and keeps its data in the folder `DATA`
(data/).

**Keep the machine's clock right, and check `GET /marina` before you open the desk.** If the clock
is a year ahead, one remeasuring or one handover makes that date final. So does canceling or
correcting a stay that seems to be under way. Nobody can then book, cancel or take back a night of
the coming year, even once the clock is right. That year's stays look as if they're over, so their
berths can be made too small or handed over. The only way back is to restore a backup, which loses
what was saved since.

**Take a backup before you first run this release on older data.** If the data is from before stays
had legs, each stay becomes a stay of one leg, and the older release won't open it after that. If
it's from a release that didn't make dates final, its past nights can come back until a date is made
final. So check the date after that upgrade, and save any berth's measurements again.

## Keeping the data
**Watch `GET /healthz`.** Once a write has got 503 because the data can't be saved, it gives 503
within a second, until saving works again or the desk is restarted. The desk keeps trying by itself,
so it needs no further write to recover. The check can't tell that the data folder has gone until a
write fails. It still passes if the disk is full or hangs, so also watch for writes that get 507 or
504.

**After the first run, always start the desk with `DATA_THERE=1`.** It then refuses to start if its
data folder is missing or empty. Without that, it opens an empty marina, and only warns in its log.

To take a backup, stop the desk, copy its whole data folder, and start it again. Run these in the
shell that started it, and then keep a copy of backup.tar.gz on another machine:

    kill "$desk"; wait "$desk"
    (umask 077; tar -czf backup.new -C "${DATA:-data}" . && sync && mv backup.new backup.tar.gz)
    DATA_THERE=1 tmp/main & desk=$!

To restore it, which sets aside any data folder that's there:

    kill "$desk"; wait "$desk"
    folder=${DATA:-data}
    gzip -t backup.tar.gz &&
      { [ ! -e "$folder" ] || mv "$folder" "${folder%/}.old-$(date +%s)"; } &&
      mkdir -m 700 "$folder" && tar -xzf backup.tar.gz -C "$folder" && sync
    DATA_THERE=1 tmp/main & desk=$!

That loses whatever was saved after the backup, so a token that was withdrawn or replaced since then
works again.

**A copy that's cut short can open with stays missing,** and the desk won't say so. That can happen
to data from a desk that was killed or still running, so only back up after a clean stop. Check
`GET /stays` after a restore.

## What's proved, and what's tested
A *proved* rule has been shown by the compiler to hold for every input. A *tested* one has only been
tried on some.

These are **proved** of every change that any route can save, however the clock or the time zone
moves. The rows that a change edits are also checked as it's saved (src/rules.stet).
- A boat fits its berth, with the clearances above, when it's booked and on every night to come.
- A stay only takes free nights that the berth's holder released. A confirmed stay has exactly one
  berth on each of its nights, and no two stays hold one berth on the same night.
- A stay keeps its legs and its nights unless its visitor or the harbormaster cancels it. Only they
  can correct its boat, and a correction changes nothing else about it.
- Only the holder takes nights back, unless the berth changes hands. Only the harbormaster changes
  berths, people or the time zone.
- No change touches a night that's past, and a date that's final stays final.

These are **proved** of the functions that the routes call:
- A search finds exactly the berths that could be booked at that moment, in the order above.
- A plan can be booked as offered at that moment, and has the fewest legs possible. There's one
  whenever any legs could be booked, and its `nights_without_berth` is exact.
- A release, a take-back, a booking, a cancellation, a correction, a remeasuring or a handover is
  only refused for the reasons on this page.
- A cancellation or a correction makes the date final exactly when the stay's first night has
  passed.
- Each movement that's listed is a real one.
- Nobody but the harbormaster can look up or list another person's stays or berths, or ask for the
  nights of another person's berth.
- A holder or a visitor who looks up one berth or stay, searches, or has a write refused learns
  nothing about anyone else's stay, except which nights are booked (src/privacy.stet).

**Where the proofs stop:**
- They trust sign-in and the store. They don't cover how a route reads a request or writes its
  reply.
- Two refusals are outside them, and are checked as each change is saved. One is the limit of 10,000
  stays, which can refuse a booking that a search or a plan offered. The other is for a token that
  has just been withdrawn.
- Fit goes by the measurements that were saved. If a correction is refused because the real boat is
  too large, the stay is still confirmed, with the old boat, until someone cancels it.
- "Past" and "to come" go by the marina's date. If the machine's clock runs ahead, a stay can look
  as if it's over, and its berth can then be made too small or handed over.
- They start from an empty marina, so they don't vouch for data that an older release wrote. See
  "Running it for a marina" before you upgrade.
- Times aren't secret. An id shows when it was made, and sorts after the one before. So a visitor
  can tell that somebody booked or was registered in the same millisecond as they did. If the clock
  or the time zone goes back, an id or the marina's date can show when the last such change was.
  Until the clock catches up, ids also show how many bookings and registrations came between them.

These are **only tested**:
- Any other fair request is accepted, a reply shows what was saved, and a bad request gets the right
  refusal. That includes `bad_legs`, and a field that a route doesn't take.
- The right plan wins among those with the fewest legs, and a search reads a measurement as a
  booking does.
- A day's movements leave none out, a berth's list of nights has no other berth's in it, and only
  the harbormaster sees the movements and the list of people.
- Plans, the lists of stays and of nights, and the replies as they're sent give away nothing about
  another visitor's stay, except which nights are booked.
- A corrected stay keeps its place in the lists, and doesn't count again toward the limit.
- Saving the same measurements again also makes the date final.
- Sign-in, time zones and `/healthz` work as described, and stays from before legs are read
  correctly.
- Requests that arrive together take effect one at a time, and what was acknowledged survives a
  crash, a power loss or a full disk.

`stet prove` checks the proofs, and `stet test --scripts` runs the tests. Those run the whole server
in a simulation and compare it with a plain model, and compare plans with the best of every possible
way. They also have the built program plan three years across 1,000 berths in under two seconds, and
run this page's example and its commands for a backup and a restore.
