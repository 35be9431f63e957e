// The routes by which a holder releases their berth's nights, and takes them back.
import json { Json }
import time
import server/http { Request, Response, SignedIn }
import ./calendar { date_of, Period }
import ./paging { Listing, Paging }
import ./routing { Routes }
import ./state { BerthName, database, NightStatus, viewer_for }

pub fn add_routes(edit routes: any Routes of Text) {
  routes.add_write("POST /berths/:name/release", release)
  routes.add_write("POST /berths/:name/take-back", take_back)
  routes.add_read("GET /berths/:name/nights", list)
}

// The night of `from` is included, and that of `until` isn't.
data Dates is Json { from: time.Date, until: time.Date }

fn release(caller: SignedIn<Text>, request: Request, name: BerthName, dates: Dates) -> Response {
  period = Period.between(dates.from, dates.until)
  database.write(request, caller, (state, tx) => {
    state.release(tx, name, period)
    http.empty(204)
  })
}

fn take_back(caller: SignedIn<Text>, request: Request, name: BerthName, dates: Dates) -> Response {
  period = Period.between(dates.from, dates.until)
  database.write(request, caller, (state, tx) => {
    state.take_back(tx, name, period)
    http.empty(204)
  })
}

data NightView is Json { date: time.Date, status: NightStatus }

// The list starts from today unless `from` is given. An empty one is refused.
data Since { from: time.Date? }
Since is http.Query { null_is_none = false }

fn list(
  caller: SignedIn<Text>,
  request: Request,
  name: BerthName,
  since: Since,
  paging: Paging,
) -> Listing<NightView> {
  now = Clock.now()
  page = database.read(request, state => {
    first = since.from?.day_number() else state.today(now)
    state.nights_page(viewer_for(caller), name, first, paging)
  })

  items = page.items.map(((day, status)) => NightView { date: date_of(day), status })
  Listing { items, next: page.next }
}
