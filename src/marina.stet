// The routes for what holds throughout the marina.
import json { Json }
import time
import server/http { Request, Response, SignedIn, Staff }
import ./calendar { date_of }
import ./routing { Routes }
import ./state { database, State }

pub fn add_routes(edit routes: any Routes of Text) {
  routes.add_read("GET /marina", show)
  routes.add_write("PUT /marina", configure)
}

data MarinaView is Json { time_zone: Text, today: time.Date }

fn view(state: State, now: Moment) -> MarinaView {
  MarinaView { time_zone: state.time_zone, today: date_of(state.today(now)) }
}

fn show(_: SignedIn<Text>) -> MarinaView { view(database.state(), Clock.now()) }

data MarinaSettings is Json { time_zone: Text }

fn configure(caller: Staff<Text>, request: Request, new: MarinaSettings) -> Response {
  database.write(request, caller, (state, tx) => {
    state.set_time_zone(tx, new.time_zone)
    http.json_of(200, view(state, tx.now))
  })
}
