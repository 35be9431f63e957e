// The routes by which a skipper finds a berth, or several to move between.
import json { Json }
import time
import server/http { Request, SignedIn }
import ./calendar { date_of, Period }
import ./fit { BoatSize, Length, Meters }
import ./routing { Routes }
import ./state { database, viewer_for }
import ./stays { leg_json, LegJson }

pub fn add_routes(edit routes: any Routes of Text) {
  routes.add_read("GET /vacancies", search)
  routes.add_read("GET /plan", plan)
}

// A query would refuse a plain Length of 11.500 for having three decimals. This goes by the value,
// as a body does.
data QueryLength { meters: Length }

QueryLength is Shown, FromText {
  misfit = "must be a number with no fraction of a centimeter"
  fn text(self) -> Text { @meters.text() }
  fn read(text: Str) -> QueryLength? { QueryLength { meters: try Length.read(text) } }
}

type QueryMeters = QueryLength where 0.01 <= it.meters <= 1000, "must be 0.01 to 1000"

data Search is http.Query {
  arrival: time.Date,
  departure: time.Date,
  length_m: QueryMeters,
  beam_m: QueryMeters,
  draft_m: QueryMeters,
}

fn Search.boat(self) -> BoatSize {
  BoatSize { length: @length_m.meters, beam: @beam_m.meters, draft: @draft_m.meters }
}

// This doesn't say whose berth it is, since that would tell a stranger who is away from home.
data Vacancy { berth: Text, length_m: Meters, width_m: Meters, depth_m: Meters }
data Vacancies is Json { items: List<Vacancy> }

fn search(caller: SignedIn<Text>, request: Request, wanted: Search) -> Vacancies {
  period = Period.between(wanted.arrival, wanted.departure)
  boat = wanted.boat()
  now = Clock.now()
  found = database.read(request, state => state.vacancies(viewer_for(caller), boat, period, now))
  items = found.map(((name, berth)) => Vacancy {
    berth: name,
    length_m: berth.space.length,
    width_m: berth.space.width,
    depth_m: berth.space.depth,
  })

  Vacancies { items }
}

data PlanView is Json { legs: List<LegJson>, nights_without_berth: List<time.Date> }

fn plan(caller: SignedIn<Text>, request: Request, wanted: Search) -> PlanView {
  period = Period.between(wanted.arrival, wanted.departure)
  boat = wanted.boat()
  now = Clock.now()
  found = database.read(request, state => state.plan(viewer_for(caller), boat, period, now))
  PlanView {
    legs: found.legs.map(leg_json),
    nights_without_berth: found.nights_without_berth.map(date_of),
  }
}
