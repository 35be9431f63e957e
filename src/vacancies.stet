// The routes by which a skipper finds a berth, or several to move between.
import json { Json }
import time
import server/http { Request, SignedIn }
import server/verbs { Verbs }
import ./calendar { date_of, Period }
import ./fit { BoatSize, Meters }
import ./state { database, viewer_for }
import ./stays { leg_json, LegJson }

pub fn add_routes(edit router: http.Router<Text>) {
  router.read("GET /vacancies", search)
  router.read("GET /plan", plan)
}

data Search is http.Query {
  arrival: time.Date,
  departure: time.Date,
  length_m: Meters,
  beam_m: Meters,
  draft_m: Meters,
}

fn Search.boat(self) -> BoatSize {
  BoatSize { length: @length_m, beam: @beam_m, draft: @draft_m }
}

// This doesn't say whose berth it is, since that would tell a stranger who is away from home.
data Vacancy { berth: Text, length_m: Meters, width_m: Meters, depth_m: Meters }
data Vacancies is Json { items: List<Vacancy> }

fn search(caller: SignedIn<Text>, request: Request, wanted: Search) -> Vacancies {
  period = Period.between(wanted.arrival, wanted.departure)
  boat = wanted.boat()
  now = Clock.now()
  found = database.read(request, state => state.vacancies(viewer_for(caller), boat, period, now))
  items = found.map(((name, berth)) => Vacancy {
    berth: name,
    length_m: berth.space.length,
    width_m: berth.space.width,
    depth_m: berth.space.depth,
  })

  Vacancies { items }
}

data PlanView is Json { legs: List<LegJson>, nights_without_berth: List<time.Date> }

fn plan(caller: SignedIn<Text>, request: Request, wanted: Search) -> PlanView {
  period = Period.between(wanted.arrival, wanted.departure)
  boat = wanted.boat()
  now = Clock.now()
  found = database.read(request, state => state.plan(viewer_for(caller), boat, period, now))
  PlanView {
    legs: found.legs.map(leg_json),
    nights_without_berth: found.nights_without_berth.map(date_of),
  }
}
