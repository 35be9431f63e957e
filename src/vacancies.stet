// The route by which a skipper finds a berth.
import json { Json }
import time
import server/http { Request, SignedIn }
import server/verbs { Verbs }
import ./calendar { Period }
import ./fit { BoatSize, Meters }
import ./state { database, viewer_for }

pub fn add_routes(edit router: http.Router<Text>) { router.read("GET /vacancies", search) }

data Search is http.Query {
  arrival: time.Date,
  departure: time.Date,
  length_m: Meters,
  beam_m: Meters,
  draft_m: Meters,
}

// This doesn't say whose berth it is, since that would tell a stranger who is away from home.
data Vacancy { berth: Text, length_m: Meters, width_m: Meters, depth_m: Meters }
data Vacancies is Json { items: List<Vacancy> }

fn search(caller: SignedIn<Text>, request: Request, wanted: Search) -> Vacancies {
  period = Period.between(wanted.arrival, wanted.departure)
  boat = BoatSize { length: wanted.length_m, beam: wanted.beam_m, draft: wanted.draft_m }
  now = Clock.now()
  found = database.read(request, state => state.vacancies(viewer_for(caller), boat, period, now))
  items = found.map(((name, berth)) => Vacancy {
    berth: name,
    length_m: berth.space.length,
    width_m: berth.space.width,
    depth_m: berth.space.depth,
  })

  Vacancies { items }
}
