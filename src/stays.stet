// The routes by which a skipper books a berth, sees what they've booked, corrects its boat and
// cancels, and by which the harbormaster sees which boats move on a day.
import error
import json { Json }
import time
import server/http { Created, Reply, Request, Response, SignedIn, Staff }
import ./calendar { date_of }
import ./fit { BoatSize, Meters }
import ./paging { Listing, Paging }
import ./routing { Routes }
import ./state { BerthName, Boat, database, Leg, Name, read_legs, Role, Stay, viewer_for }

pub fn add_routes(edit routes: any Routes of Text) {
  routes.add_write("POST /stays", book)
  routes.add_read("GET /stays", list)
  routes.add_read("GET /stays/:id", show)
  routes.add_write("PUT /stays/:id/boat", correct_boat)
  routes.add_write("POST /stays/:id/cancel", cancel)
  routes.add_read("GET /movements", movements)
}

data BoatJson is Json { name: Name, length_m: Meters, beam_m: Meters, draft_m: Meters }

fn boat_json(boat: Boat) -> BoatJson {
  BoatSize { length, beam, draft } = boat.size
  BoatJson { name: boat.name, length_m: length, beam_m: beam, draft_m: draft }
}

fn boat_of(sent: BoatJson) -> Boat {
  BoatJson { name, length_m, beam_m, draft_m } = sent
  Boat { name, size: BoatSize { length: length_m, beam: beam_m, draft: draft_m } }
}

// A stay is cut short if it's canceled after its first night.
type Status = confirmed | canceled | cut_short

fn status_of(stay: Stay) -> Status {
  cancellation = stay.cancellation else return :confirmed
  if cancellation.on <= stay.arrival() { :canceled } else { :cut_short }
}

pub data LegJson { berth: BerthName, arrival: time.Date, departure: time.Date }

pub fn leg_json(leg: Leg) -> LegJson {
  LegJson { berth: leg.berth, arrival: date_of(leg.arrival), departure: date_of(leg.departure) }
}

// `berth` is the first leg's.
data StayView is Json {
  id: Text,
  visitor: Text,
  berth: Text,
  boat: BoatJson,
  arrival: time.Date,
  departure: time.Date,
  legs: List<LegJson>,
  status: Status,
  canceled_on: time.Date?,
  canceled_by: Role?,
}

fn view(id: Str, stay: Stay) -> StayView {
  StayView {
    id,
    visitor: stay.visitor,
    berth: stay.legs[0].berth,
    boat: boat_json(stay.boat),
    arrival: date_of(stay.arrival()),
    departure: date_of(stay.departure()),
    legs: stay.legs.map(leg_json),
    status: status_of(stay),
    canceled_on: stay.cancellation.map(cancellation => date_of(cancellation.on)),
    canceled_by: stay.cancellation?.by,
  }
}

// This has either `legs`, or the three fields of a single leg.
data Booking {
  berth: BerthName?,
  boat: BoatJson,
  arrival: time.Date?,
  departure: time.Date?,
  legs: List<LegJson>?,
}

Booking is Json { null_is_none = false }

fn Booking.asked_legs(self) -> List<LegJson> {
  if @legs is some(legs) {
    error.check(
      @berth is none and @arrival is none and @departure is none,
      "Give either legs, or a berth, an arrival and a departure.",
    )
    return copy legs
  }

  berth = error.check_field("berth", copy @berth, "is needed")
  arrival = error.check_field("arrival", @arrival, "is needed")
  departure = error.check_field("departure", @departure, "is needed")
  [LegJson { berth, arrival, departure }]
}

fn leg_of(sent: LegJson) -> Leg {
  Leg {
    berth: sent.berth,
    arrival: sent.arrival.day_number(),
    departure: sent.departure.day_number(),
  }
}

fn book(caller: SignedIn<Text>, request: Request, booking: Booking) -> Response {
  legs = read_legs(booking.asked_legs().map(leg_of))
  boat = boat_of(booking.boat)
  database.write(request, caller, (state, tx) => {
    (id, stay) = state.book(edit tx, boat, legs)
    Created(view(id, stay)).respond()
  })
}

// An empty `berth` is refused, so that a slip in a script doesn't list every berth's stays.
data Filter { berth: BerthName? }
Filter is http.Query { null_is_none = false }

fn list(
  caller: SignedIn<Text>,
  request: Request,
  filter: Filter,
  paging: Paging,
) -> Listing<StayView> {
  page = database.read(request, state => state.stays_page(viewer_for(caller), filter.berth, paging))
  Listing { items: page.items.map(((id, stay)) => view(id, stay)), next: page.next }
}

fn show(caller: SignedIn<Text>, request: Request, id: Str) -> StayView {
  view(id, database.read(request, state => state.stay(viewer_for(caller), id)))
}

fn correct_boat(caller: SignedIn<Text>, request: Request, id: Str, sent: BoatJson) -> Response {
  boat = boat_of(sent)
  database.write(request, caller, (state, tx) => {
    http.json_of(200, view(id, state.correct_boat(tx, id, boat)))
  })
}

fn cancel(caller: SignedIn<Text>, request: Request, id: Str) -> Response {
  database.write(request, caller, (state, tx) => http.json_of(200, view(id, state.cancel(tx, id))))
}

data MovementView { stay: Text, boat: BoatJson, from: BerthName?, to: BerthName? }
MovementView is Json { writes_null = true }

// The list is for today unless `date` is given. An empty one is refused.
data OnDate { date: time.Date? }
OnDate is http.Query { null_is_none = false }

fn movements(
  staff: Staff<Text>,
  request: Request,
  on: OnDate,
  paging: Paging,
) -> Listing<MovementView> {
  now = Clock.now()
  page = database.read(request, state => {
    state.movements_page(staff, on.date?.day_number() else state.today(now), paging)
  })

  items = page.items.map(moved => MovementView {
    stay: moved.stay,
    boat: boat_json(moved.boat),
    from: moved.from,
    to: moved.to,
  })

  Listing { items, next: page.next }
}
