// Runs the built server as a large marina whose every berth is released for as long as it can be,
// with real sockets, files and signals. Tests of behavior, races and faults are in src/scenes/.
//
// This starts in an empty folder, with the program's path in PROGRAM, a free port in PORT, and its
// address in URL.
import exec
import json { Json }
import settings
import tasks
import time
import web

const berth_count = 1000
const longest_period = 1096
const skipper_count = 50
const harbormaster_token = "the-harbormasters-test-token"

data Registered is Json { id: Text, token: Text }
data Item {}
data Listing is Json { items: List<Item> }
data Leg is Json { berth: Text, arrival: time.Date, departure: time.Date }
data Boat is Json { name: Text = "Tern", length_m: Int = 10, beam_m: Int = 3, draft_m: Int = 2 }
data Booking is Json { boat: Boat, legs: List<Leg> }
data ShownBoat { name: Text }
data Stay is Json { id: Text, boat: ShownBoat, legs: List<Leg> }
data Plan is Json { legs: List<Leg>, nights_without_berth: List<time.Date> }

// Starts the server, and waits until it says that it's ready.
fn start() -> exec.Child {
  program = settings.program("PROGRAM") else panic("PROGRAM isn't set")
  options = exec.Start {
    output: :pipe,
    settings: [exec.EnvVar { name: "HARBORMASTER_TOKEN", value: "the-harbormasters-test-token" }],
    overrides: exec.any_environment(),
  }

  :started(server) = exec.start(program, options) else panic("the server didn't start")
  if Exec.stream(server, :output)?.next() is none { panic("the server didn't start") }
  server
}

fn client(token: Str) -> web.Client {
  url = settings.url("URL") else panic("URL isn't set")
  web.Client { site: web.site(url), auth: web.bearer_from_secret(copy token, url), timeout: 60s }
}

fn register(role: Str) -> Registered {
  body = json.object().put("name", "n".repeat(320)).put("role", role).finish()
  client(harbormaster_token).post_json<Registered>("/people", body)
}

fn add_berth(at: Int, holder: Registered, from: time.Date, until: time.Date) {
  berth = json.object()
    .put("name", "B{at}")
    .put("holder", holder.id)
    .put("length_m", 1000)
    .put("width_m", 1000)
    .put("depth_m", 1000)
  _ = client(harbormaster_token).post("/berths", :json(berth.finish()))
  dates = json.object().put("from", from).put("until", until)
  _ = client(holder.token).post("/berths/B{at}/release", :json(dates.finish()))
}

fn booking_json(take legs: List<Leg>) -> Text { json.encode(Booking { boat: Boat {}, legs }) }

// Asks for the whole period in berth B0, and returns the status.
fn book(visitor: Registered, arrival: time.Date, departure: time.Date) -> Int {
  booking = booking_json([Leg { berth: "B0", arrival, departure }])
  request = web.Request { method: "POST", body: :json(booking) }
  :response(reply) = client(visitor.token).send("/stays", request) else panic("there was no reply")
  reply.status
}

fn count_vacancies(visitor: Registered, arrival: time.Date, departure: time.Date) -> Int {
  client(visitor.token).get_json<Listing>(
    "/vacancies?arrival={arrival}&departure={departure}&length_m=10&beam_m=3&draft_m=2"
  ).items.size
}

// Returns the berth of each leg.
fn plan_in_time(visitor: Registered, arrival: time.Date, departure: time.Date) -> List<Text> {
  started = Clock.now()
  plan = client(visitor.token).get_json<Plan>(
    "/plan?arrival={arrival}&departure={departure}&length_m=10&beam_m=3&draft_m=2"
  )
  took = Clock.now() - started
  if took >= 2s { panic("planning took {took}") }
  plan.legs.map(leg => copy leg.berth)
}

// Books the whole period in berths B1 to B8.
fn book_eight_legs(visitor: Registered, arrival: time.Date, departure: time.Date) -> Stay {
  move =
    List.filled_by(8, at => arrival.plus_days(at * 137) else panic("that's a date")) + [departure]
  legs =
    List.filled_by(8, at => Leg { berth: "B{at + 1}", arrival: move[at], departure: move[at + 1] })
  client(visitor.token).post_json<Stay>("/stays", booking_json(legs))
}

fn correct_to_huge_boat(visitor: Registered, stay: Stay) {
  boat = Boat { name: "n".repeat(320), length_m: 999, beam_m: 999, draft_m: 999 }
  request = web.Request { method: "PUT", body: :json(json.encode(boat)) }
  _ = client(visitor.token).request("/stays/{stay.id}/boat", request)
  shown = client(visitor.token).get_json<Stay>("/stays/{stay.id}")
  if shown.boat.name != boat.name or shown.legs != stay.legs {
    panic("a correction should change the boat, and keep the legs")
  }
}

fn main() {
  var server = start()

  // These start tomorrow, in case midnight passes while this runs.
  today = time.date(Clock.now())
  from = today.plus_days(1) else panic("that's a date")
  until = today.plus_days(longest_period) else panic("that's a date")
  holder = register("holder")
  _ = tasks.map_index(berth_count, max_tasks: 8, at => add_berth(at, holder, from, until))

  skippers = tasks.map_index(skipper_count, _ => register("visitor"))
  statuses = tasks.map_index(skipper_count, at => book(skippers[at], from, until))
  if statuses.count(status => status == 201) != 1
      or statuses.count(status => status == 409) != skipper_count - 1 {
    panic("one booking should succeed and the rest be refused")
  }

  _ = exec.stop(server, :kill, 0s)
  server = start()
  if count_vacancies(skippers[0], from, until) != berth_count - 1 {
    panic("a release or the booking is lost")
  }

  if plan_in_time(skippers[0], from, until) != ["B1"] { panic("the first free berth should do") }
  correct_to_huge_boat(skippers[0], book_eight_legs(skippers[0], from, until))
  if count_vacancies(skippers[0], from, until) != berth_count - 9 { panic("a leg isn't booked") }

  if exec.stop(server, :term, 30s) is not :exited(0) { panic("the server didn't stop cleanly") }
}
