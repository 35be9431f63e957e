// Helpers for the tests that run the whole server, on a simulated network, disk and clock.
import json
import time
import server/scenarios { Reply, TestClient, as_user }
import /src/main

const harbormaster_token = "the-harbormasters-test-token"

pub fn with_server(scene: fn()) { with_server_on([], scene) }

// Starts the server on a disk that already has these files, each a path and its bytes.
pub fn with_server_on(files: [(Str, [u8])], scene: fn()) {
  scenarios.run(
    main.main,
    settings: ["HARBORMASTER_TOKEN={harbormaster_token}"],
    files: files,
    scene,
  )
}

pub fn with_token(name: Str, token: Str) -> TestClient {
  as_user(name).with_header("authorization", "Bearer {token}")
}

// Anyone who is signed in. `id` is what the server knows them by.
pub data User { id: Text, client: TestClient }

pub fn harbormaster() -> User {
  User { id: "harbormaster", client: with_token("harbormaster", harbormaster_token) }
}

// The same user, sending one idempotency key with every request.
pub fn User.retrying(self) -> User {
  User { ..self, client: @client.with_header("idempotency-key", "key") }
}

pub fn register(name: Str, role: Str) -> User {
  reply = harbormaster().client
    .post("/people", json.object().put("name", name).put("role", role).finish())
  expect reply.status() == 201
  User { id: reply.text_at("id"), client: as_user(name).with_login(reply) }
}

// A berth's length, width and depth. The defaults are the usual berth.
pub data BerthSize { length: Text = "12", width: Text = "4", depth: Text = "2.5" }

fn BerthSize.json_fields(self) -> Text {
  """
    "length_m":{@length},"width_m":{@width},"depth_m":{@depth}
    """
}

pub fn berth_json(name: Str, holder: User, size: BerthSize = BerthSize {}) -> Text {
  """
    \{"name":"{name}","holder":"{holder.id}",{size.json_fields()}}
    """
}

pub fn add_berth(name: Str, holder: User, size: BerthSize = BerthSize {}) -> Reply {
  harbormaster().client.post("/berths", berth_json(name, holder, size))
}

// Registers a holder, and gives them a berth of the usual size.
pub fn holder_of(berth: Str, name: Str = "hal") -> User {
  holder = register(name, "holder")
  expect add_berth(berth, holder).status() == 201
  holder
}

pub fn remeasure(berth: Str, size: BerthSize) -> Reply {
  harbormaster().client.put("/berths/{berth}/measurements", "\{{size.json_fields()}}")
}

pub fn set_depth(berth: Str, depth: Str) -> Reply { remeasure(berth, BerthSize { depth }) }

pub fn hand_over(berth: Str, to: User) -> Reply {
  harbormaster().client.put("/berths/{berth}/holder", json.object().put("holder", to.id).finish())
}

pub fn set_time_zone(name: Str) -> Reply {
  harbormaster().client.put("/marina", json.object().put("time_zone", name).finish())
}

// A scene starts on 2027-03-01, so `march(1)` is tonight. Days past 31 run on into April.
pub fn march(day: Int) -> time.Date {
  time.Date.of(2027, 3, 1)?.plus_days(day - 1) else panic("that's a date")
}

fn dates_json(from: Int, until: Int) -> Text {
  json.object().put("from", march(from)).put("until", march(until)).finish()
}

pub fn User.release(self, berth: Str, from: Int, until: Int) -> Reply {
  @client.post("/berths/{berth}/release", dates_json(from, until))
}

pub fn User.take_back(self, berth: Str, from: Int, until: Int) -> Reply {
  @client.post("/berths/{berth}/take-back", dates_json(from, until))
}

// A berth's nights from March 1, with "." if one isn't released, "o" if it's free and "X" if it's
// booked. It ends with the last one that's released.
pub fn chart(berth: Str) -> Text {
  reply = harbormaster().client.get("/berths/{berth}/nights?from={march(1)}")
  var marks = ""
  for at in 0..reply.int_at("items.size") {
    while reply.text_at("items.{at}.date") > "{march(marks.size + 1)}" { marks.add(".") }
    marks.add(if reply.text_at("items.{at}.status") == "free" { "o" } else { "X" })
  }

  marks
}

// A boat's length, beam and draft.
pub data Hull { length: Text = "10", beam: Text = "3.4", draft: Text = "1.8" }

pub fn search_query(arrival: Int, departure: Int, hull: Hull = Hull {}) -> Text {
  dates = "arrival={march(arrival)}&departure={march(departure)}"
  "{dates}&length_m={hull.length}&beam_m={hull.beam}&draft_m={hull.draft}"
}

pub fn User.search(self, arrival: Int, departure: Int, hull: Hull = Hull {}) -> Reply {
  @client.get("/vacancies?{search_query(arrival, departure, hull)}")
}

pub fn User.plan(self, arrival: Int, departure: Int, hull: Hull = Hull {}) -> Reply {
  @client.get("/plan?{search_query(arrival, departure, hull)}")
}

// The reply to a request for a plan.
pub fn plan_json(legs: [Stop], nights_without_berth: [Int] = []) -> Text {
  dates = nights_without_berth.map(night => json.encode(march(night)))
  """
    \{"legs":{legs_json(legs)},"nights_without_berth":[{dates.join(",")}]}
    """
}

pub fn boat_json(hull: Hull, name: Str) -> Text {
  """
    \{"name":"{name}","length_m":{hull.length},"beam_m":{hull.beam},"draft_m":{hull.draft}}
    """
}

pub fn booking_json(
  berth: Str,
  arrival: Int,
  departure: Int,
  hull: Hull = Hull {},
  boat_name: Str = "Tern",
) -> Text {
  boat = boat_json(hull, boat_name)
  """
    \{"berth":"{berth}","boat":{boat},"arrival":"{march(arrival)}","departure":"{march(departure)}"}
    """
}

pub fn User.book(self, berth: Str, arrival: Int, departure: Int, hull: Hull = Hull {}) -> Reply {
  @client.post("/stays", booking_json(berth, arrival, departure, hull))
}

// A berth, an arrival and a departure.
pub type Stop = (Text, Int, Int)

// The legs that spend a night in each of these berths, from `first` on.
pub fn legs_of(first: Int, berths: [Text]) -> List<Stop> {
  var legs = List<Stop>()
  for at, berth in berths {
    if at > 0 and berths[at - 1] == berth {
      legs[legs.size - 1].2 += 1
    } else {
      legs.push((berth, first + at, first + at + 1))
    }
  }

  legs
}

// The legs as the server reads and writes them.
pub fn legs_json(legs: [Stop]) -> Text {
  items = legs.map(((berth, from, until)) => {
    json.object()
      .put("berth", berth)
      .put("arrival", march(from))
      .put("departure", march(until))
      .finish()
  })

  "[{items.join(",")}]"
}

pub fn legs_booking_json(legs: [Stop], hull: Hull = Hull {}, boat_name: Str = "Tern") -> Text {
  """
    \{"boat":{boat_json(hull, boat_name)},"legs":{legs_json(legs)}}
    """
}

pub fn User.book_legs(self, legs: [Stop], hull: Hull = Hull {}) -> Reply {
  @client.post("/stays", legs_booking_json(legs, hull))
}

// Gives one holder berth A, which is the deeper, and B, which is the longer. Both are released from
// March 1 until March 15. Returns the holder.
pub fn deep_and_long_berths() -> User {
  hal = register("hal", "holder")
  for (berth, size) in [("A", BerthSize { depth: "3" }), ("B", BerthSize { length: "14" })] {
    expect add_berth(berth, hal, size).status() == 201 and hal.release(berth, 1, 15).status() == 204
  }

  hal
}

// Sets up berths A to E, each with its own holder, and releases these nights. The usual boat is too
// long for E. Returns each berth's holder, under the berth's name.
pub fn five_berths(released: [Stop]) -> Map<Text, User> {
  var holders = Map<Text, User>()
  for (berth, length) in [("A", "11"), ("B", "12"), ("C", "12"), ("D", "16"), ("E", "10")] {
    holders[berth] = register("holder of {berth}", "holder")
    expect add_berth(berth, holders[berth], BerthSize { length }).status() == 201
  }

  for (berth, from, until) in released {
    expect holders[berth].release(berth, from, until).status() == 204
  }

  holders
}

pub const there_and_back: List<Stop> = [("A", 1, 3), ("B", 3, 5), ("A", 5, 8)]

// One night in each of A and B in turn, from March 1.
pub fn to_and_fro(nights: Int) -> List<Stop> {
  List.filled_by(nights, at => (if at % 2 == 0 { "A" } else { "B" }, at + 1, at + 2))
}

pub fn User.correct(self, stay: Str, name: Str, hull: Hull = Hull {}) -> Reply {
  @client.put("/stays/{stay}/boat", boat_json(hull, name))
}

pub fn User.cancel(self, stay: Str) -> Reply { @client.post("/stays/{stay}/cancel", "") }

// That day's movements, as in "A to B" or "null to A".
pub fn movements(day: Int) -> List<Text> {
  reply = harbormaster().client.get("/movements?date={march(day)}")
  List.filled_by(reply.int_at("items.size"), at => {
    "{reply.json_at("items.{at}.from")} to {reply.json_at("items.{at}.to")}".replace(`"`, "")
  })
}

// One field of each item in a list.
pub fn column(reply: Reply, field: Str) -> List<Text> {
  List.filled_by(reply.int_at("items.size"), at => reply.text_at("items.{at}.{field}"))
}

// The status and the code of a refusal, as in "409 not_free".
pub fn refusal(reply: Reply) -> Text { "{reply.status()} {reply.text_at("error")}" }
