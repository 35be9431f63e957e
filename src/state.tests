// These tests break each rule in rules.stet on purpose. The routes never do, so nothing else would
// notice if a rule were weakened or removed.

const roomy = Space { length: 12, width: 4, depth: 2.5 }
const shallow = Space { ..roomy, depth: 2 }
const tern = Boat { name: "Tern", size: BoatSize { length: 10, beam: 3.4, draft: 1.8 } }

fn in_a1(arrival: Day, departure: Day) -> Leg { Leg { berth: "A1", arrival, departure } }

fn add_stay(edit state: State, id: Str, visitor: Str, legs: Legs, boat: Boat = tern) {
  state.stays.put(id, Stay { visitor, boat, legs })
  set_nights(edit state.nights, legs, 0, :booked(id))
}

// Today is day 0. Hal has released nights 0 to 5 of A1, and Vic has booked nights 1 and 2. Hope
// has released the same nights of B1, and of C1, which is too shallow for Tern.
fn marina() -> State {
  var state = State { closed_before: 0 }
  state.berths.put("A1", Berth { holder: "hal", space: roomy })
  set_nights(edit state.nights, [in_a1(0, 6)], 0, :free)
  add_stay(edit state, "vics", "vic", [in_a1(1, 3)])
  state.berths.put("B1", Berth { holder: "hope", space: roomy })
  state.berths.put("C1", Berth { holder: "hope", space: shallow })
  for day in 0..6 {
    state.nights.put(("B1", day), :free)
    state.nights.put(("C1", day), :free)
  }

  state
}

// Returns the rule that the edit breaks, or "" if it's allowed.
fn broken_rule(
  user: Str,
  role: Role,
  make_edit: fn(edit State),
  today: Day = 0,
  before: State = marina(),
) -> Text {
  var after = copy before, tx = saved_state.fake_tx(user, Moment.epoch() + 24h * today, role.number)
  make_edit(edit after)
  saved_state.run_rules(before, after, edit tx)
  tx.broken_rule?.text() else ""
}

fn change_berth(edit state: State, holder: Str, space: Space) {
  state.berths.put("A1", Berth { holder, space })
}

fn cancel_vics(edit state: State, on: Day) {
  _ = state.stays.update("vics", stay => { stay.cancellation = Cancellation { on, by: :visitor } })
  set_nights(edit state.nights, [in_a1(1, 3)], 0, :free)
}

test "only the harbormaster keeps the time zone, the people and the berths" {
  eve = Person { name: "Eve", role: :holder, token_hash: none }
  expect broken_rule("hal", :holder, state => { state.time_zone = "Europe/Oslo" })
    == "only the harbormaster sets the time zone"
  expect broken_rule("hal", :holder, state => state.people.put("eve", eve))
    == "only the harbormaster registers people and issues tokens"
  expect broken_rule("hal", :holder, state => change_berth(edit state, "hal", Space {
    ..roomy,
    depth: 9,
  })) == "only the harbormaster adds or changes a berth"
}

test "the past is closed by a change that relies on it, and stays as it was" {
  reopened = "a closed night is never reopened, and only past nights are closed"
  expect broken_rule("boss", :harbormaster, state => { state.closed_before = -1 }) == reopened
  expect broken_rule("boss", :harbormaster, state => { state.closed_before = 1 }) == reopened

  left_open = "changing a berth, or a stay that has begun, closes the past"
  expect broken_rule("vic", :visitor, state => cancel_vics(edit state, 2), today: 2) == left_open
  expect broken_rule("vic", :visitor, state => set_draft(edit state, "vics", 1), today: 2)
    == left_open
  expect broken_rule(
    "boss",
    :harbormaster,
    state => change_berth(edit state, "hal", shallow),
    today: 3,
  ) == left_open
  expect broken_rule("boss", :harbormaster, state => {
    change_berth(edit state, "hal", shallow)
    state.closed_before = 3
  }, today: 3) == ""

  expect broken_rule("hal", :holder, state => state.nights.remove(("A1", 0)), today: 1)
    == "a night that's past never changes"
}

test "the past is left open by a change to a stay that hasn't begun" {
  expect broken_rule("vic", :visitor, state => cancel_vics(edit state, 1), today: 1) == ""
  expect broken_rule("vic", :visitor, state => set_draft(edit state, "vics", 1), today: 1) == ""
  expect broken_rule("vic", :visitor, state => {
    set_draft(edit state, "vics", 1)
    state.closed_before = 1
  }, today: 1) == "changing a stay that hasn't begun doesn't close the past"
}

test "only a holder releases nights or takes them back" {
  expect broken_rule("hal", :holder, state => state.nights.put(("A1", 9), :free)) == ""
  expect broken_rule("boss", :harbormaster, state => state.nights.put(("A1", 9), :free))
    == "only a berth's holder releases its nights"
  expect broken_rule("hal", :holder, state => state.nights.remove(("A1", 5))) == ""
  expect broken_rule("hope", :holder, state => state.nights.remove(("A1", 5)))
    == "only a berth's holder takes back its nights, unless it changes hands"
  expect broken_rule("boss", :harbormaster, state => change_berth(edit state, "hope", roomy))
    == "a new holder inherits no released nights"
}

test "a new stay is the visitor's own, fits, and takes free nights" {
  expect broken_rule("val", :visitor, state => add_stay(edit state, "new", "val", [in_a1(3, 6)]))
    == ""
  expect broken_rule("vic", :visitor, state => add_stay(edit state, "new", "val", [in_a1(3, 6)]))
    == "a visitor books only for themselves"

  deep = Boat { ..tern, size: BoatSize { ..tern.size, draft: 2.21 } }
  expect broken_rule(
    "val",
    :visitor,
    state => add_stay(edit state, "new", "val", [in_a1(3, 6)], deep),
  ) == "a boat is only confirmed in a berth that it fits"
  expect broken_rule("val", :visitor, state => add_stay(edit state, "new", "val", [in_a1(2, 4)]))
    == "a new stay takes nights that were released and free"
  expect broken_rule("val", :visitor, state => {
    add_stay(edit state, "new", "val", [in_a1(3, 6)])
    state.nights.put(("A1", 5), :free)
  }) == "a new stay takes nights that were released and free"
}

fn a1_then(berth: BerthName) -> Legs { [in_a1(3, 4), Leg { berth, arrival: 4, departure: 6 }] }

test "every leg of a new stay fits, and takes free nights" {
  expect broken_rule("val", :visitor, state => add_stay(edit state, "new", "val", a1_then("B1")))
    == ""
  expect broken_rule("val", :visitor, state => add_stay(edit state, "new", "val", a1_then("C1")))
    == "a boat is only confirmed in a berth that it fits"
  expect broken_rule("val", :visitor, state => {
    add_stay(edit state, "new", "val", a1_then("B1"))
    state.nights.put(("B1", 5), :free)
  }) == "a new stay takes nights that were released and free"
}

test "a confirmed visitor isn't put out" {
  evicted = "a night stays booked while its stay holds it"
  expect broken_rule("hal", :holder, state => state.nights.remove(("A1", 2))) == evicted
  expect broken_rule("hal", :holder, state => state.nights.put(("A1", 1), :free)) == evicted

  too_small = "a berth is never removed, or made too small for a confirmed boat"
  expect broken_rule("boss", :harbormaster, state => change_berth(edit state, "hal", shallow))
    == too_small
  expect broken_rule("boss", :harbormaster, state => {
    state.berths.clear()
    state.nights.clear()
    state.stays.clear()
  }) == too_small
}

test "a confirmed visitor isn't put out of a later leg" {
  var before = marina()
  add_stay(edit before, "vals", "val", a1_then("B1"))
  expect broken_rule("hope", :holder, state => state.nights.remove(("B1", 3)), before: before) == ""
  expect broken_rule("hope", :holder, state => state.nights.remove(("B1", 4)), before: before)
    == "a night stays booked while its stay holds it"
  expect broken_rule(
    "boss",
    :harbormaster,
    state => state.berths.put("B1", Berth { holder: "hope", space: shallow }),
    before: before,
  ) == "a berth is never removed, or made too small for a confirmed boat"
}

test "a stay is only canceled by its visitor or the harbormaster, and from today" {
  changed =
    "a stay only changes when its visitor or the harbormaster cancels it or corrects its boat"
  expect broken_rule("vic", :visitor, state => cancel_vics(edit state, 0)) == ""
  expect broken_rule("boss", :harbormaster, state => cancel_vics(edit state, 0)) == ""
  expect broken_rule("hal", :holder, state => cancel_vics(edit state, 0)) == changed
  expect broken_rule("vic", :visitor, state => cancel_vics(edit state, -1)) == changed
  expect broken_rule("vic", :visitor, state => state.stays.remove("vics")) == changed
  expect broken_rule("vic", :visitor, state => add_stay(edit state, "vics", "vic", [in_a1(1, 4)]))
    == changed
}

fn set_draft(edit state: State, id: Str, draft: fit.Meters) {
  _ = state.stays.update(id, stay => { stay.boat.size.draft = draft })
}

test "only its visitor or the harbormaster corrects a stay's boat, and nothing else changes with it" {
  changed =
    "a stay only changes when its visitor or the harbormaster cancels it or corrects its boat"
  expect broken_rule("vic", :visitor, state => set_draft(edit state, "vics", 1)) == ""
  expect broken_rule("boss", :harbormaster, state => set_draft(edit state, "vics", 1)) == ""
  expect broken_rule("val", :visitor, state => set_draft(edit state, "vics", 1)) == changed
  expect broken_rule("hal", :holder, state => set_draft(edit state, "vics", 1)) == changed
  expect broken_rule("vic", :visitor, state => {
    add_stay(edit state, "vics", "vic", [Leg { berth: "B1", arrival: 1, departure: 3 }])
    set_draft(edit state, "vics", 1)
  }) == changed

  expect broken_rule("vic", :visitor, state => {
    cancel_vics(edit state, 0)
    set_draft(edit state, "vics", 1)
  }) == changed

  expect broken_rule("vic", :visitor, state => {
    state.nights.put(("A1", 2), :free)
    set_draft(edit state, "vics", 1)
  }) == "a night stays booked while its stay holds it"

  // A stay that's over or canceled keeps its boat.
  expect broken_rule("vic", :visitor, state => {
    set_draft(edit state, "vics", 1)
    state.closed_before = 3
  }, today: 3) == changed

  var canceled = marina()
  cancel_vics(edit canceled, 0)
  expect broken_rule("vic", :visitor, state => set_draft(edit state, "vics", 1), before: canceled)
    == changed
}

test "a corrected boat fits every leg that has a night to come" {
  var before = marina()
  shoal = Boat { ..tern, size: BoatSize { ..tern.size, draft: 1 } }
  legs: Legs = [in_a1(3, 4), Leg { berth: "C1", arrival: 4, departure: 5 }, in_a1(5, 6)]
  add_stay(edit before, "vals", "val", legs, shoal)
  aground = "a corrected boat fits each berth in which it has a night to come"
  cases: List<(Day, fit.Meters, Text)> = [
    (0, 1.7, ""),
    (0, 1.71, aground),
    (4, 1.71, aground),
    (5, 2.2, ""),
    (5, 2.21, aground),
  ]
  for (today, draft, expected) in cases {
    expect broken_rule("val", :visitor, state => {
      set_draft(edit state, "vals", draft)
      state.closed_before = today
    }, today, before) == expected
  }
}

test "a visitor has at most 10,000 stays" {
  var state = marina(), tx = saved_state.fake_tx("vic", Moment.epoch(), Role.visitor.number)
  for at in 2..10_000 {
    canceled = Stay {
      visitor: "vic",
      boat: tern,
      legs: [in_a1(0, 1)],
      cancellation: Cancellation { on: 0, by: :visitor },
    }

    state.stays.put("{at}", canceled)
  }

  for (night, expected) in [(3, ""), (4, "You have made too many bookings.")] {
    before = copy state
    _ = state.book(edit tx, tern, [in_a1(night, night + 1)])
    saved_state.run_rules(before, state, edit tx)
    expect (tx.broken_rule?.text() else "") == expected

    // A correction doesn't count as another stay.
    expect broken_rule("vic", :visitor, full => set_draft(edit full, "vics", 1), before: state)
      == ""
  }
}
