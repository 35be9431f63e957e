// The legs of a stay, which say where its boat is on each night.
part of state

// The night of `arrival` is included, and that of `departure` isn't.
pub data Leg { berth: BerthName, arrival: Day, departure: Day }

fn Leg.has(self, night: Int) -> Bool { @arrival <= night < @departure }

fn Leg.period(self) -> Period {
  require @arrival < @departure

  Period { from: @arrival, until: @departure }
}

fn Leg.require_nights(self) -> Period {
  claim succeeds == (@arrival < @departure)
  claim if succeeds { result == @period() }

  Period.between(calendar.date_of(@arrival), calendar.date_of(@departure))
}

const max_legs = 8

// Whether these could be the legs of one stay, if each has a night.
fn are_joined(legs: [Leg]) -> Bool {
  1 <= legs.size <= max_legs and every at in 1..legs.size {
    legs[at].arrival == legs[at - 1].departure and legs[at].berth != legs[at - 1].berth
  }
}

pub type JoinedLegs = List<Leg> where are_joined(it)

pub type Legs = JoinedLegs where it.all(leg => leg.arrival < leg.departure)

// Makes the refusals that come before `wrong_role`: the legs have to join, and the first has to
// have a night, like the dates of any request. A later leg's dates wait for their turn in
// `State.book`, since the refusal of an earlier leg comes first.
pub fn read_legs(take asked: List<Leg>) -> JoinedLegs {
  legs = JoinedLegs.of(asked) else fail error.bad_request(
    "Give 1 to 8 legs. Each must begin when the one before ends, in a different berth.",
    code: "bad_legs",
  )

  _ = legs[0].require_nights()
  legs
}

// The berth that the legs have on this night, if any.
fn berth_in(legs: Legs, night: Int) -> BerthName? {
  // There's one for each night from the first arrival to the last departure, and no leg has
  // another.
  claim (result is not none) == (legs[0].arrival <= night < legs[legs.size - 1].departure)
  claim every leg in legs {
    if leg.arrival <= night < leg.departure { result == some(leg.berth) }
  }

  claim if result is some(name) {
    any leg in legs { leg.berth == name and leg.arrival <= night < leg.departure }
  }

  for leg in legs {
    if leg.has(night) { return leg.berth }
  }

  none
}
