// The terms that the planner's claims in search.stet use, and the lemmas that prove them. None of
// this runs.
part of state

spec fn State.are_choices_for(self, choices: [Choice], boat: BoatSize, period: Period) -> Bool {
  every name: BerthName {
    every day in period.from..period.until {
      is_free_among(choices, name, day) == @has_room(name, boat, day)
    }
  }
}

// The boat fits this berth, which is free on this night.
spec fn State.has_room(self, name: BerthName, boat: BoatSize, night: Day) -> Bool {
  @berths.row(name) is some(berth)
    and fit.fits(boat, berth.space)
    and @nights.row((name, night)) == some(:free)
}

// The planner's claims are about ways through its choices, and `State.plan`'s are about bookings.
// The way that was found can be booked, and any rival that can be booked is a way.
proof fn ways_are_the_bookable_legs(
  state: State,
  choices: [Choice],
  boat: BoatSize,
  found: [Leg],
  period: Period,
  today: Day,
) {
  require state.are_choices_for(choices, boat, period), period.is_open(today)
  require found.size == 0 or is_way(choices, found, period.from, period.until)
  claim if found.size > 0 { state.can_book(boat, found, today) } by {
    ways_can_be_booked(state, choices, boat, found, period, today)
  }

  claim every rival: Legs {
    if spans(rival, period) and state.can_book(boat, rival, today) {
      is_way(choices, rival, period.from, period.until)
    }
  }
}

proof fn ways_can_be_booked(
  state: State,
  choices: [Choice],
  boat: BoatSize,
  legs: [Leg],
  period: Period,
  today: Day,
) {
  require state.are_choices_for(choices, boat, period), period.is_open(today)
  require is_way(choices, legs, period.from, period.until)
  claim state.can_book(boat, legs, today)

  prove every leg in legs { state.can_book_leg(boat, leg, today) } by {
    prove state.has_room(leg.berth, boat, leg.arrival)
  }
}

spec fn is_free_among(choices: [Choice], name: BerthName, day: Day) -> Bool {
  any choice in choices { choice.name == name and choice.is_free(day) }
}

// These legs spend each night between the two days in a choice that's free.
spec fn is_way(choices: [Choice], legs: [Leg], from: Int, until: Int) -> Bool {
  if legs.size == 0 { return from == until }
  legs.size <= 8
    and legs[0].arrival == from
    and legs[legs.size - 1].departure == until
    and (every at in 1..legs.size {
      legs[at].arrival == legs[at - 1].departure and legs[at].berth != legs[at - 1].berth
    })
    and every leg in legs {
      from <= leg.arrival < leg.departure <= until
        and every day in leg.arrival..leg.departure { is_free_among(choices, leg.berth, day) }
    }
}

// `longer` is `legs`, with a night in this berth first.
spec fn is_one_night_longer(longer: [Leg], legs: [Leg], name: BerthName, day: Day) -> Bool {
  stays = legs.size > 0 and legs[0].berth == name
  added = if stays { 0 } else { 1 }
  longer.size == legs.size + added
    and longer[0].berth == name
    and longer[0].arrival == day
    and longer[0].departure == (if stays { legs[0].departure } else { day + 1 })
    and every at in 1..longer.size { longer[at] == legs[at - added] }
}

// Each way that's been found starts on `day` in its own choice.
spec fn are_ways(choices: [Choice], ways: [Way?], day: Int, until: Int) -> Bool {
  ways.size == choices.size
    and every rank in 0..ways.size { is_way_from(choices, rank, ways[rank], day, until) }
}

spec fn is_way_from(choices: [Choice], rank: Int, way: Way?, day: Int, until: Int) -> Bool {
  if way is some(found) {
    0 <= rank < choices.size
      and found.legs.size > 0
      and found.legs[0].berth == choices[rank].name
      and is_way(choices, found.legs, day, until)
  }
}

// `way` has no more legs than it would by staying, or by moving to the best way.
spec fn keeps_up(way: Way?, staying: Way?, best: Way) -> Bool {
  (if best.legs.size < 8 { has_at_most(way, best.legs.size + 1) })
    and if staying is some(stay) { has_at_most(way, stay.legs.size) }
}

spec fn has_at_most(way: Way?, legs: Int) -> Bool { way is some(found) and found.legs.size <= legs }

// From `day` on, the way that starts in the same berth as `rival` has no more legs than that has
// left.
spec fn match_rival(choices: [Choice], ways: [Way?], rival: [Leg], day: Int) -> Bool {
  every at in 0..rival.size {
    every rank in 0..choices.size {
      if rival[at].arrival <= day < rival[at].departure and choices[rank].name == rival[at].berth {
        rank < ways.size and has_at_most(ways[rank], rival.size - at)
      }
    }
  }
}

spec fn are_distinct(choices: [Choice]) -> Bool {
  every one in 0..choices.size {
    every other in 0..one { choices[one].name != choices[other].name }
  }
}

// A night earlier, the rival is either in the same leg, or about to move to a way that's no better
// than `best`.
proof fn rival_is_still_matched(
  choices: [Choice],
  later_ways: [Way?],
  ways: [Way?],
  best: Way,
  rival: Legs,
  period: Period,
  day: Day,
) {
  require are_distinct(choices), is_way(choices, rival, period.from, period.until)
  require period.from <= day < period.until,
    ways.size == choices.size,
    later_ways.size == choices.size
  require match_rival(choices, later_ways, rival, day + 1)
  require is_way(choices, best.legs, day + 1, period.until)
  require every way in later_ways {
    if way is some(other) { best.legs.size <= other.legs.size }
  }

  require every rank in 0..choices.size {
    if choices[rank].is_free(day) { keeps_up(ways[rank], later_ways[rank], best) }
  }

  claim match_rival(choices, ways, rival, day)
  claim any way in ways { has_at_most(way, rival.size) }

  prove berth_in(rival, day) is not none
  prove every at in 0..rival.size {
    if rival[at].departure == day + 1 { best.legs.size <= rival.size - at - 1 }
  } by {
    if rival[at].departure == day + 1 and at + 1 < rival.size {
      prove is_free_among(choices, rival[at + 1].berth, rival[at + 1].arrival)
    }
  }
}
