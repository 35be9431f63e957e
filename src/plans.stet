// Finds the best legs for a stay. It works back from the last night, and keeps for each berth the
// best way to spend the rest of the stay that starts there.
part of state

pub data Plan { legs: List<Leg>, nights_without_berth: List<Day> }

// A berth that the boat fits, and whether it's free on each night of the stay from `first` on.
data Choice { name: BerthName, length: fit.Meters, first: Day, free: List<Bool> }

fn Choice.is_free(self, day: Day) -> Bool {
  @first <= day < @first + @free.size and @free[day - @first]
}

// It takes half as long to read one berth's nights together as to read every berth on each night.
fn choice_of(nights: Nights, name: BerthName, berth: Berth, period: Period) -> Choice {
  claim result.name == name
  claim every day in period.from..period.until {
    result.is_free(day) == (nights.row((name, day)) == some(:free))
  }

  free = List.filled_by(period.until - period.from, at => {
    nights.get((name, period.from + at)) == some(:free)
  })

  Choice { name, length: berth.space.length, first: period.from, free }
}

// The berths that the boat fits, in a search's order.
fn State.choices_for(self, boat: BoatSize, period: Period) -> List<Choice> {
  claim are_distinct(result) and @are_choices_for(result, boat, period)

  fitting = @berths.all().to_list().filter(((_, berth)) => fit.misfit(boat, berth.space) is none)
  ranked(fitting).map(((name, berth)) => choice_of(@nights, name, berth, period))
}

spec fn State.are_choices_for(self, choices: [Choice], boat: BoatSize, period: Period) -> Bool {
  every name: BerthName {
    every day in period.from..period.until {
      is_free_among(choices, name, day) == @has_room(name, boat, day)
    }
  }
}

// The boat fits this berth, which is free on this night.
spec fn State.has_room(self, name: BerthName, boat: BoatSize, night: Day) -> Bool {
  @berths.row(name) is some(berth)
    and fit.fits(boat, berth.space)
    and @nights.row((name, night)) == some(:free)
}

proof fn ways_can_be_booked(
  state: State,
  choices: [Choice],
  boat: BoatSize,
  legs: [Leg],
  period: Period,
  today: Day,
) {
  require state.are_choices_for(choices, boat, period), period.is_open(today)
  require is_way(choices, legs, period.from, period.until)
  claim state.can_book(boat, legs, today)

  prove every leg in legs { state.can_book_leg(boat, leg, today) } by {
    prove state.has_room(leg.berth, boat, leg.arrival)
    prove every day in leg.arrival..leg.departure { state.has_room(leg.berth, boat, day) }
  }
}

proof fn bookable_legs_are_a_way(
  state: State,
  choices: [Choice],
  boat: BoatSize,
  legs: Legs,
  period: Period,
  today: Day,
) {
  require state.are_choices_for(choices, boat, period)
  require spans(legs, period), state.can_book(boat, legs, today)
  claim is_way(choices, legs, period.from, period.until)

  prove every leg in legs { period.from <= leg.arrival and leg.departure <= period.until } by {
    prove berth_in(legs, leg.arrival) is not none and berth_in(legs, leg.departure - 1) is not none
  }
}

spec fn is_free_among(choices: [Choice], name: BerthName, day: Day) -> Bool {
  any choice in choices { choice.name == name and choice.is_free(day) }
}

// These legs spend each night between the two days in a choice that's free.
spec fn is_way(choices: [Choice], legs: [Leg], from: Int, until: Int) -> Bool {
  if legs.size == 0 { return from == until }
  legs.size <= 8
    and legs[0].arrival == from
    and legs[legs.size - 1].departure == until
    and (every at in 1..legs.size {
      legs[at].arrival == legs[at - 1].departure and legs[at].berth != legs[at - 1].berth
    })
    and every leg in legs {
      from <= leg.arrival < leg.departure <= until
        and every day in leg.arrival..leg.departure { is_free_among(choices, leg.berth, day) }
    }
}

// A way to spend the nights from some day to the end of the stay. `length` is the sum over those
// nights of the berth's length in centimeters, and `rank` is where a search puts its first berth.
data Way { legs: List<Leg> = [], length: Int = 0, rank: Size = 0 }

fn Way.starts_in(self, name: BerthName) -> Bool { @legs.size > 0 and @legs[0].berth == name }

// How many legs there would be with a night in this berth first.
fn Way.legs_from(self, name: BerthName) -> Int {
  if @starts_in(name) { @legs.size } else { @legs.size + 1 }
}

// Of two ways, the one with the lower score is better. If they start in different berths, that's
// the first night on which they differ, so later nights never have to be compared.
fn Way.score(self) -> (Int, Int, Size) { (@legs.size, @length, @rank) }

// The best way that spends the night of `day` in this berth, if one has few enough legs. From the
// next night on, `best` is the best way of all, and `staying` the best that starts in this berth.
fn way_from(day: Day, choice: Choice, rank: Size, take staying: Way?, best: Way) -> Way? {
  claim if result is some(way) {
    way.legs.size <= max_legs
      and (is_one_night_longer(way.legs, best.legs, choice.name, day)
        or (old staying is some(stay)
          and is_one_night_longer(way.legs, stay.legs, choice.name, day)))
  }

  claim if best.legs.size < max_legs { result is some(way) and way.legs.size <= best.legs.size + 1 }
  claim if old staying is some(stay) and stay.legs.size <= max_legs {
    result is some(way) and way.legs.size <= stay.legs.size
  }

  proved require if staying is some(stay) { stay.starts_in(choice.name) }

  name = choice.name
  var way = if staying is some(stay)
      and stay.score() <= (best.legs_from(name), best.length, best.rank) {
    stay
  } else {
    copy best
  }

  if way.legs_from(name) > max_legs { return none }
  if way.starts_in(name) {
    way.legs[0].arrival = day
  } else {
    way.legs.insert(0, Leg { berth: name, arrival: day, departure: day + 1 })
  }

  way.length += choice.length.units
  way.rank = rank
  way
}

// `longer` is `legs`, with a night in this berth first.
spec fn is_one_night_longer(longer: [Leg], legs: [Leg], name: BerthName, day: Day) -> Bool {
  stays = legs.size > 0 and legs[0].berth == name
  added = if stays { 0 } else { 1 }
  longer.size == legs.size + added
    and longer[0].berth == name
    and longer[0].arrival == day
    and longer[0].departure == (if stays { legs[0].departure } else { day + 1 })
    and every at in 1..longer.size { longer[at] == legs[at - added] }
}

proof fn longer_way_is_a_way(
  choices: [Choice],
  longer: [Leg],
  legs: [Leg],
  name: BerthName,
  day: Day,
  until: Int,
) {
  require is_way(choices, legs, day + 1, until), is_free_among(choices, name, day)
  require is_one_night_longer(longer, legs, name, day), longer.size <= 8
  claim is_way(choices, longer, day, until)
}

fn best_of(ways: [Way?]) -> Way? {
  proved require every way in ways {
    if way is some(found) { found.legs.size <= max_legs }
  }

  claim if result is not none {
    any way in ways { way == result }
  }

  claim every way in ways {
    if way is some(other) { result is some(best) and best.legs.size <= other.legs.size }
  }

  copy try ways.min_by(way => way?.score() else (max_legs + 1, 0, 0))
}

// Each way that's been found starts on `day` in its own choice.
spec fn are_ways(choices: [Choice], ways: [Way?], day: Int, until: Int) -> Bool {
  ways.size == choices.size
    and every rank in 0..ways.size { is_way_from(choices, rank, ways[rank], day, until) }
}

spec fn is_way_from(choices: [Choice], rank: Int, way: Way?, day: Int, until: Int) -> Bool {
  if way is some(found) {
    0 <= rank < choices.size
      and found.legs.size > 0
      and found.legs[0].berth == choices[rank].name
      and is_way(choices, found.legs, day, until)
  }
}

// Makes each choice's best way start a night earlier, on `day`.
fn step_back(edit ways: List<Way?>, choices: [Choice], best: Way, day: Day, until: ProofOnly<Day>) {
  proved require are_ways(choices, ways, day + 1, until), is_way(choices, best.legs, day + 1, until)
  claim are_ways(choices, ways, day, until)
  claim every rank in 0..choices.size {
    if choices[rank].is_free(day) { keeps_up(ways[rank], (old ways)[rank], best) }
  }

  for rank, choice in choices {
    invariant ways.size == choices.size
    invariant every later in rank..ways.size { ways[later] == (old ways)[later] }
    invariant every done in 0..rank { is_way_from(choices, done, ways[done], day, until) }
    invariant every done in 0..rank {
      if choices[done].is_free(day) { keeps_up(ways[done], (old ways)[done], best) }
    }

    staying = ways[rank].take()
    if choice.is_free(day) { ways[rank] = way_from(day, choice, rank, staying, best) }
    prove is_way_from(choices, rank, ways[rank], day, until) by {
      if ways[rank] is some(way) {
        if is_one_night_longer(way.legs, best.legs, choice.name, day) {
          longer_way_is_a_way(choices, way.legs, best.legs, choice.name, day, until)
        } else if (old ways)[rank] is some(stay) {
          longer_way_is_a_way(choices, way.legs, stay.legs, choice.name, day, until)
        }
      }
    }
  }
}

spec fn keeps_up(way: Way?, staying: Way?, best: Way) -> Bool {
  (if best.legs.size < 8 { has_at_most(way, best.legs.size + 1) })
    and if staying is some(stay) { has_at_most(way, stay.legs.size) }
}

spec fn has_at_most(way: Way?, legs: Int) -> Bool { way is some(found) and found.legs.size <= legs }

// From `day` on, the way that starts in the same berth as `rival` has no more legs than that has
// left.
spec fn match_rival(choices: [Choice], ways: [Way?], rival: [Leg], day: Int) -> Bool {
  every at in 0..rival.size {
    every rank in 0..choices.size {
      if rival[at].arrival <= day < rival[at].departure and choices[rank].name == rival[at].berth {
        rank < ways.size and has_at_most(ways[rank], rival.size - at)
      }
    }
  }
}

spec fn are_distinct(choices: [Choice]) -> Bool {
  every one in 0..choices.size {
    every other in 0..one { choices[one].name != choices[other].name }
  }
}

// Returns no legs if it can't be done. `choices` are in a search's order.
fn best_legs(choices: [Choice], period: Period) -> List<Leg> {
  proved require are_distinct(choices)
  claim result.size == 0 or is_way(choices, result, period.from, period.until)
  claim every rival: Legs {
    if is_way(choices, rival, period.from, period.until) { 1 <= result.size <= rival.size }
  }

  var best = Way {}, ways = List<Way?>.filled(choices.size, none)
  for day in reverse period.from..period.until {
    invariant are_ways(choices, ways, day, period.until)
    invariant is_way(choices, best.legs, day, period.until)
    invariant every way in ways {
      if way is some(other) { best.legs.size <= other.legs.size }
    }

    invariant every rival: Legs {
      if is_way(choices, rival, period.from, period.until) {
        match_rival(choices, ways, rival, day)
      }
    }

    spec later_ways = ways
    step_back(edit ways, choices, best, day, proof_only(period.until))
    prove every rival: Legs {
      if is_way(choices, rival, period.from, period.until) {
        match_rival(choices, ways, rival, day) and any way in ways { has_at_most(way, rival.size) }
      }
    } by {
      if is_way(choices, rival, period.from, period.until) {
        rival_is_still_matched(choices, later_ways, ways, best, rival, period, day)
      }
    }

    best = best_of(ways) else return []
  }

  best.legs
}

proof fn rival_is_still_matched(
  choices: [Choice],
  later_ways: [Way?],
  ways: [Way?],
  best: Way,
  rival: Legs,
  period: Period,
  day: Day,
) {
  require are_distinct(choices), is_way(choices, rival, period.from, period.until)
  require period.from <= day < period.until,
    ways.size == choices.size,
    later_ways.size == choices.size
  require match_rival(choices, later_ways, rival, day + 1)
  require is_way(choices, best.legs, day + 1, period.until)
  require every way in later_ways {
    if way is some(other) { best.legs.size <= other.legs.size }
  }

  require every rank in 0..choices.size {
    if choices[rank].is_free(day) { keeps_up(ways[rank], later_ways[rank], best) }
  }

  claim match_rival(choices, ways, rival, day)
  claim any way in ways { has_at_most(way, rival.size) }

  prove berth_in(rival, day) is not none
  prove every at in 0..rival.size {
    if rival[at].departure == day + 1 { best.legs.size <= rival.size - at - 1 }
  } by {
    if rival[at].departure == day + 1 and at + 1 < rival.size {
      prove is_free_among(choices, rival[at + 1].berth, rival[at + 1].arrival)
    }
  }
}

fn nights_without_berth(choices: [Choice], period: Period) -> List<Day> {
  claim every day: Day {
    result.has(day)
      == (period.from <= day < period.until and every choice in choices { not choice.is_free(day) })
  }

  claim every at in 1..result.size { result[at - 1] < result[at] }

  var without = List<Day>()
  for day in period.from..period.until {
    invariant every other: Day {
      without.has(other)
        == (period.from <= other < day and every choice in choices { not choice.is_free(other) })
    }

    invariant every at in 1..without.size { without[at - 1] < without[at] }
    invariant every earlier in without { earlier < day }

    if not choices.any(choice => choice.is_free(day)) { without.push(day) }
  }

  without
}
