// Finds the berths that a boat could book, and the best legs for a stay in several. The terms and
// the lemmas that prove the planner are in plan_proofs.stet.
part of state

// ## Vacancies

// The berths that the boat could book for the whole period, with the most suitable first.
pub fn State.vacancies(
  self,
  viewer: Viewer,
  boat: BoatSize,
  period: Period,
  now: Moment,
) -> List<(BerthName, Berth)> {
  claim succeeds
    == ((viewer.role == Role.visitor.number or viewer.role == Role.harbormaster.number)
      and period.is_open(@today(now)))
  claim if succeeds {
    every item in result {
      @is_vacant(item.0, boat, period) and @berths.row(item.0) == some(item.1)
    }
  }

  claim if succeeds {
    every name: BerthName {
      if @is_vacant(name, boat, period) {
        any item in result { item.0 == name }
      }
    }
  }

  claim if succeeds {
    every at in 1..result.size { is_offered_before(result[at - 1], result[at]) }
  }

  viewer.require_may_search()
  period.require_open(@today(now))
  vacant = @berths.all().to_list().filter(((name, berth)) => {
    fit.misfit(boat, berth.space) is none and @is_free(name, period)
  })

  ranked(vacant)
}

// Berths are offered smallest first, which leaves the large ones for boats that need them. A
// berth's rank is its place in this order.
fn ranked(berths: [(BerthName, Berth)]) -> List<(BerthName, Berth)> {
  berths.sorted_by(((name, berth)) => {
    (berth.space.length, berth.space.width, berth.space.depth, name[..])
  })
}

// The ranking that README.md promises. No berth comes before itself, so none is offered twice.
spec fn is_offered_before(one: (BerthName, Berth), other: (BerthName, Berth)) -> Bool {
  (a, b) = (one.1.space, other.1.space)
  if a.length != b.length { return a.length < b.length }
  if a.width != b.width { return a.width < b.width }
  if a.depth != b.depth { return a.depth < b.depth }
  one.0 < other.0
}

// ## Plans

pub data Plan { legs: List<Leg>, nights_without_berth: List<Day> }

// The best legs that the boat could book for the period, and the nights that have no berth for it.
pub fn State.plan(self, viewer: Viewer, boat: BoatSize, period: Period, now: Moment) -> Plan {
  claim succeeds
    == ((viewer.role == Role.visitor.number or viewer.role == Role.harbormaster.number)
      and period.is_open(@today(now)))

  // A plan can be booked as it's offered, and is for the whole period.
  claim if succeeds and result.legs.size > 0 {
    are_joined(result.legs)
      and spans(result.legs, period)
      and @can_book(boat, result.legs, @today(now))
  }

  // There's a plan whenever any legs could be booked, and none of those would be fewer.
  claim if succeeds {
    every legs: JoinedLegs {
      if spans(legs, period) and @can_book(boat, legs, @today(now)) {
        1 <= result.legs.size <= legs.size
      }
    }
  }

  claim if succeeds {
    every day: Day {
      result.nights_without_berth.has(day)
        == (period.from <= day < period.until
          and every name: BerthName { not @has_room(name, boat, day) })
    }
  }

  viewer.require_may_search()
  period.require_open(@today(now))
  choices = @choices_for(boat, period)
  legs = best_legs(choices, period)
  proof ways_are_the_bookable_legs(self, choices, boat, legs, period, @today(now))
  Plan { legs, nights_without_berth: nights_without_berth(choices, period) }
}

spec fn spans(legs: [Leg], period: Period) -> Bool {
  legs.size > 0 and legs[0].arrival == period.from and legs[legs.size - 1].departure == period.until
}

// ## The planner
// It works back from the last night, and keeps for each berth the best way to spend the rest of the
// stay that starts there.

// A berth that the boat fits, and whether it's free on each night of the stay from `first` on.
data Choice { name: BerthName, length: fit.Meters, first: Day, free: List<Bool> }

fn Choice.is_free(self, day: Day) -> Bool {
  @first <= day < @first + @free.size and @free[day - @first]
}

// It takes half as long to read one berth's nights together as to read every berth on each night.
fn choice_of(nights: Nights, name: BerthName, berth: Berth, period: Period) -> Choice {
  claim result.name == name
  claim every day in period.from..period.until {
    result.is_free(day) == (nights.row((name, day)) == some(:free))
  }

  free = List.filled_by(period.until - period.from, at => {
    nights.get((name, period.from + at)) == some(:free)
  })

  Choice { name, length: berth.space.length, first: period.from, free }
}

// The berths that the boat fits, in a search's order.
fn State.choices_for(self, boat: BoatSize, period: Period) -> List<Choice> {
  claim are_distinct(result) and @are_choices_for(result, boat, period)

  fitting = @berths.all().to_list().filter(((_, berth)) => fit.misfit(boat, berth.space) is none)
  ranked(fitting).map(((name, berth)) => choice_of(@nights, name, berth, period))
}

// A way to spend the nights from some day to the end of the stay. `length` is the sum over those
// nights of the berth's length in centimeters, and `rank` is that of its first berth among the
// choices.
data Way { legs: List<Leg> = [], length: Int = 0, rank: Size = 0 }

fn Way.starts_in(self, name: BerthName) -> Bool { @legs.size > 0 and @legs[0].berth == name }

// How many legs there would be with a night in this berth first.
fn Way.legs_from(self, name: BerthName) -> Int {
  if @starts_in(name) { @legs.size } else { @legs.size + 1 }
}

// Of two ways, the one with the lower score is better. If they start in different berths, that's
// the first night on which they differ, so later nights never have to be compared.
fn Way.score(self) -> (Int, Int, Size) { (@legs.size, @length, @rank) }

// The best way that spends the night of `day` in this berth, if one has few enough legs. From the
// next night on, `best` is the best way of all, and `staying` the best that starts in this berth.
fn way_from(day: Day, choice: Choice, rank: Size, take staying: Way?, best: Way) -> Way? {
  claim if result is some(way) {
    way.legs.size <= max_legs
      and (is_one_night_longer(way.legs, best.legs, choice.name, day)
        or (old staying is some(stay)
          and is_one_night_longer(way.legs, stay.legs, choice.name, day)))
  }

  claim if best.legs.size < max_legs { result is some(way) and way.legs.size <= best.legs.size + 1 }
  claim if old staying is some(stay) and stay.legs.size <= max_legs {
    result is some(way) and way.legs.size <= stay.legs.size
  }

  proved require if staying is some(stay) { stay.starts_in(choice.name) }

  name = choice.name
  var way = if staying is some(stay)
      and stay.score() <= (best.legs_from(name), best.length, best.rank) {
    stay
  } else {
    copy best
  }

  if way.legs_from(name) > max_legs { return none }
  if way.starts_in(name) {
    way.legs[0].arrival = day
  } else {
    way.legs.insert(0, Leg { berth: name, arrival: day, departure: day + 1 })
  }

  way.length += choice.length.units
  way.rank = rank
  way
}

fn best_of(ways: [Way?]) -> Way? {
  proved require every way in ways {
    if way is some(found) { found.legs.size <= max_legs }
  }

  claim if result is not none {
    any way in ways { way == result }
  }

  claim every way in ways {
    if way is some(other) { result is some(best) and best.legs.size <= other.legs.size }
  }

  copy try ways.min_by(way => way?.score() else (max_legs + 1, 0, 0))
}

// Makes each choice's best way start a night earlier, on `day`.
fn step_back(edit ways: List<Way?>, choices: [Choice], best: Way, day: Day, until: ProofOnly<Day>) {
  proved require are_ways(choices, ways, day + 1, until), is_way(choices, best.legs, day + 1, until)
  claim are_ways(choices, ways, day, until)
  claim every rank in 0..choices.size {
    if choices[rank].is_free(day) { keeps_up(ways[rank], (old ways)[rank], best) }
  }

  for rank, choice in choices {
    // The ways that have been stepped back now begin on `day`.
    invariant every done in 0..rank { is_way_from(choices, done, ways[done], day, until) }

    staying = ways[rank].take()
    if choice.is_free(day) { ways[rank] = way_from(day, choice, rank, staying, best) }
  }
}

// Returns no legs if it can't be done. `choices` are in a search's order.
fn best_legs(choices: [Choice], period: Period) -> List<Leg> {
  proved require are_distinct(choices)
  claim result.size == 0 or is_way(choices, result, period.from, period.until)
  claim every rival: Legs {
    if is_way(choices, rival, period.from, period.until) { 1 <= result.size <= rival.size }
  }

  var best = Way {}, ways = List<Way?>.filled(choices.size, none)
  for day in reverse period.from..period.until {
    // Each way that's kept is a real one.
    invariant are_ways(choices, ways, day, period.until)

    // No rival has fewer legs left than the way in its berth.
    invariant every rival: Legs {
      if is_way(choices, rival, period.from, period.until) {
        match_rival(choices, ways, rival, day)
      }
    }

    spec later_ways = ways
    step_back(edit ways, choices, best, day, proof_only(period.until))
    prove every rival: Legs {
      if is_way(choices, rival, period.from, period.until) {
        match_rival(choices, ways, rival, day) and any way in ways { has_at_most(way, rival.size) }
      }
    } by {
      if is_way(choices, rival, period.from, period.until) {
        rival_is_still_matched(choices, later_ways, ways, best, rival, period, day)
      }
    }

    best = best_of(ways) else return []
  }

  best.legs
}

fn nights_without_berth(choices: [Choice], period: Period) -> List<Day> {
  claim every day: Day {
    result.has(day)
      == (period.from <= day < period.until and every choice in choices { not choice.is_free(day) })
  }

  claim every at in 1..result.size { result[at - 1] < result[at] }

  var without = List<Day>()
  for day in period.from..period.until {
    if not choices.any(choice => choice.is_free(day)) { without.push(day) }
  }

  without
}
