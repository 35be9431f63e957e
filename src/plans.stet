// Finds the best legs for a stay. It works back from the last night, and keeps for each berth the
// best way to spend the rest of the stay that starts there.
part of state

pub data Plan { legs: List<Leg>, nights_without_berth: List<Day> }

// A berth that the boat fits, and whether it's free on each night of the stay from `first` on.
data Choice { name: BerthName, length: fit.Meters, first: Day, free: List<Bool> }

fn Choice.is_free(self, day: Day) -> Bool {
  @first <= day < @first + @free.size and @free[day - @first]
}

// It takes half as long to read one berth's nights together as to read every berth on each night.
fn choice_of(nights: Nights, name: BerthName, berth: Berth, period: Period) -> Choice {
  free = List.filled_by(period.until - period.from, at => {
    nights.get((name, period.from + at)) == some(:free)
  })

  Choice { name, length: berth.space.length, first: period.from, free }
}

// A way to spend the nights from some day to the end of the stay. `length` is the sum over those
// nights of the berth's length in centimeters, and `rank` is where a search puts its first berth.
data Way { legs: List<Leg> = [], length: Int = 0, rank: Size = 0 }

fn Way.starts_in(self, name: BerthName) -> Bool { @legs.size > 0 and @legs[0].berth == name }

// How many legs there would be with a night in this berth first.
fn Way.legs_from(self, name: BerthName) -> Int {
  if @starts_in(name) { @legs.size } else { @legs.size + 1 }
}

// Of two ways, the one with the lower score is better. If they start in different berths, that's
// the first night on which they differ, so later nights never have to be compared.
fn Way.score(self) -> (Int, Int, Size) { (@legs.size, @length, @rank) }

// The best way that spends the night of `day` in this berth, if one has few enough legs. From the
// next night on, `best` is the best way of all, and `staying` the best that starts in this berth.
fn way_from(day: Day, choice: Choice, rank: Size, take staying: Way?, best: Way) -> Way? {
  name = choice.name
  var way = if staying is some(stay)
      and stay.score() <= (best.legs_from(name), best.length, best.rank) {
    stay
  } else {
    copy best
  }

  if way.legs_from(name) > max_legs { return none }
  if way.starts_in(name) {
    way.legs[0].arrival = day
  } else {
    way.legs.insert(0, Leg { berth: name, arrival: day, departure: day + 1 })
  }

  way.length += choice.length.units
  way.rank = rank
  way
}

fn best_of(ways: [Way?]) -> Way? {
  copy try ways.min_by(way => way?.score() else (max_legs + 1, 0, 0))
}

// Returns no legs if it can't be done. `choices` are in a search's order.
fn best_legs(choices: [Choice], period: Period) -> List<Leg> {
  var best = Way {}, ways = List<Way?>.filled(choices.size, none)
  for day in reverse period.from..period.until {
    for rank, choice in choices {
      staying = ways[rank].take()
      if choice.is_free(day) { ways[rank] = way_from(day, choice, rank, staying, best) }
    }

    best = best_of(ways) else return []
  }

  best.legs
}

fn nights_without_berth(choices: [Choice], period: Period) -> List<Day> {
  var without = List<Day>()
  for day in period.from..period.until {
    if not choices.any(choice => choice.is_free(day)) { without.push(day) }
  }

  without
}
