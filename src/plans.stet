// Finds the best legs for a stay. It works back from the last night, and keeps for each berth the
// best way to spend the rest of the stay that starts there.
part of state

pub data Plan { legs: List<Leg>, nights_without_berth: List<Day> }

// A way to spend the nights from some day to the end of the stay. `length` is the sum over those
// nights of the berth's length in centimeters, and `rank` is where a search puts its first berth.
data Way { legs: List<Leg> = [], length: Int = 0, rank: Size = 0 }

fn Way.starts_in(self, name: BerthName) -> Bool { @legs.size > 0 and @legs[0].berth == name }

// How many legs there would be with a night in this berth first.
fn Way.legs_from(self, name: BerthName) -> Int {
  if @starts_in(name) { @legs.size } else { @legs.size + 1 }
}

// Of two ways, the one with the lower score is better. If they start in different berths, that's
// the first night on which they differ, so later nights never have to be compared.
fn Way.score(self) -> (Int, Int, Size) { (@legs.size, @length, @rank) }

// The best way that spends the night of `day` in this berth, if one has few enough legs. From the
// next night on, `best` is the best way of all, and `staying` the best that starts in this berth.
fn way_from(
  day: Day,
  name: BerthName,
  space: Space,
  rank: Size,
  take staying: Way?,
  best: Way,
) -> Way? {
  var way = if staying is some(stay)
      and stay.score() <= (best.legs_from(name), best.length, best.rank) {
    stay
  } else {
    copy best
  }

  if way.legs_from(name) > max_legs { return none }
  if way.starts_in(name) {
    way.legs[0].arrival = day
  } else {
    way.legs.insert(0, Leg { berth: name, arrival: day, departure: day + 1 })
  }

  way.length += space.length.units
  way.rank = rank
  way
}

fn best_of(ways: [Way?]) -> Way? {
  var best: Way? = none
  for way in ways {
    if way is some(found) and not (best is some(so_far) and so_far.score() <= found.score()) {
      best = copy found
    }
  }

  best
}

// Returns no legs if it can't be done. `berths` are those that the boat fits, in a search's order.
fn best_legs(nights: Nights, berths: [(BerthName, Berth)], period: Period) -> List<Leg> {
  var best = Way {}, ways = List<Way?>.filled(berths.size, none)
  for day in reverse period.from..period.until {
    for rank, (name, berth) in berths {
      staying = ways[rank].take()
      if nights.get((name, day)) == some(:free) {
        ways[rank] = way_from(day, name, berth.space, rank, staying, best)
      }
    }

    best = best_of(ways) else return []
  }

  best.legs
}

fn nights_without_berth(nights: Nights, berths: [(BerthName, Berth)], period: Period) -> List<Day> {
  var without = List<Day>()
  for day in period.from..period.until {
    if not berths.any(((name, _)) => nights.get((name, day)) == some(:free)) { without.push(day) }
  }

  without
}
