// Compares plans with the best of every possible way, found by trying them all.

data Spot { name: BerthName, space: Space }

// In a search's order. Some are equally long, and some sums of different lengths are equal.
const spots: List<Spot> = [
  Spot { name: "E", space: Space { length: 11, width: 5, depth: 3 } },
  Spot { name: "D", space: Space { length: 12, width: 4, depth: 3 } },
  Spot { name: "A", space: Space { length: 12, width: 5, depth: 3 } },
  Spot { name: "B", space: Space { length: 12, width: 5, depth: 3 } },
  Spot { name: "C", space: Space { length: 13, width: 4, depth: 3 } },
]

// Each night from day 0 has a number, whose bits say which of `spots` are free.
fn is_free_in(night: Int, spot: Int) -> Bool { (night >> spot) % 2 == 1 }

fn planned(nights: [Int]) -> Plan {
  var state = State {}
  state.berths.put("SMALL", Berth {
    holder: "hal",
    space: Space { length: 10, width: 4, depth: 3 },
  })

  for at, spot in spots {
    state.berths.put(spot.name, Berth { holder: "hal", space: spot.space })
  }

  for day, night in nights {
    state.nights.put(("SMALL", Day(day)), :free)
    for at, spot in spots {
      if is_free_in(night, at) {
        state.nights.put((spot.name, Day(day)), :free)
      } else if (day + at) % 2 == 0 {
        state.nights.put((spot.name, Day(day)), :booked("someone's"))
      }
    }
  }

  boat = BoatSize { length: 10, beam: 3.4, draft: 1.8 }
  viewer = Viewer { id: "vic", role: Role.visitor.number }
  state.plan(viewer, boat, Period { from: 0, until: Day(nights.size) }, Moment.epoch())
}

// Each way has a spot for each night.
fn every_way(nights: [Int]) -> List<List<Int>> {
  var ways: List<List<Int>> = [[]]
  for night in nights {
    var longer = List<List<Int>>()
    for way in ways {
      for spot in 0..spots.size {
        if is_free_in(night, spot) { longer.push(way + [spot]) }
      }
    }

    ways = longer
  }

  ways
}

fn legs_along(way: [Int]) -> List<Leg> {
  var legs = List<Leg>(), arrival = 0
  for day in 1..=way.size {
    if day == way.size or way[day] != way[arrival] {
      legs.push(Leg { berth: spots[way[arrival]].name, arrival: Day(arrival), departure: Day(day) })
      arrival = day
    }
  }

  legs
}

fn expect_best_plan(nights: [Int]) {
  ways = every_way(nights).filter(way => legs_along(way).size <= 8)
  best = ways.min_by(way => {
    (legs_along(way).size, way.sum(spot => spots[spot].space.length.units), copy way)
  })

  plan = planned(nights)
  expect plan.legs == if best is some(way) { legs_along(way) } else { [] }
  for day, night in nights {
    expect plan.nights_without_berth.has(Day(day)) == (night == 0)
  }

  expect plan.nights_without_berth.is_sorted()
}

type AnySpots = Int where 0 <= it <= 31
type AnyNights = List<AnySpots> where 1 <= it.size <= 6

test "a plan is the best of all the ways to spend the nights" (nights: AnyNights) {
  expect_best_plan(nights.map(night => Int(night)))
}

test "so is every plan for three nights" {
  for code in 0..32 * 32 * 32 { expect_best_plan([code % 32, code / 32 % 32, code / 1024]) }
}

test "so is every plan for five nights in three berths of two lengths" {
  set_time_limit(120s)
  for code in 0..7 * 7 * 7 * 7 * 7 {
    expect_best_plan([1, 7, 49, 343, 2401].map(unit => code / unit % 7 + 1))
  }
}

test "so is every plan for nine nights in two berths, where some take too many legs" {
  set_time_limit(120s)
  for code in 0..19_683 {
    expect_best_plan([1, 3, 9, 27, 81, 243, 729, 2187, 6561].map(unit => code / unit % 3 + 1))
  }
}
