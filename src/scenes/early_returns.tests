import tasks
import server/scenarios { day, move_clock }
import ./helpers { chart, harbormaster, holder_of, refusal, register, with_server }

test "a holder takes back empty nights, which can't then be booked" with scenarios {
  with_server(() => {
    hal = holder_of("A1")
    _ = hal.release("A1", 1, 8)
    expect hal.take_back("A1", 5, 20).status() == 204
    expect chart("A1") == "oooo"
    expect refusal(register("vic", "visitor").book("A1", 4, 6)) == "409 not_free"

    expect hal.take_back("A1", 5, 20).status() == 204
    expect hal.take_back("A1", 2, 3).status() == 204
    expect chart("A1") == "o.oo"
  })
}

test "a return may end on any date, and leaves other berths' nights alone" with scenarios {
  with_server(() => {
    (hal, hope, vic) = (holder_of("A1"), holder_of("A10", "hope"), register("vic", "visitor"))
    _ = hal.release("A1", 1, 1097)
    _ = hope.release("A10", 1, 4)
    _ = vic.book("A10", 1, 2)
    last_night = vic.book("A1", 1096, 1097).text_at("id")

    for_good = `{"from":"2027-03-03","until":"9999-12-31"}`
    expect refusal(hal.client.post("/berths/A1/take-back", for_good)) == "409 would_evict"
    _ = vic.cancel(last_night)
    expect hal.client.post("/berths/A1/take-back", for_good).status() == 204
    expect chart("A1") == "oo" and chart("A10") == "Xoo"
  })
}

test "a return that would evict a visitor is refused, and takes back nothing" with scenarios {
  with_server(() => {
    hal = holder_of("A1")
    _ = hal.release("A1", 1, 10)
    _ = register("vic", "visitor").book("A1", 4, 7)
    for (from, until) in [(1, 10), (3, 5), (6, 8), (5, 6)] {
      expect refusal(hal.take_back("A1", from, until)) == "409 would_evict"
    }

    expect chart("A1") == "oooXXXooo"

    // The holder may be home until the day that the visitor arrives, and from the day they leave.
    expect hal.take_back("A1", 2, 4).status() == 204 and hal.take_back("A1", 7, 9).status() == 204
    expect chart("A1") == "o..XXX..o"
  })
}

test "only its holder takes back a berth's nights, and not those that have passed" with scenarios {
  with_server(() => {
    hal = holder_of("A1")
    _ = hal.release("A1", 1, 4)
    expect holder_of("A2", "hope").take_back("A1", 1, 4).status() == 404
    expect register("vic", "visitor").take_back("A1", 1, 4).status() == 404
    expect harbormaster().take_back("A1", 1, 4).status() == 403
    move_clock(day)
    expect refusal(hal.take_back("A1", 1, 4)) == "400 in_the_past"
    expect chart("A1") == "ooo"
  })
}

test "when a booking and an early return come together, exactly one succeeds" with scenarios {
  with_server(() => {
    (hal, vic) = (holder_of("A1"), register("vic", "visitor"))
    _ = hal.release("A1", 1, 6)
    (booked, taken_back) = simulate(only: [], () => {
      tasks.all(() => vic.book("A1", 2, 4).status(), () => hal.take_back("A1", 3, 6).status())
    })

    expect [(201, 409, "oXXoo"), (409, 204, "oo")].has((booked, taken_back, chart("A1")))
  })
}
