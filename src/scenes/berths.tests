import tasks
import server/scenarios { day, move_clock }
import ./helpers {
  add_berth, berth_json, BerthSize, chart, hand_over, harbormaster, holder_of, refusal, register,
  set_depth, with_server,
}

test "only the harbormaster adds a berth, and only for a holder" with scenarios {
  with_server(() => {
    (hal, vic) = (register("hal", "holder"), register("vic", "visitor"))
    expect hal.client.post("/berths", berth_json("A1", hal)).status() == 403
    expect vic.client.post("/berths", berth_json("A1", hal)).status() == 403
    expect refusal(add_berth("A1", vic)) == "400 unknown_holder"

    added = add_berth("A1", hal)
    expect added.status() == 201
    expect added.body
      == berth_json("A1", hal, BerthSize { length: "12.00", width: "4.00", depth: "2.50" })
  })
}

test "one berth can't be entered twice" with scenarios {
  with_server(() => {
    hal = holder_of("A1")
    expect refusal(add_berth("A1", hal)) == "409 name_taken"
    for name in ["a1", "A1 ", ""] { expect add_berth(name, hal).status() == 400 }
  })
}

test "a berth's name has at most 32 characters" with scenarios {
  with_server(() => {
    hal = register("hal", "holder")
    expect add_berth("C".repeat(32), hal).status() == 201
    expect add_berth("C".repeat(33), hal).status() == 400
  })
}

test "a measurement is a whole number of centimeters, and is never rounded" with scenarios {
  with_server(() => {
    hal = register("hal", "holder")
    for depth in ["0", "-2", "2.499", "1000.01", "1e30", "null"] {
      expect add_berth("A1", hal, BerthSize { depth }).status() == 400
    }
  })
}

test "a holder sees their own berths, and the harbormaster sees them all" with scenarios {
  with_server(() => {
    (hal, _) = (holder_of("A1"), holder_of("A2", "hope"))
    expect hal.client.get("/berths").json_at("items") == "[{hal.client.get("/berths/A1").body}]"
    expect hal.client.get("/berths/A2").status() == 404
    expect harbormaster().client.get("/berths").int_at("items.size") == 2
    expect harbormaster().client.get("/berths/A2").status() == 200

    vic = register("vic", "visitor")
    expect vic.client.get("/berths").int_at("items.size") == 0
    expect vic.client.get("/berths/A1").status() == 404
  })
}

test "only the harbormaster measures a berth, and bookings go by the new measurements"
    with scenarios {
  with_server(() => {
    hal = holder_of("A1")
    _ = hal.release("A1", 1, 9)
    larger = `{"length_m":20,"width_m":6,"depth_m":4}`
    expect hal.client.put("/berths/A1/measurements", larger).status() == 403
    expect set_depth("A2", "2").status() == 404
    expect set_depth("A1", "2").json_at("depth_m") == "2.00"
    expect refusal(register("vic", "visitor").book("A1", 1, 3)) == "409 does_not_fit"
  })
}

test "a berth can't shrink under a boat until its stay is canceled or over" with scenarios {
  with_server(() => {
    _ = holder_of("A1").release("A1", 1, 9)
    vic = register("vic", "visitor")
    _ = vic.book("A1", 1, 3)
    later = vic.book("A1", 5, 7).text_at("id")

    // The boat's draft is 1.8 meters.
    expect set_depth("A1", "2.1").status() == 200
    expect refusal(set_depth("A1", "2.09")) == "409 would_not_fit"
    _ = vic.cancel(later)
    move_clock(day)
    expect refusal(set_depth("A1", "2.09")) == "409 would_not_fit"
    move_clock(day)
    expect set_depth("A1", "2.09").status() == 200
  })
}

test "a berth changes hands only when nobody is booked, and without its releases" with scenarios {
  with_server(() => {
    (hal, hope, vic) = (holder_of("A1"), holder_of("A10", "hope"), register("vic", "visitor"))
    _ = hal.release("A1", 1, 1097)
    _ = hope.release("A10", 1, 4)
    _ = vic.book("A1", 1, 3)
    expect refusal(hand_over("A1", vic)) == "400 unknown_holder"
    expect refusal(hand_over("A1", hope)) == "409 would_evict"
    expect hand_over("A1", hal).status() == 200 and chart("A1").starts_with("XXoo")

    move_clock(day * 2)
    expect hand_over("A1", hope).text_at("holder") == hope.id
    expect chart("A1") == "XX" and chart("A10") == "ooo"
    expect hal.release("A1", 3, 5).status() == 404 and hope.release("A1", 3, 5).status() == 204
  })
}

test "when a booking and a smaller measurement come together, exactly one succeeds" with scenarios {
  with_server(() => {
    _ = holder_of("A1").release("A1", 1, 4)
    vic = register("vic", "visitor")
    (booked, measured) = simulate(only: [], () => {
      tasks.all(() => vic.book("A1", 1, 3).status(), () => set_depth("A1", "1").status())
    })

    depth = harbormaster().client.get("/berths/A1").json_at("depth_m")
    expect [(201, 409, "XXo", "2.50"), (409, 200, "ooo", "1.00")].has(
      (booked, measured, chart("A1"), depth)
    )
  })
}

test "a release or a booking that comes with a handover doesn't reach the new holder"
    with scenarios {
  with_server(() => {
    (hal, hope, vic) = (holder_of("A1"), register("hope", "holder"), register("vic", "visitor"))
    _ = hal.release("A1", 1, 3)
    (released, booked, handed_over) = simulate(
      only: [],
      () => tasks.all(
        () => hal.release("A1", 3, 5).status(),
        () => vic.book("A1", 1, 2).status(),
        () => hand_over("A1", hope).status(),
      ),
    )

    expect [(204, 201, 409, "Xooo"), (204, 409, 200, ""), (404, 409, 200, "")].has(
      (released, booked, handed_over, chart("A1"))
    )
  })
}
