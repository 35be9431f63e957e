import server/scenarios
import ./helpers {
  berth_json, harbormaster, holder_of, refusal, register, sized_berth_json, with_server,
}

test "only the harbormaster adds a berth, and only for a holder" with scenarios {
  with_server(() => {
    (hal, vic) = (register("hal", "holder"), register("vic", "visitor"))
    expect hal.client.post("/berths", berth_json("A1", hal)).status() == 403
    expect refusal(harbormaster().post("/berths", berth_json("A1", vic))) == "400 unknown_holder"

    added = harbormaster().post("/berths", berth_json("A1", hal))
    expect added.status() == 201
    expect added.body == sized_berth_json("A1", hal, "12.00", "4.00", "2.50")
  })
}

test "one berth can't be entered twice" with scenarios {
  with_server(() => {
    hal = holder_of("A1")
    expect refusal(harbormaster().post("/berths", berth_json("A1", hal))) == "409 name_taken"
    for name in ["a1", "A1 ", ""] {
      expect harbormaster().post("/berths", berth_json(name, hal)).status() == 400
    }
  })
}

test "a measurement is a whole number of centimeters, and is never rounded" with scenarios {
  with_server(() => {
    hal = register("hal", "holder")
    for depth in ["0", "-2", "2.499", "1000.01", "1e30", "null"] {
      expect harbormaster().post("/berths", sized_berth_json("A1", hal, "12", "4", depth)).status()
        == 400
    }
  })
}

test "a holder sees their own berths, and the harbormaster sees them all" with scenarios {
  with_server(() => {
    (hal, _) = (holder_of("A1"), holder_of("A2", "hope"))
    expect hal.client.get("/berths").json_at("items") == "[{hal.client.get("/berths/A1").body}]"
    expect hal.client.get("/berths/A2").status() == 404
    expect harbormaster().get("/berths").int_at("items.size") == 2
    expect harbormaster().get("/berths/A2").status() == 200

    vic = register("vic", "visitor")
    expect vic.client.get("/berths").int_at("items.size") == 0
    expect vic.client.get("/berths/A1").status() == 404
  })
}
