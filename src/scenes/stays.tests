import tasks
import server/scenarios
import ./helpers {
  booking_json, chart, column, deep_and_long_berths, harbormaster, holder_of, Hull, refusal,
  register, with_server,
}

test "a stay is confirmed only if every night is released" with scenarios {
  with_server(() => {
    (hal, vic) = (holder_of("A1"), register("vic", "visitor"))
    _ = hal.release("A1", 3, 6)
    _ = hal.release("A1", 7, 9)
    for (arrival, departure) in [(2, 6), (3, 7), (5, 8)] {
      expect refusal(vic.book("A1", arrival, departure)) == "409 not_free"
    }

    stay = vic.book("A1", 3, 6)
    expect stay.status() == 201 and stay.text_at("visitor") == vic.id
    expect stay.text_at("arrival") == "2027-03-03" and stay.text_at("departure") == "2027-03-06"
    expect stay.json_at("boat") == `{"name":"Tern","length_m":10.00,"beam_m":3.40,"draft_m":1.80}`
    expect chart("A1") == "..XXX.oo"
  })
}

test "a boat that's a centimeter too large is refused, and told in which dimension" with scenarios {
  with_server(() => {
    _ = holder_of("A1").release("A1", 3, 6)
    vic = register("vic", "visitor")
    largest = Hull { length: "11.5", beam: "3.6", draft: "2.2" }
    too_large = [
      (Hull { ..largest, length: "11.51" }, "length"),
      (Hull { ..largest, beam: "3.61" }, "beam"),
      (Hull { ..largest, draft: "2.21" }, "draft"),
    ]
    for (hull, dimension) in too_large {
      reply = vic.book("A1", 3, 6, hull)
      expect refusal(reply) == "409 does_not_fit" and reply.contains(dimension)
    }

    expect vic.book("A1", 3, 6, largest).status() == 201
  })
}

test "a boat's name has at most 320 bytes" with scenarios {
  with_server(() => {
    _ = deep_and_long_berths()
    vic = register("vic", "visitor")
    for (letters, status) in [(161, 400), (160, 201)] {
      booking = booking_json("A", 1, 4, boat_name: "å".repeat(letters))
      expect vic.client.post("/stays", booking).status() == status
    }
  })
}

test "two stays share no night, but one may arrive the day another leaves" with scenarios {
  with_server(() => {
    (hal, vic, val) = (holder_of("A1"), register("vic", "visitor"), register("val", "visitor"))
    _ = hal.release("A1", 1, 10)
    expect vic.book("A1", 4, 7).status() == 201

    // Releasing the nights again doesn't free them.
    expect hal.release("A1", 1, 10).status() == 204
    for (arrival, departure) in [(4, 7), (3, 5), (6, 8), (5, 6), (1, 10)] {
      expect refusal(val.book("A1", arrival, departure)) == "409 not_free"
      expect column(val.search(arrival, departure), "berth") == []
    }

    expect val.book("A1", 7, 9).status() == 201 and val.book("A1", 2, 4).status() == 201
    expect chart("A1") == "oXXXXXXXo"
  })
}

test "of several skippers who ask for a night together, exactly one gets it" with scenarios {
  with_server(() => {
    _ = holder_of("A1").release("A1", 1, 10)
    skippers = ["vic", "val", "vera"].map(name => register(name, "visitor"))
    statuses = simulate(
      only: [],
      () => tasks.map_index(3, i => skippers[i].book("A1", 2 + i, 5 + i).status()),
    )
    expect statuses.sorted() == [201, 409, 409]
    expect chart("A1").count("X") == 3
  })
}

test "only a visitor books, and only a real berth for nights to come" with scenarios {
  with_server(() => {
    (hal, vic) = (holder_of("A1"), register("vic", "visitor"))
    _ = hal.release("A1", 1, 10)
    expect refusal(hal.book("A1", 3, 6)) == "403 wrong_role"
    expect vic.book("A2", 3, 6).status() == 404
    expect refusal(vic.book("A1", 3, 3)) == "400 no_nights"
    scenarios.move_clock(24h)
    expect refusal(vic.book("A1", 1, 3)) == "400 in_the_past"
    expect vic.book("A1", 2, 3).status() == 201
  })
}

test "a stay is seen only by its visitor and the harbormaster" with scenarios {
  with_server(() => {
    (hal, vic, val) = (holder_of("A1"), register("vic", "visitor"), register("val", "visitor"))
    _ = hal.release("A1", 1, 10)
    _ = holder_of("A2", "hope").release("A2", 1, 10)
    first = vic.book("A1", 1, 2).text_at("id")
    second = vic.book("A2", 2, 3).text_at("id")
    vals = val.book("A1", 2, 3).text_at("id")

    expect column(vic.client.get("/stays"), "id") == [second, first]
    expect column(vic.client.get("/stays?berth=A1"), "id") == [first]
    expect column(hal.client.get("/stays?berth=A1"), "id") == []
    expect column(harbormaster().client.get("/stays"), "id") == [vals, second, first]
    expect column(harbormaster().client.get("/stays?berth=A1"), "id") == [vals, first]

    readers = [vic.client, harbormaster().client, val.client, hal.client]
    expect readers.map(reader => reader.get("/stays/{first}").status()) == [200, 200, 404, 404]
    expect not hal.client.get("/berths/A1/nights").contains(first)
  })
}
