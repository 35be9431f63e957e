// Each of these runs many times, with a different fault inside `simulate`: a crash, a power loss, a
// full disk or a failed sync, at each write and sync in turn.
import tasks
import server/scenarios { power_loss, Reply, start }
import ./helpers {
  chart, column, five_berths, harbormaster, holder_of, Hull, register, set_depth, User, with_server,
}

test "whatever fails, a release or a return is all or nothing, and is kept if it was acknowledged"
    with scenarios {
  with_server(() => {
    hal = holder_of("A1")
    _ = hal.release("A1", 1, 4)
    (released, taken_back) = simulate(() => {
      tasks.all(() => hal.release("A1", 4, 7), () => hal.take_back("A1", 1, 3))
    })

    nights = chart("A1")
    expect ["ooo", "oooooo", "..o", "..oooo"].has(nights)
    if released.end is :status(204) { expect nights.size == 6 }
    if taken_back.end is :status(204) { expect nights.starts_with("..") }
  })
}

// The first two skippers want the same night, and the third has nights to themselves.
fn ask(skippers: [User], at: Int) -> Reply {
  (arrival, departure) = [(1, 3), (2, 4), (4, 6)][at]
  skippers[at].retrying().book("A1", arrival, departure)
}

test "whatever fails, a confirmed stay is kept, and a retry neither doubles it nor loses it"
    with scenarios {
  with_server(() => {
    _ = holder_of("A1").release("A1", 1, 6)
    skippers = ["vic", "val", "vera"].map(name => register(name, "visitor"))
    replies = simulate(() => tasks.map_index(3, at => ask(skippers, at)))

    // A skipper who got no reply can't tell whether they're booked, so they ask again.
    retries = tasks.map_index(3, at => ask(skippers, at))
    expect retries.map(retry => retry.status()).sorted() == [201, 201, 409]
    for at, reply in replies {
      if reply.end is :status(201) { expect retries[at].body == reply.body }
    }

    power_loss()
    start([])
    confirmed = retries.filter(retry => retry.status() == 201).map(retry => retry.text_at("id"))
    expect column(harbormaster().client.get("/stays"), "id").sorted() == confirmed.sorted()
    expect chart("A1") == if retries[0].status() == 201 { "XXoXX" } else { "oXXXX" }
  })
}

test "whatever fails, a canceled stay's nights go to the next visitor only once it's canceled"
    with scenarios {
  with_server(() => {
    _ = holder_of("A1").release("A1", 1, 4)
    (vic, val) = (register("vic", "visitor"), register("val", "visitor"))
    id = vic.book("A1", 1, 3).text_at("id")
    (canceled, booked) = simulate(() => tasks.all(() => vic.cancel(id), () => val.book("A1", 2, 4)))

    power_loss()
    start([])
    vics = vic.client.get("/stays/{id}").text_at("status")
    vals = val.client.get("/stays").int_at("items.size")
    expect [("confirmed", 0, "XXo"), ("canceled", 0, "ooo"), ("canceled", 1, "oXX")].has(
      (vics, vals, chart("A1"))
    )
    if canceled.end is :status(200) { expect vics == "canceled" }
    if booked.end is :status(201) { expect vals == 1 }
  })
}

test "whatever fails, and whoever else wants a leg's night, a visitor gets every leg or none"
    with scenarios {
  with_server(() => {
    holders = five_berths([("A", 1, 4), ("B", 1, 4)])
    (vic, val) = (register("vic", "visitor"), register("val", "visitor"))
    (vics, vals, taken_back) = simulate(() => {
      tasks.all(
        () => vic.book_legs([("A", 1, 3), ("B", 3, 4)]),
        () => val.book_legs([("B", 1, 2), ("A", 2, 4)]),
        () => holders["B"].take_back("B", 3, 4),
      )
    })

    power_loss()
    start([])
    visitors = column(harbormaster().client.get("/stays"), "visitor")
    nights = "{chart("A")} {chart("B")}"
    if visitors == [vic.id] {
      expect nights == "XXo ooX"
    } else if visitors == [val.id] {
      expect ["oXX Xoo", "oXX Xo"].has(nights)
    } else {
      expect visitors == [] and ["ooo ooo", "ooo oo"].has(nights)
    }

    if vics.end is :status(201) { expect visitors == [vic.id] }
    if vals.end is :status(201) { expect visitors == [val.id] }
    if taken_back.end is :status(204) { expect chart("B").size == 2 }
  })
}

test "whatever fails, a correction keeps its nights, and can't race a remeasuring into running aground"
    with scenarios {
  with_server(() => {
    _ = holder_of("A1").release("A1", 1, 4)
    (vic, val) = (register("vic", "visitor"), register("val", "visitor"))
    id = vic.book("A1", 1, 3).text_at("id")
    (corrected, remeasured, _) = simulate(() => {
      tasks.all(
        () => vic.correct(id, "Skua", Hull { draft: "2.2" }),
        () => set_depth("A1", "2.1"),
        () => val.book("A1", 2, 4),
      )
    })

    power_loss()
    start([])
    stay = vic.client.get("/stays/{id}")
    boat = "{stay.text_at("boat.name")} {stay.json_at("boat.draft_m")}"
    depth = harbormaster().client.get("/berths/A1").json_at("depth_m")
    expect [("Tern 1.80", "2.50"), ("Skua 2.20", "2.50"), ("Tern 1.80", "2.10")].has((boat, depth))
    if corrected.end is :status(200) { expect boat == "Skua 2.20" }
    if remeasured.end is :status(200) { expect depth == "2.10" }
    expect column(harbormaster().client.get("/stays"), "id") == [id] and chart("A1") == "XXo"
  })
}

test "whatever fails, a correction and a cancellation don't undo each other" with scenarios {
  with_server(() => {
    _ = holder_of("A1").release("A1", 1, 4)
    vic = register("vic", "visitor")
    id = vic.book("A1", 1, 3).text_at("id")
    (corrected, canceled) =
      simulate(() => tasks.all(() => vic.correct(id, "Petrel"), () => vic.cancel(id)))

    power_loss()
    start([])
    stay = vic.client.get("/stays/{id}")
    expect [("confirmed", "XXo"), ("canceled", "ooo")].has((stay.text_at("status"), chart("A1")))
    if corrected.end is :status(200) { expect stay.text_at("boat.name") == "Petrel" }
    if canceled.end is :status(200) { expect stay.body == canceled.body }
  })
}
